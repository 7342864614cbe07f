#!/bin/sh
# Tunes for a score of a million notes in four voices, in which every interval sounds.
set -eu

awk 'BEGIN {
  split("C C# D Eb E F F# G G# A Bb B", names, " ")
  seed = 1
  for (voice = 2; voice <= 5; voice++) {
    print "voice v" voice
    for (note = 0; note < 250000; note++) {
      seed = (seed * 75 + 74) % 65537
      print names[seed % 12 + 1] voice, "1/" ((note + voice) % 4 + 1)
    }
  }
}' > score

"$PROGRAM" score --limit 15.7 > out
[ "$(grep -c '^Step ' out)" = 12 ]
[ "$(head -n 1 out)" = 'The score has 4 voices.' ]
sed -n 2p out | grep -q 'within your limit of 15.7 cents'

# Pure intervals are impossible here, and only raising several limits helps.
code=0
"$PROGRAM" score --fifths 0 --major-thirds 0 --minor-thirds 0 --limit 0 > out || code=$?
[ "$code" = 1 ]
grep -q 'You need all of these changes' out

"$PROGRAM" score --fifths 2 --major-thirds 13.7 --minor-thirds 15.7 --limit 0 > out
[ "$(grep -c '^Step ' out)" = 12 ]

# Every voice but the last is short, and each gets its own warning.
awk 'BEGIN { for (voice = 1; voice <= 200000; voice++) print "voice Flûte-" voice "\nr " voice "/3" }' > score
echo 'voice last' >> score
echo 'C4 E4 66667' >> score
"$PROGRAM" score > out
[ "$(grep -c '^Check your durations' out)" = 200000 ]
sed -n 400000p out | grep -q 'named Flute dash 200000 with an accent, on line 399999, ends before'
[ "$(sed -n 400001p out)" = 'It is shorter by 1 over 3.' ]

# A duration and a run of hashes can each be a million characters long.
million() { awk -v one="$1" 'BEGIN { for (at = 0; at < 1000000; at++) printf "%s", one }'; }
echo "C4 E4 .5$(million 0) $(million '#')" > score
"$PROGRAM" score > out
echo 'C4 E4 .5' | "$PROGRAM" - | cmp - out

expect_refusal() {
  code=0
  "$PROGRAM" score 2> err || code=$?
  [ "$code" = 2 ]
  grep -q "$1" err
}

echo "C4 E4 .$(million 3)" > score
expect_refusal 'too finely divided'
echo "$(million '#')F4 1" > score
expect_refusal 'begins with a hash'
