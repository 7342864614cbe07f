# A Tuning for One Piece

`tune` chooses the twelve pitches of a keyboard to suit the intervals that one score really uses.
It says how to set them by ear, with the beats to count at each step, in plain sentences for a
screen reader.

## Running it

    stet build -o tmp/tune
    tmp/tune examples/sarabande.txt
    tmp/tune examples/sarabande.txt --fifths 6
    tmp/tune examples/sarabande.txt --limit 8 --reference C5 --pitch 523.3

- `--limit` is the most cents that any interval in the score may be from pure, from 0 to 1200. It's
  22 unless you say, which just allows a Pythagorean third. A limit of 15.7 is always possible.
- `--fifths` replaces that limit for fifths and fourths, `--major-thirds` for major thirds and minor
  sixths, and `--minor-thirds` for minor thirds and major sixths. Each may be lower or higher, and
  `--limit` covers the "other intervals". An ear accepts a tempered third more readily than a
  tempered fifth, so try `--fifths 6`.
- `--reference` is the note of your fork. It's A4 unless you say.
- `--pitch` is that note's frequency in hertz. For A4 it's 415 unless you say. Any other reference
  needs it. A4 can be from 380 to 480, and the range moves with the note, so C5 can be from 452 to
  570. That catches a C fork if you forget `--reference`, but a fork for G or B flat can still pass
  for an A.
- `--help` describes the options and the score. A dash in place of the file reads standard input.

You hear how well the tuning suits the piece, then twelve steps from F3 up to E4, and then the
twelve pitches. A step sounds like this:

> Step 3. Tune E 4 a pure fifth above A 3, then lower E 4 until you count 54 beats a minute, about
> one every 1.1 seconds.

Counts are whole beats a minute. Where rounding would take an interval past its limit, a count has
one or two decimals.

No note is more than 40 cents from equal temperament at your reference, and no option changes that.
If no tuning keeps both your limit and the 40 cents, you hear the smallest limit that works, rounded
up to a tenth of a cent. You also hear which intervals conflict, unless the 40 cents need a larger
limit than the intervals alone would.

With several limits, you hear instead each one that would be enough if it alone were raised, and how
far. If none would, you hear a set of changes that you need together. It keeps the fifths as tight
as it can, then the major thirds, then the minor thirds.

The exit code is 0 for a tuning, 1 for an impossible request, and 2 for a mistake in the score or
the command. It's 101 if the output can't be written.

## Writing a score

    # A hash at the start of a word begins a comment.
    voice right
    E4 G4 C5 1, rest 1/2, F#4 0.5
    voice left
    C3 1, D3 1

- Write a note and then its duration. Put a comma or a new line before the next.
- A note is a letter, any accidental, and an octave from 0 to 9. Middle C is C4. A sharp is `#`, `♯`
  or `sharp`, and a flat is `b`, `♭` or `flat`, as in `Bflat3`. Doubles are `##` or `x`, and `bb`.
- A duration is a whole number, a decimal or a fraction, in any one unit, so 2 lasts twice as long
  as 1. Write triplets as fractions, so that they add up exactly.
- Several notes before one duration are a chord. `rest`, or `r`, is a silence.
- `voice` and a name of one word begin a voice. All voices start together, and one that you name
  again goes on from where it stopped. Capitals don't change what anything means.
- With two voices or more, the first thing that you hear is how many. If it's more than you wrote, a
  name is misspelled, or some notes come before the first name.

If your durations don't add up, you then hear two sentences for each voice that ends early:

> Check your durations, since the voice named left, on line 3, ends before the voice named right, on
> line 1.
>
> It is shorter by 1 over 2.

The gap is in the unit of your durations, so `rest 1/2` at the end of that voice would make it up. A
name has the capitals and the line where you first gave it. Symbols and accents are put in words, as
in "left dash hand" or "tenor with an accent", and the letters of other alphabets are only numbered.

## How the tuning is chosen

Every two keys that sound together make an interval, whose harshness is its distance from pure, in
cents. The command minimizes the sum of each interval's time multiplied by its harshness squared,
with no interval past its limit and no note past the 40 cents. NOTES.md has the finer rules.

## What's proved, checked and tested

Proved, for every run that finishes, of the intervals that were found in the score. Pitches and pure
sizes are in thousandths of a cent.
- The order has twelve steps, and sets each note exactly once, from the reference or an earlier note.
- No interval is past the limit for its kind in the chosen tuning. The search's starting point is
  checked on every run, and it's proved to stay within the limits from there.
- No note of the chosen tuning is more than 40 cents from equal temperament at your reference.
  Counting may add a twentieth of a cent, as below.
- No other tuning that keeps your limits and the 40 cents, with the same reference, suits the piece
  better. Of those that suit it as well, none is nearer to equal temperament, by the sum of squares.
- A request is called impossible only if no tuning keeps all your limits and the 40 cents.
- With one limit, the suggested one works with the 40 cents, and is the smallest that does, rounded
  up to a tenth of a cent. You're given a circle exactly when the intervals alone need that same
  smallest limit. The circle is checked on every run, and one that passes is proved to rule out
  every tuning.
- With several, there's always a change to try, and following the advice gets you a tuning. The
  changes are exactly the limits that are enough alone, each at the smallest tenth that works. You
  need them all only if there's no such limit, and then each is raised only if the later ones can't
  make up for it, to the smallest tenth that works.
- You count more than six beats a second only if every order for the chosen tuning has an interval
  that fast. That covers orders by fifths, fourths, thirds and sixths from F3 up to E4, and doesn't
  limit how fast such a step is.
- The explanation, the steps and the twelve pitches are all worded from that one tuning.

Proved, of the voices' lengths that were found in the score:
- Each voice that ends early is picked for a warning once, in order, and no other voice is. It's
  compared with the first of the longest, and a rest as long as its gap would make them end together.
  Putting that into sentences is only tested.

Checked on every run, with a proof that no run can skip the check:
- Following the counts keeps every interval that was found within its limit, and puts each note
  within a twentieth of a cent of the chosen tuning.
- Each line that `tune` prints, even of help or an error, has only words, numbers, commas, periods
  and single spaces. That leaves out Stet's own message after a crash, or when the output can't be
  written.

Only tested:
- Reading the score and the options, finding and weighing the intervals, and the table of pure
  sizes. Drawn scores with several voices are compared with a model that listens to them.
- The arithmetic of beats, which the check on the counts and the proof about fast steps rely on. A
  test follows the printed steps as a tuner would, from any reference that's accepted. The program
  rounds each note to a thousandth of a cent and the test doesn't, so it allows a hundredth of a
  cent past the limit.
- The wording, and the numbers that are worked out for it: the number of voices, the pitches in
  hertz, the harshest interval under each limit, the typical one, wide or narrow, the shares, and
  the circle's gap. Tests compare them with the drawn score and with the tuning that the printed
  steps give. An interval's size is said to the nearest tenth, so it can differ from what you set by
  up to 0.15 cents.
- The wording of the warnings, with the voices' names and lines, and that a gap is in lowest terms. A
  test adds the rest that it's told of to a drawn score, and checks that just that warning goes.
- The order and the wording of the advice. A test follows it as it's printed.
- The exit codes, and that a run always finishes.
