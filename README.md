# A Tuning for One Piece

`tune` chooses the twelve pitches of a keyboard to suit the intervals that one score really uses.
It says how to set them by ear, with the beats to count at each step, in plain sentences for a
screen reader.

## Running it

    stet build -o tmp/tune
    tmp/tune examples/sarabande.txt
    tmp/tune examples/sarabande.txt --fifths 6
    tmp/tune examples/sarabande.txt --limit 8 --reference C5 --pitch 523.3

- `--limit` is the most cents that any interval in the score may be from pure, from 0 to 1200. It's
  22 unless you say, which just allows a Pythagorean third. A limit of 15.7 is always possible.
- `--fifths` replaces that limit for fifths and fourths, `--major-thirds` for major thirds and minor
  sixths, and `--minor-thirds` for minor thirds and major sixths. Each may be lower or higher, and
  `--limit` covers the "other intervals". An ear accepts a tempered third more readily than a
  tempered fifth, so try `--fifths 6`.
- `--reference` is the note of your fork. It's A4 unless you say.
- `--pitch` is that note's frequency in hertz. For A4 it's 415 unless you say. Any other reference
  needs it. A4 can be from 380 to 480, and the range moves with the note, so C5 can be from 452 to
  570. A pitch above 450 needs `--reference`, even for A4. That catches any C fork in its range if
  you forget the option. But any fork from 380 to 450 still passes for an A, such as a G at 392 or a
  baroque B flat at 440, and a reference that you name wrongly is believed if the pitch is in range.
- `--help` describes the options and the score. A dash in place of the file reads standard input.

You hear how well the tuning suits the piece, then twelve steps from F3 up to E4, and then the
twelve pitches. A step sounds like this:

> Step 3. Tune E 4 a pure fifth above A 3, then lower E 4 until you count 54 beats a minute, about
> one every 1.1 seconds.

Counts are whole beats a minute. Where rounding would take an interval past its limit, a count has
one or two decimals.

No note is more than 40 cents from equal temperament at your reference, and no option changes that.
If no tuning keeps both your limit and the 40 cents, you hear the smallest limit that works, rounded
up to a tenth of a cent. You also hear which intervals conflict, unless the 40 cents need a larger
limit than the intervals alone would.

With several limits, you hear instead each one that would be enough if it alone were raised, and how
far. If none would, you hear a set of changes that you need together. It keeps the fifths as tight
as it can, then the major thirds, then the minor thirds.

The exit code is 0 for a tuning, 1 for an impossible request, and 2 for a mistake in the score or
the command. It's 101 if the output can't be written.

## Writing a score

    # A hash and a space begin a comment.
    voice right
    E4 G4 C5 1, rest 1/2, F#4 0.5
    voice left
    C3 1, D3 1

- Write a note and then its duration. Put a comma or a new line before the next.
- A note is a letter, any accidental, and an octave from 0 to 9. Middle C is C4. A sharp is `#`, `♯`
  or `sharp`, and a flat is `b`, `♭` or `flat`, as in `Bflat3`. Doubles are `##` or `x`, and `bb`.
- A duration is a whole number, a decimal or a fraction, in any one unit, so 2 lasts twice as long
  as 1. Write triplets as fractions, so that they add up exactly. Zeros at the end of a decimal
  don't change its length, and a duration with too many digits to use is refused.
- Several notes before one duration are a chord. `rest`, or `r`, is a silence.
- `voice` and a name of one word begin a voice. All voices start together, and one that you name
  again goes on from where it stopped. Capitals don't change what anything means.
- A hash at the start of a word begins a comment, to the end of its line. But if it, or a run of
  hashes, is joined to an English letter or a number, the score is refused. That catches `#F4`,
  `#.5` and `voice violin #1`, and `#Allemande` too. `violin#1` is a name. It can't catch a hash
  that has a space or another character after it, so `# F4 D4 1`, `#(F4)` and the end of
  `voice violin # 1` are still left out with no warning, and nothing inside a comment is checked.
- With two voices or more, the first thing that you hear is how many. If it's more than you wrote, a
  name is misspelled, or some notes come before the first name.

If your durations don't add up, you then hear two sentences for each voice that ends early:

> Check your durations, since the voice named left, on line 3, ends before the voice named right, on
> line 1.
>
> It is shorter by 1 over 2.

The gap is in the unit of your durations, so `rest 1/2` at the end of that voice would make it up. A
name has the capitals and the line where you first gave it. Symbols and accents are put in words, as
in "left dash hand" or "tenor with an accent". The letters of other alphabets are only numbered, and
so is a letter or an accent with no plain form, so Þ is "symbol 222". The line tells you the voice.

Rounded triplets can make notes overlap that should only touch. So with two voices or more, if the
digits after a duration's point end in 33, 66 or 67, you then hear this, for the first such line:

> On line 2, a decimal may be a rounded triplet. Write triplets as fractions, so that they add up
> exactly.

The decimal still means what it says, and the tuning is the same as without the warning. It
goes only by those last two digits as you wrote them. So it misses a triplet written `.3`, `.7`,
`.17`, `.34` or `.330`, and you hear it even if you meant `.33` exactly.

## How the tuning is chosen

Every two keys that sound together make an interval, whose harshness is its distance from pure, in
cents. Notes that only follow one another make none, so no limit applies to them. The command
minimizes the sum of each interval's time multiplied by its harshness squared, with no interval past
its limit and no note past the 40 cents. NOTES.md has the finer rules.

## What's proved, checked and tested

The proofs and the check on the counts are about the numbers behind what you hear. They start from
the intervals, voices and limits as the program read them, and work in thousandths of a cent.
Reading what you wrote, apart from the two rules that end this first list, and putting the answer
into words, are only tested.

Proved, for every run that finishes:
- There are twelve steps. Each note is set exactly once, from the reference or an earlier note.
- In the chosen tuning, no interval is past its limit, and no note is more than 40 cents from equal
  temperament at your reference.
- No other tuning that keeps your reference, your limits and the 40 cents suits the piece better. Of
  those that suit it as well, none is nearer to equal temperament, by the sum of squares.
- The explanation, the steps and the twelve pitches are all made from that one tuning.
- You count more than six beats a second only if every order for that tuning has a step that fast.
  That covers orders by fifths, fourths, thirds and sixths from F3 up to E4. It doesn't limit how
  fast such a step is.
- A request is called impossible only if no tuning keeps all your limits and the 40 cents.
- If one limit is impossible, you're offered the smallest that works, rounded up to a tenth of a
  cent. You also get a circle of intervals that can't all keep your limit, unless the 40 cents need
  a larger limit than the intervals alone would.
- If several limits are impossible, you always get advice, and following it gets you a tuning. You're
  offered each limit that would be enough if it alone were raised. If none would, you get changes to
  make together, which raise a limit only if the later ones can't make up for it. Each new limit is
  the smallest tenth of a cent that works.
- Each voice that ends early is picked for a warning once, in order, and no other voice is. It's
  compared with the first of the longest, and a rest as long as its gap would make them end together.
- What's left out of a line as a comment always begins with a hash, and never with hashes that are
  joined to an English letter or a number.
- If no reference was read from your options, the pitch that's used is never above 450 hertz.

Checked on every run, with a proof that no run can skip the check. If one failed, the program would
crash rather than give you a wrong answer.
- Following the counts keeps every interval within its limit, and puts each note within a twentieth
  of a cent of the chosen tuning. So a note can end up that much past the 40 cents.
- Each line that `tune` prints, even of help or an error, has only words, numbers, commas, periods
  and single spaces. That leaves out Stet's own message after a crash, or when the output can't be
  written.
- The search for a tuning starts within your limits, and a circle really does conflict. The proofs
  about limits and impossible requests build on these two checks.

Only tested:
- Reading the score and the options, finding and weighing the intervals, and the table of pure
  sizes. Random scores with several voices are compared with a model that listens to them.
- Which scores and pitches are refused, and the words and the line of each refusal. Tests put hashes
  before any word of a random score, make names of every kind of space, and compare long durations
  with exact arithmetic.
- The arithmetic of beats, which the check on the counts and the proof about fast steps rely on.
- The words of each step, including which note it names, its count, and whether to raise or lower.
  A test follows the printed steps as a tuner would, from any reference that's accepted. It allows a
  hundredth of a cent past a limit, for the program's rounding.
- The words of the explanation and the pitches, and the numbers in them: the hertz, the harshest and
  typical intervals, wide or narrow, and the shares. Tests compare them with the score and with the
  tuning that the printed steps give. A size is said to the nearest tenth, so it can differ from what
  you set by up to 0.15 cents.
- The words and the order of the advice, and of a circle and how far it misses. Tests follow them as
  they're printed.
- The number of voices, and the words of the warnings, with their names, lines and gaps in lowest
  terms. A test adds the rest that it's told of to a random score, and checks that just that warning
  goes.
- The warning about triplets, and that it changes nothing else. A test writes a random score with
  decimals and with the same lengths as fractions, and the two reports differ only by that warning.
- The exit codes, and that a run always finishes.
