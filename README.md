# A Tuning for One Piece

`tune` chooses the twelve pitches of a keyboard to suit the intervals that one score really uses.
It says how to set them by ear, with the beats to count at each step, in plain sentences for a
screen reader.

## Running it

    stet build -o tmp/tune
    tmp/tune examples/sarabande.txt
    tmp/tune examples/sarabande.txt --limit 8 --reference C5 --pitch 523.3

- `--limit` is the most cents that any interval in the score may be from pure, from 0 to 1200. It's
  22 unless you say, which just allows a Pythagorean third. A limit of 15.7 is always possible.
- `--reference` is the note of your fork. It's A4 unless you say.
- `--pitch` is that note's frequency in hertz. For A4 it's 415 unless you say. Any other reference
  needs it.
- `--help` describes the options and the score. A dash in place of the file reads standard input.

You hear how well the tuning suits the piece, then twelve steps from F3 up to E4, and then the
twelve pitches. A step sounds like this:

> Step 3. Tune E 4 a pure fifth above A 3, then lower E 4 until you count 54 beats a minute, about
> one every 1.1 seconds.

Counts are whole beats a minute. Where rounding would take an interval past your limit, a count has
one or two decimals.

If your limit is impossible, you hear which intervals conflict, and the smallest limit that works,
to a tenth of a cent. The exit code is 0 for a tuning, 1 for an impossible request, and 2 for a
mistake in the score or the command.

## Writing a score

    # A hash at the start of a word begins a comment.
    voice right
    E4 G4 C5 1, rest 1/2, F#4 0.5
    voice left
    C3 1, D3 1

- Write a note and then its duration. Put a comma or a new line before the next.
- A note is a letter, any accidental, and an octave from 0 to 9. Middle C is C4. A sharp is `#`, `♯`
  or `sharp`, and a flat is `b`, `♭` or `flat`, as in `Bflat3`. Doubles are `##` or `x`, and `bb`.
- A duration is a whole number, a decimal or a fraction, in any one unit, so 2 lasts twice as long
  as 1. Write triplets as fractions, so that they add up exactly.
- Several notes before one duration are a chord. `rest`, or `r`, is a silence.
- `voice` and a name of one word begin a voice. All voices start together, and one that you name
  again goes on from where it stopped. Capitals don't matter anywhere.

## How the tuning is chosen

Every two keys that sound together make an interval, whose harshness is its distance from pure, in
cents. The command minimizes the sum of each interval's time multiplied by its harshness squared,
with none past your limit. NOTES.md has the finer rules.

## What's proved, checked and tested

Proved, for every run that finishes:
- The order has twelve steps, and sets each note exactly once, from the reference or an earlier note.
- No interval that was found in the score is past your limit in the chosen tuning. The search's
  starting point is checked on every run, and it's proved to stay within the limit from there.
- A request is called impossible only if no tuning, in thousandths of a cent, meets it. The
  conflict is checked on every run, and one that passes is proved to rule out every tuning.

Checked on every run:
- Each line, even of help or an error, has only words, numbers, commas, periods and single spaces.

Only tested:
- Reading the score, finding and weighing its intervals, and the table of pure sizes.
- That the tuning is the best within the limit, against a second solver that uses another method.
- That the suggested limit is the smallest, and that a run always finishes.
- The beats, and putting the order into words. A test follows the printed steps as a tuner would.
