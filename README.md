# A Tuning for One Piece

Twelve fixed pitches can't put every interval in tune. `tune` chooses the twelve that best suit the
intervals that one score really uses, and tells you how to set them by ear. It's made for a blind
harpsichordist, so all that it says is in plain sentences for a screen reader.

## A first tuning

This score has four chords. Each is some notes and then how long they last, and C4 is middle C. From
the top of this project, build the program and give it the score:

    stet build -o tmp/tune
    echo 'C4 E4 G4 2, D4 F4 A4 1, B3 D4 G4 1, C4 E4 G4 4' | tmp/tune -

It prints how well the tuning suits the piece, then twelve steps to follow, and then the pitches:

    This tuning keeps every interval in the piece within your limit of 22 cents from pure.
    They are all pure.
    A typical interval is 0 cents from pure, against 12.1 cents in equal temperament.
    The intervals that sound longest have the most weight.
    The major third from C up to E has 25 percent of the weight, and is pure.
    The fifth from C up to G has 25 percent of the weight, and is pure.
    The minor third from E up to G has 25 percent of the weight, and is pure.
    The minor third from D up to F has 4 percent of the weight, and is pure.
    The fourth from D up to G has 4 percent of the weight, and is pure.
    Your reference is A 4 at 415 hertz.
    There are 12 steps, all from F 3 up to E 4, where middle C is C 4.
    Step 1. Tune A 3 exactly 1 octave below your reference, with no beats.
    Step 2. Tune D 4 a pure fourth above A 3, with no beats.
    Step 3. Tune G 3 a pure fifth below D 4, with no beats.
    Step 4. Tune C 4 a pure fourth above G 3, with no beats.
    Step 5. Tune E 4 a pure major third above C 4, with no beats.
    Step 6. Tune B 3 a pure fourth below E 4, with no beats.
    Step 7. Tune F 3 a pure major third below A 3, with no beats.
    Step 8. Tune B flat 3 a pure fourth above F 3, then lower B flat 3 until you count 269 beats a minute, about 4.5 a second.
    Step 9. Tune E flat 4 a pure fourth above B flat 3, then raise E flat 4 until you count 60 beats a minute, about 1 a second.
    Step 10. Tune G sharp 3 a pure fifth below E flat 4, then raise G sharp 3 until you count 39 beats a minute, about one every 1.5 seconds.
    Step 11. Tune C sharp 4 a pure fourth above G sharp 3, then raise C sharp 4 until you count 54 beats a minute, about one every 1.1 seconds.
    Step 12. Tune F sharp 3 a pure fifth below C sharp 4, then raise F sharp 3 until you count 35 beats a minute, about one every 1.7 seconds.
    All twelve notes are set. Copy them to the rest of the keyboard in pure octaves.
    Here are the twelve pitches, compared with equal temperament.
    F 3 is 166 hertz, which is 13.7 cents higher.
    F sharp 3 is 174.49 hertz, which is the same.
    G 3 is 184.44 hertz, which is 3.9 cents lower.
    G sharp 3 is 195.85 hertz, which is the same.
    A 3 is 207.5 hertz, which is the same.
    B flat 3 is 219.84 hertz, which is the same.
    B 3 is 230.56 hertz, which is 17.6 cents lower.
    C 4 is 245.93 hertz, which is 5.9 cents lower.
    C sharp 4 is 261.43 hertz, which is the same.
    D 4 is 276.67 hertz, which is 2 cents lower.
    E flat 4 is 293.45 hertz, which is the same.
    E 4 is 307.41 hertz, which is 19.6 cents lower.

The dash tells it to read standard input. For a score in a file, give the file's name:

    tmp/tune examples/sarabande.txt

## The words that it uses

- An **interval** is the distance between two notes that sound together, such as a fifth.
- An interval is **pure** when its two frequencies are in a simple ratio, such as 3 to 2 for a
  fifth. It then sounds still.
- **Beats** are the pulses that you hear when an interval is a little wider or narrower than pure.
  The further it is from pure, the faster they come, so you can set a note by counting them.
- A **cent** is a hundredth of a semitone. An interval's **harshness** is its distance from pure, in
  cents, and a **limit** is the most harshness that you'll accept.
- **Equal temperament** is the usual modern tuning, in which every semitone is the same size.
- Your **reference** is the note that you start from, such as your tuning fork's. Its pitch is in
  **hertz**, or vibrations a second.

## Writing a score

    # A hash and a space begin a comment.
    voice right
    E4 G4 C5 1, rest 1/2, F#4 0.5
    voice left
    C3 1, D3 1

- Write a note and then its duration. Put a comma or a new line before the next.
- A note is a letter, any accidental, and an octave from 0 to 9. Middle C is C4. A sharp is `#`, `♯`
  or `sharp`, and a flat is `b`, `♭` or `flat`, as in `Bflat3`. Doubles are `##` or `x`, and `bb`.
- A duration is a whole number, a decimal or a fraction, in any one unit, so 2 lasts twice as long
  as 1. Write triplets as fractions, so that they add up exactly. Zeros at the end of a decimal
  don't change its length, and a duration with too many digits to use is refused.
- Several notes before one duration are a chord. `rest`, or `r`, is a silence.
- `voice` and a name of one word begin a voice. All voices start together, and one that you name
  again goes on from where it stopped. Capitals don't change what anything means.
- A hash at the start of a word begins a comment, to the end of its line. Put a space after it.

## Choosing your limits and your reference

    tmp/tune examples/sarabande.txt --fifths 6
    tmp/tune examples/sarabande.txt --limit 8 --reference C5 --pitch 523.3

- `--limit` is the most cents that any interval in the score may be from pure, from 0 to 1200. It's
  22 unless you say, which just allows the wide third that four pure fifths make. A limit of 15.7 is
  always possible.
- `--fifths` replaces that limit for fifths and fourths, `--major-thirds` for major thirds and minor
  sixths, and `--minor-thirds` for minor thirds and major sixths. Each may be lower or higher, and
  `--limit` covers the "other intervals". An ear accepts an impure third more readily than an impure
  fifth, so try `--fifths 6`.
- `--reference` is the note of your fork. It's A4 unless you say.
- `--pitch` is that note's frequency in hertz. For A4 it's 415 unless you say, and any other
  reference needs it.
- `--help` describes the options and the score.

The exit code is 0 for a tuning, 1 for an impossible request, and 2 for a mistake in the score or
the command. It's 101 if the output can't be written.

## How the tuning is chosen

Every two keys that sound together make an interval. Notes that only follow one another make none,
so no limit applies to them. The command minimizes the sum of each interval's time multiplied by its
harshness squared, with no interval past its limit. No note is more than 40 cents from equal
temperament at your reference, and no option changes that. NOTES.md has the finer rules.

Counts are whole beats a minute. Where rounding would take an interval past its limit, a count has
one or two decimals.

If no tuning keeps both your limit and the 40 cents, you hear that the request is impossible, and
the smallest limit that works, rounded up to a tenth of a cent. You also hear the circle of
intervals that conflict, unless the 40 cents need a larger limit than the intervals alone would. A
circle is a chain of the score's intervals that leads back to its first note.

With several limits, you hear instead each one that would be enough if it alone were raised, and how
far. If none would, you hear a set of changes that you need together. It keeps the fifths as tight
as it can, then the major thirds, then the minor thirds.

## The slips that it catches, and those that it can't

### Voices
With two voices or more, the first thing that you hear is how many. If it's more than you wrote, a
name is misspelled, or some notes come before the first name.

If your durations don't add up, you then hear two sentences for each voice that ends early:

> Check your durations, since the voice named left, on line 3, ends before the voice named right, on
> line 1.
>
> It is shorter by 1 over 2.

The gap is in the unit of your durations, so `rest 1/2` at the end of that voice would make it up. A
name has the capitals and the line where you first gave it. Symbols and accents are put in words, as
in "left dash hand" or "tenor with an accent". The letters of other alphabets are only numbered, and
so is a letter or an accent with no plain form, so Þ is "symbol 222". The line tells you the voice.

### Triplets
Rounded triplets can make notes overlap that should only touch. So with two voices or more, if the
digits after a duration's point end in 33, 66 or 67, you then hear this, for the first such line:

> On line 2, a decimal may be a rounded triplet. Write triplets as fractions, so that they add up
> exactly.

The decimal still means what it says, and the tuning is the same as without the warning. The
warning goes only by those last two digits as you wrote them. So it misses a triplet written `.3`,
`.7`, `.17`, `.34` or `.330`, and you hear it even if you meant `.33` exactly.

### Hashes
If a word begins with a hash, or a run of hashes, that's joined to an English letter or a number,
the score is refused. That catches `#F4`, `#.5` and `voice violin #1`, and `#Allemande` too.
`violin#1` is a name. It can't catch a hash that has a space or another character after it, so
`# F4 D4 1`, `#(F4)` and the end of `voice violin # 1` are still left out with no warning, and
nothing inside a comment is checked.

### Pitches
A4 can be from 380 to 480 hertz, and the range moves with the note, so C5 can be from 452 to 570. A
pitch above 450 needs `--reference`, even for A4. That catches any C fork in its range if you forget
the option. But any fork from 380 to 450 still passes for an A, such as a G at 392 or a baroque B
flat at 440, and a reference that you name wrongly is believed if the pitch is in range.

## What's proved, checked and tested

### Proved
These things are proved for every run that finishes. The proofs about tunings, limits and voices
start from the intervals, limits and voices as the program read them. They're about the numbers
behind what you hear, in thousandths of a cent, and not about the words.

- There are twelve steps. Each note is set exactly once, from the reference or an earlier note.
- In the chosen tuning, no interval is past its limit, and no note is more than 40 cents from equal
  temperament at your reference.
- No other tuning that keeps your reference, your limits and the 40 cents has a smaller sum of each
  interval's time multiplied by its harshness squared. Of those with the same sum, none is nearer to
  equal temperament, going by the sum of the squares of the notes' distances from it.
- The explanation, the steps and the twelve pitches are all made from the same chosen tuning.
- You count more than six beats a second only if the chosen tuning has a step that fast in every
  order by fifths, fourths, thirds and sixths from F3 up to E4. Nothing limits how fast such a step
  is.
- A request is called impossible only if no tuning keeps all your limits and the 40 cents.
- If one limit is impossible, you're offered the smallest that works, rounded up to a tenth of a
  cent. You also get a circle of intervals that can't all keep your limit, unless the 40 cents need
  a larger limit than the intervals alone would.
- If several limits are impossible, you always get advice, and following it gets you a tuning.
  You're offered each limit that would be enough if it alone were raised. If none would, you get
  changes to make together. Those go through the fifths, the major thirds, the minor thirds and the
  other intervals, and raise a limit only if the ones after it can't make up for it. Each new limit
  is the smallest tenth of a cent that works.
- Each voice that ends early is picked for a warning once, in order, and no other voice is. It's
  compared with the first of the longest, and a rest as long as its gap would make them end
  together.
- What's left out of a line as a comment always begins with a hash, and never with hashes that are
  joined to an English letter or a number.
- If no reference was read from your options, the pitch that's used is never above 450 hertz.

### Checked on every run
The program checks these things as it runs, and it's proved that no run can skip a check. If one
failed, the program would crash rather than give you a wrong answer.

- Following the counts keeps every interval within its limit, and puts each note within a twentieth
  of a cent of the chosen tuning. So a note can end up that much past the 40 cents.
- Each line that `tune` prints, even of help or an error, has only words, numbers, commas, periods
  and single spaces. That leaves out Stet's own message after a crash, or when the output can't be
  written.
- The search for a tuning starts within your limits, and a circle of intervals that's blamed for an
  impossible request really can't keep them. The proofs about limits and impossible requests rely on
  both.

### Only tested
- Tests cover reading the score and the options, finding and weighing the intervals, and the table
  of pure sizes. They compare random scores in several voices with a model that listens to them.
- Tests cover which scores and pitches are refused, and the words and the line of each refusal. They
  put hashes before any word of a random score, make names of every kind of space, and compare long
  durations with exact arithmetic.
- The arithmetic of beats is only tested, though the check on the counts and the proof about fast
  steps rely on it.
- A test follows the printed steps as a tuner would, from any reference that's accepted. That covers
  the words of each step, including which note it names, its count, and whether to raise or lower.
  It allows a hundredth of a cent past a limit, for the program's rounding.
- Tests compare the explanation and the pitches with the score, and with the tuning that the printed
  steps give. That covers their words and their numbers: the hertz, the harshest and typical
  intervals, wide or narrow, and the shares. A size is said to the nearest tenth, so it can differ
  from what you set by up to 0.15 cents.
- Tests follow the advice and a circle as they're printed. That covers their words and their order,
  and how far the circle misses.
- Tests cover the number of voices, and the words of the warnings, with their names, lines and gaps
  in lowest terms. One adds the rest that it's told of to a random score, and checks that just that
  warning goes.
- A test writes a random score with decimals, and with the same lengths as fractions. The two
  reports differ only by the warning about triplets.
- The exit codes are only tested, and so is that a run always finishes.

## For the next programmer

Run `stet prove --thorough` and then `stet test --thorough --scripts` before a change lands. The
code is in src/, where main.stet is the command and report.stet puts its answer together.

- request.stet reads the options. cleanup.stet and notation.stet read the score's text, score.stet
  gives its notes their times, and warnings.stet looks for slips.
- weights.stet weighs the intervals, and solver.stet chooses the tuning, starting from one that
  feasibility.stet or leeway.stet finds.
- If there's none, obstacles.stet works out what to do about a single limit, and advice.stet about
  several.
- order.stet and counts.stet plan the steps. explanation.stet and instructions.stet put it all into
  words.

Each subject has its own .tests file, where a case's input and its answer are side by side.
