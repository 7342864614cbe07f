# Reviews

## 2027-01-08, after "Tell me which voice is short, and by how much"

I found one small bug, in how a name is said, and none in the tuning, the steps, the advice or the
gaps.

### What I tried
- About 11,500 random scores, with random limits, references and pitches, against a separate model.
  It followed the printed steps and the advice, and checked the warnings, gaps, shares, sizes and
  pitches, and that each impossible request really was. All agreed. No interval was more than 0.003
  cents past its limit, and no run took more than 0.15 seconds.
- Every Unicode character that can be a voice's name, odd durations and options, all 120 keys held
  for the longest time allowed, and a million chords (0.9 seconds). Nothing panicked.
- A score given twice, cut short, through a link, in UTF-16 and with bad bytes in a comment, the
  program piped into itself, and a full disk for the output.

### Bugs
1. **Minor: the Latin letter thorn is said as a number.**
   - Input: the four lines `voice Fyrsta`, `C4 E4 2`, `voice Þriðja` and `G3 1`.
   - Right answer: a name in plain letters, such as "THridja". NOTES.md says that "Other Latin
     letters become plain ones", as ð does in this same name, and README.md numbers only the letters
     of other alphabets.
   - What it did: "the voice named symbol 222 ridja, on line 3". The line and the gap are right. Of
     the 190 Latin letters from U+00C0 to U+017F, only Þ and þ are numbered.

### For the owner to decide
README.md or NOTES.md allows each of these, but each could hurt.
1. **Voices that are numbered with a hash become one voice, with no warning.** The lines
   `voice violin #1`, `E4 1, F4 1`, `voice violin #2` and `C4 1, A3 1` get "No notes sound together"
   and equal temperament, where two voices would get a pure third and sixth. `#1` and `#2` are
   comments, so one part follows the other. The only clue is a count of voices that's too low, or
   here missing. README.md only explains a count that's too high, and `--help` never mentions
   comments.
2. **A step can be too fast to count, even with no options.** `Bb4 F#5 2, A4 Eb5 4, E4 C5 2,
   B4 F#5 4, C4 G#4 2, C4 D4 4, E4 C#5 4, C#4 F#4 4, D4 Eb4 1` asks for 699 beats a minute on a minor
   sixth, which has the faintest beats. Of 6,000 random scores of 4 to 14 intervals, 526 had a step
   of more than six beats a second.
3. **A B flat fork passes for an A.** `--pitch 466.2` without `--reference` is accepted, and puts
   the instrument a whole tone above the usual 415, which could break strings. The only clue is
   "Your reference is A 4 at 466.2 hertz."
4. **Broken chords count for nothing.** `C4 1, E4 1, G4 1` gets equal temperament, and says why. In
   a piece that also has chords, no limit covers such notes and nothing says so, though a player
   often holds them.
5. **A name in another alphabet can't be recognized.** `voice Бас` is "symbol 1041 symbol 1072
   symbol 1089", which leaves her with the line, as before the ticket. This is the open question in
   NOTES.md.
