# Reviews

## 2027-01-08, after "Tell me which voice is short, and by how much"

I found one small bug, in how a name is said, and none in the tuning, the steps, the advice or the
gaps.

### What I tried
- About 11,500 random scores, with random limits, references and pitches, against a separate model.
  It followed the printed steps and the advice, and checked the warnings, gaps, shares, sizes and
  pitches, and that each impossible request really was. All agreed. No interval was more than 0.003
  cents past its limit, and no run took more than 0.15 seconds.
- Every Unicode character that can be a voice's name, odd durations and options, all 120 keys held
  for the longest time allowed, and a million chords (0.9 seconds). Nothing panicked.
- A score given twice, cut short, through a link, in UTF-16 and with bad bytes in a comment, the
  program piped into itself, and a full disk for the output.

### Bugs
1. **Minor: the Latin letter thorn is said as a number.**
   - Input: the four lines `voice Fyrsta`, `C4 E4 2`, `voice Þriðja` and `G3 1`.
   - Right answer: a name in plain letters, such as "THridja". NOTES.md says that "Other Latin
     letters become plain ones", as ð does in this same name, and README.md numbers only the letters
     of other alphabets.
   - What it did: "the voice named symbol 222 ridja, on line 3". The line and the gap are right. Of
     the 190 Latin letters from U+00C0 to U+017F, only Þ and þ are numbered.

### For the owner to decide
README.md or NOTES.md allows each of these, but each could hurt.
1. **Voices that are numbered with a hash become one voice, with no warning.** The lines
   `voice violin #1`, `E4 1, F4 1`, `voice violin #2` and `C4 1, A3 1` get "No notes sound together"
   and equal temperament, where two voices would get a pure third and sixth. `#1` and `#2` are
   comments, so one part follows the other. The only clue is a count of voices that's too low, or
   here missing. README.md only explains a count that's too high, and `--help` never mentions
   comments.
2. **A step can be too fast to count, even with no options.** `Bb4 F#5 2, A4 Eb5 4, E4 C5 2,
   B4 F#5 4, C4 G#4 2, C4 D4 4, E4 C#5 4, C#4 F#4 4, D4 Eb4 1` asks for 699 beats a minute on a minor
   sixth, which has the faintest beats. Of 6,000 random scores of 4 to 14 intervals, 526 had a step
   of more than six beats a second.
3. **A B flat fork passes for an A.** `--pitch 466.2` without `--reference` is accepted, and puts
   the instrument a whole tone above the usual 415, which could break strings. The only clue is
   "Your reference is A 4 at 466.2 hertz."
4. **Broken chords count for nothing.** `C4 1, E4 1, G4 1` gets equal temperament, and says why. In
   a piece that also has chords, no limit covers such notes and nothing says so, though a player
   often holds them.
5. **A name in another alphabet can't be recognized.** `voice Бас` is "symbol 1041 symbol 1072
   symbol 1089", which leaves her with the line, as before the ticket. This is the open question in
   NOTES.md.

## 2027-01-08, a second look

I found four small bugs at the edges of the input, and none in the tuning, the steps or the circles.

### What I tried
- 8,000 random scores, with random limits and references. Some were chord progressions, and some had
  weights 14 powers of ten apart. Nothing below disagreed, and no run took 0.2 seconds.
  - For about 5,000, a separate solver worked from the score and the just ratios. Its typical
    interval was never 0.03 cents better than the one that the printed steps give.
  - For 6,717, transposing the score and the fork moved the tuning with them, within 0.06 cents.
    Reversing the score and scaling its durations changed no word.
  - All 1,143 printed circles closed, used the score's intervals, and missed by what they said.
- Repeated, shortened and misspelled options, odd file names, a named pipe, a loop of links, and
  closed input and output. Also ABC and LilyPond text, invisible characters, names with several
  accents, and a line of 30 megabytes. Nothing panicked.

### Bugs
1. **Minor: a low C fork passes for an A, though README.md says that it's caught.**
   - Input: `C4 E4 1` with `--pitch 466.2`, forgetting `--reference C5`. That's the C of French
     baroque pitch, where A is 392.
   - Right answer: a refusal, or else a warning in README.md. It says that C5 can be from 452 to 570,
     and "That catches a C fork if you forget `--reference`". NOTES.md accepts an A up to 480, so the
     two conflict for any C fork from 452 to 480.
   - What it did: "Your reference is A 4 at 466.2 hertz", and exit code 0. Every string goes a minor
     third too high. It's the same hole as the B flat fork above.
2. **Minor: a decimal with 19 places or more is said not to be a duration.**
   - Input: `C4 E4 .50000000000000000000`, which is a half to a calculator's 20 places.
   - Right answer: the tuning for `C4 E4 .5`. README.md allows any decimal, and NOTES.md only refuses
     durations that can't be added exactly.
   - What it did: "a word is not a note with its octave, a rest, or a duration above zero", and exit
     code 2. `.33333333333333333333` gets that too, where the true reason is that it's too finely
     divided.
3. **Minor: a second accent on a Latin letter is said as a number.**
   - Input: the four lines `voice Alto`, `C4 E4 2`, `voice Ọ̀kan` and `G3 1`. The name is Yoruba, and
     begins with U+1ECC U+0300.
   - Right answer: "Okan with an accent", by NOTES.md, as `Trầm` gets "Tram with an accent".
   - What it did: "O symbol 768 kan with an accent". Also, 52 of the 464 Latin letters in U+0180 to
     U+024F and U+1E00 to U+1EFF are numbered as thorn is, such as Ȝ and ƛ.
4. **Minor: a no-break space passes for a voice's name.**
   - Input: the three lines `E4 1`, `voice ` followed by U+00A0, and `C4 1`.
   - Right answer: the refusal that a bare `voice` gets, since README.md asks for a name of one word.
   - What it did: it joined the C to the voice with no name, and said "No notes sound together",
     with no warning. After a named voice, it instead begins a "voice with no name".

### For the owner to decide
README.md or NOTES.md allows each of these, but each could hurt.
1. **Triplets in decimals make intervals that nobody plays, with no warning.** The lines
   `voice right`, `r .33, r .33, r .33, E4 G#4 1, r 1`, `voice left` and
   `C4 1, E3 1, r .33, r .33, r .33` are "impossible" with `--limit 10`, since the C overlaps the
   chord by a hundredth. With `1/3`, every interval is pure. The voices end together, so there's no
   warning. README.md says to write triplets as fractions, but `--help` doesn't.
2. **A sharp written before its note silently drops the rest of the line.** The lines
   `C4 G4 2, C4 E4 1` and `#F4 D4 1` are tuned as if the second weren't there, since it's a comment.
   Print and braille music both put the sharp first. With one voice there's no clue at all.
3. **A rest at the end hides a voice that should come in late.** The lines `voice right`,
   `E4 1, F4 1`, `voice left` and `D3 1` get the warning. If the D belongs under the F, the rest at
   the end that README.md suggests ends the warning, but the tuning stays one for D and E. Nothing
   says that the missing rest may belong earlier.
4. **Neighboring keys can be only a quarter tone apart, or less.** With no options,
   `F#4 A4 1, A4 C5 1, G4 Bb4 1, C4 G4 1, Bb4 F5 1` puts F sharp 49 cents above F, and says "They are
   all pure". The 40 cents allow a semitone of 20, which a random score reached. Only the list of
   pitches shows it.
