# Notes

## Rules that must always hold
1. I set each of the twelve notes exactly once, from my reference or a note that I've already tuned.
2. No interval in my score is harsher than the limit for its kind, unless I'm told that the request
   is impossible.
3. I'm only told that it's impossible when no tuning keeps all my limits and the 40 cents of rule 7,
   and following the advice always gets me a tuning.
4. No other tuning that keeps them all suits the piece better, weighing each interval by how long it
   sounds.
5. If I count the beats that I'm told to, I get the tuning that was described, to a twentieth of a
   cent for each note, and it's still within my limits.
6. Everything that I'm told can be spoken. Nothing depends on visual layout.
7. No note of my tuning is more than 40 cents from equal temperament at my reference, either way.
   Exactly 40 is allowed, counting may add its twentieth of a cent, and no option changes the 40.
8. Each voice that ends early gets exactly one warning, and I can tell which voice it means.
9. The gap is exact: a rest of that length at the end of the voice makes its warning go away.
10. A hash joined to a note or a number never silently begins a comment.
11. A pitch above 450 is never taken for an A unless I say so.
12. A warning never changes my tuning.

## Other rules
### Reading what I wrote
- A score is read as UTF-8. Any other byte is harmless in a comment, and is refused anywhere else,
  even in a voice's name. Any of Unicode's line breaks ends a line, but a form feed is a space.
- A score with no notes is refused.
- A duration is never rounded. It's refused as too long or too finely divided if the score's
  durations can't be added exactly in 56 bits. So is a decimal with over 18 places, once the zeros
  at its end are dropped, and any duration above zero whose digits, or those on either side of its
  slash, don't fit in 63 bits, even if its lowest terms would.
- Names that differ by an accent are different voices. Capitals are matched by Unicode's usual
  rules, so Turkish İ and ı don't match i and I. A name made only of spaces is refused as a bare
  `voice` is, which covers all of Unicode's white space, and the zero-width U+200B and U+FEFF.
- A bad value for `--fifths`, `--major-thirds` or `--minor-thirds` is refused by the name of its
  intervals, and a bad `--limit` as just "the limit". If several are bad, I hear of the first in
  that order.
- The range of a pitch includes its ends. For a reference other than A4, it's moved by equal
  semitones and rounded inward to whole hertz. A pitch outside it is refused by its range, even if
  it's above 450 and I gave no reference.

### Judging the intervals
- An interval goes by its keys, whatever their spelling, so G sharp up to E flat is a fifth. Octaves
  are pure, and a compound interval is judged as its simple one, so a tenth is a third.
- A second, a seventh or a tritone is pure at any size from its narrowest just ratio to its widest,
  and its harshness is the distance outside that span. It's weighed and limited like any other.
- A note that's doubled at the octave makes its own intervals, so they weigh more. One key that two
  voices hold counts once.

### What I hear
- The number of voices and their warnings come even if the request is impossible. A voice with no
  notes counts, and notes or rests before any name are "the voice with no name", on the line of the
  first of them. A short voice is silent from where it ends. Its gap counts rests, and is a whole
  number or a fraction in lowest terms, even if I wrote decimals, with no commas. A rest's duration
  can get the warning about triplets, but a name or a comment can't.
- A name is said as I wrote it if it has only English letters, digits and periods, and not just
  periods. In any other, a Latin letter becomes its plain form, so ß is "ss", and "with an accent"
  follows the name if one was taken off. A character with no word and no plain form is "symbol" and
  its Unicode number, in decimal. That includes an accent that Unicode can't join to its letter,
  such as the second on Ọ̀.
- If one limit is impossible, whether I get a circle goes by the smallest limits in thousandths of a
  cent, before they're rounded. Several limits, even equal ones, never get a circle. If none is
  enough alone, they're settled in order, with `--limit` last. Each keeps my value if that can work,
  with the earlier ones as settled and the later ones as large as need be, and I only hear of those
  that change.
- The explanation calls an interval pure if it's within a twentieth of a cent. Its "typical"
  interval is the root mean square, weighted by time. An interval's size is never rounded past its
  own limit, nor a typical size past my largest, even one that covers nothing in the piece.
- With several limits, I hear those that I gave for fifths, major thirds and minor thirds, in that
  order, and then `--limit`. The explanation gives the harshest interval that each covers, or says
  that they're all pure or that the piece has none. A score with no intervals gets equal
  temperament, and no word about limits.
- A black key is named as the score most often spells it, and a white key by its own letter.
- Steps prefer slow beats, fifths and fourths. A count keeps its decimals where rounding would make
  a later one faster than six beats a second. A step that can't be slow is given anyway, with a hint
  to count in fours.
