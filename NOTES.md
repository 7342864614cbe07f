# Notes

## Open questions about the spec
- Should `#.5` be refused? You asked to refuse a hash that's joined to a letter or a digit, and to
  leave other comments alone, but `.5` is a number, so rule 10 covers it. For now a hash that's
  joined to a point and a digit is refused too.

## Rules that must always hold
1. I set each of the twelve notes exactly once, from my reference or a note that I've already tuned.
2. No interval in my score is harsher than the limit for its kind, unless I'm told that the request
   is impossible.
3. I'm only told that it's impossible when no tuning keeps all my limits and the 40 cents of rule 7,
   and following the advice always gets me a tuning.
4. No other tuning that keeps them all suits the piece better, weighing each interval by how long it
   sounds.
5. If I count the beats that I'm told to, I get the tuning that was described, to a twentieth of a
   cent for each note, and it's still within my limits.
6. Everything that I'm told can be spoken. Nothing depends on visual layout.
7. No note of my tuning is more than 40 cents from equal temperament at my reference, either way.
   Exactly 40 is allowed, counting may add its twentieth of a cent, and no option changes the 40.
8. Each voice that ends early gets exactly one warning, and I can tell which voice it means.
9. The gap is exact: a rest of that length at the end of the voice makes its warning go away.
10. A hash joined to a note or a number never silently begins a comment.
11. A pitch above 450 is never taken for an A unless I say so.
12. A warning never changes my tuning.

## Other rules
- Harshness is an interval's distance from pure, in cents.
- `--fifths`, `--major-thirds` and `--minor-thirds` each replace `--limit` for that interval and its
  inversion, whether lower or higher. My limits are those that I gave, in that order, and then
  `--limit`, which covers the "other intervals".
- A bad value for one of those three is refused by the name of its intervals. A bad `--limit` is
  always just "the limit". If several are bad, I hear of the first in the order above.
- A second, a seventh or a tritone is pure at any size from its narrowest just ratio to its widest,
  and its harshness is the distance outside that span. It's weighed and limited like any other.
- Spelling doesn't change an interval, so G sharp up to E flat is judged as a fifth.
- A limit is exact, even where a count then needs decimals.
- With one limit, an impossible request gets the smallest that works with the 40 cents, rounded up
  to a tenth. It gets no circle if that limit, in thousandths of a cent, is larger than the
  intervals alone would need.
- With several limits, even equal ones, it gets no circle. It gets each limit that would be enough
  if it alone were raised, with the smallest tenth of a cent that works with the 40 cents.
- If none is enough alone, my limits are settled in order. Each keeps my value if that can work,
  with the earlier ones as settled and the later ones as large as need be, and otherwise gets the
  smallest tenth that can. I only hear of those that change.
- Octaves are pure, and a compound interval is judged as its simple one, so a tenth is a third.
- A note that's doubled at the octave makes its own intervals, so they weigh more. One key that two
  voices hold counts once.
- Notes that only follow one another make no interval, and no limit applies to them.
- Where the score leaves a choice, notes stay as near to equal temperament as they can. A score with
  no intervals gets equal temperament, and one with no notes is refused.
- With two voices or more, the first sentence says how many, before any warning, and even if the
  request is impossible. A voice with no notes counts, and so do notes or rests before any name.
- A voice that ends before the longest gets a warning, even if it has no notes at all, and is silent
  from there on. It's compared with the first of the longest, and the warnings are in the order that
  the voices begin.
- A warning gives each voice's name and capitals from the line that first names it, and that line.
  Notes or rests before any name are "the voice with no name", on the line of the first of them.
- The gap is in the unit of my durations, and counts rests. It's a whole number, or else a fraction
  in lowest terms, even if I wrote decimals. It has no commas, so I can type it as I hear it.
- A rest's duration can get the warning about triplets too. A name or a comment can't.
- A name is said as I wrote it if it has only English letters, digits and periods, and not just
  periods. Otherwise rule 6 comes first. Its symbols become words, as in "left dash hand". Other
  Latin letters become plain ones if they have a plain form, so ß is "ss", and "with an accent"
  follows if one was taken off. Any other character is "symbol" and its Unicode number, in decimal.
  That includes a letter with no plain form, such as Þ, and an accent that Unicode can't join to its
  letter, such as the second on Ọ̀.
- A name made only of spaces is refused as a bare `voice` is. That covers all of Unicode's white
  space, and the spaces of zero width, U+200B and U+FEFF.
- Voices' names that differ by an accent are different voices. Capitals are matched by Unicode's
  usual rules, so Turkish İ and ı don't match i and I.
- A score is read as UTF-8. Any other byte is harmless in a comment, and is refused anywhere else,
  even in a voice's name. Any of Unicode's line breaks ends a line, but a form feed is a space.
- Durations that can't be added exactly in 56 bits are refused, and never rounded.
- Zeros at the end of a decimal don't change its length. Without them, a decimal with over 18 places
  is refused as too long or too finely divided. So is any duration above zero whose digits, or those
  on either side of its slash, don't fit in 63 bits, even if its lowest terms would.
- A4 is accepted from 380 to 480 hertz, ends included. For another reference, that range is moved by
  equal semitones and rounded inward to whole hertz. Any other pitch is refused by its range, even
  if it's above 450 and I gave no reference.
- A black key is named as the score most often spells it, and a white key by its own letter.
- Steps use fifths, fourths, thirds and sixths, and prefer slow beats, fifths and fourths. A step
  beats more than six times a second only if every order has such a step. A count also keeps its
  decimals where rounding would make a later one that fast.
- A step that can't be slow is given anyway, with a hint to count in fours.
- The explanation calls an interval pure if it's within a twentieth of a cent. Its "typical"
  interval is the root mean square, weighted by time. An interval's size is never rounded past its
  own limit, nor a typical size past my largest, even one that covers nothing in the piece.
- With several limits, the explanation gives each in order, with the harshest interval that it
  covers, or says that they're all pure or that the piece has none. A score with no intervals gets
  no word about limits.
