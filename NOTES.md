# Notes

## Open questions about the spec
- **How far may a note move from equal temperament?** Here there's no bound, and no warning. A
  score with few intervals can move a note by more than a semitone, which spoils the melody and
  could break a string. `F4 G#4 1, G#4 B4 1, B4 D5 1, D4 Bb4 1, Bb4 C#5 1, C#4 E4 1, E4 C5 1,
  C4 Eb4 1, Eb4 F#4 1, F#4 A4 1` even puts G sharp below G. A bound of, say, 40 cents would prevent
  that, but would loosen rules 3 and 4 below.
- **What if a step is too fast to count?** Here it's given anyway, with a hint to count in fours.
  The score above needs 19 beats a second, and about one short tonal score in ten needs more than
  six. Such a step could be set an octave lower, or the tuning could give up some purity.
- **Is half an octave too much room for the pitch?** `--pitch 523.3` for a C fork is accepted as A4
  if `--reference` is forgotten, which is four semitones above 415. She only hears "Your reference
  is A 4". A narrower range would catch that, and refuse a few historical pitches.
- **Should she hear how many voices were found?** A misspelled name begins a new voice at the start
  of the piece. Here that's only noticed if the voices then end at different times.
- **What is harshness?** The spec doesn't say. Here it's an interval's distance from pure, in cents,
  with one limit for every kind of interval. Many ears forgive a third more than a fifth, so a
  player may want a second limit for fifths.
- **When is a second, a seventh or a tritone pure?** Each has more than one just ratio. Here any
  size from the narrowest to the widest counts as pure, and harshness is the distance outside that
  span. They're weighed and limited like every other interval.
- **Does spelling change an interval?** Here it doesn't. G sharp up to E flat is judged as a fifth,
  since that's how it sounds on a keyboard.
- **Is a count with decimals better than passing the limit by a hair?** Whole beats a minute can
  pass it by up to a tenth of a cent, which nobody could hear. The spec allows no excess, so here
  such a count keeps its decimals. That's rare at the default limit, and common at a tight one.

## Rules that must always hold
1. I set each of the twelve notes exactly once, from my reference or a note that I've already tuned.
2. No interval in my score is harsher than my limit, unless I'm told that the request is impossible.
3. I'm only told that it's impossible when no tuning would do.
4. No other tuning within my limit suits the piece better, weighing each interval by how long it
   sounds.
5. If I count the beats that I'm told to, I get the tuning that was described, to a twentieth of a
   cent for each note, and it's still within my limit.
6. Everything that I'm told can be spoken. Nothing depends on visual layout.

## Other rules
- Octaves are pure, and a compound interval is judged as its simple one, so a tenth is a third.
- A note that's doubled at the octave makes its own intervals, so they weigh more. One key that two
  voices hold counts once.
- Notes that only follow one another make no interval, and the limit doesn't apply to them.
- Where the score leaves a choice, notes stay as near to equal temperament as they can. A score with
  no intervals gets equal temperament, and one with no notes is refused.
- A voice that ends before the longest gets a warning, even if it has no notes at all, and is silent
  from there on. The warning gives the line that first names it, or else that of its first note.
- Voices' names that differ by an accent are different voices. Capitals are matched by Unicode's
  usual rules, so Turkish İ and ı don't match i and I.
- A score is read as UTF-8. Any other byte is harmless in a comment, and is refused anywhere else,
  even in a voice's name. Any of Unicode's line breaks ends a line, but a form feed is a space.
- Durations that can't be added exactly in 56 bits are refused, and never rounded.
- A pitch more than half an octave from its note's modern pitch is refused, as a slip that could
  break strings.
- A black key is named as the score most often spells it, and a white key by its own letter.
- Steps use fifths, fourths, thirds and sixths, and prefer slow beats, fifths and fourths. A step
  beats more than six times a second only if every order has such a step. A count also keeps its
  decimals where rounding would make a later one that fast.
- The explanation calls an interval pure if it's within a twentieth of a cent. Its "typical"
  interval is the root mean square, weighted by time. A size that's within the limit is never
  rounded past it.
