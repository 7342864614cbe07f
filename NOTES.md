# Notes

## Open questions about the spec
- **What is harshness?** The spec doesn't say. Here it's an interval's distance from pure, in cents,
  with one limit for every kind of interval. Many ears forgive a third more than a fifth, so a
  player may want a second limit for fifths.
- **When is a second, a seventh or a tritone pure?** Each has more than one just ratio. Here any
  size from the narrowest to the widest counts as pure, and harshness is the distance outside that
  span. They're weighed and limited like every other interval.
- **Does spelling change an interval?** Here it doesn't. G sharp up to E flat is judged as a fifth,
  since that's how it sounds on a keyboard.

## Rules that must always hold
1. I set each of the twelve notes exactly once, from my reference or a note that I've already tuned.
2. No interval in my score is harsher than my limit, unless I'm told that the request is impossible.
3. I'm only told that it's impossible when no tuning would do.
4. No other tuning within my limit suits the piece better, weighing each interval by how long it
   sounds.
5. If I count the beats that I'm told to, I get the tuning that was described.
6. Everything that I'm told can be spoken. Nothing depends on visual layout.
