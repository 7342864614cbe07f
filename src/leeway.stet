// Keeps each note within its leeway, which is 40 cents either side of equal temperament.
import ./intervals { Interval, Limits, Tuning, cent, is_allowed, is_near_equal }
import ./pitch { PitchClass }

// Any further would spoil the melody, and could break a string.
pub const max_offset = 40 * cent

pub fn holds(tuning: Tuning) -> Bool {
  claim result == is_near_equal(tuning)

  tuning.all(offset => -max_offset <= offset <= max_offset)
}

pub spec fn is_possible(intervals: [Interval], limits: Limits, reference_note: PitchClass) -> Bool {
  any tuning: Tuning { is_allowed(intervals, tuning, limits, reference_note) }
}

// Starts each note as high as it may be, and lowers it only as far as the limits force. So if one
// falls out of its leeway, or the reference falls at all, no tuning is allowed.
//
// A circle that can't meet the limits would sink slowly, so callers rule those out first.
pub fn highest_tuning(
  intervals: [Interval],
  limits: Limits,
  reference_note: PitchClass,
) -> Tuning? {
  claim if result is some(tuning) { is_allowed(intervals, tuning, limits, reference_note) }
  claim if result is none { not is_possible(intervals, limits, reference_note) }

  var highest: Tuning = [max_offset; 12]
  highest[reference_note] = 0
  while highest[reference_note] == 0 and holds(highest) {
    invariant highest[reference_note] <= 0 and every note in 0..12 { highest[note] <= max_offset }
    invariant every other: Tuning {
      if is_allowed(intervals, other, limits, reference_note) {
        every note in 0..12 { other[note] <= highest[note] }
      }
    }

    harsh = intervals.first_where(interval => interval.harshness(highest) > interval.limit(limits))
      else return highest
    too_high = if harsh.is_wide(highest) { harsh.upper } else { harsh.lower }
    highest[too_high] -= harsh.harshness(highest) - harsh.limit(limits)
  }

  none
}
