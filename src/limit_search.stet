// Searches for the smallest limit that works with the 40 cents. When a request is impossible,
// obstacles.stet uses it for a single limit, and advice.stet for several.
import ./feasibility
import ./intervals { Family, Interval, Limit, Limits, octave }
import ./leeway
import ./pitch { PitchClass }

// Whether some tuning keeps the limits and the leeway.
pub fn works(intervals: [Interval], limits: Limits, reference_note: PitchClass) -> Bool {
  claim result == leeway.is_possible(intervals, limits, reference_note)

  _ = feasibility.any_tuning(intervals, limits) catch _ { return false }
  leeway.highest_tuning(intervals, limits, reference_note) is not none
}

pub spec fn is_smallest_limit(
  limit: Limit,
  intervals: [Interval],
  limits: Limits,
  family: Family,
  reference_note: PitchClass,
) -> Bool {
  leeway.is_possible(intervals, limits.replacing(family, limit), reference_note)
    and every smaller in 0..limit {
      not leeway.is_possible(intervals, limits.replacing(family, smaller), reference_note)
    }
}

// Searches by halves for the smallest limit that works for one family, with the rest as they are.
pub fn smallest_limit_for(
  intervals: [Interval],
  limits: Limits,
  family: Family,
  reference_note: PitchClass,
) -> Limit {
  proved require limits.own(family) is not none
  proved require not leeway.is_possible(intervals, limits, reference_note)
  proved require leeway.is_possible(intervals, limits.replacing(family, octave), reference_note)
  claim is_smallest_limit(result, intervals, limits, family, reference_note)
  claim limits.own(family) is some(too_small) and result > too_small

  var low = limits.own(family) else panic("the family has a limit"), high: Limit = octave
  while high - low > 1 {
    invariant not leeway.is_possible(intervals, limits.replacing(family, low), reference_note)
    invariant leeway.is_possible(intervals, limits.replacing(family, high), reference_note)

    middle = (low + high) / 2
    if works(intervals, limits.replacing(family, middle), reference_note) {
      high = middle
    } else {
      low = middle
    }
  }

  high
}
