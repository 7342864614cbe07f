// Searches for the smallest limit that works with the 40 cents. When a request is impossible,
// obstacles.stet uses it for a single limit, and advice.stet for several.
import ./feasibility
import ./intervals { Family, Interval, Limit, Limits, octave }
import ./leeway
import ./pitch { PitchClass }

// Whether some tuning keeps the limits and the leeway.
pub fn works(intervals: [Interval], limits: Limits, reference: PitchClass) -> Bool {
  claim result == leeway.is_possible(intervals, limits, reference)

  _ = feasibility.any_tuning(intervals, limits) catch _ { return false }
  leeway.highest_tuning(intervals, limits, reference) is not none
}

pub spec fn is_smallest_limit(
  limit: Limit,
  intervals: [Interval],
  limits: Limits,
  family: Family,
  reference: PitchClass,
) -> Bool {
  leeway.is_possible(intervals, limits.replacing(family, limit), reference)
    and every smaller in 0..limit {
      not leeway.is_possible(intervals, limits.replacing(family, smaller), reference)
    }
}

// Searches by halves for the smallest limit that works for one family, with the rest as they are.
pub fn smallest_limit_for(
  intervals: [Interval],
  limits: Limits,
  family: Family,
  reference: PitchClass,
) -> Limit {
  proved require limits.own(family) is not none
  proved require not leeway.is_possible(intervals, limits, reference)
  proved require leeway.is_possible(intervals, limits.replacing(family, octave), reference)
  claim is_smallest_limit(result, intervals, limits, family, reference)
  claim limits.own(family) is some(too_small) and result > too_small

  var low = limits.own(family) else panic("the family has a limit"), high: Limit = octave
  while high - low > 1 {
    invariant not leeway.is_possible(intervals, limits.replacing(family, low), reference)
    invariant leeway.is_possible(intervals, limits.replacing(family, high), reference)

    middle = (low + high) / 2
    if works(intervals, limits.replacing(family, middle), reference) {
      high = middle
    } else {
      low = middle
    }
  }

  high
}
