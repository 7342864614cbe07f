// Works out which of several limits to raise, and how far, when no tuning keeps them all.
// obstacles.stet does that job for a single limit.
import ./intervals { Family, Interval, Limit, Limits, octave }
import ./leeway { is_possible }
import ./limit_search { works }
import ./pitch { PitchClass }

// `raised` has her limits with every change made. Unless she needs them all, any one is enough.
pub data Advice { raised: Limits, needs_all: Bool }

// What she's told to try, in order.
pub fn Advice.changes(self, limits: Limits) -> List<(Family, Limit)> {
  claim every family: Family {
    every limit: Limit {
      result.has((family, limit)) == (@raised.own(family) == limit and limits.own(family) != limit)
    }
  }

  @raised.listed().filter(((family, limit)) => limits.own(family) != limit)
}

// The rest of her limits stay as they are.
spec fn is_smallest_tenth(
  limit: Limit,
  intervals: [Interval],
  limits: Limits,
  family: Family,
  reference_note: PitchClass,
) -> Bool {
  limit % 100 == 0
    and is_possible(intervals, limits.replacing(family, limit), reference_note)
    and every smaller: Limit {
      if smaller <= limit - 100 {
        not is_possible(intervals, limits.replacing(family, smaller), reference_note)
      }
    }
}

// The family has a higher limit in `raised` than she gave it, and no lower tenth works in `trial`.
spec fn is_raised_enough(
  raised: Limits,
  intervals: [Interval],
  trial: Limits,
  family: Family,
  reference_note: PitchClass,
) -> Bool {
  trial.own(family) is some(hers)
    and raised.own(family) is some(limit)
    and limit > hers
    and is_smallest_tenth(limit, intervals, trial, family, reference_note)
}

fn smallest_tenth(
  intervals: [Interval],
  limits: Limits,
  family: Family,
  reference_note: PitchClass,
) -> Limit {
  proved require limits.own(family) is not none
    and not is_possible(intervals, limits, reference_note)
  proved require is_possible(intervals, limits.replacing(family, octave), reference_note)
  claim is_smallest_tenth(result, intervals, limits, family, reference_note)
  claim limits.own(family) is some(hers) and result > hers

  limit_search.smallest_limit_for(intervals, limits, family, reference_note).round_up(100)
}

spec fn is_enough_alone(
  intervals: [Interval],
  limits: Limits,
  family: Family,
  reference_note: PitchClass,
) -> Bool {
  limits.own(family) is not none and any limit: Limit {
    is_possible(intervals, limits.replacing(family, limit), reference_note)
  }
}

spec fn is_raised_alone(
  raised: Limits,
  intervals: [Interval],
  limits: Limits,
  family: Family,
  reference_note: PitchClass,
) -> Bool {
  if is_enough_alone(intervals, limits, family, reference_note) {
    is_raised_enough(raised, intervals, limits, family, reference_note)
  } else {
    raised.own(family) == limits.own(family)
  }
}

// Raises each limit that would be enough if the rest stayed as they are.
fn raise_each_alone(intervals: [Interval], limits: Limits, reference_note: PitchClass) -> Limits {
  proved require not is_possible(intervals, limits, reference_note)
  claim every family: Family {
    is_raised_alone(result, intervals, limits, family, reference_note)
  }

  var raised = limits
  for at, family in Family.all {
    invariant every other: Family {
      if Int(other) < at {
        is_raised_alone(raised, intervals, limits, other, reference_note)
      } else {
        raised.own(other) == limits.own(other)
      }
    }

    if limits.own(family) is none { continue }
    if works(intervals, limits.replacing(family, octave), reference_note) {
      raised = raised.replacing(family, smallest_tenth(intervals, limits, family, reference_note))
    }
  }

  raised
}

// Makes each limit that comes after this family's as large as a limit can be.
fn open_after(family: Family, limits: Limits) -> Limits {
  claim every other: Family {
    is_open = Int(other) > Int(family) and limits.own(other) is not none
    result.own(other) == if is_open { octave } else { limits.own(other) }
  }

  var trial = limits
  for later in Family.all {
    if Int(later) > Int(family) and limits.own(later) is not none {
      trial = trial.replacing(later, octave)
    }
  }

  trial
}

// The limits before this family's are as settled, its own is hers, and the later ones are open.
spec fn trial_for(family: Family, settled: Limits, limits: Limits) -> Limits {
  match family {
    :fifths => Limits {
      fifths: limits.fifths,
      major_thirds: opened(limits.major_thirds),
      minor_thirds: opened(limits.minor_thirds),
      others: octave,
    }
    :major_thirds => Limits {
      fifths: settled.fifths,
      major_thirds: limits.major_thirds,
      minor_thirds: opened(limits.minor_thirds),
      others: octave,
    }
    :minor_thirds => Limits { ..settled, minor_thirds: limits.minor_thirds, others: octave }
    :others => Limits { ..settled, others: limits.others }
  }
}

spec fn opened(own: Limit?) -> Limit? {
  if own is none { none } else { octave }
}

// The family keeps her limit if that works in its trial, and otherwise is raised just enough.
spec fn is_settled(
  settled: Limits,
  intervals: [Interval],
  limits: Limits,
  family: Family,
  reference_note: PitchClass,
) -> Bool {
  trial = trial_for(family, settled, limits)
  if limits.own(family) is none or is_possible(intervals, trial, reference_note) {
    settled.own(family) == limits.own(family)
  } else {
    is_raised_enough(settled, intervals, trial, family, reference_note)
  }
}

// Raises a limit only where the later ones can't make up for it.
fn settle_in_order(intervals: [Interval], limits: Limits, reference_note: PitchClass) -> Limits {
  claim is_possible(intervals, result, reference_note)
  claim every family: Family {
    is_settled(result, intervals, limits, family, reference_note)
  }

  var settled = limits
  for at, family in Family.all {
    invariant every other: Family {
      if Int(other) < at {
        is_settled(settled, intervals, limits, other, reference_note)
      } else {
        settled.own(other) == limits.own(other)
      }
    }

    invariant at == 0
      or is_possible(intervals, open_after(Family.all[at - 1], settled), reference_note)

    if limits.own(family) is none { continue }
    trial = open_after(family, settled)
    if not works(intervals, trial, reference_note) {
      settled = settled.replacing(family, smallest_tenth(intervals, trial, family, reference_note))
    }
  }

  settled
}

pub spec fn is_the_advice(
  advice: Advice,
  intervals: [Interval],
  limits: Limits,
  reference_note: PitchClass,
) -> Bool {
  advice.needs_all
      == not (any family: Family { is_enough_alone(intervals, limits, family, reference_note) })
    and every family: Family {
      if advice.needs_all {
        is_settled(advice.raised, intervals, limits, family, reference_note)
      } else {
        is_raised_alone(advice.raised, intervals, limits, family, reference_note)
      }
    }
}

// She's given something to try, and doing as she's told gets her a tuning.
pub spec fn is_a_way_out(
  advice: Advice,
  intervals: [Interval],
  limits: Limits,
  reference_note: PitchClass,
) -> Bool {
  changes = advice.changes(limits)
  changes.size > 0
    and if advice.needs_all {
      is_possible(intervals, advice.raised, reference_note) and every family: Family {
        advice.raised.own(family) == limits.own(family)
          or advice.raised.own(family) is some(limit) and changes.has((family, limit))
      }
    } else {
      every (family, limit) in changes {
        is_possible(intervals, limits.replacing(family, limit), reference_note)
      }
    }
}

pub fn find(intervals: [Interval], limits: Limits, reference_note: PitchClass) -> Advice {
  proved require not is_possible(intervals, limits, reference_note)
  claim is_the_advice(result, intervals, limits, reference_note)
  claim is_a_way_out(result, intervals, limits, reference_note)

  raised = raise_each_alone(intervals, limits, reference_note)
  if raised != limits { return Advice { raised, needs_all: false } }
  Advice { raised: settle_in_order(intervals, limits, reference_note), needs_all: true }
}
