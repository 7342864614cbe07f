// Works out which of several limits to raise, and how far, when no tuning keeps them all.
import ./feasibility { works }
import ./intervals { Family, Interval, Limit, Limits, octave }
import ./leeway { is_possible }
import ./pitch { PitchClass }

// `raised` has her limits with every change made. Unless she needs them all, any one is enough.
pub data Advice { raised: Limits, needs_all: Bool }

// What she's told to try, in order.
pub fn Advice.changes(self, limits: Limits) -> List<(Family, Limit)> {
  @raised.listed().filter(((family, limit)) => limits.own(family) != limit)
}

fn smallest_tenth(
  intervals: [Interval],
  limits: Limits,
  family: Family,
  reference: PitchClass,
) -> Limit {
  feasibility.smallest_limit_for(intervals, limits, family, reference).round_up(100)
}

// Raises each limit that would be enough if the rest stayed as they are.
fn raise_each_alone(intervals: [Interval], limits: Limits, reference: PitchClass) -> Limits {
  var raised = limits
  for family in Family.all {
    if limits.own(family) is none { continue }
    if works(intervals, limits.replacing(family, octave), reference) {
      raised = raised.replacing(family, smallest_tenth(intervals, limits, family, reference))
    }
  }

  raised
}

// Makes each limit that comes after this family's as large as a limit can be.
fn open_after(family: Family, limits: Limits) -> Limits {
  var opened = limits
  for later in Family.all {
    if Int(later) > Int(family) and limits.own(later) is not none {
      opened = opened.replacing(later, octave)
    }
  }

  opened
}

// Raises a limit only where the later ones can't make up for it.
fn settle_in_order(intervals: [Interval], limits: Limits, reference: PitchClass) -> Limits {
  var settled = limits
  for family in Family.all {
    if limits.own(family) is none { continue }
    trial = open_after(family, settled)
    if not works(intervals, trial, reference) {
      settled = settled.replacing(family, smallest_tenth(intervals, trial, family, reference))
    }
  }

  settled
}

pub fn find(intervals: [Interval], limits: Limits, reference: PitchClass) -> Advice {
  proved require not is_possible(intervals, limits, reference)

  raised = raise_each_alone(intervals, limits, reference)
  if raised != limits { return Advice { raised, needs_all: false } }
  Advice { raised: settle_in_order(intervals, limits, reference), needs_all: true }
}
