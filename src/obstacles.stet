// Works out why no tuning keeps a single limit, and the smallest that would do. An Obstacle is to
// one limit what advice.stet's Advice is to several.
import ./feasibility { Conflict }
import ./intervals {
  Interval, Limit, Limits, Tuning, equal_temperament, is_allowed, meets_limits, octave,
}
import ./leeway
import ./limit_search { is_smallest_limit, smallest_limit_for }
import ./pitch { PitchClass }

// The cause is only put down to the leeway where that needs a larger limit than the intervals alone
// do.
pub type Obstacle = circle(Conflict) | leeway(smallest: Limit)

pub fn Obstacle.smallest_limit(self) -> Limit {
  match self {
    :circle(worst) => worst.smallest_limit()
    :leeway(smallest) => smallest
  }
}

// The smallest limit, rounded up to a tenth of a cent.
pub fn Obstacle.suggested_limit(self) -> Limit {
  claim result % 100 == 0 and @smallest_limit() <= result < @smallest_limit() + 100

  @smallest_limit().round_up(100)
}

pub spec fn is_the_obstacle(
  obstacle: Obstacle,
  intervals: [Interval],
  limit: Limit,
  reference_note: PitchClass,
) -> Bool {
  obstacle.smallest_limit() > limit
    and is_smallest_limit(
      obstacle.smallest_limit(),
      intervals,
      Limits.single(limit),
      :others,
      reference_note,
    )
    and leeway.is_possible(intervals, Limits.single(obstacle.suggested_limit()), reference_note)
    and match obstacle {
      :circle(worst) => worst.rules_out(intervals, Limits.single(limit))
      :leeway(smallest) => any tuning: Tuning {
        meets_limits(intervals, tuning, Limits.single(smallest - 1))
      }
    }
}

pub fn find(intervals: [Interval], limit: Limit, reference_note: PitchClass) -> Obstacle {
  proved require not leeway.is_possible(intervals, Limits.single(limit), reference_note)
  claim is_the_obstacle(result, intervals, limit, reference_note)

  // The largest limit always works, so there's a smallest one to find.
  prove is_allowed(intervals, equal_temperament, Limits.single(octave), reference_note)

  _ = feasibility.any_tuning(intervals, Limits.single(limit)) catch conflict {
    worst = feasibility.worst_conflict(intervals, limit, conflict)
    needed = worst.smallest_limit()

    // A circle is the whole cause, since the limit that closes it also keeps the 40 cents.
    if leeway.highest_tuning(intervals, Limits.single(needed), reference_note) is not none {
      return :circle(worst)
    }

    // There's a circle, but the 40 cents need a still larger limit than it does.
    return :leeway(smallest_limit_for(intervals, Limits.single(needed), :others, reference_note))
  }

  // No circle conflicts with her limit, so the 40 cents are the only cause.
  :leeway(smallest_limit_for(intervals, Limits.single(limit), :others, reference_note))
}
