import ./feasibility
import ./samples { Chain, Dyad, intervals_in, intervals_of }
import ./solver

// A model by another method (Floyd and Warshall's). It finds the most that each note can be above
// each other, and there's a tuning unless some note has to be below itself.
fn model_is_possible(found: [Interval], limit: Int, reference: PitchClass, room: Int) -> Bool {
  var rise = [[2 * room; 12]; 12]
  for note in 0..12 {
    rise[reference][note] = room
    rise[note][reference] = room
  }

  for interval in found {
    Interval { lower, upper, .. } = interval
    rise[lower][upper] = min(rise[lower][upper], limit + interval.max_pure_stretch())
    rise[upper][lower] = min(rise[upper][lower], limit - interval.min_pure_stretch())
  }

  for via in 0..12 {
    for from in 0..12 {
      for to in 0..12 {
        rise[from][to] = min(rise[from][to], rise[from][via] + rise[via][to])
      }
    }
  }

  every note in 0..12 { rise[note][note] >= 0 }
}

test "the smallest limit and its cause are the model's" (
  chain: Chain,
  others: [Dyad; 3],
  reference: PitchClass,
) {
  found = intervals_in(chain.written()) + intervals_of(others[..each(0..=3)])
  if model_is_possible(found, 0, reference, 40_000) {
    expect highest_tuning(found, Limits.single(0), reference) is not none
    return
  }

  _ = solver.solve(found, Limits.single(0), reference) catch _ {
    obstacle = feasibility.find_obstacle(found, 0, reference)
    smallest = obstacle.smallest_limit()
    expect model_is_possible(found, smallest, reference, 40_000)
    expect not model_is_possible(found, smallest - 1, reference, 40_000)

    // No chain of eleven intervals could use up an octave of room.
    expect (obstacle is :leeway(_))
      == model_is_possible(found, smallest - 1, reference, intervals.octave)
    return
  }

  panic("the model has no pure tuning")
}
