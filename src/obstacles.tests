import ./samples { Chain, Dyad, intervals_in, intervals_of, model_is_possible }
import ./solver

test "the smallest limit and its cause are the model's" (
  chain: Chain,
  others: [Dyad; 3],
  reference_note: PitchClass,
) {
  found = intervals_in(chain.written()) + intervals_of(others[..each(0..=3)])
  if model_is_possible(found, Limits.single(0), reference_note, 40_000) {
    expect leeway.highest_tuning(found, Limits.single(0), reference_note) is not none
    return
  }

  _ = solver.solve(found, Limits.single(0), reference_note) catch _ {
    obstacle = find(found, 0, reference_note)
    smallest = obstacle.smallest_limit()
    expect model_is_possible(found, Limits.single(smallest), reference_note, 40_000)
    expect not model_is_possible(found, Limits.single(smallest - 1), reference_note, 40_000)

    // No chain of eleven intervals could use up an octave of room.
    expect (obstacle is :leeway(_))
      == model_is_possible(found, Limits.single(smallest - 1), reference_note, intervals.octave)
    return
  }

  panic("the model has no pure tuning")
}
