// Proves that a tuning is the best of all if no group of notes can improve it by moving one unit.
//
// Take any rival. Move the notes where it's higher (or else those where it's lower) one unit
// closer, in both tunings. That keeps both within the bounds, and doesn't raise their total cost.
// Ours got no better, so the rival got no worse. Repeat until the rival has become our tuning.
part of solver

spec fn is_move(start: Tuning, end: Tuning, group: Group, step: Int) -> Bool {
  every note in 0..12 {
    end[note] == start[note] + if is_in(group, note) { step } else { 0 }
  }
}

spec fn is_no_help(
  intervals: [Interval],
  bounds: Bounds,
  start: Tuning,
  group: Group,
  step: Int,
) -> Bool {
  every end: Tuning {
    if is_move(start, end, group, step) and meets(intervals, end, bounds) {
      is_no_worse(intervals, start, end)
    }
  }
}

proof fn only_one_move(
  intervals: [Interval],
  bounds: Bounds,
  start: Tuning,
  end: Tuning,
  group: Group,
  step: Int,
) {
  require is_move(start, end, group, step)
  claim if not meets(intervals, end, bounds) or is_no_worse(intervals, start, end) {
    is_no_help(intervals, bounds, start, group, step)
  }
}

// No group of notes can improve the tuning by moving one unit.
spec fn is_local_best(
  intervals: [Interval],
  bounds: Bounds,
  reference_note: PitchClass,
  tuning: Tuning,
) -> Bool {
  every group in 1..=all_notes {
    is_in(group, reference_note)
      or is_no_help(intervals, bounds, tuning, group, 1)
        and is_no_help(intervals, bounds, tuning, group, -1)
  }
}

spec fn is_beyond(own: Int, rival: Int, step: Int) -> Bool {
  (step == 1 and rival > own) or (step == -1 and rival < own)
}

// The first few notes, where the rival is beyond the tuning in the direction of the step.
spec fn group_beyond(tuning: Tuning, rival: Tuning, step: Int, count: Int) -> Group {
  claim every note in 0..12 {
    is_in(result, note) == (note < count and is_beyond(tuning[note], rival[note], step))
  }

  if count <= 0 { return 0 }
  earlier = group_beyond(tuning, rival, step, count - 1)
  if count > 12 or not is_beyond(tuning[count - 1], rival[count - 1], step) { return earlier }
  with_note(earlier, count - 1)
}

spec fn with_note(group: Group, added: PitchClass) -> Group {
  claim every note in 0..12 { is_in(result, note) == (note == added or is_in(group, note)) }

  group | (1 << added)
}

spec fn nearer(tuning: Tuning, rival: Tuning, step: Int) -> Tuning {
  claim every note in 0..12 {
    result[note] == tuning[note] + if is_beyond(tuning[note], rival[note], step) { step } else { 0 }
  }

  var shifted = tuning
  for note in 0..12 {
    if is_beyond(tuning[note], rival[note], step) { shifted[note] = tuning[note] + step }
  }

  shifted
}

// Two numbers each come one unit closer, or stay as they are.
spec fn closes_in(one: Int, other: Int, new_one: Int, new_other: Int) -> Bool {
  new_one + new_other == one + other and (new_one == one or is_beyond(one, other, new_one - one))
}

proof fn square_is_convex(a: Int, b: Int, new_a: Int, new_b: Int, low: Int, high: Int) {
  require closes_in(a, b, new_a, new_b), low <= high
  claim squared(distance_outside(new_a, low, high)) + squared(distance_outside(new_b, low, high))
    <= squared(distance_outside(a, low, high)) + squared(distance_outside(b, low, high))
}

proof fn interval_is_convex(interval: Interval, tuning: Tuning, rival: Tuning, step: Int) {
  claim interval.time * squared(interval.distance_from_pure(nearer(tuning, rival, step)))
      + interval.time * squared(interval.distance_from_pure(nearer(rival, tuning, -step)))
    <= interval.time * squared(interval.distance_from_pure(tuning))
      + interval.time * squared(interval.distance_from_pure(rival))

  square_is_convex(
    interval.size(tuning),
    interval.size(rival),
    interval.size(nearer(tuning, rival, step)),
    interval.size(nearer(rival, tuning, -step)),
    interval.kind().narrowest,
    interval.kind().widest,
  )
}

proof fn strain_is_convex(intervals: [Interval], tuning: Tuning, rival: Tuning, step: Int) {
  claim strain(intervals, nearer(tuning, rival, step))
      + strain(intervals, nearer(rival, tuning, -step))
    <= strain(intervals, tuning) + strain(intervals, rival)

  if intervals.last() is some(last) {
    strain_is_convex(intervals[..intervals.size - 1], tuning, rival, step)
    interval_is_convex(last, tuning, rival, step)
  }
}

proof fn departure_is_convex(tuning: Tuning, rival: Tuning, step: Int) {
  claim departure(nearer(tuning, rival, step)) + departure(nearer(rival, tuning, -step))
    <= departure(tuning) + departure(rival)

  own = nearer(tuning, rival, step)
  other = nearer(rival, tuning, -step)
  prove every note in 0..12 {
    own[note] * own[note] + other[note] * other[note]
      <= tuning[note] * tuning[note] + rival[note] * rival[note]
  }
}

proof fn bounds_are_convex(
  intervals: [Interval],
  bounds: Bounds,
  tuning: Tuning,
  rival: Tuning,
  step: Int,
) {
  require meets(intervals, tuning, bounds), meets(intervals, rival, bounds)
  claim meets(intervals, nearer(tuning, rival, step), bounds)
}

spec fn units_apart(one: Tuning, other: Tuning, count: Int) -> Int {
  claim result >= 0

  if not (0 < count <= 12) { return 0 }
  difference = one[count - 1] - other[count - 1]
  units_apart(one, other, count - 1) + max(difference, -difference)
}

proof fn comes_nearer(tuning: Tuning, rival: Tuning, step: Int) {
  require any note in 0..12 { is_beyond(tuning[note], rival[note], step) }
  claim units_apart(tuning, nearer(rival, tuning, -step), 12) < units_apart(tuning, rival, 12)

  prove every count in 0..=12 {
    units_apart(tuning, nearer(rival, tuning, -step), count)
        + (if any note in 0..count { is_beyond(tuning[note], rival[note], step) } { 1 } else { 0 })
      <= units_apart(tuning, rival, count)
  }
}

proof fn beats_rival(
  intervals: [Interval],
  bounds: Bounds,
  reference_note: PitchClass,
  tuning: Tuning,
  rival: Tuning,
) {
  require is_local_best(intervals, bounds, reference_note, tuning),
    rival[reference_note] == tuning[reference_note]
  require meets(intervals, tuning, bounds), meets(intervals, rival, bounds)
  claim is_no_worse(intervals, tuning, rival)
  decreases units_apart(tuning, rival, 12)

  if rival != tuning {
    step = if any note in 0..12 { rival[note] > tuning[note] } { 1 } else { -1 }
    group = group_beyond(tuning, rival, step, 12)

    // Both moves stay within the bounds, and ours is one that the search has tried.
    bounds_are_convex(intervals, bounds, tuning, rival, step)
    bounds_are_convex(intervals, bounds, rival, tuning, -step)
    prove group > 0 and not is_in(group, reference_note)
    prove is_move(tuning, nearer(tuning, rival, step), group, step)
    prove is_no_worse(intervals, tuning, nearer(tuning, rival, step))

    // So the rival is no worse for its move, and it's now nearer.
    strain_is_convex(intervals, tuning, rival, step)
    departure_is_convex(tuning, rival, step)
    comes_nearer(tuning, rival, step)
    beats_rival(intervals, bounds, reference_note, tuning, nearer(rival, tuning, -step))
  }
}

proof fn local_best_is_best(
  intervals: [Interval],
  bounds: Bounds,
  reference_note: PitchClass,
  tuning: Tuning,
) {
  require is_local_best(intervals, bounds, reference_note, tuning), tuning[reference_note] == 0
  require meets(intervals, tuning, bounds)
  claim is_best_within(intervals, bounds, reference_note, tuning)

  prove every rival: Tuning {
    if rival[reference_note] == 0 and meets(intervals, rival, bounds) {
      is_no_worse(intervals, tuning, rival)
    }
  } by {
    beats_rival(intervals, bounds, reference_note, tuning, rival)
  }
}
