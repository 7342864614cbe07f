// Solves the bounded least squares problem for the twelve pitches.
//
// The cost and the bounds are convex functions of single notes and of differences between two. For
// such a problem (L-natural convex, in Murota's "Discrete Convex Analysis"), a tuning is the best
// of all if no group of notes can improve it by moving one unit up or down together. So the search
// moves groups, by large steps and then by smaller ones, and needs no floats or tolerances.
// optimality.stet has the proof.
part optimality

import ./feasibility
import ./intervals {
  Interval, Limits, Tuning, distance_outside, is_allowed, is_near_equal, is_within, meets_limits,
  squared, strain, weighted_squares,
}
import ./leeway
import ./pitch { PitchClass }

// About 8 cents. This only affects how soon the search ends.
const first_step = 8192

// How far a tuning is from equal temperament.
spec fn departure(tuning: Tuning) -> Int { tuning.sum(offset => offset * offset) }

spec fn is_no_worse(intervals: [Interval], one: Tuning, other: Tuning) -> Bool {
  strain(intervals, one) < strain(intervals, other)
    or (strain(intervals, one) == strain(intervals, other) and departure(one) <= departure(other))
}

// No tuning that's allowed suits the piece better, or as well and nearer to equal temperament.
pub spec fn is_best(
  intervals: [Interval],
  limits: Limits,
  reference_note: PitchClass,
  tuning: Tuning,
) -> Bool {
  every other: Tuning {
    if is_allowed(intervals, other, limits, reference_note) {
      is_no_worse(intervals, tuning, other)
    }
  }
}

// What one search has to stay within.
data Bounds { limits: Limits, keeps_leeway: Bool }

spec fn meets(intervals: [Interval], tuning: Tuning, bounds: Bounds) -> Bool {
  meets_limits(intervals, tuning, bounds.limits)
    and (not bounds.keeps_leeway or is_near_equal(tuning))
}

spec fn is_best_within(
  intervals: [Interval],
  bounds: Bounds,
  reference_note: PitchClass,
  tuning: Tuning,
) -> Bool {
  every other: Tuning {
    if other[reference_note] == 0 and meets(intervals, other, bounds) {
      is_no_worse(intervals, tuning, other)
    }
  }
}

// Where the score leaves a choice, the second part keeps the notes near equal temperament.
fn cost(intervals: [Interval], tuning: Tuning) -> (i128, Int) {
  claim result.0 == strain(intervals, tuning) and result.1 == departure(tuning)

  (weighted_squares(intervals, tuning), tuning.sum(offset => offset * offset))
}

// A set of notes, with a bit for each.
type Group = Int where 0 <= it <= all_notes

const all_notes = 0xfff

fn is_in(group: Group, note: PitchClass) -> Bool { ((group >> note) & 1) == 1 }

fn moved(take tuning: Tuning, group: Group, step: Int) -> Tuning {
  claim every note in 0..12 {
    result[note] == (old tuning)[note] + if is_in(group, note) { step } else { 0 }
  }

  for note in 0..12 {
    if is_in(group, note) { tuning[note] += step }
  }

  tuning
}

fn relative_to(reference_note: PitchClass, tuning: Tuning) -> Tuning {
  claim every note in 0..12 { result[note] == tuning[note] - tuning[reference_note] }

  var shifted = tuning
  for note in 0..12 { shifted[note] = tuning[note] - tuning[reference_note] }
  shifted
}

// Tries every group once in each direction, and keeps each move that helps.
fn improved(
  intervals: [Interval],
  bounds: Bounds,
  reference_note: PitchClass,
  start: Tuning,
  step: Int,
) -> Tuning {
  claim if meets(intervals, start, bounds) { meets(intervals, result, bounds) }
  claim result[reference_note] == start[reference_note]
  claim if result == start {
    every group in 1..=all_notes {
      is_in(group, reference_note)
        or is_no_help(intervals, bounds, start, group, step)
          and is_no_help(intervals, bounds, start, group, -step)
    }
  }

  var best = start, best_cost = cost(intervals, start)
  for group in 1..=all_notes {
    invariant best_cost.0 == strain(intervals, best) and best_cost.1 == departure(best)
    invariant best == start or not is_no_worse(intervals, start, best)
    invariant if best == start {
      every tried in 1..group {
        is_in(tried, reference_note)
          or is_no_help(intervals, bounds, start, tried, step)
            and is_no_help(intervals, bounds, start, tried, -step)
      }
    }

    if is_in(group, reference_note) { continue }
    for signed_step in [step, -step] {
      candidate = moved(best, group, signed_step)
      proof only_one_move(intervals, bounds, best, candidate, group, signed_step)
      if not is_within(intervals, candidate, bounds.limits) { continue }
      if bounds.keeps_leeway and not leeway.holds(candidate) { continue }
      candidate_cost = cost(intervals, candidate)
      if candidate_cost < best_cost {
        best = candidate
        best_cost = candidate_cost
      }
    }
  }

  best
}

fn search(
  intervals: [Interval],
  bounds: Bounds,
  reference_note: PitchClass,
  start: Tuning,
) -> Tuning {
  proved require meets(intervals, start, bounds) and start[reference_note] == 0
  claim meets(intervals, result, bounds) and result[reference_note] == 0
  claim is_best_within(intervals, bounds, reference_note, result)

  var best = start, step = first_step
  while step > 0 {
    // The search starts within the bounds, and never leaves them.
    invariant meets(intervals, best, bounds) and best[reference_note] == 0

    // It only ends once a pass with a step of one unit has found nothing better.
    invariant step > 0 or is_local_best(intervals, bounds, reference_note, best)

    next = improved(intervals, bounds, reference_note, best, step)
    if next == best { step /= 2 }
    best = next
  }

  proof local_best_is_best(intervals, bounds, reference_note, best)
  best
}

pub data NoTuning {}

// Returns the best tuning that's allowed, or fails with NoTuning.
pub fn solve(intervals: [Interval], limits: Limits, reference_note: PitchClass) -> Tuning {
  claim if succeeds { is_allowed(intervals, result, limits, reference_note) }
  claim if succeeds { is_best(intervals, limits, reference_note, result) }
  claim if fails { not leeway.is_possible(intervals, limits, reference_note) }

  some_tuning = feasibility.any_tuning(intervals, limits) catch _ { fail NoTuning {} }

  // Tunings can tie in both parts of the cost, and then the search's path decides. It goes without
  // the leeway first, so that the leeway never changes a tuning that keeps it anyway.
  start = relative_to(reference_note, some_tuning)
  free = search(intervals, Bounds { limits, keeps_leeway: false }, reference_note, start)
  if leeway.holds(free) { return free }

  highest = leeway.highest_tuning(intervals, limits, reference_note) else fail NoTuning {}
  search(intervals, Bounds { limits, keeps_leeway: true }, reference_note, highest)
}
