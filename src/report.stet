// Turns a score and a request into all that the player is told.
import ./advice { Advice, is_a_way_out, is_the_advice }
import ./counts
import ./explanation
import ./instructions
import ./intervals { Interval, Tuning, is_allowed, meets_limits }
import ./obstacles { Obstacle, is_the_obstacle }
import ./order { Step }
import ./request { Request }
import ./score { Score }
import ./solver
import ./speech { Sentence }
import ./warnings
import ./weights

pub data Report { is_possible: Bool, sentences: List<Sentence> }

spec fn suits(tuning: Tuning, steps: [Step], found: [Interval], wish: Request) -> Bool {
  played = order.followed(steps, wish.reference)
  order.is_order(steps, wish.reference)
    and is_allowed(found, tuning, wish.limits, wish.reference.note())
    and solver.is_best(found, wish.limits, wish.reference.note(), tuning)
    and meets_limits(found, played, wish.limits)
    and every note in 0..12 { -50 <= played[note] - tuning[note] <= 50 }
    and (order.has_no_slow_order(tuning, wish.reference) or not steps.any(step => step.is_fast()))
}

pub fn write(piece: Score, wish: Request) -> Report {
  // She's only told that it's impossible when no tuning would do.
  claim if not result.is_possible {
    found = weights.weigh(piece.sounds)
    every tuning: Tuning {
      not is_allowed(found, tuning, wish.limits, wish.reference.note())
    }
  }

  // With one limit, she's then told of the cause, and of the smallest limit that works.
  claim if not result.is_possible and wish.limits.is_single() {
    found = weights.weigh(piece.sounds)
    any obstacle: Obstacle {
      is_the_obstacle(obstacle, found, wish.limits.others, wish.reference.note())
        and result.sentences
          == warnings.about_voices(piece)
            + explanation.of_obstacle(obstacle, wish.limits.others, piece.spelling)
    }
  }

  // With several, she's told which to raise and how far, and that works.
  claim if not result.is_possible and not wish.limits.is_single() {
    found = weights.weigh(piece.sounds)
    any remedy: Advice {
      is_the_advice(remedy, found, wish.limits, wish.reference.note())
        and is_a_way_out(remedy, found, wish.limits, wish.reference.note())
        and result.sentences
          == warnings.about_voices(piece) + explanation.of_advice(remedy, wish.limits)
    }
  }

  // Otherwise the explanation, the steps and the pitches are all of one tuning, which suits her.
  claim if result.is_possible {
    found = weights.weigh(piece.sounds)
    any tuning: Tuning {
      any steps: List<Step> {
        suits(tuning, steps, found, wish)
          and result.sentences
            == warnings.about_voices(piece)
              + explanation.of_tuning(found, tuning, wish.limits, piece.spelling)
              + instructions.tuning_order(steps, wish.reference, piece.spelling)
              + instructions.pitches(tuning, wish.reference, piece.spelling)
      }
    }
  }

  Request { limits, reference } = wish
  opening = warnings.about_voices(piece)
  found = weights.weigh(piece.sounds)
  tuning = solver.solve(found, limits, reference.note()) catch _ {
    reasons = if limits.is_single() {
      obstacle = obstacles.find(found, limits.others, reference.note())
      explanation.of_obstacle(obstacle, limits.others, piece.spelling)
    } else {
      explanation.of_advice(advice.find(found, limits, reference.note()), limits)
    }

    return Report { is_possible: false, sentences: opening + reasons }
  }

  steps = counts.steps_for(found, limits, tuning, reference)
  sentences = opening
    + explanation.of_tuning(found, tuning, limits, piece.spelling)
    + instructions.tuning_order(steps, reference, piece.spelling)
    + instructions.pitches(tuning, reference, piece.spelling)
  Report { is_possible: true, sentences }
}
