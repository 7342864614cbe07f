// Turns a score and a request into all that the player is told.
import ./advice { Advice, is_a_way_out, is_the_advice }
import ./counts
import ./explanation
import ./instructions
import ./intervals { Interval, Tuning, is_allowed, meets_limits }
import ./leeway
import ./obstacles { Obstacle, is_the_obstacle }
import ./order { Step }
import ./pitch { Spelling }
import ./request { Request }
import ./score { Score }
import ./solver
import ./speech { Sentence }
import ./warnings
import ./weights

pub data Report { is_possible: Bool, sentences: List<Sentence> }

// The tuning is the best that's allowed, and following the steps sets it.
spec fn suits(tuning: Tuning, steps: [Step], found: [Interval], wish: Request) -> Bool {
  Request { limits, reference } = wish
  played = order.followed(steps, reference)
  order.is_order(steps, reference)
    and is_allowed(found, tuning, limits, reference.note())
    and solver.is_best(found, limits, reference.note(), tuning)
    and meets_limits(found, played, limits)
    and every note in 0..12 { -50 <= played[note] - tuning[note] <= 50 }
    and (order.has_no_slow_order(tuning, reference) or not steps.any(step => step.is_fast()))
}

pub fn write(piece: Score, wish: Request) -> Report {
  spec found = weights.weigh(piece.sounds)
  spec limits = wish.limits
  spec reference_note = wish.reference.note()
  spec opening = warnings.about_voices(piece)

  // She's only told that it's impossible when no tuning would do.
  claim if not result.is_possible {
    every tuning: Tuning { not is_allowed(found, tuning, limits, reference_note) }
  }

  // With one limit, she's then told of the cause, and of the smallest limit that works.
  claim if not result.is_possible and limits.is_single() {
    any obstacle: Obstacle {
      is_the_obstacle(obstacle, found, limits.others, reference_note)
        and result.sentences
          == opening + explanation.of_obstacle(obstacle, limits.others, piece.spelling)
    }
  }

  // With several, she's told which to raise and how far, and that works.
  claim if not result.is_possible and not limits.is_single() {
    any remedy: Advice {
      is_the_advice(remedy, found, limits, reference_note)
        and is_a_way_out(remedy, found, limits, reference_note)
        and result.sentences == opening + explanation.of_advice(remedy, limits)
    }
  }

  // Otherwise the explanation, the steps and the pitches are all of one tuning, which suits her.
  claim if result.is_possible {
    any tuning: Tuning {
      any steps: List<Step> {
        suits(tuning, steps, found, wish)
          and result.sentences
            == opening
              + explanation.of_tuning(found, tuning, limits, piece.spelling)
              + instructions.tuning_order(steps, wish.reference, piece.spelling)
              + instructions.pitches(tuning, wish.reference, piece.spelling)
      }
    }
  }

  answer(warnings.about_voices(piece), weights.weigh(piece.sounds), wish, piece.spelling)
}

fn answer(
  take opening: List<Sentence>,
  found: [Interval],
  wish: Request,
  spelling: Spelling,
) -> Report {
  Request { limits, reference } = wish
  tuning = solver.solve(found, limits, reference.note()) catch _ {
    return Report { is_possible: false, sentences: opening + why_impossible(found, wish, spelling) }
  }

  steps = counts.steps_for(found, limits, tuning, reference)
  sentences = opening
    + explanation.of_tuning(found, tuning, limits, spelling)
    + instructions.tuning_order(steps, reference, spelling)
    + instructions.pitches(tuning, reference, spelling)
  Report { is_possible: true, sentences }
}

// With one limit she hears its obstacle, and with several, which to raise.
fn why_impossible(found: [Interval], wish: Request, spelling: Spelling) -> List<Sentence> {
  proved require not leeway.is_possible(found, wish.limits, wish.reference.note())

  Request { limits, reference } = wish
  if limits.is_single() {
    obstacle = obstacles.find(found, limits.others, reference.note())
    explanation.of_obstacle(obstacle, limits.others, spelling)
  } else {
    explanation.of_advice(advice.find(found, limits, reference.note()), limits)
  }
}
