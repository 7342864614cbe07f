// Turns a score and a request into all that the player is told.
import ./counts
import ./explanation
import ./feasibility
import ./instructions
import ./intervals { Tuning, meets_limit }
import ./pitch
import ./request { Request }
import ./score { Score, Voice }
import ./solver
import ./speech { Sentence }
import ./weights

pub data Report { is_possible: Bool, sentences: List<Sentence> }

// One wrong duration shifts the rest of its voice, and with it every interval that follows.
fn uneven_voice_warnings(voices: [Voice]) -> List<Sentence> {
  longest = voices.max_by(voice => voice.end) else return []
  var warnings = List<Sentence>()
  for voice in voices.filter(voice => voice.end < longest.end) {
    short = "the voice that begins on line {voice.first_line}"
    warnings.push(
      "Check your durations, since {short} ends before the one on line {longest.first_line}."
    )
  }

  warnings
}

pub fn write(piece: Score, wish: Request) -> Report {
  // She's only told that it's impossible when no tuning would do.
  claim if not result.is_possible {
    every tuning: Tuning {
      not meets_limit(weights.weigh(piece.sounds), tuning, wish.limit)
    }
  }

  Request { limit, reference } = wish
  warnings = uneven_voice_warnings(piece.voices)
  found = weights.weigh(piece.sounds)
  tuning = solver.solve(found, limit, pitch.class_of(reference.key)) catch conflict {
    worst = feasibility.worst_conflict(found, conflict)
    reasons = explanation.of_conflict(worst, limit, piece.spelling)
    return Report { is_possible: false, sentences: warnings + reasons }
  }

  steps = counts.steps_for(found, limit, tuning, reference)
  sentences = warnings
    + explanation.of_tuning(found, tuning, limit, piece.spelling)
    + instructions.tuning_order(steps, reference, piece.spelling)
    + instructions.pitches(tuning, reference, piece.spelling)
  Report { is_possible: true, sentences }
}
