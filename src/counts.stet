// Rounds the beats of a tuning order to counts that are easy to follow.
//
// A rounded count leaves its note a little off, which could take an interval past its limit, or
// make a later count too fast. So a count keeps its tenths or hundredths where a whole number won't
// do.
import ./intervals { Interval, Limits, Tuning, cent, equal_temperament, is_within, meets_limits }
import ./order { Comparison, Reference, Step, beat, followed, is_order }

// How far a note may land from the tuning that's described.
const max_drift = cent / 20

// Rounds each step's beats to a multiple of its unit. A count starts from where its source landed,
// so that the errors don't add up, but a pure interval is always left pure.
fn recount(exact: [Step], units: [Int], tuning: Tuning, reference: Reference) -> List<Step> {
  var steps = copy exact, played = equal_temperament
  for at, step in exact {
    against = step.against else continue
    choice = against.choice_for(step.note)
    played[step.note] = tuning[step.note]
    wanted = if against.beats == 0 { 0 } else { choice.beats(played, reference) }
    beats = (wanted + units[at] / 2 * wanted.sign()) / units[at] * units[at]
    played[step.note] = choice.offset_after(beats, played, reference)
    steps[at].against = Comparison { ..against, beats }
  }

  steps
}

fn is_faithful(
  steps: [Step],
  exact: [Step],
  found: [Interval],
  limits: Limits,
  tuning: Tuning,
  reference: Reference,
) -> Bool {
  played = followed(steps, reference)
  is_within(found, played, limits)
    and every note in 0..12 { (played[note] - tuning[note]).abs() <= max_drift }
    and every at, step in steps { exact[at].is_fast() or not step.is_fast() }
}

// Returns the steps for a tuning that's within the limits.
pub fn steps_for(
  found: [Interval],
  limits: Limits,
  tuning: Tuning,
  reference: Reference,
) -> List<Step> {
  proved require meets_limits(found, tuning, limits)
  claim is_order(result, reference)

  // What she plays is within her limits, and a twentieth of a cent from what she's told.
  claim meets_limits(found, followed(result, reference), limits)
  claim every note in 0..12 {
    -50 <= followed(result, reference)[note] - tuning[note] <= 50
  }

  // She counts more than six beats a second only if no order avoids it.
  claim if result.any(step => step.is_fast()) { order.has_no_slow_order(tuning, reference) }

  exact = order.plan(tuning, reference)
  if followed(exact, reference) != tuning { panic("hundredths of a beat place every note") }

  whole = recount(exact, [beat; 12], tuning, reference)
  if is_faithful(whole, exact, found, limits, tuning, reference) { return whole }

  var best = copy exact, units = [1; 12]
  for at in 1..12 {
    for unit in [beat, beat / 10] {
      var coarser = units
      coarser[at] = unit
      candidate = recount(exact, coarser, tuning, reference)
      if is_faithful(candidate, exact, found, limits, tuning, reference) {
        best = candidate
        units = coarser
        break
      }
    }
  }

  best
}
