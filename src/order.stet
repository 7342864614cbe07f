// Plans the order in which to set the twelve notes by ear, and the beats to count for each.
import ./intervals { Kind, Tuning, octave, semitone }
import ./pitch { KeyNumber, PitchClass, class_of }

// A tuning fork, or any other pitch to start from.
pub data Reference { key: KeyNumber, hertz: F64 }

pub fn Reference.hertz_of(self, key: KeyNumber, tuning: Tuning) -> F64 {
  distance = (key - @key) * semitone + tuning[class_of(key)] - tuning[class_of(@key)]
  @hertz * (F64(distance) / F64(octave)).exp2()
}

// The notes are set from F3 to E4, the tuner's usual octave, where beats are slow and clear.
pub const lowest_key = 41

pub fn key_for(note: PitchClass) -> KeyNumber { lowest_key + (note - lowest_key).floor_mod(12) }

// The intervals that can be tuned by ear. Each beats where a partial of the lower note nearly meets
// one of the upper. Higher partials are fainter, which the handicap prices in beats a minute.
table Consonance | kind: Kind   | lower_partial: F64 | upper_partial: F64 | handicap: Int {
  fifth          | :fifth       | 3.0                | 2.0                | 0
  fourth         | :fourth      | 4.0                | 3.0                | 0
  major_third    | :major_third | 5.0                | 4.0                | 90
  major_sixth    | :major_sixth | 5.0                | 3.0                | 150
  minor_third    | :minor_third | 6.0                | 5.0                | 180
  minor_sixth    | :minor_sixth | 8.0                | 5.0                | 300
}

// Six beats a second.
pub const max_easy_beats = 360

// How to set a note against another. The beats are per minute, and negative if it's narrow.
pub data Comparison { source: PitchClass, kind: Kind, beats: Int }

// A step with no comparison copies the reference.
pub data Step { note: PitchClass, against: Comparison? }

type Choice { note: PitchClass, source: PitchClass, consonance: Consonance }

fn Choice.lower(self) -> PitchClass { class_of(min(key_for(@note), key_for(@source))) }
fn Choice.upper(self) -> PitchClass { class_of(max(key_for(@note), key_for(@source))) }

fn Choice.beats(self, hertz: [F64]) -> Int {
  per_second =
    @consonance.upper_partial * hertz[@upper()] - @consonance.lower_partial * hertz[@lower()]
  (60.0 * per_second).round().to_int() else panic("pitches are finite")
}

// The pitch that the note gets from counting these beats.
fn Choice.hertz_after(self, source_hertz: F64, beats: Int) -> F64 {
  per_second = F64(beats) / 60.0
  if @note == @upper() {
    (@consonance.lower_partial * source_hertz + per_second) / @consonance.upper_partial
  } else {
    (@consonance.upper_partial * source_hertz - per_second) / @consonance.lower_partial
  }
}

fn Choice.is_pure(self, tuning: Tuning) -> Bool {
  equal_size = (key_for(@upper()) - key_for(@lower())) * semitone
  equal_size + tuning[@upper()] - tuning[@lower()] == @consonance.kind.narrowest
}

// Any interval that's slow enough to count is easier than one that isn't.
fn Choice.difficulty(self, hertz: [F64]) -> (Int, Int) {
  speed = @beats(hertz).abs()
  (max(speed, max_easy_beats), speed + @consonance.handicap)
}

fn consonance_between(note: PitchClass, other: PitchClass) -> Consonance? {
  semitones = (key_for(note) - key_for(other)).abs()
  Consonance.all.first_where(consonance => Int(consonance.kind) + 1 == semitones)
}

fn easiest_choice(done: [Step], hertz: [F64]) -> Choice {
  claim is_set(done, result.source) and not is_set(done, result.note)

  var choices = List<Choice>()
  for note in 0..12 {
    for source in 0..12 {
      if consonance_between(note, source) is some(consonance) {
        choices.push(Choice { note, source, consonance })
      }
    }
  }

  choices
      .filter(choice => is_set(done, choice.source) and not is_set(done, choice.note))
      .min_by(choice => choice.difficulty(hertz))
    else panic("the circle of fifths reaches every note")
}

fn is_set(steps: [Step], note: PitchClass) -> Bool { steps.any(step => step.note == note) }

// Always takes the easiest step next, so no other order has an easier hardest step.
pub fn plan(tuning: Tuning, reference: Reference) -> List<Step> {
  // Each note is set exactly once, from the reference or a note that's already set.
  claim result.size == 12 and result.all_distinct(step => Int(step.note))
  claim every note in 0..12 { is_set(result, note) }
  claim every at, step in result {
    match step.against {
      some(comparison) => is_set(result[..at], comparison.source)
      none => step.note == class_of(reference.key)
    }
  }

  ideal = List.filled_by(12, note => reference.hertz_of(key_for(note), tuning))

  // Counts are rounded, so each note lands a little off its ideal pitch. Later counts start from
  // where it lands, so that the errors don't add up, but a pure interval is always left pure.
  var actual = copy ideal
  var steps: List<Step> = [Step { note: class_of(reference.key), against: none }]
  while steps.size < 12 {
    choice = easiest_choice(steps, ideal)
    beats = if choice.is_pure(tuning) { 0 } else { choice.beats(actual) }
    actual[choice.note] = choice.hertz_after(actual[choice.source], beats)
    against = Comparison { source: choice.source, kind: choice.consonance.kind, beats }
    steps.push(Step { note: choice.note, against })
  }

  proof pigeonhole_in_range(steps, step => Int(step.note), 0, 12)
  steps
}
