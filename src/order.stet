// Plans the order in which to set the twelve notes by ear, and the beats to count for each.
import ./intervals { Kind, Tuning, equal_temperament, octave, semitone }
import ./pitch { KeyNumber, PitchClass, class_of }

// A tuning fork, or any other pitch to start from.
pub data Reference { key: KeyNumber, hertz: F64 }

// The note that the reference fixes. It's all that choosing a tuning needs, since the octave and
// the hertz only matter to the beats.
pub fn Reference.note(self) -> PitchClass { class_of(@key) }

pub fn Reference.hertz_of(self, key: KeyNumber, tuning: Tuning) -> F64 {
  distance = (key - @key) * semitone + tuning[class_of(key)] - tuning[@note()]
  @hertz * (F64(distance) / F64(octave)).exp2()
}

// The notes are set from F3 to E4, the tuner's usual octave, where beats are slow and clear.
pub const lowest_key = 41

pub fn key_for(note: PitchClass) -> KeyNumber { lowest_key + (note - lowest_key).floor_mod(12) }

// The intervals that can be tuned by ear. Each beats where a partial of the lower note nearly meets
// one of the upper. Higher partials are fainter, which the handicap prices in beats a minute.
pub table Consonance | kind: Kind   | lower_partial: F64 | upper_partial: F64 | handicap: Int {
  fifth              | :fifth       | 3.0                | 2.0                | 0
  fourth             | :fourth      | 4.0                | 3.0                | 0
  major_third        | :major_third | 5.0                | 4.0                | 90
  major_sixth        | :major_sixth | 5.0                | 3.0                | 150
  minor_third        | :minor_third | 6.0                | 5.0                | 180
  minor_sixth        | :minor_sixth | 8.0                | 5.0                | 300
}

// Beats are in hundredths of a beat a minute, which places a note to a thousandth of a cent.
pub const beat = 100

// Six beats a second.
pub const max_easy_beats = 360 * beat

// How to set a note against another. The beats are negative if the interval is narrow.
pub data Comparison { source: PitchClass, consonance: Consonance, beats: Int }

// A step with no comparison copies the reference.
pub data Step { note: PitchClass, against: Comparison? }

pub fn Step.is_fast(self) -> Bool {
  // The claims about fast steps rely on this, so it has the rule's own number.
  claim result == (@against is some(counted) and not (-36_000 <= counted.beats <= 36_000))

  @against is some(against) and against.beats.abs() > max_easy_beats
}

// A note, and the one that it's set against.
pub data Choice { note: PitchClass, source: PitchClass, consonance: Consonance }

pub fn Comparison.choice_for(self, note: PitchClass) -> Choice {
  Choice { note, source: @source, consonance: @consonance }
}

// This is 1 if the note is above its source, and -1 if it's below.
fn Choice.side(self) -> Int { (key_for(@note) - key_for(@source)).sign() }

// The note's offset when it's pure against its source.
fn Choice.pure_offset(self, tuning: Tuning) -> Int {
  equal_distance = (key_for(@note) - key_for(@source)) * semitone
  tuning[@source] + @side() * @consonance.kind.narrowest - equal_distance
}

// The frequency of the source's partial that beats, in the same unit as the beats.
fn Choice.source_partial(self, tuning: Tuning, reference: Reference) -> F64 {
  partial = if @side() > 0 { @consonance.lower_partial } else { @consonance.upper_partial }
  partial * reference.hertz_of(key_for(@source), tuning) * F64(60 * beat)
}

pub fn Choice.beats(self, tuning: Tuning, reference: Reference) -> Int {
  ratio = (F64(tuning[@note] - @pure_offset(tuning)) / F64(octave)).exp2()
  rise = @source_partial(tuning, reference) * (ratio - 1.0)
  @side() * (rise.round().to_int() else panic("pitches are finite"))
}

// The offset that the note gets from counting these beats.
pub fn Choice.offset_after(self, beats: Int, tuning: Tuning, reference: Reference) -> Int {
  ratio = 1.0 + F64(@side() * beats) / @source_partial(tuning, reference)
  rise = (F64(octave) * ratio.log2()).round().to_int() else panic("pitches are above zero")
  @pure_offset(tuning) + rise
}

// Any interval that's slow enough to count is easier than one that isn't.
fn Choice.difficulty(self, tuning: Tuning, reference: Reference) -> (Int, Int) {
  speed = @beats(tuning, reference).abs()
  (max(speed, max_easy_beats), speed + @consonance.handicap * beat)
}

pub spec fn spans(consonance: Consonance, note: PitchClass, other: PitchClass) -> Bool {
  Int(consonance.kind) + 1 == (key_for(note) - key_for(other)).abs()
}

fn consonance_between(note: PitchClass, other: PitchClass) -> Consonance? {
  semitones = (key_for(note) - key_for(other)).abs()
  Consonance.all.first_where(consonance => Int(consonance.kind) + 1 == semitones)
}

fn all_choices() -> List<Choice> {
  claim every choice in result { spans(choice.consonance, choice.note, choice.source) }
  claim every choice: Choice {
    if spans(choice.consonance, choice.note, choice.source) { result.has(choice) }
  }

  var choices = List<Choice>()
  for note in 0..12 {
    for source in 0..12 {
      invariant every choice: Choice {
        if (choice.note < note or choice.note == note and choice.source < source)
            and spans(choice.consonance, choice.note, choice.source) {
          choices.has(choice)
        }
      }

      if consonance_between(note, source) is some(consonance) {
        choices.push(Choice { note, source, consonance })
      }
    }
  }

  choices
}

spec fn can_follow(done: [Step], choice: Choice) -> Bool {
  spans(choice.consonance, choice.note, choice.source)
    and any step in done { step.note == choice.source }
    and every step in done { step.note != choice.note }
}

// The interval beats more than six times a second in this tuning.
spec fn is_too_fast(choice: Choice, tuning: Tuning, reference: Reference) -> Bool {
  not (-36_000 <= choice.beats(tuning, reference) <= 36_000)
}

fn easiest_choice(done: [Step], tuning: Tuning, reference: Reference) -> Choice {
  claim can_follow(done, result)
  claim every other: Choice {
    if can_follow(done, other) and is_too_fast(result, tuning, reference) {
      is_too_fast(other, tuning, reference)
    }
  }

  all_choices()
      .filter(choice => is_set(done, choice.source) and not is_set(done, choice.note))
      .min_by(choice => choice.difficulty(tuning, reference))
    else panic("the circle of fifths reaches every note")
}

fn is_set(steps: [Step], note: PitchClass) -> Bool { steps.any(step => step.note == note) }

// Each note is set exactly once, from the reference or a note that's already set.
pub spec fn is_order(steps: [Step], reference: Reference) -> Bool {
  steps.size == 12
    and steps.all_distinct(step => Int(step.note))
    and every note in 0..12 {
      any step in steps { step.note == note }
    }
    and every at, step in steps {
      match step.against {
        some(against) => spans(against.consonance, step.note, against.source)
          and any earlier in 0..at { steps[earlier].note == against.source }
        none => step.note == reference.note()
      }
    }
}

spec fn crosses_fast_interval(steps: [Step], tuning: Tuning, reference: Reference) -> Bool {
  any step in steps {
    step.against is some(against) and is_too_fast(against.choice_for(step.note), tuning, reference)
  }
}

pub spec fn has_no_slow_order(tuning: Tuning, reference: Reference) -> Bool {
  every steps: List<Step> {
    if is_order(steps, reference) { crosses_fast_interval(steps, tuning, reference) }
  }
}

// Always takes the easiest step next, so no other order has an easier hardest step.
pub fn plan(tuning: Tuning, reference: Reference) -> List<Step> {
  claim is_order(result, reference)
  claim if result.any(step => step.is_fast()) { has_no_slow_order(tuning, reference) }

  var steps: List<Step> = [Step { note: reference.note(), against: none }]
  while steps.size < 12 {
    invariant steps.size > 0 and steps[0].note == reference.note()
    invariant if steps.any(step => step.is_fast()) { has_no_slow_order(tuning, reference) }

    choice = easiest_choice(steps, tuning, reference)
    prove if is_too_fast(choice, tuning, reference) { has_no_slow_order(tuning, reference) } by {
      no_slow_way_out(steps, choice.note, tuning, reference)
    }

    beats = choice.beats(tuning, reference)
    against = Comparison { source: choice.source, consonance: choice.consonance, beats }
    steps.push(Step { note: choice.note, against })
  }

  proof pigeonhole_in_range(steps, step => Int(step.note), 0, 12)
  steps
}

proof fn no_slow_way_out(done: [Step], note: PitchClass, tuning: Tuning, reference: Reference) {
  require any step in done { step.note == reference.note() }
  require every step in done { step.note != note }
  require every choice: Choice {
    if can_follow(done, choice) { is_too_fast(choice, tuning, reference) }
  }

  claim has_no_slow_order(tuning, reference)

  prove every other: List<Step> {
    if is_order(other, reference) { crosses_fast_interval(other, tuning, reference) }
  } by {
    must_leave(done, other, 12, tuning, reference)
    prove any step in other { step.note == note }
  }
}

// If every way out of the notes that are done is fast, an order that leaves them has a fast step.
proof fn must_leave(done: [Step], other: [Step], count: Int, tuning: Tuning, reference: Reference) {
  require is_order(other, reference), 0 <= count <= 12
  require any step in done { step.note == reference.note() }
  require every choice: Choice {
    if can_follow(done, choice) { is_too_fast(choice, tuning, reference) }
  }

  claim crosses_fast_interval(other, tuning, reference) or every at in 0..count {
    any step in done { step.note == other[at].note }
  }

  if count > 0 { must_leave(done, other, count - 1, tuning, reference) }
}

// The tuning that she ends up with by following the steps.
pub fn followed(steps: [Step], reference: Reference) -> Tuning {
  var played = equal_temperament
  for step in steps {
    against = step.against else continue
    choice = against.choice_for(step.note)
    played[step.note] = choice.offset_after(against.beats, played, reference)
  }

  played
}
