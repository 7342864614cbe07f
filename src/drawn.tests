// Drawn scores for the tests of several modules. Each can be written out as text, and listened to
// without any of the program's code.

type Small = Int where 1 <= it <= 8
type Hundredths = Int where 1 <= it <= 400
type Length = whole(Small) | fraction(Small, Small) | decimal(Hundredths)

// Every Length is a whole number of these ticks.
const ticks_per_unit = 4200

fn Length.ticks(self) -> Int {
  match self {
    :whole(units) => units * ticks_per_unit
    :fraction(above, below) => above * ticks_per_unit / below
    :decimal(hundredths) => hundredths * ticks_per_unit / 100
  }
}

fn Length.written(self) -> Text {
  match self {
    :whole(units) => "{units}"
    :fraction(above, below) => "{above}/{below}"
    :decimal(hundredths) => "{F64(hundredths) / 100.0}"
  }
}

table Accidental | sign: Str | sharps: Int {
  natural        | "♮"       | 0
  hash           | "#"       | 1
  sharp_sign     | "♯"       | 1
  sharp_word     | "sharp"   | 1
  letter_b       | "b"       | -1
  flat_sign      | "♭"       | -1
  flat_word      | "Flat"    | -1
  two_hashes     | "##"      | 2
  letter_x       | "x"       | 2
  two_flats      | "bb"      | -2
}

const names = ["C", "C#", "D", "Eb", "E", "F", "F#", "G", "G#", "A", "Bb", "B"]

pub fn written_key(key: Int) -> Text { "{names[key % 12]}{key / 12}" }

// Most notes are in two octaves, so that voices often meet on one key.
const octaves = [4, 3, 4, 3, 4, 3, 2, 5, 0, 9]

type OctaveIndex = Int where 0 <= it < 10
type Semitones = Int where 0 <= it < 12
data Note { above_c: Semitones, octave_index: OctaveIndex, accidental: Accidental }

fn Note.key(self) -> Int { 12 * octaves[@octave_index] + @above_c }

// Uses the accidental if some letter can take it.
fn Note.written(self) -> Text {
  natural = @key() - @accidental.sharps
  if not (0 <= natural < 120) or names[natural % 12].size > 1 { return written_key(@key()) }
  "{names[natural % 12]}{@accidental.sign}{natural / 12}"
}

table Ending    | written: Str {
  comma         | ", "
  bare_comma    | ","
  line          | "\n"
  crlf          | "\r\n"
  comment       | " # not played, F#4 1\n"
  comma_comment | ",# not played\n"
}

type Voice = unnamed | right | left | pedal
type Chord = List<Note> where it.size <= 5

// An entry with no notes is a rest.
pub data Entry { voice: Voice, notes: Chord, length: Length, ending: Ending, after_name: Ending }

// The unnamed voice comes first, since there's no way back to it. The others take turns.
pub fn written(entries: [Entry]) -> Text {
  var text = "", voice = Voice.unnamed
  for entry in entries.sorted_by(entry => entry.voice != :unnamed) {
    if entry.voice != voice {
      text.add("\nvoice {entry.voice.name}{entry.after_name.written}\n")
    }

    voice = entry.voice
    notes = entry.notes.map(note => note.written()).join(" ")
    text.add("{if notes == "" { "rest" } else { notes }} {entry.length.written()}")
    text.add(entry.ending.written)
  }

  text
}

pub fn voice_count(entries: [Entry]) -> Int { Set.of(entries.map(entry => entry.voice)).size }

fn ticks_in(entries: [Entry], voice: Voice) -> Int {
  entries.filter(entry => entry.voice == voice).sum(entry => entry.length.ticks())
}

pub fn total_ticks(entries: [Entry]) -> Int {
  Voice.all.map(voice => ticks_in(entries, voice)).max() else 0
}

pub fn short_voice_count(entries: [Entry]) -> Int {
  Voice.all.count(voice => 0 < ticks_in(entries, voice) < total_ticks(entries))
}

// The ticks for which two notes sound together, by the lower one and then the upper. C is 0.
pub type Heard = Map<(Int, Int), Int>

// Listens to each stretch of time in which no voice moves.
pub fn listen(entries: [Entry]) -> Heard {
  starts = List.filled_by(entries.size, at => ticks_in(entries[..at], entries[at].voice))
  ends = List.filled_by(entries.size, at => starts[at] + entries[at].length.ticks())
  moments = (starts + ends).sorted()
  var heard = Map<(Int, Int), Int>()
  for next in 1..moments.size {
    now = moments[next - 1]
    if now == moments[next] { continue }
    var keys = Set<Int>()
    for at, entry in entries {
      if starts[at] <= now < ends[at] { keys.extend(entry.notes.map(note => note.key())) }
    }

    for low in keys {
      for high in keys {
        if low < high and (high - low) % 12 != 0 {
          heard.get_or_insert((low % 12, high % 12), 0) += moments[next] - now
        }
      }
    }
  }

  heard
}
