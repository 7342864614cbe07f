// Reads a score, and works out when each note sounds. README.md describes the format.
import unicode
import ./cleanup
import ./duration { Fraction, Positive }
import ./mistakes { Mistake, ScoreError }
import ./pitch { KeyNumber, Spelling }

// A key that's held down. Times are in ticks, which divide every duration in the score exactly.
pub data Sound { key: KeyNumber, start: Size, end: Size } where start < end

// The name is as it was first written, and is empty for the notes before any name.
pub data Voice { name: Text, first_line: Int, end: Size = 0 }

pub data Score {
  sounds: List<Sound>,
  voices: List<Voice>,
  ticks_per_unit: Positive,
  spelling: Spelling,
  rounded_line: Int?,  // The first line with a decimal that may be a rounded triplet.
}

// A voice that ends early. The gap is in the unit of the score's durations.
pub data Shortfall { voice: Voice, longest: Voice, gap: Fraction }

pub fn Score.shortfalls(self) -> List<Shortfall> {
  // Each voice that ends before some other is there once, in order, and no other voice is.
  claim result.map(short => short.voice)
    == @voices.filter(voice => @voices.any(other => other.end > voice.end))

  // It's compared with the first of the longest.
  claim every short in result {
    any at in 0..@voices.size {
      @voices[at] == short.longest
        and @voices.all(voice => voice.end <= short.longest.end)
        and @voices[..at].all(voice => voice.end < short.longest.end)
    }
  }

  // A rest as long as the gap fits the score's ticks, and makes the two voices end together.
  claim every short in result {
    @ticks_per_unit % short.gap.denominator == 0
      and end_time(short.voice.end, short.gap, @ticks_per_unit) == short.longest.end
  }

  longest = @voices.max_by(voice => voice.end) else return []
  var found = List<Shortfall>()
  for voice in @voices {
    if voice.end == longest.end { continue }
    gap = duration.lowest_terms(longest.end - voice.end, @ticks_per_unit)
    found.push(Shortfall { voice, longest, gap })
  }

  found
}

// A note, a chord, or a rest if it has no keys.
type Entry { line: Int, voice: Size, keys: List<KeyNumber>, length: Fraction }

type Reader {
  line: Int = 0,
  voice: Size = 0,
  voice_indexes: Map<Text, Size> = Map(),
  voices: List<Voice> = [],
  entries: List<Entry> = [],
  spelling: Spelling = Spelling.new(),
  rounded_line: Int? = none,
}

fn Reader.error(self, take mistake: Mistake) -> ScoreError { ScoreError { line: @line, mistake } }

// Goes on with the voice of this name, or begins it on this line.
fn Reader.enter_voice(edit self, name: Str) {
  @voice = @voice_indexes.get_or_insert(unicode.name_key(name), @voices.size)
  if @voice == @voices.size {
    @voices.push(Voice { name: unicode.trim(name), first_line: @line })
  }
}

fn Reader.add_entry(edit self, take keys: List<KeyNumber>, length: Fraction) {
  if @voices.is_empty() { @enter_voice("") }  // Notes before any name are a voice of their own.
  @entries.push(Entry { line: @line, voice: @voice, keys, length })
}

// Reads the part of a line between commas. It has to end with a duration, or a note whose duration
// was forgotten would silently join the next chord.
fn Reader.read_entries(edit self, text: Str) {
  var keys = List<KeyNumber>(), is_rest = false
  for word in text.words() {
    if word == "rest" or word == "r" {
      if is_rest { fail @error(:missing_duration) }
      is_rest = true
    } else if pitch.parse_note(word) is some(note) {
      keys.push(note.key)
      @spelling.record(note)
    } else {
      length = duration.parse(word) catch error {
        fail @error(match error {
          :not_a_duration => :unknown_word(word)
          :too_many_digits => :too_many_ticks
        })
      }

      if is_rest and not keys.is_empty() { fail @error(:rest_in_chord) }
      if not is_rest and keys.is_empty() { fail @error(:missing_notes) }
      if @rounded_line is none and duration.may_be_rounded_triplet(word) { @rounded_line = @line }
      @add_entry(replace(edit keys, []), length)
      is_rest = false
    }
  }

  if is_rest or not keys.is_empty() { fail @error(:missing_duration) }
}

// What a byte that isn't UTF-8 is read as. With it, two different names could seem the same.
const unreadable = "\u{fffd}"

// Unicode doesn't count its two spaces of zero width as white space.
fn is_any_space(character: Char) -> Bool {
  character.is_space() or character is '\u{200b}' | '\u{feff}'
}

// Reads the words that follow the word "voice".
fn Reader.read_name(edit self, words: [Str]) {
  [name] = words else fail @error(:bad_voice_line)
  if name.chars.all(is_any_space) { fail @error(:bad_voice_line) }
  if name.contains(unreadable) { fail @error(:unreadable_name) }
  @enter_voice(name)
}

fn Reader.read_line(edit self, line: Str) {
  @line += 1
  text = cleanup.cut_comment_or_refuse(line) catch mistake { fail @error(mistake) }
  words = text.split_in(cleanup.between_words).filter(word => word != "")
  if words.first() is some(first) and first.equals_no_case_ascii("voice") {
    @read_name(words[1..])
  } else {
    for entries in text.lower_ascii().split(',') { @read_entries(entries) }
  }
}

// Returns the least common denominator of the entries' lengths.
fn ticks_per_unit(entries: [Entry]) -> Positive {
  var ticks: Positive = 1
  for entry in entries {
    denominator = entry.length.denominator
    ticks = ticks.checked_mul(denominator / ticks.gcd(denominator))
      else fail ScoreError { line: entry.line, mistake: :too_many_ticks }
  }

  ticks
}

fn end_time(start: Size, length: Fraction, unit: Positive) -> Size? {
  ticks = try length.numerator.checked_mul(unit / length.denominator)
  Size.of(try start.checked_add(ticks))
}

pub fn parse(text: Str) -> Score {
  var reader = Reader {}
  for line in cleanup.normalize(text).lines() { reader.read_line(line) }

  unit = ticks_per_unit(reader.entries)
  var sounds = List<Sound>()
  for entry in reader.entries {
    edit voice = reader.voices[entry.voice]
    start = voice.end
    voice.end = end_time(start, entry.length, unit)
      else fail ScoreError { line: entry.line, mistake: :too_many_ticks }
    for key in entry.keys { sounds.push(Sound { key, start, end: voice.end }) }
  }

  Score {
    sounds,
    voices: reader.voices,
    ticks_per_unit: unit,
    spelling: reader.spelling,
    rounded_line: reader.rounded_line,
  }
}
