// Reads the words of a score. README.md describes the notation.
import unicode
import ./cleanup
import ./duration { Fraction }
import ./mistakes { Mistake, ScoreError }
import ./pitch { KeyNumber, Spelling }
import ./score { Entry, Score, Voice }
import ./warnings

type Reader {
  line: Int = 0,
  voice: Size = 0,
  voice_indexes: Map<Text, Size> = Map(),
  voices: List<Voice> = [],
  entries: List<Entry> = [],
  spelling: Spelling = Spelling.new(),
  rounded_triplet_line: Int? = none,
}

fn Reader.error(self, take mistake: Mistake) -> ScoreError { ScoreError { line: @line, mistake } }

// Goes on with the voice of this name, or begins it on this line.
fn Reader.enter_voice(edit self, name: Str) {
  @voice = @voice_indexes.get_or_insert(unicode.name_key(name), @voices.size)
  if @voice == @voices.size {
    @voices.push(Voice { name: unicode.trim(name), first_line: @line })
  }
}

fn Reader.add_entry(edit self, take keys: List<KeyNumber>, length: Fraction) {
  if @voices.is_empty() { @enter_voice("") }  // Notes before any name are a voice of their own.
  @entries.push(Entry { line: @line, voice: @voice, keys, length })
}

// Reads the part of a line between commas. It has to end with a duration, or a note whose duration
// was forgotten would silently join the next chord.
fn Reader.read_entries(edit self, text: Str) {
  var keys = List<KeyNumber>(), is_rest = false
  for word in text.words() {
    if word == "rest" or word == "r" {
      if is_rest { fail @error(:missing_duration) }
      is_rest = true
    } else if pitch.parse_note(word) is some(note) {
      keys.push(note.key)
      @spelling.record(note)
    } else {
      length = duration.parse(word) catch error {
        fail @error(match error {
          :not_a_duration => :unknown_word(word)
          :too_many_digits => :too_many_ticks
        })
      }

      if is_rest and not keys.is_empty() { fail @error(:rest_in_chord) }
      if not is_rest and keys.is_empty() { fail @error(:missing_notes) }
      if @rounded_triplet_line is none and warnings.may_be_rounded_triplet(word) {
        @rounded_triplet_line = @line
      }

      @add_entry(replace(edit keys, []), length)
      is_rest = false
    }
  }

  if is_rest or not keys.is_empty() { fail @error(:missing_duration) }
}

// What a byte that isn't UTF-8 is read as. With it, two different names could seem the same.
const unreadable = "\u{fffd}"

// Unicode doesn't count its two spaces of zero width as white space.
fn is_any_space(character: Char) -> Bool {
  character.is_space() or character is '\u{200b}' | '\u{feff}'
}

// Reads the words that follow the word "voice".
fn Reader.read_name(edit self, words: [Str]) {
  [name] = words else fail @error(:bad_voice_line)
  if name.chars.all(is_any_space) { fail @error(:bad_voice_line) }
  if name.contains(unreadable) { fail @error(:unreadable_name) }
  @enter_voice(name)
}

// Returns the words after "voice", or none if the line doesn't begin with that word. A name keeps
// its capitals, and a comma only parts words here, so that `voice right,` names the voice "right".
fn words_after_voice(text: Str) -> List<Str>? {
  var words = text.split_in(cleanup.between_words).filter(word => word != "")
  if not (try words.first()).equals_no_case_ascii("voice") { return none }
  _ = words.remove(0)
  words
}

fn Reader.read_line(edit self, line: Str) {
  @line += 1
  text = cleanup.cut_comment_or_refuse(line) catch mistake { fail @error(mistake) }
  if words_after_voice(text) is some(words) {
    @read_name(words)
  } else {
    // In music a comma does more than part words: it has to follow a duration.
    for entries in text.lower_ascii().split(',') { @read_entries(entries) }
  }
}

pub fn parse(text: Str) -> Score {
  var reader = Reader {}
  for line in cleanup.normalize(text).lines() { reader.read_line(line) }
  score.from_entries(
    reader.entries,
    take reader.voices,
    reader.spelling,
    reader.rounded_triplet_line,
  )
}
