import big
import server/scenarios
import ./command { refused, run_tune }
import ./drawn

fn times(text: Str) -> Text {
  parse(text).sounds.map(sound => "{sound.key}:{sound.start}-{sound.end}").join(" ")
}

test "notes, chords and rests follow one another" {
  text = each("C4 1\nrest 2\nE4 G4 1\n", "C4 1, R 2, e4 g4 1,", "C4 1 r 2\tE4 G4 1")
  expect times(text) == "48:0-1 52:3-4 55:3-4"
}

test "voices start together, and one that's named again goes on from where it stopped" {
  text = "voice right\nE4 1\nvoice left\nC4 3\nVoice Right\nG4 1\n"
  expect times(text) == "52:0-1 48:0-3 55:1-2"
  expect parse(text).voices == [
    Voice { name: "right", first_line: 1, end: 2 },
    Voice { name: "left", first_line: 3, end: 3 },
  ]
}

test "a voice's name is the same in any capitals, and however its accents were typed" {
  (first, again) = each(
    ("Écho", "écho"),
    ("ténor", "TÉNOR"),
    ("ténor", "te\u{301}nor"),
    ("Baß", "BASS"),
    ("Бас", "бас"),
  )
  text = "voice {first}\nC4 1\nvoice {again}\nE4 1"
  expect times(text) == "48:0-1 52:1-2"
  expect parse(text).voices.map(voice => voice.name) == [first]
}

test "a voice's name leaves out a comma, a comment and a space that doesn't break" {
  text = each("VOICE LH,", "voice LH # Left", "voice LH\u{a0}")
  expect parse(text).voices == [Voice { name: "LH", first_line: 1 }]
}

// All of Unicode's spaces that don't end a line, and the two that have no width.
const spaces = " \t\u{c}\u{a0}\u{1680}\u{2000}\u{2001}\u{2002}\u{2003}\u{2004}\u{2005}\u{2006}"
  + "\u{2007}\u{2008}\u{2009}\u{200a}\u{202f}\u{205f}\u{3000}\u{200b}\u{feff}"

test "a name of any spaces is refused, and one with a letter begins a voice of its own" (
  picks: List<u8>,
) {
  kinds = spaces.char_list()
  blank = picks.map(pick => "{kinds[pick % kinds.size]}").join("")
  for last in kinds {
    expect parse("E4 1\nvoice {blank}{last}\nC4 1") fails ScoreError {
      line: 2,
      mistake: :bad_voice_line,
    }

    expect times("E4 1\nvoice {last}a{last}\nC4 1") == "52:0-1 48:0-1"
  }
}

test "names that differ by an accent are two voices" {
  expect times("voice écho\nC4 1\nvoice echo\nE4 1") == "48:0-1 52:0-1"
}

test "a comma ends a voice's name" {
  expect times("voice right,\nC4 1,\nvoice right\nE4 1") == "48:0-1 52:1-2"
  expect mistake_in("voice bass,C3,1") == :bad_voice_line
}

test "a comment can follow a comma directly" {
  expect times("C4 1,# bar 1\nE4 1") == "48:0-1 52:1-2"
}

test "any other hash at the start of a word begins a comment, whatever that goes on to say" {
  comment = each("#", "###", "## Bar 1", "# #F4 1", "#\tF4", "#,F4 1", "#-1", "#...and", "#Écho")
  expect times("C4 1 {comment}\n{comment}\nE4 1") == "48:0-1 52:1-2"
}

test "a hash inside a name is part of it" {
  expect times("voice violin#1\nE4 1\nvoice violin#2\nC4 1") == "52:0-1 48:0-1"
}

test "triplets add up exactly" {
  expect times("C4 1/3 C4 1/3 C4 1/3\nvoice b\nE4 0.5 E4 1/2")
    == "48:0-2 48:2-4 48:4-6 52:0-3 52:3-6"
}

test "comments, blank lines and a byte order mark are skipped, with any line ending" {
  text = "\u{feff}# Prélude\n\nC#4 1 # the first bar, D4 1\nD4 1"
  expect times(text.replace("\n", each("\n", "\r\n", "\r"))) == "49:0-1 50:1-2"
}

test "a comment ends at a word processor's line break" {
  expect times("# bar 1\u{2028}C4 E4 1\nD4 1") == "48:0-1 52:0-1 50:1-2"
}

test "every kind of line break ends a comment, a voice's line and an entry, and counts once" {
  line_break = each("\n", "\r\n", "\r", "\u{b}", "\u{85}", "\u{2028}", "\u{2029}")
  text = "# Duet\nvoice a # top\nE4 1 # bar 1\n\nG4 1\nvoice b\nC4 2\n".replace("\n", line_break)
  expect times(text) == "52:0-1 55:1-2 48:0-2"
  expect parse("{text}D4{line_break}1") fails ScoreError { line: 8, mistake: :missing_duration }
}

type Hashes = Int where 1 <= it <= 3

test "hashes before any word of the music are refused on its line, and harmless in a comment" (
  entries: List<drawn.Entry>,
  hashes: Hashes,
  place: Size,
) {
  text = drawn.written(entries) + "\nC4 .5"
  starts = List
    .filled_by(text.size, at => at)
    .filter(
      at => (at == 0 or text[at - 1] is ' ' | ',' | '\n')
        and text[at] is not ' ' | ',' | '\r' | '\n' | '#'
    )
  at = starts[place % starts.size]
  slipped = "{text[..at]}{"#".repeat(hashes)}{text[at..]}"
  lines_so_far = text[..at].split('\n').list()
  if lines_so_far[lines_so_far.size - 1].contains("# not") or text[..at].ends_with("# ") {
    expect times(slipped) == times(text)
  } else {
    expect line_refused(slipped) == lines_so_far.size
  }
}

fn line_refused(text: Str) -> Int? {
  _ = parse(text) catch error { return error.line }
  none
}

fn mistake_in(line: Str) -> Mistake? {
  _ = parse(line) catch error { return error.mistake }
  none
}

test mistake_in {
  "H4 1"                                       => :unknown_word("h4")
  "C4 0"                                       => :unknown_word("0")
  "C4"                                         => :missing_duration
  "C4, D4 1"                                   => :missing_duration
  "rest"                                       => :missing_duration
  "rest rest 1"                                => :missing_duration
  "C4 1,5"                                     => :missing_notes
  "C4 1 1/2"                                   => :missing_notes
  "rest C4 1"                                  => :rest_in_chord
  "C4 #F4 1"                                   => :joined_hash
  "C4 1,##f4 1"                                => :joined_hash
  "C4 1\t#2"                                   => :joined_hash
  "C4 1 #.5"                                   => :joined_hash
  "\u{feff}#Allemande"                         => :joined_hash
  "voice"                                      => :bad_voice_line
  "voice bass C3 1"                            => :bad_voice_line
  "C4 99999999999999999999/0"                  => :unknown_word("99999999999999999999/0")
  "C4 99999999999999999999x"                   => :unknown_word("99999999999999999999x")
  "C4 1/99999999999999999999"                  => :too_many_ticks
  "C4 9223372036854775807"                     => :too_many_ticks
  "C4 1/4294967311, C4 1/4294967357"           => :too_many_ticks
  "C4 72057594037927935, C4 72057594037927935" => :too_many_ticks
}

expect parse("C4 1\n\nD4\nE4 1") fails ScoreError { line: 3, mistake: :missing_duration }

// Runs of one digit reach long numbers, and numbers that begin or end with many zeros.
type Digit = Int where 0 <= it <= 9
type RunSize = Int where 1 <= it <= 24
type Digits = List<(Digit, RunSize)> where it.size <= 3

fn typed(runs: Digits) -> Text { runs.map(((digit, size)) => "{digit}".repeat(size)).join("") }

fn number(digits: Str) -> big.Integer {
  big.Integer.parse_decimal("0{digits}") else panic("they're digits")
}

fn expect_read_as(word: Str, above: Str, below: Str) {
  if number(above).is_zero() or number(below).is_zero() {
    expect mistake_in("C4 {word}") == :unknown_word(word)
    return
  }

  piece = parse("C4 {word}") catch error {
    expect error == ScoreError { line: 1, mistake: :too_many_ticks }
    expect number(above).decimal().size > 16 or number(below).decimal().size > 18
    return
  }

  expect number(below).mul_int(piece.sounds[0].end) == number(above).mul_int(piece.ticks_per_unit)
}

test "a duration above zero is read exactly, or else is refused for its size" (
  first: Digits,
  second: Digits,
) {
  (left, right) = (typed(first), typed(second))
  expect_read_as("0{left}", left, "1")
  expect_read_as("{left}/{right}", left, right)
  expect_read_as("{left}.{right}1", "{left}{right}1", "10" + "0".repeat(right.size))
}

test "zeros at the end of any decimal change nothing" (
  whole: Digits,
  places: Digits,
  zeros: RunSize,
) {
  short = if places.is_empty() { "0{typed(whole)}" } else { "{typed(whole)}.{typed(places)}" }
  padded = "{typed(whole)}.{typed(places)}{"0".repeat(zeros)}"
  match mistake_in("C4 {short}") {
    // Only the warning about triplets goes by the digits as they're written.
    none => expect parse("C4 {padded}")
      == Score { ..parse("C4 {short}"), rounded_triplet_line: none }
    some(:unknown_word(_)) => expect mistake_in("C4 {padded}") == :unknown_word(padded)
    some(mistake) => expect mistake_in("C4 {padded}") == mistake
  }
}

test "an underscore in a misspelled word is only called a symbol" with scenarios {
  expect run_tune("-", input: "C4 E4 1\nleft_hand 1\n") == refused(
    "On line 2 of the score, a word is not a note with its octave, a rest, or a duration above zero."
      + " It is spelled L, E, F, T, a symbol, H, A, N, D."
  )
}

test "a hash that's joined to a point and a digit is refused" with scenarios {
  expect run_tune("-", input: "C4 E4 1 #.5\n") == refused(
    "On line 1 of the score, a word begins with a hash. A sharp goes after its letter,"
      + " a voice has a name of one word, and a comment needs a space after its hash."
  )
}

test "a rest can't be in a chord" with scenarios {
  expect run_tune("-", input: "C4 rest 1\n")
    == refused("On line 1 of the score, a rest and a note share one duration.")
}

test "a score with no notes is refused" with scenarios {
  expect run_tune("-", input: "# Nothing yet.\nvoice right\nrest 4\n")
    == refused("The score has no notes.")
}
