// Reading notes, voices and their mistakes. cleanup.tests has comments and line breaks, and
// duration.tests has long durations.
import server/scenarios
import ./command { refused, run_tune }

pub fn times(text: Str) -> Text {
  parse(text).sounds.map(sound => "{sound.key}:{sound.start}-{sound.end}").join(" ")
}

test "notes, chords and rests follow one another" {
  text = each("C4 1\nrest 2\nE4 G4 1\n", "C4 1, R 2, e4 g4 1,", "C4 1 r 2\tE4 G4 1")
  expect times(text) == "48:0-1 52:3-4 55:3-4"
}

test "voices start together, and one that's named again goes on from where it stopped" {
  text = "voice right\nE4 1\nvoice left\nC4 3\nVoice Right\nG4 1\n"
  expect times(text) == "52:0-1 48:0-3 55:1-2"
  expect parse(text).voices == [
    Voice { name: "right", first_line: 1, end: 2 },
    Voice { name: "left", first_line: 3, end: 3 },
  ]
}

test "a voice's name is the same in any capitals, and however its accents were typed" {
  (first, again) = each(
    ("Écho", "écho"),
    ("ténor", "TÉNOR"),
    ("ténor", "te\u{301}nor"),
    ("Baß", "BASS"),
    ("Бас", "бас"),
  )
  text = "voice {first}\nC4 1\nvoice {again}\nE4 1"
  expect times(text) == "48:0-1 52:1-2"
  expect parse(text).voices.map(voice => voice.name) == [first]
}

test "a voice's name leaves out a comma, a comment and a space that doesn't break" {
  text = each("VOICE LH,", "voice LH # Left", "voice LH\u{a0}")
  expect parse(text).voices == [Voice { name: "LH", first_line: 1 }]
}

// All of Unicode's spaces that don't end a line, and the two that have no width.
const spaces = " \t\u{c}\u{a0}\u{1680}\u{2000}\u{2001}\u{2002}\u{2003}\u{2004}\u{2005}\u{2006}"
  + "\u{2007}\u{2008}\u{2009}\u{200a}\u{202f}\u{205f}\u{3000}\u{200b}\u{feff}"

test "a name of any spaces is refused, and one with a letter begins a voice of its own" (
  picks: List<u8>,
) {
  kinds = spaces.char_list()
  blank = picks.map(pick => "{kinds[pick % kinds.size]}").join("")
  for last in kinds {
    expect parse("E4 1\nvoice {blank}{last}\nC4 1") fails ScoreError {
      line: 2,
      mistake: :bad_voice_line,
    }

    expect times("E4 1\nvoice {last}a{last}\nC4 1") == "52:0-1 48:0-1"
  }
}

test "names that differ by an accent are two voices" {
  expect times("voice écho\nC4 1\nvoice echo\nE4 1") == "48:0-1 52:0-1"
}

test "a comma ends a voice's name" {
  expect times("voice right,\nC4 1,\nvoice right\nE4 1") == "48:0-1 52:1-2"
  expect mistake_in("voice bass,C3,1") == :bad_voice_line
}

test "triplets add up exactly" {
  expect times("C4 1/3 C4 1/3 C4 1/3\nvoice b\nE4 0.5 E4 1/2")
    == "48:0-2 48:2-4 48:4-6 52:0-3 52:3-6"
}

pub fn mistake_in(line: Str) -> Mistake? {
  _ = parse(line) catch error { return error.mistake }
  none
}

test mistake_in {
  "H4 1"                                       => :unknown_word("h4")
  "C4 0"                                       => :unknown_word("0")
  "C4"                                         => :missing_duration
  "C4, D4 1"                                   => :missing_duration
  "rest"                                       => :missing_duration
  "rest rest 1"                                => :missing_duration
  "C4 1,5"                                     => :missing_notes
  "C4 1 1/2"                                   => :missing_notes
  "rest C4 1"                                  => :rest_in_chord
  "C4 #F4 1"                                   => :joined_hash
  "C4 1,##f4 1"                                => :joined_hash
  "C4 1\t#2"                                   => :joined_hash
  "C4 1 #.5"                                   => :joined_hash
  "\u{feff}#Allemande"                         => :joined_hash
  "voice"                                      => :bad_voice_line
  "voice bass C3 1"                            => :bad_voice_line
  "C4 99999999999999999999/0"                  => :unknown_word("99999999999999999999/0")
  "C4 99999999999999999999x"                   => :unknown_word("99999999999999999999x")
  "C4 1/99999999999999999999"                  => :too_many_ticks
  "C4 9223372036854775807"                     => :too_many_ticks
  "C4 1/4294967311, C4 1/4294967357"           => :too_many_ticks
  "C4 72057594037927935, C4 72057594037927935" => :too_many_ticks
}

expect parse("C4 1\n\nD4\nE4 1") fails ScoreError { line: 3, mistake: :missing_duration }

test "a mistake is told in sentences, with its line or its spelling" with scenarios {
  expect run_tune("-", input: "C4 1\nD4")
    == refused("On line 2 of the score, a note or a rest has no duration after it.")
  expect run_tune("-", input: "F# 1").stderr.ends_with("It is spelled F, hash.\n")
}

test "an underscore in a misspelled word is only called a symbol" with scenarios {
  expect run_tune("-", input: "C4 E4 1\nleft_hand 1\n") == refused(
    "On line 2 of the score, a word is not a note with its octave, a rest, or a duration above zero."
      + " It is spelled L, E, F, T, a symbol, H, A, N, D."
  )
}

test "a rest can't be in a chord" with scenarios {
  expect run_tune("-", input: "C4 rest 1\n")
    == refused("On line 1 of the score, a rest and a note share one duration.")
}

test "a score with no notes is refused" with scenarios {
  expect run_tune("-", input: each("rest 1", "# Nothing yet.\nvoice right\nrest 4\n"))
    == refused("The score has no notes.")
}

test "a no-break space gets the refusal for a voice with no name" with scenarios {
  expect run_tune("-", input: "E4 1\nvoice {each("", "\u{a0}")}\nC4 1\n") == refused(
    "On line 2 of the score, the word voice needs a name of one word after it, and nothing more."
  )
}

test "a voice's name in an older encoding is refused" with scenarios {
  // These are the Chinese for right hand and left hand, in GBK.
  right: List<u8> = [0xd3, 0xd2, 0xca, 0xd6]
  left: List<u8> = [0xd7, 0xf3, 0xca, 0xd6]
  bytes = concat(["voice ", right, "\nE4 1\nvoice ", left, "\nC4 1\n"])
  expect run_tune("hands", files: [("hands", bytes)]) == refused(
    "On line 1 of the score, the name of the voice cannot be read."
      + " Use plain English letters, or save the score as UTF 8."
  )
}

test "a byte that isn't UTF-8 is harmless in a comment, and refused anywhere else" with scenarios {
  text = "voice up\nE4 1, r 1/2 # top\nvoice low\nC#4 1.5"
  at = each(0..=text.size)
  is_in_comment = text[..at].contains(" #") and text[at..].contains("\nvoice low")
  bytes = concat([text[..at], [0xe9], text[at..]])
  answer = run_tune("damaged", files: [("damaged", bytes)])
  if is_in_comment {
    expect answer == run_tune("-", input: text)
  } else {
    expect answer.exit_code == 2 and answer.stdout == ""
    expect answer.stderr.starts_with("On line {text[..at].count("\n") + 1} of the score,")
  }
}
