// Comments and line breaks, as a whole score is read.
import server/scenarios
import ./command { refused, run_tune }
import ./drawn
import ./mistakes { ScoreError }
import ./notation { parse, times }

test "a comment can follow a comma directly" {
  expect times("C4 1,# bar 1\nE4 1") == "48:0-1 52:1-2"
}

test "any other hash at the start of a word begins a comment, whatever that goes on to say" {
  comment = each("#", "###", "## Bar 1", "# #F4 1", "#\tF4", "#,F4 1", "#-1", "#...and", "#Écho")
  expect times("C4 1 {comment}\n{comment}\nE4 1") == "48:0-1 52:1-2"
}

test "a hash inside a name is part of it" {
  expect times("voice violin#1\nE4 1\nvoice violin#2\nC4 1") == "52:0-1 48:0-1"
}

test "comments, blank lines and a byte order mark are skipped, with any line ending" {
  text = "\u{feff}# Prélude\n\nC#4 1 # the first bar, D4 1\nD4 1"
  expect times(text.replace("\n", each("\n", "\r\n", "\r"))) == "49:0-1 50:1-2"
}

test "a comment ends at a word processor's line break" {
  expect times("# bar 1\u{2028}C4 E4 1\nD4 1") == "48:0-1 52:0-1 50:1-2"
}

test "every kind of line break ends a comment, a voice's line and an entry, and counts once" {
  line_break = each("\n", "\r\n", "\r", "\u{b}", "\u{85}", "\u{2028}", "\u{2029}")
  text = "# Duet\nvoice a # top\nE4 1 # bar 1\n\nG4 1\nvoice b\nC4 2\n".replace("\n", line_break)
  expect times(text) == "52:0-1 55:1-2 48:0-2"
  expect parse("{text}D4{line_break}1") fails ScoreError { line: 8, mistake: :missing_duration }
}

type Hashes = Int where 1 <= it <= 3

test "hashes before any word of the music are refused on its line, and harmless in a comment" (
  entries: List<drawn.Entry>,
  hashes: Hashes,
  place: Size,
) {
  text = drawn.written(entries) + "\nC4 .5"
  starts = List
    .filled_by(text.size, at => at)
    .filter(
      at => (at == 0 or text[at - 1] is ' ' | ',' | '\n')
        and text[at] is not ' ' | ',' | '\r' | '\n' | '#'
    )
  at = starts[place % starts.size]
  slipped = "{text[..at]}{"#".repeat(hashes)}{text[at..]}"
  lines_so_far = text[..at].split('\n').list()
  if lines_so_far[lines_so_far.size - 1].contains("# not") or text[..at].ends_with("# ") {
    expect times(slipped) == times(text)
  } else {
    expect line_refused(slipped) == lines_so_far.size
  }
}

fn line_refused(text: Str) -> Int? {
  _ = parse(text) catch error { return error.line }
  none
}

test "a numbered voice, or a sharp before its letter, isn't taken for a comment" with scenarios {
  (text, line) = each(
    ("voice violin #1\nE4 1, F4 1\nvoice violin #2\nC4 1, A3 1\n", 1),
    ("C4 G4 2, C4 E4 1\n#F4 D4 1\n", 2),
    ("#Allemande\nC4 E4 1\n", 1),
    ("C4 E4 1 #.5\n", 1),
  )

  expect run_tune("-", input: text) == refused(
    "On line {line} of the score, a word begins with a hash. A sharp goes after its letter,"
      + " a voice has a name of one word, and a comment needs a space after its hash."
  )
}
