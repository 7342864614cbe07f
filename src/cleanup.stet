// Cleans up the text of a score before its words are read: its line breaks and its comments.
import ./mistakes { Mistake }

// Editors show each of these as a new line, so a comment mustn't run on past one.
const line_breaks = ["\r\n", "\r", "\u{b}", "\u{85}", "\u{2028}", "\u{2029}"]

// Drops any byte order mark, and makes every kind of line break a line feed.
pub fn normalize(text: Str) -> Text {
  var plain: Text = text.trim_prefix("\u{feff}")
  for line_break in line_breaks { plain = plain.replace(line_break, "\n") }
  plain
}

pub const between_words = ascii_set_where(byte => byte.is_space() or byte == ',')

// Every note, rest and duration begins in one of these ways.
spec fn may_begin_music(text: [u8], at: Int) -> Bool {
  text.get(at) is some('a'..='z' | 'A'..='Z' | '0'..='9')
    or (text.get(at) is some('.') and text.get(at + 1) is some('0'..='9'))
}

// A hash begins a comment only at the start of a word, since inside one it's a sharp. If it's
// joined to what may be music, this fails with Mistake.joined_hash, and doesn't drop that music.
pub fn cut_comment_or_refuse(line: Str) -> Str {
  // Only the end of a line is left out, and it begins with hashes that aren't joined to any music.
  claim if succeeds {
    line.starts_with(result) and every at in result.size..line.size {
      if every before in result.size..at { line[before] == '#' } {
        line[result.size] == '#' and not may_begin_music(line.bytes, at)
      }
    }
  }

  for at, byte in line.bytes {
    if byte == '#' and (at == 0 or between_words.has(line[at - 1])) {
      // It may be a sharp before its note, or the number of a voice.
      after_hashes = line.bytes[line.skip(at, "#")..]
      if after_hashes is ['a'..='z' | 'A'..='Z' | '0'..='9', ..] | ['.', '0'..='9', ..] {
        fail Mistake.joined_hash
      }

      return line[..at]
    }
  }

  line
}
