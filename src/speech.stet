// Sentences that a screen reader can say, with no symbols and no layout.

// A sentence begins with a capital, ends with a period, and has only words, numbers, commas and
// single spaces between.
pub fn is_speakable(text: Str) -> Bool {
  text.get(0) is some('A'..='Z')
    and text.ends_with(".")
    and not text.contains("  ")
    and text.bytes.all(byte => byte.is_letter() or byte.is_digit() or byte is ' ' | ',' | '.')
}

pub type Sentence = Text where is_speakable(it)

// A longer word is likelier to be the wrong file than a slip, and would be tedious to hear.
const max_spelled_characters = 12

table symbol_name(symbol: Char) -> Str {
  '#'  => "hash"
  '♯'  => "sharp sign"
  '♭'  => "flat sign"
  '♮'  => "natural sign"
  '/'  => "slash"
  '.'  => "dot"
  '-'  => "dash"
  ':'  => "colon"
  ';'  => "semicolon"
  else => "a symbol"
}

fn character_name(character: Char) -> Text {
  if character is 'a'..='z' | 'A'..='Z' | '0'..='9' { return "{character}".upper_ascii() }
  symbol_name(character)
}

// Spells a word that the player typed, so that she can hear what's wrong with it.
pub fn spell(word: Str) -> Text {
  characters = word.char_list()
  names = characters.first_items(max_spelled_characters).map(character_name).join(", ")
  if characters.size > max_spelled_characters { "{names}, and so on" } else { names }
}

// Gives a number its unit, as in "1 cent" or "2.5 cents".
pub fn quantity(number: Str, unit: Str) -> Text {
  short = number.without_trailing_zeros()
  if short == "1" { "1 {unit}" } else { "{short} {unit}s" }
}
