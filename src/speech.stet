// Sentences that a screen reader can say, with no symbols and no layout.
import text_search
import unicode

// A sentence begins with a capital, ends with a period, and has only words, numbers, commas and
// single spaces between.
pub fn is_speakable(text: Str) -> Bool {
  text.get(0) is some('A'..='Z')
    and text.ends_with(".")
    and not text.contains("  ")
    and text.bytes.all(byte => byte.is_letter() or byte.is_digit() or byte is ' ' | ',' | '.')
}

pub type Sentence = Text where is_speakable(it)

// A longer word is likelier to be the wrong file than a slip, and would be tedious to hear.
const max_spelled_characters = 12

const unnamed_symbol = "a symbol"

table symbol_name(symbol: Char) -> Str {
  '#'  => "hash"
  '♯'  => "sharp sign"
  '♭'  => "flat sign"
  '♮'  => "natural sign"
  '/'  => "slash"
  '.'  => "dot"
  '-'  => "dash"
  ':'  => "colon"
  ';'  => "semicolon"
  else => unnamed_symbol
}

fn character_name(character: Char) -> Text {
  if character is 'a'..='z' | 'A'..='Z' | '0'..='9' { return "{character}".upper_ascii() }
  symbol_name(character)
}

// Spells a word that the player typed, so that she can hear what's wrong with it.
pub fn spell(word: Str) -> Text {
  characters = word.char_list()
  names = characters.first_items(max_spelled_characters).map(character_name).join(", ")
  if characters.size > max_spelled_characters { "{names}, and so on" } else { names }
}

// A name can have any symbol. One that has no word is numbered, so that names still sound
// different.
fn symbol_in_name(symbol: Char) -> Text {
  word: Str = match symbol {
    '_' => "underscore"
    '\'' | '’' => "apostrophe"
    '+' => "plus"
    '&' => "ampersand"
    '(' => "open parenthesis"
    ')' => "close parenthesis"
    else => symbol_name(symbol)
  }

  if word == unnamed_symbol { "symbol {Int(symbol)}" } else { word }
}

// Returns the English letters or the digit that a character is written with, as in "E" for É.
fn plain_form(character: Char) -> Text? {
  plain = text_search.fold("{character}")
  if plain == "" or not plain.bytes.all(byte => byte.is_letter() or byte.is_digit()) { return none }
  if unicode.is_upper(character) { plain.upper_ascii() } else { plain }
}

// Says a name of one word as she wrote it, or as nearly as a sentence allows.
pub fn say_name(name: Str) -> Text {
  is_plain = name.bytes.all(byte => byte.is_letter() or byte.is_digit() or byte == '.')
  if is_plain and name.trim_chars(".") != "" { return name }

  var said = "", has_accent = false
  for character in unicode.nfc(name).chars {
    if plain_form(character) is some(plain) {
      said.add(plain)
      if unicode.nfd("{character}").char_count() > 1 { has_accent = true }
    } else {
      said.add(" {symbol_in_name(character)} ")
    }
  }

  if has_accent { said.add(" with an accent") }
  said.words().list().join(" ")
}

// Gives a number its unit, as in "1 cent" or "2.5 cents".
pub fn quantity(number: Str, unit: Str) -> Text {
  short = number.without_trailing_zeros()
  if short == "1" { "1 {unit}" } else { "{short} {unit}s" }
}
