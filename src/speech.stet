// Sentences that a screen reader can say, with no symbols and no layout.
import text_search
import unicode

// A sentence begins with a capital, ends with a period, and has only words, numbers, commas and
// single spaces between.
pub fn is_speakable(text: Str) -> Bool {
  text.get(0) is some('A'..='Z')
    and text.ends_with(".")
    and not text.contains("  ")
    and text.bytes.all(byte => byte.is_letter() or byte.is_digit() or byte is ' ' | ',' | '.')
}

pub type Sentence = Text where is_speakable(it)

// A longer word is likelier to be the wrong file than a slip, and would be tedious to hear.
const max_spelled_characters = 12

// Where a symbol is said.
type Place = misspelled_word | voice_name

// The signs of the notation and its likely slips have a word in both places. The rest have one only
// in a name, so `_` is "underscore" there, but "a symbol" in a misspelled word.
table symbol_name(symbol: Char, place: Place) -> Text {
  '#'         | _                => "hash"
  '♯'         | _                => "sharp sign"
  '♭'         | _                => "flat sign"
  '♮'         | _                => "natural sign"
  '/'         | _                => "slash"
  '.'         | _                => "dot"
  '-'         | _                => "dash"
  ':'         | _                => "colon"
  ';'         | _                => "semicolon"
  _           | :misspelled_word => "a symbol"
  '_'         | :voice_name      => "underscore"
  '\'' or '’' | :voice_name      => "apostrophe"
  '+'         | :voice_name      => "plus"
  '&'         | :voice_name      => "ampersand"
  '('         | :voice_name      => "open parenthesis"
  ')'         | :voice_name      => "close parenthesis"
  _           | :voice_name      => "symbol {Int(symbol)}"  // So that names still sound different.
}

fn character_name(character: Char) -> Text {
  if character is 'a'..='z' | 'A'..='Z' | '0'..='9' { return "{character}".upper_ascii() }
  symbol_name(character, :misspelled_word)
}

// Spells a word that the player typed, so that she can hear what's wrong with it.
pub fn spell(word: Str) -> Text {
  characters = word.char_list()
  names = characters.first_items(max_spelled_characters).map(character_name).join(", ")
  if characters.size > max_spelled_characters { "{names}, and so on" } else { names }
}

// Returns the English letters or the digit that a character is written with, as in "E" for É.
fn plain_form(character: Char) -> Text? {
  plain = text_search.fold("{character}")
  if plain == "" or not plain.bytes.all(byte => byte.is_letter() or byte.is_digit()) { return none }
  if unicode.is_upper(character) { plain.upper_ascii() } else { plain }
}

// Says a name of one word as she wrote it, or as nearly as a sentence allows.
pub fn say_name(name: Str) -> Text {
  is_plain = name.bytes.all(byte => byte.is_letter() or byte.is_digit() or byte == '.')
  if is_plain and name.trim_chars(".") != "" { return name }

  var said = "", has_accent = false
  for character in unicode.nfc(name).chars {
    if plain_form(character) is some(plain) {
      said.add(plain)
      if unicode.nfd("{character}").char_count() > 1 { has_accent = true }
    } else {
      said.add(" {symbol_name(character, :voice_name)} ")
    }
  }

  if has_accent { said.add(" with an accent") }
  said.words().list().join(" ")
}

// Gives a number its unit, as in "1 cent" or "2.5 cents".
pub fn quantity(number: Str, unit: Str) -> Text {
  short = number.without_trailing_zeros()
  if short == "1" { "1 {unit}" } else { "{short} {unit}s" }
}
