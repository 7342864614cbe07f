test is_speakable {
  "Lower E 4, and count 1.5 beats." => true
  ""                                => false
  " Indented."                      => false
  "No period"                       => false
  "Two  columns."                   => false
  "A\ttab."                         => false
  "Two\nlines."                     => false
  "Tune F#."                        => false
  "It is -3 cents."                 => false
}

test spell {
  "h#4"           => "H, hash, 4"
  "1/é"           => "1, slash, a symbol"
  "1234567890123" => "1, 2, 3, 4, 5, 6, 7, 8, 9, 0, 1, 2, and so on"
}

test "any word can be spelled aloud" (word: Text) { expect is_speakable("It is {spell(word)}.") }

test say_name {
  "RH"                 => "RH"
  "Tenor2"             => "Tenor2"
  "R.H."               => "R.H."
  ".."                 => "dot dot"
  "Left-hand"          => "Left dash hand"
  "left_hand"          => "left underscore hand"
  "(F#)"               => "open parenthesis F hash close parenthesis"
  "Écho"               => "Echo with an accent"
  "te\u{301}nor"       => "tenor with an accent"
  "Flöte-2"            => "Flote dash 2 with an accent"
  "Baß"                => "Bass"
  "Þriðja"             => "symbol 222 ridja"
  "\u{1ecc}\u{300}kan" => "O symbol 768 kan with an accent"
  "右手"               => "symbol 21491 symbol 25163"
  "左手"               => "symbol 24038 symbol 25163"
  "\u{1b}[1m"          => "symbol 27 symbol 91 1m"
}

test "some symbols have a word in a name, but not in a misspelled word" {
  expect say_name("_'’+&()")
    == "underscore apostrophe apostrophe plus ampersand open parenthesis close parenthesis"
  expect spell(each("_", "'", "’", "+", "&", "(", ")")) == "a symbol"
}

test "any name can be said aloud, and is never silent" (first: Char, rest: Text) {
  said = say_name("{first}{rest}")
  expect is_speakable("It is {said} here.")
  expect said.bytes.any(byte => byte.is_letter() or byte.is_digit())
}

test quantity {
  "1.000", "cent" => "1 cent"
  "2.50", "cent"  => "2.5 cents"
  "100", "beat"   => "100 beats"
}
