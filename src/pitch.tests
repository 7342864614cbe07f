fn key_of(word: Str) -> KeyNumber? { parse_note(word)?.key }

test "a key can be written in several ways" {
  expect key_of(each("A#3", "a♯3", "Asharp3", "Bb3", "bb3", "B♭3", "BFLAT3", "Cbb4")) == 46
}

test key_of {
  "C0"  => 0
  "C4"  => 48
  "B#3" => 48
  "Cb4" => 47
  "b3"  => 47
  "Fx4" => 55
  "B9"  => 119
}

test "other words aren't notes" {
  expect parse_note(each("", "C", "4", "H4", "C#", "C10", "C-1", "Cb0", "B#9", "C4#", "é4")) is none
}

fn spelling_of(words: Str) -> Spelling {
  var spelling = Spelling.new()
  for word in words.words() { spelling.record(parse_note(word) else panic("it's a note")) }
  spelling
}

test "a black key is named as the score most often writes it" {
  expect spelling_of("").key_name(44) == "G sharp 3"
  expect spelling_of("Ab2 G#3 Ab5").key_name(44) == "A flat 3"
  expect spelling_of("D#5").class_name(3) == "D sharp"
}

test "a white key keeps its own letter and octave" {
  expect spelling_of("B#3").key_name(48) == "C 4"
}
