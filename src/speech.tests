test is_speakable {
  "Lower E 4, and count 1.5 beats." => true
  ""                                => false
  " Indented."                      => false
  "No period"                       => false
  "Two  columns."                   => false
  "A\ttab."                         => false
  "Two\nlines."                     => false
  "Tune F#."                        => false
  "It is -3 cents."                 => false
}

test spell {
  "h#4"           => "H, hash, 4"
  "1/é"           => "1, slash, a symbol"
  "1234567890123" => "1, 2, 3, 4, 5, 6, 7, 8, 9, 0, 1, 2, and so on"
}

test "any word can be spelled aloud" (word: Text) { expect is_speakable("It is {spell(word)}.") }

test quantity {
  "1.000", "cent" => "1 cent"
  "2.50", "cent"  => "2.5 cents"
  "100", "beat"   => "100 beats"
}
