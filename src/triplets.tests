// The warning about a decimal that may be a rounded triplet.
import ./asking { ask, one_limit }
import ./drawn { written_key }
import ./notation
import ./samples { PlayedKey, SmallCents }
import ./warnings

// Durations as she might write them, each with the same length as a fraction.
table Written     | text: Str | fraction: Str | is_suspect: Bool {
  third           | ".33"     | "33/100"      | true
  long_third      | "1.3333"  | "13333/10000" | true
  cut_two_thirds  | "0.66"    | "66/100"      | true
  two_thirds      | ".667"    | "667/1000"    | true
  sixth           | ".167"    | "167/1000"    | true
  short_third     | ".3"      | "3/10"        | false
  padded          | ".330"    | "33/100"      | false
  across_point    | "6.7"     | "67/10"       | false
  in_the_middle   | ".335"    | "67/200"      | false
  whole           | "33"      | "33/1"        | false
  below_the_slash | "1/66"    | "1/66"        | false
}

type VoiceNumber = Int where 0 <= it < 4
data Passage { voice: VoiceNumber, keys: [PlayedKey; 2], is_rest: Bool, length: Written }

test "the first suspect decimal gets one warning with several voices, and nothing else changes" (
  passages: List<Passage>,
  limit: SmallCents,
) {
  set_time_limit(120s)
  var as_written = "", as_fractions = ""
  for passage in passages {
    notes = if passage.is_rest { "r" } else { passage.keys.map(key => written_key(key)).join(" ") }
    as_written.add("voice {passage.voice}.33\n{notes} {passage.length.text} # .67\n")
    as_fractions.add("voice {passage.voice}.33\n{notes} {passage.length.fraction}\n")
  }

  var expected = ask(as_fractions, one_limit(F64(limit)))
  expect not expected.sentences.any(sentence => sentence.contains("triplet"))
  if Set.of(passages.map(passage => passage.voice)).size > 1
      and passages.find_where(passage => passage.length.is_suspect) is some(first) {
    expected.sentences.insert(
      warnings.about_voices(notation.parse(as_fractions)).size,
      "On line {2 * first + 2}, a decimal may be a rounded triplet."
        + " Write triplets as fractions, so that they add up exactly.",
    )
  }

  expect ask(as_written, one_limit(F64(limit))) == expected
}
