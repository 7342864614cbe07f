// The warning about a decimal that may be a rounded triplet.
import server/scenarios
import ./asking { ask, one_limit }
import ./command { answered, impossible, run_tune }
import ./drawn { written_key }
import ./notation
import ./samples { PlayedKey, SmallCents }
import ./warnings

// Durations as she might write them, each with the same length as a fraction.
table Written     | text: Str | fraction: Str | is_suspect: Bool {
  third           | ".33"     | "33/100"      | true
  long_third      | "1.3333"  | "13333/10000" | true
  cut_two_thirds  | "0.66"    | "66/100"      | true
  two_thirds      | ".667"    | "667/1000"    | true
  sixth           | ".167"    | "167/1000"    | true
  short_third     | ".3"      | "3/10"        | false
  padded          | ".330"    | "33/100"      | false
  across_point    | "6.7"     | "67/10"       | false
  in_the_middle   | ".335"    | "67/200"      | false
  whole           | "33"      | "33/1"        | false
  below_the_slash | "1/66"    | "1/66"        | false
}

type VoiceNumber = Int where 0 <= it < 4
data Passage { voice: VoiceNumber, keys: [PlayedKey; 2], is_rest: Bool, length: Written }

test "the first suspect decimal gets one warning with several voices, and nothing else changes" (
  passages: List<Passage>,
  limit: SmallCents,
) {
  set_time_limit(120s)
  var as_written = "", as_fractions = ""
  for passage in passages {
    notes = if passage.is_rest { "r" } else { passage.keys.map(key => written_key(key)).join(" ") }
    as_written.add("voice {passage.voice}.33\n{notes} {passage.length.text} # .67\n")
    as_fractions.add("voice {passage.voice}.33\n{notes} {passage.length.fraction}\n")
  }

  var expected = ask(as_fractions, one_limit(F64(limit)))
  expect not expected.sentences.any(sentence => sentence.contains("triplet"))
  if Set.of(passages.map(passage => passage.voice)).size > 1
      and passages.find_where(passage => passage.length.is_suspect) is some(first) {
    expected.sentences.insert(
      warnings.about_voices(notation.parse(as_fractions)).size,
      "On line {2 * first + 2}, a decimal may be a rounded triplet."
        + " Write triplets as fractions, so that they add up exactly.",
    )
  }

  expect ask(as_written, one_limit(F64(limit))) == expected
}

test "rounded triplets get a warning, even if they make the request impossible" with scenarios {
  text = "voice right\nE4 .33, E4 .33, E4 .33, G#4 2\n"
    + "voice left\nC3 1, E3 1, E3 .33, E3 .33, E3 .33\n"
  expect run_tune("- --major-thirds 10", input: text) == impossible("""
    The score has 2 voices.
    On line 2, a decimal may be a rounded triplet. Write triplets as fractions, so that they add up exactly.
    This request is impossible.
    No tuning keeps every interval in the piece within your limits, and every note within 40 cents of equal temperament.
    Any one of these changes is enough.
    For major thirds and minor sixths, try a limit of 13.7 cents.
    """)

  exact = run_tune("- --limit 10", input: text.replace(".33", "1/3"))
  expect exact.stdout.contains("They are all pure.") and not exact.stdout.contains("triplet")
}

test "the first rounded triplet is mentioned once, after the short voices" with scenarios {
  text = "# Not 0.33 yet.\nvoice right\nE4 1.25, rest 1/3\nG4 0.667\nvoice left\nC3 1.66\n"
  expect run_tune("- --pitch 450", input: text) == answered("""
    The score has 2 voices.
    Check your durations, since the voice named left, on line 5, ends before the voice named right, on line 2.
    It is shorter by 1771 over 3000.
    On line 4, a decimal may be a rounded triplet. Write triplets as fractions, so that they add up exactly.
    This tuning keeps every interval in the piece within your limit of 22 cents from pure.
    They are all pure.
    A typical interval is 0 cents from pure, against 13.3 cents in equal temperament.
    The intervals that sound longest have the most weight.
    The major third from C up to E has 94 percent of the weight, and is pure.
    The fifth from C up to G has 6 percent of the weight, and is pure.
    Your reference is A 4 at 450 hertz.
    There are 12 steps, all from F 3 up to E 4, where middle C is C 4.
    Step 1. Tune A 3 exactly 1 octave below your reference, with no beats.
    Step 2. Tune D 4 a pure fourth above A 3, then raise D 4 until you count 61 beats a minute, about 1 a second.
    Step 3. Tune G 3 a pure fifth below D 4, then raise G 3 until you count 163 beats a minute, about 2.7 a second.
    Step 4. Tune C 4 a pure fourth above G 3, with no beats.
    Step 5. Tune F 3 a pure fifth below C 4, then lower F 3 until you count 36 beats a minute, about one every 1.7 seconds.
    Step 6. Tune B flat 3 a pure fourth above F 3, then raise B flat 3 until you count 48 beats a minute, about one every 1.3 seconds.
    Step 7. Tune E flat 4 a pure fourth above B flat 3, then raise E flat 4 until you count 65 beats a minute, about 1.1 a second.
    Step 8. Tune G sharp 3 a pure fifth below E flat 4, then raise G sharp 3 until you count 43 beats a minute, about one every 1.4 seconds.
    Step 9. Tune C sharp 4 a pure fourth above G sharp 3, then raise C sharp 4 until you count 58 beats a minute, about 1 a second.
    Step 10. Tune F sharp 3 a pure fifth below C sharp 4, then raise F sharp 3 until you count 38 beats a minute, about one every 1.6 seconds.
    Step 11. Tune B 3 a pure fourth above F sharp 3, then raise B 3 until you count 52 beats a minute, about one every 1.2 seconds.
    Step 12. Tune E 4 a pure major third above C 4, with no beats.
    All twelve notes are set. Copy them to the rest of the keyboard in pure octaves.
    Here are the twelve pitches, compared with equal temperament.
    F 3 is 178.58 hertz, which is the same.
    F sharp 3 is 189.2 hertz, which is the same.
    G 3 is 201.13 hertz, which is 5.9 cents higher.
    G sharp 3 is 212.37 hertz, which is the same.
    A 3 is 225 hertz, which is the same.
    B flat 3 is 238.38 hertz, which is the same.
    B 3 is 252.55 hertz, which is the same.
    C 4 is 268.18 hertz, which is 3.9 cents higher.
    C sharp 4 is 283.48 hertz, which is the same.
    D 4 is 300.34 hertz, which is the same.
    E flat 4 is 318.2 hertz, which is the same.
    E 4 is 335.22 hertz, which is 9.8 cents lower.
    """)
}
