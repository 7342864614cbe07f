// The warning for each voice that ends early.
import server/scenarios
import ./command { impossible, run_tune }
import ./drawn { Entry }
import ./notation
import ./tuner
import ./warnings

// The two sentences about one short voice.
data Warning { which: Text, gap: Text }

// Reads them from all that she's told about the voices.
fn warnings_for(text: Str) -> List<Warning> {
  said = warnings.about_voices(notation.parse(text))
  var found = List<Warning>()
  for at, which in said {
    if which.starts_with("Check your durations") {
      found.push(Warning { which, gap: said[at + 1] })
    }
  }

  found
}

fn gap_in(text: Str) -> Text { warnings_for(text).map(warning => warning.gap).join(" ") }

test gap_in {
  "C4 1/2, r 1/2\nvoice b\nC4 3"          => "It is shorter by 2."
  "C4 0.5\nvoice b\nC4 2.0"               => "It is shorter by 3 over 2."
  "C4 1/6\nvoice b\nC4 1/2"               => "It is shorter by 1 over 3."
  "C4 1/3, C4 2/3\nvoice b\nC4 1"         => ""
  "voice triplet\nC4 .33\nvoice b\nC4 1"  => "It is shorter by 67 over 100."
  "C4 1500.001\nvoice empty"              => "It is shorter by 1500001 over 1000."
  "C4 72057594037927935\nvoice b\nC4 1"   => "It is shorter by 72057594037927934."
  "C4 1/9223372036854775807\nvoice empty" => "It is shorter by 1 over 9223372036854775807."
}

type VoiceNumber = Int where 0 <= it < 4
type Length = Int where 1 <= it <= 3

test "every voice that's named and ends early gets a warning" (
  passages: List<(VoiceNumber, List<Length>)>,
) {
  var lines = List<Text>(), first_lines = Map<Int, Int>(), ends = Map<Int, Int>()
  for (voice, lengths) in passages {
    lines.push("voice v{voice}")
    _ = first_lines.get_or_insert(voice, lines.size)
    ends.get_or_insert(voice, 0) += lengths.sum()
    for length in lengths { lines.push("C4 {length}") }
  }

  longest = ends.values().max() else 0
  said = warnings_for(lines.join("\n"))
  short_voices = ends.keys().filter(voice => ends[voice] < longest)
  expect said.size == short_voices.size
  for at, warning in said {
    Warning { which, gap } = warning
    short = short_voices[at]
    other = ends.keys().filter(voice => ends[voice] == longest)[0]
    expect gap == "It is shorter by {longest - ends[short]}."
    expect which
      == "Check your durations, since the voice named v{short}, on line {first_lines[short]},"
        + " ends before the voice named v{other}, on line {first_lines[other]}."
  }
}

test "a rest as long as the gap ends that voice's warning, and no other" (entries: List<Entry>) {
  text = drawn.written(entries)
  said = warnings_for(text)
  expect said.size == drawn.short_voice_count(entries)
  for at, warning in said {
    Warning { which, gap } = warning
    rest = "rest {gap.trim_prefix("It is shorter by ").trim_suffix(".").replace(" over ", "/")}"
    mended = if which.contains("since the voice with no name") {
      (unnamed, named) = text.cut_text("\nvoice ")
      "{unnamed}\n{rest}\nvoice {named else panic("no voice is longer")}"
    } else {
      "{text}\nvoice {tuner.words_after("since the voice named", which)[0]}\n{rest}"
    }

    // The rest can move the lines, and can make this voice the first of the longest.
    others_short = (said[..at] + said[at + 1..]).map(without_lines)
    expect warnings_for(mended).map(without_lines) == others_short
  }
}

// Returns just the short voice's name and the gap.
fn without_lines(said: Warning) -> Text { "{said.which.cut_text(", on line").0}. {said.gap}" }

test "a name's accent, symbol or letter with no plain form is put in words" with scenarios {
  text = "voice Ténor\nE4 G#4 2\nvoice left_hand\nC4 1\nvoice Þriðja\nrest 1/3\n"
  expect run_tune("- --major-thirds 5", input: text) == impossible("""
    The score has 3 voices.
    Check your durations, since the voice named left underscore hand, on line 3, ends before the voice named Tenor with an accent, on line 1.
    It is shorter by 1.
    Check your durations, since the voice named symbol 222 ridja, on line 5, ends before the voice named Tenor with an accent, on line 1.
    It is shorter by 5 over 3.
    This request is impossible.
    No tuning keeps every interval in the piece within your limits, and every note within 40 cents of equal temperament.
    Any one of these changes is enough.
    For major thirds and minor sixths, try a limit of 13.7 cents.
    """)
}
