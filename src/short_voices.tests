// The warning for each voice that ends early.
import server/scenarios { CommandResult }
import ./command { answered, impossible, run_tune }
import ./drawn { Entry }
import ./notation
import ./samples
import ./tuner
import ./warnings

// The two sentences about one short voice.
data Warning { which: Text, gap: Text }

// Reads them from all that she's told about the voices.
fn warnings_for(text: Str) -> List<Warning> {
  said = warnings.about_voices(notation.parse(text))
  var found = List<Warning>()
  for at, which in said {
    if which.starts_with("Check your durations") {
      found.push(Warning { which, gap: said[at + 1] })
    }
  }

  found
}

fn gap_in(text: Str) -> Text { warnings_for(text).map(warning => warning.gap).join(" ") }

test gap_in {
  "C4 1/2, r 1/2\nvoice b\nC4 3"          => "It is shorter by 2."
  "C4 0.5\nvoice b\nC4 2.0"               => "It is shorter by 3 over 2."
  "C4 1/6\nvoice b\nC4 1/2"               => "It is shorter by 1 over 3."
  "C4 1/3, C4 2/3\nvoice b\nC4 1"         => ""
  "voice triplet\nC4 .33\nvoice b\nC4 1"  => "It is shorter by 67 over 100."
  "C4 1500.001\nvoice empty"              => "It is shorter by 1500001 over 1000."
  "C4 72057594037927935\nvoice b\nC4 1"   => "It is shorter by 72057594037927934."
  "C4 1/9223372036854775807\nvoice empty" => "It is shorter by 1 over 9223372036854775807."
}

type VoiceNumber = Int where 0 <= it < 4
type Length = Int where 1 <= it <= 3

test "every voice that's named and ends early gets a warning" (
  passages: List<(VoiceNumber, List<Length>)>,
) {
  var lines = List<Text>(), first_lines = Map<Int, Int>(), ends = Map<Int, Int>()
  for (voice, lengths) in passages {
    lines.push("voice v{voice}")
    _ = first_lines.get_or_insert(voice, lines.size)
    ends.get_or_insert(voice, 0) += lengths.sum()
    for length in lengths { lines.push("C4 {length}") }
  }

  longest = ends.values().max() else 0
  said = warnings_for(lines.join("\n"))
  short_voices = ends.keys().filter(voice => ends[voice] < longest)
  expect said.size == short_voices.size
  for at, warning in said {
    Warning { which, gap } = warning
    short = short_voices[at]
    other = ends.keys().filter(voice => ends[voice] == longest)[0]
    expect gap == "It is shorter by {longest - ends[short]}."
    expect which
      == "Check your durations, since the voice named v{short}, on line {first_lines[short]},"
        + " ends before the voice named v{other}, on line {first_lines[other]}."
  }
}

test "a rest as long as the gap ends that voice's warning, and no other" (entries: List<Entry>) {
  text = drawn.written(entries)
  said = warnings_for(text)
  expect said.size == drawn.short_voice_count(entries)
  for at, warning in said {
    Warning { which, gap } = warning
    rest = "rest {gap.trim_prefix("It is shorter by ").trim_suffix(".").replace(" over ", "/")}"
    mended = if which.contains("since the voice with no name") {
      (unnamed, named) = text.cut_text("\nvoice ")
      "{unnamed}\n{rest}\nvoice {named else panic("no voice is longer")}"
    } else {
      "{text}\nvoice {tuner.words_after("since the voice named", which)[0]}\n{rest}"
    }

    // The rest can move the lines, and can make this voice the first of the longest.
    others_short = (said[..at] + said[at + 1..]).map(without_lines)
    expect warnings_for(mended).map(without_lines) == others_short
  }
}

// Returns just the short voice's name and the gap.
fn without_lines(said: Warning) -> Text { "{said.which.cut_text(", on line").0}. {said.gap}" }

test "a voice that ends early is mentioned just after the number of voices" with scenarios {
  expect run_tune("-", input: "C4 1\nvoice bass\nC3 2").stdout.starts_with(
    "The score has 2 voices.\n"
      + "Check your durations, since the voice with no name, on line 1,"
      + " ends before the voice named bass, on line 2.\nIt is shorter by 1.\n"
  )
}

test "a score that's cut short after a voice's name gets a warning" with scenarios {
  right_hand = samples.sarabande.cut_text("D3 3").0
  expect right_hand.ends_with("voice left\n")
  expect run_tune("-", input: right_hand).stdout.starts_with(
    "The score has 2 voices.\n"
      + "Check your durations, since the voice named left, on line 12,"
      + " ends before the voice named right, on line 2.\nIt is shorter by 24.\n"
  )
}

test "a short voice is named, with its gap" with scenarios {
  text = "voice right\nE4 1, G4 1\nvoice left\nC3 1, C3 1/2\n"
  expect run_tune("-", input: text) == answered("""
    The score has 2 voices.
    Check your durations, since the voice named left, on line 3, ends before the voice named right, on line 1.
    It is shorter by 1 over 2.
    This tuning keeps every interval in the piece within your limit of 22 cents from pure.
    They are all pure.
    A typical interval is 0 cents from pure, against 11.2 cents in equal temperament.
    The intervals that sound longest have the most weight.
    The major third from C up to E has 67 percent of the weight, and is pure.
    The fifth from C up to G has 33 percent of the weight, and is pure.
    Your reference is A 4 at 415 hertz.
    There are 12 steps, all from F 3 up to E 4, where middle C is C 4.
    Step 1. Tune A 3 exactly 1 octave below your reference, with no beats.
    Step 2. Tune D 4 a pure fourth above A 3, then raise D 4 until you count 56 beats a minute, about one every 1.1 seconds.
    Step 3. Tune G 3 a pure fifth below D 4, then raise G 3 until you count 151 beats a minute, about 2.5 a second.
    Step 4. Tune C 4 a pure fourth above G 3, with no beats.
    Step 5. Tune F 3 a pure fifth below C 4, then lower F 3 until you count 34 beats a minute, about one every 1.8 seconds.
    Step 6. Tune B flat 3 a pure fourth above F 3, then raise B flat 3 until you count 45 beats a minute, about one every 1.3 seconds.
    Step 7. Tune E flat 4 a pure fourth above B flat 3, then raise E flat 4 until you count 59 beats a minute, about 1 a second.
    Step 8. Tune G sharp 3 a pure fifth below E flat 4, then raise G sharp 3 until you count 40 beats a minute, about one every 1.5 seconds.
    Step 9. Tune C sharp 4 a pure fourth above G sharp 3, then raise C sharp 4 until you count 53 beats a minute, about one every 1.1 seconds.
    Step 10. Tune F sharp 3 a pure fifth below C sharp 4, then raise F sharp 3 until you count 36 beats a minute, about one every 1.7 seconds.
    Step 11. Tune B 3 a pure fourth above F sharp 3, then raise B 3 until you count 47 beats a minute, about one every 1.3 seconds.
    Step 12. Tune E 4 a pure major third above C 4, with no beats.
    All twelve notes are set. Copy them to the rest of the keyboard in pure octaves.
    Here are the twelve pitches, compared with equal temperament.
    F 3 is 164.69 hertz, which is the same.
    F sharp 3 is 174.49 hertz, which is the same.
    G 3 is 185.49 hertz, which is 5.9 cents higher.
    G sharp 3 is 195.85 hertz, which is the same.
    A 3 is 207.5 hertz, which is the same.
    B flat 3 is 219.84 hertz, which is the same.
    B 3 is 232.91 hertz, which is the same.
    C 4 is 247.32 hertz, which is 3.9 cents higher.
    C sharp 4 is 261.43 hertz, which is the same.
    D 4 is 276.98 hertz, which is the same.
    E flat 4 is 293.45 hertz, which is the same.
    E 4 is 309.15 hertz, which is 9.8 cents lower.
    """)
}

test "a short voice keeps the capitals that it was first named in" with scenarios {
  text = "voice RH\nE4 1/3, G4 1/3\nvoice LH\nC3 2\nVOICE rh\nE4 2/3\n"
  expect run_tune("-", input: text) == answered("""
    The score has 2 voices.
    Check your durations, since the voice named RH, on line 1, ends before the voice named LH, on line 3.
    It is shorter by 2 over 3.
    This tuning keeps every interval in the piece within your limit of 22 cents from pure.
    They are all pure.
    A typical interval is 0 cents from pure, against 11.9 cents in equal temperament.
    The intervals that sound longest have the most weight.
    The major third from C up to E has 75 percent of the weight, and is pure.
    The fifth from C up to G has 25 percent of the weight, and is pure.
    Your reference is A 4 at 415 hertz.
    There are 12 steps, all from F 3 up to E 4, where middle C is C 4.
    Step 1. Tune A 3 exactly 1 octave below your reference, with no beats.
    Step 2. Tune D 4 a pure fourth above A 3, then raise D 4 until you count 56 beats a minute, about one every 1.1 seconds.
    Step 3. Tune G 3 a pure fifth below D 4, then raise G 3 until you count 151 beats a minute, about 2.5 a second.
    Step 4. Tune C 4 a pure fourth above G 3, with no beats.
    Step 5. Tune F 3 a pure fifth below C 4, then lower F 3 until you count 34 beats a minute, about one every 1.8 seconds.
    Step 6. Tune B flat 3 a pure fourth above F 3, then raise B flat 3 until you count 45 beats a minute, about one every 1.3 seconds.
    Step 7. Tune E flat 4 a pure fourth above B flat 3, then raise E flat 4 until you count 59 beats a minute, about 1 a second.
    Step 8. Tune G sharp 3 a pure fifth below E flat 4, then raise G sharp 3 until you count 40 beats a minute, about one every 1.5 seconds.
    Step 9. Tune C sharp 4 a pure fourth above G sharp 3, then raise C sharp 4 until you count 53 beats a minute, about one every 1.1 seconds.
    Step 10. Tune F sharp 3 a pure fifth below C sharp 4, then raise F sharp 3 until you count 36 beats a minute, about one every 1.7 seconds.
    Step 11. Tune B 3 a pure fourth above F sharp 3, then raise B 3 until you count 47 beats a minute, about one every 1.3 seconds.
    Step 12. Tune E 4 a pure major third above C 4, with no beats.
    All twelve notes are set. Copy them to the rest of the keyboard in pure octaves.
    Here are the twelve pitches, compared with equal temperament.
    F 3 is 164.69 hertz, which is the same.
    F sharp 3 is 174.49 hertz, which is the same.
    G 3 is 185.49 hertz, which is 5.9 cents higher.
    G sharp 3 is 195.85 hertz, which is the same.
    A 3 is 207.5 hertz, which is the same.
    B flat 3 is 219.84 hertz, which is the same.
    B 3 is 232.91 hertz, which is the same.
    C 4 is 247.32 hertz, which is 3.9 cents higher.
    C sharp 4 is 261.43 hertz, which is the same.
    D 4 is 276.98 hertz, which is the same.
    E flat 4 is 293.45 hertz, which is the same.
    E 4 is 309.15 hertz, which is 9.8 cents lower.
    """)
}

test "notes before any name can be the short voice, and a decimal gap is a fraction"
    with scenarios {
  text = "# The top line has no name.\nA4 0.25, rest 0.25\nvoice Bass\nD3 2\n"
  expect run_tune("-", input: text) == answered("""
    The score has 2 voices.
    Check your durations, since the voice with no name, on line 2, ends before the voice named Bass, on line 3.
    It is shorter by 3 over 2.
    This tuning keeps every interval in the piece within your limit of 22 cents from pure.
    They are all pure.
    A typical interval is 0 cents from pure, against 2 cents in equal temperament.
    The intervals that sound longest have the most weight.
    The fifth from D up to A has 100 percent of the weight, and is pure.
    Your reference is A 4 at 415 hertz.
    There are 12 steps, all from F 3 up to E 4, where middle C is C 4.
    Step 1. Tune A 3 exactly 1 octave below your reference, with no beats.
    Step 2. Tune D 4 a pure fourth above A 3, with no beats.
    Step 3. Tune E 4 a pure fifth above A 3, then lower E 4 until you count 42 beats a minute, about one every 1.4 seconds.
    Step 4. Tune B 3 a pure fourth below E 4, then lower B 3 until you count 63 beats a minute, about 1.1 a second.
    Step 5. Tune F sharp 3 a pure fourth below B 3, then lower F sharp 3 until you count 48 beats a minute, about one every 1.3 seconds.
    Step 6. Tune C sharp 4 a pure fifth above F sharp 3, then lower C sharp 4 until you count 35 beats a minute, about one every 1.7 seconds.
    Step 7. Tune G sharp 3 a pure fourth below C sharp 4, then lower G sharp 3 until you count 53 beats a minute, about one every 1.1 seconds.
    Step 8. Tune E flat 4 a pure fifth above G sharp 3, then lower E flat 4 until you count 40 beats a minute, about one every 1.5 seconds.
    Step 9. Tune B flat 3 a pure fourth below E flat 4, then lower B flat 3 until you count 60 beats a minute, about 1 a second.
    Step 10. Tune F 3 a pure fourth below B flat 3, then lower F 3 until you count 44 beats a minute, about one every 1.4 seconds.
    Step 11. Tune C 4 a pure fifth above F 3, then lower C 4 until you count 34 beats a minute, about one every 1.8 seconds.
    Step 12. Tune G 3 a pure fourth below C 4, then lower G 3 until you count 50 beats a minute, about one every 1.2 seconds.
    All twelve notes are set. Copy them to the rest of the keyboard in pure octaves.
    Here are the twelve pitches, compared with equal temperament.
    F 3 is 164.69 hertz, which is the same.
    F sharp 3 is 174.49 hertz, which is the same.
    G 3 is 184.86 hertz, which is the same.
    G sharp 3 is 195.85 hertz, which is the same.
    A 3 is 207.5 hertz, which is the same.
    B flat 3 is 219.84 hertz, which is the same.
    B 3 is 232.91 hertz, which is the same.
    C 4 is 246.76 hertz, which is the same.
    C sharp 4 is 261.43 hertz, which is the same.
    D 4 is 276.67 hertz, which is 2 cents lower.
    E flat 4 is 293.45 hertz, which is the same.
    E 4 is 310.9 hertz, which is the same.
    """)
}

test "the longest voice may have no name, and an empty one is short by the whole piece"
    with scenarios {
  text = "G4 3\nvoice Tenor2\nE4 1\nvoice bass\nC3 1, rest 2\nvoice spare\n"
  expect run_tune("-", input: text) == answered("""
    The score has 4 voices.
    Check your durations, since the voice named Tenor2, on line 2, ends before the voice with no name, on line 1.
    It is shorter by 2.
    Check your durations, since the voice named spare, on line 6, ends before the voice with no name, on line 1.
    It is shorter by 3.
    This tuning keeps every interval in the piece within your limit of 22 cents from pure.
    They are all pure.
    A typical interval is 0 cents from pure, against 12.1 cents in equal temperament.
    The intervals that sound longest have the most weight.
    The major third from C up to E has 33 percent of the weight, and is pure.
    The fifth from C up to G has 33 percent of the weight, and is pure.
    The minor third from E up to G has 33 percent of the weight, and is pure.
    Your reference is A 4 at 415 hertz.
    There are 12 steps, all from F 3 up to E 4, where middle C is C 4.
    Step 1. Tune A 3 exactly 1 octave below your reference, with no beats.
    Step 2. Tune D 4 a pure fourth above A 3, then raise D 4 until you count 56 beats a minute, about one every 1.1 seconds.
    Step 3. Tune G 3 a pure fifth below D 4, then raise G 3 until you count 151 beats a minute, about 2.5 a second.
    Step 4. Tune C 4 a pure fourth above G 3, with no beats.
    Step 5. Tune F 3 a pure fifth below C 4, then lower F 3 until you count 34 beats a minute, about one every 1.8 seconds.
    Step 6. Tune B flat 3 a pure fourth above F 3, then raise B flat 3 until you count 45 beats a minute, about one every 1.3 seconds.
    Step 7. Tune E flat 4 a pure fourth above B flat 3, then raise E flat 4 until you count 59 beats a minute, about 1 a second.
    Step 8. Tune G sharp 3 a pure fifth below E flat 4, then raise G sharp 3 until you count 40 beats a minute, about one every 1.5 seconds.
    Step 9. Tune C sharp 4 a pure fourth above G sharp 3, then raise C sharp 4 until you count 53 beats a minute, about one every 1.1 seconds.
    Step 10. Tune F sharp 3 a pure fifth below C sharp 4, then raise F sharp 3 until you count 36 beats a minute, about one every 1.7 seconds.
    Step 11. Tune B 3 a pure fourth above F sharp 3, then raise B 3 until you count 47 beats a minute, about one every 1.3 seconds.
    Step 12. Tune E 4 a pure major third above C 4, with no beats.
    All twelve notes are set. Copy them to the rest of the keyboard in pure octaves.
    Here are the twelve pitches, compared with equal temperament.
    F 3 is 164.69 hertz, which is the same.
    F sharp 3 is 174.49 hertz, which is the same.
    G 3 is 185.49 hertz, which is 5.9 cents higher.
    G sharp 3 is 195.85 hertz, which is the same.
    A 3 is 207.5 hertz, which is the same.
    B flat 3 is 219.84 hertz, which is the same.
    B 3 is 232.91 hertz, which is the same.
    C 4 is 247.32 hertz, which is 3.9 cents higher.
    C sharp 4 is 261.43 hertz, which is the same.
    D 4 is 276.98 hertz, which is the same.
    E flat 4 is 293.45 hertz, which is the same.
    E 4 is 309.15 hertz, which is 9.8 cents lower.
    """)
}

test "a short voice is compared with the first of the longest, even if it's impossible"
    with scenarios {
  text = "voice Alto\nE4 1\nvoice Soprano\nE4 G#4 C5 2.25\nvoice Basso\nC3 1, r 5/4\n"
  expect run_tune("- --major-thirds 10", input: text) == impossible("""
    The score has 3 voices.
    Check your durations, since the voice named Alto, on line 1, ends before the voice named Soprano, on line 3.
    It is shorter by 5 over 4.
    This request is impossible.
    No tuning keeps every interval in the piece within your limits, and every note within 40 cents of equal temperament.
    Any one of these changes is enough.
    For major thirds and minor sixths, try a limit of 13.7 cents.
    """)
}

test "voices that end together get no warning, however their durations are written" with scenarios {
  text = "voice right\nE4 1/3, G4 1/3, E4 1/3\nvoice left\nC3 0.5, rest 1/2\n"
  expect run_tune("-", input: text) == answered("""
    The score has 2 voices.
    This tuning keeps every interval in the piece within your limit of 22 cents from pure.
    They are all pure.
    A typical interval is 0 cents from pure, against 11.2 cents in equal temperament.
    The intervals that sound longest have the most weight.
    The major third from C up to E has 67 percent of the weight, and is pure.
    The fifth from C up to G has 33 percent of the weight, and is pure.
    Your reference is A 4 at 415 hertz.
    There are 12 steps, all from F 3 up to E 4, where middle C is C 4.
    Step 1. Tune A 3 exactly 1 octave below your reference, with no beats.
    Step 2. Tune D 4 a pure fourth above A 3, then raise D 4 until you count 56 beats a minute, about one every 1.1 seconds.
    Step 3. Tune G 3 a pure fifth below D 4, then raise G 3 until you count 151 beats a minute, about 2.5 a second.
    Step 4. Tune C 4 a pure fourth above G 3, with no beats.
    Step 5. Tune F 3 a pure fifth below C 4, then lower F 3 until you count 34 beats a minute, about one every 1.8 seconds.
    Step 6. Tune B flat 3 a pure fourth above F 3, then raise B flat 3 until you count 45 beats a minute, about one every 1.3 seconds.
    Step 7. Tune E flat 4 a pure fourth above B flat 3, then raise E flat 4 until you count 59 beats a minute, about 1 a second.
    Step 8. Tune G sharp 3 a pure fifth below E flat 4, then raise G sharp 3 until you count 40 beats a minute, about one every 1.5 seconds.
    Step 9. Tune C sharp 4 a pure fourth above G sharp 3, then raise C sharp 4 until you count 53 beats a minute, about one every 1.1 seconds.
    Step 10. Tune F sharp 3 a pure fifth below C sharp 4, then raise F sharp 3 until you count 36 beats a minute, about one every 1.7 seconds.
    Step 11. Tune B 3 a pure fourth above F sharp 3, then raise B 3 until you count 47 beats a minute, about one every 1.3 seconds.
    Step 12. Tune E 4 a pure major third above C 4, with no beats.
    All twelve notes are set. Copy them to the rest of the keyboard in pure octaves.
    Here are the twelve pitches, compared with equal temperament.
    F 3 is 164.69 hertz, which is the same.
    F sharp 3 is 174.49 hertz, which is the same.
    G 3 is 185.49 hertz, which is 5.9 cents higher.
    G sharp 3 is 195.85 hertz, which is the same.
    A 3 is 207.5 hertz, which is the same.
    B flat 3 is 219.84 hertz, which is the same.
    B 3 is 232.91 hertz, which is the same.
    C 4 is 247.32 hertz, which is 3.9 cents higher.
    C sharp 4 is 261.43 hertz, which is the same.
    D 4 is 276.98 hertz, which is the same.
    E flat 4 is 293.45 hertz, which is the same.
    E 4 is 309.15 hertz, which is 9.8 cents lower.
    """)
}

test "a name that can't be printed is put in words, and changes nothing else" with scenarios {
  answer = run_tune("-", input: "voice Ténor\nE4 2\nvoice left-hand\nC3 1\n")
  plain = run_tune("-", input: "voice upper1\nE4 2\nvoice lower1\nC3 1\n").stdout
  expect plain.contains("named lower1, on line 3, ends before the voice named upper1, on line 1.")
  expect answer == CommandResult {
    stdout: plain.replace("upper1", "Tenor with an accent").replace("lower1", "left dash hand"),
  }
}

test "a name's accent, symbol or letter with no plain form is put in words" with scenarios {
  text = "voice Ténor\nE4 G#4 2\nvoice left_hand\nC4 1\nvoice Þriðja\nrest 1/3\n"
  expect run_tune("- --major-thirds 5", input: text) == impossible("""
    The score has 3 voices.
    Check your durations, since the voice named left underscore hand, on line 3, ends before the voice named Tenor with an accent, on line 1.
    It is shorter by 1.
    Check your durations, since the voice named symbol 222 ridja, on line 5, ends before the voice named Tenor with an accent, on line 1.
    It is shorter by 5 over 3.
    This request is impossible.
    No tuning keeps every interval in the piece within your limits, and every note within 40 cents of equal temperament.
    Any one of these changes is enough.
    For major thirds and minor sixths, try a limit of 13.7 cents.
    """)
}
