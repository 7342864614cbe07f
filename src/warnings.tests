// The number of voices, and the order of what she's told about them. The two warnings have their
// own tests, in short_voices.tests and triplets.tests.
import server/scenarios
import ./command { answered, impossible, run_tune }
import ./drawn { Entry }
import ./notation

test "several voices get their number, each short one with its gap, any triplet, and no more" (
  entries: List<Entry>,
) {
  piece = notation.parse(drawn.written(entries))
  var leads = List<Text>()
  if drawn.voice_count(entries) > 1 {
    leads.push("The score has {drawn.voice_count(entries)} voices.")
    for _ in 0..drawn.short_voice_count(entries) {
      leads.push("Check your durations, since")
      leads.push("It is shorter by")
    }

    if piece.rounded_triplet_line is some(line) { leads.push("On line {line}, a decimal") }
  }

  said = about_voices(piece)
  expect said.size == leads.size
  for at, lead in leads { expect said[at].starts_with(lead) }
}

test "a misspelled voice is counted, though the voices end together" with scenarios {
  text = "voice right\nE4 1\nvoice left\nC3 1\nvoice rihgt\nG4 1\n"
  expect run_tune("- --reference A4 --pitch 480", input: text) == answered("""
    The score has 3 voices.
    This tuning keeps every interval in the piece within your limit of 22 cents from pure.
    They are all pure.
    A typical interval is 0 cents from pure, against 12.1 cents in equal temperament.
    The intervals that sound longest have the most weight.
    The major third from C up to E has 33 percent of the weight, and is pure.
    The fifth from C up to G has 33 percent of the weight, and is pure.
    The minor third from E up to G has 33 percent of the weight, and is pure.
    Your reference is A 4 at 480 hertz.
    There are 12 steps, all from F 3 up to E 4, where middle C is C 4.
    Step 1. Tune A 3 exactly 1 octave below your reference, with no beats.
    Step 2. Tune D 4 a pure fourth above A 3, then raise D 4 until you count 65 beats a minute, about 1.1 a second.
    Step 3. Tune G 3 a pure fifth below D 4, then raise G 3 until you count 174 beats a minute, about 2.9 a second.
    Step 4. Tune C 4 a pure fourth above G 3, with no beats.
    Step 5. Tune F 3 a pure fifth below C 4, then lower F 3 until you count 39 beats a minute, about one every 1.5 seconds.
    Step 6. Tune B flat 3 a pure fourth above F 3, then raise B flat 3 until you count 52 beats a minute, about one every 1.2 seconds.
    Step 7. Tune E flat 4 a pure fourth above B flat 3, then raise E flat 4 until you count 69 beats a minute, about 1.2 a second.
    Step 8. Tune G sharp 3 a pure fifth below E flat 4, then raise G sharp 3 until you count 46 beats a minute, about one every 1.3 seconds.
    Step 9. Tune C sharp 4 a pure fourth above G sharp 3, then raise C sharp 4 until you count 62 beats a minute, about 1 a second.
    Step 10. Tune F sharp 3 a pure fifth below C sharp 4, then raise F sharp 3 until you count 41 beats a minute, about one every 1.5 seconds.
    Step 11. Tune B 3 a pure fourth above F sharp 3, then raise B 3 until you count 54 beats a minute, about one every 1.1 seconds.
    Step 12. Tune E 4 a pure major third above C 4, with no beats.
    All twelve notes are set. Copy them to the rest of the keyboard in pure octaves.
    Here are the twelve pitches, compared with equal temperament.
    F 3 is 190.49 hertz, which is the same.
    F sharp 3 is 201.82 hertz, which is the same.
    G 3 is 214.54 hertz, which is 5.9 cents higher.
    G sharp 3 is 226.53 hertz, which is the same.
    A 3 is 240 hertz, which is the same.
    B flat 3 is 254.27 hertz, which is the same.
    B 3 is 269.39 hertz, which is the same.
    C 4 is 286.06 hertz, which is 3.9 cents higher.
    C sharp 4 is 302.38 hertz, which is the same.
    D 4 is 320.36 hertz, which is the same.
    E flat 4 is 339.41 hertz, which is the same.
    E 4 is 357.57 hertz, which is 9.8 cents lower.
    """)
}

test "the voices are counted even if the request is impossible" with scenarios {
  expect run_tune("- --limit 5", input: "voice right\nE4 G#4 C5 2\nvoice left\nC3 1\n")
    == impossible("""
      The score has 2 voices.
      Check your durations, since the voice named left, on line 3, ends before the voice named right, on line 1.
      It is shorter by 1.
      This request is impossible.
      No tuning keeps every interval in the piece within your limit of 5 cents from pure.
      Try a limit of 13.7 cents or more.
      The cause is a circle of 3 intervals that leads back to its first note.
      It begins with the major third from C up to E.
      Then comes the major third from E up to G sharp.
      Then comes the major third from G sharp up to C.
      If they were all pure, the circle would miss by 41.1 cents, which they have to share.
      """)
}

test "one voice isn't counted, even if it's named twice" with scenarios {
  expect run_tune("-", input: "voice right\nC4 E4 1\nvoice Right\nG4 1")
    == run_tune("-", input: "C4 E4 1, G4 1")
}
