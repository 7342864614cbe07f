// Whole tunings that the owner has given as right, word for word, each after its score.
import server/scenarios
import ./command { answered, run_tune }
import ./samples

test "a black key is named as the score most often spells it" with scenarios {
  text = "Aflat2 Ab3 C5 200, Eflat4 Fx4 100\nD#4 Bflat4 1, gsharp3 c4 3\n"
  expect run_tune("- --reference C4 --pitch 256", input: text) == answered("""
    This tuning keeps every interval in the piece within your limit of 22 cents from pure.
    They are all pure.
    A typical interval is 0 cents from pure, against 13.7 cents in equal temperament.
    The intervals that sound longest have the most weight.
    The major third from A flat up to C has 80 percent of the weight, and is pure.
    The major third from E flat up to G has 20 percent of the weight, and is pure.
    The fifth from E flat up to B flat has under 1 percent of the weight, and is pure.
    Your reference is C 4 at 256 hertz.
    There are 12 steps, all from F 3 up to E 4, where middle C is C 4.
    Step 1. Tune C 4 in unison with your reference, with no beats.
    Step 2. Tune F 3 a pure fifth below C 4, then raise F 3 until you count 35 beats a minute, about one every 1.7 seconds.
    Step 3. Tune A flat 3 a pure major third below C 4, with no beats.
    Step 4. Tune B flat 3 a pure fourth above F 3, then raise B flat 3 until you count 185 beats a minute, about 3.1 a second.
    Step 5. Tune E flat 4 a pure fourth above B flat 3, with no beats.
    Step 6. Tune G 3 a pure minor third below B flat 3, with no beats.
    Step 7. Tune D 4 a pure fifth above G 3, then raise D 4 until you count 156 beats a minute, about 2.6 a second.
    Step 8. Tune A 3 a pure fourth below D 4, then lower A 3 until you count 59 beats a minute, about 1 a second.
    Step 9. Tune E 4 a pure fifth above A 3, then lower E 4 until you count 44 beats a minute, about one every 1.4 seconds.
    Step 10. Tune B 3 a pure fourth below E 4, then lower B 3 until you count 65 beats a minute, about 1.1 a second.
    Step 11. Tune F sharp 3 a pure fourth below B 3, then lower F sharp 3 until you count 49 beats a minute, about one every 1.2 seconds.
    Step 12. Tune C sharp 4 a pure fifth above F sharp 3, then lower C sharp 4 until you count 37 beats a minute, about one every 1.6 seconds.
    All twelve notes are set. Copy them to the rest of the keyboard in pure octaves.
    Here are the twelve pitches, compared with equal temperament.
    F 3 is 170.86 hertz, which is the same.
    F sharp 3 is 181.02 hertz, which is the same.
    G 3 is 190.7 hertz, which is 9.8 cents lower.
    A flat 3 is 204.8 hertz, which is 13.7 cents higher.
    A 3 is 215.27 hertz, which is the same.
    B flat 3 is 228.84 hertz, which is 5.9 cents higher.
    B 3 is 241.63 hertz, which is the same.
    C 4 is 256 hertz, which is the same.
    C sharp 4 is 271.22 hertz, which is the same.
    D 4 is 287.35 hertz, which is the same.
    E flat 4 is 305.13 hertz, which is 3.9 cents higher.
    E 4 is 322.54 hertz, which is the same.
    """)
}

test "a score with no intervals gets equal temperament, whatever its limits" with scenarios {
  text = "C4 1, E4 1, rest 1, G3 G4 2\n"
  expect run_tune("- --fifths 0 --reference A2 --pitch 110", input: text) == answered("""
    No notes sound together, apart from any octaves, so this is equal temperament.
    Your reference is A 2 at 110 hertz.
    There are 12 steps, all from F 3 up to E 4, where middle C is C 4.
    Step 1. Tune A 3 exactly 1 octave above your reference, with no beats.
    Step 2. Tune E 4 a pure fifth above A 3, then lower E 4 until you count 45 beats a minute, about one every 1.3 seconds.
    Step 3. Tune D 4 a pure fourth above A 3, then raise D 4 until you count 60 beats a minute, about 1 a second.
    Step 4. Tune G 3 a pure fifth below D 4, then raise G 3 until you count 40 beats a minute, about one every 1.5 seconds.
    Step 5. Tune C 4 a pure fourth above G 3, then raise C 4 until you count 53 beats a minute, about one every 1.1 seconds.
    Step 6. Tune F 3 a pure fifth below C 4, then raise F 3 until you count 35 beats a minute, about one every 1.7 seconds.
    Step 7. Tune B flat 3 a pure fourth above F 3, then raise B flat 3 until you count 48 beats a minute, about one every 1.3 seconds.
    Step 8. Tune E flat 4 a pure fourth above B flat 3, then raise E flat 4 until you count 63 beats a minute, about 1.1 a second.
    Step 9. Tune G sharp 3 a pure fifth below E flat 4, then raise G sharp 3 until you count 42 beats a minute, about one every 1.4 seconds.
    Step 10. Tune C sharp 4 a pure fourth above G sharp 3, then raise C sharp 4 until you count 56 beats a minute, about one every 1.1 seconds.
    Step 11. Tune F sharp 3 a pure fifth below C sharp 4, then raise F sharp 3 until you count 38 beats a minute, about one every 1.6 seconds.
    Step 12. Tune B 3 a pure fourth above F sharp 3, then raise B 3 until you count 50 beats a minute, about one every 1.2 seconds.
    All twelve notes are set. Copy them to the rest of the keyboard in pure octaves.
    Here are the twelve pitches, compared with equal temperament.
    F 3 is 174.61 hertz, which is the same.
    F sharp 3 is 185 hertz, which is the same.
    G 3 is 196 hertz, which is the same.
    G sharp 3 is 207.65 hertz, which is the same.
    A 3 is 220 hertz, which is the same.
    B flat 3 is 233.08 hertz, which is the same.
    B 3 is 246.94 hertz, which is the same.
    C 4 is 261.63 hertz, which is the same.
    C sharp 4 is 277.18 hertz, which is the same.
    D 4 is 293.66 hertz, which is the same.
    E flat 4 is 311.13 hertz, which is the same.
    E 4 is 329.63 hertz, which is the same.
    """)
}

test "a chain of thirds is tempered, so that no note is more than 40 cents away" with scenarios {
  // Ten thirds and sixths lead from A to F. With all of them pure, F would be 152.5 cents low.
  text = """
    F4 G#4 1, G#4 B4 1, B4 D5 1, D4 Bb4 1, Bb4 C#5 1
    C#4 E4 1, E4 C5 1, C4 Eb4 1, Eb4 F#4 1, F#4 A4 1
    """

  expect run_tune("-", input: text) == answered("""
    This tuning keeps every interval in the piece within your limit of 22 cents from pure.
    The harshest is the minor third from C up to E flat, which is 11.3 cents narrow.
    A typical interval is 11.3 cents from pure, against 15.3 cents in equal temperament.
    The intervals that sound longest have the most weight.
    The minor third from C up to E flat has 10 percent of the weight, and is 11.3 cents narrow.
    The minor third from C sharp up to E has 10 percent of the weight, and is 11.3 cents narrow.
    The minor sixth from D up to B flat has 10 percent of the weight, and is 11.3 cents narrow.
    The minor third from E flat up to F sharp has 10 percent of the weight, and is 11.3 cents narrow.
    The minor sixth from E up to C has 10 percent of the weight, and is 11.3 cents narrow.
    Your reference is A 4 at 415 hertz.
    There are 12 steps, all from F 3 up to E 4, where middle C is C 4.
    Step 1. Tune A 3 exactly 1 octave below your reference, with no beats.
    Step 2. Tune C sharp 4 a pure major third above A 3, then lower C sharp 4 until you count 227 beats a minute, about 3.8 a second.
    Step 3. Tune F sharp 3 a pure fifth below C sharp 4, then raise F sharp 3 until you count 316 beats a minute, about 5.3 a second.
    Step 4. Tune B flat 3 a pure major third above F sharp 3, then lower B flat 3 until you count 189 beats a minute, about 3.2 a second.
    Step 5. Tune E flat 4 a pure major sixth above F sharp 3, then raise E flat 4 until you count 341 beats a minute, about 5.7 a second.
    Step 6. Tune F 3 a pure minor sixth below C sharp 4, then lower F 3 until you count 282 beats a minute, about 4.7 a second.
    Step 7. Tune G sharp 3 a pure minor third above F 3, then lower G sharp 3 until you count 375 beats a minute, about 6.3 a second. That is fast, so count in fours, about 94 groups a minute.
    Step 8. Tune E 4 a pure minor sixth above G sharp 3, then raise E 4 until you count 336 beats a minute, about 5.6 a second.
    Step 9. Tune G 3 a pure major sixth below E 4, then lower G 3 until you count 1 beat a minute, which is almost pure.
    Step 10. Tune C 4 a pure fourth above G 3, then lower C 4 until you count 286 beats a minute, about 4.8 a second.
    Step 11. Tune D 4 a pure major third above B flat 3, then raise D 4 until you count 423 beats a minute, about 7.1 a second. That is fast, so count in fours, about 106 groups a minute.
    Step 12. Tune B 3 a pure minor third above G sharp 3, then lower B 3 until you count 447 beats a minute, about 7.5 a second. That is fast, so count in fours, about 112 groups a minute.
    All twelve notes are set. Copy them to the rest of the keyboard in pure octaves.
    Here are the twelve pitches, compared with equal temperament.
    F 3 is 160.93 hertz, which is 40 cents lower.
    F sharp 3 is 174.04 hertz, which is 4.4 cents lower.
    G 3 is 184.86 hertz, which is the same.
    G sharp 3 is 191.87 hertz, which is 35.6 cents lower.
    A 3 is 207.5 hertz, which is the same.
    B flat 3 is 216.76 hertz, which is 24.4 cents lower.
    B 3 is 228.75 hertz, which is 31.2 cents lower.
    C 4 is 244.89 hertz, which is 13.2 cents lower.
    C sharp 4 is 258.43 hertz, which is 20 cents lower.
    D 4 is 272.72 hertz, which is 26.8 cents lower.
    E flat 4 is 291.96 hertz, which is 8.8 cents lower.
    E 4 is 308.11 hertz, which is 15.6 cents lower.
    """)
}

test "the sarabande's fifths can be held to 6 cents" with scenarios {
  expect run_tune("sarabande --fifths 6", files: [("sarabande", samples.sarabande)]) == answered("""
    The score has 2 voices.
    This tuning keeps every interval in the piece within your limits.
    For fifths and fourths, your limit is 6 cents.
    The harshest is the fifth from C up to G, which is 6 cents narrow.
    For other intervals, your limit is 22 cents.
    The harshest is the minor third from E up to G, which is 9 cents narrow.
    A typical interval is 3.2 cents from pure, against 11 cents in equal temperament.
    The intervals that sound longest have the most weight.
    The fifth from D up to A has 10 percent of the weight, and is 2.3 cents narrow.
    The fourth from A up to D has 10 percent of the weight, and is 2.3 cents wide.
    The major third from D up to F sharp has 7 percent of the weight, and is 0.6 cents narrow.
    The minor third from G up to B flat has 5 percent of the weight, and is 0.7 cents narrow.
    The major third from F up to A has 5 percent of the weight, and is 1.2 cents wide.
    Your reference is A 4 at 415 hertz.
    There are 12 steps, all from F 3 up to E 4, where middle C is C 4.
    Step 1. Tune A 3 exactly 1 octave below your reference, with no beats.
    Step 2. Tune D 4 a pure fourth above A 3, then raise D 4 until you count 66.2 beats a minute, about 1.1 a second.
    Step 3. Tune E 4 a pure fifth above A 3, then lower E 4 until you count 92 beats a minute, about 1.5 a second.
    Step 4. Tune B 3 a pure fourth below E 4, then raise B 3 until you count 10 beats a minute, about one every 6 seconds.
    Step 5. Tune G 3 a pure fifth below D 4, then raise G 3 until you count 115.42 beats a minute, about 1.9 a second.
    Step 6. Tune F 3 a pure major third below A 3, then lower F 3 until you count 35 beats a minute, about one every 1.7 seconds.
    Step 7. Tune C 4 a pure fifth above F 3, then lower C 4 until you count 103.12 beats a minute, about 1.7 a second.
    Step 8. Tune C sharp 4 a pure major third above A 3, then lower C sharp 4 until you count 49 beats a minute, about one every 1.2 seconds.
    Step 9. Tune F sharp 3 a pure fifth below C sharp 4, then raise F sharp 3 until you count 54 beats a minute, about one every 1.1 seconds.
    Step 10. Tune G sharp 3 a pure fourth below C sharp 4, then lower G sharp 3 until you count 64 beats a minute, about 1.1 a second.
    Step 11. Tune B flat 3 a pure fourth above F 3, then raise B flat 3 until you count 203 beats a minute, about 3.4 a second.
    Step 12. Tune E flat 4 a pure fourth above B flat 3, then raise E flat 4 until you count 15 beats a minute, about one every 4 seconds.
    All twelve notes are set. Copy them to the rest of the keyboard in pure octaves.
    Here are the twelve pitches, compared with equal temperament.
    F 3 is 165.88 hertz, which is 12.5 cents higher.
    F sharp 3 is 173.08 hertz, which is 14 cents lower.
    G 3 is 185.33 hertz, which is 4.4 cents higher.
    G sharp 3 is 194.11 hertz, which is 15.5 cents lower.
    A 3 is 207.5 hertz, which is the same.
    B flat 3 is 222.3 hertz, which is 19.3 cents higher.
    B 3 is 232.9 hertz, which is 0.1 cents lower.
    C 4 is 247.97 hertz, which is 8.4 cents higher.
    C sharp 4 is 259.17 hertz, which is 15.1 cents lower.
    D 4 is 277.03 hertz, which is 0.3 cents higher.
    E flat 4 is 296.49 hertz, which is 17.8 cents higher.
    E 4 is 310.49 hertz, which is 2.3 cents lower.
    """)
}

test "all four limits are explained in one order, however they're typed" with scenarios {
  text = "C4 E4 G#4 2\nA3 E4 1, D4 A4 1\n"
  expect run_tune("- --limit 5 --minor-thirds 10 --major-thirds 16 --fifths 0", input: text)
    == answered("""
      This tuning keeps every interval in the piece within your limits.
      For fifths and fourths, your limit is 0 cents.
      They are all pure.
      For major thirds and minor sixths, your limit is 16 cents.
      The harshest is the major third from C up to E, which is 13.7 cents wide.
      For minor thirds and major sixths, your limit is 10 cents.
      The piece has none.
      For other intervals, your limit is 5 cents.
      The piece has none.
      A typical interval is 11.9 cents from pure, against 11.9 cents in equal temperament.
      The intervals that sound longest have the most weight.
      The major third from C up to E has 25 percent of the weight, and is 13.7 cents wide.
      The minor sixth from C up to G sharp has 25 percent of the weight, and is 13.7 cents narrow.
      The major third from E up to G sharp has 25 percent of the weight, and is 13.7 cents wide.
      The fifth from D up to A has 13 percent of the weight, and is pure.
      The fifth from A up to E has 13 percent of the weight, and is pure.
      Your reference is A 4 at 415 hertz.
      There are 12 steps, all from F 3 up to E 4, where middle C is C 4.
      Step 1. Tune A 3 exactly 1 octave below your reference, with no beats.
      Step 2. Tune D 4 a pure fourth above A 3, with no beats.
      Step 3. Tune E 4 a pure fifth above A 3, with no beats.
      Step 4. Tune G 3 a pure fifth below D 4, then raise G 3 until you count 75 beats a minute, about 1.3 a second.
      Step 5. Tune C 4 a pure fourth above G 3, then raise C 4 until you count 100 beats a minute, about 1.7 a second.
      Step 6. Tune F 3 a pure fifth below C 4, with no beats.
      Step 7. Tune B flat 3 a pure fourth above F 3, then raise B flat 3 until you count 45 beats a minute, about one every 1.3 seconds.
      Step 8. Tune E flat 4 a pure fourth above B flat 3, then raise E flat 4 until you count 60 beats a minute, about 1 a second.
      Step 9. Tune G sharp 3 a pure fifth below E flat 4, then raise G sharp 3 until you count 79 beats a minute, about 1.3 a second.
      Step 10. Tune C sharp 4 a pure fourth above G sharp 3, with no beats.
      Step 11. Tune F sharp 3 a pure fifth below C sharp 4, then raise F sharp 3 until you count 36 beats a minute, about one every 1.7 seconds.
      Step 12. Tune B 3 a pure fourth above F sharp 3, then raise B 3 until you count 47 beats a minute, about one every 1.3 seconds.
      All twelve notes are set. Copy them to the rest of the keyboard in pure octaves.
      Here are the twelve pitches, compared with equal temperament.
      F 3 is 164.69 hertz, which is the same.
      F sharp 3 is 174.49 hertz, which is the same.
      G 3 is 184.86 hertz, which is the same.
      G sharp 3 is 196.08 hertz, which is 2 cents higher.
      A 3 is 207.5 hertz, which is the same.
      B flat 3 is 219.84 hertz, which is the same.
      B 3 is 232.91 hertz, which is the same.
      C 4 is 247.04 hertz, which is 2 cents higher.
      C sharp 4 is 261.43 hertz, which is the same.
      D 4 is 276.67 hertz, which is 2 cents lower.
      E flat 4 is 293.45 hertz, which is the same.
      E 4 is 311.25 hertz, which is 2 cents higher.
      """)
}

test "fifths that reach their limit aren't rounded past it, as said or as counted" with scenarios {
  text = "C4 G4 1, G3 D4 2, D4 A4 3, A3 E4 4, C4 E4 20, F4 G4 1\n"
  expect run_tune("- --fifths 4.375 --reference C5 --pitch 523.3", input: text) == answered("""
    This tuning keeps every interval in the piece within your limits.
    For fifths and fourths, your limit is 4.375 cents.
    The harshest is the fifth from A up to E, which is 4.375 cents narrow.
    For other intervals, your limit is 22 cents.
    The harshest is the major third from C up to E, which is 4 cents wide.
    A typical interval is 4.1 cents from pure, against 11 cents in equal temperament.
    The intervals that sound longest have the most weight.
    The major third from C up to E has 65 percent of the weight, and is 4 cents wide.
    The fifth from A up to E has 13 percent of the weight, and is 4.375 cents narrow.
    The fifth from D up to A has 10 percent of the weight, and is 4.375 cents narrow.
    The fifth from G up to D has 6 percent of the weight, and is 4.375 cents narrow.
    The fifth from C up to G has 3 percent of the weight, and is 4.375 cents narrow.
    Your reference is C 5 at 523.3 hertz.
    There are 12 steps, all from F 3 up to E 4, where middle C is C 4.
    Step 1. Tune C 4 exactly 1 octave below your reference, with no beats.
    Step 2. Tune F 3 a pure fifth below C 4, then raise F 3 until you count 35 beats a minute, about one every 1.7 seconds.
    Step 3. Tune B flat 3 a pure fourth above F 3, then raise B flat 3 until you count 48 beats a minute, about one every 1.3 seconds.
    Step 4. Tune E flat 4 a pure fourth above B flat 3, then raise E flat 4 until you count 63 beats a minute, about 1.1 a second.
    Step 5. Tune G sharp 3 a pure fifth below E flat 4, then raise G sharp 3 until you count 42 beats a minute, about one every 1.4 seconds.
    Step 6. Tune C sharp 4 a pure fourth above G sharp 3, then raise C sharp 4 until you count 57 beats a minute, about 1 a second.
    Step 7. Tune F sharp 3 a pure fifth below C sharp 4, then raise F sharp 3 until you count 37 beats a minute, about one every 1.6 seconds.
    Step 8. Tune B 3 a pure fourth above F sharp 3, then raise B 3 until you count 51 beats a minute, about one every 1.2 seconds.
    Step 9. Tune G 3 a pure fourth below C 4, then lower G 3 until you count 118.87 beats a minute, about 2 a second.
    Step 10. Tune D 4 a pure fifth above G 3, then lower D 4 until you count 88.93 beats a minute, about 1.5 a second.
    Step 11. Tune A 3 a pure fourth below D 4, then lower A 3 until you count 133.05 beats a minute, about 2.2 a second.
    Step 12. Tune E 4 a pure fifth above A 3, then lower E 4 until you count 99.5 beats a minute, about 1.7 a second.
    All twelve notes are set. Copy them to the rest of the keyboard in pure octaves.
    Here are the twelve pitches, compared with equal temperament.
    F 3 is 174.63 hertz, which is the same.
    F sharp 3 is 185.01 hertz, which is the same.
    G 3 is 195.74 hertz, which is 2.4 cents lower.
    G sharp 3 is 207.67 hertz, which is the same.
    A 3 is 219.1 hertz, which is 7.3 cents lower.
    B flat 3 is 233.1 hertz, which is the same.
    B 3 is 246.96 hertz, which is the same.
    C 4 is 261.65 hertz, which is the same.
    C sharp 4 is 277.21 hertz, which is the same.
    D 4 is 292.87 hertz, which is 4.8 cents lower.
    E flat 4 is 311.16 hertz, which is the same.
    E 4 is 327.82 hertz, which is 9.7 cents lower.
    """)
}
