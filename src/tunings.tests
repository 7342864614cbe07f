// Whole tunings that the owner has given as right, word for word, each after its score.
import server/scenarios
import ./command { answered, run_tune }

test "a black key is named as the score most often spells it" with scenarios {
  text = "Aflat2 Ab3 C5 200, Eflat4 Fx4 100\nD#4 Bflat4 1, gsharp3 c4 3\n"
  expect run_tune("- --reference C4 --pitch 256", input: text) == answered("""
    This tuning keeps every interval in the piece within your limit of 22 cents from pure.
    They are all pure.
    A typical interval is 0 cents from pure, against 13.7 cents in equal temperament.
    The intervals that sound longest have the most weight.
    The major third from A flat up to C has 80 percent of the weight, and is pure.
    The major third from E flat up to G has 20 percent of the weight, and is pure.
    The fifth from E flat up to B flat has under 1 percent of the weight, and is pure.
    Your reference is C 4 at 256 hertz.
    There are 12 steps, all from F 3 up to E 4, where middle C is C 4.
    Step 1. Tune C 4 in unison with your reference, with no beats.
    Step 2. Tune F 3 a pure fifth below C 4, then raise F 3 until you count 35 beats a minute, about one every 1.7 seconds.
    Step 3. Tune A flat 3 a pure major third below C 4, with no beats.
    Step 4. Tune B flat 3 a pure fourth above F 3, then raise B flat 3 until you count 185 beats a minute, about 3.1 a second.
    Step 5. Tune E flat 4 a pure fourth above B flat 3, with no beats.
    Step 6. Tune G 3 a pure minor third below B flat 3, with no beats.
    Step 7. Tune D 4 a pure fifth above G 3, then raise D 4 until you count 156 beats a minute, about 2.6 a second.
    Step 8. Tune A 3 a pure fourth below D 4, then lower A 3 until you count 59 beats a minute, about 1 a second.
    Step 9. Tune E 4 a pure fifth above A 3, then lower E 4 until you count 44 beats a minute, about one every 1.4 seconds.
    Step 10. Tune B 3 a pure fourth below E 4, then lower B 3 until you count 65 beats a minute, about 1.1 a second.
    Step 11. Tune F sharp 3 a pure fourth below B 3, then lower F sharp 3 until you count 49 beats a minute, about one every 1.2 seconds.
    Step 12. Tune C sharp 4 a pure fifth above F sharp 3, then lower C sharp 4 until you count 37 beats a minute, about one every 1.6 seconds.
    All twelve notes are set. Copy them to the rest of the keyboard in pure octaves.
    Here are the twelve pitches, compared with equal temperament.
    F 3 is 170.86 hertz, which is the same.
    F sharp 3 is 181.02 hertz, which is the same.
    G 3 is 190.7 hertz, which is 9.8 cents lower.
    A flat 3 is 204.8 hertz, which is 13.7 cents higher.
    A 3 is 215.27 hertz, which is the same.
    B flat 3 is 228.84 hertz, which is 5.9 cents higher.
    B 3 is 241.63 hertz, which is the same.
    C 4 is 256 hertz, which is the same.
    C sharp 4 is 271.22 hertz, which is the same.
    D 4 is 287.35 hertz, which is the same.
    E flat 4 is 305.13 hertz, which is 3.9 cents higher.
    E 4 is 322.54 hertz, which is the same.
    """)
}

test "a score with no intervals gets equal temperament, whatever its limits" with scenarios {
  text = "C4 1, E4 1, rest 1, G3 G4 2\n"
  expect run_tune("- --fifths 0 --reference A2 --pitch 110", input: text) == answered("""
    No notes sound together, apart from any octaves, so this is equal temperament.
    Your reference is A 2 at 110 hertz.
    There are 12 steps, all from F 3 up to E 4, where middle C is C 4.
    Step 1. Tune A 3 exactly 1 octave above your reference, with no beats.
    Step 2. Tune E 4 a pure fifth above A 3, then lower E 4 until you count 45 beats a minute, about one every 1.3 seconds.
    Step 3. Tune D 4 a pure fourth above A 3, then raise D 4 until you count 60 beats a minute, about 1 a second.
    Step 4. Tune G 3 a pure fifth below D 4, then raise G 3 until you count 40 beats a minute, about one every 1.5 seconds.
    Step 5. Tune C 4 a pure fourth above G 3, then raise C 4 until you count 53 beats a minute, about one every 1.1 seconds.
    Step 6. Tune F 3 a pure fifth below C 4, then raise F 3 until you count 35 beats a minute, about one every 1.7 seconds.
    Step 7. Tune B flat 3 a pure fourth above F 3, then raise B flat 3 until you count 48 beats a minute, about one every 1.3 seconds.
    Step 8. Tune E flat 4 a pure fourth above B flat 3, then raise E flat 4 until you count 63 beats a minute, about 1.1 a second.
    Step 9. Tune G sharp 3 a pure fifth below E flat 4, then raise G sharp 3 until you count 42 beats a minute, about one every 1.4 seconds.
    Step 10. Tune C sharp 4 a pure fourth above G sharp 3, then raise C sharp 4 until you count 56 beats a minute, about one every 1.1 seconds.
    Step 11. Tune F sharp 3 a pure fifth below C sharp 4, then raise F sharp 3 until you count 38 beats a minute, about one every 1.6 seconds.
    Step 12. Tune B 3 a pure fourth above F sharp 3, then raise B 3 until you count 50 beats a minute, about one every 1.2 seconds.
    All twelve notes are set. Copy them to the rest of the keyboard in pure octaves.
    Here are the twelve pitches, compared with equal temperament.
    F 3 is 174.61 hertz, which is the same.
    F sharp 3 is 185 hertz, which is the same.
    G 3 is 196 hertz, which is the same.
    G sharp 3 is 207.65 hertz, which is the same.
    A 3 is 220 hertz, which is the same.
    B flat 3 is 233.08 hertz, which is the same.
    B 3 is 246.94 hertz, which is the same.
    C 4 is 261.63 hertz, which is the same.
    C sharp 4 is 277.18 hertz, which is the same.
    D 4 is 293.66 hertz, which is the same.
    E flat 4 is 311.13 hertz, which is the same.
    E 4 is 329.63 hertz, which is the same.
    """)
}
