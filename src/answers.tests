// Whole answers that the owner has given as right, word for word.

pub const long_decimal_from_a_high_a = """
  This tuning keeps every interval in the piece within your limit of 22 cents from pure.
  They are all pure.
  A typical interval is 0 cents from pure, against 13.7 cents in equal temperament.
  The intervals that sound longest have the most weight.
  The major third from C up to E has 100 percent of the weight, and is pure.
  Your reference is A 4 at 466.2 hertz.
  There are 12 steps, all from F 3 up to E 4, where middle C is C 4.
  Step 1. Tune A 3 exactly 1 octave below your reference, with no beats.
  Step 2. Tune D 4 a pure fourth above A 3, then raise D 4 until you count 63 beats a minute, about 1.1 a second.
  Step 3. Tune G 3 a pure fifth below D 4, then raise G 3 until you count 42 beats a minute, about one every 1.4 seconds.
  Step 4. Tune E 4 a pure fifth above A 3, then lower E 4 until you count 213 beats a minute, about 3.6 a second.
  Step 5. Tune C 4 a pure major third below E 4, with no beats.
  Step 6. Tune F 3 a pure fifth below C 4, then lower F 3 until you count 94 beats a minute, about 1.6 a second.
  Step 7. Tune B flat 3 a pure fourth above F 3, then raise B flat 3 until you count 50 beats a minute, about one every 1.2 seconds.
  Step 8. Tune E flat 4 a pure fourth above B flat 3, then raise E flat 4 until you count 67 beats a minute, about 1.1 a second.
  Step 9. Tune G sharp 3 a pure fifth below E flat 4, then raise G sharp 3 until you count 45 beats a minute, about one every 1.3 seconds.
  Step 10. Tune C sharp 4 a pure fourth above G sharp 3, then raise C sharp 4 until you count 60 beats a minute, about 1 a second.
  Step 11. Tune F sharp 3 a pure fifth below C sharp 4, then raise F sharp 3 until you count 40 beats a minute, about one every 1.5 seconds.
  Step 12. Tune B 3 a pure fourth above F sharp 3, then raise B 3 until you count 53 beats a minute, about one every 1.1 seconds.
  All twelve notes are set. Copy them to the rest of the keyboard in pure octaves.
  Here are the twelve pitches, compared with equal temperament.
  F 3 is 185.01 hertz, which is the same.
  F sharp 3 is 196.01 hertz, which is the same.
  G 3 is 207.67 hertz, which is the same.
  G sharp 3 is 220.02 hertz, which is the same.
  A 3 is 233.1 hertz, which is the same.
  B flat 3 is 246.96 hertz, which is the same.
  B 3 is 261.65 hertz, which is the same.
  C 4 is 278.3 hertz, which is 6.8 cents higher.
  C sharp 4 is 293.69 hertz, which is the same.
  D 4 is 311.15 hertz, which is the same.
  E flat 4 is 329.65 hertz, which is the same.
  E 4 is 347.88 hertz, which is 6.8 cents lower.
  """
