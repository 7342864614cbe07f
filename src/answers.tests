// Whole answers that the owner has given as right, word for word.

pub const misspelled_voice = """
  The score has 3 voices.
  This tuning keeps every interval in the piece within your limit of 22 cents from pure.
  They are all pure.
  A typical interval is 0 cents from pure, against 12.1 cents in equal temperament.
  The intervals that sound longest have the most weight.
  The major third from C up to E has 33 percent of the weight, and is pure.
  The fifth from C up to G has 33 percent of the weight, and is pure.
  The minor third from E up to G has 33 percent of the weight, and is pure.
  Your reference is A 4 at 480 hertz.
  There are 12 steps, all from F 3 up to E 4, where middle C is C 4.
  Step 1. Tune A 3 exactly 1 octave below your reference, with no beats.
  Step 2. Tune D 4 a pure fourth above A 3, then raise D 4 until you count 65 beats a minute, about 1.1 a second.
  Step 3. Tune G 3 a pure fifth below D 4, then raise G 3 until you count 174 beats a minute, about 2.9 a second.
  Step 4. Tune C 4 a pure fourth above G 3, with no beats.
  Step 5. Tune F 3 a pure fifth below C 4, then lower F 3 until you count 39 beats a minute, about one every 1.5 seconds.
  Step 6. Tune B flat 3 a pure fourth above F 3, then raise B flat 3 until you count 52 beats a minute, about one every 1.2 seconds.
  Step 7. Tune E flat 4 a pure fourth above B flat 3, then raise E flat 4 until you count 69 beats a minute, about 1.2 a second.
  Step 8. Tune G sharp 3 a pure fifth below E flat 4, then raise G sharp 3 until you count 46 beats a minute, about one every 1.3 seconds.
  Step 9. Tune C sharp 4 a pure fourth above G sharp 3, then raise C sharp 4 until you count 62 beats a minute, about 1 a second.
  Step 10. Tune F sharp 3 a pure fifth below C sharp 4, then raise F sharp 3 until you count 41 beats a minute, about one every 1.5 seconds.
  Step 11. Tune B 3 a pure fourth above F sharp 3, then raise B 3 until you count 54 beats a minute, about one every 1.1 seconds.
  Step 12. Tune E 4 a pure major third above C 4, with no beats.
  All twelve notes are set. Copy them to the rest of the keyboard in pure octaves.
  Here are the twelve pitches, compared with equal temperament.
  F 3 is 190.49 hertz, which is the same.
  F sharp 3 is 201.82 hertz, which is the same.
  G 3 is 214.54 hertz, which is 5.9 cents higher.
  G sharp 3 is 226.53 hertz, which is the same.
  A 3 is 240 hertz, which is the same.
  B flat 3 is 254.27 hertz, which is the same.
  B 3 is 269.39 hertz, which is the same.
  C 4 is 286.06 hertz, which is 3.9 cents higher.
  C sharp 4 is 302.38 hertz, which is the same.
  D 4 is 320.36 hertz, which is the same.
  E flat 4 is 339.41 hertz, which is the same.
  E 4 is 357.57 hertz, which is 9.8 cents lower.
  """

pub const uneven_and_impossible = """
  The score has 2 voices.
  Check your durations, since the voice named left, on line 3, ends before the voice named right, on line 1.
  It is shorter by 1.
  This request is impossible.
  No tuning keeps every interval in the piece within your limit of 5 cents from pure.
  Try a limit of 13.7 cents or more.
  The cause is a circle of 3 intervals that leads back to its first note.
  It begins with the major third from C up to E.
  Then comes the major third from E up to G sharp.
  Then comes the major third from G sharp up to C.
  If they were all pure, the circle would miss by 41.1 cents, which they have to share.
  """

// Several answers end with these steps, for a pure chord of C major.
pub const steps_for_c_major = """
  Your reference is A 4 at 415 hertz.
  There are 12 steps, all from F 3 up to E 4, where middle C is C 4.
  Step 1. Tune A 3 exactly 1 octave below your reference, with no beats.
  Step 2. Tune D 4 a pure fourth above A 3, then raise D 4 until you count 56 beats a minute, about one every 1.1 seconds.
  Step 3. Tune G 3 a pure fifth below D 4, then raise G 3 until you count 151 beats a minute, about 2.5 a second.
  Step 4. Tune C 4 a pure fourth above G 3, with no beats.
  Step 5. Tune F 3 a pure fifth below C 4, then lower F 3 until you count 34 beats a minute, about one every 1.8 seconds.
  Step 6. Tune B flat 3 a pure fourth above F 3, then raise B flat 3 until you count 45 beats a minute, about one every 1.3 seconds.
  Step 7. Tune E flat 4 a pure fourth above B flat 3, then raise E flat 4 until you count 59 beats a minute, about 1 a second.
  Step 8. Tune G sharp 3 a pure fifth below E flat 4, then raise G sharp 3 until you count 40 beats a minute, about one every 1.5 seconds.
  Step 9. Tune C sharp 4 a pure fourth above G sharp 3, then raise C sharp 4 until you count 53 beats a minute, about one every 1.1 seconds.
  Step 10. Tune F sharp 3 a pure fifth below C sharp 4, then raise F sharp 3 until you count 36 beats a minute, about one every 1.7 seconds.
  Step 11. Tune B 3 a pure fourth above F sharp 3, then raise B 3 until you count 47 beats a minute, about one every 1.3 seconds.
  Step 12. Tune E 4 a pure major third above C 4, with no beats.
  All twelve notes are set. Copy them to the rest of the keyboard in pure octaves.
  Here are the twelve pitches, compared with equal temperament.
  F 3 is 164.69 hertz, which is the same.
  F sharp 3 is 174.49 hertz, which is the same.
  G 3 is 185.49 hertz, which is 5.9 cents higher.
  G sharp 3 is 195.85 hertz, which is the same.
  A 3 is 207.5 hertz, which is the same.
  B flat 3 is 219.84 hertz, which is the same.
  B 3 is 232.91 hertz, which is the same.
  C 4 is 247.32 hertz, which is 3.9 cents higher.
  C sharp 4 is 261.43 hertz, which is the same.
  D 4 is 276.98 hertz, which is the same.
  E flat 4 is 293.45 hertz, which is the same.
  E 4 is 309.15 hertz, which is 9.8 cents lower.
  """

pub const short_left_hand = """
  The score has 2 voices.
  Check your durations, since the voice named left, on line 3, ends before the voice named right, on line 1.
  It is shorter by 1 over 2.
  This tuning keeps every interval in the piece within your limit of 22 cents from pure.
  They are all pure.
  A typical interval is 0 cents from pure, against 11.2 cents in equal temperament.
  The intervals that sound longest have the most weight.
  The major third from C up to E has 67 percent of the weight, and is pure.
  The fifth from C up to G has 33 percent of the weight, and is pure.
  """

pub const short_in_first_capitals = """
  The score has 2 voices.
  Check your durations, since the voice named RH, on line 1, ends before the voice named LH, on line 3.
  It is shorter by 2 over 3.
  This tuning keeps every interval in the piece within your limit of 22 cents from pure.
  They are all pure.
  A typical interval is 0 cents from pure, against 11.9 cents in equal temperament.
  The intervals that sound longest have the most weight.
  The major third from C up to E has 75 percent of the weight, and is pure.
  The fifth from C up to G has 25 percent of the weight, and is pure.
  """

pub const short_with_no_name = """
  The score has 2 voices.
  Check your durations, since the voice with no name, on line 2, ends before the voice named Bass, on line 3.
  It is shorter by 3 over 2.
  This tuning keeps every interval in the piece within your limit of 22 cents from pure.
  They are all pure.
  A typical interval is 0 cents from pure, against 2 cents in equal temperament.
  The intervals that sound longest have the most weight.
  The fifth from D up to A has 100 percent of the weight, and is pure.
  Your reference is A 4 at 415 hertz.
  There are 12 steps, all from F 3 up to E 4, where middle C is C 4.
  Step 1. Tune A 3 exactly 1 octave below your reference, with no beats.
  Step 2. Tune D 4 a pure fourth above A 3, with no beats.
  Step 3. Tune E 4 a pure fifth above A 3, then lower E 4 until you count 42 beats a minute, about one every 1.4 seconds.
  Step 4. Tune B 3 a pure fourth below E 4, then lower B 3 until you count 63 beats a minute, about 1.1 a second.
  Step 5. Tune F sharp 3 a pure fourth below B 3, then lower F sharp 3 until you count 48 beats a minute, about one every 1.3 seconds.
  Step 6. Tune C sharp 4 a pure fifth above F sharp 3, then lower C sharp 4 until you count 35 beats a minute, about one every 1.7 seconds.
  Step 7. Tune G sharp 3 a pure fourth below C sharp 4, then lower G sharp 3 until you count 53 beats a minute, about one every 1.1 seconds.
  Step 8. Tune E flat 4 a pure fifth above G sharp 3, then lower E flat 4 until you count 40 beats a minute, about one every 1.5 seconds.
  Step 9. Tune B flat 3 a pure fourth below E flat 4, then lower B flat 3 until you count 60 beats a minute, about 1 a second.
  Step 10. Tune F 3 a pure fourth below B flat 3, then lower F 3 until you count 44 beats a minute, about one every 1.4 seconds.
  Step 11. Tune C 4 a pure fifth above F 3, then lower C 4 until you count 34 beats a minute, about one every 1.8 seconds.
  Step 12. Tune G 3 a pure fourth below C 4, then lower G 3 until you count 50 beats a minute, about one every 1.2 seconds.
  All twelve notes are set. Copy them to the rest of the keyboard in pure octaves.
  Here are the twelve pitches, compared with equal temperament.
  F 3 is 164.69 hertz, which is the same.
  F sharp 3 is 174.49 hertz, which is the same.
  G 3 is 184.86 hertz, which is the same.
  G sharp 3 is 195.85 hertz, which is the same.
  A 3 is 207.5 hertz, which is the same.
  B flat 3 is 219.84 hertz, which is the same.
  B 3 is 232.91 hertz, which is the same.
  C 4 is 246.76 hertz, which is the same.
  C sharp 4 is 261.43 hertz, which is the same.
  D 4 is 276.67 hertz, which is 2 cents lower.
  E flat 4 is 293.45 hertz, which is the same.
  E 4 is 310.9 hertz, which is the same.
  """

pub const two_short_voices = """
  The score has 4 voices.
  Check your durations, since the voice named Tenor2, on line 2, ends before the voice with no name, on line 1.
  It is shorter by 2.
  Check your durations, since the voice named spare, on line 6, ends before the voice with no name, on line 1.
  It is shorter by 3.
  This tuning keeps every interval in the piece within your limit of 22 cents from pure.
  They are all pure.
  A typical interval is 0 cents from pure, against 12.1 cents in equal temperament.
  The intervals that sound longest have the most weight.
  The major third from C up to E has 33 percent of the weight, and is pure.
  The fifth from C up to G has 33 percent of the weight, and is pure.
  The minor third from E up to G has 33 percent of the weight, and is pure.
  """

pub const short_with_several_limits = """
  The score has 3 voices.
  Check your durations, since the voice named Alto, on line 1, ends before the voice named Soprano, on line 3.
  It is shorter by 5 over 4.
  This request is impossible.
  No tuning keeps every interval in the piece within your limits, and every note within 40 cents of equal temperament.
  Any one of these changes is enough.
  For major thirds and minor sixths, try a limit of 13.7 cents.
  """

pub const even_voices = """
  The score has 2 voices.
  This tuning keeps every interval in the piece within your limit of 22 cents from pure.
  They are all pure.
  A typical interval is 0 cents from pure, against 11.2 cents in equal temperament.
  The intervals that sound longest have the most weight.
  The major third from C up to E has 67 percent of the weight, and is pure.
  The fifth from C up to G has 33 percent of the weight, and is pure.
  """

pub const rounded_and_impossible = """
  The score has 2 voices.
  On line 2, a decimal may be a rounded triplet. Write triplets as fractions, so that they add up exactly.
  This request is impossible.
  No tuning keeps every interval in the piece within your limits, and every note within 40 cents of equal temperament.
  Any one of these changes is enough.
  For major thirds and minor sixths, try a limit of 13.7 cents.
  """

pub const rounded_and_short = """
  The score has 2 voices.
  Check your durations, since the voice named left, on line 5, ends before the voice named right, on line 2.
  It is shorter by 1771 over 3000.
  On line 4, a decimal may be a rounded triplet. Write triplets as fractions, so that they add up exactly.
  This tuning keeps every interval in the piece within your limit of 22 cents from pure.
  They are all pure.
  A typical interval is 0 cents from pure, against 13.3 cents in equal temperament.
  The intervals that sound longest have the most weight.
  The major third from C up to E has 94 percent of the weight, and is pure.
  The fifth from C up to G has 6 percent of the weight, and is pure.
  Your reference is A 4 at 450 hertz.
  There are 12 steps, all from F 3 up to E 4, where middle C is C 4.
  Step 1. Tune A 3 exactly 1 octave below your reference, with no beats.
  Step 2. Tune D 4 a pure fourth above A 3, then raise D 4 until you count 61 beats a minute, about 1 a second.
  Step 3. Tune G 3 a pure fifth below D 4, then raise G 3 until you count 163 beats a minute, about 2.7 a second.
  Step 4. Tune C 4 a pure fourth above G 3, with no beats.
  Step 5. Tune F 3 a pure fifth below C 4, then lower F 3 until you count 36 beats a minute, about one every 1.7 seconds.
  Step 6. Tune B flat 3 a pure fourth above F 3, then raise B flat 3 until you count 48 beats a minute, about one every 1.3 seconds.
  Step 7. Tune E flat 4 a pure fourth above B flat 3, then raise E flat 4 until you count 65 beats a minute, about 1.1 a second.
  Step 8. Tune G sharp 3 a pure fifth below E flat 4, then raise G sharp 3 until you count 43 beats a minute, about one every 1.4 seconds.
  Step 9. Tune C sharp 4 a pure fourth above G sharp 3, then raise C sharp 4 until you count 58 beats a minute, about 1 a second.
  Step 10. Tune F sharp 3 a pure fifth below C sharp 4, then raise F sharp 3 until you count 38 beats a minute, about one every 1.6 seconds.
  Step 11. Tune B 3 a pure fourth above F sharp 3, then raise B 3 until you count 52 beats a minute, about one every 1.2 seconds.
  Step 12. Tune E 4 a pure major third above C 4, with no beats.
  All twelve notes are set. Copy them to the rest of the keyboard in pure octaves.
  Here are the twelve pitches, compared with equal temperament.
  F 3 is 178.58 hertz, which is the same.
  F sharp 3 is 189.2 hertz, which is the same.
  G 3 is 201.13 hertz, which is 5.9 cents higher.
  G sharp 3 is 212.37 hertz, which is the same.
  A 3 is 225 hertz, which is the same.
  B flat 3 is 238.38 hertz, which is the same.
  B 3 is 252.55 hertz, which is the same.
  C 4 is 268.18 hertz, which is 3.9 cents higher.
  C sharp 4 is 283.48 hertz, which is the same.
  D 4 is 300.34 hertz, which is the same.
  E flat 4 is 318.2 hertz, which is the same.
  E 4 is 335.22 hertz, which is 9.8 cents lower.
  """

pub const long_decimal_from_a_high_a = """
  This tuning keeps every interval in the piece within your limit of 22 cents from pure.
  They are all pure.
  A typical interval is 0 cents from pure, against 13.7 cents in equal temperament.
  The intervals that sound longest have the most weight.
  The major third from C up to E has 100 percent of the weight, and is pure.
  Your reference is A 4 at 466.2 hertz.
  There are 12 steps, all from F 3 up to E 4, where middle C is C 4.
  Step 1. Tune A 3 exactly 1 octave below your reference, with no beats.
  Step 2. Tune D 4 a pure fourth above A 3, then raise D 4 until you count 63 beats a minute, about 1.1 a second.
  Step 3. Tune G 3 a pure fifth below D 4, then raise G 3 until you count 42 beats a minute, about one every 1.4 seconds.
  Step 4. Tune E 4 a pure fifth above A 3, then lower E 4 until you count 213 beats a minute, about 3.6 a second.
  Step 5. Tune C 4 a pure major third below E 4, with no beats.
  Step 6. Tune F 3 a pure fifth below C 4, then lower F 3 until you count 94 beats a minute, about 1.6 a second.
  Step 7. Tune B flat 3 a pure fourth above F 3, then raise B flat 3 until you count 50 beats a minute, about one every 1.2 seconds.
  Step 8. Tune E flat 4 a pure fourth above B flat 3, then raise E flat 4 until you count 67 beats a minute, about 1.1 a second.
  Step 9. Tune G sharp 3 a pure fifth below E flat 4, then raise G sharp 3 until you count 45 beats a minute, about one every 1.3 seconds.
  Step 10. Tune C sharp 4 a pure fourth above G sharp 3, then raise C sharp 4 until you count 60 beats a minute, about 1 a second.
  Step 11. Tune F sharp 3 a pure fifth below C sharp 4, then raise F sharp 3 until you count 40 beats a minute, about one every 1.5 seconds.
  Step 12. Tune B 3 a pure fourth above F sharp 3, then raise B 3 until you count 53 beats a minute, about one every 1.1 seconds.
  All twelve notes are set. Copy them to the rest of the keyboard in pure octaves.
  Here are the twelve pitches, compared with equal temperament.
  F 3 is 185.01 hertz, which is the same.
  F sharp 3 is 196.01 hertz, which is the same.
  G 3 is 207.67 hertz, which is the same.
  G sharp 3 is 220.02 hertz, which is the same.
  A 3 is 233.1 hertz, which is the same.
  B flat 3 is 246.96 hertz, which is the same.
  B 3 is 261.65 hertz, which is the same.
  C 4 is 278.3 hertz, which is 6.8 cents higher.
  C sharp 4 is 293.69 hertz, which is the same.
  D 4 is 311.15 hertz, which is the same.
  E flat 4 is 329.65 hertz, which is the same.
  E 4 is 347.88 hertz, which is 6.8 cents lower.
  """
