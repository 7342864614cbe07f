// Whole answers that the owner has given as right, word for word.

pub const chain_of_thirds = """
  This tuning keeps every interval in the piece within your limit of 22 cents from pure.
  The harshest is the minor third from C up to E flat, which is 11.3 cents narrow.
  A typical interval is 11.3 cents from pure, against 15.3 cents in equal temperament.
  The intervals that sound longest have the most weight.
  The minor third from C up to E flat has 10 percent of the weight, and is 11.3 cents narrow.
  The minor third from C sharp up to E has 10 percent of the weight, and is 11.3 cents narrow.
  The minor sixth from D up to B flat has 10 percent of the weight, and is 11.3 cents narrow.
  The minor third from E flat up to F sharp has 10 percent of the weight, and is 11.3 cents narrow.
  The minor sixth from E up to C has 10 percent of the weight, and is 11.3 cents narrow.
  Your reference is A 4 at 415 hertz.
  There are 12 steps, all from F 3 up to E 4, where middle C is C 4.
  Step 1. Tune A 3 exactly 1 octave below your reference, with no beats.
  Step 2. Tune C sharp 4 a pure major third above A 3, then lower C sharp 4 until you count 227 beats a minute, about 3.8 a second.
  Step 3. Tune F sharp 3 a pure fifth below C sharp 4, then raise F sharp 3 until you count 316 beats a minute, about 5.3 a second.
  Step 4. Tune B flat 3 a pure major third above F sharp 3, then lower B flat 3 until you count 189 beats a minute, about 3.2 a second.
  Step 5. Tune E flat 4 a pure major sixth above F sharp 3, then raise E flat 4 until you count 341 beats a minute, about 5.7 a second.
  Step 6. Tune F 3 a pure minor sixth below C sharp 4, then lower F 3 until you count 282 beats a minute, about 4.7 a second.
  Step 7. Tune G sharp 3 a pure minor third above F 3, then lower G sharp 3 until you count 375 beats a minute, about 6.3 a second. That is fast, so count in fours, about 94 groups a minute.
  Step 8. Tune E 4 a pure minor sixth above G sharp 3, then raise E 4 until you count 336 beats a minute, about 5.6 a second.
  Step 9. Tune G 3 a pure major sixth below E 4, then lower G 3 until you count 1 beat a minute, which is almost pure.
  Step 10. Tune C 4 a pure fourth above G 3, then lower C 4 until you count 286 beats a minute, about 4.8 a second.
  Step 11. Tune D 4 a pure major third above B flat 3, then raise D 4 until you count 423 beats a minute, about 7.1 a second. That is fast, so count in fours, about 106 groups a minute.
  Step 12. Tune B 3 a pure minor third above G sharp 3, then lower B 3 until you count 447 beats a minute, about 7.5 a second. That is fast, so count in fours, about 112 groups a minute.
  All twelve notes are set. Copy them to the rest of the keyboard in pure octaves.
  Here are the twelve pitches, compared with equal temperament.
  F 3 is 160.93 hertz, which is 40 cents lower.
  F sharp 3 is 174.04 hertz, which is 4.4 cents lower.
  G 3 is 184.86 hertz, which is the same.
  G sharp 3 is 191.87 hertz, which is 35.6 cents lower.
  A 3 is 207.5 hertz, which is the same.
  B flat 3 is 216.76 hertz, which is 24.4 cents lower.
  B 3 is 228.75 hertz, which is 31.2 cents lower.
  C 4 is 244.89 hertz, which is 13.2 cents lower.
  C sharp 4 is 258.43 hertz, which is 20 cents lower.
  D 4 is 272.72 hertz, which is 26.8 cents lower.
  E flat 4 is 291.96 hertz, which is 8.8 cents lower.
  E 4 is 308.11 hertz, which is 15.6 cents lower.
  """

pub const minor_thirds_from_a_c_fork = """
  This tuning keeps every interval in the piece within your limit of 22 cents from pure.
  They are all pure.
  A typical interval is 0 cents from pure, against 15.6 cents in equal temperament.
  The intervals that sound longest have the most weight.
  The minor third from C up to E flat has 33 percent of the weight, and is pure.
  The minor third from E flat up to F sharp has 33 percent of the weight, and is pure.
  The minor third from A up to C has 33 percent of the weight, and is pure.
  Your reference is C 5 at 523.3 hertz.
  There are 12 steps, all from F 3 up to E 4, where middle C is C 4.
  Step 1. Tune C 4 exactly 1 octave below your reference, with no beats.
  Step 2. Tune F 3 a pure fifth below C 4, then raise F 3 until you count 35 beats a minute, about one every 1.7 seconds.
  Step 3. Tune B flat 3 a pure fourth above F 3, then raise B flat 3 until you count 48 beats a minute, about one every 1.3 seconds.
  Step 4. Tune G 3 a pure fourth below C 4, then lower G 3 until you count 53 beats a minute, about one every 1.1 seconds.
  Step 5. Tune D 4 a pure fifth above G 3, then lower D 4 until you count 40 beats a minute, about one every 1.5 seconds.
  Step 6. Tune A 3 a pure major third above F 3, then lower A 3 until you count 58 beats a minute, about 1 a second.
  Step 7. Tune E flat 4 a pure minor third above C 4, with no beats.
  Step 8. Tune F sharp 3 a pure major sixth below E flat 4, with no beats.
  Step 9. Tune G sharp 3 a pure fifth below E flat 4, then lower G sharp 3 until you count 297 beats a minute, about 5 a second.
  Step 10. Tune C sharp 4 a pure fourth above G sharp 3, then raise C sharp 4 until you count 57 beats a minute, about 1 a second.
  Step 11. Tune E 4 a pure fifth above A 3, then raise E 4 until you count 311 beats a minute, about 5.2 a second.
  Step 12. Tune B 3 a pure fourth below E 4, then lower B 3 until you count 67 beats a minute, about 1.1 a second.
  All twelve notes are set. Copy them to the rest of the keyboard in pure octaves.
  Here are the twelve pitches, compared with equal temperament.
  F 3 is 174.63 hertz, which is the same.
  F sharp 3 is 188.39 hertz, which is 31.3 cents higher.
  G 3 is 196.02 hertz, which is the same.
  G sharp 3 is 207.67 hertz, which is the same.
  A 3 is 218.04 hertz, which is 15.6 cents lower.
  B flat 3 is 233.1 hertz, which is the same.
  B 3 is 246.96 hertz, which is the same.
  C 4 is 261.65 hertz, which is the same.
  C sharp 4 is 277.21 hertz, which is the same.
  D 4 is 293.69 hertz, which is the same.
  E flat 4 is 313.98 hertz, which is 15.6 cents higher.
  E 4 is 329.66 hertz, which is the same.
  """

pub const misspelled_voice = """
  The score has 3 voices.
  This tuning keeps every interval in the piece within your limit of 22 cents from pure.
  They are all pure.
  A typical interval is 0 cents from pure, against 12.1 cents in equal temperament.
  The intervals that sound longest have the most weight.
  The major third from C up to E has 33 percent of the weight, and is pure.
  The fifth from C up to G has 33 percent of the weight, and is pure.
  The minor third from E up to G has 33 percent of the weight, and is pure.
  Your reference is A 4 at 480 hertz.
  There are 12 steps, all from F 3 up to E 4, where middle C is C 4.
  Step 1. Tune A 3 exactly 1 octave below your reference, with no beats.
  Step 2. Tune D 4 a pure fourth above A 3, then raise D 4 until you count 65 beats a minute, about 1.1 a second.
  Step 3. Tune G 3 a pure fifth below D 4, then raise G 3 until you count 174 beats a minute, about 2.9 a second.
  Step 4. Tune C 4 a pure fourth above G 3, with no beats.
  Step 5. Tune F 3 a pure fifth below C 4, then lower F 3 until you count 39 beats a minute, about one every 1.5 seconds.
  Step 6. Tune B flat 3 a pure fourth above F 3, then raise B flat 3 until you count 52 beats a minute, about one every 1.2 seconds.
  Step 7. Tune E flat 4 a pure fourth above B flat 3, then raise E flat 4 until you count 69 beats a minute, about 1.2 a second.
  Step 8. Tune G sharp 3 a pure fifth below E flat 4, then raise G sharp 3 until you count 46 beats a minute, about one every 1.3 seconds.
  Step 9. Tune C sharp 4 a pure fourth above G sharp 3, then raise C sharp 4 until you count 62 beats a minute, about 1 a second.
  Step 10. Tune F sharp 3 a pure fifth below C sharp 4, then raise F sharp 3 until you count 41 beats a minute, about one every 1.5 seconds.
  Step 11. Tune B 3 a pure fourth above F sharp 3, then raise B 3 until you count 54 beats a minute, about one every 1.1 seconds.
  Step 12. Tune E 4 a pure major third above C 4, with no beats.
  All twelve notes are set. Copy them to the rest of the keyboard in pure octaves.
  Here are the twelve pitches, compared with equal temperament.
  F 3 is 190.49 hertz, which is the same.
  F sharp 3 is 201.82 hertz, which is the same.
  G 3 is 214.54 hertz, which is 5.9 cents higher.
  G sharp 3 is 226.53 hertz, which is the same.
  A 3 is 240 hertz, which is the same.
  B flat 3 is 254.27 hertz, which is the same.
  B 3 is 269.39 hertz, which is the same.
  C 4 is 286.06 hertz, which is 3.9 cents higher.
  C sharp 4 is 302.38 hertz, which is the same.
  D 4 is 320.36 hertz, which is the same.
  E flat 4 is 339.41 hertz, which is the same.
  E 4 is 357.57 hertz, which is 9.8 cents lower.
  """

pub const uneven_and_impossible = """
  The score has 2 voices.
  Check your durations, since the voice that begins on line 3 ends before the one on line 1.
  This request is impossible.
  No tuning keeps every interval in the piece within your limit of 5 cents from pure.
  Try a limit of 13.7 cents or more.
  The cause is a circle of 3 intervals that leads back to its first note.
  It begins with the major third from C up to E.
  Then comes the major third from E up to G sharp.
  Then comes the major third from G sharp up to C.
  If they were all pure, the circle would miss by 41.1 cents, which they have to share.
  """
