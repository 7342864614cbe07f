# Eight bars in the manner of a sarabande, in D minor. A quarter note is 1, and a line is a bar.
voice right
F4 A4 D5 1, F4 A4 D5 1.5, E5 1/2
E4 A4 C#5 1, E4 A4 2
F4 A4 F5 1, G4 C5 E5 2
A4 C5 F5 1, F#4 A4 D5 2
G4 Bb4 D5 1, G4 Bb4 Eb5 2
F4 A4 D5 1, E4 B4 1, D5 1/3, C#5 1/3, B4 1/3
E4 A4 D5 1, E4 G4 C#5 2
F#4 A4 D5 3

voice left
D3 3
A2 2, rest 1
D3 1, C3 2
F3 1, D3 2
G2 3
A2 1, G#2 2
A2 3
D2 D3 3
