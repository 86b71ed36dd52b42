# The opening of Mozart's Rondo alla Turca.
tempo 120

# part        start step  notes
melody        0     1/4   B4 A4 G#4 A4  C5 . . . D5 C5 B4 C5  E5 . . . F5 E5 D#5 E5
melody        5     1/4   B5 A5 G#5 A5 B5 A5 G#5 A5  C6 . . . A5 . C6 .
melody        9     1/2   B5 A5 G5 A5  B5 A5 G5 A5  B5 A5 G5 F#5  E5
accompaniment 1     1/2   A3 C4+E4 C4+E4 C4+E4  A3 C4+E4 C4+E4 C4+E4
accompaniment 5     1/2   A3 C4+E4 A3 C4+E4  A3 C4+E4 C4+E4 C4+E4
accompaniment 9     1/2   E3 B3+E4 B3+E4 B3+E4  E3 B3+E4 B3+E4 B3+E4  E3 B3+E4 B2 B3  E3
accompaniment 9.5   1/2   F#5 E5 F#5  G5 F#5 E5 F#5  G5 F#5 E5 D#5

melody        16    1/2   E5 F5  G5 G5
melody        18    1/4   A5 G5 F5 E5  D5 . . . E5 . F5 .  G5 . G5 . A5 G5 F5 E5  D5 . . . C5 . D5 .
melody        25    1/4   E5 . E5 . F5 E5 D5 C5  B4 . . . C5 . D5 .  E5 . E5 . F5 E5 D5 C5  B4
accompaniment 16    1/2   C5 D5  E5 E5 . .  B4 G4 C5 D5  E5 E5 . .  B4 . A4 B4
accompaniment 25    1/2   C5 C5 . .  G#4 E4 A4 B4  C5 C5 . .  G#4
accompaniment 17    1/2   C3 C4 E3 E4  G3 . . .  C3 C4 E3 E4  G3 . . .
accompaniment 25    1/2   A2 A3 C3 C4  E3 . . .  A2 A3 C3 C4  E3

melody        32    1/4   B4 A4 G#4 A4  C5 . . . D5 C5 B4 C5  E5 . . . F5 E5 D#5 E5
melody        37    1/4   B5 A5 G#5 A5 B5 A5 G#5 A5
melody        39    1/2   C6 . A5 B5  C6 B5 A5 G#5  A5 E5 F5 D5  C5 .
melody        46    1/8   B4 C5 B4 C5 B4 . A4 B4  A4
accompaniment 33    1/2   A3 C4+E4 C4+E4 C4+E4  A3 C4+E4 C4+E4 C4+E4  A3 C4+E4 A3 C4+E4
accompaniment 39    1/2   F3 A3+D#4 A3+D#4 A3+D#4  E3 A3+E4 D3 F3+B3  C3 E3+A3 D3 F3+B3
accompaniment 45    1/2   E3+A3 E3+A3 E3+G#3 E3+G#3  A2+A3
