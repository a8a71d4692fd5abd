title: Farewell at the Pier
Piano: F#3 C#4 A4 | D3 A3 F#4 | E3 B3 G#4 | C#3 G#3 E#4
Cello @12: r C#3 | F#3~ F#3 G#3 | A3~ | A3 G#3 E3 | F#3~ | F#3 C#3 B2 | C#3~ | C#3
