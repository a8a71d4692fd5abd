title: Mira's Theme
# The heroine's theme is the flute's first ten notes.
Flute @0: D4 | G4 A4 Bb4 | A4~ A4 F4 | G4 D4 C4 | D4 r D4
Flute: G4 A4 Bb4 | C5~ C5 D5 | Eb5 D5 A4 | G4
Harp: G2 D3 Bb3 | F2 C3 A3 | Eb2 Bb2 G3 | D2 A2 F#3
Harp: G2 D3 Bb3 | A2 F3 C4 | C3 G3 F#3 | G2+D3+G3
