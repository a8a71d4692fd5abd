title: The Salt Caves
Marimba: C4 F#4 C5 F#4 | C4 F#4 C5 F#4 | Db4 G4 Db5 G4 | C4 F#4 C5 F#4
Bass Clarinet @3: E3~ | E3 Eb3 | A2 Bb2 | E2~ | E2
