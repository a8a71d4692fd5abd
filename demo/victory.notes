title: Victory Fanfare
Trumpet: G4 G4 G4 C5 | E5 C5 E5 G5~ | G5 r
# The theme in the major.
Trumpet: r G4 | C5 D5 E5 | D5 Bb4 | C5 G4 F4 | G4 C5
Tuba: C2 G1 | C2 G1 | C2 r | r | C2 | Bb1 | F1 | G1 C2
