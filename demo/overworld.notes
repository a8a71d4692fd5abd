title: Open Road
Oboe @0: C5 | F5 G5 A5 | C6 A5 | Bb5 A5 G5 | F5 C5 | D5 E5 F5 | A5 G5 | F5
Viola: A3 C4 A3 C4 | A3 C4 F4 C4 | Bb3 D4 Bb3 E4 | A3 C4 A3 C4 | Bb3 D4 | C4 Bb3 | A3
