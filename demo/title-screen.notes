title: Title Screen
Strings: C3+G3+Eb4~ | C3+G3+Eb4 | Ab2+Eb3+C4 | G2+D3+B3
Horn @4: r G3 | C4 D4 Eb4~ | Eb4 D4 Bb3 | C4 G3 F3 | G3
Trumpet @8: r C5 | F5 G5 Ab5 | G5 Eb5 | F5 C5 Bb4 | C5~ | C5
Timpani: C3 G2 | C3 G2 | C3 C3 C3 | G2 G2 G2 G2
