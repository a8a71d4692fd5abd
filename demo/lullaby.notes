title: A Mother's Lullaby
Celesta: E5 C5 A4 | E5 C5 A4 | F5 D5 A4 | E5 B4 E5
# The theme, with a passing note.
Celesta: A5 B5 C6 | B5 G5 | A5 F5 E5 D5 | E5
Cello: A2 | A2 | D3 | E3 | A2 | G2 | F2 | E2
