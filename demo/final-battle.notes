title: The Last Stair
Bass: E2 E2 E2 F2 E2 E2 D2 E2 | E2 E2 E2 F2 E2 E2 G2 F2
Bass: E2 E2 E2 F2 E2 E2 D2 E2 | E2 E2 Bb2 A2 G2 F2 E2 E2
Choir @9: B4+E5 | C5+F5 | B4+E5~ | B4+E5
# The theme with a note left out, and then with one bent too.
Trombone @41: B2 | E3 F#3 G3 | F#3 | E3 B2 A2 | B2
Violin @57: F#5 | B5 C#6 D6 | C#6 | B5 F5 E5 | F#5
