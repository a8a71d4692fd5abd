title: Market Day
Fiddle: D5 F#5 A5 F#5 | G5 E5 C#5 A4 | D5 F#5 A5 D6 | C#6 A5 A5
Fiddle: B5 G5 A5 F#5 | G5 E5 F#5 D5 | E5 A4 B4 C#5 | D5 D5
Bassoon: D3 A2 | E3 A2 | D3 F#3 | A3 A2 | G2 D3 | E3 D3 | A2 A2 | D3 D2
