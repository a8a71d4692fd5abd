title: Game Over
Music Box: A5 | D6 E6 F6 | E6 Eb6 | D6 C#6 | r | D5
