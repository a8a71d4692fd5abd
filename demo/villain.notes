title: The Regent
# The theme upside down, which isn't a quote.
Organ: D4 | A3 G3 F#3 | G3 B3 | A3 D4 E4 | D4
Contrabass: D2~ | D2~ | D2 Eb2 | D2 Ab1 | D2
