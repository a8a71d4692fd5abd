title: Campfire Stories
# The guitar starts the theme and the whistle finishes it, so neither quotes it.
Guitar: A2 E3 A3 E3 | A2 E3 A3 E3 | A3 D4 E4 F4 | E4 r
Whistle @4: r C4 | D4 A3 G3 | A3
