import ./apps
import ./key_codes { backspace, escape }
import ./screens { screen_after }

test "letters are notes, and other keys change the last one" {
  expect screen_after("cg'f#b-,A").contains("C4 G4 F#4 Bb3 A3 ")
}

test "+ sharpens, as # does" {
  expect screen_after("cf+", state: apps.dawn()).contains("│ C4 F#4 _ │")
}

test "Backspace takes a note back, and Escape starts again" {
  expect screen_after("cde{backspace}f").contains("C4 D4 F4 ")
  expect screen_after("cde{escape}") == screen_after("")
}

test "keys that change the last note do nothing before the first" {
  expect screen_after("#-',{backspace}") == screen_after("")
}

test "a note goes no further than a double sharp, or the highest octave" {
  expect screen_after("c###{"'".repeat(7)}").contains("C##9 _")
}

test "the newest note of a long melody is in view" {
  expect screen_after("c".repeat(40) + "e").contains("C4 E4 _")
}

test "after Tab, u, d and s tap ups and downs" {
  expect screen_after("\tuSdca{backspace}d").contains("* ↑ = ↓ _")
  expect screen_after("\tuuudduddu").contains("│ Vow exact ●●●●●●●●●● Horn 17 starts on G3 │")
}

test "ups and downs start from the pitches, and switching back loses neither" {
  expect screen_after("ceed\t").contains("* ↑ = ↓ _")
  expect screen_after("ceed\tu\t").contains("C4 E4 E4 D4 _")
  expect screen_after("ceed\tu\t\t").contains("* ↑ = ↓ ↑ _")
  expect screen_after("ceed\tu{escape}") == screen_after("\t")
}

test "Tab starts from the pitches as they are now, and not as they were at an earlier Tab" {
  expect screen_after("ceg\t\tfe\t").contains("* ↑ ↑ ↓ ↓ _")
  expect screen_after("ceg\t\t{backspace.repeat(3)}gfedc\t").contains("* ↓ ↓ ↓ ↓ _")
}
