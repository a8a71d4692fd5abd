# Reviews

## 2027-01-09, after pins (a0e1c2c)
No bug was found.

### What was tried
All of it was on the built program, in a terminal. "The theme" is `dgab-afgdcd`.
- About 1,400 random keys on 20 random libraries of note lists and MIDI files, against a model
  written for this review. The listed cues, their slips, their order, the stars and the chosen row
  always agreed with it, and each row opened at its own marks, instrument, bar and key.
- Pins with the mouse, with Tab and Esc, on the first and last rows, and while the terminal was too
  small. Pinned rows at 50 to 61 columns, with four slips and bar numbers of up to ten digits.
- Names with control characters, wide letters, emoji and bytes that aren't UTF-8. Broken, looping
  and repeated links, pipes, a UTF-16 file, a file cut short, and one replaced while in use.
- 500 MIDI cues with two million notes, and an ostinato of 200,000. Loading took 0.4 s, pinning them
  all 0.1 s, and 57 taps under 4 s in all. A cue with 79,999 passages opened in 0.1 s.

### For the owner to decide
No rule forbids these, and most are named in README.md or NOTES.md. Each was seen, and could hurt.
1. **A pinned cue can be out of sight.** Twenty cues have `Horn: C4 D4 E4 F4 G4`, and Ash has Eb4 for
   the E4. Pin Ash and type `cdefg`, at 80 by 24. Ash is row 21, and no star is on the screen. The
   ticket wants pins at the top, and SPEC.md wants exact matches first. NOTES.md asks which wins.
2. **In ups and downs, one wrong note can lose a cue.** `Horn: D4 G4 A4 G4 A4 F4 G4 D4 C4 D4` is the
   theme with one wrong note, and has 1 slip by pitch. Tab and `uuudduddu` give "No cue fits" at the
   usual forgiveness, since that note makes two slips in the first six.
3. **One stuck MIDI note hides the rest of its instrument, with no warning.** With a C6 at tick 0
   that's never released, an exact theme in bar 2 isn't listed, even forgiving four slips. It's the
   same if "all notes off" ends the C6, or if it has no length and its release is written first.
4. **Other exact quotes aren't listed either, even forgiving four slips.** The theme was lost:
   - under a held higher note, or as the lower note of chords;
   - with a bass note of the same instrument in each of its rests;
   - on top of chords that are rolled over 70 ticks, or in notes of 40 ticks, at 480 to a quarter;
   - on channel 10, in a track named Oboe;
   - with its last five notes an octave higher, or with three silent bars in its middle.
5. **Some cues are passed over without a word.** In a folder, `UP.NOTES` isn't loaded or reported,
   though `y.MID` is loaded. Nor are the cues behind a link to a folder.
6. **A MIDI cue's bars can be one higher than the score's.** A one-beat pickup makes the first full
   bar 2. A 4/4 signature at tick 1, and not 0, puts a theme from bar 2 in bar 3.
7. **A second quote can be hidden.** Where the theme is played twice, and its last note is also the
   repeat's first, the cue shows "Passage 1 of 1".
8. **A title that begins with `* ` looks pinned,** and sorts near the top too. Pinned, it's `* * Star`.

## 2027-01-09, a second look (16e8edf)
One bug was found. It takes an unusually large file, and it loses no data.

### Bug: a file that's larger than memory stops the program, and no cue loads
- **Input:** A folder has Dawn.notes, with `Horn: C4 D4 E4 F4 G4`, and a film that's larger than the
  machine's memory. With 24 GB, `truncate -s 40G folder/film.mov` will do. Run `tmp/main folder/*`.
- **Right answer:** The screen lists Dawn and says that 1 file wasn't loaded, standard error names
  the film, and the exit code is 1. That's what happens with a film of 1 GB. NOTES.md's rule 11 says
  that no file crashes the program or keeps other cues from loading. README.md leaves running out of
  memory out of the proof, but the rule has no such exception.
- **What it did:** It printed only "stopped: Memory", naming no file, and exited with 102. The screen
  never opened. `tmp/main folder` does the same if the file is film.mid or film.notes.

### What was tried
All of it was on the built program, where the first review hadn't looked.
- About 2,200 passages in 300 random note lists with ties, chords, rests and double bars, by pitches
  and by ups and downs. Each was reached with `n`, and its chart's notes, bars, key and marks were
  checked against the music. None was wrong, out of order or overlapping, but see 16 below.
- 30,000 note lists with random damage, and 20,000 bad files reported through a slow pipe. Nothing
  panicked, and no report was lost.
- 3,000 files as arguments, with only 256 allowed open. `.`, `..`, a hidden folder, one folder inside
  another, and links that stay inside a folder. 301 time signatures at one tick.
- The wheel, End and Page Down among long bar numbers, Ctrl-Z and a resize in an opened match, Caps
  Lock, NO_COLOR and other values of TERM.
- A cue of 65,535 tracks, and one of 100,000 phrases, each opened in under a second. 300 taps on an
  ostinato of 200,000 notes took 35 s in all.

### For the owner to decide
These carry on from the list above. Each was seen, and "the theme" is still `dgab-afgdcd`.

9. **Long names hide the part that tells two cues apart.** At 80 columns, MUS_Ch03_Forest_Battle_Intro
   and MUS_Ch03_Forest_Battle_Loop are both listed as `MUS_Ch03_Forest_B…`. An opened match cuts off
   the end of its file too, so approved/Chase.mid and rejected/Chase.mid in a deep folder look the
   same on both screens.
10. **A sampler's switches can lose a quote.** With the theme in detached notes, and a C1 in the gaps
    before its second and fourth, the cue isn't listed at the usual forgiveness. Nor is it, even
    forgiving four slips, if only the sustain pedal holds its fifth note over four bars. With its
    Bb4 played as a bend of the A4, it has 2 slips.
11. **A MIDI match can pass from a flute to a tuba,** if a program change in the middle of the theme
    switches one channel between them. It's called exact. So are drums on channel 11, if their
    numbers happen to make the theme.
12. **A quote can be shown three bars early.** With `Horn: G2` and then `Horn @4: D4 E4 F4 G4`, `cdefg`
    is listed in bar 1, since the G2 is taken for a wrong first note. And in
    `Horn: D4 G4 A4 Bb4 A4 F4 G4 D4 C4 | r | r | D4 G4 A4 Bb4 A4 F4 G4 D4 C4 D4`, the theme's only
    passage is in bars 1-4. The whole quote in bar 4 is never shown, as in 7.
13. **A line such as `#1 Horn: C4 D4 E4 F4 G4` is a comment.** If the cue has another instrument, it
    loads with no warning, and the horn isn't searched.
14. **A link can take a cue's name.** With Alias.mid linked to Chase.mid beside it, the list has Alias
    and no Chase. And a link to `../folder/sub/Dawn.notes`, in that same folder, is reported as
    "access is denied" with exit code 1, though Dawn was loaded.
15. **Below 56 columns, the three levels of forgiveness look the same.** At 50, each is "Forgi…".
16. **Smaller things.**
    - With `Horn: F4 G4 E4 Eb4 C4 D4`, `fgedd` is marked `●●●+×●`, which shows two slips by the fourth
      note, where README.md allows one. The cue is rightly listed, since `●●●×+●` fits too.
    - Élégie.mid sorts before Fable, and not after Zenith, if its accents are separate characters.
    - A track name in Shift JIS, ホルン, is shown as `?z????`.
    - A pasted melody is ignored, and so is Backspace on a terminal that sends Ctrl-H for it.
