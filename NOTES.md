# Notes

## Open questions
- **What is a note list?** SPEC.md names no format. It's taken to be a text file for each cue, with
  each instrument's pitches, bar lines, rests and ties. MIDI and MusicXML aren't read.
- **How many is "a few"?** Three, and fewer near the start of the melody. If the allowance simply
  grew with the melody's length, a new note could bring a cue back, and the list wouldn't narrow.
- **What is the "change of key"?** It's taken to be the interval from the tapped melody to the
  passage. Ups and downs have no key, so they show the note that the passage starts on.

## Rules that must always hold
1. Moving my melody, or a cue, to another key never changes its rank.
2. Exact matches always come before approximate ones.
3. Every forgiven note is marked, and a note that isn't marked really fits.
4. A match never jumps between instruments.
5. A tied note is never counted twice.
6. A cue that quotes my melody, with no more slips than are forgiven, is never left out.
7. Tapping one more note never adds a cue to the list.
