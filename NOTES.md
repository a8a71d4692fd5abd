# Notes

## Open questions
None.

## Rules that must always hold
1. Moving my melody, or a cue, to another key never changes its rank.
2. Exact matches always come before approximate ones, whatever is pinned.
3. Whenever a match is on the screen, each of its slips is marked, and a note that isn't marked
   really fits.
4. A match never jumps between instruments, and so never between MIDI tracks or channels.
5. A tied or held note is never counted twice.
6. A quote that lies within one phrase, with no more slips than are forgiven, is never left out.
7. Tapping one more note never adds a cue to the list.
8. No passage reaches across three silent bars, even with a wrong note or an ornament.
9. Every bar number on either screen is the one that a musician would count in the note list,
   or from the MIDI file's time signatures.
10. The same music gives the same matches, marks and bars, whatever its MIDI file's ticks per quarter
    note, and whatever the order of the notes that start at one tick.
11. No one file, however large or damaged, crashes or hangs the program, or keeps other cues from
    loading. Waiting for a pipe that I named isn't a hang.
12. Pinning never changes which cues are listed, or any cue's slips, marks, instrument, bar or key.
13. A pin stays on the very cue that I put it on, and a row always opens its own cue.
14. In a folder, every link, note list and MIDI file that isn't hidden is either loaded or reported.

## Other rules
These are the ones that neither SPEC.md nor README.md gives.

**Tapping**
- Ups and downs count as changed, so that Tab keeps them, once one has been tapped or taken back and
  while any are left. Esc clears both melodies.
- Pasted text taps nothing, and Ctrl-H isn't Backspace.

**Matching**
- Every slip counts the same, and each note of an ornament is a slip of its own.
- Pitches are compared with their octaves, so one note in another octave is a wrong note. Spelling
  doesn't matter: F#4 is Gb4, in a tie too.
- An up, a down or a same is measured from the last note that fitted, over any ornaments. After a
  wrong or missing tap, it's measured from the cue's note just before.
- A cue's passages are shown with the fewest slips first. Where two overlap, a wrong note at either
  end counts as one of a passage's notes.

**The list**
- Changing the melody or the forgiveness chooses the top row, even if a pin has put it above a better
  match.
- Only the digits 0 to 9 make a number in a title, and "Cue 02" comes just before "Cue 2".
- The list names a change of key without its whole octaves.
- The title below the list has no star. Its row is there before the first tap too, and is blank
  while no cue fits. A title that itself begins with `* ` looks pinned in the list.

**An opened match**
- The dim notes that the chart draws around a passage may be from the phrases on either side.
- A match that's wider than the screen opens scrolled toward its last slip. The marks of any slips
  that are out of view are beside "◀ 4 more" or "4 more ▶".

**When there's little room**
- A row that's too narrow for all of its marks cuts its longest stretches of `●` short with `…`. If
  that isn't enough, it shows just the slips.
- A bar number and a pin's star are never cut short. A long bar number widens the chart's columns,
  and in the list it takes room from the title and the instrument sooner than from the slips. A star
  takes its room from the title alone, even if none of the title is then left.
- Where the level of forgiveness doesn't fit beside the legend, it's "Forgiving none", "Forgiving a
  few" or "Forgiving four", and then just "None", "A few" or "Four".
- An opened match names its key's octaves only if there's room, and cuts an instrument's name short
  sooner than the bars or the key. Its path has only the room that the passage's number and slips
  leave, which may be none.
- While the terminal is too small, q and Ctrl-C quit, but the mouse and Ctrl-Z do nothing.

**Loading**
- A file is one cue, however many names or links lead to it. A copy is another cue. A link that has
  several names is one link, too.
- A file with a mistake is reported once. One that can't be read, or a note list that isn't UTF-8, is
  reported once for each way that its name is spelled.
- A link in a folder is reported unless that very link is named, as `Shared` or `Shared/`. Naming its
  target, or a path through it such as `Shared/Dusk.notes`, isn't enough.
- If no cue is left, the screen doesn't open, and the last line is "no cue was loaded".
- In a note list, a tie that leads nowhere is a mistake, and so is `@` beyond bar 4,294,967,295. Any
  line that begins with `#` is a comment, even `#1 Horn: C4`.
- In an instrument's name, ß is the same as SS, and an accented letter is the same however it's
  encoded. But "Flöte" and "Flote" are two instruments.

**MIDI**
- If a chord's top note is doubled by one that's just as long, the earlier is the melody. A melody
  note's bar is counted from its own start, and not from its chord's.
- A release counts even if "all notes off" has ended the note that it was meant for, so it can end a
  later note of that pitch. A controller's value doesn't matter, and 124 to 127 end no notes.
- Any note of no length is still a note. It's under a higher one only if that ends after it starts.
- If several bar lines are less than a 32nd note away, a note starts on the last and ends on the first.
  A signature takes effect from the last that isn't after it. But the lines that a late signature
  puts before its own tick don't keep another from coming to the same line as it did.
- Zero bytes around a track's name are trimmed like spaces. " (2)" is added after the channel, and
  even if another track is really named "Horn (2)".
- Flaws that lose no music aren't damage: running status that carries on over a text or system event,
  several tracks in format 0, and padding after a track's end marker or the last chunk. Padding is
  spaces and control characters, such as zeros.
- More tracks than the header counts, a track with no end marker or with events after it, and a time
  signature with no beats are damage.
