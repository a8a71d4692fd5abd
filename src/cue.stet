// A piece of music, whatever format it was read from. The search and the screens see only this.
//
// To add a format, write a reader that returns a Cue, as note_list.stet and midi_cue.stet do. For
// each instrument, it gives `Part.new` the melody and the bars in which anything sounds. Then
// add the format's endings to file_names.stet, and have loading.stet read and parse it.
import ./part { Part }

// `file` is the path that an opened match shows, and there's a part for each instrument.
pub data Cue { title: Text, file: Text, parts: List<Part> }
