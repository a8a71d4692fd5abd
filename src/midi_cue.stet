// Makes a cue of a MIDI file. README.md gives the rules.
import unicode
import ./cue { Cue }
import ./meter { Meter }
import ./midi
import ./part { Part }
import ./performance

// In each track, each channel with notes is an instrument.
pub fn parse(bytes: [u8], title: Str, file: Str) -> Cue {
  claim never panics
  claim terminates

  music = midi.read(bytes)
  bars = Meter.new(music.ticks_per_quarter, music.signatures)
  var parts = List<Part>(), name_counts = Map<Text, Int>()
  for index, track in music.tracks {
    invariant every _, count in name_counts { count <= parts.size }

    track_name = if track.name.is_empty() { "Track {index + 1}" } else { track.name }
    channels = track.notes.group_by(note => note.channel)
    for channel in channels.keys().sorted() {
      invariant every _, count in name_counts { count <= parts.size }

      name = if channels.size > 1 { "{track_name} ch {channel}" } else { track_name }
      edit count = name_counts.get_or_insert(unicode.name_key(name), 0)
      count += 1
      instrument = if count > 1 { "{name} ({count})" } else { name }
      parts.push(performance.part_of(instrument, channels[channel], bars))
    }
  }

  // As in a note list, a bar's number has to be short enough for the smallest screen to show whole.
  if parts.any(played => played.notes.any(note => note.bar > u32.max_value())) {
    fail midi.Problem.damaged
  }

  Cue { title, file, parts }
}
