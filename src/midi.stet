// Reads the notes, the names and the time signatures in a Standard MIDI File.
import cursor { Cursor }
import unicode
import ./pitch { Playable }

pub table Problem | message: Str {
  not_midi        | "it isn't a MIDI file"
  cut_short       | "it's cut short, so copy or export it again"
  damaged         | "it's damaged, so copy or export it again"
  format_2        | "it's a format 2 MIDI file, so export it as format 0 or 1"
  timed_in_frames | "it's timed in frames, so export it in bars and beats"
}

// It takes megabytes of the longest waits to go beyond this.
pub const max_tick = 1 << 48

// A time from the start of the file.
pub type Tick = Int where 0 <= it <= max_tick

pub type TicksPerQuarter = Int where 1 <= it <= 0x7fff

const drum_channel = 10

// "All sound off" and "all notes off".
const silencing_controllers: [u8; 2] = [120, 123]

// A note as it was played. Channels are counted from 1.
pub data Played { channel: Int, number: Playable, start: Tick, end: Tick }

// The name is empty if the track has none. The notes are in no particular order.
pub data Track { name: Text, notes: List<Played> }

pub type Beats = Int where 1 <= it <= 255

// A beat is a whole note that's halved so many times. None is shorter than a 1024th note.
pub type Halvings = Int where 0 <= it <= 10

pub data Signature { tick: Tick, beats: Beats, halvings: Halvings }

// The tracks and the signatures are in the file's order.
pub data File {
  ticks_per_quarter: TicksPerQuarter,
  tracks: List<Track> = [],
  signatures: List<Signature> = [],
}

pub fn read(bytes: [u8]) -> File {
  if not bytes.starts_with("MThd") { fail Problem.not_midi }
  var input = cursor.new(bytes)
  (_, header) = read_chunk(edit input)
  (some(format), some(track_count), some(division)) =
    (header.be16(0), header.be16(2), header.be16(4)) else fail Problem.damaged

  if format == 2 { fail Problem.format_2 }
  if format > 2 { fail Problem.damaged }
  if division >= 0x8000 { fail Problem.timed_in_frames }

  var file = File { ticks_per_quarter: TicksPerQuarter.of(division) else fail Problem.damaged }
  size = size_without_padding(bytes)
  while input.position() < size {
    (kind, body) = read_chunk(edit input)
    if kind == "MTrk".bytes {
      track = read_track(body, edit file.signatures) catch _ { fail Problem.damaged }
      file.tracks.push(track)
    }
  }

  if file.tracks.size < track_count { fail Problem.cut_short }
  if file.tracks.size > track_count { fail Problem.damaged }
  file
}

// Returns the chunk's kind and its body.
fn read_chunk(edit input: Cursor) -> ([u8], [u8]) {
  { (input.bytes(4), input.bytes(input.be32())) } catch _ { fail Problem.cut_short }
}

fn size_without_padding(bytes: [u8]) -> Size {
  (bytes.find_last_where(byte => byte > ' ') else return 0) + 1
}

fn read_track(body: [u8], edit signatures: List<Signature>) -> Track {
  var input = cursor.new(body), tick: Tick = 0, status: u8? = none
  var name: Text? = none, keyboard = Keyboard {}
  loop {
    decreases input.remaining()

    tick = Tick.of(tick + read_quantity(edit input)) else fail Problem.damaged
    match read_event(edit input, edit status) {
      :strike(key) => keyboard.strike(key, tick)
      :release(key) => keyboard.release(key, tick)
      :silence(channel) => keyboard.silence(channel, tick)
      :name(text) => if name is none { name = decode_name(text) }
      :signature(beats, halvings) => signatures.push(Signature { tick, beats, halvings })
      :end => break
      :other => {}
    }
  }

  if size_without_padding(input.rest) > 0 { fail Problem.damaged }
  Track { name: name else "", notes: keyboard.finish() }
}

data Key { channel: Int, number: Playable }

type Event =
  | strike(Key)
  | release(Key)
  | silence(channel: Int)
  | name([u8])
  | signature(Beats, Halvings)
  | end
  | other

// `running` is the status of the last message for a channel, which the next may leave out.
fn read_event(edit input: Cursor, edit running: u8?) -> Event {
  claim input.remaining() <= old input.remaining()

  has_status = input.rest.first() is some(byte) and byte >= 0x80
  status = if has_status { input.u8() } else { running else fail Problem.damaged }
  match status {
    0x80..=0xef => {
      running = status
      read_message(edit input, status)
    }
    0xf0 | 0xf7 => {
      _ = input.bytes(read_quantity(edit input))
      :other
    }
    0xff => read_meta_event(edit input)
    else => fail Problem.damaged
  }
}

// Drums are passed over like any other event, and so are a sampler's switches, which are below A0.
fn read_message(edit input: Cursor, status: u8) -> Event {
  kind = status >> 4
  values = input.bytes(if kind is 0xc | 0xd { 1 } else { 2 })
  if values.any(value => value >= 0x80) { fail Problem.damaged }

  channel = Int(status & 0xf) + 1
  if kind == 0xb and silencing_controllers.has(values[0]) { return :silence(channel) }

  if kind is not 0x8 | 0x9 or channel == drum_channel { return :other }
  key = Key { channel, number: Playable.of(values[0]) else return :other }
  if kind == 0x9 and values[1] > 0 { :strike(key) } else { :release(key) }
}

fn read_meta_event(edit input: Cursor) -> Event {
  kind = input.u8()
  body = input.bytes(read_quantity(edit input))
  match kind {
    0x03 => :name(body)
    0x2f => :end
    0x58 => {
      [beats, halvings, ..] = body else fail Problem.damaged
      :signature(
        Beats.of(beats) else fail Problem.damaged,
        Halvings.of(halvings) else fail Problem.damaged,
      )
    }
    else => :other
  }
}

// Reads up to four bytes of seven bits each. All but the last have their top bit set.
fn read_quantity(edit input: Cursor) -> Int {
  claim if succeeds {
    input.remaining() < old input.remaining() and 0 <= result < 1 << 28
  }

  claim input.remaining() <= old input.remaining()

  var quantity = 0
  for _ in 0..4 {
    byte = input.u8()
    quantity = quantity * 0x80 + Int(byte & 0x7f)
    if byte < 0x80 { return quantity }
  }

  fail Problem.damaged
}

// Some sequencers pad a name with zeros.
const name_padding = ascii_set(" \0")

fn decode_name(bytes: [u8]) -> Text {
  text: Text = bytes.utf8() else Text.from_latin1(bytes)
  unicode.trim(unicode.trim(text).trim_chars(name_padding))
}

// Pairs each note's start with its end. `sounding` has the starts for each channel and number, with
// the oldest first.
type Keyboard { sounding: Map<Int, Map<Playable, Deque<Tick>>> = Map(), notes: List<Played> = [] }

fn Keyboard.strike(edit self, key: Key, tick: Tick) {
  @sounding.get_or_insert(key.channel, Map()).get_or_insert(key.number, Deque()).push_back(tick)
}

fn Keyboard.release(edit self, key: Key, tick: Tick) {
  edit keys = @sounding.get(key.channel) else return
  edit starts = keys.get(key.number) else return
  start = starts.pop_front() else return
  @notes.push(Played { channel: key.channel, number: key.number, start, end: tick })
}

// Ends the channel's notes, apart from any that start at this very tick.
fn Keyboard.silence(edit self, channel: Int, tick: Tick) {
  edit keys = @sounding.get(channel) else return
  for number, edit starts in keys {
    while starts.first() is some(start) and start < tick {
      decreases starts.size

      @notes.push(Played { channel, number, start, end: tick })
      _ = starts.pop_front()
    }
  }
}

// A note that nothing has ended has no length, so that it can't hide the notes below it.
fn Keyboard.finish(take self) -> List<Played> {
  var notes = take @notes
  for channel, keys in @sounding {
    for number, starts in keys {
      for start in starts { notes.push(Played { channel, number, start, end: start }) }
    }
  }

  notes
}
