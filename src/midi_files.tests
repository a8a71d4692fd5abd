// Writes MIDI files for tests.
import ./helpers

// An event's bytes, from its status on.
pub data Event { tick: Int, bytes: List<u8> }

pub fn on(tick: Int, number: Int, channel: Int = 1) -> Event {
  Event { tick, bytes: [u8(0x8f + channel), u8(number), 100] }
}

pub fn off(tick: Int, number: Int, channel: Int = 1) -> Event {
  Event { tick, bytes: [u8(0x7f + channel), u8(number), 64] }
}

pub fn note(number: Int, start: Int, end: Int, channel: Int = 1) -> List<Event> {
  [on(start, number, channel), off(end, number, channel)]
}

pub fn controller(tick: Int, number: u8, channel: Int = 1, value: u8 = 0) -> Event {
  Event { tick, bytes: [u8(0xaf + channel), number, value] }
}

pub fn meta(tick: Int, kind: u8, body: [u8]) -> Event {
  Event { tick, bytes: concat([[0xff, kind], quantity(body.size), body]) }
}

pub fn named(name: [u8]) -> List<Event> { [meta(0, 0x03, name)] }

pub fn signature(tick: Int, beats: u8, halvings: u8) -> Event {
  meta(tick, 0x58, [beats, halvings, 24, 8])
}

pub fn quantity(number: Int) -> List<u8> {
  var bytes: List<u8> = [u8(number % 128)], left = number / 128
  while left > 0 {
    bytes.insert(0, u8(128 + left % 128))
    left /= 128
  }

  bytes
}

pub fn chunk(kind: Str, body: [u8]) -> List<u8> { concat([kind, u32(body.size).be_bytes(), body]) }

// Events at one tick keep their order. A compact track has running status, and velocity 0 for its
// releases.
pub fn track(events: [Event], is_compact: Bool = false, wait_at_end: Int = 0) -> List<u8> {
  var body = List<u8>(), tick = 0, running: u8 = 0
  for event in events.sorted_by(each => each.tick) {
    var bytes = copy event.bytes
    if is_compact and bytes[0] is 0x80..=0x8f { bytes = [bytes[0] + 0x10, bytes[1], 0] }
    body.extend(quantity(event.tick - tick))
    body.extend(if is_compact and bytes[0] == running < 0xf0 { bytes[1..] } else { bytes[..] })
    (tick, running) = (event.tick, bytes[0])
  }

  chunk("MTrk", concat([body, quantity(wait_at_end), [0xff, 0x2f, 0]]))
}

pub fn header(format: Int, track_count: Int, division: Int) -> List<u8> {
  chunk("MThd", [format, track_count, division].flat_map(field => copy u16(field).be_bytes()[..]))
}

pub fn file(tracks: [List<u8>], division: Int = 480, format: Int = 1) -> List<u8> {
  header(format, tracks.size, division) + tracks.flat_map(each => each)
}

// Notes that follow each other.
pub fn run(names: Str, from: Int = 0, length: Int = 480, channel: Int = 1) -> List<Event> {
  var events = List<Event>()
  for at, each in helpers.pitches(names) {
    events.append(note(each.number(), from + at * length, from + (at + 1) * length, channel))
  }

  events
}

// A flute that quotes the scale up a tone, in bars 2 and 3.
pub fn chase(division: Int = 480, name: List<Event> = named("Flute")) -> List<u8> {
  tempo = track([meta(0, 0x51, [7, 0xa1, 0x20])])
  flute = track(name + run("G4 G4 G4 G4 D4 E4 F#4 G4 A4", length: division), is_compact: true)
  file([tempo, flute], division)
}
