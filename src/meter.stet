// Counts the bars of a MIDI file.
import ./midi { Signature, Tick, TicksPerQuarter }
import ./part { Sound }

// A bar line can fall between two ticks, so time is counted here in steps. Any beat is a whole
// number of them, and so is a 32nd note.
const steps_per_tick = 256

// A run of bars with one signature. Its start and its bars' length are in steps.
data Stretch { start: Int, first_bar: Int, bar_length: Int }

// The stretches are in order, and of several that start together, all but the last are empty.
pub type Meter { pub readonly ticks_per_quarter: TicksPerQuarter, stretches: List<Stretch> }
  claim are_joined(@stretches)
  claim leave_no_sliver(@stretches, @ticks_per_quarter)

// Bar 1 begins at tick 0. Each later stretch has the number that follows the last bar, whole or
// not, of the one before.
spec fn are_joined(stretches: [Stretch]) -> Bool {
  stretches.size > 0
    and stretches[0].start == 0
    and stretches[0].first_bar == 1
    and (every each in stretches {
      each.bar_length > 0 and 1 <= each.first_bar <= each.start + 1 <= (1 << 56) + 1
    })
    and (every at in 1..stretches.size { follows(stretches[at - 1], stretches[at]) })
    and every later in 0..stretches.size {
      every earlier in 0..later {
        stretches[earlier].start <= stretches[later].start
          and stretches[earlier].first_bar <= stretches[later].first_bar
      }
    }
}

spec fn follows(before: Stretch, next: Stretch) -> Bool {
  bars = next.first_bar - before.first_bar
  (bars - 1) * before.bar_length < next.start - before.start <= bars * before.bar_length
}

// A bar that a signature cuts short is still at least a 32nd note long.
spec fn leave_no_sliver(stretches: [Stretch], ticks_per_quarter: Int) -> Bool {
  every at in 1..stretches.size {
    can_end_at(stretches[at - 1], stretches[at].start, ticks_per_quarter)
  }
}

spec fn can_end_at(stretch: Stretch, step: Int, ticks_per_quarter: Int) -> Bool {
  if stretch.bar_length <= 0 { return false }
  into_bar = (step - stretch.start) % stretch.bar_length
  into_bar == 0 or 8 * into_bar >= ticks_per_quarter * steps_per_tick
}

pub fn Meter.new(ticks_per_quarter: TicksPerQuarter, signatures: [Signature]) -> Meter {
  whole_note = 4 * ticks_per_quarter * steps_per_tick
  var stretches: List<Stretch> = [Stretch { start: 0, first_bar: 1, bar_length: whole_note }]
  in_order = signatures.sorted_by(each => each.tick)
  for at, signature in in_order {
    invariant are_joined(stretches)
    invariant at == in_order.size
      or stretches[stretches.size - 1].start <= in_order[at].tick * steps_per_tick

    before = stretches[stretches.size - 1]
    previous = if at == 0 { 0 } else { in_order[at - 1].tick }
    start = before.end_for(signature.tick, previous, ticks_per_quarter)
    stretches.push(Stretch {
      start,
      first_bar: before.first_bar + (start - before.start).ceil_div(before.bar_length),
      bar_length: signature.beats * (whole_note >> signature.halvings),
    })
  }

  Meter { ticks_per_quarter, stretches }
}

// Returns the step from which a signature at `tick` takes over. That's a bar line, if it's less
// than a 32nd note after one. `previous` is the tick of the signature that began this stretch.
fn Stretch.end_for(self, tick: Tick, previous: Tick, ticks_per_quarter: TicksPerQuarter) -> Int {
  proved require 0 <= @start <= tick * steps_per_tick and @bar_length > 0
  claim @start <= result <= tick * steps_per_tick
  claim can_end_at(self, result, ticks_per_quarter)

  step = tick * steps_per_tick
  line = step - (step - @start) % @bar_length
  leeway = thirty_second(ticks_per_quarter)

  // A late signature with tiny bars puts lines before its own tick. Those mustn't keep the next
  // signature from coming to the same line as it did, and winning.
  if line <= previous * steps_per_tick and step - @start < leeway { return @start }
  if step - line < leeway { line } else { step }
}

// A note that starts less than a 32nd note before a bar line starts on it.
pub fn Meter.first_bar(self, start: Tick) -> Int {
  claim 1 <= result <= 1 << 57

  @bar_at(start * steps_per_tick + thirty_second(@ticks_per_quarter) - 1)
}

// A note that ends less than a 32nd note after a bar line ends on it, but it always sounds in the
// bar where it starts.
pub fn Meter.sound(self, start: Tick, end: Tick) -> Sound {
  claim result.first_bar == @first_bar(start) and result.first_bar <= result.last_bar <= 1 << 57

  first_bar = @first_bar(start)
  last_step = end * steps_per_tick - thirty_second(@ticks_per_quarter)
  Sound {
    first_bar,
    last_bar: if last_step < 0 { first_bar } else { max(first_bar, @bar_at(last_step)) },
  }
}

fn thirty_second(ticks_per_quarter: TicksPerQuarter) -> Int {
  ticks_per_quarter * steps_per_tick / 8
}

pub proof fn Meter.bars_never_go_back(self, earlier: Tick, later: Tick) {
  require earlier <= later
  claim @first_bar(earlier) <= @first_bar(later)
}

fn Meter.bar_at(self, step: Int) -> Int {
  proved require 0 <= step < 1 << 57
  claim 1 <= result <= step + 1

  stretch = @stretches[@stretches.partition_point(each => each.start <= step) - 1]
  stretch.first_bar + (step - stretch.start) / stretch.bar_length
}
