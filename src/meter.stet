// Counts the bars of a MIDI file.
import ./midi { Signature, Tick, TicksPerQuarter }
import ./part { Sound }

// A bar line can fall between two ticks, so time is counted here in steps. Any beat is a whole
// number of them, and so is a 32nd note.
const steps_per_tick = 256

// The latest step at which a note or a signature can be.
const max_step = midi.max_tick * steps_per_tick

// A note's bar is looked up as much as a 32nd note after its start, which is well short of this. No
// bar is shorter than a step, so this bounds bar numbers too, and shows that neither overflows.
const step_limit = 2 * max_step

// A run of bars with one signature, which the file has at `written_at`. If that's a little late,
// the stretch starts earlier, on a bar line. All but `first_bar` are in steps.
data Stretch { start: Int, written_at: Int, first_bar: Int, bar_length: Int }

// The stretches are in order, and of several that start together, all but the last are empty.
pub type Meter { pub readonly ticks_per_quarter: TicksPerQuarter, stretches: List<Stretch> }
  claim are_joined(@stretches)
  claim leave_no_sliver(@stretches, @ticks_per_quarter)

// Bar 1 begins at tick 0. Each later stretch has the number that follows the last bar, whole or
// not, of the one before.
spec fn are_joined(stretches: [Stretch]) -> Bool {
  stretches.size > 0
    and stretches[0].start == 0
    and stretches[0].first_bar == 1
    and (every each in stretches {
      each.bar_length > 0 and 1 <= each.first_bar <= each.start + 1 <= max_step + 1
    })
    and (every at in 1..stretches.size { follows(stretches[at - 1], stretches[at]) })
    and every later in 0..stretches.size {
      every earlier in 0..later {
        stretches[earlier].start <= stretches[later].start
          and stretches[earlier].first_bar <= stretches[later].first_bar
      }
    }
}

spec fn follows(before: Stretch, next: Stretch) -> Bool {
  bars = next.first_bar - before.first_bar
  (bars - 1) * before.bar_length < next.start - before.start <= bars * before.bar_length
}

// A bar that a signature cuts short is still at least a 32nd note long.
spec fn leave_no_sliver(stretches: [Stretch], ticks_per_quarter: Int) -> Bool {
  every at in 1..stretches.size {
    can_end_at(stretches[at - 1], stretches[at].start, ticks_per_quarter)
  }
}

spec fn can_end_at(stretch: Stretch, step: Int, ticks_per_quarter: Int) -> Bool {
  if stretch.bar_length <= 0 { return false }
  into_bar = (step - stretch.start) % stretch.bar_length
  into_bar == 0 or 8 * into_bar >= ticks_per_quarter * steps_per_tick
}

pub fn Meter.new(ticks_per_quarter: TicksPerQuarter, signatures: [Signature]) -> Meter {
  whole_note = 4 * ticks_per_quarter * steps_per_tick
  var stretches: List<Stretch> = [
    Stretch { start: 0, written_at: 0, first_bar: 1, bar_length: whole_note },
  ]
  in_order = signatures.sorted_by(each => each.tick)
  for at, signature in in_order {
    invariant are_joined(stretches)
    invariant at == in_order.size
      or stretches[stretches.size - 1].start <= in_order[at].tick * steps_per_tick

    before = stretches[stretches.size - 1]
    written_at = signature.tick * steps_per_tick
    start = before.end_for(written_at, ticks_per_quarter)
    stretches.push(Stretch {
      start,
      written_at,
      first_bar: before.first_bar + (start - before.start).ceil_div(before.bar_length),
      bar_length: signature.beats * (whole_note >> signature.halvings),
    })
  }

  Meter { ticks_per_quarter, stretches }
}

// Returns where this stretch ends, if the next signature is written at `step`. That's the bar line
// before it, if it's less than a 32nd note late.
fn Stretch.end_for(self, step: Int, ticks_per_quarter: TicksPerQuarter) -> Int {
  proved require 0 <= @start <= step and @bar_length > 0
  claim @start <= result <= step
  claim can_end_at(self, result, ticks_per_quarter)

  line = step - (step - @start) % @bar_length
  leeway = thirty_second(ticks_per_quarter)

  // Of two signatures that are late for one line, the later wins, however short the first's bars
  // are. Say that a 32nd note is 60 ticks, and there's a 1/128 at tick 50 and a 4/4 at tick 55. The
  // 1/128 is moved back to tick 0, which puts lines at 15, 30 and 45, before it was even written.
  // The 4/4 passes over those, and takes effect from 0:
  //
  //     tick  0    15   30   45  50     55
  //           |    |    |    |   1/128  4/4
  if line <= @written_at and step - @start < leeway { return @start }

  if step - line < leeway { line } else { step }
}

// A note that starts less than a 32nd note before a bar line starts on it.
pub fn Meter.first_bar(self, start: Tick) -> Int {
  claim 1 <= result <= step_limit

  @bar_at(start * steps_per_tick + thirty_second(@ticks_per_quarter) - 1)
}

// A note that ends less than a 32nd note after a bar line ends on it, but it always sounds in the
// bar where it starts.
pub fn Meter.sound(self, start: Tick, end: Tick) -> Sound {
  claim result.first_bar == @first_bar(start) and result.first_bar <= result.last_bar <= step_limit

  first_bar = @first_bar(start)
  last_step = end * steps_per_tick - thirty_second(@ticks_per_quarter)
  Sound {
    first_bar,
    last_bar: if last_step < 0 { first_bar } else { max(first_bar, @bar_at(last_step)) },
  }
}

pub fn is_under_thirty_second(ticks: Int, ticks_per_quarter: TicksPerQuarter) -> Bool {
  proved require -midi.max_tick <= ticks <= midi.max_tick

  ticks * steps_per_tick < thirty_second(ticks_per_quarter)
}

// Returns a 32nd note's length in steps. The spec functions here and in performance.stet have their
// own `8 *`, so that a slip in this one can't change them too.
fn thirty_second(ticks_per_quarter: TicksPerQuarter) -> Int {
  ticks_per_quarter * steps_per_tick / 8
}

pub proof fn Meter.bars_never_go_back(self, earlier: Tick, later: Tick) {
  require earlier <= later
  claim @first_bar(earlier) <= @first_bar(later)
}

fn Meter.bar_at(self, step: Int) -> Int {
  proved require 0 <= step < step_limit
  claim 1 <= result <= step + 1

  stretch = @stretches[@stretches.partition_point(each => each.start <= step) - 1]
  stretch.first_bar + (step - stretch.start) / stretch.bar_length
}
