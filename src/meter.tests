fn meter_of(
  signatures: [(Tick, midi.Beats, midi.Halvings)],
  division: TicksPerQuarter = 480,
) -> Meter {
  Meter.new(division, signatures.map(((tick, beats, halvings)) => Signature {
    tick,
    beats,
    halvings,
  }))
}

fn Meter.bars(self, starts: [Tick]) -> List<Int> { starts.map(start => @first_bar(start)) }

test "bars are in 4/4 from tick 0, and a note that's just early is in the next" {
  expect meter_of([]).bars([0, 1860, 1861, 1920, 3840]) == [1, 1, 2, 2, 3]
}

test "a signature inside a bar begins a new one, and one on a bar line adds none" {
  meter = meter_of([(4560, 4, 2), (0, 3, 2), (2880, 5, 3)])
  expect meter.bars([1440, 2880, 4080, 4500, 4501, 4560, 6480]) == [2, 3, 4, 4, 5, 5, 6]
}

test "of several signatures at one tick, the last wins" {
  expect meter_of([(960, 7, 2), (0, 4, 2), (960, 1, 2)]).bars([960, 1440]) == [2, 3]
}

test "of several signatures that come to one line, the latest wins, and then the last in the file" {
  expect meter_of([(59, 3, 2), (0, 7, 2), (30, 1, 2)]).bars([480, 1440, 2880]) == [1, 2, 3]
  expect meter_of([(9, 3, 2), (9, 1, 2), (1, 7, 2)]).bars([0, 480, 960]) == [1, 2, 3]
}

test "a signature that loses its line leaves no bars behind, however short they'd be" {
  expect meter_of([(50, 1, 7), (each(50, 55, 59), 4, 2)]).bars([0, 1860, 1861]) == [1, 1, 2]
}

test "a late signature can come to the line that another began, but doesn't move that line on" {
  expect meter_of([(960, 4, 2), (1019, 1, 2)]).bars([960, 1440]) == [2, 3]
  expect meter_of([(1, 4, 2), (59, 4, 2), (60, 4, 2)]).bars([0, 480]) == [1, 2]
}

test "a signature that's on a bar line stays there, even after a very short bar" {
  expect meter_of([(0, 1, 6), (30, 4, 2)]).bars([480, 1890, 1891]) == [2, 2, 3]
}

test "a bar line can fall between two ticks" {
  expect meter_of([(0, 3, 3)], 1).bars([0, 1, 2, 3, 3000]) == [1, 1, 2, 3, 2001]
}

test "a note that ends just after a bar line doesn't sound in that bar, unless it starts there" {
  (start, end, first_bar, last_bar) = each(
    (960, 1979, 1, 1),
    (960, 1980, 1, 2),
    (0, 0, 1, 1),
    (1900, 1910, 2, 2),
    (1920, 1930, 2, 2),
    (0, 1920 * 1_000_000_000, 1, 1_000_000_000),
  )
  expect meter_of([]).sound(start, end) == Sound { first_bar, last_bar }
}
