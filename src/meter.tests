fn meter_of(
  signatures: [(Tick, midi.Beats, midi.Halvings)],
  division: TicksPerQuarter = 480,
) -> Meter {
  Meter.new(division, signatures.map(((tick, beats, halvings)) => Signature {
    tick,
    beats,
    halvings,
  }))
}

fn Meter.bars(self, starts: [Tick]) -> List<Int> { starts.map(start => @first_bar(start)) }

test "bars are in 4/4 from tick 0, and a note that's just early is in the next" {
  expect meter_of([]).bars([0, 1860, 1861, 1920, 3840]) == [1, 1, 2, 2, 3]
}

test "a signature inside a bar begins a new one, and one on a bar line adds none" {
  meter = meter_of([(4560, 4, 2), (0, 3, 2), (2880, 5, 3)])
  expect meter.bars([1440, 2880, 4080, 4500, 4501, 4560, 6480]) == [2, 3, 4, 4, 5, 5, 6]
}

test "of several signatures at one tick, the last wins" {
  expect meter_of([(960, 7, 2), (0, 4, 2), (960, 1, 2)]).bars([960, 1440]) == [2, 3]
}

test "a bar line can fall between two ticks" {
  expect meter_of([(0, 3, 3)], 1).bars([0, 1, 2, 3, 3000]) == [1, 1, 2, 3, 2001]
}

test "a note that ends just after a bar line doesn't sound in that bar, unless it starts there" {
  (start, end, first_bar, last_bar) = each(
    (960, 1979, 1, 1),
    (960, 1980, 1, 2),
    (0, 0, 1, 1),
    (1900, 1910, 2, 2),
    (1920, 1930, 2, 2),
    (0, 1920 * 1_000_000_000, 1, 1_000_000_000),
  )
  expect meter_of([]).sound(start, end) == Sound { first_bar, last_bar }
}
