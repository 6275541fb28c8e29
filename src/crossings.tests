const span = Span {
  start: Instant { time: 10.0, enthalpy: [3.0, -1.0, 1.0, 5.0, 0.0] },
  end: Instant { time: 14.0, enthalpy: [-1.0, 3.0, 0.0, 1.0, -2.0] },
}

test "crossings come in order of time, and a cell at the level isn't above it" {
  expect span.crossings([0, 1, 2, 3, 4], 0.0) == [
    Crossing { time: 11.0, cell: 1, is_rising: true },
    Crossing { time: 13.0, cell: 0, is_rising: false },
    Crossing { time: 14.0, cell: 2, is_rising: false },
  ]
}
