// When, within a step, cells pass a level of enthalpy. A step's heat flows are constant, so each
// cell's enthalpy goes in a straight line from its start to its end.

pub data Instant { time: F64, enthalpy: List<F64> }
pub data Span { start: Instant, end: Instant }
pub data Crossing { time: F64, cell: Size, is_rising: Bool }

// Returns the cells that went above the level or stopped being above it, earliest first.
pub fn Span.crossings(self, cells: [Size], level: F64) -> List<Crossing> {
  claim every crossing in result {
    cells.has(crossing.cell)
      and @passes(crossing.cell, level)
      and crossing.is_rising == (@end.enthalpy[crossing.cell] > level)
  }

  claim every cell in cells {
    if @passes(cell, level) {
      any crossing in result { crossing.cell == cell }
    }
  }

  var found = List<Crossing>()
  for cell in cells {
    (before, after) = (@start.enthalpy[cell], @end.enthalpy[cell])
    if (before > level) == (after > level) { continue }
    share = (level - before) / (after - before)
    time = @end.time - (1.0 - share) * (@end.time - @start.time)
    found.push(Crossing { time, cell, is_rising: after > level })
  }

  found.sort_by(crossing => crossing.time)
  found
}

pub spec fn Span.passes(self, cell: Size, level: F64) -> Bool {
  cell < @start.enthalpy.size
    and cell < @end.enthalpy.size
    and (@start.enthalpy[cell] > level) != (@end.enthalpy[cell] > level)
}

pub fn Span.enthalpy_at(self, time: F64, cell: Size) -> F64 {
  share = (time - @start.time) / (@end.time - @start.time)
  @start.enthalpy[cell] + share * (@end.enthalpy[cell] - @start.enthalpy[cell])
}
