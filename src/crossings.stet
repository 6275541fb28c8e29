// When, within a step, cells pass a level of enthalpy. A step's heat flows are constant, so each
// cell's enthalpy goes in a straight line from its start to its end.

pub data Instant { time: F64, enthalpy: [F64] }
pub data Crossing { time: F64, cell: Size, is_rising: Bool }

// Returns the cells that went above the level or stopped being above it, earliest first.
pub fn crossings(start: Instant, end: Instant, cells: [Size], level: F64) -> List<Crossing> {
  var found = List<Crossing>()
  for cell in cells {
    (before, after) = (start.enthalpy[cell], end.enthalpy[cell])
    if (before > level) == (after > level) { continue }
    share = (level - before) / (after - before)
    time = end.time - (1.0 - share) * (end.time - start.time)
    found.push(Crossing { time, cell, is_rising: after > level })
  }

  found.sort_by(crossing => crossing.time)
  found
}

// Groups sorted crossings that are within `tolerance` of the first in their group. If they were
// taken singly, rounding would break a wall that freezes evenly into many false pockets.
pub fn simultaneous(sorted: [Crossing], tolerance: F64) -> List<List<Crossing>> {
  var groups = List<List<Crossing>>()
  for crossing in sorted {
    if edit groups.last() is some(group) and crossing.time - group[0].time <= tolerance {
      group.push(crossing)
    } else {
      groups.push([crossing])
    }
  }

  groups
}
