// Why the search reaches every cell that has a path, and no other.
part of paths

// Whether `cells` has all of the marked cells and no others.
spec fn lists(cells: [Size], marks: [Bool]) -> Bool {
  (every cell in cells { cell < marks.size and marks[cell] })
    and (every cell in 0..marks.size {
      if marks[cell] {
        any other in cells { other == cell }
      }
    })
}

spec fn is_sound(columns: Int, open: [Bool], starts: [Size], reached: [Bool]) -> Bool {
  every cell in 0..reached.size {
    if reached[cell] { has_path(columns, open, starts, cell) }
  }
}

spec fn has_spread(columns: Int, open: [Bool], reached: [Bool], cell: Int) -> Bool {
  reached.size == open.size and every other in 0..open.size {
    if open[other] and touches(columns, cell, other) { reached[other] }
  }
}

pub proof fn path_begins(columns: Int, open: [Bool], starts: [Size], start: Size) {
  require starts.has(start) and start < open.size
  claim if open[start] { has_path(columns, open, starts, start) }

  prove if open[start] { is_path(columns, open, starts, Route { cells: [start] }) }
}

proof fn path_extends(columns: Int, open: [Bool], starts: [Size], cell: Int, next: Int) {
  require has_path(columns, open, starts, cell)
  claim if 0 <= next < open.size and open[next] and touches(columns, cell, next) {
    has_path(columns, open, starts, next)
  }

  if 0 <= next < open.size and open[next] and touches(columns, cell, next) {
    prove every route: Route {
      if is_path(columns, open, starts, route) and route.cells[route.cells.size - 1] == cell {
        has_path(columns, open, starts, next)
      }
    } by {
      prove is_path(columns, open, starts, Route { cells: route.cells + [next] })
    }
  }
}

proof fn no_path_escapes(columns: Int, open: [Bool], starts: [Size], reached: [Bool]) {
  require reached.size == open.size
  require every cell in starts {
    cell < open.size and (if open[cell] { reached[cell] })
  }

  require every cell in 0..open.size {
    if reached[cell] { has_spread(columns, open, reached, cell) }
  }

  claim every cell in 0..open.size {
    if has_path(columns, open, starts, cell) { reached[cell] }
  }

  // A path begins at a reached cell, and each one has spread to the next.
  prove every route: Route {
    if is_path(columns, open, starts, route) { reached[route.cells[route.cells.size - 1]] }
  } by {
    prove every at in 0..route.cells.size { reached[route.cells[at]] }
  }
}

// A path can be walked backward, so whatever reaches its end also reaches its seed.
pub proof fn paths_meet(columns: Int, open: [Bool], starts: [Size], seed: Size, cell: Int) {
  claim if has_path(columns, open, [seed], cell) and has_path(columns, open, starts, cell) {
    has_path(columns, open, starts, seed)
  }

  prove every route: Route {
    if is_path(columns, open, [seed], route)
        and has_path(columns, open, starts, route.cells[route.cells.size - 1]) {
      has_path(columns, open, starts, seed)
    }
  } by {
    walk_back(columns, open, starts, seed, route, route.cells.size - 1)
  }
}

proof fn walk_back(columns: Int, open: [Bool], starts: [Size], seed: Size, route: Route, at: Int) {
  require is_path(columns, open, [seed], route) and 0 <= at < route.cells.size
  require has_path(columns, open, starts, route.cells[at])
  claim has_path(columns, open, starts, seed)
  decreases at

  if at > 0 {
    path_extends(columns, open, starts, route.cells[at], route.cells[at - 1])
    walk_back(columns, open, starts, seed, route, at - 1)
  }
}
