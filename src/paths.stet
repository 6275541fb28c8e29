// Which cells can be reached from which, going through faces.
part paths_lemmas

// Whether two cells share a face. Cells that meet only at a corner don't.
pub spec fn touches(columns: Int, a: Int, b: Int) -> Bool {
  columns > 0
    and (b == a + columns
      or a == b + columns
      or (b == a + 1 and b % columns != 0)
      or (a == b + 1 and a % columns != 0))
}

pub spec data Route { cells: List<Int> }

// Whether a route begins at one of the starts, and goes from face to face through open cells.
pub spec fn is_path(columns: Int, open: [Bool], starts: [Size], route: Route) -> Bool {
  route.cells.size > 0
    and (any start in starts { start == route.cells[0] })
    and (every cell in route.cells { 0 <= cell < open.size and open[cell] })
    and (every at in 1..route.cells.size { touches(columns, route.cells[at - 1], route.cells[at]) })
}

pub spec fn has_path(columns: Int, open: [Bool], starts: [Size], cell: Int) -> Bool {
  any route: Route {
    is_path(columns, open, starts, route) and route.cells[route.cells.size - 1] == cell
  }
}

// Marks the cells that have a path from one of the starts, by a breadth-first search.
pub fn reachable(columns: Size, open: [Bool], starts: [Size]) -> List<Bool> {
  require columns > 0
  require every start in starts { start < open.size }
  claim result.size == open.size
  claim every cell in 0..open.size { result[cell] == has_path(columns, open, starts, cell) }

  var reached = List.filled(open.size, false), queue = List<Size>()
  for start in starts {
    invariant reached.size == open.size

    proof path_begins(columns, open, starts, start)
    visit(start, open, edit reached, edit queue)
  }

  var done: Size = 0
  while done < queue.size {
    invariant is_sound(columns, open, starts, reached)
    invariant lists(queue, reached)

    invariant every at in 0..done { has_spread(columns, open, reached, queue[at]) }

    // A path to this cell goes on to each of its four neighbors.
    cell = queue[done]
    proof path_extends(columns, open, starts, cell, cell - 1)
    proof path_extends(columns, open, starts, cell, cell + 1)
    proof path_extends(columns, open, starts, cell, cell - columns)
    proof path_extends(columns, open, starts, cell, cell + columns)
    spread(columns, cell, open, edit reached, edit queue)
    done += 1
  }

  // Every reached cell has spread to its neighbors, so no path leads to a cell that was missed.
  proof no_path_escapes(columns, open, starts, reached)
  reached
}

fn spread(
  columns: Size,
  cell: Size,
  open: [Bool],
  edit reached: List<Bool>,
  edit queue: List<Size>,
) {
  require columns > 0 and cell < open.size and reached.size == open.size
  claim reached.size == open.size
  claim every other in 0..open.size {
    reached[other] == ((old reached)[other] or (open[other] and touches(columns, cell, other)))
  }

  claim (old queue).is_prefix_of(queue)
  claim every added in queue[(old queue).size..] {
    added < open.size and open[added] and touches(columns, cell, added)
  }

  claim if lists(old queue, old reached) { lists(queue, reached) }

  if cell % columns != 0 { visit(cell - 1, open, edit reached, edit queue) }
  if (cell + 1) % columns != 0 and cell + 1 < open.size {
    visit(cell + 1, open, edit reached, edit queue)
  }

  if cell >= columns { visit(cell - columns, open, edit reached, edit queue) }
  if cell + columns < open.size { visit(cell + columns, open, edit reached, edit queue) }
}

fn visit(cell: Size, open: [Bool], edit reached: List<Bool>, edit queue: List<Size>) {
  claim if lists(old queue, old reached) { lists(queue, reached) }

  if open[cell] and not reached[cell] {
    reached[cell] = true
    queue.push(cell)
  }
}

// Whether the cells all have a path from one and the same cell.
pub spec fn is_joined(columns: Int, open: [Bool], cells: [Size]) -> Bool {
  any seed in 0..open.size {
    every cell in cells { has_path(columns, open, [seed], cell) }
  }
}

// Divides the open cells into bodies that are joined by faces. Each lists its cells in order.
pub fn bodies(columns: Size, open: [Bool]) -> List<List<Size>> {
  require columns > 0
  claim every body in result { is_joined(columns, open, body) }

  // One search serves for all of them, so that many small bodies cost no more than a large one.
  var reached = List.filled(open.size, false), found = List<List<Size>>()
  for seed in 0..open.size {
    if reached[seed] or not open[seed] { continue }
    var body = List<Size>(), done: Size = 0
    proof path_begins(columns, open, [seed], seed)
    visit(seed, open, edit reached, edit body)
    while done < body.size {
      invariant every cell in body { cell < open.size and has_path(columns, open, [seed], cell) }

      // Each cell that's added touches one that has a path from the seed.
      next = body[done]
      prove every cell in 0..open.size {
        if open[cell] and touches(columns, next, cell) { has_path(columns, open, [seed], cell) }
      } by {
        path_extends(columns, open, [seed], next, cell)
      }

      spread(columns, next, open, edit reached, edit body)
      done += 1
    }

    body.sort_by_int(cell => cell)
    found.push(body)
  }

  found
}
