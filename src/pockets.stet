// Decides which liquid is fed, and notices when some is cut off.
import ./paths { has_path, reachable }

pub type Tracker {
  pub readonly columns: Size,
  pub readonly feeder: List<Size>,
  pub readonly liquid: List<Bool>,
  pub readonly fed: List<Bool>,
}
  claim @columns > 0 and @fed.size == @liquid.size
  claim every cell in @feeder { cell < @liquid.size }
  // A cell counts as fed exactly when it has a liquid path to the feeder.
  claim every cell in 0..@liquid.size { @fed[cell] == has_path(@columns, @liquid, @feeder, cell) }

// Connected liquid that has no path to the feeder. If it never had one, `was_fed` is false.
pub data Pool { cells: List<Size>, was_fed: Bool }

// Starts with no liquid, so the first update reports any that's isolated from the beginning.
pub fn Tracker.new(columns: Size, cell_count: Size, take feeder: List<Size>) -> Tracker {
  require columns > 0
  require every cell in feeder { cell < cell_count }

  nothing = List.filled(cell_count, false)
  Tracker { columns, feeder, liquid: nothing, fed: nothing }
}

// Records which cells are liquid now, and returns the pools that this change has cut off.
pub fn Tracker.update(edit self, liquid: [Bool]) -> List<Pool> {
  require liquid.size == @liquid.size
  claim @liquid == liquid and @feeder == old @feeder and @columns == old @columns

  // Nothing is reported that's solid, or that still has a path.
  claim every pool in result {
    every cell in pool.cells { cell < liquid.size and liquid[cell] and not @fed[cell] }
  }

  // All liquid that has just lost its last path is reported.
  claim every cell in 0..liquid.size {
    if (old @fed)[cell] and liquid[cell] and not @fed[cell] {
      any pool in result { pool.was_fed and pool.cells.has(cell) }
    }
  }

  // A pocket isn't reported again: each has liquid that was fed until now, or is all new.
  claim every pool in result { is_news(pool, old @liquid, old @fed) }

  fed = reachable(@columns, liquid, @feeder)
  pools = new_pools(self, liquid, fed)
  @liquid = liquid
  @fed = fed
  pools
}

pub spec fn is_news(pool: Pool, was_liquid: [Bool], was_fed: [Bool]) -> Bool {
  if pool.was_fed {
    any cell in pool.cells { cell < was_fed.size and was_fed[cell] }
  } else {
    pool.cells.size > 0
      and every cell in pool.cells { cell < was_liquid.size and not was_liquid[cell] }
  }
}

fn new_pools(before: Tracker, liquid: [Bool], fed: [Bool]) -> List<Pool> {
  require liquid.size == before.liquid.size and fed.size == liquid.size
  claim every pool in result {
    every cell in pool.cells { cell < liquid.size and liquid[cell] and not fed[cell] }
  }

  claim every cell in 0..liquid.size {
    if before.fed[cell] and liquid[cell] and not fed[cell] {
      any pool in result { pool.was_fed and pool.cells.has(cell) }
    }
  }

  claim every pool in result { is_news(pool, before.liquid, before.fed) }

  trapped = List.filled_by(liquid.size, cell => liquid[cell] and not fed[cell])
  var pools = List<Pool>()
  for seed in 0..liquid.size {
    invariant every pool in pools {
      every cell in pool.cells { cell < liquid.size and trapped[cell] }
    }

    invariant every cell in 0..seed {
      if before.fed[cell] and trapped[cell] {
        any pool in pools { pool.was_fed and pool.cells.has(cell) }
      }
    }

    invariant every pool in pools { is_news(pool, before.liquid, before.fed) }

    if not trapped[seed] or before.is_trapped(seed) { continue }
    if pools.any(pool => pool.cells.has(seed)) { continue }

    cells = marked_cells(reachable(before.columns, trapped, [seed]))
    was_fed = cells.any(cell => before.fed[cell])

    // Otherwise an old pocket has only melted some of its wall.
    if was_fed or not cells.any(cell => before.liquid[cell]) { pools.push(Pool { cells, was_fed }) }
  }

  pools
}

pub fn Tracker.is_trapped(self, cell: Size) -> Bool { @liquid[cell] and not @fed[cell] }

pub fn marked_cells(marks: [Bool]) -> List<Size> {
  claim every cell in result { cell < marks.size and marks[cell] }
  claim every cell in 0..marks.size {
    if marks[cell] { result.has(cell) }
  }

  var cells = List<Size>()
  for cell, is_marked in marks {
    if is_marked { cells.push(cell) }
  }

  cells
}
