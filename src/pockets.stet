// Decides which liquid is fed, and notices when some is cut off.
import ./grid { cells_where, is_increasing }
import ./paths { has_path, path_begins, paths_meet, reachable }

pub type Tracker {
  pub readonly columns: Size,
  pub readonly feeder: List<Size>,

  // Which cells were liquid, and which were fed, when the paths were last checked.
  pub readonly liquid_at_check: List<Bool>,
  pub readonly fed: List<Bool>,

  // Every pool that `update` has returned, in order.
  pub readonly reported: ProofOnly<List<Pool>>,
}
  claim @columns > 0 and @fed.size == @liquid_at_check.size
  claim every cell in @feeder { cell < @liquid_at_check.size }
  // A cell counts as fed exactly when it has a liquid path to the feeder.
  claim every cell in 0..@liquid_at_check.size {
    @fed[cell] == has_path(@columns, @liquid_at_check, @feeder, cell)
  }

// Connected liquid that has no path to the feeder. If it never had one, `was_fed` is false.
pub data Pool { cells: List<Size>, was_fed: Bool }

// Starts with no liquid, so the first update reports any that's isolated from the beginning.
pub fn Tracker.new(columns: Size, cell_count: Size, take feeder: List<Size>) -> Tracker {
  require columns > 0
  require every cell in feeder { cell < cell_count }

  nothing = List.filled(cell_count, false)
  Tracker { columns, feeder, liquid_at_check: nothing, fed: nothing, reported: proof_only([]) }
}

// Records which cells are liquid now, and returns the pools that this change has cut off.
pub fn Tracker.update(edit self, liquid: [Bool]) -> List<Pool> {
  require liquid.size == @liquid_at_check.size
  claim @liquid_at_check == liquid and @feeder == old @feeder and @columns == old @columns
  claim @reported == old @reported + result

  // Nothing is reported that's solid, or that still has a path.
  claim every pool in result {
    every cell in pool.cells { cell < liquid.size and liquid[cell] and not @fed[cell] }
  }

  // All liquid that has just lost its last path is reported.
  claim every cell in 0..liquid.size {
    if (old @fed)[cell] and liquid[cell] and not @fed[cell] {
      any pool in result { pool.was_fed and pool.cells.has(cell) }
    }
  }

  // So is liquid that appears with no path, unless it's joined to an earlier pocket.
  claim every cell in 0..liquid.size {
    if liquid[cell] and not @fed[cell] { is_accounted_for(old self, liquid, result, cell) }
  }

  // Each pool is one whole body of liquid, and no cell is reported twice.
  claim every pool in result { is_whole_body(@columns, liquid, pool.cells) }
  claim are_apart(result)

  // A pocket isn't reported again: each has liquid that was fed until now, or is all new.
  claim every pool in result { is_news(pool, old @liquid_at_check, old @fed) }

  fed = reachable(@columns, liquid, @feeder)
  pools = new_pools(self, liquid, fed)
  @liquid_at_check = liquid
  @fed = fed
  @reported = proof_only(@reported + pools)
  pools
}

// Whether a cell is in one of the pools, or is joined to liquid that was already trapped.
pub spec fn is_accounted_for(before: Tracker, liquid: [Bool], pools: [Pool], cell: Size) -> Bool {
  (any pool in pools { pool.cells.has(cell) }) or any earlier in 0..before.liquid_at_check.size {
    before.liquid_at_check[earlier]
      and not before.fed[earlier]
      and (earlier == cell or has_path(before.columns, liquid, [cell], earlier))
  }
}

// Whether the cells are those that have a liquid path from one of them, each listed once.
pub spec fn is_whole_body(columns: Int, liquid: [Bool], cells: [Size]) -> Bool {
  is_increasing(cells) and any seed in cells {
    every cell in 0..liquid.size { cells.has(cell) == has_path(columns, liquid, [seed], cell) }
  }
}

pub spec fn are_apart(pools: [Pool]) -> Bool {
  every later in 0..pools.size {
    every earlier in 0..later {
      every cell in pools[later].cells { not pools[earlier].cells.has(cell) }
    }
  }
}

pub spec fn is_news(pool: Pool, was_liquid: [Bool], was_fed: [Bool]) -> Bool {
  if pool.was_fed {
    any cell in pool.cells { cell < was_fed.size and was_fed[cell] }
  } else {
    pool.cells.size > 0
      and every cell in pool.cells { cell < was_liquid.size and not was_liquid[cell] }
  }
}

fn new_pools(before: Tracker, liquid: [Bool], fed: [Bool]) -> List<Pool> {
  require liquid.size == before.liquid_at_check.size and fed.size == liquid.size
  proved require every cell in 0..liquid.size {
    fed[cell] == has_path(before.columns, liquid, before.feeder, cell)
  }

  claim every pool in result { is_whole_body(before.columns, liquid, pool.cells) }
  claim are_apart(result)
  claim every cell in 0..liquid.size {
    if liquid[cell] and not fed[cell] { is_accounted_for(before, liquid, result, cell) }
  }

  claim every pool in result {
    every cell in pool.cells { cell < liquid.size and liquid[cell] and not fed[cell] }
  }

  claim every cell in 0..liquid.size {
    if before.fed[cell] and liquid[cell] and not fed[cell] {
      any pool in result { pool.was_fed and pool.cells.has(cell) }
    }
  }

  claim every pool in result { is_news(pool, before.liquid_at_check, before.fed) }

  trapped = List.filled_by(liquid.size, cell => liquid[cell] and not fed[cell])
  var pools = List<Pool>()
  for seed in 0..liquid.size {
    invariant every cell in 0..seed {
      if before.fed[cell] and trapped[cell] {
        any pool in pools { pool.was_fed and pool.cells.has(cell) }
      }
    }

    invariant every pool in pools { is_news(pool, before.liquid_at_check, before.fed) }
    invariant every pool in pools { is_whole_body(before.columns, liquid, pool.cells) }
    invariant are_apart(pools)

    if not trapped[seed] or before.is_trapped(seed) { continue }
    if pools.any(pool => pool.cells.has(seed)) { continue }

    is_joined = reachable(before.columns, liquid, [seed])
    cells = cells_where(liquid.size, cell => is_joined[cell])

    // The seed has no path to the feeder and is in no pool, so that's true of its whole body.
    proof path_begins(before.columns, liquid, [seed], seed)
    prove is_whole_body(before.columns, liquid, cells)
    prove every cell in cells { trapped[cell] } by {
      paths_meet(before.columns, liquid, before.feeder, seed, cell)
    }

    prove every pool in pools {
      every cell in cells { not pool.cells.has(cell) }
    } by {
      bodies_are_apart(before.columns, liquid, pool.cells, seed)
    }

    was_fed = cells.any(cell => before.fed[cell])

    // Otherwise an old pocket has only melted some of its wall.
    if was_fed or not cells.any(cell => before.liquid_at_check[cell]) {
      pools.push(Pool { cells, was_fed })
    }
  }

  pools
}

pub fn Tracker.is_trapped(self, cell: Size) -> Bool { @liquid_at_check[cell] and not @fed[cell] }

// A seed that's outside a whole body has no path into it.
proof fn bodies_are_apart(columns: Int, liquid: [Bool], body: [Size], seed: Size) {
  require is_whole_body(columns, liquid, body) and seed < liquid.size and not body.has(seed)
  claim every cell in 0..liquid.size {
    if has_path(columns, liquid, [seed], cell) { not body.has(cell) }
  }

  prove every other in body {
    every cell in 0..liquid.size {
      if has_path(columns, liquid, [seed], cell) and has_path(columns, liquid, [other], cell) {
        has_path(columns, liquid, [other], seed)
      }
    }
  } by {
    paths_meet(columns, liquid, [other], seed, cell)
  }
}
