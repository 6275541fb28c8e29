// Where the solid front is, and where it ends up.
import ./grid { Extent, Face, Point }
import ./layout { Role }
import ./simulation { Simulation }

// The volumes and the extent are those of the cells that count as liquid. `points` has the middle
// of each face between such a cell and solid metal.
pub data Front {
  time: F64,
  solid_fraction: F64,
  fed_volume: F64,
  trapped_volume: F64,
  liquid_extent: Extent?,
  points: List<Point>,
}

pub fn Front.new(run: Simulation) -> Front {
  grid = run.layout.grid
  liquid = run.metal_cells.filter(cell => run.log.tracker.liquid_at_check[cell])
  solid_volume = run.metal_cells.sum(cell => {
    grid.volume(cell) * (1.0 - run.layout.metal.liquid_fraction(run.stepper.heat.enthalpy[cell]))
  })

  Front {
    time: run.time(),
    solid_fraction: solid_volume / grid.total_volume(run.metal_cells),
    fed_volume: grid.total_volume(liquid.filter(cell => run.log.tracker.fed[cell])),
    trapped_volume: grid.total_volume(liquid.filter(cell => run.log.tracker.is_trapped(cell))),
    liquid_extent: grid.extent(liquid),
    points: liquid.flat_map(cell => Face.all.filter_map(face => front_point(run, cell, face))),
  }
}

fn front_point(run: Simulation, liquid_cell: Size, face: Face) -> Point? {
  grid = run.layout.grid
  other = try grid.neighbor(liquid_cell, face)
  if run.log.tracker.liquid_at_check[other] or not run.layout.roles[other].is_metal { return none }
  (near, far) = (grid.center(liquid_cell), grid.center(other))
  Point { r: (near.r + far.r) / 2.0, z: (near.z + far.z) / 2.0 }
}

pub data HotSpot { time: F64, place: Point }

// The last cell of the casting or the feeder to freeze. It's none until they all have.
pub fn last_to_freeze(run: Simulation, role: Role) -> HotSpot? {
  // It names a cell of that part, and none froze later.
  claim if result is some(spot) {
    any cell in run.metal_cells {
      run.layout.roles[cell] == role and is_spot_of(run, cell, spot)
    }
  }

  claim every cell in run.metal_cells {
    if run.layout.roles[cell] == role and result is some(spot) {
      run.frozen_at[cell] is some(time) and not (time > spot.time)
    }
  }

  claim if result is none {
    (any cell in run.metal_cells {
      run.layout.roles[cell] == role and run.frozen_at[cell] is none
    }) or every cell in run.metal_cells { run.layout.roles[cell] != role }
  }

  var last: HotSpot? = none
  cells = run.metal_cells.filter(each => run.layout.roles[each] == role)
  for done, cell in cells {
    invariant (last is none) == (done == 0)
    invariant if last is some(spot) {
      (any at in 0..done { is_spot_of(run, cells[at], spot) }) and every at in 0..done {
        run.frozen_at[cells[at]] is some(time) and not (time > spot.time)
      }
    }

    time = try run.frozen_at[cell]
    if last is some(spot) and not (time > spot.time) { continue }
    last = HotSpot { time, place: run.layout.grid.center(cell) }
  }

  last
}

pub spec fn is_spot_of(run: Simulation, cell: Size, spot: HotSpot) -> Bool {
  run.frozen_at.get(cell) is some(some(time))
    and identical(spot.time, time)
    and identical(spot.place, run.layout.grid.center(cell))
}
