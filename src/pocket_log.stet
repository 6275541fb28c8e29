// The pockets of a run, each measured at the moment that it was cut off.
import ./grid { Extent, Point }
import ./layout { Layout }
import ./pockets { Pool, Tracker }

// A pool of liquid at the moment that it was cut off. `volume` is that of its cells' rings, and
// `liquid_volume` leaves out the part of them that had already frozen.
pub data Pocket {
  time: F64,
  was_fed: Bool,
  center: Point,
  extent: Extent,
  volume: F64,
  liquid_volume: F64,
  cells: List<Size>,
}

// The tracker is kept here, so that no other module can update it and drop the pools.
pub type PocketLog { pub readonly tracker: Tracker, pub readonly pockets: List<Pocket> }

pub fn PocketLog.new(layout: Layout) -> PocketLog {
  feeder = layout.cells_where(cell => layout.roles[cell] is :feeder)
  PocketLog { tracker: Tracker(layout.grid.columns, layout.roles.size, feeder), pockets: [] }
}

pub fn PocketLog.check_paths(
  edit self,
  layout: Layout,
  liquid: [Bool],
  time: F64,
  enthalpy: fn(Size) -> F64,
) {
  grid = layout.grid
  for pool in @tracker.update(liquid) {
    cells = pool.cells
    @pockets.push(Pocket {
      time,
      was_fed: pool.was_fed,
      center: grid.mean_position(cells),
      extent: grid.extent(cells) else panic("a pool has at least one cell"),
      volume: grid.total_volume(cells),
      liquid_volume: cells.sum(
        cell => grid.volume(cell) * layout.metal.liquid_fraction(enthalpy(cell))
      ),
      cells,
    })
  }
}
