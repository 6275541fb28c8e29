// The pockets of a run, each measured at the moment that it was cut off.
import ./crossings { Crossing, Span }
import ./grid { Extent, Point }
import ./layout { Layout }
import ./pockets { Pool, Tracker }

// A pool of liquid at the moment that it was cut off. `volume` is that of its cells' rings, and
// `liquid_volume` leaves out the part of them that had already frozen.
pub data Pocket {
  time: F64,
  was_fed: Bool,
  center: Point,
  extent: Extent,
  volume: F64,
  liquid_volume: F64,
  cells: List<Size>,
}

// Cells that pass the cutoff within `pocket_time` of the first are taken to do so with the last,
// even if a step ends between them. Taken singly, rounding would break a wall that freezes evenly
// into many false pockets. `span` is the step that the last one passed in.
pub data Group { first_time: F64, last_time: F64, span: Frozen<Span> }

// The tracker is kept here, so that no other module can update it and drop the pools.
pub type PocketLog {
  pub readonly tracker: Tracker,
  pub readonly pockets: List<Pocket>,

  // Which cells are liquid now. The tracker doesn't hear of a group until no more can join it.
  pub readonly liquid: List<Bool>,
  pub readonly open_group: Group?,
  pocket_time: F64,
}

// Reports any liquid that's isolated from the beginning.
pub fn PocketLog.new(layout: Layout, take liquid: List<Bool>, pocket_time: F64) -> PocketLog {
  feeder = layout.cells_where(cell => layout.roles[cell] is :feeder)
  var tracker = Tracker(layout.grid.columns, liquid.size, feeder)
  pools = tracker.update(liquid)
  pockets = pools.map(pool => measure(layout, pool, 0.0, cell => layout.start_enthalpy[cell]))
  PocketLog { tracker, pockets, liquid, open_group: none, pocket_time }
}

// Notes the cells that passed the cutoff in one step, earliest first. Paths are checked for each
// group, since a pocket may form and freeze within the step.
pub fn PocketLog.note_step(edit self, layout: Layout, span: Frozen<Span>, crossings: [Crossing]) {
  for crossing in crossings {
    if @is_group_over(crossing.time) { @close_group(layout) }
    first_time = @open_group?.first_time else crossing.time
    @open_group = Group { first_time, last_time: crossing.time, span }
    @liquid[crossing.cell] = crossing.is_rising
  }

  if @is_group_over(span.end.time) { @close_group(layout) }
}

fn PocketLog.is_group_over(self, time: F64) -> Bool {
  @open_group is some(group) and time - group.first_time > @pocket_time
}

// Checks the paths, and adds a pocket for each pool that the open group has cut off.
pub fn PocketLog.close_group(edit self, layout: Layout) {
  group = @open_group.take() else return
  time = group.last_time
  for pool in @tracker.update(@liquid) {
    @pockets.push(measure(layout, pool, time, cell => group.span.enthalpy_at(time, cell)))
  }
}

fn measure(layout: Layout, pool: Pool, time: F64, enthalpy: fn(Size) -> F64) -> Pocket {
  (grid, cells) = (layout.grid, pool.cells)
  Pocket {
    time,
    was_fed: pool.was_fed,
    center: grid.mean_position(cells),
    extent: grid.extent(cells) else panic("a pool has at least one cell"),
    volume: grid.total_volume(cells),
    liquid_volume: cells.sum(
      cell => grid.volume(cell) * layout.metal.liquid_fraction(enthalpy(cell))
    ),
    cells,
  }
}
