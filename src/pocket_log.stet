// The pockets of a run, each measured at the moment that it was cut off.
import ./crossings { Crossing, Span }
import ./grid { Extent, Point }
import ./layout { Layout }
import ./pockets { Pool, Tracker }

// A pool of liquid at the moment that it was cut off. `volume` is that of its cells' rings, and
// `liquid_volume` leaves out the part of them that had already frozen.
pub data Pocket {
  time: F64,
  was_fed: Bool,
  center: Point,
  extent: Extent,
  volume: F64,
  liquid_volume: F64,
  cells: List<Size>,
}

// Cells that pass the cutoff within `pocket_time` of the first are taken to do so with the last,
// even if a step ends between them. Taken singly, rounding would break a wall that freezes evenly
// into many false pockets. `span` is the step that the last one passed in.
pub data Group { first_time: F64, last_time: F64, span: Frozen<Span> }

// The tracker is kept here, so that no other module can update it and drop the pools.
pub type PocketLog {
  pub readonly tracker: Tracker,
  pub readonly pockets: List<Pocket>,

  // The tracker's `liquid_at_check` lags this, as it doesn't hear of a group until no more can
  // join it.
  pub readonly liquid_now: List<Bool>,
  pub readonly open_group: Group?,
  pocket_time: F64,
}
  // The run has one pocket for each pool that the tracker has found, and no other.
  claim @pockets.size == @tracker.reported.size
    and every at in 0..@pockets.size { is_pocket_of(@pockets[at], @tracker.reported[at]) }
  // Unless a group is open, the paths have been checked for the cells that are liquid now.
  claim @liquid_now.size == @tracker.liquid_at_check.size
  claim if @open_group is none { @tracker.liquid_at_check == @liquid_now }

pub spec fn is_pocket_of(pocket: Pocket, pool: Pool) -> Bool {
  pocket.cells == pool.cells and pocket.was_fed == pool.was_fed
}

// Whether the earlier pockets are all still there, as they were.
pub spec fn keeps_pockets(earlier: PocketLog, later: PocketLog) -> Bool {
  earlier.pockets.size <= later.pockets.size
    and every at in 0..earlier.pockets.size { identical(later.pockets[at], earlier.pockets[at]) }
}

// Whether a cell is still fed, or is in one of the pockets from `first` on.
pub spec fn is_fed_or_reported(log: PocketLog, first: Int, cell: Int) -> Bool {
  (0 <= cell < log.tracker.fed.size and log.tracker.fed[cell])
    or any at in max(first, 0)..log.pockets.size {
      any each in log.pockets[at].cells { each == cell }
    }
}

// Reports any liquid that's isolated from the beginning.
pub fn PocketLog.new(layout: Layout, take liquid: List<Bool>, pocket_time: F64) -> PocketLog {
  claim result.liquid_now == liquid and result.open_group is none
  claim result.tracker.columns == layout.grid.columns
  claim every cell in 0..layout.roles.size {
    result.tracker.feeder.has(cell) == (layout.roles[cell] is :feeder)
  }

  // All liquid that starts with no path is in a pocket.
  claim every cell in 0..liquid.size {
    if liquid[cell] { is_fed_or_reported(result, 0, cell) }
  }

  feeder = layout.cells_where(cell => layout.roles[cell] is :feeder)
  var tracker = Tracker(layout.grid.columns, liquid.size, feeder)
  pools = tracker.update(liquid)
  pockets = pools.map(pool => measure(layout, pool, 0.0, cell => layout.start_enthalpy[cell]))
  PocketLog { tracker, pockets, liquid_now: liquid, open_group: none, pocket_time }
}

// Notes the cells that passed the cutoff in one step, earliest first. Paths are checked for each
// group, since a pocket may form and freeze within the step. After each check, `on_check` is
// shown the log as it stands at that group's moment.
pub fn PocketLog.note_step(
  edit self,
  layout: Layout,
  span: Frozen<Span>,
  crossings: [Crossing],
  on_check: fn(PocketLog, Group),
) {
  claim keeps_pockets(old self, self)
  claim @liquid_now.size == (old @liquid_now).size
  claim @tracker.feeder == old @tracker.feeder and @tracker.columns == old @tracker.columns

  // No group stays open for longer than the tolerance.
  claim not @is_group_over(span.end.time)

  // A cell changes as its crossing says, and no other cell changes.
  claim every cell in 0..@liquid_now.size {
    if any crossing in crossings { crossing.cell == cell } {
      any crossing in crossings {
        crossing.cell == cell and crossing.is_rising == @liquid_now[cell]
      }
    } else {
      @liquid_now[cell] == (old @liquid_now)[cell]
    }
  }

  // Fed liquid that stays liquid is still fed, or is in a new pocket.
  claim every cell in 0..@liquid_now.size {
    if (old @tracker.fed)[cell]
        and (old @liquid_now)[cell]
        and (every crossing in crossings { crossing.cell != cell }) {
      is_fed_or_reported(self, (old @pockets).size, cell)
    }
  }

  for crossing in crossings {
    @close_group_if_over(layout, crossing.time, on_check)
    first_time = @open_group?.first_time else crossing.time
    @open_group = Group { first_time, last_time: crossing.time, span }
    @liquid_now[crossing.cell] = crossing.is_rising
  }

  @close_group_if_over(layout, span.end.time, on_check)
}

fn PocketLog.close_group_if_over(
  edit self,
  layout: Layout,
  time: F64,
  on_check: fn(PocketLog, Group),
) {
  if @is_group_over(time) and @close_group(layout) is some(group) { on_check(self, group) }
}

fn PocketLog.is_group_over(self, time: F64) -> Bool {
  @open_group is some(group) and time - group.first_time > @pocket_time
}

// Checks the paths, and adds a pocket for each pool that the open group has cut off. Returns that
// group, or none if there wasn't one.
pub fn PocketLog.close_group(edit self, layout: Layout) -> Group? {
  claim @open_group is none and @liquid_now == old @liquid_now
  claim @tracker.feeder == old @tracker.feeder and @tracker.columns == old @tracker.columns
  claim keeps_pockets(old self, self)
  claim every cell in 0..@liquid_now.size {
    if (old @tracker.fed)[cell] and @liquid_now[cell] {
      is_fed_or_reported(self, (old @pockets).size, cell)
    }
  }

  // A new pocket has the group's time, and the volume of its own cells' rings.
  claim every pocket in @pockets[(old @pockets).size..] {
    old @open_group is some(group)
      and identical(pocket.time, group.last_time)
      and identical(pocket.volume, layout.grid.total_volume(pocket.cells))
  }

  group = try @open_group.take()
  time = group.last_time
  pools = @tracker.update(@liquid_now)
  @pockets.append(
    pools.map(pool => measure(layout, pool, time, cell => group.span.enthalpy_at(time, cell)))
  )

  group
}

fn measure(layout: Layout, pool: Pool, time: F64, enthalpy: fn(Size) -> F64) -> Pocket {
  (grid, cells) = (layout.grid, pool.cells)
  Pocket {
    time,
    was_fed: pool.was_fed,
    center: grid.mean_position(cells),
    extent: grid.extent(cells) else panic("a pool has at least one cell"),
    volume: grid.total_volume(cells),
    liquid_volume: cells.sum(
      cell => grid.volume(cell) * layout.metal.liquid_fraction(enthalpy(cell))
    ),
    cells,
  }
}
