// Follows a run's steps and its checks of the paths, to find the cavities that shrinkage leaves. It
// only reads them, so it can't change the heat or the pockets.
import ./crossings { Instant }
import ./feeding { Hollows, Melt, Volume, all_that_is_left }
import ./grid { Extent }
import ./layout { Layout }
import ./paths
import ./pocket_log { Group, PocketLog }
import ./tiers { Tier, tiers_of }

// Joined cells that count as liquid. `pocket` is the index of the one that its cavity belongs to,
// and is none while it's fed.
type Body { tiers: List<Tier>, pocket: Size? }

pub type Cavities {
  pub readonly pipe: Hollows,
  pub readonly pockets: List<Hollows>,
  melt: Melt,
  lowest_fraction: List<F64>,
  bodies: List<Body>,

  // The ends of the steps that are later than an open group. Until that closes, it isn't known
  // whether it passes the cutoff before them or after.
  waiting: Deque<Instant>,
}

pub fn Cavities.new(layout: Layout, log: PocketLog) -> Cavities {
  fractions = layout.start_enthalpy.map(enthalpy => layout.metal.liquid_fraction(enthalpy))
  liquid = List<Volume>.filled_by(fractions.size, cell => {
    if log.liquid_now[cell] { layout.grid.volume(cell) * fractions[cell] } else { 0.0 }
  })

  var cavities = Cavities {
    pipe: Map(),
    pockets: [],
    melt: Melt(layout.metal.shrinkage, liquid),
    lowest_fraction: fractions,
    bodies: [],
    waiting: Deque(),
  }

  cavities.find_bodies(layout, log)
  cavities
}

// Call this when the log has just checked the paths for a group.
pub fn Cavities.note_check(edit self, layout: Layout, log: PocketLog, group: Group) {
  @catch_up(layout, group)
  @cool(layout, cell => group.span.enthalpy_at(group.last_time, cell))

  // Cells that have fallen to the cutoff freeze all that they hold before they leave their body.
  @freeze_bodies((cell, _) => if log.liquid_now[cell] { 0.0 } else { all_that_is_left })
  @find_bodies(layout, log)
}

// Call this when the log has noted a step, with the end of that step.
pub fn Cavities.note_step(edit self, layout: Layout, log: PocketLog, take end: Instant) {
  @waiting.push_back(end)
  @catch_up(layout, log.open_group)
}

// Call this when no step will follow, and the log has closed its last group, if it had one open.
pub fn Cavities.finish(edit self, layout: Layout, log: PocketLog, last_group: Group?) {
  if last_group is some(group) { @note_check(layout, log, group) }
  @catch_up(layout, none)
}

// Cools to the end of each waiting step, or just of those that ended before a group's own step.
fn Cavities.catch_up(edit self, layout: Layout, next_group: Group?) {
  while @waiting.first() is some(next) {
    if next_group is some(group) and next.time > group.span.start.time { return }
    end = @waiting.remove(0)
    @cool(layout, cell => end.enthalpy[cell])
  }
}

// Grows each cell's solid by any fall of its liquid fraction below its lowest so far.
fn Cavities.cool(edit self, layout: Layout, enthalpy: fn(Size) -> F64) {
  @freeze_bodies((cell, edit lowest) => {
    fraction = min(layout.metal.liquid_fraction(enthalpy(cell)), lowest)
    layout.grid.volume(cell) * (replace(edit lowest, fraction) - fraction)
  })
}

// The cavity that forms in each body goes to its pocket, or to the pipe if it's fed. `growth` is
// given a cell and its lowest liquid fraction so far, and returns the solid that it gains.
fn Cavities.freeze_bodies(edit self, growth: fn(Size, edit F64) -> Volume) {
  for body in @bodies {
    edit hollows = if body.pocket is some(at) { @pockets[at] } else { @pipe }
    @melt.freeze(body.tiers, edit hollows, cell => growth(cell, edit @lowest_fraction[cell]))
  }
}

// A body that isn't fed is a new pocket, or else goes on as the earliest pocket that it has cells
// of.
fn Cavities.find_bodies(edit self, layout: Layout, log: PocketLog) {
  var pocket_of = List<Size?>.filled(log.liquid_now.size, none)
  for body in @bodies {
    for tier in body.tiers {
      for cell in tier.cells { pocket_of[cell] = body.pocket }
    }
  }

  for pocket in log.pockets[@pockets.size..] {
    for cell in pocket.cells { pocket_of[cell] = @pockets.size }
    @pockets.push(Map())
  }

  @bodies = paths.bodies(layout.grid.columns, log.liquid_now).map(cells => Body {
    tiers: tiers_of(layout.grid.columns, cells),
    pocket: if log.tracker.fed[cells[0]] {
      none
    } else {
      cells.filter_map(cell => pocket_of[cell]).min() else panic("trapped liquid is in a pocket")
    },
  })
}

// The volume of cavity in each cell, whichever it belongs to.
pub fn Cavities.by_cell(self) -> List<F64> {
  var volumes = List.filled(@melt.liquid.size, 0.0)
  for hollows in [@pipe] + @pockets {
    for cell, volume in hollows { volumes[cell] += volume }
  }

  volumes
}

// The pipe, or the cavity of one pocket. An empty one has no extent.
pub data Cavity { volume: F64, in_casting: F64, extent: Extent? }

pub fn Cavity.new(layout: Layout, hollows: Hollows) -> Cavity {
  in_casting = hollows.filter((cell, _) => layout.roles[cell] is :casting)
  Cavity {
    volume: hollows.values().sum(),
    in_casting: in_casting.values().sum(),
    extent: layout.grid.extent(hollows.keys()),
  }
}
