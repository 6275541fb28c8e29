// A run in progress: its accepted steps, and the freezing and the pockets that they've brought.
import ./crossings { Crossing, Instant, crossings, simultaneous }
import ./job { Job }
import ./layout { Layout }
import ./pocket_log { PocketLog }
import ./stepper { Step, Stepper }

// A run that has stopped holds the step that was rejected.
pub type Ending = frozen | end_time | stopped(Step)

pub type Simulation {
  pub readonly layout: Layout,
  pub readonly stepper: Stepper,
  pub readonly log: PocketLog,
  pub readonly metal_cells: List<Size>,

  // When each cell became wholly solid. It's none for a cell that isn't solid metal.
  pub readonly frozen_at: List<F64?>,

  // A cell counts as liquid while its enthalpy is above this.
  liquid_level: F64,
}

pub fn Simulation.new(job: Job) -> Simulation {
  layout = Layout(job)
  enthalpy = layout.start_enthalpy
  var simulation = Simulation {
    layout,
    stepper: Stepper(layout, job.time, job.tolerances),
    log: PocketLog(layout),
    metal_cells: layout.metal_cells(),
    frozen_at: List<F64?>.filled(enthalpy.size, none),
    liquid_level: job.liquid_cutoff * job.metal.melted_enthalpy(),
  }

  var liquid = List.filled(enthalpy.size, false)
  for cell in layout.metal_cells() {
    liquid[cell] = enthalpy[cell] > simulation.liquid_level
    if enthalpy[cell] <= 0.0 { simulation.frozen_at[cell] = 0.0 }
  }

  simulation.log.check_paths(layout, liquid, 0.0, cell => enthalpy[cell])
  simulation
}

pub fn Simulation.time(self) -> F64 { @stepper.time }

// Takes one step, which ends no later than `until`.
pub fn Simulation.advance(edit self, until: F64) {
  require @time() < until

  // A rejected step changes no cell, and adds no pocket or freezing time.
  claim if fails { identical(self, old self) }

  before = copy @stepper.heat.enthalpy
  start = Instant { time: @time(), enthalpy: before }
  @stepper.advance(@layout, until)
  after = copy @stepper.heat.enthalpy
  end = Instant { time: @time(), enthalpy: after }

  for crossing in crossings(start, end, @metal_cells, 0.0) {
    @frozen_at[crossing.cell] = if crossing.is_rising { none } else { crossing.time }
  }

  // Paths are checked at each change, since a pocket may form and freeze within one step.
  changes = crossings(start, end, @metal_cells, @liquid_level)
  var liquid = copy @log.tracker.liquid
  for group in simultaneous(changes, @stepper.tolerances.pocket_time) {
    for crossing in group { liquid[crossing.cell] = crossing.is_rising }
    time = group[group.size - 1].time
    share = (time - start.time) / (end.time - start.time)
    @log.check_paths(
      @layout,
      liquid,
      time,
      cell => before[cell] + share * (after[cell] - before[cell]),
    )
  }
}

// This is none for an empty cell.
pub fn Simulation.temperature(self, cell: Size) -> F64? {
  (try @layout.materials[cell]).temperature(@stepper.heat.enthalpy[cell])
}

// Whether all of the metal is solid, and nothing is hot enough to melt it again.
pub fn Simulation.is_frozen_for_good(self) -> Bool {
  if @metal_cells.any(cell => @frozen_at[cell] is none) { return false }
  solidus = @layout.metal.solidus
  hot_cells = @layout.cells_where(cell => @temperature(cell) is some(degrees) and degrees > solidus)
  hot_cells.is_empty() and @layout.cooled_faces.all(cooled => cooled.surface.ambient <= solidus)
}
