// A run in progress: its accepted steps, and the freezing and the pockets that they've brought.
import ./cavities { Cavities }
import ./crossings { Crossing, Instant, Span }
import ./grid { Face }
import ./heat { cell_residual, total_energy_error }
import ./job { Job }
import ./layout { Layout }
import ./pocket_log { PocketLog, is_fed_or_reported, keeps_pockets }
import ./stepper { Step, Stepper }

// A run that has stopped holds the step that was rejected.
pub type Ending = frozen | end_time | stopped(Step)

pub type Simulation {
  pub readonly layout: Layout,
  pub readonly stepper: Stepper,
  pub readonly log: PocketLog,
  pub readonly cavities: Cavities?,  // This is none if the metal doesn't shrink.
  pub readonly metal_cells: List<Size>,

  // When each cell became wholly solid. It's none for a cell that isn't solid metal.
  pub readonly frozen_at: List<F64?>,

  // A cell counts as liquid while its enthalpy is above this.
  liquid_level: F64,
}
  // A cell counts as liquid exactly when it's metal, and the heat that's kept is above the cutoff.
  claim @log.liquid_now.size == @layout.roles.size
    and @stepper.heat.enthalpy.size == @layout.roles.size
  claim every cell in 0..@layout.roles.size {
    @log.liquid_now[cell]
      == (@layout.roles[cell].is_metal and @stepper.heat.enthalpy[cell] > @liquid_level)
  }
  // Metal has a freezing time exactly when it's wholly solid.
  claim @frozen_at.size == @layout.roles.size
  claim every cell in @metal_cells {
    cell < @layout.roles.size and (@frozen_at[cell] is none) == (@stepper.heat.enthalpy[cell] > 0.0)
  }
  // Paths run on the job's own grid, from its own feeder.
  claim @log.tracker.columns == @layout.grid.columns
  claim every cell in 0..@layout.roles.size {
    @log.tracker.feeder.has(cell) == (@layout.roles[cell] is :feeder)
  }
  claim every cell in 0..@layout.roles.size {
    @metal_cells.has(cell) == @layout.roles[cell].is_metal
  }

pub fn Simulation.new(job: Job) -> Simulation {
  claim if succeeds {
    identical(result.liquid_level, job.liquid_cutoff * job.metal.melted_enthalpy())
      and identical(result.stepper.tolerances, job.tolerances)
  }

  layout = Layout(job)
  enthalpy = layout.start_enthalpy
  liquid_level = job.liquid_cutoff * job.metal.melted_enthalpy()
  var liquid = List.filled(enthalpy.size, false), frozen_at = List<F64?>.filled(enthalpy.size, none)
  metal_cells = layout.metal_cells()
  for cell in metal_cells {
    liquid[cell] = enthalpy[cell] > liquid_level
    if not (enthalpy[cell] > 0.0) { frozen_at[cell] = 0.0 }
  }

  log = PocketLog(layout, liquid, job.tolerances.pocket_time)
  Simulation {
    layout,
    stepper: Stepper(layout, job.time, job.tolerances),
    log,
    cavities: if job.metal.shrinkage > 0.0 { Cavities(layout, log) } else { none },
    metal_cells,
    frozen_at,
    liquid_level,
  }
}

pub fn Simulation.time(self) -> F64 { @stepper.time }

// Takes one step, which ends no later than `until`.
pub fn Simulation.advance(edit self, until: F64) {
  require @time() < until
  claim identical(@layout, old @layout) and identical(@liquid_level, old @liquid_level)

  // A rejected step changes no cell, and adds no pocket, cavity or freezing time.
  claim if fails { identical(self, old self) }

  // The run's heat changes only by a step that's within tolerance.
  claim identical(@stepper.tolerances, old @stepper.tolerances)
  claim if succeeds {
    every cell in 0..@layout.materials.size {
      cell_residual(
        @layout,
        old @stepper.heat,
        @stepper.heat,
        old @time(),
        @time() - old @time(),
        cell,
      ) <= @stepper.tolerances.residual
    }
  }

  claim if succeeds {
    total_energy_error(@layout, @stepper.heat) <= @stepper.tolerances.energy
  }

  // No pocket is lost or changed, and fed liquid never becomes trapped without a new one.
  claim keeps_pockets(old @log, @log)
  claim every cell in 0..@log.liquid_now.size {
    if (old @log).tracker.fed[cell] and (old @log).liquid_now[cell] and @log.liquid_now[cell] {
      is_fed_or_reported(@log, (old @log).pockets.size, cell)
    }
  }

  start = Instant { time: @time(), enthalpy: @stepper.heat.enthalpy }
  @stepper.advance(@layout, until)
  end = Instant { time: @stepper.time, enthalpy: @stepper.heat.enthalpy }
  span = Frozen.of(Span { start, end })

  note_freezing(edit @frozen_at, span.crossings(@metal_cells, 0.0))
  @log.note_step(@layout, span, span.crossings(@metal_cells, @liquid_level), (log, group) => {
    if edit @cavities is some(cavities) { cavities.note_check(@layout, log, group) }
  })

  if edit @cavities is some(cavities) { cavities.note_step(@layout, @log, span.end) }
}

fn note_freezing(edit frozen_at: [F64?], crossings: [Crossing]) {
  claim every cell in 0..frozen_at.size {
    if any crossing in crossings { crossing.cell == cell } {
      any crossing in crossings {
        crossing.cell == cell and crossing.is_rising == (frozen_at[cell] is none)
      }
    } else {
      identical(frozen_at[cell], (old frozen_at)[cell])
    }
  }

  for crossing in crossings {
    frozen_at[crossing.cell] = if crossing.is_rising { none } else { crossing.time }
  }
}

// Call this when no step will follow, since the last cells to pass the cutoff may have left a
// pocket.
pub fn Simulation.finish(edit self) {
  claim @log.open_group is none and keeps_pockets(old @log, @log)
  claim identical(@stepper, old @stepper)

  last_group = @log.close_group(@layout)
  if edit @cavities is some(cavities) { cavities.finish(@layout, @log, last_group) }
}

// This is none for an empty cell.
pub fn Simulation.temperature(self, cell: Size) -> F64? {
  (try @layout.materials[cell]).temperature(@stepper.heat.enthalpy[cell])
}

// This is none while there are steps left to take.
pub fn Simulation.ending(self, end_time: F64) -> Ending? {
  if @is_frozen_for_good() { :frozen } else if @time() >= end_time { :end_time } else { none }
}

// Whether all of the metal is solid, and nothing is or will be hot enough to melt it again.
pub fn Simulation.is_frozen_for_good(self) -> Bool {
  claim if result {
    every cell in @metal_cells { not (@stepper.heat.enthalpy[cell] > 0.0) }
  }

  // No face's surroundings are above the solidus, now or at any later time.
  claim every face: Face, later: F64 {
    if result and later >= @time() and @layout.cooling.facing(face) is some(schedule) {
      schedule.at(later).ambient <= @layout.metal.solidus
    }
  }

  if @metal_cells.any(cell => @frozen_at[cell] is none) { return false }
  solidus = @layout.metal.solidus
  hot_cells = @layout.cells_where(cell => @temperature(cell) is some(degrees) and degrees > solidus)
  hot_cells.is_empty() and @layout.cooling.stays_at_or_below(solidus, @time())
}
