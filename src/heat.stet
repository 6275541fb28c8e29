// Takes one backward Euler step of the heat equation, by Newton's method on the cells' enthalpies.
// Conductances and the cooling are those at `time`, which is the start of the step.
import ./conduction { Network }
import ./job { Tolerances }
import ./layout { Layout }
import ./linear { Matrix }
import ./materials { Segment }

// `lost` is the joules that have left through the surface since the start.
pub data Heat { enthalpy: List<F64>, lost: F64 }

pub data Errors {
  // The heat that's unaccounted for in the worst cell, as the kelvins that it would warm it by.
  residual: F64,
  // The heat that's been made or lost since the start, as a share of all the metal's latent heat.
  energy: F64,
}

// An error that's not a number is never within tolerance.
pub fn Errors.are_within(self, tolerances: Tolerances) -> Bool {
  @residual <= tolerances.residual and @energy <= tolerances.energy
}

// These three say what a step's errors are, given only its times and the heat before and after it.
// They're for claims, so keep them apart from the solver's own sums.
pub fn cell_residual(
  layout: Layout,
  start: Heat,
  end: Heat,
  time: F64,
  seconds: F64,
  cell: Size,
) -> F64 {
  material = layout.materials[cell] else return 0.0
  inflow =
    Network(layout, start.enthalpy, time).inflows(temperatures_of(layout, end.enthalpy))[cell]
  volume = layout.grid.volume(cell)
  joules = inflow * seconds - volume * (end.enthalpy[cell] - start.enthalpy[cell])
  joules.abs() / (volume * material.heat_capacity())
}

pub fn total_lost(layout: Layout, start: Heat, end: Heat, time: F64, seconds: F64) -> F64 {
  watts = Network(layout, start.enthalpy, time).surface_loss(temperatures_of(layout, end.enthalpy))
  start.lost + watts * seconds
}

pub fn total_energy_error(layout: Layout, end: Heat) -> F64 {
  energy_error(layout, volumes_of(layout, end.enthalpy.size), end)
}

pub data Attempt { heat: Heat, errors: Errors, iterations: Int }

// Returns the last iteration whether or not it converged, for the caller to accept or reject.
pub fn attempt_step(
  layout: Layout,
  start: Heat,
  time: F64,
  seconds: F64,
  tolerances: Tolerances,
) -> Attempt {
  claim result.heat.enthalpy.size == start.enthalpy.size

  // The errors are those of the heat that's returned.
  claim identical(result.heat.lost, total_lost(layout, start, result.heat, time, seconds))
  claim identical(result.errors.energy, total_energy_error(layout, result.heat))
  claim result.errors.residual.is_nan() or every cell in 0..layout.materials.size {
    cell_residual(layout, start, result.heat, time, seconds, cell) <= result.errors.residual
  }

  equations = Equations {
    layout,
    start,
    seconds,
    network: Network(layout, start.enthalpy, time),
    volumes: volumes_of(layout, start.enthalpy.size),
  }

  var guess = equations.evaluate(start.enthalpy), iterations = 0
  aim = residual_aim(tolerances.residual, guess.errors.residual, time + seconds)
  while iterations < tolerances.max_iterations {
    invariant guess.heat.enthalpy.size == start.enthalpy.size
    invariant identical(guess, equations.evaluate(guess.heat.enthalpy))

    iterations += 1
    previous = guess.errors.residual
    is_last = iterations == tolerances.max_iterations
    reduction = linear_reduction(previous, aim, is_last)
    guess = equations.evaluate(equations.improve(guess, reduction))
    if has_converged(guess.errors, previous, aim, tolerances) { break }
  }

  Attempt { heat: guess.heat, errors: guess.errors, iterations }
}

// In kelvins a second. With this and the default tolerance, like cells of a 200 mm bar freeze
// within 0.4 ms of each other, which is under the default `pocket_time`. A higher one costs
// iterations.
const brisk_cooling = 0.1

// The heat that a step leaves unaccounted for is never made up. If that's some share of the heat
// that each step moves, cells freeze early or late by that share of the run, which breaks an even
// wall into false pockets. So a step that moves little, or comes late, aims below its tolerance.
fn residual_aim(tolerance: F64, first_residual: F64, time: F64) -> F64 {
  tolerance * min(1.0, first_residual / (brisk_cooling * time))
}

// A step that's within tolerance goes on toward its aim for as long as that helps. So it does once
// half of the energy tolerance is spent, since that error adds up over the run, and a later step
// could be left with no room even for rounding.
fn has_converged(errors: Errors, previous_residual: F64, aim: F64, tolerances: Tolerances) -> Bool {
  has_stalled = errors.residual >= previous_residual / 2.0
  has_room = errors.residual <= aim and errors.energy <= tolerances.energy / 2.0
  errors.are_within(tolerances) and (has_room or has_stalled)
}

// An exact linear solve is wasted if cells then change phase, so only the last has to go all the
// way.
fn linear_reduction(residual: F64, aim: F64, is_last: Bool) -> F64 {
  if is_last { return 1e-14 }
  (0.01 * aim / residual).clamp(1e-3, 1e-2)
}

type Equations {
  layout: read Layout,
  start: read Heat,
  seconds: F64,
  network: Network,
  volumes: List<F64>,
}

// `surplus` is the joules that flow into each cell during the step, less those that it stores.
type Guess { heat: Heat, surplus: List<F64>, errors: Errors }

fn volumes_of(layout: Layout, count: Size) -> List<F64> {
  List.filled_by(count, cell => layout.grid.volume(cell))
}

fn temperatures_of(layout: Layout, enthalpy: [F64]) -> List<F64> {
  var temperatures = List.filled(enthalpy.size, 0.0)
  for cell, filling in layout.materials {
    if filling is some(material) { temperatures[cell] = material.temperature(enthalpy[cell]) }
  }

  temperatures
}

fn Equations.evaluate(self, take enthalpy: List<F64>) -> Guess {
  temperatures = temperatures_of(@layout, enthalpy)
  inflows = @network.inflows(temperatures)
  surplus = List.filled_by(enthalpy.size, cell => {
    inflows[cell] * @seconds - @volumes[cell] * (enthalpy[cell] - @start.enthalpy[cell])
  })

  heat = Heat { enthalpy, lost: @start.lost + @network.surface_loss(temperatures) * @seconds }
  errors = Errors { residual: @residual(surplus), energy: energy_error(@layout, @volumes, heat) }
  Guess { heat, surplus, errors }
}

fn Equations.residual(self, surplus: [F64]) -> F64 {
  require @layout.materials.size <= min(surplus.size, @volumes.size)
  claim result.is_nan() or result >= 0.0
  claim result.is_nan() or every cell, filling in @layout.materials {
    if filling is some(material) {
      surplus[cell].abs() / (@volumes[cell] * material.heat_capacity()) <= result
    }
  }

  var worst = 0.0
  for cell, filling in @layout.materials {
    material = filling else continue
    kelvins = surplus[cell].abs() / (@volumes[cell] * material.heat_capacity())
    if kelvins.is_nan() { return kelvins }
    if kelvins > worst { worst = kelvins }
  }

  worst
}

fn energy_error(layout: Layout, volumes: [F64], heat: Heat) -> F64 {
  var gained = 0.0, metal_volume = 0.0
  for cell, volume in volumes {
    gained += volume * (heat.enthalpy[cell] - layout.start_enthalpy[cell])
    if layout.roles[cell].is_metal { metal_volume += volume }
  }

  (gained + heat.lost).abs() / (metal_volume * layout.metal.density * layout.metal.latent_heat)
}

// One Newton iteration. A cell stops at the end of its segment of the enthalpy curve, since the
// slope is wrong beyond it, and would otherwise jump back and forth over the freezing range.
fn Equations.improve(self, guess: Guess, reduction: F64) -> List<F64> {
  enthalpy = guess.heat.enthalpy
  segments = List.filled_by(enthalpy.size, cell => {
    material = @layout.materials[cell] else return Segment { low: 0.0, high: 0.0, slope: 0.0 }
    material.segment(enthalpy[cell], is_heating: guess.surplus[cell] > 0.0)
  })

  right_side = List.filled_by(enthalpy.size, cell => {
    if is_flat(segments[cell]) { 0.0 } else { guess.surplus[cell] / @seconds }
  })

  warming = @matrix(segments).solve(right_side, reduction)
  extra_inflows = @network.conducted(warming)

  List.filled_by(enthalpy.size, cell => {
    segment = segments[cell]
    change = if is_flat(segment) {
      (guess.surplus[cell] + extra_inflows[cell] * @seconds) / @volumes[cell]
    } else {
      warming[cell] / segment.slope
    }

    (enthalpy[cell] + change).clamp(segment.low, segment.high)
  })
}

// A pure metal's temperature is fixed while it freezes, so it's left out of the linear equations.
// So is an empty cell.
fn is_flat(segment: Segment) -> Bool { segment.slope == 0.0 }

// How many watts of surplus each cell loses for each kelvin that it or a neighbor warms.
fn Equations.matrix(self, segments: [Segment]) -> Matrix {
  columns = @network.columns
  var diagonal = @network.total_conductances()
  var outward = @network.outward, upward = @network.upward
  for cell, segment in segments {
    if not is_flat(segment) {
      diagonal[cell] += @volumes[cell] / (@seconds * segment.slope)
      continue
    }

    diagonal[cell] = 1.0
    outward[cell] = 0.0
    upward[cell] = 0.0
    if cell >= 1 { outward[cell - 1] = 0.0 }
    if cell >= columns { upward[cell - columns] = 0.0 }
  }

  Matrix { columns, diagonal, outward, upward }
}
