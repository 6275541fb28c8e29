// Works out the errors of each accepted step again, a face at a time, from the heat that the run
// kept. It shares no arithmetic with the program, and has to stay that way.
import math { pi }
import ./heat { Errors }
import ./job { Change, Job, Surface, Tolerances }
import ./layout { Layout }
import ./materials { Material, Metal }
import ./samples { AnyChanges, AnyMold, alloy, drawn, pure, spray }
import ./simulation { Simulation }

// The side of a drawn cell.
const side = 0.01

fn melted_share(metal: Metal, enthalpy: F64) -> F64 {
  specific_heat = (metal.solid.specific_heat + metal.liquid.specific_heat) / 2.0
  enthalpy / metal.density / (metal.latent_heat + specific_heat * (metal.liquidus - metal.solidus))
}

fn solid_capacity(material: Material) -> F64 {
  match material {
    :metal(metal) => metal.density * metal.solid.specific_heat
    :mold(mold) => mold.density * mold.specific_heat
  }
}

fn degrees(material: Material, enthalpy: F64) -> F64 {
  :metal(metal) = material else return enthalpy / solid_capacity(material)
  share = melted_share(metal, enthalpy)
  if share <= 0.0 { return metal.solidus + enthalpy / solid_capacity(material) }
  if share <= 1.0 {
    return metal.solidus + share * (metal.liquidus - metal.solidus)
  }

  metal.liquidus + (enthalpy - enthalpy / share) / metal.density / metal.liquid.specific_heat
}

// The resistance of a square meter of the half of a cell that faces the temperature `facing`.
fn half_resistance(material: Material, enthalpy: F64, facing: F64) -> F64 {
  conductivity = match material {
    :mold(mold) => mold.conductivity
    :metal(metal) => {
      var share = melted_share(metal, enthalpy).clamp(0.0, 1.0)
      if metal.solidus == metal.liquidus {
        (own, other) = (degrees(material, enthalpy) - metal.solidus, facing - metal.solidus)
        share = if own < -1.0 or (own < 0.0 and other < 0.0) {
          0.0
        } else if own < 0.0 {
          (1.0 + own) * min(other, 1.0)
        } else {
          min(max(own, other), 1.0)
        }
      }

      metal.solid.conductivity + share * (metal.liquid.conductivity - metal.solid.conductivity)
    }
  }

  side / 2.0 / conductivity
}

fn contact(material: Material, other: Material) -> F64 {
  if material is :mold(mold) and other is :metal(_) { mold.contact_resistance } else { 0.0 }
}

// The watts that a square meter of surface sheds for each kelvin, at the temperature that it takes.
fn film(surface: Surface, center: F64, resistance: F64) -> F64 {
  cold = surface.ambient + 273.15
  var coefficient = surface.heat_transfer
  for _ in 0..12 {
    hot = cold + (center - surface.ambient) / (1.0 + coefficient * resistance)
    cubes = hot * hot * hot + hot * hot * cold + hot * cold * cold + cold * cold * cold
    coefficient = surface.heat_transfer + surface.emissivity * 5.670374419e-8 * cubes
  }

  coefficient
}

// The values that a surface has throughout a step, which no change may fall within.
fn during(surface: Surface, began: F64, ended: F64) -> Surface {
  var values = copy surface
  for change in surface.changes {
    expect change.at <= began or change.at >= ended
    if change.at >= ended { continue }
    values.ambient = change.ambient
    values.heat_transfer = change.heat_transfer
    values.emissivity = change.emissivity
  }

  values
}

// What a run has kept after one step, and the joules that have left it by the model's count.
type Books {
  job: Job,
  layout: Layout,
  before: List<F64>,
  after: List<F64>,
  began: F64,
  ended: F64,
  lost: F64,
}

// The watts that enter a cell through the face that's `out` columns and `up` rows away.
fn Books.inflow(edit self, cell: Size, material: Material, out: Int, up: Int) -> F64 {
  (columns, rows) = (@job.grid.columns, @job.grid.rows)
  (column, row) = (cell % columns + out, cell / columns + up)
  area = side * 2.0 * pi * side * (F64(cell % columns) + 0.5 + 0.5 * F64(out))
  (was, now) = (degrees(material, @before[cell]), degrees(material, @after[cell]))
  if 0 <= column < columns and 0 <= row < rows {
    other = row * columns + column
    if @layout.roles[other] is :sealed { return 0.0 }
    if @layout.materials[other] is some(beyond) {
      resistance = half_resistance(material, @before[cell], degrees(beyond, @before[other]))
        + half_resistance(beyond, @before[other], was)
        + contact(material, beyond)
        + contact(beyond, material)
      return area * (degrees(beyond, @after[other]) - now) / resistance
    }
  }

  cooling = @job.cooling
  facing = if up > 0 { cooling.top } else if up < 0 { cooling.bottom } else { cooling.side }
  surface = during(facing else return 0.0, @began, @ended)
  resistance = half_resistance(material, @before[cell], surface.ambient)
  watts = area * (surface.ambient - now) / (resistance + 1.0 / film(surface, was, resistance))
  @lost -= watts * (@ended - @began)
  watts
}

fn Books.errors_after(edit self, enthalpy: [F64], time: F64) -> Errors {
  @began = replace(edit @ended, time)
  @before = replace(edit @after, copy enthalpy)
  var residual = 0.0, gained = 0.0, latent = 0.0
  for cell in 0..enthalpy.size {
    material = @layout.materials[cell] else continue
    volume = side * side * 2.0 * pi * side * (F64(cell % @job.grid.columns) + 0.5)
    var joules = volume * (@before[cell] - @after[cell])
    for (out, up) in [(1, 0), (-1, 0), (0, 1), (0, -1)] {
      joules += (@ended - @began) * @inflow(cell, material, out, up)
    }

    residual = max(residual, joules.abs() / volume / solid_capacity(material))
    gained += volume * (@after[cell] - @layout.start_enthalpy[cell])
    if material is :metal(metal) { latent += volume * metal.density * metal.latent_heat }
  }

  Errors { residual, energy: (gained + @lost).abs() / latent }
}

// Returns the errors of the accepted steps, which have to be within `rounding` of the model's.
fn checked_errors(job: Job, rounding: Errors) -> List<Errors> {
  var run = Simulation(job)
  start = copy run.layout.start_enthalpy
  var books = Books {
    job,
    layout: run.layout,
    before: start,
    after: start,
    began: 0.0,
    ended: 0.0,
    lost: 0.0,
  }

  while run.time() < job.time.end {
    run.advance(job.time.end) catch _ { break }
    errors = books.errors_after(run.stepper.heat.enthalpy, run.time())
    expect errors.residual <= job.tolerances.residual + rounding.residual
    expect errors.energy <= job.tolerances.energy + rounding.energy
    expect run.stepper.steps.last() is some(step)
      and step.errors.residual.is_near(errors.residual, rounding.residual)
      and step.errors.energy.is_near(errors.energy, rounding.energy)
  }

  // Only a run that's short of iterations may stop, and it keeps the heat that was last checked.
  expect run.time() == job.time.end or job.tolerances.max_iterations < 30
  expect run.stepper.heat.enthalpy == books.after
  run.stepper.steps.map(step => step.errors)
}

const last_digits = Errors { residual: 1e-9, energy: 1e-12 }

// The loose ones let through errors that are large enough to be compared.
table Effort | residual: F64 | energy: F64 | iterations: Int {
  usual      | 1e-6          | 1e-6        | 30
  loose      | 0.5           | 1e-3        | 30
  hurried    | 30.0          | 0.05        | 1
  starved    | 1e-3          | 1e-5        | 2
}

fn Effort.tolerances(self) -> Tolerances {
  Tolerances { residual: @residual, energy: @energy, max_iterations: @iterations }
}

test "in any mold, the heat that's kept is within tolerance" (mold: AnyMold, effort: Effort) {
  var job = Job { ..mold.job(), tolerances: effort.tolerances() }
  (job.time.end, job.time.min_step) = (8.0, 0.2)
  _ = checked_errors(job, last_digits)
}

test "however its cooling changes, the heat that's kept is within tolerance" (
  mold: AnyMold,
  changes: AnyChanges,
  effort: Effort,
) {
  var job = Job { ..changes.added_to(mold.job()), tolerances: effort.tolerances() }
  (job.time.end, job.time.min_step) = (8.0, 0.2)
  _ = checked_errors(job, last_digits)
}

const cup = ["FFs.", "CCss", ".CCs", "iiis"]

test "errors that are far from 0 are recorded as they are" {
  var job = Job { ..drawn(cup), metal: each(pure, alloy), tolerances: Effort.hurried.tolerances() }
  (job.time.end, job.time.min_step) = (8.0, 0.2)
  expect checked_errors(job, last_digits)
    .any(errors => errors.residual > 1.0 and errors.energy > 1e-4)
}

test "a mold that radiates is within tolerance too" {
  var job = Job { ..drawn(cup), metal: each(pure, alloy) }
  job.cooling.top = Surface { ..spray, heat_transfer: 10.0, emissivity: 0.8 }
  job.time.end = 30.0

  // The program finds a surface's temperature only to about 2e-5 K.
  expect checked_errors(job, Errors { residual: 1e-6, energy: 1e-8 }).size > 30
}

test "so is one that's covered, and then radiates again" {
  var job = Job { ..drawn(cup), metal: each(pure, alloy) }
  cover = Change { at: 4.3, ambient: 20.0, heat_transfer: 5.0 }
  changes = [cover, Change { ..cover, at: 11.7, emissivity: 0.5 }]
  job.cooling.top = Surface { ..spray, heat_transfer: 10.0, emissivity: 0.8, changes }
  job.time.end = 30.0
  expect checked_errors(job, Errors { residual: 1e-6, energy: 1e-8 }).size > 30
}
