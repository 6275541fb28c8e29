// Compares whole runs with problems that have exact answers.
import ./front { last_to_freeze }
import ./grid { Grid }
import ./job { Cooling, Job, Region, Surface, Timing }
import ./materials { Metal, MoldMaterial, Phase }
import ./samples { alloy, finished, iron, pure, sand }
import ./shapes { Cylinder, Shape, Sphere }
import ./simulation { Simulation }

// A bare cylinder of metal that fills the grid, with its upper half as the feeder.
fn ingot(grid: Grid, metal: Metal, temperature: F64, cooling: Cooling, time: Timing) -> Job {
  lower = Cylinder { radius: grid.radius, bottom: 0.0, top: grid.height / 2.0 }
  upper = Cylinder { radius: grid.radius, bottom: grid.height / 2.0, top: grid.height }
  regions: List<Region> = [
    Region { material: "casting", temperature, shape: :cylinder(lower) },
    Region { material: "feeder", temperature, shape: :cylinder(upper) },
  ]
  Job { grid, metal, regions, cooling, time }
}

fn held_at(ambient: F64) -> Surface { Surface { ambient, heat_transfer: 1e12 } }

const root_pi = 1.772453850905516

// Finds by bisection the largest rate, in m/√s, that passes a test.
fn largest_rate(passes: fn(F64) -> Bool) -> F64 {
  var low = 0.0, high = 0.02
  for _ in 0..60 {
    middle = (low + high) / 2.0
    if passes(middle) { low = middle } else { high = middle }
  }

  low
}

// Neumann's solution for the depth that has frozen, from 760 °C against a wall at 360 °C.
fn neumann_depth(seconds: F64) -> F64 {
  solid = 200.0 / (2500.0 * 1000.0)
  liquid = 100.0 / (2500.0 * 1200.0)
  rate = largest_rate(rate => {
    drawn =
      200.0 * 300.0 * (-rate * rate / solid).exp() / ((rate / solid.sqrt()).erf() * solid.sqrt())
    supplied = 100.0 * 100.0 * (-rate * rate / liquid).exp()
      / ((rate / liquid.sqrt()).erfc() * liquid.sqrt())
    drawn - supplied > 2500.0 * 400_000.0 * rate * root_pi
  })

  2.0 * rate * seconds.sqrt()
}

test "a flat front is within 0.5% of Neumann's solution" {
  end = each(10.0, 40.0)
  grid = Grid { radius: 0.01, height: 0.3, columns: 1, rows: 300 }
  time = Timing { end, report_every: end }
  run = finished(ingot(grid, pure, 760.0, Cooling { bottom: held_at(360.0) }, time))
  depth = run.stepper.heat.enthalpy.sum(enthalpy => 1.0 - pure.liquid_fraction(enthalpy)) * 0.001
  expect (depth / neumann_depth(end)).is_near(1.0, 0.005)
}

test "a round front is within 1% of the exact time, when only latent heat counts" {
  phase = Phase { specific_heat: 1.0, conductivity: 200.0 }
  metal = Metal { ..pure, solid: phase, liquid: phase }
  grid = Grid { radius: 0.1, height: 0.02, columns: 40, rows: 2 }
  time = Timing { end: 200.0, report_every: 200.0, max_step: 0.1 }
  run = finished(ingot(grid, metal, 660.0, Cooling { side: held_at(560.0) }, time))
  whole_time = 2500.0 * 400_000.0 * 0.1 * 0.1 / (4.0 * 200.0 * 100.0)
  for column in [1, 10, 20, 30] {
    share = F64(column) / 40.0
    exact = whole_time * (1.0 - share * share + 2.0 * share * share * share.ln())
    expect run.frozen_at[column] is some(seconds) and (seconds / exact).is_near(1.0, 0.01)
  }
}

test "a solid cylinder's axis cools within 1% of the Bessel series" {
  grid = Grid { radius: 0.1, height: 0.02, columns: 40, rows: 2 }
  time = Timing { end: 25.0, report_every: 25.0, max_step: 0.05 }
  var run = finished(ingot(grid, pure, 500.0, Cooling { side: held_at(0.0) }, time))
  while run.time() < 25.0 { run.advance(25.0) }
  fourier = 8e-5 * 25.0 / (0.1 * 0.1)
  exact = 500.0 * (1.60197 * (-5.78319 * fourier).exp() - 1.0648 * (-30.47126 * fourier).exp())
  expect run.temperature(0) is some(degrees) and (degrees / exact).is_near(1.0, 0.01)
}

// Metal that stands on a block of mold at 20 °C, both too deep for their far ends to matter. The
// block has the lowest third of the rows.
fn on_block(metal: Metal, temperature: F64, mold: MoldMaterial, height: F64, end: F64) -> Job {
  grid = Grid { radius: 0.01, height, columns: 1, rows: 450 }
  var job = ingot(
    grid,
    metal,
    temperature,
    Cooling {},
    Timing { end, report_every: end, max_step: end / 400.0 },
  )
  block = Cylinder { radius: 0.01, bottom: 0.0, top: height / 3.0 }
  job.regions.push(Region { material: "block", temperature: 20.0, shape: :cylinder(block) })
  job.mold_materials["block"] = mold
  job
}

// One substance, in which the temperature is an error function of `rate`, the depth over 2√t.
data Zone { conductivity: F64, capacity: F64 }

fn Zone.effusivity(self) -> F64 { (@conductivity * @capacity).sqrt() }
fn Zone.scaled(self, rate: F64) -> F64 { rate * (@capacity / @conductivity).sqrt() }
fn Zone.erfc(self, rate: F64) -> F64 { @scaled(rate).erfc() }

// The heat flux times √(πt), for each kelvin of the error function's amplitude.
fn Zone.flux(self, rate: F64) -> F64 { @effusivity() * (-@scaled(rate).powi(2)).exp() }

const iron_zone = Zone { conductivity: 50.0, capacity: 3.5e6 }
const solid_zone = Zone { conductivity: 200.0, capacity: 2.5e6 }

// The flux times √(πt) that a skin on the iron draws from its front, which is at `degrees`.
fn drawn_by_iron(rate: F64, degrees: F64) -> F64 {
  mold_share = solid_zone.effusivity() / iron_zone.effusivity()
  solid_zone.flux(rate) * (degrees - 20.0) / (1.0 - solid_zone.erfc(rate) + mold_share)
}

test "a pure metal's front on an iron mold is within 1% of Schwarz's solution" {
  liquid = Zone { conductivity: 100.0, capacity: 3e6 }
  exact = largest_rate(rate => {
    supplied = liquid.flux(rate) * 100.0 / liquid.erfc(rate)
    drawn_by_iron(rate, 660.0) - supplied > 1e9 * rate * root_pi
  })

  run = finished(on_block(pure, 760.0, iron, 0.36, 40.0))
  depth = run.stepper.heat.enthalpy[150..].sum(each => 1.0 - pure.liquid_fraction(each)) * 0.0008
  expect (depth / (2.0 * exact * F64(40).sqrt())).is_near(1.0, 0.01)
}

// With one conductivity throughout, the freezing range is a zone whose capacity has the latent
// heat.
const even_alloy = Metal { ..alloy, liquid: Phase { specific_heat: 1200.0, conductivity: 200.0 } }
const mushy_zone = Zone { conductivity: 200.0, capacity: 2500.0 * (1100.0 + 400_000.0 / 60.0) }

// Given the liquidus's rate, returns the amplitude in the freezing range and the solidus's rate.
fn behind_liquidus(rate: F64) -> (F64, F64) {
  liquid = Zone { conductivity: 200.0, capacity: 3e6 }
  amplitude = liquid.flux(rate) * 100.0 / liquid.erfc(rate) / mushy_zone.flux(rate)
  (amplitude, largest_rate(at => amplitude * (mushy_zone.erfc(at) - mushy_zone.erfc(rate)) > 60.0))
}

// The depth above the block at which the metal is at `degrees`, between two cells' centers.
fn isotherm(run: Simulation, degrees: F64) -> F64 {
  temperatures = run.metal_cells.filter_map(cell => run.temperature(cell))
  above = temperatures.partition_point(each => each < degrees)
  share = (temperatures[above] - degrees) / (temperatures[above] - temperatures[above - 1])
  (F64(above) + 0.5 - share) * run.layout.grid.cell_height()
}

test "an alloy's solidus and liquidus on an iron mold are within 1% of the exact solution" {
  liquidus = largest_rate(rate => {
    (amplitude, solidus) = behind_liquidus(rate)
    drawn_by_iron(solidus, 600.0) > amplitude * mushy_zone.flux(solidus)
  })

  run = finished(on_block(even_alloy, 760.0, iron, 0.45, 40.0))
  reach = 2.0 * F64(40).sqrt()
  expect (isotherm(run, 660.0) / (liquidus * reach)).is_near(1.0, 0.01)
  expect (isotherm(run, 600.0) / (behind_liquidus(liquidus).1 * reach)).is_near(1.0, 0.01)
}

// Against a wall at 360 °C, the temperature depends only on the rate, even if the conductivity
// varies. Given the wall's flux times 2√t, this integrates the heat equation as far as `rate`.
fn alloy_temperature(wall_flux: F64, rate: F64) -> F64 {
  steps = 5000
  width = rate / F64(steps)
  var degrees = 360.0, flux = wall_flux
  for step in 0..steps {
    conductivity = 200.0 - 100.0 * ((degrees - 600.0) / 60.0).clamp(0.0, 1.0)
    capacity = if degrees < 600.0 {
      2.5e6
    } else if degrees < 660.0 {
      mushy_zone.capacity
    } else {
      3e6
    }

    degrees += flux / conductivity * width
    flux *= (-2.0 * (F64(step) + 0.5) * width * capacity / conductivity * width).exp()
  }

  degrees
}

test "an alloy whose liquid conducts half as well is within 1% of the similarity solution" {
  // Far from the wall, the metal is still at 760 °C.
  wall_flux = 1e9 * largest_rate(scaled => alloy_temperature(1e9 * scaled, 0.02) < 760.0)
  grid = Grid { radius: 0.01, height: 0.3, columns: 1, rows: 300 }
  time = Timing { end: 40.0, report_every: 40.0, max_step: 0.1 }
  run = finished(ingot(grid, alloy, 760.0, Cooling { bottom: held_at(360.0) }, time))
  for degrees in [600.0, 660.0] {
    exact = largest_rate(rate => alloy_temperature(wall_flux, rate) < degrees)
    expect (isotherm(run, degrees) / (2.0 * exact * F64(40).sqrt())).is_near(1.0, 0.01)
  }
}

// Sand doesn't cool the alloy below its solidus, so this is Carslaw and Jaeger's problem of two
// bodies with a resistance between them. The largest resistance halves the heat that's given up.
test "an alloy freezes on sand within 1% of the exact amount, through a contact resistance" {
  contact_resistance = each(0.001, 0.01)
  run = finished(
    on_block(even_alloy, 660.0, MoldMaterial { ..sand, contact_resistance }, 0.27, 200.0)
  )
  sand_zone = Zone { conductivity: 1.0, capacity: 1.5e6 }
  inertia = 1.0 / (1.0 / sand_zone.effusivity() + 1.0 / mushy_zone.effusivity())
  biot = F64(200).sqrt() / (contact_resistance * inertia)
  joules = 640.0 * contact_resistance * inertia * inertia
    * ((biot * biot).exp() * biot.erfc() - 1.0 + 2.0 * biot / root_pi)
  depth = run.stepper.heat.enthalpy[150..].sum(each => 1.0 - alloy.liquid_fraction(each)) * 0.0006
  expect (depth / (joules / (mushy_zone.capacity * 60.0))).is_near(1.0, 0.01)
}

// With no heat stored but the latent heat, the skin, the contact, the wall and its cooled surface
// are four resistances in series. Each has a tenth or more of the whole time.
test "a round front in a cooled mold is within 1% of the exact time, through a contact resistance" {
  phase = Phase { specific_heat: 1.0, conductivity: 200.0 }
  grid = Grid { radius: 0.125, height: 0.02, columns: 50, rows: 2 }
  cooling = Cooling { side: Surface { ambient: 160.0, heat_transfer: 4000.0 } }
  time = Timing { end: 200.0, report_every: 200.0, max_step: 0.25 }
  var job = ingot(grid, Metal { ..pure, solid: phase, liquid: phase }, 660.0, cooling, time)
  wall = Cylinder { inner_radius: 0.1, radius: 0.125, bottom: 0.0, top: 0.02 }
  job.regions.push(Region { material: "wall", temperature: 160.0, shape: :cylinder(wall) })
  job.mold_materials["wall"] = MoldMaterial { ..iron, specific_heat: 0.5, contact_resistance: 3e-4 }
  run = finished(job)
  outside = 3e-4 / 0.1 + F64(1.25).ln() / 50.0 + 1.0 / (4000.0 * 0.125)
  for column in [1, 10, 20, 30] {
    share = F64(column) / 40.0
    frozen = 1.0 - share * share
    exact = 1e9 * 0.01 / 500.0
      * (outside * frozen / 2.0 + (frozen + 2.0 * share * share * share.ln()) / 800.0)
    expect run.frozen_at[column] is some(seconds) and (seconds / exact).is_near(1.0, 0.01)
  }
}

// A body at its melting point, with a feeder inside it, on cells of 2.5 mm.
fn body(shape: Shape, cooling: Cooling) -> Job {
  core = Cylinder { radius: 0.005, bottom: 0.055, top: 0.065 }
  Job {
    grid: Grid { radius: 0.06, height: 0.12, columns: 24, rows: 48 },
    metal: pure,
    regions: [
      Region { material: "casting", temperature: 660.0, shape },
      Region { material: "feeder", temperature: 660.0, shape: :cylinder(core) },
    ],
    cooling,
    time: Timing { end: 1000.0, report_every: 1000.0, max_step: 5.0 },
  }
}

// With no heat stored but the latent heat, the skin and its surface are two resistances in series.
test "a ball freezes within 1% of the exact time, in the air or through a contact resistance" {
  air = Surface { ambient: 20.0, heat_transfer: 50.0 }
  ball = Sphere { radius: 0.05, center_height: 0.06 }
  var job = body(:sphere(ball), Cooling { top: air, side: air, bottom: air })
  job.metal.solid.specific_heat = 1.0
  is_in_mold = each(false, true)
  if is_in_mold {
    block = Cylinder { radius: 0.06, bottom: 0.0, top: 0.12 }
    job.regions.insert(0, Region { material: "sink", temperature: 20.0, shape: :cylinder(block) })
    job.mold_materials["sink"] = MoldMaterial {
      density: 1e9,
      specific_heat: 1e3,
      conductivity: 1e5,
      contact_resistance: 0.02,
    }
  }

  exact = 1e9 / 640.0 * (0.05 / (3.0 * 50.0) + 0.05 * 0.05 / (6.0 * 200.0))
  seconds = last_to_freeze(finished(job), :feeder)?.time else panic("it didn't freeze")
  expect (seconds / exact).is_near(1.0, 0.01)
}
