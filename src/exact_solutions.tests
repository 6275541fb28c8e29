// Compares whole runs with problems that have exact answers.
import ./grid { Grid }
import ./job { Cooling, Job, Region, Surface, Timing }
import ./materials { Metal, Phase }
import ./samples { finished, pure }
import ./shapes { Cylinder }

// A bare cylinder of metal that fills the grid, with its upper half as the feeder.
fn ingot(grid: Grid, metal: Metal, temperature: F64, cooling: Cooling, time: Timing) -> Job {
  lower = Cylinder { radius: grid.radius, bottom: 0.0, top: grid.height / 2.0 }
  upper = Cylinder { radius: grid.radius, bottom: grid.height / 2.0, top: grid.height }
  regions: List<Region> = [
    Region { material: "casting", temperature, shape: :cylinder(lower) },
    Region { material: "feeder", temperature, shape: :cylinder(upper) },
  ]
  Job { grid, metal, regions, cooling, time }
}

fn held_at(ambient: F64) -> Surface { Surface { ambient, heat_transfer: 1e12 } }

// Neumann's solution for the depth that has frozen, from 760 °C against a wall at 360 °C.
fn neumann_depth(seconds: F64) -> F64 {
  solid = 200.0 / (2500.0 * 1000.0)
  liquid = 100.0 / (2500.0 * 1200.0)
  root_pi = 1.772453850905516
  var low = 0.0, high = 0.1
  for _ in 0..60 {
    rate = (low + high) / 2.0
    drawn =
      200.0 * 300.0 * (-rate * rate / solid).exp() / ((rate / solid.sqrt()).erf() * solid.sqrt())
    supplied = 100.0 * 100.0 * (-rate * rate / liquid).exp()
      / ((rate / liquid.sqrt()).erfc() * liquid.sqrt())
    if drawn - supplied > 2500.0 * 400_000.0 * rate * root_pi { low = rate } else { high = rate }
  }

  2.0 * low * seconds.sqrt()
}

test "a flat front is within 0.5% of Neumann's solution" {
  end = each(10.0, 40.0)
  grid = Grid { radius: 0.01, height: 0.3, columns: 1, rows: 300 }
  time = Timing { end, report_every: end }
  run = finished(ingot(grid, pure, 760.0, Cooling { bottom: held_at(360.0) }, time))
  depth = run.stepper.heat.enthalpy.sum(enthalpy => 1.0 - pure.liquid_fraction(enthalpy)) * 0.001
  expect (depth / neumann_depth(end)).is_near(1.0, 0.005)
}

test "a round front is within 1% of the exact time, when only latent heat counts" {
  phase = Phase { specific_heat: 1.0, conductivity: 200.0 }
  metal = Metal { ..pure, solid: phase, liquid: phase }
  grid = Grid { radius: 0.1, height: 0.02, columns: 40, rows: 2 }
  time = Timing { end: 200.0, report_every: 200.0, max_step: 0.1 }
  run = finished(ingot(grid, metal, 660.0, Cooling { side: held_at(560.0) }, time))
  whole_time = 2500.0 * 400_000.0 * 0.1 * 0.1 / (4.0 * 200.0 * 100.0)
  for column in [1, 10, 20, 30] {
    share = F64(column) / 40.0
    exact = whole_time * (1.0 - share * share + 2.0 * share * share * share.ln())
    expect run.frozen_at[column] is some(seconds) and (seconds / exact).is_near(1.0, 0.01)
  }
}

test "a solid cylinder's axis cools within 1% of the Bessel series" {
  grid = Grid { radius: 0.1, height: 0.02, columns: 40, rows: 2 }
  time = Timing { end: 25.0, report_every: 25.0, max_step: 0.05 }
  var run = finished(ingot(grid, pure, 500.0, Cooling { side: held_at(0.0) }, time))
  while run.time() < 25.0 { run.advance(25.0) }
  fourier = 8e-5 * 25.0 / (0.1 * 0.1)
  exact = 500.0 * (1.60197 * (-5.78319 * fourier).exp() - 1.0648 * (-30.47126 * fourier).exp())
  expect run.temperature(0) is some(degrees) and (degrees / exact).is_near(1.0, 0.01)
}
