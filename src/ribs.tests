// Surfaces with ribs, which have more area than smooth ones however few of them the cells show.
import ./grid { Grid }
import ./job { Cooling, Job, Region, Surface, Timing }
import ./materials { MoldMaterial }
import ./samples { aluminum, finished }
import ./shapes { Corners, Cylinder, Shape }

const smooth_bar = Shape.cylinder(Cylinder { radius: 0.02, bottom: 0.0, top: 0.06 })

// This has the same volume. Its 45° ribs are 1 mm deep and 2 mm apart.
fn ribbed_bar() -> Shape {
  var corners: Corners = [(0.0195, 0.06), (0.0, 0.06), (0.0, 0.0)]
  for at in 0..60 {
    corners.push((if at % 2 == 0 { 0.0195 } else { 0.0205 }, F64(at) / 1000.0))
  }

  :polygon(corners)
}

fn freezing_time(bar: Shape, rows: Int, is_in_die: Bool) -> F64 {
  air = Surface { ambient: 25.0, heat_transfer: 100.0 }
  core = Cylinder { radius: 0.005, bottom: 0.0, top: 0.06 }
  var job = Job {
    grid: Grid { radius: 0.025, height: 0.06, columns: rows * 5 / 12, rows },
    metal: aluminum,
    regions: [
      Region { material: "casting", temperature: 730.0, shape: bar },
      Region { material: "feeder", temperature: 730.0, shape: :cylinder(core) },
    ],
    cooling: Cooling { top: air, side: air, bottom: air },
    time: Timing { end: 7200.0, report_every: 600.0 },
  }

  if is_in_die {
    die = Cylinder { radius: 0.06, bottom: 0.0, top: 0.06 }
    (job.grid.radius, job.grid.columns, job.cooling) = (0.06, rows, Cooling {})
    job.regions.insert(0, Region { material: "die", temperature: 25.0, shape: :cylinder(die) })
    job.mold_materials["die"] = MoldMaterial {
      density: 7200.0,
      specific_heat: 550.0,
      conductivity: 45.0,
      contact_resistance: 0.0005,
    }
  }

  finished(job).frozen_at.filter_map(time => time).max_by(time => time) else panic("nothing froze")
}

// Cells are 2.5, 1.25, 1 and 0.5 mm.
test "a ribbed bar takes at most 2% longer to freeze than a smooth one, bare or in a die" {
  set_time_limit(120s)
  (rows, is_in_die) = (each(24, 48, 60, 120), each(false, true))
  expect freezing_time(ribbed_bar(), rows, is_in_die)
    <= 1.02 * freezing_time(smooth_bar, rows, is_in_die)
}
