// Surfaces with ribs, which have more area than smooth ones however few of them the cells show.
import math { pi }
import ./gauge { Setting, measured_area }
import ./grid { Grid }
import ./job { Cooling, Job, Region, Surface, Timing }
import ./materials { MoldMaterial }
import ./polygons { Corners }
import ./quantities { NonNegative }
import ./samples { aluminum, finished, round_region }
import ./shapes { Cylinder, Shape }

const smooth_bar = Shape.cylinder(Cylinder { radius: 0.02, bottom: 0.0, top: 0.06 })

// This has the same volume. Its 45° ribs are 1 mm deep and 2 mm apart.
fn ribbed_bar() -> Shape {
  var corners: Corners = [(0.0195, 0.06), (0.0, 0.06), (0.0, 0.0)]
  for at in 0..60 {
    corners.push((if at % 2 == 0 { 0.0195 } else { 0.0205 }, F64(at) / 1000.0))
  }

  :polygon(corners)
}

fn freezing_time(bar: Shape, rows: Int, is_in_die: Bool) -> F64 {
  air = Surface { ambient: 25.0, heat_transfer: 100.0 }
  var job = Job {
    grid: Grid { radius: 0.025, height: 0.06, columns: rows * 5 / 12, rows },
    metal: aluminum,
    regions: [
      Region { material: "casting", temperature: 730.0, shape: bar },
      round_region("feeder", radius: 0.005, top: 0.06, temperature: 730.0),
    ],
    cooling: Cooling { top: air, side: air, bottom: air },
    time: Timing { end: 7200.0, report_every: 600.0 },
  }

  if is_in_die {
    (job.grid.radius, job.grid.columns, job.cooling) = (0.06, rows, Cooling {})
    job.regions.insert(0, round_region("die", radius: 0.06, top: 0.06, temperature: 25.0))
    job.mold_materials["die"] = MoldMaterial {
      density: 7200.0,
      specific_heat: 550.0,
      conductivity: 45.0,
      contact_resistance: 0.0005,
    }
  }

  finished(job).frozen_at.filter_map(time => time).max_by(time => time) else panic("nothing froze")
}

// Cells are 2.5, 1.25, 1 and 0.5 mm.
test "a ribbed bar takes at most 2% longer to freeze than a smooth one, bare or in a die" {
  set_time_limit(120s)
  (rows, is_in_die) = (each(24, 48, 60, 120), each(false, true))
  expect freezing_time(ribbed_bar(), rows, is_in_die)
    <= 1.02 * freezing_time(smooth_bar, rows, is_in_die)
}

type Degrees = Int where 0 <= it <= 90
type Quarters = Int where 1 <= it <= 32
type Hundredths = Int where 0 <= it <= 99

table Depth | cells: F64 {
  faint     | 0.05
  shallow   | 0.4
  even      | 1.0
  deep      | 3.0
}

// The area of an outline that's turned about the axis.
fn turned_area(corners: [(F64, F64)]) -> F64 {
  List
    .filled_by(corners.size, at => {
      ((r0, z0), (r1, z1)) = (corners[at], corners[(at + 1) % corners.size])
      pi * (r0 + r1) * (r1 - r0).hypot(z1 - z0)
    })
    .sum()
}

// Cells are 1 mm.
fn polygon_area(corners: [(F64, F64)], setting: Setting) -> F64 {
  shape = Shape.polygon(corners.map(((r, z)) => (NonNegative(r), NonNegative(z))))
  measured_area(shape, Grid { radius: 0.13, height: 0.085, columns: 130, rows: 85 }, setting)
}

// The body is a ring whose section is a tilted plank, 64 by 12 cells, with ribs on one long side.
test "ribs of any size, on any slope, have from the smooth area to their true one, within 2%" (
  tilt: Degrees,
  pitch: Quarters,
  depth: Depth,
  is_barbed: Bool,
  offset: Hundredths,
  setting: Setting,
) {
  count = 256 / pitch
  length = F64(count * pitch) / 4.0
  crest = if is_barbed { 0.2 } else { 0.5 }
  ribs = List.filled_by(count, rib => F64(rib)).flat_map(rib => {
    [(rib, 0.0), (rib + crest, 1.0)].map(
      ((along, out)) => (along * F64(pitch) / 4.0, out * depth.cells)
    )
  })

  back: List<(F64, F64)> = [(length, 0.0), (length, -12.0), (0.0, -12.0)]
  (sine, cosine) = (F64(tilt).to_radians().sin(), F64(tilt).to_radians().cos())
  shift = F64(offset) / 100.0
  [smooth, ribbed] = [back + [(0.0, 0.0)], back + ribs].map(outline => {
    outline.map(
      ((along, out)) => (
        (60.0 + shift + along * sine + out * cosine) / 1000.0,
        (5.0 + 0.37 * shift + along * cosine - out * sine) / 1000.0,
      )
    )
  }) else panic("expected two outlines")

  area = polygon_area(ribbed, setting)
  expect area / polygon_area(smooth, setting) >= 0.98
  expect area / turned_area(ribbed) <= 1.02
}
