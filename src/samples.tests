// Small jobs that several modules' tests start from.
import ./grid { Grid }
import ./job { Change, Cooling, Job, Region, Surface, Timing }
import ./materials { Metal, MoldMaterial, Phase }
import ./shapes { Cylinder, Shape }
import ./simulation { Simulation }

pub const pure = Metal {
  density: 2500.0,
  latent_heat: 400_000.0,
  solidus: 660.0,
  liquidus: 660.0,
  solid: Phase { specific_heat: 1000.0, conductivity: 200.0 },
  liquid: Phase { specific_heat: 1200.0, conductivity: 100.0 },
}

pub const alloy = Metal { ..pure, solidus: 600.0 }

// The metal of examples/chilled_ball.json.
pub const aluminum = Metal {
  ..pure,
  density: 2550.0,
  latent_heat: 397_000.0,
  solid: Phase { specific_heat: 1100.0, conductivity: 215.0 },
  liquid: Phase { specific_heat: 1180.0, conductivity: 92.0 },
}

pub const sand = MoldMaterial { density: 1500.0, specific_heat: 1000.0, conductivity: 1.0 }
pub const iron = MoldMaterial { density: 7000.0, specific_heat: 500.0, conductivity: 50.0 }
pub const spray = Surface { ambient: 20.0, heat_transfer: 2000.0 }

// Makes a job from a picture of 1 cm cells, with the axis at the left and the top row first. `C` is
// the casting, `F` the feeder, `s` sand, `i` iron and `.` empty. `c` is casting that starts solid,
// and `h` is iron that's hot enough to melt it.
pub fn drawn(rows: [Str]) -> Job {
  var regions = List<Region>()
  for row, marks in rows.reversed() {
    for column, mark in marks.bytes {
      (material, temperature) = match mark {
        'C' => ("casting", 700.0)
        'F' => ("feeder", 700.0)
        's' => ("sand", 20.0)
        'i' => ("iron", 20.0)
        'c' => ("casting", 595.0)
        'h' => ("iron", 1400.0)
        else => continue
      }

      ring = Cylinder {
        inner_radius: cm(column),
        radius: cm(column + 1),
        bottom: cm(row),
        top: cm(row + 1),
      }

      regions.push(Region { material, temperature, shape: :cylinder(ring) })
    }
  }

  columns = rows[0].size
  Job {
    grid: Grid { radius: cm(columns), height: cm(rows.size), columns, rows: rows.size },
    metal: pure,
    mold_materials: Map.of_pairs([("sand", sand), ("iron", iron)]),
    regions,
    cooling: Cooling { top: spray, side: spray, bottom: spray },
    time: Timing { end: 10_000.0, report_every: 10.0 },
  }
}

pub fn region_of(material: Str, shape: Shape) -> Region {
  Region { material, temperature: 20.0, shape }
}

// A cylinder, or a tube if it has an inner radius. Its sizes are in meters.
pub fn round_region(
  material: Str,
  radius: F64,
  top: F64,
  bottom: F64 = 0.0,
  inner_radius: F64 = 0.0,
  temperature: F64 = 20.0,
) -> Region {
  Region { material, temperature, shape: :cylinder(Cylinder { radius, inner_radius, bottom, top }) }
}

fn cm(count: Int) -> F64 { F64(count) / 100.0 }

pub fn finished(job: Job) -> Simulation {
  var run = Simulation(job)
  while run.ending(job.time.end) is none { run.advance(job.time.end) }
  run.finish()
  run
}

pub table Filling | mark: Str {
  casting         | "C"
  feeder          | "F"
  sand            | "s"
  iron            | "i"
  empty           | "."
  solid_casting   | "c"
  hot_iron        | "h"
}

pub type Tenths = Int where 0 <= it <= 9

// A mold of 3 by 4 cells for tests to generate, with some casting at one corner and a feeder at
// the opposite one.
pub data AnyMold {
  fillings: [Filling; 10],
  is_pure: Bool,
  cutoff: Tenths,
  has_contact_resistance: Bool,
  is_insulated: [Bool; 3],
}

pub fn AnyMold.job(self) -> Job {
  marks = "C{@fillings.map(filling => filling.mark).join("")}F"
  var job = drawn([marks[..3], marks[3..6], marks[6..9], marks[9..]])
  job.metal = if @is_pure { pure } else { alloy }
  job.liquid_cutoff = F64(@cutoff) / 10.0
  if @has_contact_resistance {
    job.mold_materials["iron"] = MoldMaterial { ..iron, contact_resistance: 2e-4 }
  }

  if @is_insulated[0] { job.cooling.top = none }
  if @is_insulated[1] { job.cooling.side = none }
  if @is_insulated[2] { job.cooling.bottom = none }
  job
}

pub table Treatment | ambient: F64 | heat_transfer: F64 {
  covered           | 20.0         | 0.0
  open              | 25.0         | 50.0
  quenched          | 10.0         | 9000.0
  heated            | 1200.0       | 4000.0
}

// For the top, the side and the bottom, up to three changes, each with the wait before it. Some
// fall together, and some after a short run's end.
pub data AnyChanges { by_surface: [[(Tenths, Treatment)?; 3]; 3] }

// Surfaces that are insulated stay so.
pub fn AnyChanges.added_to(self, take job: Job) -> Job {
  if edit job.cooling.top is some(top) { top.changes = @list(0) }
  if edit job.cooling.side is some(side) { side.changes = @list(1) }
  if edit job.cooling.bottom is some(bottom) { bottom.changes = @list(2) }
  job
}

fn AnyChanges.list(self, surface: Size) -> List<Change> {
  var changes = List<Change>(), at = 0.0
  for drawn_change in @by_surface[surface] {
    (wait, treatment) = drawn_change else continue
    at += 0.05 + 0.45 * F64(wait)
    changes.push(Change { at, ambient: treatment.ambient, heat_transfer: treatment.heat_transfer })
  }

  changes
}
