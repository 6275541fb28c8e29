// Small jobs that several modules' tests start from.
import ./grid { Grid }
import ./job { Cooling, Job, Region, Surface, Timing }
import ./materials { Metal, MoldMaterial, Phase }
import ./shapes { Cylinder }
import ./simulation { Simulation }

pub const pure = Metal {
  density: 2500.0,
  latent_heat: 400_000.0,
  solidus: 660.0,
  liquidus: 660.0,
  solid: Phase { specific_heat: 1000.0, conductivity: 200.0 },
  liquid: Phase { specific_heat: 1200.0, conductivity: 100.0 },
}

pub const alloy = Metal { ..pure, solidus: 600.0 }
pub const sand = MoldMaterial { density: 1500.0, specific_heat: 1000.0, conductivity: 1.0 }
pub const iron = MoldMaterial { density: 7000.0, specific_heat: 500.0, conductivity: 50.0 }
pub const spray = Surface { ambient: 20.0, heat_transfer: 2000.0 }

// Makes a job from a picture of 1 cm cells, with the axis at the left and the top row first. `C` is
// the casting, `F` the feeder, `s` sand, `i` iron and `.` empty.
pub fn drawn(rows: [Str]) -> Job {
  var regions = List<Region>()
  for row, marks in rows.reversed() {
    for column, mark in marks.bytes {
      (material, temperature) = match mark {
        'C' => ("casting", 700.0)
        'F' => ("feeder", 700.0)
        's' => ("sand", 20.0)
        'i' => ("iron", 20.0)
        else => continue
      }

      ring = Cylinder {
        inner_radius: cm(column),
        radius: cm(column + 1),
        bottom: cm(row),
        top: cm(row + 1),
      }

      regions.push(Region { material, temperature, shape: :cylinder(ring) })
    }
  }

  columns = rows[0].size
  Job {
    grid: Grid { radius: cm(columns), height: cm(rows.size), columns, rows: rows.size },
    metal: pure,
    mold_materials: Map.of_pairs([("sand", sand), ("iron", iron)]),
    regions,
    cooling: Cooling { top: spray, side: spray, bottom: spray },
    time: Timing { end: 10_000.0, report_every: 10.0 },
  }
}

fn cm(count: Int) -> F64 { F64(count) / 100.0 }

pub fn finished(job: Job) -> Simulation {
  var run = Simulation(job)
  while run.ending(job.time.end) is none { run.advance(job.time.end) }
  run.finish()
  run
}
