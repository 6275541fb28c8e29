// Bars in sand with insulated ends. Each ring of casting stays liquid no longer than the one above
// it, so none is ever cut off from the feeder.
import ./cavities { Cavity }
import ./grid { Grid }
import ./job { Cooling, Job, Surface, Timing }
import ./materials { Metal, MoldMaterial }
import ./samples { aluminum, round_region }
import ./simulation { Simulation }

// The metal has the inner half of the columns, and the feeder the top quarter of the rows.
data Bar {
  diameter: F64 = 0.02,
  height: F64 = 0.04,
  columns: Int = 10,
  rows: Int = 40,
  liquidus: F64 = 660.0,
  feeder_degrees: F64 = 730.0,
  max_step: F64 = 1.0,
  report_every: F64 = 600.0,
}

fn Bar.job(self) -> Job {
  sand = MoldMaterial { density: 1550.0, specific_heat: 1050.0, conductivity: 0.7 }
  (radius, joint) = (@diameter / 2.0, 0.75 * @height)
  Job {
    grid: Grid { radius: @diameter, height: @height, columns: @columns, rows: @rows },
    metal: Metal { ..aluminum, liquidus: @liquidus, shrinkage: 0.03 },
    mold_materials: Map.of_pairs([("sand", sand)]),
    regions: [
      round_region("sand", radius: @diameter, top: @height, temperature: 25.0),
      round_region("casting", radius, top: joint, temperature: 730.0),
      round_region("feeder", radius, top: @height, bottom: joint, temperature: @feeder_degrees),
    ],
    cooling: Cooling { side: Surface { ambient: 25.0, heat_transfer: 10.0 } },
    time: Timing { end: 1e5, report_every: @report_every, max_step: @max_step },
  }
}

// Steps end at the report times, as they do in the command.
fn Bar.frozen(self) -> Simulation {
  job = @job()
  var run = Simulation(job), reports = 1
  while run.frozen_at.count(time => time is not none) < run.metal_cells.size {
    run.advance(job.time.report_time(reports))
    if run.time() >= job.time.report_time(reports) { reports += 1 }
  }

  run.finish()
  run
}

test "a small bar of pure metal has no pocket, and no cavity in its casting" {
  run = each(Bar {}, Bar { columns: 40, rows: 80, feeder_degrees: 750.0 }).frozen()
  expect run.log.pockets.is_empty()
  expect run.cavities is some(cavities) and Cavity(run.layout, cavities.pipe).in_casting == 0.0
}

test "a large bar has no pocket, though it takes thousands of steps to freeze" {
  bar = Bar { diameter: 0.2, height: 0.4, columns: 6, rows: 12, report_every: 10.0 }
  expect each(bar, Bar { ..bar, height: 2.0, liquidus: 670.0 }).frozen().log.pockets.is_empty()
}

type Millimeters = Int where 20 <= it <= 200
type Few = Int where 2 <= it <= 5
type Seconds = Int where 1 <= it <= 5
type Tenths = Int where 20 <= it <= 6000

table Range | liquidus: F64 {
  pure      | 660.0
  narrow    | 660.01
  wide      | 700.0
}

table Head | degrees: F64 {
  even     | 730.0
  warm     | 730.01
  hot      | 750.0
}

test "any bar that freezes evenly, or toward its feeder, has no pocket" (
  diameter: Millimeters,
  slenderness: Few,
  half_columns: Few,
  quarter_rows: Few,
  range: Range,
  head: Head,
  max_step: Seconds,
  report_every: Tenths,
) {
  bar = Bar {
    diameter: F64(diameter) / 1000.0,
    height: F64(diameter * slenderness) / 1000.0,
    columns: 2 * half_columns,
    rows: 4 * quarter_rows,
    liquidus: range.liquidus,
    feeder_degrees: head.degrees,
    max_step: F64(max_step),
    report_every: F64(report_every) / 10.0,
  }

  expect bar.frozen().log.pockets.size == 0
}
