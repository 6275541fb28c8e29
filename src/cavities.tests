import math { pi }
import ./crossings { Span }
import ./grid { Grid }
import ./job { Cooling, Job, Timing }
import ./materials { Metal }
import ./samples { AnyMold, alloy, drawn, finished, pure, spray }
import ./shapes { Cylinder }
import ./simulation { Simulation }
import ./stepper { Rejected }

// The volume of a 1 cm cell at the axis. Those farther out have 3, 5 and 7 times as much.
const core = pi * 1e-6

fn shrinking(rows: [Str], shrinkage: F64, cooling: Cooling) -> Job {
  Job { ..drawn(rows), metal: Metal { ..pure, shrinkage }, cooling }
}

fn cavities_of(run: Simulation) -> Cavities { run.cavities else panic("the metal doesn't shrink") }

fn in_cores(volumes: [F64]) -> List<F64> { volumes.map(volume => (volume / core).round_to(9)) }

test "metal that doesn't shrink has no cavities to follow" {
  expect finished(drawn(["F", "C"])).cavities is none
}

test "a feeder that holds too little leaves the pipe in the casting, with no pocket" {
  run = finished(shrinking(["F", "C", "C", "C"], 0.3, Cooling { bottom: spray }))
  cavities = cavities_of(run)
  expect in_cores(cavities.by_cell()) == [0.0, 0.0, 0.2, 1.0] and cavities.pockets.is_empty()
  pipe = Cavity(run.layout, cavities.pipe)
  expect in_cores([pipe.volume, pipe.in_casting]) == [1.2, 0.2]
  expect pipe.extent == Extent { inner_radius: 0.0, outer_radius: 0.01, bottom: 0.02, top: 0.04 }
}

test "a feeder below its casting gives it nothing" {
  run = finished(shrinking(["C", "C", "F"], 0.05, Cooling { top: spray }))
  expect in_cores(cavities_of(run).by_cell()) == [0.05, 0.05, 0.05]
}

test "a cell holds its liquid fraction if it starts above the cutoff, and otherwise nothing" {
  var job = shrinking(["F", "C", "C"], 0.1, Cooling { bottom: spray })
  job.metal = Metal { ..alloy, shrinkage: 0.1 }
  (job.regions[0].temperature, job.regions[1].temperature) = (612.0, 630.0)
  expect in_cores(cavities_of(finished(job)).by_cell()) == [0.0, 0.0, 0.15]
}

test "a pocket's cavity begins when it's cut off, whatever the steps and the grouping" {
  var job = shrinking(["..CF"], 0.1, Cooling { side: spray })
  for edit region in job.regions { region.temperature = 660.0 }
  (step, pocket_time) = each((0.1, 1e-3), (0.1, 1.5), (0.7, 1e-3), (0.7, 1.5), (100.0, 1e-3))
  job.time = Timing { end: 100.0, report_every: 100.0, min_step: step, max_step: step }
  (job.liquid_cutoff, job.tolerances.pocket_time) = (0.4, pocket_time)
  run = finished(job)
  cavities = cavities_of(run)
  (pipe, pocket) = (Cavity(run.layout, cavities.pipe), Cavity(run.layout, cavities.pockets[0]))

  // In short steps both cells stay at the melting point, and the casting is 58% liquid when the
  // feeder falls to 40%. A long step takes both far below it, and the pocket comes and goes within
  // it.
  solid = if step < 1.0 { 5.0 * 0.42 } else { 5.0 - run.log.pockets[0].liquid_volume / core }
  before = solid * 0.1 / 0.9
  expect (pipe.in_casting / core).is_near(before, 1e-9)
  expect (pipe.volume / core).is_near(before + 0.7, 1e-9)
  expect (pocket.volume / core).is_near(0.5 - before, 1e-9)
}

test "cells that pass the cutoff together leave all of their cavity to the pipe" {
  var job = shrinking(["..CF"], 0.1, Cooling { side: spray })
  job.time = Timing { end: 100.0, report_every: 100.0, min_step: 100.0, max_step: 100.0 }
  job.tolerances.pocket_time = 50.0
  cavities = cavities_of(finished(job))
  expect cavities.pockets.is_empty() and in_cores(cavities.by_cell()) == [0.0, 0.0, 0.5, 0.7]
}

// Takes the cells of "FCCCCCC" through some steps. A digit is a cell's liquid fraction in tenths,
// `+` is wholly liquid and the cutoff is 0.35. Returns the cells that have some of the pipe, and
// then of each pocket's cavity.
fn owners(start: Str, steps: [Str]) -> List<List<Size>> {
  var layout = Layout(shrinking(["FCCCCCC"], 0.01, Cooling {}))
  melted = layout.metal.melted_enthalpy()
  instants = List.filled_by(steps.size + 1, at => {
    marks = if at == 0 { start } else { steps[at - 1] }
    Instant {
      time: F64(at),
      enthalpy: marks.bytes.map(mark => F64(mark.to_digit(10) else 10) / 10.0 * melted),
    }
  })

  layout.start_enthalpy = instants[0].enthalpy
  var log = PocketLog(layout, layout.start_enthalpy.map(enthalpy => enthalpy > 0.35 * melted), 1e-3)
  var cavities = Cavities(layout, log)
  for at in 1..instants.size {
    span = Frozen.of(Span { start: instants[at - 1], end: instants[at] })
    crossings = span.crossings(layout.metal_cells(), 0.35 * melted)
    log.note_step(layout, span, crossings, (now, group) => cavities.note_check(layout, now, group))
    cavities.note_step(layout, log, span.end)
  }

  ([cavities.pipe] + cavities.pockets).map(hollows => hollows.keys().sorted())
}

test "the parts of a pocket keep its number" {
  expect owners("+0+++++", ["+0++0++", "+09+0+9"]) == [[], [2, 4, 6]]
}

test "a pocket that's fed again adds to the pipe, and is a new one if it's cut off again" {
  expect owners("+0+++++", ["+09++++", "++9++++", "++99+++", "+099+++", "+0999++"])
    == [[3], [2], [4]]
}

test "pockets that melt together go on under the lowest number" {
  expect owners("+0++0++", ["+0++09+", "+0+++9+", "+0+++99"]) == [[], [6], [5]]
}

test "only the part of a pocket that melts into another takes its number" {
  expect owners("+0+0+++", ["+0+0+0+", "+0+++0+", "+0++909"]) == [[], [4], [5, 6]]
}

test "a pocket that melts into fed liquid just as that's cut off is part of the new pocket" {
  expect owners("+7+0+++", ["+0+7+++", "+0+7++9"]) == [[1], [], [6]]
}

test "melting gives no liquid back, and solid grows only below the lowest fraction so far" {
  expect owners("+5+0+++", ["+++++++", "+5+5+++"]) == [[], []]
  expect owners("+++++++", ["++++++0", "+++++++"]) == [[6]]
  expect owners("++++++0", ["+++++++", "++++++0"]) == [[]]
}

test "in any mold, shrinkage changes no heat, step, path or pocket" (mold: AnyMold) {
  var job = mold.job()
  (job.time.min_step, job.time.end) = (0.5, 10.0)
  plain = finished(job)
  job.metal.shrinkage = 0.4
  run = finished(job)
  expect run.stepper.heat == plain.stepper.heat and run.stepper.steps == plain.stepper.steps
  expect run.log.pockets == plain.log.pockets and run.frozen_at == plain.frozen_at
  expect run.log.tracker.liquid_at_check == plain.log.tracker.liquid_at_check
  expect run.log.tracker.fed == plain.log.tracker.fed
}

test "a grid whose volumes overflow stops at its first step, with no cavity" {
  var job = shrinking(["CF"], 0.1, Cooling {})
  job.grid = Grid { radius: 2e200, height: 5e-324, columns: 2, rows: 2 }
  for at, edit region in job.regions {
    (inner_radius, radius) = (F64(at) * 1e200, F64(at + 1) * 1e200)
    region.shape = :cylinder(Cylinder { inner_radius, radius, bottom: 0.0, top: 5e-324 })
  }

  var run = Simulation(job)
  expect job.grid.volume(0).is_nan()
  expect run.advance(1.0) fails Rejected { .. }
  run.finish()
  expect cavities_of(run).by_cell() == [0.0, 0.0, 0.0, 0.0]
}
