import math { pi }
import ./grid { Extent }
import ./job { Change, Cooling, Surface, Timing }
import ./pocket_log { Pocket }
import ./samples { AnyMold, alloy, drawn, finished, pure, spray }

const necked = ["FFFF", "FFFF", "FFFF", "FFFF", "C...", "C...", "C...", "CCC.", "CCC.", "CCC."]

test "a casting that's cooled from below freezes toward its feeder, with no pocket" {
  job = Job {
    ..drawn(["FF", "CC", "CC", "CC"]),
    cooling: Cooling { bottom: spray },
    metal: each(pure, alloy),
  }

  run = finished(job)
  expect run.is_frozen_for_good() and run.log.pockets.is_empty()
  expect [0, 2, 4, 6].filter_map(cell => run.frozen_at[cell]).is_sorted()
}

test "a bar that freezes evenly isn't broken into pockets by rounding" {
  job = Job {
    ..drawn(["FFF", "CCC", "CCC", "CCC", "CCC"]),
    cooling: Cooling { side: spray },
    metal: each(pure, alloy),
  }

  expect finished(job).log.pockets.is_empty()
}

test "a thin neck cuts off the body below it, once" {
  pockets = finished(Job { ..drawn(necked), metal: each(pure, alloy) }).log.pockets
  expect pockets is [pocket] and pocket.was_fed and pocket.extent.top <= 0.05
}

// Everything stays at the melting point, so each cell loses just its own faces' heat. The feeder's
// ring has 8/7 cm² of cooled face for each cm³, and the casting's has 4/5.
fn tube(cutoff: F64, step: F64) -> Job {
  var job = drawn(["..CF"])
  for edit region in job.regions { region.temperature = 660.0 }
  job.metal.solid = job.metal.liquid
  time = Timing { end: 100.0, report_every: 100.0, min_step: step, max_step: step }
  Job { ..job, cooling: Cooling { side: spray }, liquid_cutoff: cutoff, time }
}

test "a pocket's time, place and ring volume match a calculation by hand, whatever the step" {
  cutoff = each(0.4, 0.7)
  [pocket] =
    finished(tube(cutoff, each(0.01, 0.7, 2.0))).log.pockets else panic("expected one pocket")
  flux = 640.0 / (1.0 / 2000.0 + 0.005 / 100.0)
  expect pocket.time.is_near((1.0 - cutoff) * 1e9 / (flux * 800.0 / 7.0), 1e-9)
  expect pocket.center.r.is_near(0.025, 1e-12) and pocket.center.z.is_near(0.005, 1e-12)
  expect pocket.volume.is_near(pi * (0.03 * 0.03 - 0.02 * 0.02) * 0.01, 1e-18)
  expect (pocket.liquid_volume / pocket.volume).is_near(1.0 - 0.7 * (1.0 - cutoff), 1e-9)
}

test "a pocket of several cells has the place and the ring volume that are worked out by hand" {
  // The neck starts solid, which leaves an L turned about the axis.
  [pocket] = Simulation(drawn([".Fi", ".ci", ".Ci", ".CC"])).log.pockets else panic("expected one")
  expect pocket.cells == [1, 2, 4]

  // A tube from r 1 to 2 cm is 2 cm tall, and one from 2 to 3 cm is 1 cm tall.
  (inner, outer) = (pi * 3e-4 * 0.02, pi * 5e-4 * 0.01)
  expect pocket.volume.is_near(inner + outer, 1e-18)
  expect pocket.center.r.is_near((0.015 * inner + 0.025 * outer) / (inner + outer), 1e-12)
  expect pocket.center.z.is_near((0.01 * inner + 0.005 * outer) / (inner + outer), 1e-12)
  expect pocket.extent == Extent { inner_radius: 0.01, outer_radius: 0.03, bottom: 0.0, top: 0.02 }
}

test "a pocket that forms and freezes within one step is still reported" {
  run = finished(tube(0.3, 100.0))
  expect run.stepper.steps.size == 1 and run.is_frozen_for_good()
  expect run.log.pockets is [pocket] and pocket.cells == [2] and pocket.time < 100.0
}

// Both cells stay at the melting point. The feeder passes the cutoff at 6.01563 s, and the casting
// 0.27 ms later.
fn near_tie(pocket_time: F64) -> Job {
  var job = drawn(["F", "C"])
  for edit region in job.regions { region.temperature = 660.0 }
  job.metal.solid = job.metal.liquid
  job.cooling = Cooling { top: spray, bottom: Surface { ..spray, heat_transfer: 1999.9 } }
  job.tolerances.pocket_time = pocket_time
  job
}

fn pockets_with_pause(job: Job, pause: F64) -> List<Pocket> {
  var run = Simulation(job)
  for until in [pause, 7.0] {
    while run.time() < until { run.advance(until) }
  }

  run.log.pockets
}

test "cells that pass the cutoff together do so even if a step ends between them" {
  pause = each(5.0, 6.0156, 6.0157, 6.0158, 6.016)
  expect pockets_with_pause(near_tie(1e-3), pause).is_empty()
  expect pockets_with_pause(near_tie(1e-4), pause) is [pocket]
    and pocket.time.is_near(6.015625, 1e-9)
}

test "a pocket is measured as it was when it formed, even if it's found many steps later" {
  var job = tube(0.4, 0.1)
  job.tolerances.pocket_time = 1.5
  expect finished(job).log.pockets is [pocket]
    and pocket.time.is_near(4.51171875, 1e-9)
    and (pocket.liquid_volume / pocket.volume).is_near(0.58, 1e-9)
}

test "liquid that's walled off from the start is reported at time 0" {
  pockets = finished(drawn(["FCsC"])).log.pockets
  expect pockets[0].time == 0.0 and pockets[0].cells == [3] and not pockets[0].was_fed
}

test "solid metal in a furnace isn't taken for finished, and loses its freezing time as it melts" {
  var job = Job {
    ..drawn(["F", "C"]),
    cooling: Cooling { top: Surface { ..spray, ambient: 900.0 } },
  }

  for edit region in job.regions { region.temperature = 600.0 }
  job.time.end = 200.0
  expect Simulation(job).frozen_at == [0.0, 0.0]
  run = finished(job)
  expect run.time() == 200.0
    and run.frozen_at == [none, none]
    and run.log.tracker.fed == [true, true]
}

test "solid metal isn't taken for finished while anything is above its solidus" {
  (degrees, is_over) = each((590.0, true), (630.0, false))
  var job = Job { ..drawn(["Fh", "Ch"]), metal: alloy, cooling: Cooling {} }
  for edit region in job.regions { region.temperature = 590.0 }
  furnace = Job { ..job, cooling: Cooling { top: Surface { ..spray, ambient: degrees } } }
  expect Simulation(furnace).is_frozen_for_good() == is_over

  job.regions[1].temperature = degrees
  expect Simulation(job).is_frozen_for_good() == is_over
}

// The spray freezes all of the metal within 30 s.
fn sprayed_bar(take changes: List<Change>) -> Job {
  var job = Job { ..drawn(["F", "C"]), cooling: Cooling { top: Surface { ..spray, changes } } }
  job.time.end = 300.0
  job
}

fn ambient_from(at: F64, ambient: F64) -> Change { Change { at, ambient, heat_transfer: 2000.0 } }

test "solid metal isn't taken for finished while a furnace is still to come" {
  run = finished(sprayed_bar([ambient_from(50.0, 30.0), ambient_from(60.0, 900.0)]))
  expect run.ending(300.0) == :end_time and run.frozen_at == [none, none]
}

test "a run ends early once its last furnace is over" {
  run = finished(sprayed_bar([ambient_from(60.0, 900.0), ambient_from(200.0, 20.0)]))
  expect run.time() < 250.0 and run.frozen_at.all(time => time is some(at) and at > 200.0)

  var job = sprayed_bar([])
  job.cooling.top = Surface { ..spray, ambient: 900.0, changes: [ambient_from(5.0, 20.0)] }
  expect finished(job).time() < 50.0
}

test "a change that can't melt the metal, or comes too late to, doesn't keep a run going" {
  change = each(ambient_from(60.0, 660.0), ambient_from(300.0, 900.0), ambient_from(1e9, 900.0))
  expect finished(sprayed_bar([change])).stepper.steps == finished(sprayed_bar([])).stepper.steps
}

test "a furnace at the end time doesn't count against metal that froze in the last step" {
  var job = sprayed_bar([ambient_from(100.0, 900.0)])
  job.time = Timing { end: 100.0, report_every: 100.0, min_step: 100.0, max_step: 100.0 }
  run = finished(job)
  expect run.time() == 100.0 and run.ending(100.0) == :frozen
}

test "in any mold, the pockets of each step agree with its liquid fractions" (mold: AnyMold) {
  var job = mold.job()
  job.time.min_step = 0.2
  var run = Simulation(job)
  while run.time() < 10.0 {
    before = copy run
    run.advance(10.0)
    pockets = run.log.pockets[before.log.pockets.size..]
    earliest = before.log.open_group?.last_time else before.time()
    expect pockets.all(pocket => earliest <= pocket.time <= run.time())
    if run.log.open_group is some(group) {
      expect run.time() - group.first_time <= job.tolerances.pocket_time
    } else {
      expect run.log.tracker.liquid_at_check == run.log.liquid_now
    }

    for cell in run.metal_cells {
      fraction = job.metal.liquid_fraction(run.stepper.heat.enthalpy[cell])
      expect run.log.liquid_now[cell] == (fraction > job.liquid_cutoff)
      expect (run.frozen_at[cell] is none) == (fraction > 0.0)
      if before.log.tracker.fed[cell] and run.log.tracker.is_trapped(cell) {
        expect pockets.count(pocket => pocket.cells.has(cell)) == 1
      }
    }
  }
}
