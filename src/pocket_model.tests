// Compares a run's pockets with those of a plain model, which looks back over the enthalpies of the
// whole run. It shares no code with the program, and has to stay that way.
import math { pi }
import ./job { Job }
import ./pocket_log { Pocket }
import ./samples { AnyChanges, AnyMold, alloy, drawn, pure }
import ./simulation { Simulation }

// `melted` is each cell's enthalpy as a share of what melts the metal, and -1 if it isn't metal.
pub data Frame { time: F64, melted: List<F64> }

pub fn frame_of(run: Simulation) -> Frame {
  metal = run.layout.metal
  specific_heat = (metal.solid.specific_heat + metal.liquid.specific_heat) / 2.0
  whole = metal.density * (metal.latent_heat + specific_heat * (metal.liquidus - metal.solidus))
  melted = List.filled_by(run.layout.roles.size, cell => {
    if run.layout.roles[cell] is :casting | :feeder {
      run.stepper.heat.enthalpy[cell] / whole
    } else {
      -1.0
    }
  })

  Frame { time: run.time(), melted }
}

pub fn melted_at(frames: [Frame], time: F64, cell: Size) -> F64 {
  next =
    frames.find_where(frame => frame.time > time) else return frames[frames.size - 1].melted[cell]
  (early, late) = (frames[next - 1], frames[next])
  weighted = early.melted[cell] * (late.time - time) + late.melted[cell] * (time - early.time)
  weighted / (late.time - early.time)
}

pub data Flip { time: F64, cell: Size }

// Finds by bisection each moment at which a cell passes the cutoff.
pub fn flips(frames: [Frame], cutoff: F64) -> List<Flip> {
  var found = List<Flip>()
  for next in 1..frames.size {
    for cell, melted in frames[next].melted {
      was_liquid = frames[next - 1].melted[cell] > cutoff
      if was_liquid == (melted > cutoff) { continue }
      var low = frames[next - 1].time, high = frames[next].time
      for _ in 0..60 {
        middle = (low + high) / 2.0
        is_liquid = melted_at(frames[next - 1..=next], middle, cell) > cutoff
        if is_liquid == was_liquid { low = middle } else { high = middle }
      }

      found.push(Flip { time: high, cell })
    }
  }

  found.sorted_by(flip => flip.time)
}

// The bodies of liquid, found by merging any two that are side by side.
pub fn bodies(columns: Int, liquid: [Bool]) -> List<List<Size>> {
  var found = List<List<Size>>()
  for cell, is_liquid in liquid {
    if not is_liquid { continue }
    var merged: List<Size> = [cell], others = List<List<Size>>()
    for body in found {
      is_beside = body.any(other => {
        (cell / columns - other / columns).abs() + (cell % columns - other % columns).abs() == 1
      })

      if is_beside { merged.extend(body) } else { others.push(body) }
    }

    found = others + [merged.sorted()]
  }

  found
}

pub data Expected { time: F64, was_fed: Bool, cells: List<Size> }

pub fn expected_pockets(job: Job, is_feeder: [Bool], frames: [Frame]) -> List<Expected> {
  var left = flips(frames, job.liquid_cutoff), time = 0.0, found = List<Expected>()
  var liquid = frames[0].melted.map(melted => melted > job.liquid_cutoff)
  var was_liquid = List.filled(liquid.size, false), was_fed = List<Size>()
  loop {
    var fed = List<Size>()
    for cells in bodies(job.grid.columns, liquid) {
      if cells.any(cell => is_feeder[cell]) {
        fed.extend(cells)
      } else if cells.any(cell => was_fed.has(cell)) {
        found.push(Expected { time, was_fed: true, cells })
      } else if cells.all(cell => not was_liquid[cell]) {
        found.push(Expected { time, was_fed: false, cells })
      }
    }

    (was_liquid, was_fed) = (liquid, fed)
    if left.is_empty() { return found }
    together = left.filter(flip => flip.time - left[0].time <= job.tolerances.pocket_time)
    for flip in together { liquid[flip.cell] = not liquid[flip.cell] }
    time = together[together.size - 1].time
    left.remove_range(0, together.size)
  }
}

// Cells are 1 cm square. By Pappus's theorem, a ring's volume is its section times its girth.
fn expect_measures(pocket: Pocket, columns: Int, frames: [Frame]) {
  var volume = 0.0, liquid = 0.0, r_moment = 0.0, z_moment = 0.0
  var radii = List<F64>(), heights = List<F64>()
  for cell in pocket.cells {
    (r, z) = (0.01 * F64(cell % columns) + 0.005, 0.01 * F64(cell / columns) + 0.005)
    ring = 1e-4 * 2.0 * pi * r
    volume += ring
    liquid += ring * min(melted_at(frames, pocket.time, cell), 1.0)
    r_moment += ring * r
    z_moment += ring * z
    radii.extend([r - 0.005, r + 0.005])
    heights.extend([z - 0.005, z + 0.005])
  }

  expect pocket.volume.is_near(volume, 1e-15) and pocket.liquid_volume.is_near(liquid, 1e-15)
  expect pocket.center.r.is_near(r_moment / volume, 1e-12)
  expect pocket.center.z.is_near(z_moment / volume, 1e-12)
  expect_range(radii, pocket.extent.inner_radius, pocket.extent.outer_radius)
  expect_range(heights, pocket.extent.bottom, pocket.extent.top)
}

fn expect_range(values: [F64], low: F64, high: F64) {
  sorted = values.sorted_by(value => value)
  expect low.is_near(sorted[0], 1e-12) and high.is_near(sorted[sorted.size - 1], 1e-12)
}

// Runs a job, pausing at its report times, and returns its pockets once they've been compared.
fn checked_pockets(job: Job) -> List<Pocket> {
  var run = Simulation(job), frames: List<Frame> = [frame_of(run)], reports = 1
  while run.ending(job.time.end) is none {
    run.advance(job.time.report_time(reports))
    if run.time() == job.time.report_time(reports) { reports += 1 }
    frames.push(frame_of(run))
  }

  run.finish()
  pockets = run.log.pockets
  expected = expected_pockets(job, run.layout.roles.map(role => role is :feeder), frames)
  expect pockets.size == expected.size and pockets.map(pocket => pocket.time).is_sorted()
  for wanted in expected {
    matches = pockets.filter(
      pocket => pocket.cells == wanted.cells and pocket.time.is_near(wanted.time, 1e-9)
    )
    expect matches is [pocket] and pocket.was_fed == wanted.was_fed
  }

  for pocket in pockets { expect_measures(pocket, job.grid.columns, frames) }
  pockets
}

pub table Grouping | seconds: F64 {
  usual            | 1e-3
  within_step      | 0.047
  across_steps     | 0.61
}

test "in any mold, the pockets are just those of the model" (
  mold: AnyMold,
  grouping: Grouping,
  is_coarse: Bool,
) {
  var job = mold.job()
  job.tolerances.pocket_time = grouping.seconds
  job.time.min_step = if is_coarse { 1.0 } else { 0.1 }
  (job.time.end, job.time.report_every) = (10.0, 1.7)
  _ = checked_pockets(job)
}

test "however the cooling changes, the pockets are just those of the model" (
  mold: AnyMold,
  changes: AnyChanges,
  grouping: Grouping,
) {
  var job = changes.added_to(mold.job())
  job.tolerances.pocket_time = grouping.seconds
  (job.time.end, job.time.report_every, job.time.min_step) = (12.0, 1.7, 0.3)
  _ = checked_pockets(job)
}

test "a neck that freezes in stages cuts off two bodies in turn" {
  var job = drawn(["FFF...", "FFF...", "FFF...", "CCC...", "C.....", "CCC.CC", "CCCCCC", "CCC.CC"])
  job.metal = each(pure, alloy)
  job.tolerances.pocket_time = each(Grouping.all).seconds
  job.time.report_every = 0.3
  expect checked_pockets(job).count(pocket => pocket.was_fed and pocket.cells.size > 1) == 2
}

test "hot iron melts a pool that was never fed, which joins the feeder and is then cut off" {
  var job = drawn(["F.", "c.", "ch", "ch", "ch"])
  job.metal = each(pure, alloy)
  job.cooling.side = none
  job.cooling.bottom = none
  expect checked_pockets(job).map(pocket => pocket.was_fed) == [false, true]
}
