// Compares a run's cavities with those of a plain model of the rules in README.md, which looks back
// over the enthalpies of the whole run. It shares no code with the program, and has to stay that
// way.
import math { pi }
import ./job { Job }
import ./materials { Metal }
import ./pocket_model {
  Expected, Frame, Grouping, bodies, expected_pockets, flips, frame_of, melted_at,
}
import ./samples { AnyChanges, AnyMold, alloy, drawn, pure }
import ./simulation { Simulation }

// An owner is 0 for the pipe, or a pocket's number. `cavity` is by owner, and then by cell.
type Model {
  columns: Int,
  shrinkage: F64,
  is_liquid: List<Bool>,
  liquid: List<F64>,
  lowest: List<F64>,
  owner: List<Size?>,
  cavity: List<List<F64>>,
}

// Cells are 1 cm square, and volumes here are in cm3.
fn ring(columns: Int, cell: Size) -> F64 { pi * F64(2 * (cell % columns) + 1) }

// The sets of open cells that are joined without rising above a row.
fn basins(columns: Int, open: [Bool], row: Int) -> List<List<Size>> {
  bodies(columns, List.filled_by(open.size, cell => open[cell] and cell / columns <= row))
}

// Returns what each of a row's cells is given toward its loss.
fn Model.supply(edit self, owner: Size, row: [Size], losses: [F64]) -> List<F64> {
  var lacking = copy losses
  for higher in reverse row[0] / @columns + 1..@liquid.size / @columns {
    if lacking.sum() == 0.0 { break }
    for basin in basins(@columns, @is_liquid, higher) {
      givers = basin.filter(cell => cell / @columns == higher)
      takers = List.filled_by(row.size, at => at).filter(at => basin.has(row[at]))
      (held, asked) = (givers.sum(cell => @liquid[cell]), takers.sum(at => lacking[at]))
      taken = min(held, asked)
      if taken <= 0.0 { continue }
      for cell in givers {
        gift = taken * (@liquid[cell] / held)
        @liquid[cell] = max(@liquid[cell] - gift, 0.0)
        @cavity[owner][cell] += gift
      }

      for at in takers { lacking[at] *= 1.0 - taken / asked }
    }
  }

  List.filled_by(row.size, at => losses[at] - lacking[at])
}

fn Model.freeze(edit self, wanted: [F64]) {
  for body in bodies(@columns, @is_liquid) {
    owner = @owner[body[0]] else panic("every body has an owner")
    for row in body.chunks_by(cell => cell / @columns) {
      solids = row.map(cell => min(wanted[cell], @liquid[cell]))
      supplied = @supply(owner, row, solids.map(solid => solid / (1.0 - @shrinkage) - solid))

      // Whatever part of the space that its liquid left isn't solid now is cavity.
      for at, cell in row {
        if solids[at] == 0.0 { continue }
        received = supplied[at]
        used = min(solids[at] / (1.0 - @shrinkage), @liquid[cell] + received)
        @liquid[cell] = max(@liquid[cell] + received - used, 0.0)
        @cavity[owner][cell] += (used - received) - used * (1.0 - @shrinkage)
      }
    }
  }
}

fn Model.cool_to(edit self, frames: [Frame], time: F64) {
  var wanted = List<F64>()
  for cell in 0..@lowest.size {
    fraction = melted_at(frames, time, cell).clamp(0.0, 1.0)
    wanted.push(ring(@columns, cell) * max(@lowest[cell] - fraction, 0.0))
    @lowest[cell] = min(@lowest[cell], fraction)
  }

  @freeze(wanted)
}

fn Model.assign_owners(edit self, is_feeder: [Bool], pockets: [Expected], time: F64) {
  var owner = List<Size?>.filled(@owner.size, none)
  for body in bodies(@columns, @is_liquid) {
    reported = pockets.find_where(pocket => pocket.time == time and pocket.cells == body)
    for cell in body {
      owner[cell] = if body.any(other => is_feeder[other]) {
        0
      } else if reported is some(index) {
        index + 1
      } else {
        body.filter_map(other => @owner[other]).min()
      }
    }
  }

  @owner = owner
}

fn modeled(job: Job, is_feeder: [Bool], pockets: [Expected], frames: [Frame]) -> Model {
  start = frames[0].melted.map(melted => melted.clamp(0.0, 1.0))
  var model = Model {
    columns: job.grid.columns,
    shrinkage: job.metal.shrinkage,
    is_liquid: start.map(fraction => fraction > job.liquid_cutoff),
    liquid: List.filled_by(start.size, cell => {
      if start[cell] > job.liquid_cutoff { ring(job.grid.columns, cell) * start[cell] } else { 0.0 }
    }),
    lowest: start,
    owner: List<Size?>.filled(start.size, none),
    cavity: List.filled(pockets.size + 1, List.filled(start.size, 0.0)),
  }

  model.assign_owners(is_feeder, pockets, 0.0)
  var left = flips(frames, job.liquid_cutoff), step_ends = frames.map(frame => frame.time)
  while not left.is_empty() {
    together = left.filter(flip => flip.time - left[0].time <= job.tolerances.pocket_time)
    time = together[together.size - 1].time
    left.remove_range(0, together.size)
    while step_ends[0] < time { model.cool_to(frames, step_ends.remove(0)) }
    model.cool_to(frames, time)

    var is_liquid = copy model.is_liquid
    for flip in together { is_liquid[flip.cell] = not is_liquid[flip.cell] }
    model.freeze(List.filled_by(start.size, cell => if is_liquid[cell] {
      0.0
    } else {
      model.liquid[cell]
    }))

    model.is_liquid = is_liquid
    model.assign_owners(is_feeder, pockets, time)
  }

  for time in step_ends { model.cool_to(frames, time) }
  model
}

// Runs a job, and returns the volumes of its pipe and its pockets' cavities once they've been
// compared.
fn checked_cavities(job: Job) -> List<F64> {
  var run = Simulation(job), frames: List<Frame> = [frame_of(run)]
  while run.ending(job.time.end) is none {
    run.advance(job.time.end)
    frames.push(frame_of(run))
  }

  run.finish()
  is_feeder = run.layout.roles.map(role => role is :feeder)

  // Pockets that form together are numbered in the run's order.
  pockets = expected_pockets(job, is_feeder, frames).sorted_by(wanted => {
    run.log.pockets.find_where(
      pocket => pocket.cells == wanted.cells and pocket.time.is_near(wanted.time, 1e-9)
    ) else panic("the run lacks a pocket")
  })

  cavities = run.cavities else panic("the metal doesn't shrink")
  expect_no_metal_climbs(job, run.layout.roles.map(role => role.is_metal), cavities.by_cell())

  model = modeled(job, is_feeder, pockets, frames)
  found = [cavities.pipe] + cavities.pockets
  expect found.size == model.cavity.size
  for owner, hollows in found {
    for cell, wanted in model.cavity[owner] {
      expect (1e6 * (hollows.get(cell) else 0.0)).is_near(wanted, 1e-7)
    }
  }

  expect_no_metal_lost(job, frames[0].melted, model.liquid.sum(), cavities.by_cell())
  found.map(hollows => 1e6 * hollows.values().sum())
}

fn expect_no_metal_lost(job: Job, start: [F64], liquid_left: F64, cavity: [F64]) {
  var all_held = 0.0
  for cell, melted in start {
    held = if melted > job.liquid_cutoff {
      ring(job.grid.columns, cell) * min(melted, 1.0)
    } else {
      0.0
    }

    expect 0.0 <= 1e6 * cavity[cell] <= held * (1.0 + 1e-12)
    all_held += held
  }

  expect (1e6 * cavity.sum()).is_near(job.metal.shrinkage * (all_held - liquid_left), 1e-7)
}

// Metal could only leave a basin by climbing. So however the basin freezes, it ends with no more
// cavity than the shrinkage of its own metal.
fn expect_no_metal_climbs(job: Job, is_metal: [Bool], cavity: [F64]) {
  for row in 0..job.grid.rows {
    for basin in basins(job.grid.columns, is_metal, row) {
      own_shrinkage = job.metal.shrinkage * basin.sum(cell => ring(job.grid.columns, cell))
      expect 1e6 * basin.sum(cell => cavity[cell]) <= own_shrinkage + 1e-7
    }
  }
}

table Shrinkage | share: F64 {
  slight        | 0.03
  heavy         | 0.3
  extreme       | 0.9
}

test "in any mold, the cavities are those of the model" (
  mold: AnyMold,
  shrinkage: Shrinkage,
  grouping: Grouping,
  is_coarse: Bool,
  ends_early: Bool,
) {
  var job = mold.job()
  job.metal.shrinkage = shrinkage.share
  job.tolerances.pocket_time = grouping.seconds
  job.time.min_step = if is_coarse { 1.0 } else { 0.2 }
  job.time.end = if ends_early { 2.3 } else { 12.0 }
  _ = checked_cavities(job)
}

test "however the cooling changes, the cavities are those of the model" (
  mold: AnyMold,
  changes: AnyChanges,
  shrinkage: Shrinkage,
  grouping: Grouping,
) {
  var job = changes.added_to(mold.job())
  job.metal.shrinkage = shrinkage.share
  job.tolerances.pocket_time = grouping.seconds
  (job.time.end, job.time.min_step) = (12.0, 0.3)
  _ = checked_cavities(job)
}

// Gaps among 5 by 4 cells of casting, under a feeder that covers them all, make wells, arms and
// loops.
test "in any maze of metal, none climbs, and the cavities are those of the model" (
  is_gap: [Bool; 19],
  shrinkage: Shrinkage,
  is_cooled_all_round: Bool,
) {
  marks = "FFFFF" + is_gap.map(gap => if gap { "." } else { "C" }).join("") + "C"
  var job = drawn([marks[..5], marks[5..10], marks[10..15], marks[15..20], marks[20..]])
  job.metal.shrinkage = shrinkage.share
  job.cooling.top = none
  if not is_cooled_all_round { job.cooling.side = none }
  (job.time.end, job.time.min_step) = (30.0, 1.0)
  _ = checked_cavities(job)
}

test "a neck that freezes in stages leaves a cavity in each of two pockets" {
  var job = drawn(["FFF...", "FFF...", "FFF...", "CCC...", "C.....", "CCC.CC", "CCCCCC", "CCC.CC"])
  job.metal = Metal { ..each(pure, alloy), shrinkage: 0.05 }
  job.tolerances.pocket_time = each(Grouping.all).seconds
  job.time.min_step = 0.1
  expect checked_cavities(job)[1..].count(volume => volume > 0.0) >= 2
}

test "a pool that hot iron melts holds no liquid, and so has no cavity" {
  var job = drawn(["F.", "c.", "ch", "ch", "ch"])
  job.metal = Metal { ..each(pure, alloy), shrinkage: 0.05 }
  (job.cooling.side, job.cooling.bottom, job.time.min_step) = (none, none, 0.1)
  volumes = checked_cavities(job)
  expect volumes[0].is_near(0.05 * pi, 1e-9) and volumes[1..] == [0.0, 0.0]
}
