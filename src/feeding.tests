// A body that has one tier in each row.
fn stacked(rows: List<List<Size>>) -> List<Tier> {
  List.filled_by(rows.size, row => {
    Tier { row, cells: rows[row], above: if row + 1 < rows.size { row + 1 } else { none } }
  })
}

// Freezes a body with a shrinkage of 0.2, so that 4 of solid loses 1. Returns each cell's liquid
// and its cavity, which is none if it has no trace of one.
fn frozen_tiers(tiers: [Tier], liquid: List<Volume>, growth: [F64]) -> List<(F64, F64?)> {
  var melt = Melt(0.2, liquid), hollows = Hollows()
  melt.freeze(tiers, edit hollows, cell => growth[cell])
  List.filled_by(liquid.size, cell => {
    (melt.liquid[cell].round_to(9), hollows.get(cell)?.round_to(9))
  })
}

fn frozen(rows: List<List<Size>>, liquid: List<Volume>, growth: [F64]) -> List<(F64, F64?)> {
  frozen_tiers(stacked(rows), liquid, growth)
}

test "the highest row makes up the loss, in proportion to its cells' liquid" {
  expect frozen([[0], [1], [2, 3]], [10.0, 10.0, 1.0, 3.0], [8.0, 0.0, 0.0, 0.0])
    == [(2.0, none), (10.0, none), (0.5, 0.5), (1.5, 1.5)]
}

test "when a row runs dry, the next one down gives the rest" {
  expect frozen([[0], [1], [2], [3]], [10.0, 10.0, 0.5, 0.0], [8.0, 0.0, 0.0, 0.0])
    == [(2.0, none), (8.5, 1.5), (0.0, 0.5), (0.0, none)]
}

test "a cell gets nothing from its own row, a lower one or another body" {
  expect frozen([[0], [1, 2]], [10.0, 10.0, 10.0, 10.0], [0.0, 4.0, 0.0, 4.0])
    == [(10.0, none), (5.0, 1.0), (10.0, none), (10.0, none)]
}

test "the cells of a row each go short by the same share of their loss" {
  expect frozen([[0, 1], [2]], [10.0, 10.0, 1.5], [4.0, 8.0, 0.0])
    == [(5.5, 0.5), (1.0, 1.0), (0.0, 1.5)]
}

test "two wells share the neck above them, and then each has only its own liquid" {
  tiers = [
    Tier { row: 0, cells: [0], above: 2 },
    Tier { row: 0, cells: [1], above: 3 },
    Tier { row: 1, cells: [2], above: 4 },
    Tier { row: 1, cells: [3], above: 4 },
    Tier { row: 2, cells: [4] },
  ]
  expect frozen_tiers(tiers, [10.0, 10.0, 10.0, 0.25, 1.5], [4.0, 8.0, 0.0, 0.0, 0.0])
    == [(6.0, none), (1.25, 0.75), (9.5, 0.5), (0.0, 0.25), (0.0, 1.5)]
}

test "a cell that runs dry leaves the shrinkage of the liquid that it used" {
  growth = each(9.5, 10.0, all_that_is_left)
  expect frozen([[0]], [10.0], [growth]) == [(0.0, 2.0)]
  expect frozen([[0], [1]], [10.0, 0.5], [growth, 0.0]) == [(0.0, 1.6), (0.0, 0.5)]
}

test "cells that freeze at once do so lowest first, so the cavity is at the top" {
  expect frozen([[0], [1]], [8.0, 8.0], [all_that_is_left, all_that_is_left])
    == [(0.0, none), (0.0, 3.2)]
}

type Count = Int where 1 <= it <= 200

test "a feeder that holds exactly enough leaves no trace of cavity below it" (
  size: Count,
  turns: Count,
) {
  volume = F64(size) / 7e6
  var melt = Melt(0.3, [7.0 * volume, 3.0 * volume]), hollows = Hollows()
  for turn in 0..=turns {
    growth = if turn < turns { 5.0 * volume / F64(turns) } else { all_that_is_left }
    melt.freeze(stacked([[0], [1]]), edit hollows, cell => if cell == 0 { growth } else { 0.0 })
  }

  expect hollows.keys() == [1]
}

type Tenths = Int where 0 <= it <= 9

test "however a body freezes, it leaves the shrinkage of its liquid and no cell is overdrawn" (
  held: [Tenths; 6],
  turns: List<[Tenths; 6]>,
) {
  shrinkage = each(1e-12, 0.03, 0.5, 0.999999)
  start = held.map(tenths => Volume(F64(tenths) / 10.0))
  tiers = stacked([[0, 1], [2], [3, 4, 5]])
  var melt = Melt(shrinkage, start), hollows = Hollows()
  for growth in turns {
    melt.freeze(tiers, edit hollows, cell => F64(growth[cell]) / 30.0)
  }

  melt.freeze(tiers, edit hollows, _ => all_that_is_left)

  expect melt.liquid.all(liquid => liquid == 0.0)
  expect hollows.values().sum().is_near(shrinkage * start.sum(), shrinkage * 1e-8)
  expect hollows.all((cell, volume) => 0.0 < volume <= start[cell] * (1.0 + 1e-12))
}
