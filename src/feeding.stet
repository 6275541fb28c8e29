// How metal that shrinks as it freezes draws on the liquid above it. Volumes are in cubic meters.
import ./quantities { ProperFraction }
import ./tiers { Tier }

// A shortfall that's less than this share of a loss is only rounding, as when a feeder holds
// exactly enough.
const rounding = 1e-9

// A grid whose sizes overflow has volumes that aren't numbers. Its run stops at the first step.
pub type Volume = F64 where not (it < 0.0)

// A growth that's more than any cell holds, and so freezes all of its liquid.
pub const all_that_is_left: Volume = F64.infinity()

// The volume of one cavity in each cell that has some of it.
pub type Hollows = Map<Size, F64>

// The liquid that each cell still holds.
pub type Melt { shrinkage: ProperFraction, pub readonly liquid: List<Volume> }

pub fn Melt.new(shrinkage: ProperFraction, take liquid: List<Volume>) -> Melt {
  Melt { shrinkage, liquid }
}

// Freezes part of one body, from its lowest row up. `growth` is the solid that a cell gains if its
// liquid lasts, and the cavity that forms is added to `hollows`.
pub fn Melt.freeze(edit self, tiers: [Tier], edit hollows: Hollows, growth: fn(Size) -> Volume) {
  claim @liquid.size == (old @liquid).size

  // No cell outside the body gives or gets anything.
  claim keeps_outside(tiers, old self, self, old hollows, hollows)

  // No cell ever gains liquid, and no cavity is refilled.
  claim gains_no_liquid(old self, self)
  claim refills_nothing(old hollows, hollows)

  var highest = @highest_with_liquid(tiers)
  for row in tiers.chunks_by(tier => tier.row) {
    invariant keeps_outside(tiers, old self, self, old hollows, hollows)

    solids = row.map(tier => tier.cells.map(cell => min(growth(cell), @liquid[cell])))
    losses = List.filled_by(row.size, at => {
      Loss { volume: solids[at].sum() * @loss_per_solid(), tier_above: row[at].above }
    })

    unfed_shares = @feed(tiers, losses, edit highest, edit hollows)
    for at, tier in row {
      @solidify_all(tier.cells, solids[at], unfed_shares[at], edit hollows)
    }
  }
}

// For each tier, the highest one that holds liquid, of itself and those that it leads up to.
fn Melt.highest_with_liquid(self, tiers: [Tier]) -> List<Size?> {
  var highest = List<Size?>.filled(tiers.size, none)
  for at, tier in reverse tiers {
    if tier.above is some(above) and highest[above] is some(higher) {
      highest[at] = higher
    } else if tier.cells.any(cell => @liquid[cell] > 0.0) {
      highest[at] = at
    }
  }

  highest
}

// The metal that one tier's freezing cells lose by shrinking, and where that tier leads up to.
type Loss { volume: F64, tier_above: Size? }

// The tier that makes up a loss, which is the highest one above it that holds liquid.
fn Loss.giver(self, highest: [Size?]) -> Size? { highest[try @tier_above] }

// Makes up one row's losses from the body's higher tiers, and returns the share of each that
// couldn't be. Losses that have the same giver get the same share of what they lack. `highest` is
// from `highest_with_liquid`, and is kept for the next row, since it takes a pass over the body.
fn Melt.feed(
  edit self,
  tiers: [Tier],
  losses: [Loss],
  edit highest: List<Size?>,
  edit hollows: Hollows,
) -> List<F64> {
  claim gains_no_liquid(old self, self) and refills_nothing(old hollows, hollows)
  claim keeps_outside(tiers, old self, self, old hollows, hollows)

  var unfed = losses.map(loss => if loss.volume > 0.0 { 1.0 } else { 0.0 })
  for at, loss in losses {
    while unfed[at] > rounding and loss.giver(highest) is some(giver) {
      takers = List<Size>
        .filled_by(losses.size, other => other)
        .filter(other => losses[other].giver(highest) == giver)
      wanted = takers.sum(taker => unfed[taker] * losses[taker].volume)
      missing = @drain(tiers[giver].cells, wanted, edit hollows)
      for taker in takers { unfed[taker] *= missing / wanted }

      // The giver has run dry, so each tier that drew on it has to find the next one down.
      if missing > 0.0 { highest = @highest_with_liquid(tiers) }
    }
  }

  unfed.map(share => if share > rounding { share } else { 0.0 })
}

// Solid uses 1 / (1 - shrinkage) times its volume of liquid, which is this much more than its own.
fn Melt.loss_per_solid(self) -> F64 { @shrinkage / (1.0 - @shrinkage) }

// Takes from a tier's cells in proportion to their liquid, and returns what they couldn't give.
fn Melt.drain(edit self, cells: [Size], wanted: Volume, edit hollows: Hollows) -> F64 {
  claim only_empties(cells, old self, self, old hollows, hollows)

  held = cells.sum(cell => @liquid[cell])
  (share, missing) = if wanted < held { (wanted / held, 0.0) } else { (1.0, wanted - held) }
  for cell in cells {
    given = share * @liquid[cell]
    @liquid[cell] -= given
    hollow_out(edit hollows, cell, given)
  }

  missing
}

fn Melt.solidify_all(
  edit self,
  cells: [Size],
  solids: [F64],
  unfed_share: Volume,
  edit hollows: Hollows,
) {
  claim only_empties(cells, old self, self, old hollows, hollows)

  for at, cell in cells { @solidify(cell, solids[at], unfed_share, edit hollows) }
}

// Grows a cell's solid. The share of its loss that isn't fed comes out of its own liquid.
fn Melt.solidify(edit self, cell: Size, solid: Volume, unfed_share: Volume, edit hollows: Hollows) {
  claim only_empties([cell], old self, self, old hollows, hollows)

  shortfall = unfed_share * solid * @loss_per_solid()
  spare = @liquid[cell] - solid
  if shortfall > spare {
    // It runs dry, and so grows less. The cavity is the shrinkage of all the liquid that it used,
    // less what it was given.
    @liquid[cell] = 0.0
    hollow_out(edit hollows, cell, @shrinkage * spare + (1.0 - @shrinkage) * shortfall)
  } else {
    @liquid[cell] = spare - shortfall
    hollow_out(edit hollows, cell, shortfall)
  }
}

fn hollow_out(edit hollows: Hollows, cell: Size, volume: F64) {
  if volume > 0.0 { hollows.get_or_insert(cell, 0.0) += volume }
}

spec fn keeps_outside(
  tiers: [Tier],
  before: Melt,
  after: Melt,
  had: Hollows,
  has: Hollows,
) -> Bool {
  every cell in 0..after.liquid.size {
    if every tier in tiers { not tier.cells.has(cell) } {
      is_untouched(cell, before, after, had, has)
    }
  }
}

// Whether these cells at most lose liquid and gain cavity, and no other cell is touched.
spec fn only_empties(cells: [Size], before: Melt, after: Melt, had: Hollows, has: Hollows) -> Bool {
  gains_no_liquid(before, after)
    and refills_nothing(had, has)
    and every cell in 0..after.liquid.size {
      if not cells.has(cell) { is_untouched(cell, before, after, had, has) }
    }
}

spec fn is_untouched(cell: Size, before: Melt, after: Melt, had: Hollows, has: Hollows) -> Bool {
  identical(before.liquid.get(cell), after.liquid.get(cell))
    and identical(had.get(cell), has.get(cell))
}

spec fn gains_no_liquid(before: Melt, after: Melt) -> Bool {
  before.liquid.size == after.liquid.size and every cell in 0..after.liquid.size {
    after.liquid[cell].is_nan() or after.liquid[cell] <= before.liquid[cell]
  }
}

spec fn refills_nothing(before: Hollows, after: Hollows) -> Bool {
  every cell, volume in before {
    after.get(cell) is some(now) and (now.is_nan() or now >= volume)
  }
}
