// How metal that shrinks as it freezes draws on the liquid above it. Volumes are in cubic meters.
import ./quantities { ProperFraction }

// A shortfall that's less than this share of a loss is only rounding, as when a feeder holds
// exactly enough.
const rounding = 1e-9

// A grid whose sizes overflow has volumes that aren't numbers. Its run stops at the first step.
pub type Volume = F64 where not (it < 0.0)

// The volume of one cavity in each cell that has some of it.
pub type Hollows = Map<Size, F64>

// The liquid that each cell still holds.
pub type Melt { shrinkage: ProperFraction, pub readonly liquid: List<Volume> }

pub fn Melt.new(shrinkage: ProperFraction, take liquid: List<Volume>) -> Melt {
  Melt { shrinkage, liquid }
}

// Freezes part of one body, whose `rows` are its cells from the lowest row up. `growth` is the
// solid that a cell gains if its liquid lasts, and the cavity that forms is added to `hollows`.
pub fn Melt.freeze(
  edit self,
  rows: [List<Size>],
  edit hollows: Hollows,
  growth: fn(Size) -> Volume,
) {
  claim @liquid.size == (old @liquid).size

  // No cell outside the body gives or gets anything.
  claim every cell in 0..@liquid.size {
    if every row in rows { not row.has(cell) } {
      is_untouched(cell, old self, self, old hollows, hollows)
    }
  }

  // No cell ever gains liquid, and no cavity is refilled.
  claim gains_no_liquid(old self, self)
  claim refills_nothing(old hollows, hollows)

  var dry_from: Size = rows.size  // This row and those above it have given all that they held.
  for level, row in rows {
    invariant refills_nothing(old hollows, hollows)

    solids = row.map(cell => min(growth(cell), @liquid[cell]))
    loss = solids.sum() * @loss_per_solid()
    var missing = loss
    while missing > rounding * loss and dry_from > level + 1 {
      invariant refills_nothing(old hollows, hollows)

      missing = @drain(rows[dry_from - 1], missing, edit hollows)
      if missing > 0.0 { dry_from -= 1 }
    }

    unfed_share = if missing > rounding * loss { missing / loss } else { 0.0 }
    for at, cell in row {
      invariant refills_nothing(old hollows, hollows)

      @solidify(cell, solids[at], unfed_share, edit hollows)
    }
  }
}

spec fn is_untouched(cell: Size, before: Melt, after: Melt, had: Hollows, has: Hollows) -> Bool {
  identical(before.liquid.get(cell), after.liquid.get(cell))
    and identical(had.get(cell), has.get(cell))
}

spec fn gains_no_liquid(before: Melt, after: Melt) -> Bool {
  before.liquid.size == after.liquid.size and every cell in 0..after.liquid.size {
    after.liquid[cell].is_nan() or after.liquid[cell] <= before.liquid[cell]
  }
}

spec fn refills_nothing(before: Hollows, after: Hollows) -> Bool {
  every cell, volume in before { after.get(cell) is some(now) and not (now < volume) }
}

// Solid uses 1 / (1 - shrinkage) times its volume of liquid, which is this much more than its own.
fn Melt.loss_per_solid(self) -> F64 { @shrinkage / (1.0 - @shrinkage) }

// Takes from a row's cells in proportion to their liquid, and returns what they couldn't give.
fn Melt.drain(edit self, row: [Size], wanted: Volume, edit hollows: Hollows) -> F64 {
  claim gains_no_liquid(old self, self) and refills_nothing(old hollows, hollows)
  claim every cell in 0..@liquid.size {
    if not row.has(cell) { is_untouched(cell, old self, self, old hollows, hollows) }
  }

  held = row.sum(cell => @liquid[cell])
  (share, missing) = if wanted < held { (wanted / held, 0.0) } else { (1.0, wanted - held) }
  for cell in row {
    given = share * @liquid[cell]
    @liquid[cell] -= given
    hollow_out(edit hollows, cell, given)
  }

  missing
}

// Grows a cell's solid. The share of its loss that isn't fed comes out of its own liquid.
fn Melt.solidify(edit self, cell: Size, solid: Volume, unfed_share: Volume, edit hollows: Hollows) {
  claim gains_no_liquid(old self, self) and refills_nothing(old hollows, hollows)
  claim every other in 0..@liquid.size {
    if other != cell { is_untouched(other, old self, self, old hollows, hollows) }
  }

  shortfall = unfed_share * solid * @loss_per_solid()
  spare = @liquid[cell] - solid
  if shortfall > spare {
    // It runs dry, and so grows less. The cavity is the shrinkage of all the liquid that it used,
    // less what it was given.
    @liquid[cell] = 0.0
    hollow_out(edit hollows, cell, @shrinkage * spare + (1.0 - @shrinkage) * shortfall)
  } else {
    @liquid[cell] = spare - shortfall
    hollow_out(edit hollows, cell, shortfall)
  }
}

fn hollow_out(edit hollows: Hollows, cell: Size, volume: F64) {
  if volume > 0.0 { hollows.get_or_insert(cell, 0.0) += volume }
}
