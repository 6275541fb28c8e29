// How metal that shrinks as it freezes draws on the liquid above it. Volumes are in cubic meters.
import ./quantities { ProperFraction }

// A shortfall that's less than this share of a loss is only rounding, as when a feeder holds
// exactly enough.
const rounding = 1e-9

// The volume of one cavity in each cell that has some of it.
pub type Hollows = Map<Size, F64>

// The liquid that each cell still holds.
pub type Melt { shrinkage: ProperFraction, pub readonly liquid: List<F64> }

pub fn Melt.new(shrinkage: ProperFraction, take liquid: List<F64>) -> Melt {
  Melt { shrinkage, liquid }
}

// Freezes part of one body, whose `rows` are its cells from the lowest row up. `growth` is the
// solid that a cell gains if its liquid lasts, and the cavity that forms is added to `hollows`.
pub fn Melt.freeze(edit self, rows: [List<Size>], edit hollows: Hollows, growth: fn(Size) -> F64) {
  var dry_from: Size = rows.size  // This row and those above it have given all that they held.
  for level, row in rows {
    solids = row.map(cell => min(growth(cell), @liquid[cell]))
    loss = solids.sum() * @loss_per_solid()
    var missing = loss
    while missing > rounding * loss and dry_from > level + 1 {
      missing = @drain(rows[dry_from - 1], missing, edit hollows)
      if missing > 0.0 { dry_from -= 1 }
    }

    unfed_share = if missing > rounding * loss { missing / loss } else { 0.0 }
    for at, cell in row { @solidify(cell, solids[at], unfed_share, edit hollows) }
  }
}

// Solid uses 1 / (1 - shrinkage) times its volume of liquid, which is this much more than its own.
fn Melt.loss_per_solid(self) -> F64 { @shrinkage / (1.0 - @shrinkage) }

// Takes from a row's cells in proportion to their liquid, and returns what they couldn't give.
fn Melt.drain(edit self, row: [Size], wanted: F64, edit hollows: Hollows) -> F64 {
  held = row.sum(cell => @liquid[cell])
  (share, missing) = if wanted < held { (wanted / held, 0.0) } else { (1.0, wanted - held) }
  for cell in row {
    given = share * @liquid[cell]
    @liquid[cell] -= given
    hollow_out(edit hollows, cell, given)
  }

  missing
}

// Grows a cell's solid. The share of its loss that isn't fed comes out of its own liquid.
fn Melt.solidify(edit self, cell: Size, solid: F64, unfed_share: F64, edit hollows: Hollows) {
  shortfall = unfed_share * solid * @loss_per_solid()
  spare = @liquid[cell] - solid
  if shortfall <= spare {
    @liquid[cell] = spare - shortfall
    hollow_out(edit hollows, cell, shortfall)
  } else {
    // It runs dry, and so grows less. The cavity is the shrinkage of all the liquid that it used,
    // less what it was given.
    @liquid[cell] = 0.0
    hollow_out(edit hollows, cell, @shrinkage * spare + (1.0 - @shrinkage) * shortfall)
  }
}

fn hollow_out(edit hollows: Hollows, cell: Size, volume: F64) {
  if volume > 0.0 { hollows.get_or_insert(cell, 0.0) += volume }
}
