// Divides a body of liquid by where its metal can run without rising.
import graph { UnionFind }

// The cells of one row that a path joins without rising above that row. Such paths reach just the
// tiers that lead up to this one by `above`, which is the index of a tier in the next row.
pub data Tier { row: Size, cells: List<Size>, above: Size? = none }

// `body` lists joined cells in order. Its tiers are listed from the lowest row up.
pub fn tiers_of(columns: Size, body: [Size]) -> List<Tier> {
  stretches = stretches_of(columns, body)

  // Two stretches are in one set if the rows so far join them.
  var joined = UnionFind(), tiers = List<Tier>(), lower_tiers = Map<Size, Size>()
  var lower: Size = 0
  for row in stretches.chunks_by(stretch => stretch.row) {
    for stretch in row {
      while stretches[lower].end + columns <= stretch.start { lower += 1 }
      for below in stretches[lower..] {
        if below.start + columns >= stretch.end { break }
        _ = joined.union(below.index, stretch.index)
      }
    }

    // This has the index of each set's tier.
    var row_tiers = Map<Size, Size>()
    for stretch in row {
      at = row_tiers.get_or_insert(joined.find(stretch.index), tiers.size)
      if at == tiers.size { tiers.push(Tier { row: stretch.row, cells: [] }) }
      for cell in stretch.start..stretch.end { tiers[at].cells.push(cell) }
    }

    for set, at in lower_tiers { tiers[at].above = row_tiers[joined.find(set)] }
    lower_tiers = row_tiers
  }

  tiers
}

// An unbroken part of a row, from the cell `start` to the one before `end`.
type Stretch { index: Size, row: Size, start: Size, end: Size }

fn stretches_of(columns: Size, cells: [Size]) -> List<Stretch> {
  var stretches = List<Stretch>()
  for cell in cells {
    if edit stretches.last() is some(last) and last.end == cell and cell % columns != 0 {
      last.end += 1
    } else {
      stretches.push(Stretch {
        index: stretches.size,
        row: cell / columns,
        start: cell,
        end: cell + 1,
      })
    }
  }

  stretches
}
