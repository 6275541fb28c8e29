import ./paths { bodies, reachable }

test "arms that are joined below are one tier, and a well between them is another" {
  // From the bottom up, the rows are "ooooo", "o...o", "o.o.o" and "ooooo".
  body: List<Size> = [0, 1, 2, 3, 4, 5, 9, 10, 12, 14, 15, 16, 17, 18, 19]
  expect tiers_of(5, body) == [
    Tier { row: 0, cells: [0, 1, 2, 3, 4], above: 1 },
    Tier { row: 1, cells: [5, 9], above: 2 },
    Tier { row: 2, cells: [10, 14], above: 4 },
    Tier { row: 2, cells: [12], above: 4 },
    Tier { row: 3, cells: [15, 16, 17, 18, 19] },
  ]
}

fn leads_up_to(tiers: [Tier], from: Size, to: Size) -> Bool {
  from == to or (tiers[from].above is some(next) and leads_up_to(tiers, next, to))
}

type Columns = Int where 1 <= it <= 7

test "a tier is above just the cells that it can reach without rising" (
  columns: Columns,
  is_closed: [Bool; 42],
) {
  for body in bodies(columns, is_closed.map(closed => not closed)) {
    tiers = tiers_of(columns, body)
    expect tiers.flat_map(tier => tier.cells).sorted() == body
    expect tiers.map(tier => tier.row).is_sorted()
    for giver, tier in tiers {
      open = List.filled_by(42, cell => not is_closed[cell] and cell / columns <= tier.row)
      reached = reachable(columns, open, [tier.cells[0]])
      for taker, other in tiers {
        expect other.cells.all(cell => reached[cell] == leads_up_to(tiers, taker, giver))
      }
    }
  }
}
