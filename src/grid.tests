type Few = Int where 1 <= it <= 12

const unit_cells = Grid { radius: 4.0, height: 3.0, columns: 4, rows: 3 }

test "a cell's volume is its outer cylinder less its inner one" (columns: Few, rows: Few) {
  grid = Grid { radius: 0.3, height: 0.7, columns, rows }
  for cell in 0..columns * rows {
    inner = 0.3 * F64(cell % columns) / F64(columns)
    outer = 0.3 * F64(cell % columns + 1) / F64(columns)
    ring = pi * (outer * outer - inner * inner) * 0.7 / F64(rows)
    expect (grid.volume(cell) - ring).abs() < 1e-15
  }
}

test "neighbors agree on the face between them" (columns: Few, rows: Few) {
  grid = Grid { radius: 0.3, height: 0.7, columns, rows }
  for cell in 0..grid.cell_count() {
    for (face, opposite) in [(Face.outer, Face.inner), (Face.top, Face.bottom)] {
      other = grid.neighbor(cell, face) else continue
      expect grid.neighbor(other, opposite) == cell
      expect grid.area(other, opposite) == grid.area(cell, face)
    }
  }
}

test "a row doesn't wrap around, and the axis has no area" {
  expect unit_cells.neighbor(3, :outer) is none
  expect unit_cells.neighbor(4, :inner) is none
  expect unit_cells.area(4, :inner) == 0.0
}

test "outer rings weigh more in a position" {
  expect (unit_cells.mean_position([4, 5]).r - 1.25).abs() < 1e-12
  expect unit_cells.extent([5, 10])
    == Extent { inner_radius: 1.0, outer_radius: 3.0, bottom: 1.0, top: 3.0 }
  expect unit_cells.extent([]) is none
}

test "a place and an extent are right when cells aren't square" {
  tall_cells = Grid { ..unit_cells, height: 6.0 }
  expect tall_cells.center(6) == Point { r: 2.5, z: 3.0 }
  expect tall_cells.extent([5, 10])
    == Extent { inner_radius: 1.0, outer_radius: 3.0, bottom: 2.0, top: 6.0 }
}
