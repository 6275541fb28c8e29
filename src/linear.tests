import random

type Few = Int where 1 <= it <= 9

test "solves a small system that was worked by hand" {
  matrix = Matrix {
    columns: 2,
    diagonal: [4.0, 5.0, 6.0, 7.0],
    outward: [1.0, 0.0, 3.0, 0.0],
    upward: [2.0, 1.0, 0.0, 0.0],
  }

  for cell, value in matrix.solve([-4.0, 5.0, 4.0, 17.0], 1e-12) {
    expect value.is_near(F64(cell + 1), 1e-10)
  }

  expect matrix.solve(List.filled(4, 0.0), 1e-12) == List.filled(4, 0.0)
}

test "solving undoes multiplying" (columns: Few, rows: Few, seed: u32) {
  var rng = random.new(seed)
  count = columns * rows
  matrix = Matrix {
    columns,
    diagonal: List.filled_by(count, _ => 4.0 + rng.float()),
    outward: List.filled_by(count, cell => if (cell + 1) % columns == 0 {
      0.0
    } else {
      rng.float()
    }),
    upward: List.filled_by(count, cell => if cell + columns >= count { 0.0 } else { rng.float() }),
  }

  values = List.filled_by(count, _ => rng.float() - 0.5)
  var product = List.filled(count, 0.0)
  matrix.multiply(values, edit product)
  for cell, value in matrix.solve(product, 1e-12) { expect value.is_near(values[cell], 1e-9) }
}
