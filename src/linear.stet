// Solves a grid's linear equations, by conjugate gradients with a modified incomplete Cholesky
// preconditioner.
import math { dot }

// A symmetric matrix that links each cell to its four neighbors. `outward` and `upward` are the
// negated entries for the next cell and for the one above. They're never negative, are 0 at the
// grid's edges, and the four around a cell add up to less than its diagonal.
pub data Matrix { columns: Size, diagonal: List<F64>, outward: List<F64>, upward: List<F64> }

// Goes on until the remainder has shrunk by the factor `reduction`. Rounding may prevent that, so
// the caller has to judge the answer by its own equations.
pub fn Matrix.solve(self, take right_side: List<F64>, reduction: F64) -> List<F64> {
  count = right_side.size
  inverse_pivots = @inverse_pivots()
  var remainder = right_side, solution = List.filled(count, 0.0)
  var direction = List.filled(count, 0.0), scratch = List.filled(count, 0.0)
  @precondition(inverse_pivots, remainder, edit direction)
  var norm = dot(remainder, direction)
  target = norm * reduction * reduction

  // In exact arithmetic, this many rounds would leave no remainder.
  for _ in 0..count {
    if not (norm > target) { break }
    @multiply(direction, edit scratch)
    distance = norm / dot(direction, scratch)
    for cell in 0..count {
      solution[cell] += distance * direction[cell]
      remainder[cell] -= distance * scratch[cell]
    }

    @precondition(inverse_pivots, remainder, edit scratch)
    previous_norm = replace(edit norm, dot(remainder, scratch))
    carried = norm / previous_norm
    for cell in 0..count { direction[cell] = scratch[cell] + carried * direction[cell] }
  }

  solution
}

fn Matrix.multiply(self, values: [F64], edit product: [F64]) {
  count = values.size
  for cell in 0..count {
    var sum = @diagonal[cell] * values[cell]
    if cell >= 1 { sum -= @outward[cell - 1] * values[cell - 1] }
    if cell + 1 < count { sum -= @outward[cell] * values[cell + 1] }
    if cell >= @columns { sum -= @upward[cell - @columns] * values[cell - @columns] }
    if cell + @columns < count { sum -= @upward[cell] * values[cell + @columns] }
    product[cell] = sum
  }
}

// The share of the factorization's dropped entries that moves to the diagonal. All of it would
// leave pivots near 0 when the time step is long.
const compensation = 0.97

fn Matrix.inverse_pivots(self) -> List<F64> {
  var inverses = List<F64>()
  for cell in 0..@diagonal.size {
    var pivot = @diagonal[cell]
    if cell >= 1 {
      inner = cell - 1
      pivot -= @outward[inner] * inverses[inner] * (@outward[inner] + compensation * @upward[inner])
    }

    if cell >= @columns {
      below = cell - @columns
      pivot -= @upward[below] * inverses[below] * (@upward[below] + compensation * @outward[below])
    }

    inverses.push(1.0 / pivot)
  }

  inverses
}

// Each cell has to wait for the one before it, so that term is added last.
fn Matrix.precondition(self, inverse_pivots: [F64], values: [F64], edit out: [F64]) {
  count = values.size
  var previous = 0.0, link = 0.0
  for cell in 0..count {
    var sum = values[cell]
    if cell >= @columns { sum += @upward[cell - @columns] * out[cell - @columns] }
    previous = sum * inverse_pivots[cell] + link * inverse_pivots[cell] * previous
    out[cell] = previous
    link = @outward[cell]
  }

  for cell in reverse 0..count {
    var sum = out[cell]
    if cell + @columns < count {
      sum += @upward[cell] * inverse_pivots[cell] * out[cell + @columns]
    }

    previous = sum + @outward[cell] * inverse_pivots[cell] * previous
    out[cell] = previous
  }
}
