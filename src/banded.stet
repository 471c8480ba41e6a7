// Symmetric, positive definite systems of equations whose entries lie near the diagonal.
import math

// Holds the lower half. Each row has the `reach` entries before its diagonal, and then that.
pub type Matrix { size: Size, reach: Size, entries: List<F64> }

// A matrix's Cholesky factor, which solves for any number of right-hand sides.
pub type Factor { lower: Matrix }

pub fn Matrix.new(size: Size, reach: Size) -> Matrix {
  Matrix { size, reach, entries: List.filled(size * (reach + 1), 0.0) }
}

// Sets an entry, and so its mirror image above the diagonal too.
pub fn Matrix.set(edit self, row: Int, column: Int, value: F64) {
  require @first_column(row) <= column <= row < @size

  @entries[@row_start(row) + column] = value
}

fn Matrix.first_column(self, row: Int) -> Int { max(row - @reach, 0) }

// Where the row's column 0 would be, if it were stored.
fn Matrix.row_start(self, row: Int) -> Int { (row + 1) * @reach }

pub simd fn Matrix.factor(take self) -> Factor {
  for row in 0..@size {
    first = @first_column(row)
    here = @row_start(row)
    for column in first..=row {
      above = @row_start(column)
      rest = @entries[here + column]
        - math.dot(@entries[here + first..here + column], @entries[above + first..above + column])
      if column < row {
        @entries[here + column] = rest / @entries[above + column]
      } else if rest > 0.0 {
        @entries[here + column] = rest.sqrt()
      } else {
        panic("the matrix isn't positive definite")
      }
    }
  }

  Factor { lower: self }
}

pub simd fn Factor.solve(self, right_side: [F64]) -> List<F64> {
  require right_side.size == @lower.size

  entries = @lower.entries[..]
  var values = copy right_side
  for row in 0..values.size {
    first = @lower.first_column(row)
    start = @lower.row_start(row)
    known = math.dot(entries[start + first..start + row], values[first..row])
    values[row] = (values[row] - known) / entries[start + row]
  }

  for row in reverse 0..values.size {
    first = @lower.first_column(row)
    start = @lower.row_start(row)
    value = values[row] / entries[start + row]
    values[row] = value
    add_scaled(edit values[first..row], -value, entries[start + first..start + row])
  }

  values
}

pub inline fn add_scaled(edit sums: [F64], scale: F64, terms: [F64]) {
  require sums.size == terms.size

  for i in 0..sums.size { sums[i] += scale * terms[i] }
}
