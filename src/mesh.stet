// A rectangle of equal cells. A *shape* on it is a list with a coefficient for each product of an x
// spline and a y spline. Lengths are in millimetres from its corner, and forces are in newtons.
import ./banded { add_scaled }
import ./spline { Line, Derivative, Sample, per_cell }

pub data Mesh { x: Line, y: Line }

pub data Interval { low: F64, high: F64 }

// A downward force, spread evenly over a rectangle.
pub data Patch { x: Interval, y: Interval, force: F64 }

// Points in rows and columns. Values on a grid are listed a row at a time, from the lowest y.
pub type Grid { columns: List<Sample>, rows: List<Sample> }

pub fn Interval.around(middle: F64, length: F64) -> Interval {
  Interval { low: middle - length / 2.0, high: middle + length / 2.0 }
}

pub fn Interval.length(self) -> F64 { @high - @low }

pub fn Interval.middle(self) -> F64 { (@low + @high) / 2.0 }

pub fn Mesh.unknowns(self) -> Size { @x.splines() * @y.splines() }

// Coefficients are numbered across the shorter side first, which keeps the matrix's band narrow.
pub fn Mesh.unknown(self, i: Int, j: Int) -> Int {
  if @x.cells <= @y.cells { j * @x.splines() + i } else { i * @y.splines() + j }
}

// How far apart in that numbering two coefficients can be, if they share a cell.
pub fn Mesh.reach(self) -> Size { @unknown(per_cell - 1, per_cell - 1) }

// The force that the patches put on each coefficient.
pub fn Mesh.forces(self, patches: [Patch]) -> List<F64> {
  var forces = List.filled(@unknowns(), 0.0)
  for patch in patches {
    (first_i, x_shares) = @x.shares(patch.x.low, patch.x.high)
    (first_j, y_shares) = @y.shares(patch.y.low, patch.y.high)
    for j, y_share in y_shares {
      for i, x_share in x_shares {
        forces[@unknown(first_i + i, first_j + j)] += patch.force * x_share * y_share
      }
    }
  }

  forces
}

pub fn Mesh.grid(self, xs: [F64], ys: [F64], along_x: Derivative, along_y: Derivative) -> Grid {
  Grid { columns: xs.map(x => @x.sample(x, along_x)), rows: ys.map(y => @y.sample(y, along_y)) }
}

// A shape's value, or the derivative that the grid was made for, at each point.
pub simd fn Mesh.evaluate(self, grid: Grid, shape: [F64]) -> List<F64> {
  width = grid.columns.size
  var lines = List.filled(@y.splines() * width, 0.0)
  for j in 0..@y.splines() {
    coefficients = List.filled_by(@x.splines(), i => shape[@unknown(i, j)])
    for column, sample in grid.columns {
      var sum = 0.0
      for i in 0..per_cell { sum += sample.weights[i] * coefficients[sample.first + i] }
      lines[j * width + column] = sum
    }
  }

  var values = List.filled(grid.rows.size * width, 0.0)
  for row, sample in grid.rows {
    for j, weight in sample.weights {
      line = lines[(sample.first + j) * width..][..width]
      add_scaled(edit values[row * width..][..width], weight, line)
    }
  }

  values
}

// The force on each coefficient, given a force at each of the grid's points. It's `evaluate` in
// reverse.
pub simd fn Mesh.gather(self, grid: Grid, point_forces: [F64]) -> List<F64> {
  width = grid.columns.size
  var lines = List.filled(@y.splines() * width, 0.0)
  for row, sample in grid.rows {
    for j, weight in sample.weights {
      add_scaled(
        edit lines[(sample.first + j) * width..][..width],
        weight,
        point_forces[row * width..][..width],
      )
    }
  }

  var forces = List.filled(@unknowns(), 0.0)
  for j in 0..@y.splines() {
    var sums = List.filled(@x.splines(), 0.0)
    for column, sample in grid.columns {
      for i in 0..per_cell {
        sums[sample.first + i] += sample.weights[i] * lines[j * width + column]
      }
    }

    for i, sum in sums { forces[@unknown(i, j)] = sum }
  }

  forces
}
