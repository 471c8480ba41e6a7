// Cubic B-splines on a line of equal cells. A plate's shape is a sum of their products, which has
// continuous curvatures, and so continuous bending moments.

// How many splines aren't zero in any one cell.
pub const per_cell = 4

pub type Derivative = value | slope | curvature

// A line from 0 to `length`.
pub data Line { length: F64, cells: Size } where cells >= 1

// The splines that aren't zero at a point: the number of the first, and a weight for each.
pub data Sample { first: Size, weights: [F64; per_cell] }

// A point of an integration rule, with the length that it stands for.
pub data Station { at: F64, length: F64 }

// Four-point Gauss integration over 0 to 1, which is exact for a product of two cubics.
const gauss_rule = [
  Station { at: 0.06943184420297371, length: 0.17392742256872692 },
  Station { at: 0.33000947820757187, length: 0.32607257743127305 },
  Station { at: 0.6699905217924281, length: 0.32607257743127305 },
  Station { at: 0.9305681557970263, length: 0.17392742256872692 },
]

pub fn Line.splines(self) -> Size { @cells + per_cell - 1 }

pub fn Line.cell_length(self) -> F64 { @length / F64(@cells) }

// The far end belongs to the last cell.
pub fn Line.cell_at(self, at: F64) -> Size { (at / @cell_length()).to_int_clamped(0, @cells - 1) }

pub fn Line.sample(self, at: F64, derivative: Derivative) -> Sample {
  step = @cell_length()
  first = @cell_at(at)
  t = at / step - F64(first)
  s = 1.0 - t
  weights = match derivative {
    :value => [
      s * s * s / 6.0,
      2.0 / 3.0 - t * t * (1.0 - t / 2.0),
      2.0 / 3.0 - s * s * (1.0 - s / 2.0),
      t * t * t / 6.0,
    ]
    :slope => [
      -0.5 * s * s / step,
      t * (1.5 * t - 2.0) / step,
      s * (2.0 - 1.5 * s) / step,
      0.5 * t * t / step,
    ]
    :curvature => {
      square = step * step
      [s / square, (3.0 * t - 2.0) / square, (3.0 * s - 2.0) / square, t / square]
    }
  }

  Sample { first, weights }
}

// Stations that integrate exactly from `low` to `high`.
pub fn Line.gauss_stations(self, low: F64, high: F64) -> List<Station> {
  var stations = List<Station>()
  for cell in @cell_at(low)..=@cell_at(high) {
    start = max(low, F64(cell) * @cell_length())
    length = min(high, F64(cell + 1) * @cell_length()) - start
    for point in gauss_rule {
      stations.push(Station { at: start + point.at * length, length: point.length * length })
    }
  }

  stations
}

// Simpson's rule along the whole line. Unlike Gauss's, it has a station at each end.
pub fn Line.simpson_stations(self) -> List<Station> {
  last = 2 * @cells
  List.filled_by(last + 1, i => {
    sixths = if i == 0 or i == last { 1.0 } else if i % 2 == 1 { 4.0 } else { 2.0 }
    Station { at: F64(i) * @cell_length() / 2.0, length: sixths * @cell_length() / 6.0 }
  })
}

// The share that each spline takes of a load that's spread evenly from `low` to `high`, as the
// number of the first one that takes any, and the shares from there on.
pub fn Line.shares(self, low: F64, high: F64) -> (Size, List<F64>) {
  first = @cell_at(low)
  var shares = List.filled(@cell_at(high) - first + per_cell, 0.0)
  for station in @gauss_stations(low, high) {
    sample = @sample(station.at, :value)
    for i, weight in sample.weights {
      shares[sample.first - first + i] += weight * station.length / (high - low)
    }
  }

  (first, shares)
}

// The integral of the product of each pair of splines that overlap.
pub type Products { rows: List<[F64; 2 * per_cell - 1]> }

pub fn Products.of(self, a: Int, b: Int) -> F64 { @rows[a][b - a + per_cell - 1] }

// The product of each spline with a sum of splines that has these coefficients.
pub fn Products.times(self, coefficients: [F64]) -> List<F64> {
  List.filled_by(@rows.size, a => {
    var sum = 0.0
    for b in max(a - per_cell + 1, 0)..min(a + per_cell, @rows.size) {
      sum += @of(a, b) * coefficients[b]
    }

    sum
  })
}

pub fn Line.products(self, stations: [Station], left: Derivative, right: Derivative) -> Products {
  var rows = List.filled(@splines(), [0.0; 2 * per_cell - 1])
  for station in stations {
    a = @sample(station.at, left)
    b = @sample(station.at, right)
    for i in 0..per_cell {
      for j in 0..per_cell {
        rows[a.first + i][j - i + per_cell - 1] += a.weights[i] * b.weights[j] * station.length
      }
    }
  }

  Products { rows }
}
