// A thin (Kirchhoff) plate with free edges, on springs that both push and pull. The ground module
// releases those that would pull. Units are newtons and millimetres, and down is positive.
import ./banded { Factor, Matrix, add_scaled }
import ./mesh { Grid, Mesh }
import ./spline { Line, Products, per_cell }

pub data Properties {
  thickness: F64,
  elastic_modulus: F64,
  poisson_ratio: F64,
  unit_weight: F64,
  ground_stiffness: F64,
}

pub type Plate {
  pub readonly mesh: Mesh,
  pub readonly properties: Properties,
  stiffness: Factor,
  x: Integrals,
  y: Integrals,
}

// Points at which to measure how a shape bends.
pub type Gauges { mesh: Mesh, xx: Grid, yy: Grid, xy: Grid }

// The second derivatives of the deflection, at each gauge.
pub data Curvatures { xx: List<F64>, yy: List<F64>, xy: List<F64> }

// The greatest principal stress on each face, in MPa. Tension is positive.
pub data FaceStresses { top: F64, bottom: F64 }

// The integrals along one axis that the stiffness is made of.
data Integrals {
  values: Products,
  slopes: Products,
  curvatures: Products,
  mixed: Products,
  mixed_reversed: Products,
  springs: Products,
}

pub fn Properties.rigidity(self) -> F64 {
  @elastic_modulus * @thickness.powi(3) / (12.0 * (1.0 - @poisson_ratio.powi(2)))
}

// Westergaard's radius of relative stiffness, which is about how far a load spreads.
pub fn Properties.stiffness_radius(self) -> F64 { (@rigidity() / @ground_stiffness).pow(0.25) }

pub inline fn Properties.stresses(self, xx: F64, yy: F64, xy: F64) -> FaceStresses {
  scale = @elastic_modulus * @thickness / 4.0
  mean = -(xx + yy) * (scale / (1.0 - @poisson_ratio))
  shear = ((xx - yy) * (xx - yy) + 4.0 * xy * xy).sqrt() * (scale / (1.0 + @poisson_ratio))
  FaceStresses { top: shear - mean, bottom: shear + mean }
}

fn Integrals.new(line: Line) -> Integrals {
  stations = line.gauss_stations(0.0, line.length)
  Integrals {
    values: line.products(stations, :value, :value),
    slopes: line.products(stations, :slope, :slope),
    curvatures: line.products(stations, :curvature, :curvature),
    mixed: line.products(stations, :curvature, :value),
    mixed_reversed: line.products(stations, :value, :curvature),
    springs: line.products(line.simpson_stations(), :value, :value),
  }
}

// There's a spring wherever two of the axes' Simpson stations cross. Those reach the very edges, so
// that springs which only push can still balance a load anywhere on the plate.
pub fn Plate.new(mesh: Mesh, properties: Properties) -> Plate {
  x = Integrals(mesh.x)
  y = Integrals(mesh.y)
  rigidity = properties.rigidity()
  poisson = properties.poisson_ratio
  var matrix = Matrix(mesh.unknowns(), mesh.reach())
  y_pairs = overlapping_pairs(mesh.y)
  for (i, m) in overlapping_pairs(mesh.x) {
    for (j, n) in y_pairs {
      if mesh.unknown(m, n) > mesh.unknown(i, j) { continue }
      direct = x.curvatures.of(i, m) * y.values.of(j, n) + x.values.of(i, m) * y.curvatures.of(j, n)
      crossed = x.mixed.of(i, m) * y.mixed.of(n, j) + x.mixed.of(m, i) * y.mixed.of(j, n)
      twisting = 2.0 * x.slopes.of(i, m) * y.slopes.of(j, n)
      bending = rigidity * (direct + poisson * crossed + (1.0 - poisson) * twisting)
      springs = properties.ground_stiffness * x.springs.of(i, m) * y.springs.of(j, n)
      matrix.set(mesh.unknown(i, j), mesh.unknown(m, n), bending + springs)
    }
  }

  Plate { mesh, properties, stiffness: matrix.factor(), x, y }
}

fn overlapping_pairs(line: Line) -> List<(Int, Int)> {
  var pairs = List<(Int, Int)>()
  for a in 0..line.splines() {
    for b in max(a - per_cell + 1, 0)..min(a + per_cell, line.splines()) { pairs.push((a, b)) }
  }

  pairs
}

// The shape that the forces bend it into, with every spring attached.
pub fn Plate.deflect(self, forces: [F64]) -> List<F64> { @stiffness.solve(forces) }

// The forces that would hold the concrete in this shape with no springs at all. This doesn't use
// the matrix that `deflect` does, so that it can check a solver's answer.
pub simd fn Plate.bending_forces(self, shape: [F64]) -> List<F64> {
  (width, height) = (@mesh.x.splines(), @mesh.y.splines())
  poisson = @properties.poisson_ratio
  columns = List.filled_by(width, m => List.filled_by(height, n => shape[@mesh.unknown(m, n)]))
  var sums = List.filled(width, List.filled(height, 0.0))
  for m, column in columns {
    flat = @y.values.times(column)
    sloped = @y.slopes.times(column)
    curved = @y.curvatures.times(column)
    mixed = @y.mixed.times(column)
    reversed = @y.mixed_reversed.times(column)
    for i in max(m - per_cell + 1, 0)..min(m + per_cell, width) {
      add_scaled(edit sums[i], @x.curvatures.of(i, m), flat)
      add_scaled(edit sums[i], @x.values.of(i, m), curved)
      add_scaled(edit sums[i], poisson * @x.mixed.of(i, m), reversed)
      add_scaled(edit sums[i], poisson * @x.mixed_reversed.of(i, m), mixed)
      add_scaled(edit sums[i], 2.0 * (1.0 - poisson) * @x.slopes.of(i, m), sloped)
    }
  }

  rigidity = @properties.rigidity()
  var forces = List.filled(shape.size, 0.0)
  for i, column in sums {
    for j, sum in column { forces[@mesh.unknown(i, j)] = rigidity * sum }
  }

  forces
}

// Evenly spaced gauges from edge to edge, with `divisions` gaps between them in each cell.
pub fn Gauges.new(mesh: Mesh, divisions: Size) -> Gauges {
  xs = even_points(mesh.x, divisions)
  ys = even_points(mesh.y, divisions)
  Gauges {
    mesh,
    xx: mesh.grid(xs, ys, :curvature, :value),
    yy: mesh.grid(xs, ys, :value, :curvature),
    xy: mesh.grid(xs, ys, :slope, :slope),
  }
}

fn even_points(line: Line, divisions: Size) -> List<F64> {
  gaps = line.cells * divisions
  List.filled_by(gaps + 1, i => line.length * F64(i) / F64(gaps))
}

pub fn Gauges.measure(self, shape: [F64]) -> Curvatures {
  Curvatures {
    xx: @mesh.evaluate(@xx, shape),
    yy: @mesh.evaluate(@yy, shape),
    xy: @mesh.evaluate(@xy, shape),
  }
}
