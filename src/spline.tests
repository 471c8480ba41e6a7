import math

const line = Line { length: 1000.0, cells: 4 }

type Place = Int where 0 <= it <= 1000

test "the splines add up to one everywhere" (at: Place) {
  expect math.sum(line.sample(F64(at), :value).weights).is_near(1.0, 1e-12)
}

test "slopes and curvatures match differences" {
  (function, derivative) =
    each((Derivative.value, Derivative.slope), (Derivative.slope, Derivative.curvature))
  at = each(10.0, 333.0, 990.0)
  for i in 0..per_cell {
    rise = line.sample(at + 0.01, function).weights[i] - line.sample(at - 0.01, function).weights[i]
    expect line.sample(at, derivative).weights[i].is_near(rise / 0.02, 1e-10)
  }
}

test "sharing out a load keeps its size and its centre" (a: Place, b: Place) {
  if a == b { return }
  (first, shares) = line.shares(F64(min(a, b)), F64(max(a, b)))
  var centre = 0.0
  for i, share in shares { centre += share * F64(first + i - 1) * 250.0 }
  expect math.sum(shares).is_near(1.0, 1e-12)
  expect centre.is_near(F64(a + b) / 2.0, 1e-9)
}

test "Simpson's stations integrate a cubic" {
  integral = math.sum_of(line.simpson_stations(), station => station.at.powi(3) * station.length)
  expect integral.is_near(2.5e11, 1e-3)
}

test "a whole spline's square has the textbook integral" {
  products = line.products(line.gauss_stations(0.0, 1000.0), :value, :value)
  expect products.of(3, 3).is_near(250.0 * 151.0 / 315.0, 1e-10)
}
