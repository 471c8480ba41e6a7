import ./job { Joints }
import ./samples { small_job }

const reach = Reach { thickness: 175, radius: 800.0 }

const dowelled = Joint { axis: :x, at: 3000, percent: 25, capacity: none }

const seam = Seam {
  joint: dowelled,
  before: Span { low: 1000, high: 3000 },
  after: Span { low: 3000, high: 7000 },
  along: Span { low: 2000, high: 6000 },
}

fn rect(west: Mm, east: Mm, south: Mm, north: Mm) -> Rect {
  Rect { x: Span { low: west, high: east }, y: Span { low: south, high: north } }
}

fn plate(x: Int, y: Int) -> Load {
  Load { area: Rect { x: Span.around(x, 100), y: Span.around(y, 200) }, force: 40_000.0 }
}

fn pass_on(low: Mm, high: Mm, force: F64) -> Pass { Pass { along: Span { low, high }, force } }

test "a load passes its whole percentage at the joint, and less as its gap grows" {
  expect seam.pass(plate(2950, 4000), reach) == pass_on(3725, 4275, 10_000.0)
  expect seam.pass(plate(2750, 4000), reach) == pass_on(3525, 4475, 7500.0)
  expect seam.pass(plate(3450, 4000), reach) == pass_on(3325, 4675, -5000.0)
}

test "a load passes nothing from the radius of stiffness on, which isn't rounded" {
  load = plate(each(2150, 3850), 4000)
  expect seam.pass(load, reach) is none
  expect seam.pass(load, Reach { ..reach, radius: 800.01 }) is not none
}

test "a load passes nothing across a seam between two other panels" {
  expect seam.pass(plate(2950, each(1900, 6100)), reach) is none
  expect seam.pass(plate(950, 4000), Reach { ..reach, radius: 3000.0 }) is none
}

test "a strip is cut off at the panel's ends, and keeps its force" {
  expect seam.pass(plate(2950, 2100), reach) == pass_on(2000, 2375, 10_000.0)
  expect seam.pass(plate(2950, 5800), reach) == pass_on(5525, 6000, 10_000.0)
}

test "a pass pushes up on one panel and down on the other, for half a thickness from the joint" {
  pass = pass_on(2500, 2900, 10.0)
  expect seam.strip(pass, rect(1000, 3000, 2000, 6000), reach)
    == Load { area: rect(2912.5, 3000, 2500, 2900), force: -10.0 }
  expect seam.strip(pass, rect(3000, 7000, 2000, 6000), reach)
    == Load { area: rect(3000, 3087.5, 2500, 2900), force: 10.0 }
}

test "a named joint has a seam between each pair of panels that it divides" {
  layout = Layout(Job { ..small_job(), joints: Joints { x_mm: [3000, 2000], y_mm: [2000] } })
  seams = seams_of([dowelled, Joint { ..dowelled, axis: :y, at: 2000 }], layout)
  expect seams.map(each => (each.panel(:before), each.panel(:after))) == [
    (rect(2000, 3000, 0, 2000), rect(3000, 4000, 0, 2000)),
    (rect(2000, 3000, 2000, 2500), rect(3000, 4000, 2000, 2500)),
    (rect(0, 2000, 0, 2000), rect(0, 2000, 2000, 2500)),
    (rect(2000, 3000, 0, 2000), rect(2000, 3000, 2000, 2500)),
    (rect(3000, 4000, 0, 2000), rect(3000, 4000, 2000, 2500)),
  ]
}

test "passes add where they overlap, and not where they only meet" {
  expect greatest_shear([]) == 0
  expect greatest_shear([pass_on(0, 500, 5000.0), pass_on(499.5, 749.5, 1000.0)]) == 14
  expect greatest_shear([pass_on(0, 500, 5000.0), pass_on(500, 750, 1000.0)]) == 10
}

test "opposite passes cancel only where they overlap" {
  expect greatest_shear([pass_on(0, 500, -5000.0), pass_on(0, 500, 4000.0)]) == 2
  expect greatest_shear([pass_on(0, 500, -5000.0), pass_on(0, 400, 4000.0)]) == 10
}

test "rounding doesn't lift a shear above a whole number" {
  shear = each(1..30)
  expect greatest_shear(List.filled(3 * shear, pass_on(0, 300, 100.0))) == Shear(shear)
}
