import ./samples { square_patch, typical }

expect typical.stiffness_radius().is_near(803.43, 0.01)

test "a point load far from the edges sinks by Hertz's P / 8kl²" {
  (length, width) = each((8000.0, 9000.0), (9000.0, 8000.0))
  mesh = Mesh { x: Line { length, cells: 30 }, y: Line { length: width, cells: each(28, 32) } }
  load = square_patch(length / 2.0, width / 2.0, 1.0, 50_000.0)
  shape = Plate(mesh, typical).deflect(mesh.forces([load]))
  sunk = mesh.evaluate(mesh.grid([length / 2.0], [width / 2.0], :value, :value), shape)[0]
  expect (sunk / (50_000.0 / (8.0 * 0.05 * 803.43 * 803.43))).is_near(1.0, 0.01)
}

test "an even load sinks the plate without bending it" {
  mesh = Mesh { x: Line { length: 2000.0, cells: 5 }, y: Line { length: 2000.0, cells: 4 } }
  load = square_patch(1000.0, 1000.0, 2000.0, 400_000.0)
  shape = Plate(mesh, typical).deflect(mesh.forces([load]))
  expect shape.all(coefficient => coefficient.is_near(2.0, 1e-9))
  bent = Gauges(mesh, 2).measure(shape)
  expect bent.xx.size == 11 * 9
  expect (bent.xx + bent.yy + bent.xy).all(curvature => curvature.is_near(0.0, 1e-14))
}

test "opposite forces at the corners twist a plate to a stress of 3P / h²" {
  mesh = Mesh { x: Line { length: 1000.0, cells: 4 }, y: Line { length: 1000.0, cells: 4 } }
  forces = mesh.forces([
    square_patch(0.05, 0.05, 0.1, 40_000.0),
    square_patch(999.95, 999.95, 0.1, 40_000.0),
    square_patch(0.05, 999.95, 0.1, -40_000.0),
    square_patch(999.95, 0.05, 0.1, -40_000.0),
  ])
  shape = Plate(mesh, Properties { ..typical, ground_stiffness: 1e-6 }).deflect(forces)
  bent = Gauges(mesh, 1).measure(shape)
  stresses = typical.stresses(bent.xx[12], bent.yy[12], bent.xy[12])
  expect stresses.top.is_near(3.0, 0.01) and stresses.bottom.is_near(3.0, 0.01)
}

test "sagging stretches the bottom, and hogging the top" {
  expect typical.stresses(-1e-6, 0.0, 0.0).bottom.is_near(3.125, 1e-9)
  expect typical.stresses(-1e-6, 0.0, 0.0).top.is_near(-0.625, 1e-9)
  expect typical.stresses(0.0, 1e-6, 0.0).top.is_near(3.125, 1e-9)
}
