import ./mesh { Mesh }
import ./plate { Properties }
import ./samples { square_patch, typical }
import ./spline { Line }

fn ground_of(
  length: F64,
  x_cells: Size,
  width: F64,
  y_cells: Size,
  properties: Properties,
) -> Ground {
  mesh = Mesh { x: Line { length, cells: x_cells }, y: Line { length: width, cells: y_cells } }
  Ground(Plate(mesh, properties))
}

fn Ground.rest(self, patches: [Patch]) -> Settled {
  @settle(patches, F64.infinity()) else panic("it may lift any distance")
}

test "an unloaded slab rests evenly on the ground" {
  ground = ground_of(3000.0, 6, 2000.0, 4, typical)
  settled = ground.rest([])
  expect settled.pressures.all(push => push.is_near(200.0 * 24e-6, 1e-12))
  expect ground.lifted_share(settled) == 0.0 and settled.lift() == 0.0
}

test "a rigid footing loaded outside its middle third bears on a triangle" {
  rigid = Properties { ..typical, elastic_modulus: 3e8, unit_weight: 0.0 }
  ground = ground_of(3000.0, 20, 1000.0, 4, rigid)
  load = square_patch(400.0, 500.0, 100.0, 60_000.0)
  settled = ground.rest([load])

  // The triangle is three times as long as the load is far from the edge.
  for i, spring in ground.springs {
    expect settled.pressures[i].is_near(max(0.1 * (1.0 - spring.x / 1200.0), 0.0), 2e-4)
  }

  expect ground.lifted_share(settled).is_near(0.6, 0.02)

  // One end sinks by 2 mm, so the other rises by 3 mm.
  expect settled.lift().is_near(3.0, 0.01)
  expect ground.settle([load], 3.1) is not none and ground.settle([load], 2.9) is none
}

// Weitsman (1970) gives this solution. Attached springs would push with just Pβ / 2.
test "a weightless beam touches the ground for π / 2β on each side of a load" {
  beam = Properties { ..typical, poisson_ratio: 0.0, unit_weight: 0.0 }
  ground = ground_of(10_000.0, 50, 1000.0, 2, beam)
  line = Patch { x: Interval.around(5000.0, 1.0), y: Interval.around(500.0, 1000.0), force: 1e5 }
  settled = ground.rest([line])
  beta = (0.05 / (4.0 * 2e10)).pow(0.25)
  for i, spring in ground.springs {
    expect (settled.pressures[i] > 0.0) == ((spring.x - 5000.0).abs() < math.pi / (2.0 * beta))
  }

  expect settled.pressures[50].is_near(100.0 * beta / 2.0 / (math.pi / 2.0).tanh(), 1e-5)
}

type Place = Int where 10 <= it <= 2990
data Weight { x: Place, y: Place, kilonewtons: u8 }

test "any loads are balanced by pushing alone" (weights: List<Weight>, is_rock: Bool) {
  properties = Properties { ..typical, ground_stiffness: if is_rock { 1.0 } else { 0.01 } }
  ground = ground_of(3000.0, 8, 3000.0, 7, properties)
  patches = weights.map(w => square_patch(F64(w.x), F64(w.y), 20.0, F64(w.kilonewtons) * 1000.0))
  settled = ground.rest(patches)
  pushed =
    math.sum_of_pairs(ground.springs, settled.pressures, (spring, push) => spring.area * push)
  expect (pushed / (43_200.0 + math.sum_of(patches, patch => patch.force))).is_near(1.0, 1e-4)
}

test "a huge load on the very corner tips the slab, which still settles" {
  properties = Properties {
    ..typical,
    thickness: each(50.0, 1000.0),
    ground_stiffness: each(0.001, 1.0),
  }

  (side, cells) = each((properties.thickness, 4), (3000.0, 12))
  ground = ground_of(side, cells, side, cells, properties)
  inset = each(0.25, 5.0, side / 10.0)
  settled = ground.rest([square_patch(inset, inset, 0.5, each(1e6, 5e7))])
  expect ground.lifted_share(settled) > 0.5
}

test "the balance check notices a missing load and a misplaced one" {
  ground = ground_of(3000.0, 6, 2000.0, 4, typical)
  load = square_patch(1000.0, 500.0, 100.0, 50_000.0)
  pressures = ground.rest([load]).pressures
  weight = ground.own_weight()
  expect ground.balances(pressures, [weight, load])
  expect not ground.balances(pressures, [weight])
  expect not ground.balances(pressures, [weight, square_patch(1020.0, 500.0, 100.0, 50_000.0)])
  expect not ground.balances(pressures, [weight, square_patch(1000.0, 520.0, 100.0, 50_000.0)])
}

test "the shape check notices a spring that pulls, even if the whole panel balances" {
  ground = ground_of(6000.0, 24, 6000.0, 24, typical)

  // This is just enough to lift 1% of the panel.
  load = square_patch(3000.0, 100.0, 200.0, 110_000.0)
  loads = ground.with_own_weight([load])
  forces = ground.plate.mesh.forces(loads)
  attached = ground.resting_in(ground.plate.deflect(forces))
  expect ground.lifted_share(attached) > 0.0 and ground.balances(attached.pressures, loads)
  expect not ground.holds_shape(attached, forces)
  expect ground.holds_shape(ground.rest([load]), forces)
}

test "the shape check notices loads that have moved, but have the same centre" {
  ground = ground_of(3000.0, 12, 2000.0, 8, typical)
  near = [1000.0, 2000.0].map(x => square_patch(x, 500.0, 100.0, 50_000.0))
  far = ground.with_own_weight([999.0, 2001.0].map(x => square_patch(x, 500.0, 100.0, 50_000.0)))
  settled = ground.rest(near)
  expect ground.balances(settled.pressures, far)
  expect not ground.holds_shape(settled, ground.plate.mesh.forces(far))
}
