import ./samples { square_patch, typical }

const force = 50_000.0
const radius_of_stiffness = 803.43

// Westergaard's formulas assume that nothing lifts. More weight sees to that, and bends nothing.
const held_down = Properties { ..typical, unit_weight: 1e-3 }

fn Model.under(self, contacts: [Patch]) -> Bending {
  var loading = @unloaded()
  for contact in contacts { @place(edit loading, contact) }
  @solve(loading) else panic("it doesn't tip")
}

// The plain way to find the peak stress, with the fine mesh over the whole panel.
fn plain_peak(mesh: Mesh, properties: Properties, patches: [Patch]) -> F64 {
  // This bends and weighs just the same, and is thin enough for Ground to accept such short cells.
  twin = Properties {
    ..properties,
    thickness: properties.thickness / 2.0,
    elastic_modulus: properties.elastic_modulus * 8.0,
    unit_weight: properties.unit_weight * 2.0,
  }

  settled = Ground(Plate(mesh, twin)).settle(patches, F64.infinity()) else panic("it can't tip")
  bent = Gauges(mesh, 1).measure(settled.shape)
  var peak = 0.0
  for i in 0..bent.xx.size {
    faces = properties.stresses(bent.xx[i], bent.yy[i], bent.xy[i])
    peak = max(peak, max(faces.top, faces.bottom))
  }

  peak
}

test "a load in the middle matches Westergaard" {
  model = Model(8000.0, 7500.0, held_down)
  for side in [10.0, 100.0, 150.0, 300.0] {
    b = (1.6 * side * side / math.pi + 200.0 * 200.0).sqrt() - 0.675 * 200.0
    expected = 3.0 * force * 1.2 / (2.0 * math.pi * 200.0 * 200.0)
      * ((radius_of_stiffness / b).ln() + 0.6159)
    for x in [4000.0, 4025.0, 4110.0] {
      peak = model.under([square_patch(x, x - 250.0, side, force)]).peak
      expect (peak.stress / expected).is_near(1.0, 0.03)
      expect peak.face == :bottom and peak.x.is_near(x, 50.0) and peak.y.is_near(x - 250.0, 50.0)
    }
  }
}

// On stiff ground it's the radius of stiffness that sets the mesh, and not the thickness.
test "a load in the middle matches Westergaard on thin and thick slabs, and soft and stiff ground" {
  (thickness, ground_stiffness) = (each(100.0, 400.0), each(0.02, 0.3))
  radius = (30_000.0 * thickness.powi(3) / (12.0 * 0.96 * ground_stiffness)).pow(0.25)
  model = Model(9.0 * radius, 8.0 * radius, Properties { ..held_down, thickness, ground_stiffness })
  b = (1.6 * 100.0 * 100.0 / math.pi + thickness * thickness).sqrt() - 0.675 * thickness
  expected =
    3.0 * force * 1.2 / (2.0 * math.pi * thickness * thickness) * ((radius / b).ln() + 0.6159)
  for offset in [0.0, 25.0, 110.0] {
    peak = model.under([square_patch(4.5 * radius + offset, 4.0 * radius, 100.0, force)]).peak
    expect (peak.stress / expected).is_near(1.0, 0.03)
  }
}

test "a load at an edge matches Westergaard's formula of 1948" {
  model = Model(8000.0, 5000.0, held_down)
  for side in [150.0, 250.0] {
    a = side / math.pi.sqrt()
    terms = (30_000.0 * 200.0.powi(3) / (100.0 * 0.05 * a.powi(4))).ln()
      + 1.84
      - 4.0 * 0.2 / 3.0
      + 0.8 / 2.0
      + 1.18 * 1.4 * a / radius_of_stiffness
    expected = 3.0 * 1.2 * force / (math.pi * 3.2 * 200.0 * 200.0) * terms
    for (y, edge) in [(side / 2.0, 0.0), (5000.0 - side / 2.0, 5000.0)] {
      peak = model.under([square_patch(4010.0, y, side, force)]).peak

      // His load is a circle, which lies a little further from the edge than a square of its area.
      expect 1.0 <= peak.stress / expected <= 1.06
      expect peak.face == :bottom and peak.y == edge
    }
  }
}

test "a load at a corner matches Ioannides, and lifts a slab of ordinary weight" {
  load = square_patch(100.0, 100.0, 200.0, 150_000.0)
  held = Model(5000.0, 5000.0, held_down).under([load])
  expected = 3.0 * load.force / (200.0 * 200.0) * (1.0 - (200.0 / radius_of_stiffness).pow(0.72))
  expect (held.peak.stress / expected).is_near(1.0, 0.03)
  expect held.peak.face == :top and held.lifted_share == 0.0

  free = Model(5000.0, 5000.0, typical).under([load])
  expect free.lifted_share > 0.0

  // He gives the corner's deflection too. The slab's own weight adds 0.2 MPa.
  pressure = load.force / radius_of_stiffness.powi(2) * (1.205 - 0.69 * 200.0 / radius_of_stiffness)
  expect ((held.ground_pressure - 0.2) / pressure).is_near(1.0, 0.03)
}

type Percent = Int where 0 <= it <= 100
type PlateSize = Int where 20 <= it <= 600
data Foot { x: Percent, y: Percent, side: PlateSize }

fn Foot.patch(self, length: F64, width: F64) -> Patch {
  side = F64(@side)
  x = side / 2.0 + (length - side) * F64(@x) / 100.0
  y = side / 2.0 + (width - side) * F64(@y) / 100.0
  square_patch(x, y, side, force)
}

test "windows give the same peak as a mesh that's fine everywhere" (first: Foot, second: Foot) {
  set_time_limit(120s)
  model = Model(3000.0, 2250.0, typical)
  var loading = model.unloaded()
  for foot in [first, second] { model.place(edit loading, foot.patch(3000.0, 2250.0)) }
  fine = Mesh { x: Line { length: 3000.0, cells: 72 }, y: Line { length: 2250.0, cells: 54 } }
  bent = model.solve(loading) else panic("it doesn't tip")
  expect (bent.peak.stress / plain_peak(fine, typical, loading.patches)).is_near(1.0, 0.02)
}

test "a contact's tiles have its force and its centre, and are on the panel" (feet: List<Foot>) {
  model = Model(1000.0, 750.0, typical)
  for foot in feet {
    contact = foot.patch(1000.0, 750.0)
    spread = model.spread(contact)
    expect math.sum_of(spread, tile => tile.force).is_near(force, 1e-6)
    expect math
      .sum_of(spread, tile => tile.force * (tile.x.middle() - contact.x.middle()))
      .is_near(0.0, 1e-6)
    expect math
      .sum_of(spread, tile => tile.force * (tile.y.middle() - contact.y.middle()))
      .is_near(0.0, 1e-6)
    expect spread.all(tile => -1e-9 < tile.x.low and tile.x.high < 1000.0 + 1e-9)
    expect spread.all(tile => -1e-9 < tile.y.low and tile.y.high < 750.0 + 1e-9)
  }
}

test "imprints load a panel just as their contacts do" {
  model = Model(3000.0, 2250.0, typical)
  racks = model.loaded(model.unloaded(), [square_patch(900.0, 700.0, 100.0, force)])
  wheels = [square_patch(1200.0, 900.0, 600.0, force), square_patch(2950.0, 50.0, 100.0, force)]
  expect model.imprinted(racks, model.imprints(wheels)) == model.loaded(racks, wheels)
}

// On stiff ground a cell is narrower than a strip, which is then tiled both ways.
test "a strip along any edge is solved from a band, and bends the panel like any other contact" {
  set_time_limit(120s)
  properties = Properties { ..typical, ground_stiffness: each(0.05, 5.0) }
  (length, width) = (2300.0, 450.0)
  plain = Model(length, width, properties)
  banded = Model(length, width, properties, strip_width: 100.0)
  along_x = Interval { low: 310.5, high: length }
  along_y = Interval { low: 0.0, high: 420.0 }
  strips = [
    Patch { x: along_x, y: Interval.around(50.0, 100.0), force },
    Patch { x: along_x, y: Interval.around(width - 50.0, 100.0), force },
    Patch { x: Interval.around(50.0, 100.0), y: along_y, force: -force },
    Patch { x: Interval.around(length - 50.0, 100.0), y: along_y, force },
  ]
  mesh = banded.ground.plate.mesh
  for tile in strips.flat_map(strip => banded.spread(strip)) {
    local = Patch { ..tile, x: in_window(tile.x, mesh.x), y: in_window(tile.y, mesh.y) }
    expect banded.fine.bands.any(band => band.fits(local))
  }

  slow = plain.loaded(plain.unloaded(), strips).detail
  quick = banded.loaded(banded.unloaded(), strips).detail
  (expected, found) = (slow.xx + slow.yy + slow.xy, quick.xx + quick.yy + quick.xy)
  largest = expected.map(curvature => curvature.abs()).max() else panic("there are gauges")
  for i, curvature in found { expect curvature.is_near(expected[i], 1e-6 * largest) }
}
