// The stresses in one panel under a set of loads.
//
// The stress under a foot needs a fine mesh, but the panel's shape and its contact with the ground
// don't. So the whole panel is settled on a coarse mesh. A small window around each load is then
// solved on both that mesh and a fine one, and their difference, the *detail*, is added in.
import math
import ./banded { add_scaled }
import ./bands { Band }
import ./geometry { Axis }
import ./ground { Ground }
import ./mesh { Interval, Mesh, Patch }
import ./plate { Curvatures, FaceStresses, Gauges, Plate, Properties }
import ./spline { Line }

const min_cells = 4
const window_cells = 7

// How many fine cells there are along a coarse one. Stress is measured at the corners of those.
const refinement = 6

// What's worked out once for a panel's size.
pub type Model { ground: Ground, gauges: Gauges, coarse: Window, fine: Window }

data Window { plate: Plate, gauges: Gauges, bands: List<Band> = [] }

// Loads that have been placed on a model, with their detail.
pub type Loading { patches: List<Patch>, detail: Curvatures }

// One tile of a load, solved on both meshes of the window that starts at the given cell. That's
// slow, so one that's to go on several loadings is kept.
pub type Imprint { tile: Patch, x_cell: Int, y_cell: Int, fine: Curvatures, coarse: Curvatures }

pub type Face = top | bottom

// The greatest tensile stress in a panel, in MPa, and where it is.
pub data Peak { stress: F64, face: Face, x: F64, y: F64 }

// The tensile stress on the worse face, at evenly spaced points from edge to edge. They're listed a
// row at a time, from the lowest y.
pub data Field { columns: Size, rows: Size, stresses: List<F64> }

pub data Bending { field: Field, peak: Peak, ground_pressure: F64, lift: F64, lifted_share: F64 }

// This is to the nearest pascal, or the solver's rounding could fail a panel that's just at a
// limit.
pub fn Bending.ground_kpa(self) -> F64 { (1e6 * @ground_pressure).round() / 1000.0 }

fn coarse_mesh(length: F64, width: F64, properties: Properties) -> Mesh {
  longest_cell = min(properties.stiffness_radius() / 3.0, 1.25 * properties.thickness)
  Mesh { x: divide(length, longest_cell), y: divide(width, longest_cell) }
}

fn divide(length: F64, longest_cell: F64) -> Line {
  Line { length, cells: max(pieces(length, longest_cell), min_cells) }
}

fn pieces(length: F64, longest: F64) -> Size {
  (length / longest).ceil().to_int() else panic("a length is finite")
}

// About how much memory a panel's model would take.
pub fn model_bytes(length: F64, width: F64, properties: Properties) -> F64 {
  mesh = coarse_mesh(length, width, properties)
  8.0 * F64(mesh.unknowns()) * F64(mesh.reach())
}

// If loads of one width will lie along its edges, `strip_width` has it solve those faster.
pub fn Model.new(
  length: F64,
  width: F64,
  properties: Properties,
  strip_width: F64? = none,
) -> Model {
  mesh = coarse_mesh(length, width, properties)
  coarse = Mesh { x: window_line(mesh.x, 1), y: window_line(mesh.y, 1) }
  fine = Mesh { x: window_line(mesh.x, refinement), y: window_line(mesh.y, refinement) }
  var model = Model {
    ground: Ground(Plate(mesh, properties)),
    gauges: Gauges(mesh, refinement),
    coarse: Window { plate: Plate(coarse, properties), gauges: Gauges(coarse, refinement) },
    fine: Window { plate: Plate(fine, properties), gauges: Gauges(fine, 1) },
  }

  if strip_width is some(wide) {
    model.fine.bands = model.edge_bands(:x, wide) + model.edge_bands(:y, wide)
  }

  model
}

// The fine window's bands for the tiles of strips, along two opposite edges of the panel.
fn Model.edge_bands(self, runs_along: Axis, width: F64) -> List<Band> {
  line = if runs_along is :x { @ground.plate.mesh.y } else { @ground.plate.mesh.x }
  thickness = @ground.plate.properties.thickness
  [Interval { low: 0.0, high: width }, Interval { low: line.length - width, high: line.length }]
    .flat_map(strip => tiles(equivalent_interval(strip, line.length, thickness), line))
    .map(tile => Band(@fine.plate, runs_along, in_window(tile, line)))
}

fn window_line(line: Line, divisions: Size) -> Line {
  cells = min(line.cells, window_cells)
  Line { length: F64(cells) * line.cell_length(), cells: cells * divisions }
}

// The first cell of the window around a point. Near an edge, the window ends at that edge.
fn window_start(line: Line, at: F64) -> Int {
  (line.cell_at(at) - window_cells / 2).clamp(0, max(line.cells - window_cells, 0))
}

// A tile's side, measured from the start of its window.
fn in_window(tile: Interval, line: Line) -> Interval {
  start = F64(window_start(line, tile.middle())) * line.cell_length()
  Interval.around(tile.middle() - start, tile.length())
}

fn gauge_count(line: Line) -> Size { line.cells * refinement + 1 }

fn Window.bend(self, patch: Patch) -> Curvatures {
  @gauges.measure(match @bands.first_where(band => band.fits(patch)) {
    some(band) => band.deflect(@plate, patch)
    none => @plate.deflect(@plate.mesh.forces([patch]))
  })
}

pub fn Model.unloaded(self) -> Loading {
  mesh = @ground.plate.mesh
  zeros = List.filled(gauge_count(mesh.x) * gauge_count(mesh.y), 0.0)
  Loading { patches: [], detail: Curvatures { xx: zeros, yy: zeros, xy: zeros } }
}

// Adds a load that lies wholly inside the panel.
pub fn Model.place(self, edit loading: Loading, contact: Patch) {
  claim identical(loading.patches, old loading.patches + @spread(contact))

  for tile in @spread(contact) { @add(edit loading, @imprint(tile)) }
}

pub fn Model.loaded(self, take loading: Loading, contacts: [Patch]) -> Loading {
  // No load is left off, or put on twice.
  claim identical(
    result.patches,
    old loading.patches + contacts.flat_map(contact => @spread(contact)),
  )

  for contact in contacts { @place(edit loading, contact) }
  loading
}

pub fn Model.imprints(self, contacts: [Patch]) -> List<Imprint> {
  claim identical(
    result.map(imprint => imprint.tile),
    contacts.flat_map(contact => @spread(contact)),
  )

  contacts.flat_map(contact => @spread(contact)).map(tile => @imprint(tile))
}

// This is `loaded`, for contacts whose imprints are already made.
pub fn Model.imprinted(self, take loading: Loading, imprints: [Imprint]) -> Loading {
  claim identical(result.patches, old loading.patches + imprints.map(imprint => imprint.tile))

  for imprint in imprints { @add(edit loading, imprint) }
  loading
}

// The tiles that stand for a contact, which share its force equally.
fn Model.spread(self, contact: Patch) -> List<Patch> {
  mesh = @ground.plate.mesh
  thickness = @ground.plate.properties.thickness
  xs = tiles(equivalent_interval(contact.x, mesh.x.length, thickness), mesh.x)
  ys = tiles(equivalent_interval(contact.y, mesh.y.length, thickness), mesh.y)
  ys.flat_map(y => xs.map(x => Patch { x, y, force: contact.force / F64(xs.size * ys.size) }))
}

// A thin plate overstates the stress under a load that's narrow beside its thickness, so each side
// is resized by Westergaard's equivalent radius. Its middle stays put, and it stays on the panel.
fn equivalent_interval(contact: Interval, panel_length: F64, thickness: F64) -> Interval {
  radius = contact.length() / math.pi.sqrt()
  if radius >= 1.724 * thickness { return contact }
  equivalent = (1.6 * radius * radius + thickness * thickness).sqrt() - 0.675 * thickness
  room = 2.0 * min(contact.middle(), panel_length - contact.middle())
  Interval.around(contact.middle(), min(equivalent * math.pi.sqrt(), room))
}

// Equal parts no longer than a cell, so that each sits well inside its window.
fn tiles(interval: Interval, line: Line) -> List<Interval> {
  count = pieces(interval.length(), line.cell_length())
  length = interval.length() / F64(count)
  List.filled_by(count, i => Interval.around(interval.low + (F64(i) + 0.5) * length, length))
}

fn Model.imprint(self, tile: Patch) -> Imprint {
  mesh = @ground.plate.mesh
  x_cell = window_start(mesh.x, tile.x.middle())
  y_cell = window_start(mesh.y, tile.y.middle())
  local = Patch { x: in_window(tile.x, mesh.x), y: in_window(tile.y, mesh.y), force: tile.force }
  Imprint { tile, x_cell, y_cell, fine: @fine.bend(local), coarse: @coarse.bend(local) }
}

fn Model.add(self, edit loading: Loading, imprint: Imprint) {
  @paste(edit loading.detail, imprint.x_cell, imprint.y_cell, 1.0, imprint.fine)
  @paste(edit loading.detail, imprint.x_cell, imprint.y_cell, -1.0, imprint.coarse)
  loading.patches.push(imprint.tile)
}

// Adds a multiple of the curvatures in the window that starts at the given cell.
fn Model.paste(
  self,
  edit detail: Curvatures,
  x_cell: Int,
  y_cell: Int,
  scale: F64,
  window: Curvatures,
) {
  width = gauge_count(@coarse.plate.mesh.x)
  for row in 0..gauge_count(@coarse.plate.mesh.y) {
    to = (y_cell * refinement + row) * gauge_count(@ground.plate.mesh.x) + x_cell * refinement
    from = row * width
    add_scaled(edit detail.xx[to..to + width], scale, window.xx[from..from + width])
    add_scaled(edit detail.yy[to..to + width], scale, window.yy[from..from + width])
    add_scaled(edit detail.xy[to..to + width], scale, window.xy[from..from + width])
  }
}

pub fn Model.even_field(self, stress: F64) -> Field {
  (columns, rows) = (gauge_count(@ground.plate.mesh.x), gauge_count(@ground.plate.mesh.y))
  Field { columns, rows, stresses: List.filled(columns * rows, stress) }
}

// Returns none if the panel tips. One that lifts clear of its neighbours is no longer a floor, and
// is far past the small movements that plate theory describes.
pub simd fn Model.solve(self, loading: Loading) -> Bending? {
  // The stresses are those of the shape that settled on ground that can't pull.
  spec outcome = @ground.settle(loading.patches, @ground.plate.properties.thickness)
  claim (result is none) == (outcome is none)
  claim if result is some(bending) and outcome is some(rest) {
    are_tensions(bending.field.stresses, @curvatures(rest.shape, loading), @ground.plate.properties)
  }

  // The peak is the greatest of them.
  claim if result is some(bending) {
    bending.field.stresses.has(bending.peak.stress)
      and every stress in bending.field.stresses { stress <= bending.peak.stress }
  }

  // At no spring does that shape lift further, or press harder, than is reported.
  claim if result is some(bending) and outcome is some(rest) {
    every settlement in rest.settlements { not -settlement > bending.lift }
      and every push in rest.pressures { not push > bending.ground_pressure }
  }

  mesh = @ground.plate.mesh
  properties = @ground.plate.properties
  settled = try @ground.settle(loading.patches, properties.thickness)
  bent = @curvatures(settled.shape, loading)
  stresses = List.filled_by(bent.xx.size, i => {
    faces = properties.stresses(bent.xx[i], bent.yy[i], bent.xy[i])
    max(faces.top, faces.bottom)
  })

  columns = gauge_count(mesh.x)
  greatest = stresses.max() else panic("a panel has gauges")
  worst = stresses.find(greatest) else panic("a stress isn't a number")
  worst_faces = properties.stresses(bent.xx[worst], bent.yy[worst], bent.xy[worst])
  peak = Peak {
    stress: stresses[worst],
    face: if worst_faces.top > worst_faces.bottom { :top } else { :bottom },
    x: F64(worst % columns) * mesh.x.cell_length() / F64(refinement),
    y: F64(worst / columns) * mesh.y.cell_length() / F64(refinement),
  }

  Bending {
    field: Field { columns, rows: gauge_count(mesh.y), stresses },
    peak,
    ground_pressure: settled.pressures.max() else panic("a panel has springs"),
    lift: settled.lift(),
    lifted_share: @ground.lifted_share(settled),
  }
}

simd fn Model.curvatures(self, shape: [F64], loading: Loading) -> Curvatures {
  var bent = @gauges.measure(shape)
  add_scaled(edit bent.xx, 1.0, loading.detail.xx)
  add_scaled(edit bent.yy, 1.0, loading.detail.yy)
  add_scaled(edit bent.xy, 1.0, loading.detail.xy)
  bent
}

// There's a stress for each gauge, which is that of its worse face.
spec fn are_tensions(stresses: [F64], bent: Curvatures, properties: Properties) -> Bool {
  stresses.size == bent.xx.size and every i, stress in stresses {
    i < bent.yy.size
      and i < bent.xy.size
      and identical(stress, worse_face(properties.stresses(bent.xx[i], bent.yy[i], bent.xy[i])))
  }
}

spec fn worse_face(faces: FaceStresses) -> F64 { max(faces.top, faces.bottom) }
