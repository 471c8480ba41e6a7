import math
import random

type Cells = Int where 1 <= it <= 6

fn mesh_of(x_cells: Cells, y_cells: Cells) -> Mesh {
  Mesh { x: Line { length: 900.0, cells: x_cells }, y: Line { length: 600.0, cells: y_cells } }
}

test "a tilted plane is evaluated exactly, and a patch acts at its centre" (
  x_cells: Cells,
  y_cells: Cells,
) {
  mesh = mesh_of(x_cells, y_cells)
  var plane = List.filled(mesh.unknowns(), 0.0)  // This is x + 10y.
  for i in 0..mesh.x.splines() {
    for j in 0..mesh.y.splines() {
      plane[mesh.unknown(i, j)] =
        F64(i - 1) * mesh.x.cell_length() + 10.0 * F64(j - 1) * mesh.y.cell_length()
    }
  }

  heights = mesh.evaluate(mesh.grid([0.0, 123.0, 900.0], [50.0, 600.0], :value, :value), plane)
  expect heights.map(height => height.round_to(6)) == [500.0, 623.0, 1400.0, 6000.0, 6123.0, 6900.0]

  patch = Patch { x: Interval.around(700.0, 400.0), y: Interval.around(100.0, 50.0), force: 2.0 }
  expect math.dot(mesh.forces([patch]), plane).is_near(2.0 * 1700.0, 1e-8)
}

test "gathered forces do the same work as the point forces" (
  x_cells: Cells,
  y_cells: Cells,
  seed: u64,
) {
  var rng = random.new(seed)
  mesh = mesh_of(x_cells, y_cells)
  grid = mesh.grid([0.0, 400.0, 900.0], [10.0, 590.0], :value, :value)
  shape = List.filled_by(mesh.unknowns(), _ => rng.float())
  forces = List.filled_by(6, _ => rng.float())
  work = math.dot(forces, mesh.evaluate(grid, shape))
  expect math.dot(mesh.gather(grid, forces), shape).is_near(work, 1e-12)
}
