// A quick way to bend a plate under many loads that all lie in one band across it.
//
// On attached springs, shapes add. So the plate is solved once for each spline along the band, and
// a load's shape is the sum of the few that it covers.
import ./banded { add_scaled }
import ./geometry { Axis }
import ./mesh { Interval, Patch }
import ./plate { Plate }

// `across` is where the band is, on the axis that it doesn't run along.
pub type Band { runs_along: Axis, across: Interval, shapes: List<List<F64>> }

pub fn Band.new(plate: Plate, runs_along: Axis, across: Interval) -> Band {
  mesh = plate.mesh
  (along_line, across_line) = if runs_along is :x { (mesh.x, mesh.y) } else { (mesh.y, mesh.x) }
  (first, shares) = across_line.shares(across.low, across.high)
  shapes = List.filled_by(along_line.splines(), spline => {
    var forces = List.filled(mesh.unknowns(), 0.0)
    for i, share in shares {
      (x, y) = if runs_along is :x { (spline, first + i) } else { (first + i, spline) }
      forces[mesh.unknown(x, y)] = share
    }

    plate.deflect(forces)
  })

  Band { runs_along, across, shapes }
}

// Whether the patch is just as wide as the band, and in it.
pub fn Band.fits(self, patch: Patch) -> Bool {
  @across == if @runs_along is :x { patch.y } else { patch.x }
}

// The shape of the plate that the band was made for, under a patch that fits.
pub simd fn Band.deflect(self, plate: Plate, patch: Patch) -> List<F64> {
  require @fits(patch)

  (line, along) = if @runs_along is :x { (plate.mesh.x, patch.x) } else { (plate.mesh.y, patch.y) }
  (first, shares) = line.shares(along.low, along.high)
  var shape = List.filled(plate.mesh.unknowns(), 0.0)
  for i, share in shares {
    add_scaled(edit shape, patch.force * share, @shapes[first + i])
  }

  shape
}
