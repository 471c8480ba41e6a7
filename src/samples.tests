// Values that several modules' tests start from.
import ./job { Job, Joints, parse }
import ./mesh { Interval, Patch }
import ./plate { Properties }

// Its rigidity is 2.0833e10 N mm, and its radius of relative stiffness is 803.43 mm.
pub const typical = Properties {
  thickness: 200.0,
  elastic_modulus: 30_000.0,
  poisson_ratio: 0.2,
  unit_weight: 24e-6,
  ground_stiffness: 0.05,
}

pub fn square_patch(x: F64, y: F64, side: F64, force: F64) -> Patch {
  Patch { x: Interval.around(x, side), y: Interval.around(y, side), force }
}

// Two small panels. One rack stands on both, and an aisle crosses the joint.
pub const small_text: Str = embed "../test/small.json"

pub fn small_job() -> Job { parse(small_text) }

// The forklift still stops at the same places.
pub fn without_wheel_loads(take job: Job) -> Job {
  for edit wheel in job.forklift { wheel.load_kn = 0.0 }
  job
}

// This leaves the forklift as it is, and frees every joint.
pub fn with_axes_swapped(take job: Job) -> Job {
  job.slab.size_mm = (job.slab.size_mm.1, job.slab.size_mm.0)
  job.joints = Joints { x_mm: job.joints.y_mm, y_mm: job.joints.x_mm }
  for edit aisle in job.aisles { swap(edit aisle.x_mm, edit aisle.y_mm) }
  for edit rack in job.racks {
    for edit feet in rack.feet {
      swap(edit feet.x_mm, edit feet.y_mm)
      feet.plate_mm = (feet.plate_mm.1, feet.plate_mm.0)
    }
  }

  job
}
