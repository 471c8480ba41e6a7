// The stiffness and design strengths of plain concrete, from Eurocode 2 (EN 1992-1-1:2004), whose
// clause numbers these are. Units are newtons and millimetres.
import ./job { Job }
import ./plate { Properties }

// The strengths have been divided by the safety factor, where the code applies one.
pub data Strengths {
  flexural: F64,
  face_shear: F64,
  perimeter_shear: F64,
  depth: F64,        // The effective depth for shear.
  group_limit: F64,  // Loads can only punch through together within this length, along x and y.
}

pub fn properties(job: Job) -> Properties {
  Properties {
    thickness: F64(job.slab.thickness_mm),
    // Table 3.1
    elastic_modulus: 22_000.0 * (mean_strength(job.slab.concrete_mpa) / 10.0).pow(0.3),
    poisson_ratio: 0.2,
    unit_weight: 24e-6,
    ground_stiffness: job.ground_mpa_per_m / 1000.0,
  }
}

pub fn Strengths.new(job: Job) -> Strengths {
  thickness = F64(job.slab.thickness_mm)
  cylinder = job.slab.concrete_mpa
  flexural = job.slab.flexural_mpa else flexural_strength(cylinder, thickness)
  depth = 0.75 * thickness  // This is TR34's depth for a slab without bars.
  size_effect = min(1.0 + (200.0 / depth).sqrt(), 2.0)
  Strengths {
    flexural: flexural / job.factors.concrete,
    face_shear: 0.3 * (1.0 - cylinder / 250.0) * cylinder / job.factors.concrete,  // 6.4.5(3)
    perimeter_shear: 0.035 * size_effect.pow(1.5) * cylinder.sqrt(),               // 6.4.4(1)
    depth,
    group_limit: 2.0 * properties(job).stiffness_radius(),  // This isn't from the code.
  }
}

// How much of a strength a stress or a force uses. What isn't a number uses more than all of it,
// since a search for the worst would pass over a NaN.
pub fn usage(demand: F64, strength: F64) -> F64 {
  claim if demand <= strength { result <= 1.0 } else { result > 1.0 }

  share = demand / strength
  if demand <= strength {
    if share <= 1.0 { share } else { 1.0 }
  } else {
    if share > 1.0 { share } else { F64.infinity() }
  }
}

fn mean_strength(cylinder: F64) -> F64 { cylinder + 8.0 }

// Table 3.1 and 3.1.8.
fn flexural_strength(cylinder: F64, thickness: F64) -> F64 {
  tensile = if cylinder <= 50.0 {
    0.3 * cylinder.pow(2.0 / 3.0)
  } else {
    2.12 * (1.0 + mean_strength(cylinder) / 10.0).ln()
  }

  tensile * max(1.6 - thickness / 1000.0, 1.0)
}
