// Random floors that are small enough for the plain version to try everything on.
import random
import ./job { Aisle, Factors, Feet, Job, Joints, Limits, Rack, Slab, Transfer, Wheel }

// Four unequal panels, with three racks that each stand on two of them.
pub fn random_job(seed: u64) -> Job {
  var rng = random.new(seed)
  var racks = List<Rack>()
  for number, y in [150, 500, 2250] {
    feet = Feet {
      x_mm: [100 + rng.below(700), 1800 + rng.below(700)],
      y_mm: [y],
      plate_mm: (15 + rng.below(150), 15 + rng.below(150)),
      empty_kn: 2.0 * rng.float(),
      level_kn: 25.0 * rng.float(),
    }

    racks.push(Rack { name: "R{number}", levels: 1 + rng.below(6), feet: [feet] })
  }

  Job {
    slab: Slab {
      size_mm: (2600, 2400),
      thickness_mm: 250,
      concrete_mpa: 32.0,
      flexural_mpa: 1.0 + 2.0 * rng.float(),
    },
    joints: Joints { x_mm: [1100 + rng.below(400)], y_mm: [1150 + rng.below(100)] },
    ground_mpa_per_m: 20.0 + 100.0 * rng.float(),
    racks,
    forklift: [
      Wheel { ahead_mm: 0, left_mm: 0, contact_mm: (120, 200), load_kn: 25.0 * rng.float() },
      Wheel { ahead_mm: -600, left_mm: 50, contact_mm: (100, 100), load_kn: 5.0 * rng.float() },
    ],
    aisles: [
      Aisle { name: "OnJoint", x_mm: (300, 2300), y_mm: (1100, 1300), step_mm: 600 },
      Aisle { name: "Beside", x_mm: (100, 1000), y_mm: (700, 900), step_mm: 600 },
    ],
    factors: Factors { rack: 1.0 + rng.float(), forklift: 1.0 + rng.float() },
    limits: Limits {
      lift_mm: 1 + rng.below(25),
      ground_kpa: if rng.below(2) == 0 { none } else { 200 + rng.below(1000) },
    },
  }
}

// Three or four racks on the first panel, where every kind of filling differs from the others.
pub fn crowded_job(seed: u64) -> Job {
  var rng = random.new(seed), job = random_job(seed)
  places = [(100, 150), (600, 150), (100, 500), (600, 500)]
  job.racks = List.filled_by(3 + rng.below(2), number => {
    (x, y) = places[number]
    feet = Feet {
      x_mm: [x + rng.below(400)],
      y_mm: [y],
      plate_mm: (100, 100),
      empty_kn: 2.0 * rng.float(),
      level_kn: 15.0 * rng.float(),
    }

    Rack { name: "R{number}", levels: 1 + rng.below(3), feet: [feet] }
  })

  job.forklift.truncate(1)
  job.aisles = [Aisle { name: "Short", x_mm: (800, 1020), y_mm: (800, 1000), step_mm: 200 }]
  job
}

// One joint or both pass load, each at its own rate and perhaps with a capacity.
pub fn with_transfer(take job: Job, seed: u64) -> Job {
  var rng = random.new(~seed)
  across_x = Transfer { x_mm: [job.joints.x_mm[0]], percent: 1 + rng.below(25) }
  across_y = Transfer { y_mm: [job.joints.y_mm[0]], percent: 1 + rng.below(25) }
  job.joints.transfer = match rng.below(4) {
    0 => [across_x]
    1 => [across_y]
    else => [across_y, across_x]
  }

  for edit transfer in job.joints.transfer {
    if rng.below(4) > 0 { transfer.capacity_kn_per_m = 1 + rng.below(transfer.percent) }
  }

  job
}

// About half of the racks are in use, perhaps with more than the floor carries.
pub fn with_existing(take job: Job, seed: u64) -> Job {
  var rng = random.new(seed +% 1)
  for edit rack in job.racks {
    if rng.below(2) == 0 { rack.existing_levels = 1 + rng.below(rack.levels) }
  }

  job
}
