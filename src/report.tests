// Single examples of what's printed. Random floors are in comparison.tests.
import ./job { Feet, Job, Rack, Slab, Transfer }
import ./report_reader { cells, named_filling, report_of }
import ./samples { small_job, without_wheel_loads }

test "a foot that just punches through when empty fails the floor, and is the only one named" {
  var job = without_wheel_loads(small_job())
  job.joints.y_mm = [250]

  // The face takes 41.9 kN, and the factored load is 42 kN.
  job.racks[1].feet[0].plate_mm = (10, 10)
  job.racks[1].feet[0].empty_kn = 35.0
  report = report_of(job)
  expect cells(report, "PUNCHING", "Short (3400, 900) 2-2").join(" ")
    == "face 1 42.0 41.9 101% FAILS"
  expect report.ends_with("""
    With the racks empty:
    panel 2-2, punching 101% at (3400, 900), forklift away

    FAIL: the floor is overloaded even with the racks empty.

    """)
}

test "what one more level would do is given with the forklift at its worst" {
  expect cells(report_of(small_job()), "ALLOWABLE", "Long").join(" ")
    == "8 4 panel 1-1, bottom-face bending 117% at (1000, 365), forklift at (1150, 1500) facing -x"
}

test "a pressure that just reaches its limit passes, and a whole number isn't rounded up" {
  var job = without_wheel_loads(small_job())
  job.joints.y_mm = [each(800, 1000, 1250)]
  job.factors.rack = 1.0
  job.limits.ground_kpa = 36

  // The plate covers its panel, so each level adds 10 kPa to the slab's own 6.
  width = job.joints.y_mm[0]
  plate = Feet {
    x_mm: [1000],
    y_mm: [width / 2],
    plate_mm: (2000, width),
    empty_kn: 0.0,
    level_kn: F64(width) / 50.0,
  }

  job.racks = [Rack { name: "A", levels: 5, feet: [plate] }]
  expect cells(report_of(job), "ALLOWABLE", "A").join(" ")
    == "5 3 panel 1-1, ground pressure 46 kPa, forklift away"
}

// The racks are mirror images of each other, on either side of the aisle. The wheels have no load,
// since one on a line of the mesh gets a window that's off centre.
fn mirrored_job(x: Int, first_y: Int) -> Job {
  var job = without_wheel_loads(small_job())
  job.aisles[0].y_mm = (1150, 1350)
  job.racks = [("First", first_y), ("Second", 2500 - first_y)].map(((name, y)) => {
    feet = Feet { x_mm: [x], y_mm: [y], plate_mm: (150, 150), empty_kn: 1.0, level_kn: 20.0 }
    Rack { name, levels: 2, feet: [feet] }
  })

  job
}

test "of two fillings that are mirror images, the one with the first rack empty is named" {
  job = mirrored_job(each(190, 200, 210), each(400, 2100))
  report = report_of(job)
  expect named_filling(job, cells(report, "PANELS", "1-1")) == "First empty"
  expect named_filling(job, cells(report, "WORST", "Main")) == "First empty"
}

test "a tie between panels goes to the earlier filling, and not to the earlier panel" {
  var job = without_wheel_loads(small_job())
  job.slab = Slab { ..job.slab, size_mm: (4000, 300), flexural_mpa: 15.0 }
  job.joints.x_mm = [300, 3700]
  job.aisles[0].y_mm = (50, 250)
  job.ground_mpa_per_m = 1.0
  job.limits.lift_mm = 25

  // The first panel only tips once the ballast is emptied, and the last has none.
  ballast = Feet { x_mm: [150], y_mm: [150], plate_mm: (90, 90), empty_kn: 0.0, level_kn: 30.0 }
  var tipper = Feet { ..ballast, x_mm: [5], plate_mm: (10, 10), level_kn: 10.0 }
  if each(false, true) { tipper.x_mm.push(3995) }
  job.racks = [
    Rack { name: "Ballast", levels: 1, feet: [ballast] },
    Rack { name: "Tipper", levels: 1, feet: [tipper] },
  ]
  expect cells(report_of(job), "ALLOWABLE", "Tipper").join(" ")
    == if tipper.x_mm.size == 1 {
      "1 0 panel 1-1, tipping, forklift away, Ballast empty"
    } else {
      "1 0 panel 3-1, tipping, forklift away"
    }
}

// One foot stands against the joint, and each level on it adds 3 kN/m. The wheels have no load.
fn sheared_job(x: Int, capacity: Int) -> Job {
  var job = without_wheel_loads(small_job())
  job.slab.flexural_mpa = 15.0
  job.joints.transfer = [Transfer { x_mm: [2000], percent: 25, capacity_kn_per_m: capacity }]
  feet = Feet { x_mm: [x], y_mm: [800], plate_mm: (100, 100), empty_kn: 0.0, level_kn: 6.0 }
  job.racks = [Rack { name: "A", levels: 9, feet: [feet] }]
  job
}

test "a joint may reach its capacity, and the first of its panels is named when it fails" {
  (capacity, used) = each((9, "100%"), (11, "82%"))
  report = report_of(sheared_job(each(1950, 2050), capacity))
  expect cells(report, "JOINTS", "x = 2000").join(" ") == "25% 9.0 {capacity} {used}"
  expect cells(report, "ALLOWABLE", "A").join(" ")
    == "9 3 panel 1-1, shear 12 kN/m at joint x = 2000, forklift away"
}

test "a rack isn't given a level that needs the rack across the joint to cancel its shear" {
  var job = sheared_job(1950, 9)
  job.racks.push(Rack { ..sheared_job(2050, 9).racks[0], name: "B" })
  report = report_of(job)
  expect cells(report, "ALLOWABLE", "A").join(" ")
    == "9 3 panel 1-1, shear 12 kN/m at joint x = 2000, forklift away, B empty"
  expect cells(report, "ALLOWABLE", "B").join(" ")
    == "9 3 panel 1-1, shear 12 kN/m at joint x = 2000, forklift away, A empty"
}

test "a floor that doesn't carry its existing levels is given none, and is shown as it stands" {
  var job = sheared_job(1950, 9)
  job.racks[0].existing_levels = 4
  report = report_of(job)
  expect report.contains("\nLoading   racks at their existing levels or empty, ")
  expect cells(report, "JOINTS", "x = 2000").join(" ") == "25% 12.0 9 134%"
  expect report.ends_with("""
    None, for any rack. At the existing levels:
    panel 1-1, shear 12 kN/m at joint x = 2000, forklift away
    panel 2-1, shear 12 kN/m at joint x = 2000, forklift away

    FAIL: the floor is overloaded at the racks' existing levels.

    """)
}

test "existing levels fail if they need another rack to stay full, and the filling is named" {
  var job = sheared_job(1950, 9)
  job.racks.push(Rack { ..sheared_job(2050, 9).racks[0], name: "B" })
  for edit rack in job.racks { rack.existing_levels = 4 }
  expect report_of(job).contains("""
    At the existing levels:
    panel 1-1, shear 12 kN/m at joint x = 2000, forklift away, A empty
    """)
}

// Each rack has one foot against the joint. A and B face C and D, and E is well away from them.
fn facing_job(racks: Int) -> Job {
  var job = sheared_job(1950, 10)
  alike = job.racks[0].feet[0]
  all = [("A", 1950, 800), ("B", 1950, 900), ("C", 2050, 800), ("D", 2050, 900), ("E", 1950, 2000)]
  job.racks = all[..racks].map(((name, x, y)) => Rack {
    name,
    levels: 2,
    feet: [Feet { ..alike, x_mm: [x], y_mm: [y] }],
  })

  job
}

test "racks that pass load count toward a panel's four, and the first of two pairs is named" {
  var job = facing_job(4)
  for edit rack in job.racks { rack.existing_levels = 2 }
  expect report_of(job).contains("""
    At the existing levels:
    panel 1-1, shear 12 kN/m at joint x = 2000, forklift away, only A and B loaded
    panel 2-1, shear 12 kN/m at joint x = 2000, forklift away, only A and B loaded
    """)
}

test "existing levels that fail aren't passed because new racks would relieve them" {
  var job = facing_job(5)

  // Facing feet cancel, so the listed fillings leave at most one rack's 6 kN/m.
  expect report_of(job).contains("\nPASS: ")
  for rack in 0..2 { job.racks[rack].existing_levels = 2 }
  expect report_of(job).contains("At the existing levels:\npanel 1-1, shear 12 kN/m")
}

test "a floor that fails with the racks empty gets the same report whatever its existing levels" {
  var job = sheared_job(2050, 9)
  job.racks[0].feet[0].empty_kn = 18.001
  from_empty = report_of(job)
  job.racks[0].existing_levels = 2
  expect report_of(job) == from_empty
}

test "a joint that fails with the racks empty fails both of its panels" {
  var job = sheared_job(2050, 9)
  job.racks[0].feet[0].empty_kn = 18.001
  expect report_of(job).ends_with("""
    With the racks empty:
    panel 1-1, shear 10 kN/m at joint x = 2000, forklift away
    panel 2-1, shear 10 kN/m at joint x = 2000, forklift away

    FAIL: the floor is overloaded even with the racks empty.

    """)
}

test "of two joints that fail alike, the one at an x is named" {
  var job = sheared_job(1950, 9)
  job.joints.y_mm = [850]
  job.joints.transfer[0].y_mm = [850]
  expect cells(report_of(job), "ALLOWABLE", "A").join(" ")
    == "9 1 panel 1-1, shear 11 kN/m at joint x = 2000, forklift away"
}

test "a joint's share is rounded up, unless it's a whole percentage" {
  joint = Joint { axis: :y, at: 3000, percent: 15, capacity: 25 }
  expect joint_row(joint, 14) == ["y = 3000", "15%", "14.0", "25", "56%"]
  expect joint_row(joint, 14.000001) == ["y = 3000", "15%", "14.0", "25", "57%"]
}
