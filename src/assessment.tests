import random
import ./floor { Case }
import ./job { Aisle, Feet, Job, Joints, LiftLimit, Limits, Rack, Slab, parse }
import ./samples { small_job, with_axes_swapped, without_wheel_loads }
import ./search { first_suspects }

// The plain way to check some levels: every position on every panel, one at a time. The plain
// version in plain.tests has its own list of fillings too, and handles the jobs that this doesn't.
fn plainly_carries(floor: Floor, levels: [Int]) -> Bool {
  // This checks neither shear nor ground pressure, and takes the lift's limit to be 5 mm.
  require floor.joints.is_empty(), floor.job.limits == Limits {}

  cases = List.filled_by(floor.positions.size, number => Case.at(number)) + [Case.away]
  floor.panels.all(panel => cases.all(case => {
    survey = Survey(RackedPanel { floor, panel, levels }, [case])
    envelope = survey.envelope
    envelope.field.stresses.all(stress => stress <= floor.strengths.flexural)
      and envelope.punchings.all(punching => punching.force <= punching.capacity)
      and survey.checks.all(check => check.settled()?.lift.limit is some(:lift(mm)) and mm <= 5.0)
  }))
}

fn with_level_loads(long: F64, short: F64) -> Job {
  var job = small_job()
  job.racks[0].feet[0].level_kn = long
  job.racks[1].feet[0].level_kn = short
  job.racks[1].levels = 8
  job
}

type LevelLoad = Int where 0 <= it <= 60

test "the floor carries the allowable levels, and not one more on any rack" (
  long: LevelLoad,
  short: LevelLoad,
) {
  set_time_limit(120s)
  floor = Floor(with_level_loads(F64(long), F64(short)))
  assessment = Assessment(floor)
  :allows(levels) = assessment.verdict else panic("it carries the forklift")
  expect plainly_carries(floor, levels)
  expect assessment.allows_all(floor) == (levels == [8, 8])
  for rack in 0..2 {
    expect levels[rack] == 8 or not plainly_carries(floor, one_more(levels, rack))
    expect (assessment.obstacle(floor, rack) is none) == (levels[rack] == 8)
  }
}

test "a position that only matters once the racks are full is still found" {
  set_time_limit(120s)
  var job = with_level_loads(0.0, 4.0)
  job.racks[1].levels = 100

  // This is far from the joint, where the forklift alone is worst.
  job.racks[1].feet[0].x_mm = [3950]
  job.racks[1].feet[0].y_mm = [1300]
  floor = Floor(job)
  :allows(levels) = Assessment(floor).verdict else panic("it carries the forklift")
  expect plainly_carries(floor, levels)

  // The first suspects alone would have allowed another level.
  panel = floor.panels[1]
  suspects = first_suspects(Survey(RackedPanel { floor, panel, levels: [0, 0] }, panel.cases))
  expect levels[1] < 100
    and Survey(RackedPanel { floor, panel, levels: one_more(levels, 1) }, suspects).passes()
}

test "punching limits a rack on tiny plates" {
  var job = with_level_loads(0.0, 10.0)
  job.racks[1].feet[0].plate_mm = (10, 10)
  floor = Floor(job)
  assessment = Assessment(floor)

  // The face takes 5.581 MPa on 40 by 187.5 mm, which is 41.9 kN. Three levels make 37.2 kN.
  expect assessment.verdict == :allows([8, 3])
  expect assessment.obstacle(floor, 1)?.check.governing().limit == :punching
}

test "a light rack around a heavy one doesn't win it more levels" {
  var job = without_wheel_loads(small_job())
  job.slab.size_mm = (4000, 4000)
  job.slab.flexural_mpa = 15.0
  job.joints = Joints {}
  heavy = Feet {
    x_mm: [1800, 2200],
    y_mm: [500],
    plate_mm: (150, 150),
    empty_kn: 0.0,
    level_kn: 10.0,
  }

  light = Feet { ..heavy, x_mm: [1450, 2550], level_kn: 0.1 }
  job.racks = [
    Rack { name: "Heavy", levels: 20, feet: [heavy] },
    Rack { name: "Light", levels: 1, feet: [light] },
  ]

  // The pair's perimeter takes 0.56 MPa on 2878 by 187.5 mm, which is 302 kN. A level is 24 kN.
  expect Assessment(Floor(job)).verdict == :allows([12, 1])
}

const shelving: Str = embed "../test/reports/shelving.json"

test "shelving along an edge keeps its levels on a thicker slab" {
  set_time_limit(120s)
  var job = parse(shelving)
  job.slab.thickness_mm = each(230, 250)
  expect Assessment(Floor(job)).verdict == :allows([6])
}

test "widening an aisle doesn't win more levels for the rack at its end" {
  set_time_limit(120s)
  var job = with_level_loads(0.0, 2.0)
  job.slab.size_mm = (5000, 4000)
  job.joints = Joints {}
  job.racks[1].levels = 100
  job.racks[1].feet[0].y_mm = [1500]
  y_mm: (Int, Int) = each((1400, 1600), (900, 3100))
  job.aisles = [Aisle { name: "A", x_mm: (1000, 3340), y_mm: (y_mm.0, y_mm.1), step_mm: 1000 }]
  expect Assessment(Floor(job)).verdict == :allows([8, 29])
}

test "nothing is allowed if the forklift alone is too much" {
  var job = small_job()
  job.forklift[0].load_kn = 200.0
  floor = Floor(job)
  assessment = Assessment(floor)
  expect assessment.verdict == :overloaded(:when_empty) and not assessment.allows_all(floor)
}

const one_empty: Str = embed "../test/reports/one_empty.json"

test "a rack isn't given a level that needs its neighbour to stay full" {
  set_time_limit(120s)
  expect Assessment(Floor(parse(one_empty))).verdict == :allows([5, 4])
}

test "a rack keeps its existing levels, and its neighbour gets what's left" {
  set_time_limit(120s)
  var job = small_job()
  job.racks[1] = Rack { ..job.racks[0], name: "Old" }
  job.racks[1].feet[0].y_mm = [600]
  :allows(even) = Assessment(Floor(job)).verdict else panic("it carries the forklift")
  job.racks[1].existing_levels = even[1] + 2
  floor = Floor(job)
  :allows(levels) = Assessment(floor).verdict else panic("it carries the old rack")
  expect levels[0] < even[0] and levels[1] >= even[1] + 2
  expect plainly_carries(floor, levels)
  for rack in 0..2 { expect not plainly_carries(floor, one_more(levels, rack)) }
}

const rocking: Str = embed "../test/reports/rocking.json"

test "a rack on the corner of a small panel is limited by how far that rocks" {
  expect Assessment(Floor(parse(rocking))).verdict == :allows([5])
}

// The first panel is 800 mm wide, and so thick that it hardly bends. A foot runs right across it.
fn footing_job(seed: u64) -> Job {
  var rng = random.new(seed), job = without_wheel_loads(parse(rocking))
  length = 800 + rng.below(800)
  job.slab = Slab { ..job.slab, size_mm: (5200, 800), thickness_mm: 500, flexural_mpa: 15.0 }
  job.joints.x_mm = [length]
  job.ground_mpa_per_m = 10.0 + 40.0 * rng.float()
  job.racks[0].levels = 20
  job.racks[0].feet[0] = Feet {
    x_mm: [length / 7 + rng.below(length / 7)],
    y_mm: [400],
    plate_mm: (100, 800),
    empty_kn: 0.0,
    level_kn: 2.0 + 4.0 * rng.float(),
  }

  job
}

// The most of either limit that a rigid footing would use. It bears on a trapezium while the load
// is in its middle third, and then on a triangle.
fn footing_usage(job: Job, levels: Int) -> F64 {
  (length, foot) = (F64(job.joints.x_mm[0]), job.racks[0].feet[0])
  (load, weight) = (1200.0 * foot.level_kn * F64(levels), 24e-6 * length * 800.0 * 500.0)
  centre = (load * F64(foot.x_mm[0]) / length + weight / 2.0) / (load + weight)
  mean_kpa = 1000.0 * (load + weight) / (length * 800.0)
  kpa = mean_kpa * if 3.0 * centre >= 1.0 { 4.0 - 6.0 * centre } else { 2.0 / (3.0 * centre) }
  lift = kpa / job.ground_mpa_per_m * (1.0 / (3.0 * centre) - 1.0)
  max(lift / F64(job.limits.lift_mm), job.limits.ground_kpa.map(limit => kpa / F64(limit)) else 0.0)
}

type LowPressure = Int where 20 <= it <= 600

test "a rigid footing gets just the levels that keep it within both limits" (
  seed: u64,
  lift_mm: LiftLimit,
  ground_kpa: LowPressure?,
) {
  set_time_limit(120s)
  var job = footing_job(seed)
  job.limits = Limits { lift_mm }
  if ground_kpa is some(limit) { job.limits.ground_kpa = limit }
  floor = Floor(job)
  assessment = Assessment(floor)
  :allows(levels) = assessment.verdict else panic("it carries its own weight")

  // As few as four rows of springs stand for the triangle.
  expect footing_usage(job, levels[0]) <= 1.1
  expect levels[0] == 20
    or footing_usage(job, levels[0] + 1) > 0.9
    or assessment.obstacle(floor, 0)?.check.governing().limit == :punching
}

// The small job's wheels are all on its centre line, so the forklift is its own mirror image.
test "swapping x and y changes nothing else" {
  straight = Assessment(Floor(small_job()))
  swapped = Assessment(Floor(with_axes_swapped(small_job())))
  expect straight.verdict == swapped.verdict
  for panel in 0..2 {
    (a, b) = (straight.surveys[panel], swapped.surveys[panel])
    (bent_a, bent_b) = (a.worst().bending_or_tipping(), b.worst().bending_or_tipping())
    expect bent_a.usage.is_near(bent_b.usage, 1e-5)
    expect bent_a.x == bent_b.y
    for i, punching in a.envelope.punchings {
      expect punching.usage().is_near(b.envelope.punchings[i].usage(), 1e-9)
    }
  }
}
