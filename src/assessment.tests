import ./job { Aisle, Feet, Job, Joints, Rack, Wheel, parse }
import ./samples { small_job }

// The plain way to check some levels: every position on every panel, one at a time.
fn plainly_carries(floor: Floor, levels: [Int]) -> Bool {
  cases = List.filled_by(floor.positions.size, number => Case.at(number)) + [Case.away]
  floor.panels.all(panel => cases.all(case => {
    envelope = Survey(floor, panel, panel.feet.map(foot => levels[foot.rack]), [case]).envelope
    envelope.field.stresses.all(stress => stress <= floor.strengths.flexural)
      and envelope.punchings.all(punching => punching.force <= punching.capacity)
  }))
}

fn with_level_loads(long: F64, short: F64) -> Job {
  var job = small_job()
  job.racks[0].feet[0].level_kn = long
  job.racks[1].feet[0].level_kn = short
  job.racks[1].levels = 8
  job
}

type LevelLoad = Int where 0 <= it <= 60

test "the floor carries the allowable levels, and not one more on any rack" (
  long: LevelLoad,
  short: LevelLoad,
) {
  set_time_limit(120s)
  floor = Floor(with_level_loads(F64(long), F64(short)))
  assessment = Assessment(floor)
  levels = assessment.allowable else panic("it carries the forklift")
  expect plainly_carries(floor, levels)
  expect assessment.allows_all(floor) == (levels == [8, 8])
  for rack in 0..2 {
    expect levels[rack] == 8 or not plainly_carries(floor, one_more(levels, rack))
    expect (assessment.obstacle(floor, rack) is none) == (levels[rack] == 8)
  }
}

test "a position that only matters once the racks are full is still found" {
  set_time_limit(120s)
  var job = with_level_loads(0.0, 4.0)
  job.racks[1].levels = 100

  // This is far from the joint, where the forklift alone is worst.
  job.racks[1].feet[0].x_mm = [3950]
  job.racks[1].feet[0].y_mm = [1300]
  floor = Floor(job)
  levels = Assessment(floor).allowable else panic("it carries the forklift")
  expect plainly_carries(floor, levels)

  // The first suspects alone would have allowed another level.
  panel = floor.panels[1]
  suspects = first_suspects(Survey(floor, panel, [0, 0], panel.cases))
  expect levels[1] < 100 and Survey(floor, panel, one_more(levels, 1), suspects).passes()
}

test "punching limits a rack on tiny plates" {
  var job = with_level_loads(0.0, 10.0)
  job.racks[1].feet[0].plate_mm = (10, 10)
  floor = Floor(job)
  assessment = Assessment(floor)

  // The face takes 5.581 MPa on 40 by 187.5 mm, which is 41.9 kN. Three levels make 37.2 kN.
  expect assessment.allowable == [8, 3]
  expect assessment.obstacle(floor, 1)?.check.governing().limit == :punching
}

test "a light rack around a heavy one doesn't win it more levels" {
  var job = small_job()
  job.slab.size_mm = (4000, 4000)
  job.slab.flexural_mpa = 15.0
  job.joints = Joints {}
  job.forklift = job.forklift.map(wheel => Wheel { ..wheel, load_kn: 0.0 })
  heavy = Feet {
    x_mm: [1800, 2200],
    y_mm: [500],
    plate_mm: (150, 150),
    empty_kn: 0.0,
    level_kn: 10.0,
  }

  light = Feet { ..heavy, x_mm: [1450, 2550], level_kn: 0.1 }
  job.racks = [
    Rack { name: "Heavy", levels: 20, feet: [heavy] },
    Rack { name: "Light", levels: 1, feet: [light] },
  ]

  // The pair's perimeter takes 0.56 MPa on 2878 by 187.5 mm, which is 302 kN. A level is 24 kN.
  expect Assessment(Floor(job)).allowable == [12, 1]
}

test "widening an aisle doesn't win more levels for the rack at its end" {
  set_time_limit(120s)
  var job = with_level_loads(0.0, 2.0)
  job.slab.size_mm = (5000, 4000)
  job.joints = Joints {}
  job.racks[1].levels = 100
  job.racks[1].feet[0].y_mm = [1500]
  y_mm: (Int, Int) = each((1400, 1600), (900, 3100))
  job.aisles = [Aisle { name: "A", x_mm: (1000, 3340), y_mm: (y_mm.0, y_mm.1), step_mm: 1000 }]
  expect Assessment(Floor(job)).allowable == [8, 29]
}

test "nothing is allowed if the forklift alone is too much" {
  var job = small_job()
  job.forklift[0].load_kn = 200.0
  floor = Floor(job)
  assessment = Assessment(floor)
  expect assessment.allowable is none and not assessment.allows_all(floor)
}

const rocking: Str = embed "../test/reports/rocking.json"

test "a rack on the corner of a small panel is limited by how far that rocks" {
  expect Assessment(Floor(parse(rocking))).allowable == [5]
}

// The small job's wheels are all on its centre line, so the forklift is its own mirror image.
fn with_axes_swapped(take job: Job) -> Job {
  job.slab.size_mm = (job.slab.size_mm.1, job.slab.size_mm.0)
  job.joints = Joints { x_mm: job.joints.y_mm, y_mm: job.joints.x_mm }
  for edit aisle in job.aisles { swap(edit aisle.x_mm, edit aisle.y_mm) }
  for edit rack in job.racks {
    for edit feet in rack.feet {
      swap(edit feet.x_mm, edit feet.y_mm)
      feet.plate_mm = (feet.plate_mm.1, feet.plate_mm.0)
    }
  }

  job
}

test "swapping x and y changes nothing else" {
  straight = Assessment(Floor(small_job()))
  swapped = Assessment(Floor(with_axes_swapped(small_job())))
  expect straight.allowable == swapped.allowable
  for panel in 0..2 {
    (a, b) = (straight.surveys[panel], swapped.surveys[panel])
    expect a.worst().bending.usage.is_near(b.worst().bending.usage, 1e-5)
    expect a.worst().bending.x == b.worst().bending.y
    for i, punching in a.envelope.punchings {
      expect punching.usage().is_near(b.envelope.punchings[i].usage(), 1e-9)
    }
  }
}
