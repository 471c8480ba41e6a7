import math
import ./job { Joints, Slab, Transfer }
import ./joints { named_joints }
import ./samples { small_job, with_axes_swapped }

fn positions_of(job: Job) -> List<Position> {
  positions(job, named_joints(job.joints), Layout(job))
}

test "the forklift stops at each end, at each step, and with each wheel on both sides of a joint" {
  found = positions_of(Job { ..small_job(), racks: [] })
  expect found.all(position => position.y == 1500 and position.heading is :east | :west)
  eastward = found.filter(position => position.heading == :east).map(position => position.x)
  expect eastward == [1450, 1940, 2060, 2450, 2850, 2950, 3440]
  westward = found.filter(position => position.heading == :west).map(position => position.x)
  expect westward == [560, 1050, 1150, 1560, 1940, 2060, 2550]
}

test "across an aisle it tries both sides, the middle and beside a joint, and it turns where it can" {
  aisle = Aisle { name: "Cross", x_mm: (1200, 2400), y_mm: (0, 2500) }
  found = positions_of(Job { ..small_job(), racks: [], aisles: [aisle] })
  northward = found.filter(position => position.heading == :north)
  expect Set.of(northward.map(position => position.x)).keys() == [1300, 1800, 1900, 2100, 2300]
  expect Set.of(northward.map(position => position.y)).keys() == [950, 1450, 1950, 2440]
  expect northward.size == 20
  expect Heading.all.all(heading => found.any(position => position.heading == heading))
}

test "each wheel stops abreast of a foot that's within a step of the aisle" {
  lengthwise = Aisle { name: "A", x_mm: (500, 3500), y_mm: (1400, 1600), step_mm: 900 }
  crosswise = Aisle { name: "B", x_mm: (3600, 3800), y_mm: (0, 2500), step_mm: 900 }
  found = positions_of(Job { ..small_job(), joints: Joints {}, aisles: [lengthwise, crosswise] })

  // Only the foot at (3400, 900) is that near.
  eastward = found.filter(position => position.heading == :east).map(position => position.x)
  expect eastward == [1450, 2350, 3250, 3400, 3440]
  northward = found.filter(position => position.heading == :north).map(position => position.y)
  expect northward == [950, 1800, 1850, 2440]
}

test "a wheel that's ahead and to the left turns with the forklift" {
  wheel = Wheel { ahead_mm: 700, left_mm: 300, contact_mm: (100, 200), load_kn: 2.0 }
  loads = Heading.all.map(heading => turned(wheel, heading))
  expect loads.map(load => load.area.middle_text())
    == ["(700, 300)", "(-700, -300)", "(-300, 700)", "(300, -700)"]
  expect loads.map(load => load.area.x.length()) == [100, 100, 200, 200]
}

fn refusal(x_mm: (Int, Int), y_mm: (Int, Int)) -> Text {
  aisle = Aisle { name: "A", x_mm: (x_mm.0, x_mm.1), y_mm: (y_mm.0, y_mm.1) }
  _ = positions_of(Job { ..small_job(), aisles: [aisle] }) catch e { return e.reason }
  "accepted"
}

test refusal {
  (0, 4000), (960, 1160) => "accepted"
  (0, 4000), (960, 1159) => "the forklift doesn't fit in aisle A"
  (0, 4001), (960, 1160) => "aisle A isn't wholly on the slab"
  (0, 4000), (959, 1160) => "aisle A has a rack's foot in it, at (3400, 900)"
}

type XJoint = Int where 1100 <= it <= 2500
type YJoint = Int where 1000 <= it <= 2250

test "the panels share all of each wheel's load, wherever the joints are" (x: XJoint, y: YJoint) {
  aisle = Aisle { name: "A", x_mm: (0, 4000), y_mm: (1000, 2500), step_mm: 130 }
  job = Job { ..small_job(), joints: Joints { x_mm: [x], y_mm: [y] }, aisles: [aisle] }
  layout = Layout(job)
  for position in positions_of(job) {
    parts = layout.panels()
      .flat_map(panel => position.wheels.filter_map(wheel => wheel.part_on(layout.area(panel))))
    expect math.sum_of(parts, load => load.force).is_near(25_000.0, 1e-8)
  }
}

test "each wheel is put in all four corners where two joints cross" (x: XJoint, y: XJoint) {
  small = small_job()
  aisle = Aisle { name: "A", x_mm: (0, 3900), y_mm: (0, each(3800, 4000)), step_mm: 1000 }
  found = positions_of(Job {
    ..small,
    slab: Slab { ..small.slab, size_mm: (4000, 4000) },
    joints: Joints { x_mm: [x], y_mm: [y] },
    racks: [],
    aisles: [aisle],
  })

  for heading in Heading.all {
    for wheel in 0..2 {
      areas = found
        .filter(position => position.heading == heading)
        .map(position => position.wheels[wheel].area)
      expect areas.count(
        area => [area.x.low, area.x.high].has(Mm(x)) and [area.y.low, area.y.high].has(Mm(y))
      ) == 4
    }
  }
}

test "each wheel stops in line with a foot that's beyond the aisle's end" {
  aisle = Aisle { name: "A", x_mm: (500, 3300), y_mm: (500, 2400), step_mm: each(20, 1000) }
  found = positions_of(Job { ..small_job(), joints: Joints {}, aisles: [aisle] })
  expect found.any(position => position.wheels[0].area.middle_text() == "(3240, 900)")
}

type Around = Int where -400 <= it <= 3400
type StepMm = Int where 400 <= it <= 1500

// How near a wheel comes to a foot's middle, in the positions that are given.
fn nearest(found: [Position], wheel: Int, foot: Rect) -> F64 {
  distances = found.map(position => {
    area = position.wheels[wheel].area
    F64(area.x.middle() - foot.x.middle()).hypot(F64(area.y.middle() - foot.y.middle()))
  })

  distances.min() else panic("the forklift fits")
}

test "each wheel comes as near as it can to a foot by any side of the aisle" (
  place: Around,
  step_mm: StepMm,
) {
  (x, y) = each((place, -200), (place, 3200), (-200, place), (3200, place))
  aisle = Aisle { name: "A", x_mm: (1000, 4000), y_mm: (1000, each(3990, 4010)), step_mm }
  var job = Job { ..small_job(), joints: Joints {}, aisles: [aisle] }
  job.slab.size_mm = (5000, 5000)
  job.racks[1].feet[0].x_mm = [1000 + x]
  job.racks[1].feet[0].y_mm = [1000 + y]
  job.racks.remove(0)
  foot = Layout(job).feet[0].plate
  if foot.distance(aisle.area()) >= F64(step_mm) { return }

  for heading in Heading.all {
    found = positions_of(job).filter(position => position.heading == heading)
    for wheel in 0..2 {
      // The stops at the aisle's corners bound all the places where this wheel can be.
      swept = found.map(position => position.wheels[wheel].area)
      x_gap = gap_to(foot.x.middle(), swept.map(area => area.x.middle()))
      y_gap = gap_to(foot.y.middle(), swept.map(area => area.y.middle()))
      expect nearest(found, wheel, foot) == x_gap.hypot(y_gap)
    }
  }
}

// How far a point is outside the range of some others.
fn gap_to(point: Mm, others: [Mm]) -> F64 {
  sorted = others.sorted()
  F64(max(max(sorted[0] - point, point - sorted[sorted.size - 1]), 0))
}

// The aisle spans 2000 to 3700 across, and a free joint runs the same way. A foot stands 700 mm
// beyond the aisle's end, clear of the joint. The radius of relative stiffness is 975.2 mm.
fn job_with_joint(along: Axis, at: Int, step_mm: Int) -> Job {
  var job = small_job()
  job.slab.size_mm = (6000, 6000)
  job.joints = Joints { y_mm: [at] }
  job.aisles = [Aisle { name: "A", x_mm: (1000, 4000), y_mm: (2000, 3700), step_mm }]
  job.racks.remove(0)
  job.racks[0].feet[0].x_mm = [4750]
  job.racks[0].feet[0].y_mm = [at + 111]
  if along is :x { job } else { with_axes_swapped(job) }
}

fn with_joints_named(take job: Job) -> Job {
  (xs, ys) = (job.joints.x_mm.map(x => Int(x)), job.joints.y_mm.map(y => Int(y)))
  job.joints.transfer = [Transfer { x_mm: xs, y_mm: ys, percent: 25 }]
  job
}

// For each stop along the aisle, those across it, from the lowest.
fn stops_across(found: [Position], heading: Heading, along: Axis) -> List<List<Mm>> {
  places = found
    .filter(position => position.heading == heading)
    .map(position => if along is :x { (position.x, position.y) } else { (position.y, position.x) })
  places.group_by(place => place.0).values().map(row => row.map(place => place.1))
}

type JointAt = Int where 800 <= it <= 4900
type ShortStep = Int where 150 <= it <= 1000

test "naming a joint adds each step across an aisle that's near it, and takes no stop away" (
  drawn: JointAt,
  step_mm: ShortStep,
) {
  (along, at) = (each(Axis.all), each(Int(drawn), 1024, 1025, 4675, 4676))
  free = job_with_joint(along, at, step_mm)
  (before, after) = (positions_of(free), positions_of(with_joints_named(free)))
  expect Set.of(after.map(position => (position.heading, position.x, position.y)))
    .has_all(Set.of(before.map(position => (position.heading, position.x, position.y))))

  for heading in Heading.all {
    expect stops_across(after, heading, along) == stops_across(before, heading, along).map(row => {
      var all = Set.of(row), next = row[0]
      while 1025 <= at <= 4675 and next <= row[row.size - 1] {
        all.add(next)
        next += Mm(step_mm)
      }

      all.keys().sorted()
    })
  }
}
