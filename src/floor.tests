import ./job { Joints, Slab, Transfer }
import ./samples { small_job }

test "each panel has its own feet, and the positions that touch it" {
  floor = Floor(small_job())
  expect floor.models.size == 1 and floor.positions.size == 20
  expect floor.panels.map(panel => (panel.feet.size, panel.cases.size)) == [(1, 15), (2, 15)]
}

test "a panel also has the racks and the positions that pass load to it" {
  var job = small_job()
  job.joints.transfer = [Transfer { x_mm: [2000], percent: 25 }]
  job.racks[1].feet[0].x_mm = [2900, 3400]
  job.forklift.truncate(1)
  floor = Floor(job)

  // The radius of stiffness is 975 mm, which only the foot at x = 3400 is beyond.
  expect floor.panels.map(panel => panel.feet.map(foot => foot.rack)) == [[0], [0, 1, 1]]
  expect floor.panels.all(panel => panel.passing_feet.map(foot => foot.rack) == [0, 0, 1])
  expect floor.panels.all(panel => panel.racks().keys().sorted() == [0, 1])

  // The wheel is 120 mm long.
  for number, position in floor.positions {
    expect floor.panels[0].cases.has(:at(number)) == (position.x < 3035)
    expect floor.panels[1].cases.has(:at(number)) == (position.x > 965)
  }
}

test "panels of different sizes get their own models" {
  floor = Floor(Job { ..small_job(), joints: Joints { x_mm: [500, 3500] } })
  expect floor.panels.map(panel => panel.model) == [0, 1, 0]
}

test "a panel that wouldn't fit in memory is refused" {
  job = small_job()
  vast = Job { ..job, slab: Slab { ..job.slab, size_mm: (1_000_000, 1_000_000) } }
  expect Floor(vast) fails Refused {
    reason: "panel 2-1 is too large to solve. Are some joints missing?",
  }
}
