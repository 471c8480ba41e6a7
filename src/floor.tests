import ./job { Joints, Slab }
import ./samples { small_job }

test "each panel has its own feet, and the positions that touch it" {
  floor = Floor(small_job())
  expect floor.models.size == 1 and floor.positions.size == 20
  expect floor.panels.map(panel => (panel.feet.size, panel.cases.size)) == [(1, 15), (2, 15)]
}

test "panels of different sizes get their own models" {
  floor = Floor(Job { ..small_job(), joints: Joints { x_mm: [500, 3500] } })
  expect floor.panels.map(panel => panel.model) == [0, 1, 0]
}

test "a panel that wouldn't fit in memory is refused" {
  job = small_job()
  vast = Job { ..job, slab: Slab { ..job.slab, size_mm: (1_000_000, 1_000_000) } }
  expect Floor(vast) fails Refused {
    reason: "panel 2-1 is too large to solve. Are some joints missing?",
  }
}
