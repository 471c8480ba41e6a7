import ./job { Feet, Joints, Length, Rack }
import ./samples { small_job }

// The slab is 4000 by 2500, with joints at x = 2000 and y = 1000.
fn job_with(xs: List<Coordinate>, y: Coordinate, side: Length) -> Job {
  feet = Feet { x_mm: xs, y_mm: [y], plate_mm: (side, side), empty_kn: 1.0, level_kn: 5.0 }
  joints = Joints { x_mm: [2000], y_mm: [1000] }
  Job { ..small_job(), joints, racks: [Rack { name: "R", levels: 3, feet: [feet] }] }
}

fn outcome(job: Job) -> Text {
  Layout(job).feet[0].panel.name() catch e { e.reason }
}

fn placed(x: Coordinate, y: Coordinate, side: Length) -> Text { outcome(job_with([x], y, side)) }

test placed {
  50, 50, 100     => "1-1"
  1950, 950, 100  => "1-1"
  2050, 950, 100  => "2-1"
  1950, 1050, 100 => "1-2"
  3950, 2450, 100 => "2-2"
  2000, 500, 100  => "rack R: the foot at (2000, 500) straddles the joint at x = 2000"
  1950, 500, 101  => "rack R: the foot at (1950, 500) straddles the joint at x = 2000"
  2050, 500, 101  => "rack R: the foot at (2050, 500) straddles the joint at x = 2000"
  500, 1049, 100  => "rack R: the foot at (500, 1049) straddles the joint at y = 1000"
  49, 500, 100    => "rack R: the foot at (49, 500) isn't wholly on the slab"
  500, 9000, 100  => "rack R: the foot at (500, 9000) isn't wholly on the slab"
}

test "every foot is placed once, with its own rack and loads" {
  layout = Layout(small_job())
  expect layout.panels().map(panel => panel.name()) == ["1-1", "2-1"]
  expect layout.feet.map(foot => (foot.rack, foot.panel.column, foot.level_kn))
    == [(0, 0, 20.0), (0, 1, 20.0), (1, 1, 10.0)]
  expect layout.feet[2].plate
    == Rect { x: Span { low: 3350, high: 3450 }, y: Span { low: 840, high: 960 } }
}

test "feet may touch but not overlap" {
  expect outcome(job_with([500, 600], 500, 100)) == "1-1"
  expect outcome(job_with([500, 599], 500, 100))
    == "rack R: the foot at (599, 500) overlaps a foot of rack R"
}

test "a panel can't be narrower than it is thick" {
  expect outcome(Job { ..small_job(), joints: Joints { y_mm: [2250] } }) == "1-1"
  expect outcome(Job { ..small_job(), joints: Joints { y_mm: [2251] } }).starts_with("along y,")
}
