import ./geometry { Mm, Span }

const panel = Rect { x: Span { low: 0, high: 6000 }, y: Span { low: 0, high: 5000 } }

const strengths = Strengths {
  flexural: 3.0,
  face_shear: 5.0,
  perimeter_shear: 0.5,
  depth: 150.0,
  group_limit: 2000.0,
}

fn foot_at(x: Int, y: Int, side: Int) -> Load {
  Load { area: Rect { x: Span.around(x, side), y: Span.around(y, side) }, force: 100_000.0 }
}

fn check_foot(foot: Int, feet: [Load], on: Rect) -> Punching {
  check_feet(feet, [], on, strengths)[foot]
}

// The face and the perimeter of a plate that's 100 by 300, to the nearest millimetre.
fn lengths_at(x: Int, y: Int) -> (Int?, Int?) {
  around = sides(Rect { x: Span.around(x, 100), y: Span.around(y, 300) }, panel)
  (face_length(around, 150.0).round().to_int(), perimeter_length(around, 150.0)?.round().to_int())
}

// The perimeters are TR34's: 2(a + b) + 4πd inside, a + 2b + 2πd at an edge, a + b + πd at a
// corner.
test lengths_at {
  3000, 2500 => (some(800), some(2685))
  3000, 150  => (some(550), some(1642))
  3000, 4850 => (some(550), some(1642))
  50, 2500   => (some(500), some(1442))
  5950, 2500 => (some(500), some(1442))
  450, 2500  => (some(800), some(2242))
  199, 2500  => (some(500), some(1740))
  200, 2500  => (some(800), some(1742))
  50, 150    => (some(325), some(871))
  5950, 4850 => (some(325), some(871))
}

test "the face governs a small plate, and the perimeter a large one" {
  small = check_foot(0, [foot_at(3000, 2500, 50)], panel)
  expect small == Punching { section: :face, loads: 1, force: 100_000.0, capacity: 150_000.0 }
  large = check_foot(0, [foot_at(3000, 2500, 100)], panel)
  expect large.section == :perimeter and large.capacity.is_near(171_372.0, 1.0)
}

test "feet that stand back to back share a perimeter, and a distant one doesn't" {
  loads = [foot_at(3000, 2500, 100), foot_at(3000, 1400, 100), foot_at(3000, 2800, 100)]
  pair = check_foot(each(0, 2), loads, panel)
  expect pair.loads == 2 and pair.force == 200_000.0 and pair.capacity.is_near(216_372.0, 1.0)
  expect check_foot(1, loads, panel).loads == 1
}

test "loads share a perimeter just when theirs overlap, even diagonally" {
  (x, y, sharing) = each((3699, 2500, 2), (3700, 2500, 1), (3459, 3080, 2), (3460, 3080, 1))
  expect check_foot(0, [foot_at(3000, 2500, 100), foot_at(x, y, 100)], panel).loads == sharing
}

test "loads are checked together up to the limit, both along x and along y" {
  (x, y, sharing) = each((3400, 2900, 2), (3401, 2900, 1), (3400, 2901, 1))
  loads = [foot_at(3000, 2500, 100), foot_at(x, y, 100)]
  expect check_feet(loads, [], panel, limited_to(50))[0].loads == sharing
}

test "a foot that's wider than the limit is still checked on its own perimeter" {
  check = check_feet([foot_at(3000, 2500, 600)], [], panel, limited_to(50))[0]
  expect check.section == :perimeter and check.capacity.is_near(321_372.0, 1.0)
}

test "a pad has a perimeter as soon as one fits on it" {
  expect perimeter_length(sides(foot_at(350, 350, 100).area, foot_at(350, 350, 699).area), 150.0)
    is none
  expect perimeter_length(sides(foot_at(350, 350, 100).area, foot_at(350, 350, 700).area), 150.0)
    == 700.0
}

test "a pad that's too small for a perimeter is checked at the face" {
  pad = foot_at(150, 150, 300).area
  expect check_foot(0, [foot_at(150, 150, 100)], pad).section == :face
}

type Place = Int where 50 <= it <= 1500

test "neither an edge nor a neighbour makes a foot look safer" (
  x: Place,
  y: Place,
  other: (Place, Place),
) {
  inside = check_foot(0, [foot_at(3000, 2500, 100)], panel)
  alone = check_foot(0, [foot_at(x, y, 100)], panel)
  beside = check_foot(0, [foot_at(x, y, 100), foot_at(other.0, other.1, 100)], panel)
  expect inside.usage() <= alone.usage() <= beside.usage()
}

test "light feet on either side don't hide a heavy pair's shared perimeter" {
  heavy = [foot_at(2800, 2500, 100), foot_at(3200, 2500, 100)]
  light = [2450, 3550].map(x => Load { ..foot_at(x, 2500, 100), force: 1000.0 })
  pair = check_feet(heavy + light, [], panel, strengths)[each(0, 1)]
  expect pair.loads == 2 and pair.force == 200_000.0 and pair.capacity.is_near(231_372.0, 1.0)
}

test "a light foot doesn't hide a wheel on the other side" {
  feet = [foot_at(2800, 2500, 100), Load { ..foot_at(2450, 2500, 100), force: 1000.0 }]
  pair = check_feet(feet, [foot_at(3200, 2500, 100)], panel, strengths)[0]
  expect pair.loads == 2 and pair.force == 200_000.0 and pair.capacity.is_near(231_372.0, 1.0)
}

// These are close enough together, and to a corner, that the order of joining matters.
type Spot = Int where 0 <= it <= 14
data Weight { x: Spot, y: Spot, is_wide: Bool, kilonewtons: u8 }
type Weights = List<Weight> where it.size <= 6

// From less than a wide plate to more than the length of them all.
type Tens = Int where 20 <= it <= 180

fn limited_to(tens: Tens) -> Strengths { Strengths { ..strengths, group_limit: F64(10 * tens) } }

// This just holds them all, so a group can reach every edge.
const small_panel = Rect { x: Span { low: 0, high: 1700 }, y: Span { low: 0, high: 1700 } }

fn Weight.load(self) -> Load {
  area = foot_at(150 + 100 * @x, 150 + 100 * @y, if @is_wide { 300 } else { 80 }).area
  Load { area, force: 1000.0 * F64(@kilonewtons) }
}

// The loads as one, if they can be put in an order where each one's perimeter overlaps that of all
// those before it.
fn joined(members: [Load]) -> Load? {
  for first in 0..members.size {
    var rest = copy members
    var group = rest.remove(first)
    while rest.find_where(load => load.area.distance(group.area) < 600.0) is some(next) {
      joining = rest.remove(next)
      group = Load { area: group.area.hull(joining.area), force: group.force + joining.force }
    }

    if rest.is_empty() { return group }
  }

  none
}

// The plain way to check a foot: at its own face, and on the perimeter with every choice of the
// other loads that's within the limit.
fn plain_usage(foot: Int, loads: [Load], on: Rect, drawn: Strengths) -> F64 {
  face = face_length(sides(loads[foot].area, on), 150.0)
  var worst = loads[foot].force / (drawn.face_shear * face * 150.0)
  for choice in 0..1 << loads.size {
    if (choice >> foot) % 2 == 0 { continue }
    var members = List<Load>()
    for i, load in loads {
      if (choice >> i) % 2 == 1 { members.push(load) }
    }

    group = joined(members) else continue
    lengths = [group.area.x.length(), group.area.y.length()]
    if members.size > 1 and lengths.any(length => F64(length) > drawn.group_limit) { continue }
    perimeter = perimeter_length(sides(group.area, on), 150.0) else continue
    worst = max(worst, group.force / (0.5 * perimeter * 150.0))
  }

  worst
}

test "a foot's check is the worst of every group that it could punch through in" (
  weights: Weights,
  wheel_count: u8,
  limit: Tens,
) {
  loads = weights.map(weight => weight.load())
  feet = loads.size - Int(wheel_count) % (loads.size + 1)
  on = each(panel, small_panel)
  drawn = Strengths { ..limited_to(limit), face_shear: each(5.0, 1.0) }
  checks = check_feet(loads[..feet], loads[feet..], on, drawn)
  expect checks.map(check => check.usage())
    == List.filled_by(feet, foot => plain_usage(foot, loads, on, drawn))
}

test "no further load makes any foot look safer" (weights: Weights, further: Weight, limit: Tens) {
  feet = weights.map(weight => weight.load())
  (on, drawn) = (each(panel, small_panel), limited_to(limit))
  before = check_feet(feet, [], on, drawn)
  with_wheel = check_feet(feet, [further.load()], on, drawn)
  with_foot = check_feet([further.load()] + feet, [], on, drawn)
  for foot, check in before {
    expect with_wheel[foot].usage() >= check.usage()
    expect with_foot[1 + foot].usage() >= check.usage()
  }
}

type Pitch = Int where 250 <= it <= 700

test "a row's far end doesn't add to the punching at its near end" (pitch: Pitch, limit: Tens) {
  row = List.filled_by(4500 / pitch, i => foot_at(300 + pitch * i, 300, 100))
  near = row.filter(foot => foot.area.x.low < row[0].area.x.high + Mm(10 * limit))
  expect check_feet(row, [], panel, limited_to(limit))[0]
    == check_feet(near, [], panel, limited_to(limit))[0]
}

// A survey relies on this, to check punching only with all the racks loaded.
test "taking load off any feet makes none of them worse" (
  weights: Weights,
  kept: [u8; 6],
  limit: Tens,
) {
  feet = weights.map(weight => weight.load())
  lighter = List.filled_by(feet.size, i => Load {
    ..feet[i],
    force: feet[i].force * (F64(kept[i]) / 255.0),
  })

  after = check_feet(lighter, [], panel, limited_to(limit))
  for foot, check in check_feet(feet, [], panel, limited_to(limit)) {
    expect after[foot].usage() <= check.usage()
  }
}
