// The places where the forklift is tried.
import ./geometry { Axis, Edges, Load, Mm, Rect, Span }
import ./job { Aisle, Job, Refused, Wheel }
import ./joints { Joint }
import ./layout { Layout }
import ./seams { Reach }

// The sine and cosine are of the angle from the x axis.
pub table Heading | text: Str | axis: Axis | cosine: Int | sine: Int {
  east            | "+x"      | :x         | 1           | 0
  west            | "-x"      | :x         | -1          | 0
  north           | "+y"      | :y         | 0           | 1
  south           | "-y"      | :y         | 0           | -1
}

// `x` and `y` give the point that the wheels' offsets are from. The loads aren't factored.
pub data Position { aisle: Size, heading: Heading, x: Mm, y: Mm, wheels: List<Load> }

// Along an aisle, the forklift stops at each step. Across one, it stops in the middle, and at each
// step too if there is one.
type Direction = along(step: Step) | across(step: Step?)

type Step = Mm where it > 0

fn Direction.step(self) -> Step? {
  match self {
    :along(step) => step
    :across(step) => step
  }
}

// Where a wheel is, with the forklift at (x, y). Like `Edges`, those are in tenths of a millimetre.
spec fn wheel_edges(wheel: Wheel, heading: Heading, x: Int, y: Int) -> Edges {
  (length, width) = wheel.contact_mm
  (back, front) = (10 * wheel.ahead_mm - 5 * length, 10 * wheel.ahead_mm + 5 * length)
  (right, left) = (10 * wheel.left_mm - 5 * width, 10 * wheel.left_mm + 5 * width)
  match heading {
    :east => Edges { west: x + back, east: x + front, south: y + right, north: y + left }
    :west => Edges { west: x - front, east: x - back, south: y - left, north: y - right }
    :north => Edges { west: x - left, east: x - right, south: y + back, north: y + front }
    :south => Edges { west: x + right, east: x + left, south: y - front, north: y - back }
  }
}

spec fn are_wheels(loads: [Load], forklift: [Wheel], heading: Heading, x: Int, y: Int) -> Bool {
  loads.size == forklift.size and every i, load in loads {
    load.area.edges() == wheel_edges(forklift[i], heading, x, y)
      and identical(load.force, 1000.0 * forklift[i].load_kn)
  }
}

// The position has each of the job's wheels, in its place, with its whole load and in the aisle.
pub spec fn is_in_aisle(job: Job, position: Position) -> Bool {
  position.aisle < job.aisles.size
    and are_wheels(
      position.wheels, job.forklift, position.heading, position.x.units, position.y.units,
    )
    and every wheel in position.wheels {
      job.aisles[position.aisle].edges().surround(wheel.area.edges())
    }
}

// Wherever the forklift could stand in the aisle, it's tried less than a step away along it. If the
// aisle follows a named joint, that position is less than a step away across it too.
pub spec fn covers(
  positions: [Position],
  job: Job,
  joints: [Joint],
  aisle: Aisle,
  number: Int,
  heading: Heading,
) -> Bool {
  every place: (Int, Int) {
    if every wheel in job.forklift {
      aisle.edges().surround(wheel_edges(wheel, heading, place.0, place.1))
    } {
      any position in positions {
        position.aisle == number
          and position.heading == heading
          and is_within_step(job, joints, aisle, position, place.0, place.1)
      }
    }
  }
}

spec fn is_within_step(
  job: Job,
  joints: [Joint],
  aisle: Aisle,
  position: Position,
  x: Int,
  y: Int,
) -> Bool {
  is_small_gap(job, joints, aisle, :x, x - position.x.units)
    and is_small_gap(job, joints, aisle, :y, y - position.y.units)
}

spec fn is_small_gap(job: Job, joints: [Joint], aisle: Aisle, axis: Axis, gap: Int) -> Bool {
  opaque
  gap.abs() < 10 * aisle.step_mm
    or not (runs_along(aisle, axis) or follows_joint(job, joints, aisle))
}

spec fn runs_along(aisle: Aisle, axis: Axis) -> Bool {
  (axis is :x) == (aisle.x_mm.1 - aisle.x_mm.0 >= aisle.y_mm.1 - aisle.y_mm.0)
}

spec fn drives_along(aisle: Aisle, heading: Heading) -> Bool {
  runs_along(aisle, if heading is :east | :west { :x } else { :y })
}

// The forklift is tried all along the aisle with this heading, unless it has no room to turn so.
pub spec fn is_tried(
  positions: [Position],
  job: Job,
  joints: [Joint],
  aisle: Aisle,
  number: Int,
  heading: Heading,
) -> Bool {
  covers(positions, job, joints, aisle, number, heading)
    and (not drives_along(aisle, heading)
      or any position in positions { position.aisle == number and position.heading == heading })
}

// `joints` are those that the job names.
pub fn positions(job: Job, joints: [Joint], layout: Layout) -> List<Position> {
  claim if succeeds {
    every position in result { is_in_aisle(job, position) }
  }

  claim if succeeds {
    every aisle in job.aisles { is_clear(aisle, layout) }
  }

  claim if succeeds {
    every number, aisle in job.aisles {
      every heading: Heading { is_tried(result, job, joints, aisle, number, heading) }
    }
  }

  var all = List<Position>()
  for number, aisle in job.aisles {
    check_clear(aisle, layout)
    for done, heading in Heading.all {
      invariant every earlier in 0..number {
        every other: Heading {
          is_tried(all, job, joints, job.aisles[earlier], earlier, other)
        }
      }

      invariant every other: Heading {
        Int(other) >= done or is_tried(all, job, joints, aisle, number, other)
      }

      found = positions_in(aisle, number, heading, job, joints, layout)
      if heading.axis == long_axis(aisle) and found.is_empty() {
        fail Refused { reason: "the forklift doesn't fit in aisle {aisle.name}" }
      }

      all.append(found)
    }
  }

  all
}

pub spec fn is_clear(aisle: Aisle, layout: Layout) -> Bool {
  layout.slab().edges().surround(aisle.edges())
    and every foot in layout.feet { not foot.plate.edges().overlap(aisle.edges()) }
}

fn check_clear(aisle: Aisle, layout: Layout) {
  claim succeeds == is_clear(aisle, layout)

  if not layout.slab().holds(aisle.area()) {
    fail Refused { reason: "aisle {aisle.name} isn't wholly on the slab" }
  }

  if layout.feet.first_where(foot => foot.plate.overlaps(aisle.area())) is some(obstacle) {
    fail Refused {
      reason: "aisle {aisle.name} has a rack's foot in it, at {obstacle.plate.middle_text()}",
    }
  }
}

// The aisle runs along this.
fn long_axis(aisle: Aisle) -> Axis {
  if aisle.area().x.length() >= aisle.area().y.length() { :x } else { :y }
}

// Whether a named joint runs the same way as the aisle, in it or near enough to be passed load.
fn follows_joint(job: Job, joints: [Joint], aisle: Aisle) -> Bool {
  across = long_axis(aisle).other()
  Span { low, high } = aisle.area().span(across)
  radius = Reach(job).radius
  joints.any(
    joint => joint.axis == across
      and F64(low - Mm(joint.at)) < radius
      and F64(Mm(joint.at) - high) < radius
  )
}

fn direction_on(job: Job, joints: [Joint], aisle: Aisle, axis: Axis) -> Direction {
  claim every gap: Int {
    if 0 <= gap and (result.step() is not some(step) or gap < step.units) {
      is_small_gap(job, joints, aisle, axis, gap)
    }
  }

  step = Mm(aisle.step_mm)
  if axis == long_axis(aisle) { return :along(step) }
  :across(if follows_joint(job, joints, aisle) { step } else { none })
}

// The feet that are so near the aisle that this direction's regular stops could miss their worst
// stress. The gaps across an aisle can be half its width. A step across it only adds stops, so it
// doesn't shorten this reach.
fn feet_near(aisle: Aisle, layout: Layout, direction: Direction) -> List<Rect> {
  area = aisle.area()
  half_width = F64(min(area.x.length(), area.y.length())) / 2.0
  reach = if direction is :across(_) {
    max(F64(aisle.step_mm), half_width)
  } else {
    F64(aisle.step_mm)
  }

  layout.feet.map(foot => foot.plate).filter(plate => plate.distance(area) < reach)
}

// The wheel's load, with the forklift at the origin.
fn turned(wheel: Wheel, heading: Heading) -> Load {
  claim result.area.edges() == wheel_edges(wheel, heading, 0, 0)

  (length, width) = wheel.contact_mm
  (x_size, y_size) = if heading.axis is :x { (length, width) } else { (width, length) }
  x = wheel.ahead_mm * heading.cosine - wheel.left_mm * heading.sine
  y = wheel.ahead_mm * heading.sine + wheel.left_mm * heading.cosine
  area = Rect { x: Span.around(x, x_size), y: Span.around(y, y_size) }
  Load { area, force: 1000.0 * wheel.load_kn }
}

fn positions_in(
  aisle: Aisle,
  number: Size,
  heading: Heading,
  job: Job,
  joints: [Joint],
  layout: Layout,
) -> List<Position> {
  // The forklift has all its wheels, and they're all in the aisle.
  claim every position in result {
    position.aisle == number
      and position.heading == heading
      and are_wheels(position.wheels, job.forklift, heading, position.x.units, position.y.units)
      and every wheel in position.wheels { aisle.edges().surround(wheel.area.edges()) }
  }

  claim covers(result, job, joints, aisle, number, heading)

  wheels = job.forklift.map(wheel => turned(wheel, heading))
  (in_x, in_y) = (direction_on(job, joints, aisle, :x), direction_on(job, joints, aisle, :y))
  feet_x = feet_near(aisle, layout, in_x).map(plate => plate.x.middle())
  feet_y = feet_near(aisle, layout, in_y).map(plate => plate.y.middle())
  xs = stops(aisle.area().x, wheels.map(wheel => wheel.area.x), layout.columns.edges, feet_x, in_x)
  ys = stops(aisle.area().y, wheels.map(wheel => wheel.area.y), layout.rows.edges, feet_y, in_y)
  prove every at: Int {
    if fits(aisle.area().x, wheels.map(wheel => wheel.area.x), at) {
      any x in xs { is_small_gap(job, joints, aisle, :x, at - x.units) }
    }
  }

  prove every at: Int {
    if fits(aisle.area().y, wheels.map(wheel => wheel.area.y), at) {
      any y in ys { is_small_gap(job, joints, aisle, :y, at - y.units) }
    }
  }

  found = xs.flat_map(x => ys.map(y => {
    placed = wheels.map(wheel => Load { ..wheel, area: wheel.area.moved(x, y) })
    Position { aisle: number, heading, x, y, wheels: placed }
  }))

  prove every x in xs {
    every y in ys {
      any position in found { position.x == x and position.y == y }
    }
  }

  prove every place: (Int, Int) {
    if every wheel in job.forklift {
      aisle.edges().surround(wheel_edges(wheel, heading, place.0, place.1))
    } {
      fits(aisle.area().x, wheels.map(wheel => wheel.area.x), place.0)
        and fits(aisle.area().y, wheels.map(wheel => wheel.area.y), place.1)
    }
  }

  found
}

spec fn fits(aisle: Span, wheels: [Span], at: Int) -> Bool {
  every wheel in wheels {
    aisle.low.units <= wheel.low.units + at and wheel.high.units + at <= aisle.high.units
  }
}

// Where to stop the forklift in one direction. A wheel does the most harm right beside a joint or a
// foot, which regular stops would usually miss, so each wheel also stops there.
fn stops(aisle: Span, wheels: [Span], joints: [Mm], feet: [Mm], direction: Direction) -> List<Mm> {
  claim every stop in result { fits(aisle, wheels, stop.units) }

  // It stops at both ends. If this direction has a step, no two stops are further apart than that.
  claim every at: Int {
    if fits(aisle, wheels, at) {
      any stop in result { at <= stop.units }
    }
  }

  claim every at: Int {
    if fits(aisle, wheels, at) {
      any stop in result {
        stop.units <= at and (direction.step() is not some(step) or at < stop.units + step.units)
      }
    }
  }

  // Each wheel is put against both sides of each joint, wherever the forklift fits.
  claim every joint in joints {
    every wheel in wheels {
      every side in [wheel.low, wheel.high] {
        if fits(aisle, wheels, joint.units - side.units) {
          any stop in result { stop.units + side.units == joint.units }
        }
      }
    }
  }

  // And it's put in line with each foot.
  claim every foot in feet {
    every wheel in wheels {
      if fits(aisle, wheels, foot.units - wheel.middle().units) {
        any stop in result { stop.units + wheel.middle().units == foot.units }
      }
    }
  }

  first = aisle.low - (wheels.map(wheel => wheel.low).min() else panic("a forklift has wheels"))
  last = aisle.high - (wheels.map(wheel => wheel.high).max() else panic("a forklift has wheels"))
  prove every at: Int { fits(aisle, wheels, at) == (first.units <= at <= last.units) }
  var found: List<Mm> = [first, last]
  if direction.step() is some(step) { found.append(steps(first, last, step)) }
  if direction is :across(_) { found.push((first + last).div(2, :half_even)) }
  found.append(lined_up(wheels.map(wheel => wheel.middle()), feet))
  found.append(lined_up(wheels.map(wheel => wheel.low), joints))
  found.append(lined_up(wheels.map(wheel => wheel.high), joints))
  in_order(found, first, last)
}

// The stops that put each of the forklift's `parts` on each of the floor's `marks`.
fn lined_up(parts: [Mm], marks: [Mm]) -> List<Mm> {
  claim every mark in marks {
    every part in parts {
      any stop in result { stop.units + part.units == mark.units }
    }
  }

  marks.flat_map(mark => parts.map(part => mark - part))
}

fn steps(first: Mm, last: Mm, step: Step) -> List<Mm> {
  claim every at in first.units..=last.units {
    any stop in result { stop.units <= at < stop.units + step.units }
  }

  if last < first { return [] }
  found = List.filled_by((last - first).units / step.units + 1, i => first + step * i)
  prove every at in first.units..=last.units {
    found.get((at - first.units) / step.units) is some(stop)
      and stop.units <= at < stop.units + step.units
  }

  found
}

// Each of the stops from `first` to `last`, once.
fn in_order(take found: List<Mm>, first: Mm, last: Mm) -> List<Mm> {
  claim every stop in result { first <= stop <= last }
  claim every stop in old found {
    if first <= stop <= last { result.has(stop) }
  }

  found.sort()
  found.dedup()
  found.filter(stop => first <= stop <= last)
}
