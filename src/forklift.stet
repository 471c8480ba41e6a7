// The places where the forklift is tried.
import ./geometry { Load, Mm, Rect, Span }
import ./job { Aisle, Job, Refused, Wheel }
import ./layout { Layout }

// The sine and cosine are of the angle from the x axis.
pub table Heading | text: Str | cosine: Int | sine: Int {
  east            | "+x"      | 1           | 0
  west            | "-x"      | -1          | 0
  north           | "+y"      | 0           | 1
  south           | "-y"      | 0           | -1
}

// `x` and `y` give the point that the wheels' offsets are from. The loads aren't factored.
pub data Position { aisle: Size, heading: Heading, x: Mm, y: Mm, wheels: List<Load> }

// Along an aisle, the forklift stops at each step, and with each wheel abreast of each of `feet`.
// Across one, it stops in the middle.
type Direction = along(step: Mm, feet: List<Mm>) | across

pub fn positions(job: Job, layout: Layout) -> List<Position> {
  var all = List<Position>()
  for number, aisle in job.aisles {
    check_clear(aisle, layout)
    for heading in Heading.all {
      wheels = job.forklift.map(wheel => turned(wheel, heading))
      found = positions_in(aisle, number, heading, wheels, layout)
      is_driving = (heading.sine == 0) == runs_along_x(aisle)
      if is_driving and found.is_empty() {
        fail Refused { reason: "the forklift doesn't fit in aisle {aisle.name}" }
      }

      all.append(found)
    }
  }

  all
}

fn check_clear(aisle: Aisle, layout: Layout) {
  if not layout.slab().holds(aisle.area()) {
    fail Refused { reason: "aisle {aisle.name} isn't wholly on the slab" }
  }

  if layout.feet.first_where(foot => foot.plate.overlaps(aisle.area())) is some(obstacle) {
    fail Refused {
      reason: "aisle {aisle.name} has a rack's foot in it, at {obstacle.plate.middle_text()}",
    }
  }
}

fn runs_along_x(aisle: Aisle) -> Bool { aisle.area().x.length() >= aisle.area().y.length() }

// How far along the aisle each foot is that's so near it that the steps could miss its worst
// stress.
fn feet_beside(aisle: Aisle, layout: Layout) -> List<Mm> {
  near = layout.feet.filter(foot => foot.plate.distance(aisle.area()) < F64(aisle.step_mm))
  near.map(foot => if runs_along_x(aisle) { foot.plate.x.middle() } else { foot.plate.y.middle() })
}

// The wheel's load, with the forklift at the origin.
fn turned(wheel: Wheel, heading: Heading) -> Load {
  (length, width) = wheel.contact_mm
  (x_size, y_size) = if heading.sine == 0 { (length, width) } else { (width, length) }
  x = wheel.ahead_mm * heading.cosine - wheel.left_mm * heading.sine
  y = wheel.ahead_mm * heading.sine + wheel.left_mm * heading.cosine
  area = Rect { x: Span.around(x, x_size), y: Span.around(y, y_size) }
  Load { area, force: 1000.0 * wheel.load_kn }
}

fn positions_in(
  aisle: Aisle,
  number: Size,
  heading: Heading,
  wheels: [Load],
  layout: Layout,
) -> List<Position> {
  // The forklift has all its wheels, and they're all in the aisle.
  claim every position in result {
    position.wheels.size == wheels.size
      and every wheel in position.wheels { aisle.area().holds(wheel.area) }
  }

  along = Direction.along(Mm(aisle.step_mm), feet_beside(aisle, layout))
  across = Direction.across
  (in_x, in_y) = if runs_along_x(aisle) { (along, across) } else { (across, along) }
  xs = stops(aisle.area().x, wheels.map(wheel => wheel.area.x), layout.columns.edges, in_x)
  ys = stops(aisle.area().y, wheels.map(wheel => wheel.area.y), layout.rows.edges, in_y)
  var found = List<Position>()
  for x in xs {
    for y in ys {
      placed = wheels.map(wheel => Load { ..wheel, area: wheel.area.moved(x, y) })
      found.push(Position { aisle: number, heading, x, y, wheels: placed })
    }
  }

  found
}

// Where to stop the forklift in one direction. A wheel does the most harm right beside a joint,
// which regular stops would usually miss, so each wheel also stops on both sides of each joint.
fn stops(aisle: Span, wheels: [Span], joints: [Mm], direction: Direction) -> List<Mm> {
  claim every stop in result {
    every wheel in wheels {
      aisle.low <= wheel.low + stop and wheel.high + stop <= aisle.high
    }
  }

  first = aisle.low - (wheels.map(wheel => wheel.low).min() else panic("a forklift has wheels"))
  last = aisle.high - (wheels.map(wheel => wheel.high).max() else panic("a forklift has wheels"))
  var found: List<Mm> = [first, last]
  match direction {
    :along(step, feet) => {
      for i in 1..=(last - first).units / step.units { found.push(first + step * i) }
      for foot in feet { found.extend(wheels.map(wheel => foot - wheel.middle())) }
    }
    :across => found.push((first + last).div(2, :half_even))
  }

  for joint in joints {
    for wheel in wheels { found.extend([joint - wheel.high, joint - wheel.low]) }
  }

  found.sort()
  found.dedup()
  found.filter(stop => first <= stop <= last)
}
