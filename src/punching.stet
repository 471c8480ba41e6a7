// Checks whether a foot would punch through its panel, by Eurocode 2's section 6.4. The ground's
// push inside the perimeter would help a little, and is left out.
import math { pi }
import ./concrete { Strengths }
import ./geometry { Load, Rect }

// Shear is checked at the face of the plate, and on a perimeter two effective depths from it.
pub type Section = face | perimeter

// `loads` is how many feet and wheels make up the force. Forces are in newtons.
pub data Punching { section: Section, loads: Size, force: F64, capacity: F64 }

// One side of a loaded area, and how far it is from the panel's edge.
data Side { length: F64, clearance: F64 }

pub fn Punching.usage(self) -> F64 { concrete.usage(@force, @capacity) }

pub spec fn Punching.holds(self) -> Bool { @force <= @capacity }

pub fn Punching.or_worse(self, other: Punching) -> Punching {
  claim identical(result, self) or identical(result, other)
  claim result.usage() >= @usage() and result.usage() >= other.usage()
  claim result.holds() == (@holds() and other.holds())

  if other.usage() > @usage() { other } else { self }
}

pub fn check_feet(
  feet: [Load],
  wheels: [Load],
  panel: Rect,
  strengths: Strengths,
) -> List<Punching> {
  // Each foot is checked, among all of the other feet and the wheels.
  claim result.size == feet.size
  claim every foot, punching in result {
    identical(punching, check_foot(foot, feet + wheels, panel, strengths))
  }

  loads = feet + wheels
  List.filled_by(feet.size, foot => check_foot(foot, loads, panel, strengths))
}

// Returns the governing check for `loads[foot]`. Loads whose perimeters overlap can punch through
// together, so the foot is checked alone, and again as each nearest neighbour joins it.
pub fn check_foot(foot: Size, loads: [Load], panel: Rect, strengths: Strengths) -> Punching {
  // No neighbour makes a foot pass that would punch through alone.
  claim if result.holds() { resists(loads[foot], panel, strengths) }

  // It fails just when one of the groups that were checked does.
  claim result.holds() == every check_group(_, _, _, _) returned group { group.holds() }

  var others = copy loads
  var group = others.remove(foot)
  var worst = check_group(group, 1, panel, strengths)
  while others.find_min_by(other => other.area.distance(group.area)) is some(nearest) {
    joining = others.remove(nearest)
    if joining.area.distance(group.area) >= 4.0 * strengths.depth { break }
    group = Load { area: group.area.hull(joining.area), force: group.force + joining.force }
    worst = worst.or_worse(check_group(group, loads.size - others.size, panel, strengths))
  }

  worst
}

// The force is within the capacity of both the face and the perimeter.
spec fn resists(load: Load, panel: Rect, strengths: Strengths) -> Bool {
  (around, depth) = (sides(load.area, panel), strengths.depth)
  load.force <= strengths.face_shear * face_length(around, depth) * depth
    and (perimeter_length(around, depth) is not some(length)
      or load.force <= strengths.perimeter_shear * length * depth)
}

fn check_group(group: Load, loads: Size, panel: Rect, strengths: Strengths) -> Punching {
  claim identical(result.force, group.force)
  claim result.holds() == resists(group, panel, strengths)

  around = sides(group.area, panel)
  depth = strengths.depth
  capacity = strengths.face_shear * face_length(around, depth) * depth
  at_face = Punching { section: :face, loads, force: group.force, capacity }
  length = perimeter_length(around, depth) else return at_face
  at_face.or_worse(Punching {
    ..at_face,
    section: :perimeter,
    capacity: strengths.perimeter_shear * length * depth,
  })
}

// In order around the area.
fn sides(area: Rect, panel: Rect) -> [Side; 4] {
  [
    Side { length: F64(area.x.length()), clearance: F64(area.y.low - panel.y.low) },
    Side { length: F64(area.y.length()), clearance: F64(panel.x.high - area.x.high) },
    Side { length: F64(area.x.length()), clearance: F64(panel.y.high - area.y.high) },
    Side { length: F64(area.y.length()), clearance: F64(area.x.low - panel.x.low) },
  ]
}

fn neighbours(side: Size) -> [Size; 2] { [(side + 1) % 4, (side + 3) % 4] }

// A crack can leave any side *open*, by running out to the panel's edge and not along that side.
// These are all the choices that leave at least one side closed.
const openings: List<List<Bool>> =
  List.filled_by(15, bits => List.filled_by(4, side => (bits >> side) % 2 == 1))

// A side may be open if it's within a depth of the edge. As in 6.4.5(3), those beside it then count
// for at most one and a half depths.
fn face_length(around: [Side; 4], depth: F64) -> F64 {
  lengths = openings.filter_map(is_open => {
    var length = 0.0
    for i, side in around {
      if is_open[i] and side.clearance >= depth { return none }
      if is_open[i] { continue }
      meets_edge = neighbours(i).any(next => is_open[next])
      length += if meets_edge { min(side.length, 1.5 * depth) } else { side.length }
    }

    length
  })

  lengths.min_by(length => length) else panic("every side can be closed")
}

// The shortest perimeter, as in Figure 6.15. It's none if the panel is too small to hold one.
fn perimeter_length(around: [Side; 4], depth: F64) -> F64? {
  half_corner = pi * depth / 2.0
  lengths = openings.filter_map(is_open => {
    var length = 0.0
    for i, side in around {
      if is_open[i] { continue }
      if side.clearance < 2.0 * depth { return none }
      length += side.length
      for next in neighbours(i) {
        length += if is_open[next] { around[next].clearance } else { half_corner }
      }
    }

    length
  })

  lengths.min_by(length => length)
}
