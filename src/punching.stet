// Checks whether a foot would punch through its panel, by Eurocode 2's section 6.4. The ground's
// push inside the perimeter would help, and is left out.
import math { pi }
import ./concrete { Strengths }
import ./geometry { Load, Rect }

// Shear is checked at the face of the plate, and on a perimeter two effective depths from it.
pub type Section = face | perimeter

// `loads` is how many feet and wheels make up the force. Forces are in newtons.
pub data Punching { section: Section, loads: Size, force: F64, capacity: F64 }

// Some feet and wheels, taken as one load on the rectangle around them.
data Group { load: Load, size: Size }

// One side of a loaded area, and how far it is from the panel's edge.
data LoadSide { length: F64, clearance: F64 }

pub fn Punching.usage(self) -> F64 { concrete.usage(@force, @capacity) }

pub spec fn Punching.holds(self) -> Bool { @force <= @capacity }

pub fn Punching.or_worse(self, other: Punching) -> Punching {
  claim identical(result, self) or identical(result, other)
  claim result.usage() >= @usage() and result.usage() >= other.usage()
  claim result.holds() == (@holds() and other.holds())

  if other.usage() > @usage() { other } else { self }
}

// Returns the governing check for each foot. Loads whose perimeters overlap can punch through
// together, so a foot is checked alone, and on the perimeter of every group that it could be in.
pub fn check_feet(
  feet: [Load],
  wheels: [Load],
  panel: Rect,
  strengths: Strengths,
) -> List<Punching> {
  claim result.size == feet.size

  // A foot fails just when it would alone, or the perimeter of a compact group that it's in does.
  claim every i, foot in feet {
    result[i].holds() == is_safe_in(foot, groups(feet + wheels, strengths), panel, strengths)
  }

  // A face only ever bears its own foot's load.
  claim every i, foot in feet {
    result[i].section is :perimeter
      or (result[i].loads == 1 and identical(result[i].force, foot.force))
  }

  all = groups(feet + wheels, strengths)
  together = all.map(group => check_perimeter(group.load, group.size, panel, strengths))
  feet.map(foot => worst_with(foot, check_alone(foot, panel, strengths), all, together))
}

// The worst of the foot's own check and those of the groups that it's in.
fn worst_with(foot: Load, alone: Punching, all: [Group], checks: [Punching?]) -> Punching {
  require checks.size == all.size
  claim identical(result, alone)
    or any check in checks { check is some(its) and identical(result, its) }
  claim result.holds()
    == (alone.holds() and every i, group in all {
      not group.load.area.holds(foot.area) or checks[i] is not some(check) or check.holds()
    })

  var worst = alone
  for i, group in all {
    if group.load.area.holds(foot.area) and checks[i] is some(check) {
      worst = worst.or_worse(check)
    }
  }

  worst
}

spec fn is_safe_in(foot: Load, all: [Group], panel: Rect, strengths: Strengths) -> Bool {
  resists(foot, panel, strengths) and every group in all {
    not group.load.area.holds(foot.area)
      or not is_compact(group.load.area, strengths)
      or perimeter_resists(group.load, panel, strengths)
  }
}

// Groups with the same outline have the same capacity, so only the heaviest of them is listed.
fn groups(loads: [Load], strengths: Strengths) -> List<Group> {
  claim every group in result { is_compact(group.load.area, strengths) }

  outlines(loads.map(load => load.area), strengths).map(area => {
    inside = loads.filter(load => area.holds(load.area))
    Group { load: Load { area, force: math.sum_of(inside, load => load.force) }, size: inside.size }
  })
}

// The rectangle around each compact set of areas that can be joined up by their perimeters. Joining
// only the nearest wouldn't do, since a light neighbour lengthens the perimeter and hides a heavy
// one. An outline only grows, so one that's too long can't lead to one that isn't.
fn outlines(areas: [Rect], strengths: Strengths) -> List<Rect> {
  claim every outline in result { is_compact(outline, strengths) }

  // Each compact area starts a group, and each group is tried with each area that could join it.
  claim every area in areas { not is_compact(area, strengths) or result.has(area) }
  claim every outline in result {
    every larger in widened(outline, areas, strengths) { result.has(larger) }
  }

  var found = Set.of(areas.filter(area => is_compact(area, strengths))), done = 0
  while done < found.size {
    invariant every outline in found { is_compact(outline, strengths) }
    invariant every area in areas { not is_compact(area, strengths) or found.has(area) }
    invariant every i in 0..done {
      every larger in widened(found.keys()[i], areas, strengths) { found.has(larger) }
    }

    found.extend(widened(found.key_at(done), areas, strengths))
    done += 1
  }

  found.keys()
}

// What an outline becomes as each area joins it, if their perimeters overlap and it stays compact.
fn widened(outline: Rect, areas: [Rect], strengths: Strengths) -> List<Rect> {
  claim every larger in result { is_compact(larger, strengths) }

  areas
    .filter(area => area.distance(outline) < 4.0 * strengths.depth)
    .map(area => outline.hull(area))
    .filter(larger => is_compact(larger, strengths))
}

// Over a greater length, the ground takes much of a load before it can reach the perimeter.
fn is_compact(outline: Rect, strengths: Strengths) -> Bool {
  F64(max(outline.x.length(), outline.y.length())) <= strengths.group_limit
}

// The force is within the capacity of both the face and the perimeter.
spec fn resists(load: Load, panel: Rect, strengths: Strengths) -> Bool {
  depth = strengths.depth
  load.force <= strengths.face_shear * face_length(sides(load.area, panel), depth) * depth
    and perimeter_resists(load, panel, strengths)
}

spec fn perimeter_resists(load: Load, panel: Rect, strengths: Strengths) -> Bool {
  perimeter_length(sides(load.area, panel), strengths.depth) is not some(length)
    or load.force <= strengths.perimeter_shear * length * strengths.depth
}

fn check_alone(foot: Load, panel: Rect, strengths: Strengths) -> Punching {
  claim result.loads == 1 and identical(result.force, foot.force)
  claim result.holds() == resists(foot, panel, strengths)

  depth = strengths.depth
  capacity = strengths.face_shear * face_length(sides(foot.area, panel), depth) * depth
  at_face = Punching { section: :face, loads: 1, force: foot.force, capacity }
  at_face.or_worse(check_perimeter(foot, 1, panel, strengths) else return at_face)
}

fn check_perimeter(load: Load, loads: Size, panel: Rect, strengths: Strengths) -> Punching? {
  claim (result is not some(check) or check.holds()) == perimeter_resists(load, panel, strengths)
  claim if result is some(check) { check.section is :perimeter }

  length = try perimeter_length(sides(load.area, panel), strengths.depth)
  capacity = strengths.perimeter_shear * length * strengths.depth
  Punching { section: :perimeter, loads, force: load.force, capacity }
}

// In order around the area.
fn sides(area: Rect, panel: Rect) -> [LoadSide; 4] {
  [
    LoadSide { length: F64(area.x.length()), clearance: F64(area.y.low - panel.y.low) },
    LoadSide { length: F64(area.y.length()), clearance: F64(panel.x.high - area.x.high) },
    LoadSide { length: F64(area.x.length()), clearance: F64(panel.y.high - area.y.high) },
    LoadSide { length: F64(area.y.length()), clearance: F64(area.x.low - panel.x.low) },
  ]
}

fn neighbours(side: Size) -> [Size; 2] { [(side + 1) % 4, (side + 3) % 4] }

// A crack can leave any side *open*, by running out to the panel's edge and not along that side.
// These are all the choices that leave at least one side closed.
const openings: List<List<Bool>> =
  List.filled_by(15, bits => List.filled_by(4, side => (bits >> side) % 2 == 1))

// A side may be open if it's within a depth of the edge. As in 6.4.5(3), those beside it then count
// for at most one and a half depths.
fn face_length(around: [LoadSide; 4], depth: F64) -> F64 {
  lengths = openings.filter_map(is_open => {
    var length = 0.0
    for i, side in around {
      if is_open[i] and side.clearance >= depth { return none }
      if is_open[i] { continue }
      meets_edge = neighbours(i).any(next => is_open[next])
      length += if meets_edge { min(side.length, 1.5 * depth) } else { side.length }
    }

    length
  })

  lengths.min_by(length => length) else panic("every side can be closed")
}

// The shortest perimeter, as in Figure 6.15. It's none if the panel is too small to hold one.
fn perimeter_length(around: [LoadSide; 4], depth: F64) -> F64? {
  half_corner = pi * depth / 2.0
  lengths = openings.filter_map(is_open => {
    var length = 0.0
    for i, side in around {
      if is_open[i] { continue }
      if side.clearance < 2.0 * depth { return none }
      length += side.length
      for next in neighbours(i) {
        length += if is_open[next] { around[next].clearance } else { half_corner }
      }
    }

    length
  })

  lengths.min_by(length => length)
}
