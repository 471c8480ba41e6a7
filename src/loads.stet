// The factored loads on one panel.
part proofs/loads

import ./carrying { bears, carries, joints_hold, panel_carries }
import ./fillings { Filling }
import ./floor { Case, Floor, Panel, feet_passing }
import ./geometry { Load, Rect, Span }
import ./layout { Foot }
import ./mesh { Interval, Patch }
import ./seams { Pass, Seam }

// One panel of a floor, with the levels that each of the job's racks has when it's loaded.
pub data RackedPanel { floor: read Floor, panel: read Panel, levels: [Int] }

// The loads on a panel's own feet and on its passing feet, in one filling.
pub data FootLoads { own: List<Load>, passing: List<Load> }

// The feet of a rack that the filling empties keep just their empty load.
pub fn RackedPanel.feet(self, filling: Filling) -> FootLoads {
  spec factor = @floor.job.factors.rack
  claim are_loaded(result.own, @panel.feet, @levels, filling, factor)
  claim are_loaded(result.passing, @panel.passing_feet, @levels, filling, factor)

  FootLoads {
    own: factored(@floor, @panel.feet, @levels, filling),
    passing: factored(@floor, @panel.passing_feet, @levels, filling),
  }
}

fn factored(floor: Floor, feet: [Foot], levels: [Int], filling: Filling) -> List<Load> {
  require feet.all(foot => foot.rack < levels.size)
  claim never panics
  claim are_loaded(result, feet, levels, filling, floor.job.factors.rack)

  feet.map(foot => foot_load(floor, foot, filling.levels_on(foot.rack, levels)))
}

fn foot_load(floor: Floor, foot: Foot, levels: Int) -> Load {
  kilonewtons = foot.empty_kn + F64(levels) * foot.level_kn
  Load { area: foot.plate, force: 1000.0 * kilonewtons * floor.job.factors.rack }
}

spec fn are_loaded(
  loads: [Load],
  feet: [Foot],
  levels: [Int],
  filling: Filling,
  factor: F64,
) -> Bool {
  loads.size == feet.size and every i, foot in feet {
    loads[i].area == foot.plate
      and (if filling.loads(foot.rack) { levels.get(foot.rack) } else { some(0) }) is some(loaded)
      and identical(
        loads[i].force,
        factor * (1000.0 * (foot.empty_kn + foot.level_kn * F64(loaded))),
      )
  }
}

// What the racks put on the panel: its own feet, and the strips of all that feet pass across its
// seams.
pub fn rack_loads(floor: Floor, panel: Panel, feet: FootLoads) -> List<Load> {
  claim are_whole(result, feet.own, panel)

  feet.own
    + panel.seams.flat_map(seam => strips(floor, panel, seam, foot_passes(floor, seam, feet)))
}

// The same for the forklift's wheels.
pub fn forklift_loads(floor: Floor, panel: Panel, case: Case) -> List<Load> {
  claim are_whole(result, wheels_on(floor, panel.area, case), panel)

  wheels_on(floor, panel.area, case)
    + panel.seams.flat_map(seam => strips(floor, panel, seam, wheel_passes(floor, seam, case)))
}

// The panel's own loads stay whole, and a panel with no seam has no others.
spec fn are_whole(loads: [Load], own: [Load], panel: Panel) -> Bool {
  own.size <= loads.size
    and identical(loads[..own.size], own)
    and (panel.seams.size > 0 or loads.size == own.size)
}

fn strips(floor: Floor, panel: Panel, seam: Seam, passed: [Pass]) -> List<Load> {
  claim result.size == passed.size
    and every i, pass in passed { seam.is_strip_for(pass, panel.area, result[i]) }

  passed.map(pass => seam.strip(pass, panel.area, floor.reach))
}

// All that crosses one of the panel's seams.
pub fn passes(floor: Floor, seam: Seam, feet: FootLoads, case: Case) -> List<Pass> {
  foot_passes(floor, seam, feet) + wheel_passes(floor, seam, case)
}

fn foot_passes(floor: Floor, seam: Seam, feet: FootLoads) -> List<Pass> {
  feet.passing.filter_map(foot => seam.pass(foot, floor.reach))
}

fn wheel_passes(floor: Floor, seam: Seam, case: Case) -> List<Pass> {
  claim result.is_empty()
    or (case is :at(number) and not seam.takes_none(floor.positions[number].wheels, floor.reach))

  if case is :away { return [] }
  parts = wheels_on(floor, seam.panel(:before), case) + wheels_on(floor, seam.panel(:after), case)
  parts.filter_map(part => seam.pass(part, floor.reach))
}

// A wheel that's across a joint is shared by area.
pub fn wheels_on(floor: Floor, panel: Rect, case: Case) -> List<Load> {
  claim match case {
    :away => result.is_empty()
    :at(number) => are_factored(
      result,
      floor.positions[number].wheels.filter_map(wheel => wheel.part_on(panel)),
      floor.job.factors.forklift,
    )
  }

  :at(position) = case else return []
  parts = floor.positions[position].wheels.filter_map(wheel => wheel.part_on(panel))
  parts.map(load => Load { ..load, force: load.force * floor.job.factors.forklift })
}

spec fn are_factored(loads: [Load], parts: [Load], factor: F64) -> Bool {
  loads.size == parts.size and every i, part in parts {
    loads[i].area == part.area and identical(loads[i].force, factor * part.force)
  }
}

// The loads as the panel's model takes them, measured from its corner.
pub fn contacts(panel: Panel, loads: [Load]) -> List<Patch> {
  claim result.size == loads.size
  claim every i, load in loads {
    identical(result[i].force, load.force)
      and is_measured_from(panel.area.x, load.area.x, result[i].x)
      and is_measured_from(panel.area.y, load.area.y, result[i].y)
  }

  loads.map(load => Patch {
    x: within(load.area.x, panel.area.x),
    y: within(load.area.y, panel.area.y),
    force: load.force,
  })
}

fn is_measured_from(panel: Span, span: Span, interval: Interval) -> Bool {
  interval.low.bits() == F64(span.low - panel.low).bits()
    and interval.high.bits() == F64(span.high - panel.low).bits()
}

fn within(span: Span, panel: Span) -> Interval {
  Interval { low: F64(span.low - panel.low), high: F64(span.high - panel.low) }
}
