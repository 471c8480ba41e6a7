// The factored loads on one panel.
import ./fillings { Filling }
import ./floor { Case, Floor, Panel }
import ./geometry { Load, Span }
import ./mesh { Interval, Patch }

// `foot_levels` says how many loaded levels are on each of the panel's feet.
pub fn feet_on(floor: Floor, panel: Panel, foot_levels: [Int]) -> List<Load> {
  claim result.size == panel.feet.size
  claim every i, foot in panel.feet {
    result[i].area == foot.plate
      and identical(
        result[i].force,
        floor.job.factors.rack * (1000.0 * (foot.empty_kn + foot.level_kn * F64(foot_levels[i]))),
      )
  }

  List.filled_by(panel.feet.size, i => {
    foot = panel.feet[i]
    kilonewtons = foot.empty_kn + F64(foot_levels[i]) * foot.level_kn
    Load { area: foot.plate, force: 1000.0 * kilonewtons * floor.job.factors.rack }
  })
}

// The feet of the racks that the filling empties keep just their empty load.
pub fn feet_in(floor: Floor, panel: Panel, foot_levels: [Int], filling: Filling) -> List<Load> {
  feet_on(floor, panel, filling.apply(panel.racks(), foot_levels))
}

// A wheel that's across a joint is shared by area.
pub fn wheels_on(floor: Floor, panel: Panel, case: Case) -> List<Load> {
  claim match case {
    :away => result.is_empty()
    :at(number) => are_factored(
      result,
      floor.positions[number].wheels.filter_map(wheel => wheel.part_on(panel.area)),
      floor.job.factors.forklift,
    )
  }

  :at(position) = case else return []
  parts = floor.positions[position].wheels.filter_map(wheel => wheel.part_on(panel.area))
  parts.map(load => Load { ..load, force: load.force * floor.job.factors.forklift })
}

spec fn are_factored(loads: [Load], parts: [Load], factor: F64) -> Bool {
  loads.size == parts.size and every i, part in parts {
    loads[i].area == part.area and identical(loads[i].force, factor * part.force)
  }
}

// The loads as the panel's model takes them, measured from its corner.
pub fn contacts(panel: Panel, loads: [Load]) -> List<Patch> {
  claim result.size == loads.size
  claim every i, load in loads {
    identical(result[i].force, load.force)
      and is_measured_from(panel.area.x, load.area.x, result[i].x)
      and is_measured_from(panel.area.y, load.area.y, result[i].y)
  }

  loads.map(load => Patch {
    x: within(load.area.x, panel.area.x),
    y: within(load.area.y, panel.area.y),
    force: load.force,
  })
}

fn is_measured_from(panel: Span, span: Span, interval: Interval) -> Bool {
  interval.low.bits() == F64(span.low - panel.low).bits()
    and interval.high.bits() == F64(span.high - panel.low).bits()
}

fn within(span: Span, panel: Span) -> Interval {
  Interval { low: F64(span.low - panel.low), high: F64(span.high - panel.low) }
}
