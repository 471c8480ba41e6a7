// What it means for a floor to carry its racks. Only claims use this. It takes one case
// at a time, and compares every number with its strength, where a survey only keeps the worst.
import ./bending { Bending }
import ./fillings { Filling, filling_for, in_every_filling }
import ./floor { Case, Floor, Panel }
import ./geometry { Mm }
import ./loads { FootLoads, RackedPanel, contacts, forklift_loads, passes, rack_loads, wheels_on }
import ./punching { Punching, check_feet }
import ./seams { Pass, Seam, Shear, shear_at }

// Every panel carries every one of its cases, in every filling that's checked on it.
pub spec fn carries(floor: Floor, levels: [Int]) -> Bool {
  every panel in floor.panels {
    every case in panel.cases { carries_case(RackedPanel { floor, panel, levels }, case) }
  }
}

pub spec fn carries_case(racked: RackedPanel, case: Case) -> Bool {
  in_every_filling(racked.panel.racks(), filling => panel_carries(racked, filling, case))
}

// On a panel with up to four racks, it doesn't matter which of them are loaded. That promise has
// its own 4, so that it can't shrink along with the code's `max_few_racks`.
pub proof fn carries_any_choice(
  floor: Floor,
  levels: [Int],
  panel: Panel,
  case: Case,
  loaded: [Size],
) {
  require carries(floor, levels), any listed in floor.panels { identical(listed, panel) }
  require panel.cases.has(case), panel.racks().size <= 4
  claim any filling: Filling {
    panel_carries(RackedPanel { floor, panel, levels }, filling, case)
      and every rack in panel.racks() { filling.loads(rack) == loaded.has(rack) }
  }

  prove panel_carries(
    RackedPanel { floor, panel, levels },
    filling_for(panel.racks(), loaded),
    case,
  )
}

// The panel doesn't tip, its lift and ground pressure are within the job's limits, and every
// stress, punching force and joint's shear is within its strength. Punching is taken with all the
// racks loaded whatever the filling, since emptying one only takes force off a section.
pub spec fn panel_carries(racked: RackedPanel, filling: Filling, case: Case) -> Bool {
  opaque
  RackedPanel { floor, panel, .. } = racked
  bending_in(floor, panel, racked.feet(filling), case) is some(bending)
    and bending.lift <= F64(floor.job.limits.lift_mm)
    and (floor.job.limits.ground_kpa is not some(limit) or bending.ground_kpa() <= F64(limit))
    and every stress in bending.field.stresses { stress <= floor.strengths.flexural }
    and every punching in punchings_in(floor, panel, racked.feet(:all_loaded), case) {
      punching.force <= punching.capacity
    }
    and joints_hold(floor, panel, racked.feet(filling), case)
}

pub spec fn joints_hold(floor: Floor, panel: Panel, feet: FootLoads, case: Case) -> Bool {
  opaque
  every seam in panel.seams { bears(seam, passes(floor, seam, feet, case)) }
}

// At no point does the shear exceed the joint's capacity.
pub spec fn bears(seam: Seam, passed: [Pass]) -> Bool {
  seam.joint.capacity is not some(capacity)
    or every point: Mm { shear_at(passed, point) <= Shear(capacity) }
}

// This counts what's passed across the panel's seams. It's none if the panel tips.
pub spec fn bending_in(floor: Floor, panel: Panel, feet: FootLoads, case: Case) -> Bending? {
  model = try floor.models.get(panel.model)
  racks = model.loaded(model.unloaded(), contacts(panel, rack_loads(floor, panel, feet)))
  wheels = model.imprints(contacts(panel, forklift_loads(floor, panel, case)))
  model.solve(model.imprinted(racks, wheels))
}

pub spec fn punchings_in(floor: Floor, panel: Panel, feet: FootLoads, case: Case) -> [Punching] {
  check_feet(feet.own, wheels_on(floor, panel.area, case), panel.area, floor.strengths)
}
