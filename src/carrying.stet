// What it means for a floor to carry its racks. Only claims use this. It takes one case
// at a time, and compares every number with its strength, where a survey only keeps the worst.
import ./bending { Bending }
import ./floor { Case, Floor, Panel }
import ./geometry { Load }
import ./levels { on_feet }
import ./loads { contacts, feet_on, wheels_on }
import ./punching { Punching, check_feet }

// With all racks loaded together, every panel carries every one of its cases.
pub spec fn carries(floor: Floor, levels: [Int]) -> Bool {
  every panel in floor.panels {
    every case in panel.cases { carries_case(floor, panel, levels, case) }
  }
}

// Each foot has the factored load of its own rack's levels.
pub spec fn carries_case(floor: Floor, panel: Panel, levels: [Int], case: Case) -> Bool {
  panel_carries(floor, panel, feet_on(floor, panel, on_feet(panel.racks(), levels)), case)
}

// The panel doesn't tip, its lift and ground pressure are within the job's limits, and every stress
// and punching force is within its strength.
pub spec fn panel_carries(floor: Floor, panel: Panel, feet: [Load], case: Case) -> Bool {
  bending_in(floor, panel, feet, case) is some(bending)
    and bending.lift <= F64(floor.job.limits.lift_mm)
    and (floor.job.limits.ground_kpa is not some(limit) or bending.ground_kpa() <= F64(limit))
    and every stress in bending.field.stresses { stress <= floor.strengths.flexural }
    and every punching in punchings_in(floor, panel, feet, case) {
      punching.force <= punching.capacity
    }
}

// This is none if the panel tips.
pub spec fn bending_in(floor: Floor, panel: Panel, feet: [Load], case: Case) -> Bending? {
  model = try floor.models.get(panel.model)
  racks = model.loaded(model.unloaded(), contacts(panel, feet))
  model.solve(model.loaded(racks, contacts(panel, wheels_on(floor, panel, case))))
}

pub spec fn punchings_in(floor: Floor, panel: Panel, feet: [Load], case: Case) -> [Punching] {
  check_feet(feet, wheels_on(floor, panel, case), panel.area, floor.strengths)
}
