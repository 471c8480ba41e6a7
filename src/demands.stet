// How much of each limit a panel uses.
import ./bending { Bending, Face, Peak }
import ./carrying { bears }
import ./concrete
import ./floor { Case, Floor, Panel }
import ./geometry { Load }
import ./loads { FootLoads, passes }
import ./punching { Punching }
import ./seams { Seam, Shear, greatest_shear }

// A joint is a position in the floor's list of them.
pub type Limit =
  | bending(Face)
  | punching
  | lift(mm: F64)
  | pressure(kpa: F64)
  | shear(kn_per_m: Shear, joint: Size)
  | tipping

// How much of a limit the slab uses, and where. It fails above 1. What's judged for a whole panel
// is put at its middle.
pub data Demand { limit: Limit, usage: F64, x: F64, y: F64 }

pub fn is_met(demand: Demand?) -> Bool { demand is not some(made) or made.usage <= 1.0 }

pub fn punching_demand(feet: [Load], punchings: [Punching]) -> Demand? {
  claim (result is not some(worst) or worst.usage <= 1.0)
    == every punching in punchings { punching.holds() }

  foot = try punchings.find_max_by(each => each.usage())
  Demand {
    limit: :punching,
    usage: punchings[foot].usage(),
    x: F64(feet[foot].area.x.middle()),
    y: F64(feet[foot].area.y.middle()),
  }
}

pub fn bending_demand(floor: Floor, panel: Panel, peak: Peak) -> Demand {
  Demand {
    limit: :bending(peak.face),
    usage: concrete.usage(peak.stress, floor.strengths.flexural),
    x: F64(panel.area.x.low) + peak.x,
    y: F64(panel.area.y.low) + peak.y,
  }
}

pub fn lift_demand(floor: Floor, panel: Panel, bent: Bending) -> Demand {
  on_whole(panel, :lift(bent.lift), concrete.usage(bent.lift, F64(floor.job.limits.lift_mm)))
}

pub fn pressure_demand(floor: Floor, panel: Panel, bent: Bending) -> Demand? {
  limit = try floor.job.limits.ground_kpa
  on_whole(panel, :pressure(bent.ground_kpa()), concrete.usage(bent.ground_kpa(), F64(limit)))
}

// The greatest shear along each of the panel's seams.
pub fn shears_in(floor: Floor, panel: Panel, feet: FootLoads, case: Case) -> List<Shear> {
  claim result.size == panel.seams.size
  claim every i, seam in panel.seams {
    is_within(seam, result[i]) == bears(seam, passes(floor, seam, feet, case))
  }

  panel.seams.map(seam => greatest_shear(passes(floor, seam, feet, case)))
}

spec fn is_within(seam: Seam, shear: Shear) -> Bool {
  seam.joint.capacity is not some(capacity) or shear <= Shear(capacity)
}

pub fn shear_demand(floor: Floor, panel: Panel, shears: [Shear]) -> Demand? {
  require shears.size == panel.seams.size
  claim is_met(result) == every i, seam in panel.seams { is_within(seam, shears[i]) }

  demands = List.filled_by(shears.size, i => seam_demand(floor, panel, panel.seams[i], shears[i]))
  demands.filter_map(demand => demand).max_by(demand => demand.usage)
}

fn seam_demand(floor: Floor, panel: Panel, seam: Seam, shear: Shear) -> Demand? {
  claim is_met(result) == is_within(seam, shear)
  claim if result is some(demand) { not demand.usage.is_nan() }

  capacity = Shear(try seam.joint.capacity)
  joint = floor.joints.find(seam.joint) else panic("a seam is part of a named joint")
  on_whole(panel, :shear(shear, joint), concrete.usage(F64(shear.units), F64(capacity.units)))
}

// No strength is enough for a panel that tips.
pub fn tipping(panel: Panel) -> Demand { on_whole(panel, :tipping, F64.infinity()) }

fn on_whole(panel: Panel, limit: Limit, usage: F64) -> Demand {
  Demand { limit, usage, x: F64(panel.area.x.middle()), y: F64(panel.area.y.middle()) }
}
