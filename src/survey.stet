// Checks one panel against every limit, in each filling of its racks, with the forklift at each of
// a list of places.
part proofs/survey

import parallel
import ./bending { Bending, Face, Field, Imprint, Loading, Peak }
import ./carrying { bears, bending_in, joints_hold, panel_carries, punchings_in }
import ./concrete
import ./fillings { Filling, distinct_fillings }
import ./floor { Case, Floor, Panel }
import ./geometry { Load }
import ./loads { contacts, feet_on, forklift_loads, levels_in, passes, rack_loads, wheels_on }
import ./punching { Punching, check_feet }
import ./seams { Seam, Shear, greatest_shear }

// Cases are solved this many at a time, so that only so many stress fields are in memory.
const batch_size = 32

// Usages that agree to eight places are tied, since mirror images differ by the solver's rounding.
const tie_scale = 1e8

// A joint is a position in the floor's list of them.
pub type Limit =
  | bending(Face)
  | punching
  | lift(mm: F64)
  | pressure(kpa: F64)
  | shear(kn_per_m: Shear, joint: Size)
  | tipping

// Of two demands that use as much, the one that comes first here is the worse.
table precedence(limit: Limit) -> Int {
  :tipping     => 0
  :bending(_)  => 1
  :punching    => 2
  :lift(_)     => 3
  :pressure(_) => 4
  :shear(_, _) => 5
}

// How much of a limit the slab uses, and where. It fails above 1. What's judged for a whole panel
// is put at its middle.
pub data Demand { limit: Limit, usage: F64, x: F64, y: F64 }

// The ground's greatest pressure, in MPa, and how much of the panel is off it.
pub data Contact { pressure: F64, lifted_share: F64 }

// The worst that happens to a panel in one filling and case. Punching is always that with all racks
// loaded, which is its worst. There's no punching on a panel without feet, no pressure unless the
// job limits it, no shear unless one of its joints has a capacity, and nothing to say of the ground
// under a panel that tips.
pub data Check {
  filling: Filling,
  case: Case,
  bending: Demand,
  punching: Demand?,
  lift: Demand? = none,
  pressure: Demand? = none,
  shear: Demand? = none,
  contact: Contact? = none,
}

// The worst stress at each point, the worst punching under each of the panel's feet, and the
// greatest shear along each of its seams.
pub data Envelope { field: Field, punchings: List<Punching>, shears: List<Shear> }

pub data Survey { checks: List<Check>, envelope: Envelope }

// What's worked out once for a filling, whatever the case.
data Filled { filling: Filling, racks: Loading }

// What's worked out once for a case, whatever the filling.
data Visit { case: Case, wheels: List<Imprint>, punching: Demand?, punchings: List<Punching> }

pub spec fn Envelope.holds(self, flexural_strength: F64) -> Bool {
  every stress in @field.stresses { stress <= flexural_strength }
    and every punching in @punchings { punching.holds() }
}

// It's at least as bad at each point, under each foot and along each seam.
pub spec fn Envelope.shows(
  self,
  floor: Floor,
  panel: Panel,
  foot_levels: [Int],
  filling: Filling,
  case: Case,
) -> Bool {
  (bending_in(floor, panel, levels_in(panel, foot_levels, filling), case) is not some(bending)
      or are_no_lower(@field.stresses, bending.field.stresses))
    and are_no_better(
      @punchings,
      punchings_in(floor, panel, feet_on(floor, panel, foot_levels), case),
    )
    and are_no_less(@shears, shears_in(floor, panel, levels_in(panel, foot_levels, filling), case))
}

spec fn Survey.has(
  self,
  floor: Floor,
  panel: Panel,
  foot_levels: [Int],
  filling: Filling,
  case: Case,
) -> Bool {
  opaque
  @envelope.shows(floor, panel, foot_levels, filling, case)
    and any check in @checks { check.filling == filling and check.case == case }
}

// Each check passes just when it should, and the envelope shows no failure unless one of them does.
spec fn Survey.is_truthful(self, floor: Floor, panel: Panel, foot_levels: [Int]) -> Bool {
  opaque
  (not @passes() or @envelope.holds(floor.strengths.flexural)) and every check in @checks {
    check.passes() == panel_carries(floor, panel, foot_levels, check.filling, check.case)
  }
}

spec fn Envelope.covers(self, other: Envelope) -> Bool {
  are_no_lower(@field.stresses, other.field.stresses)
    and are_no_better(@punchings, other.punchings)
    and are_no_less(@shears, other.shears)
}

spec fn are_no_lower(stresses: [F64], others: [F64]) -> Bool {
  stresses.size == others.size
    and every i, stress in stresses { stress.is_nan() or stress >= others[i] }
}

spec fn are_no_better(punchings: [Punching], others: [Punching]) -> Bool {
  punchings.size == others.size
    and every i, punching in punchings { punching.usage() >= others[i].usage() }
}

spec fn are_no_less(shears: [Shear], others: [Shear]) -> Bool {
  shears.size == others.size and every i, shear in shears { shear >= others[i] }
}

fn is_met(demand: Demand?) -> Bool { demand is not some(made) or made.usage <= 1.0 }

pub fn Check.passes(self) -> Bool {
  is_met(@bending) and is_met(@punching) and is_met(@lift) and is_met(@pressure) and is_met(@shear)
}

pub fn Check.governing(self) -> Demand {
  @bending.or_worse(@punching).or_worse(@lift).or_worse(@pressure).or_worse(@shear)
}

fn Demand.or_worse(self, other: Demand?) -> Demand {
  if other is some(demand) and demand.rank() < @rank() { demand } else { self }
}

// The worst ranks first. This rounds up, so that a demand that fails never ties with one that
// passes.
fn Demand.rank(self) -> (F64, Int) { (-(@usage * tie_scale).ceil(), precedence(@limit)) }

// How the check ranks by one of its demands.
pub fn Check.rank(self, demand: Demand) -> ((F64, Int), (Int, Int, Int), F64) {
  (demand.rank(), @filling.precedence(), -demand.usage)
}

pub fn Survey.passes(self) -> Bool { @checks.all(check => check.passes()) }

pub fn Survey.worst(self) -> Check { worst_by(@checks, check => check.governing()) }

pub fn worst_by(checks: [Check], demand: fn(Check) -> Demand) -> Check {
  checks.min_by(check => check.rank(demand(check))) else panic("there's a check")
}

// `foot_levels` says how many levels are on each foot in `panel.racks()` when its rack is loaded.
pub fn Survey.new(floor: Floor, panel: Panel, foot_levels: [Int], cases: [Case]) -> Survey {
  // Every case is checked, and a check passes just when the panel carries its filling and case.
  claim every case in cases {
    any check in result.checks { check.case == case }
  }

  claim every check in result.checks {
    cases.has(check.case)
      and check.filling.is_checked(panel.racks())
      and check.passes() == panel_carries(floor, panel, foot_levels, check.filling, check.case)
  }

  claim result.passes() == every case in cases {
    every filling: Filling {
      not filling.is_checked(panel.racks())
        or panel_carries(floor, panel, foot_levels, filling, case)
    }
  }

  // The envelope hides nothing from any filling or case, and shows no failure unless there is one.
  claim every case in cases {
    every filling: Filling {
      not filling.is_checked(panel.racks())
        or result.envelope.shows(floor, panel, foot_levels, filling, case)
    }
  }

  claim if result.passes() { result.envelope.holds(floor.strengths.flexural) }

  fillings = distinct_fillings(panel.racks(), foot_levels)
  survey = Survey.in_fillings(floor, panel, foot_levels, fillings, cases)
  prove every case in cases { survey.has(floor, panel, foot_levels, fillings[0], case) }
  prove if survey.passes() {
    every case in cases {
      every filling in fillings { panel_carries(floor, panel, foot_levels, filling, case) }
    }
  }

  survey
}

pub fn Survey.in_fillings(
  floor: Floor,
  panel: Panel,
  foot_levels: [Int],
  fillings: [Filling],
  cases: [Case],
) -> Survey {
  claim result.is_truthful(floor, panel, foot_levels)
  claim every check in result.checks { cases.has(check.case) and fillings.has(check.filling) }
  claim every case in cases {
    every filling in fillings { result.has(floor, panel, foot_levels, filling, case) }
  }

  filled = parallel.map(fillings, filling => Filled(floor, panel, foot_levels, filling))
  var survey = survey_case(floor, panel, foot_levels, filled, cases[0]), done = 1
  while done < cases.size {
    // The claims hold of the cases that are done.
    invariant survey.is_truthful(floor, panel, foot_levels)
    invariant every check in survey.checks { cases.has(check.case) and fillings.has(check.filling) }
    invariant every i in 0..done {
      every filling in fillings { survey.has(floor, panel, foot_levels, filling, cases[i]) }
    }

    batch = cases[done..].first_items(batch_size)
    solved =
      parallel.filled_by(batch.size, i => survey_case(floor, panel, foot_levels, filled, batch[i]))
    spec before = survey
    survey.include_all(solved)
    proof keeps_everything(floor, panel, foot_levels, survey, before, solved)
    done += batch.size
  }

  survey
}

spec fn Filled.is_of(self, floor: Floor, panel: Panel, foot_levels: [Int]) -> Bool {
  model = floor.models.get(panel.model) else return false
  loads = rack_loads(floor, panel, levels_in(panel, foot_levels, @filling))
  identical(@racks, model.loaded(model.unloaded(), contacts(panel, loads)))
}

fn Filled.new(floor: Floor, panel: Panel, foot_levels: [Int], filling: Filling) -> Filled {
  claim result.filling == filling and result.is_of(floor, panel, foot_levels)

  model = floor.models[panel.model]
  loads = rack_loads(floor, panel, levels_in(panel, foot_levels, filling))
  Filled { filling, racks: model.loaded(model.unloaded(), contacts(panel, loads)) }
}

fn survey_case(
  floor: Floor,
  panel: Panel,
  foot_levels: [Int],
  filled: [Filled],
  case: Case,
) -> Survey {
  proved require every each in filled { each.is_of(floor, panel, foot_levels) }
  claim result.is_truthful(floor, panel, foot_levels)
  claim every check in result.checks {
    check.case == case and any each in filled { each.filling == check.filling }
  }

  claim every each in filled { result.has(floor, panel, foot_levels, each.filling, case) }

  visit = Visit(floor, panel, foot_levels, case)
  var survey = solve(floor, panel, foot_levels, filled[0], visit)
  for i in 1..filled.size {
    // The claims hold of the fillings that are done.
    invariant every check in survey.checks {
      check.case == case and any each in filled { each.filling == check.filling }
    }

    invariant survey.is_truthful(floor, panel, foot_levels)
    invariant every done in 0..i {
      survey.has(floor, panel, foot_levels, filled[done].filling, case)
    }

    solved = solve(floor, panel, foot_levels, filled[i], visit)
    spec before = survey
    survey.include(solved)
    proof keeps_everything(floor, panel, foot_levels, survey, before, [solved])
  }

  survey
}

spec fn Visit.is_of(self, floor: Floor, panel: Panel, foot_levels: [Int]) -> Bool {
  model = floor.models.get(panel.model) else return false
  identical(@wheels, model.imprints(contacts(panel, forklift_loads(floor, panel, @case))))
    and identical(@punchings, punchings_in(floor, panel, feet_on(floor, panel, foot_levels), @case))
    and is_met(@punching) == every punching in @punchings { punching.holds() }
}

fn Visit.new(floor: Floor, panel: Panel, foot_levels: [Int], case: Case) -> Visit {
  claim result.case == case and result.is_of(floor, panel, foot_levels)

  feet = feet_on(floor, panel, foot_levels)
  punchings = check_feet(feet, wheels_on(floor, panel.area, case), panel.area, floor.strengths)
  Visit {
    case,
    wheels: floor.models[panel.model].imprints(contacts(panel, forklift_loads(floor, panel, case))),
    punching: punching_demand(feet, punchings),
    punchings,
  }
}

spec fn Survey.joins(self, first: Survey, others: [Survey]) -> Bool {
  identical(@checks, first.checks + others.flat_map(other => other.checks))
    and @envelope.covers(first.envelope)
    and every other in others { @envelope.covers(other.envelope) }
    and every strength: F64 {
      if first.envelope.holds(strength)
          and every other in others { other.envelope.holds(strength) } {
        @envelope.holds(strength)
      }
    }
}

fn Survey.include_all(edit self, others: [Survey]) {
  claim @joins(old self, others)

  for other in others { @include(other) }
}

fn Survey.include(edit self, other: Survey) {
  @checks.extend(other.checks)
  @envelope.include(other.envelope)
}

simd fn Envelope.include(edit self, other: Envelope) {
  require other.field.stresses.size == @field.stresses.size, other.punchings.size == @punchings.size
  require other.shears.size == @shears.size
  claim @covers(old self) and @covers(other)
  claim every strength: F64 {
    if (old self).holds(strength) and other.holds(strength) { @holds(strength) }
  }

  for i, edit stress in @field.stresses { stress = max(stress, other.field.stresses[i]) }
  for i, edit punching in @punchings { punching = punching.or_worse(other.punchings[i]) }
  for i, edit shear in @shears { shear = max(shear, other.shears[i]) }
}

fn solve(floor: Floor, panel: Panel, foot_levels: [Int], filled: Filled, visit: Visit) -> Survey {
  proved require filled.is_of(floor, panel, foot_levels)
  proved require visit.is_of(floor, panel, foot_levels)
  claim result.is_truthful(floor, panel, foot_levels)
  claim every check in result.checks {
    check.case == visit.case and check.filling == filled.filling
  }

  claim result.has(floor, panel, foot_levels, filled.filling, visit.case)

  Filled { filling, racks } = filled
  Visit { case, wheels, punching, punchings } = visit
  shears = shears_in(floor, panel, levels_in(panel, foot_levels, filling), case)
  shear = shear_demand(floor, panel, shears)
  prove is_met(shear) == joints_hold(floor, panel, levels_in(panel, foot_levels, filling), case)
  model = floor.models[panel.model]
  bent = model.solve(model.imprinted(racks, wheels)) else return Survey {
    checks: [Check { filling, case, bending: tipping(panel), punching, shear }],
    envelope: Envelope { field: model.even_field(F64.infinity()), punchings, shears },
  }

  check = Check {
    filling,
    case,
    bending: bending_demand(floor, panel, bent.peak),
    punching,
    lift: lift_demand(floor, panel, bent),
    pressure: pressure_demand(floor, panel, bent),
    shear,
    contact: Contact { pressure: bent.ground_pressure, lifted_share: bent.lifted_share },
  }

  Survey { checks: [check], envelope: Envelope { field: bent.field, punchings, shears } }
}

fn punching_demand(feet: [Load], punchings: [Punching]) -> Demand? {
  claim (result is not some(worst) or worst.usage <= 1.0)
    == every punching in punchings { punching.holds() }

  foot = try punchings.find_max_by(each => each.usage())
  Demand {
    limit: :punching,
    usage: punchings[foot].usage(),
    x: F64(feet[foot].area.x.middle()),
    y: F64(feet[foot].area.y.middle()),
  }
}

fn bending_demand(floor: Floor, panel: Panel, peak: Peak) -> Demand {
  Demand {
    limit: :bending(peak.face),
    usage: concrete.usage(peak.stress, floor.strengths.flexural),
    x: F64(panel.area.x.low) + peak.x,
    y: F64(panel.area.y.low) + peak.y,
  }
}

fn lift_demand(floor: Floor, panel: Panel, bent: Bending) -> Demand {
  on_whole(panel, :lift(bent.lift), concrete.usage(bent.lift, F64(floor.job.limits.lift_mm)))
}

fn pressure_demand(floor: Floor, panel: Panel, bent: Bending) -> Demand? {
  limit = try floor.job.limits.ground_kpa
  on_whole(panel, :pressure(bent.ground_kpa()), concrete.usage(bent.ground_kpa(), F64(limit)))
}

// The greatest shear along each of the panel's seams.
fn shears_in(floor: Floor, panel: Panel, foot_levels: [Int], case: Case) -> List<Shear> {
  claim result.size == panel.seams.size
  claim every i, seam in panel.seams {
    is_within(seam, result[i]) == bears(seam, passes(floor, panel, seam, foot_levels, case))
  }

  panel.seams.map(seam => greatest_shear(passes(floor, panel, seam, foot_levels, case)))
}

spec fn is_within(seam: Seam, shear: Shear) -> Bool {
  seam.joint.capacity is not some(capacity) or shear <= Shear(capacity)
}

fn shear_demand(floor: Floor, panel: Panel, shears: [Shear]) -> Demand? {
  require shears.size == panel.seams.size
  claim is_met(result) == every i, seam in panel.seams { is_within(seam, shears[i]) }

  demands = List.filled_by(shears.size, i => seam_demand(floor, panel, panel.seams[i], shears[i]))
  demands.filter_map(demand => demand).max_by(demand => demand.usage)
}

fn seam_demand(floor: Floor, panel: Panel, seam: Seam, shear: Shear) -> Demand? {
  claim is_met(result) == is_within(seam, shear)
  claim if result is some(demand) { not demand.usage.is_nan() }

  capacity = Shear(try seam.joint.capacity)
  joint = floor.joints.find(seam.joint) else panic("a seam is part of a named joint")
  on_whole(panel, :shear(shear, joint), concrete.usage(F64(shear.units), F64(capacity.units)))
}

// No strength is enough for a panel that tips.
fn tipping(panel: Panel) -> Demand { on_whole(panel, :tipping, F64.infinity()) }

fn on_whole(panel: Panel, limit: Limit, usage: F64) -> Demand {
  Demand { limit, usage, x: F64(panel.area.x.middle()), y: F64(panel.area.y.middle()) }
}
