// Checks one panel against every limit, with the forklift at each of a list of places.
import parallel
import ./bending { Bending, Face, Field, Loading, Peak }
import ./carrying { bending_in, panel_carries, punchings_in }
import ./concrete
import ./floor { Case, Floor, Panel }
import ./geometry { Load }
import ./loads { contacts, feet_on, wheels_on }
import ./punching { Punching, check_feet }

// Cases are solved this many at a time, so that only so many stress fields are in memory.
const batch_size = 32

pub type Limit = bending(Face) | punching | lift(mm: F64) | pressure(kpa: F64) | tipping

// Of two demands that use as much, the one that comes first here is the worse.
table precedence(limit: Limit) -> Int {
  :tipping     => 0
  :bending(_)  => 1
  :punching    => 2
  :lift(_)     => 3
  :pressure(_) => 4
}

// How much of a limit the slab uses, and where. It fails above 1. What's judged for a whole panel
// is put at its middle.
pub data Demand { limit: Limit, usage: F64, x: F64, y: F64 }

// The ground's greatest pressure, in MPa, and how much of the panel is off it.
pub data Contact { pressure: F64, lifted_share: F64 }

// The worst that happens to a panel in one case. There's no punching on a panel without feet, no
// pressure unless the job limits it, and nothing to say of the ground under a panel that tips.
pub data Check {
  case: Case,
  bending: Demand,
  punching: Demand?,
  lift: Demand? = none,
  pressure: Demand? = none,
  contact: Contact? = none,
}

// The worst stress at each point, and the worst punching under each of the panel's feet.
pub data Envelope { field: Field, punchings: List<Punching> }

pub data Survey { checks: List<Check>, envelope: Envelope }

pub spec fn Envelope.holds(self, flexural_strength: F64) -> Bool {
  every stress in @field.stresses { stress <= flexural_strength }
    and every punching in @punchings { punching.holds() }
}

// It's at least as bad at each point, and under each foot.
pub spec fn Envelope.shows(self, floor: Floor, panel: Panel, feet: [Load], case: Case) -> Bool {
  (bending_in(floor, panel, feet, case) is not some(bending)
      or are_no_lower(@field.stresses, bending.field.stresses))
    and are_no_better(@punchings, punchings_in(floor, panel, feet, case))
}

spec fn Envelope.covers(self, other: Envelope) -> Bool {
  are_no_lower(@field.stresses, other.field.stresses) and are_no_better(@punchings, other.punchings)
}

spec fn are_no_lower(stresses: [F64], others: [F64]) -> Bool {
  stresses.size == others.size
    and every i, stress in stresses { stress.is_nan() or stress >= others[i] }
}

spec fn are_no_better(punchings: [Punching], others: [Punching]) -> Bool {
  punchings.size == others.size
    and every i, punching in punchings { punching.usage() >= others[i].usage() }
}

fn is_met(demand: Demand?) -> Bool { demand is not some(made) or made.usage <= 1.0 }

pub fn Check.passes(self) -> Bool {
  is_met(@bending) and is_met(@punching) and is_met(@lift) and is_met(@pressure)
}

pub fn Check.governing(self) -> Demand {
  @bending.or_worse(@punching).or_worse(@lift).or_worse(@pressure)
}

fn Demand.or_worse(self, other: Demand?) -> Demand {
  if other is some(demand) and demand.severity() > @severity() { demand } else { self }
}

pub fn Demand.severity(self) -> (F64, Int) { (@usage, -precedence(@limit)) }

pub fn Survey.passes(self) -> Bool { @checks.all(check => check.passes()) }

pub fn Survey.worst(self) -> Check { worst_by(@checks, check => check.governing()) }

pub fn worst_by(checks: [Check], demand: fn(Check) -> Demand) -> Check {
  checks.max_by(check => demand(check).severity()) else panic("there's a check")
}

// `foot_levels` says how many loaded levels are on each of the panel's feet.
pub fn Survey.new(floor: Floor, panel: Panel, foot_levels: [Int], cases: [Case]) -> Survey {
  // Every case is checked.
  claim result.checks.size == cases.size
  claim every i, check in result.checks { check.case == cases[i] }

  // A check passes just when the panel carries that case.
  spec loads = feet_on(floor, panel, foot_levels)
  claim every i, check in result.checks {
    check.passes() == panel_carries(floor, panel, loads, cases[i])
  }

  claim result.passes() == every case in cases { panel_carries(floor, panel, loads, case) }

  // The envelope hides nothing from any case, and shows no failure unless there is one.
  claim every case in cases { result.envelope.shows(floor, panel, loads, case) }
  claim if result.passes() { result.envelope.holds(floor.strengths.flexural) }

  feet = feet_on(floor, panel, foot_levels)
  model = floor.models[panel.model]
  racks = model.loaded(model.unloaded(), contacts(panel, feet))
  (first, first_envelope) = solve(floor, panel, feet, racks, cases[0])
  var checks: List<Check> = [first], envelope = first_envelope
  while checks.size < cases.size {
    invariant every i in 0..checks.size { envelope.shows(floor, panel, feet, cases[i]) }

    batch = cases[checks.size..].first_items(batch_size)
    solved = parallel.map(batch, case => solve(floor, panel, feet, racks, case))
    envelope.include_all(solved)
    checks.append(solved.map(((check, _)) => check))
  }

  Survey { checks, envelope }
}

fn Envelope.include_all(edit self, solved: [(Check, Envelope)]) {
  claim @covers(old self) and every (_, more) in solved { @covers(more) }
  claim every strength: F64 {
    if (old self).holds(strength) and every (_, more) in solved { more.holds(strength) } {
      @holds(strength)
    }
  }

  for (_, more) in solved { @include(more) }
}

simd fn Envelope.include(edit self, other: Envelope) {
  require other.field.stresses.size == @field.stresses.size, other.punchings.size == @punchings.size
  claim @covers(old self) and @covers(other)
  claim every strength: F64 {
    if (old self).holds(strength) and other.holds(strength) { @holds(strength) }
  }

  for i, edit stress in @field.stresses { stress = max(stress, other.field.stresses[i]) }
  for i, edit punching in @punchings { punching = punching.or_worse(other.punchings[i]) }
}

fn solve(
  floor: Floor,
  panel: Panel,
  feet: [Load],
  racks: Loading,
  case: Case,
) -> (Check, Envelope) {
  proved require panel.model < floor.models.size
  proved require identical(
    racks,
    floor.models[panel.model].loaded(floor.models[panel.model].unloaded(), contacts(panel, feet)),
  )
  claim result.0.case == case
  claim result.0.passes() == panel_carries(floor, panel, feet, case)
  claim result.1.shows(floor, panel, feet, case)
  claim if result.0.passes() { result.1.holds(floor.strengths.flexural) }

  wheels = wheels_on(floor, panel, case)
  punchings = check_feet(feet, wheels, panel.area, floor.strengths)
  punching = punching_demand(feet, punchings)
  model = floor.models[panel.model]
  bent = model.solve(model.loaded(racks, contacts(panel, wheels))) else {
    tipped = Check { case, bending: tipping(panel), punching }
    return (tipped, Envelope { field: model.even_field(F64.infinity()), punchings })
  }

  check = Check {
    case,
    bending: bending_demand(floor, panel, bent.peak),
    punching,
    lift: lift_demand(floor, panel, bent),
    pressure: pressure_demand(floor, panel, bent),
    contact: Contact { pressure: bent.ground_pressure, lifted_share: bent.lifted_share },
  }

  (check, Envelope { field: bent.field, punchings })
}

fn punching_demand(feet: [Load], punchings: [Punching]) -> Demand? {
  claim (result is not some(worst) or worst.usage <= 1.0)
    == every punching in punchings { punching.holds() }

  foot = try punchings.find_max_by(each => each.usage())
  Demand {
    limit: :punching,
    usage: punchings[foot].usage(),
    x: F64(feet[foot].area.x.middle()),
    y: F64(feet[foot].area.y.middle()),
  }
}

fn bending_demand(floor: Floor, panel: Panel, peak: Peak) -> Demand {
  Demand {
    limit: :bending(peak.face),
    usage: concrete.usage(peak.stress, floor.strengths.flexural),
    x: F64(panel.area.x.low) + peak.x,
    y: F64(panel.area.y.low) + peak.y,
  }
}

fn lift_demand(floor: Floor, panel: Panel, bent: Bending) -> Demand {
  on_whole(panel, :lift(bent.lift), concrete.usage(bent.lift, F64(floor.job.limits.lift_mm)))
}

fn pressure_demand(floor: Floor, panel: Panel, bent: Bending) -> Demand? {
  limit = try floor.job.limits.ground_kpa
  on_whole(panel, :pressure(bent.ground_kpa()), concrete.usage(bent.ground_kpa(), F64(limit)))
}

// No strength is enough for a panel that tips.
fn tipping(panel: Panel) -> Demand { on_whole(panel, :tipping, F64.infinity()) }

fn on_whole(panel: Panel, limit: Limit, usage: F64) -> Demand {
  Demand { limit, usage, x: F64(panel.area.x.middle()), y: F64(panel.area.y.middle()) }
}
