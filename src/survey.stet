// Checks one panel for bending and punching, with the forklift at each of a list of places.
import parallel
import ./bending { Face, Field, Loading, Peak }
import ./floor { Case, Floor, Panel }
import ./geometry { Load, Rect, Span }
import ./mesh { Interval, Patch }
import ./punching { Punching, check_foot }

// Cases are solved this many at a time, so that only so many stress fields are in memory.
const batch_size = 32

pub type Limit = bending(Face) | punching | tipping

// How much of its design strength the slab uses at a point of the floor. It fails above 1.
pub data Demand { limit: Limit, usage: F64, x: F64, y: F64 }

// The ground's greatest pressure, in MPa, and how much of the panel is off it.
pub data Contact { pressure: F64, lifted_share: F64 }

// The worst that happens to a panel in one case. There's no punching on a panel without feet, and
// no contact to report under one that tips.
pub data Check { case: Case, bending: Demand, punching: Demand?, contact: Contact? }

// The worst stress at each point, and the worst punching under each of the panel's feet.
pub data Envelope { field: Field, punchings: List<Punching> }

pub data Survey { checks: List<Check>, envelope: Envelope }

pub fn Check.passes(self) -> Bool {
  @bending.usage <= 1.0 and (@punching is not some(punching) or punching.usage <= 1.0)
}

pub fn Check.governing(self) -> Demand {
  if @punching is some(punching) and punching.usage > @bending.usage { punching } else { @bending }
}

pub fn Survey.passes(self) -> Bool { @checks.all(check => check.passes()) }

pub fn Survey.worst(self) -> Check { @worst_by(check => check.governing().usage) }

pub fn Survey.worst_by(self, measure: fn(Check) -> F64) -> Check {
  @checks.max_by(measure) else panic("a survey has a case")
}

// `foot_levels` says how many loaded levels are on each of the panel's feet.
pub fn Survey.new(floor: Floor, panel: Panel, foot_levels: [Int], cases: [Case]) -> Survey {
  // Every case is checked.
  claim result.checks.size == cases.size
  claim every i, check in result.checks { check.case == cases[i] }

  feet = List.filled_by(panel.feet.size, i => {
    foot = panel.feet[i]
    kilonewtons = foot.empty_kn + F64(foot_levels[i]) * foot.level_kn
    Load { area: foot.plate, force: 1000.0 * kilonewtons * floor.job.factors.rack }
  })

  var racks = floor.models[panel.model].unloaded()
  place(floor, panel, edit racks, feet)
  (first, first_envelope) = solve(floor, panel, feet, racks, cases[0])
  var checks: List<Check> = [first], envelope = first_envelope
  while checks.size < cases.size {
    batch = cases[checks.size..].first_items(batch_size)
    solved = parallel.map(batch, case => solve(floor, panel, feet, racks, case))
    for (_, more) in solved { envelope.include(more) }
    checks.append(solved.map(((check, _)) => check))
  }

  Survey { checks, envelope }
}

simd fn Envelope.include(edit self, other: Envelope) {
  for i, edit stress in @field.stresses { stress = max(stress, other.field.stresses[i]) }
  for i, edit punching in @punchings { punching = punching.or_worse(other.punchings[i]) }
}

fn solve(
  floor: Floor,
  panel: Panel,
  feet: [Load],
  racks: Loading,
  case: Case,
) -> (Check, Envelope) {
  claim result.0.case == case

  wheels = wheels_on(floor, panel.area, case)
  loads = feet + wheels
  punchings =
    List.filled_by(feet.size, foot => check_foot(foot, loads, panel.area, floor.strengths))
  punching = punchings.find_max_by(each => each.usage()).map(foot => Demand {
    limit: :punching,
    usage: punchings[foot].usage(),
    x: F64(feet[foot].area.x.middle()),
    y: F64(feet[foot].area.y.middle()),
  })

  var loading = copy racks
  place(floor, panel, edit loading, wheels)
  model = floor.models[panel.model]
  bent = model.solve(loading) else {
    tipped = Check { case, bending: tipping(panel), punching, contact: none }
    return (tipped, Envelope { field: model.even_field(F64.infinity()), punchings })
  }

  bending = bending_demand(floor, panel, bent.peak)
  contact = Contact { pressure: bent.ground_pressure, lifted_share: bent.lifted_share }
  (Check { case, bending, punching, contact }, Envelope { field: bent.field, punchings })
}

fn bending_demand(floor: Floor, panel: Panel, peak: Peak) -> Demand {
  Demand {
    limit: :bending(peak.face),
    usage: peak.stress / floor.strengths.flexural,
    x: F64(panel.area.x.low) + peak.x,
    y: F64(panel.area.y.low) + peak.y,
  }
}

// No strength is enough for a panel that tips.
fn tipping(panel: Panel) -> Demand {
  (x, y) = (F64(panel.area.x.middle()), F64(panel.area.y.middle()))
  Demand { limit: :tipping, usage: F64.infinity(), x, y }
}

// A wheel that's across a joint is shared by area.
fn wheels_on(floor: Floor, area: Rect, case: Case) -> List<Load> {
  :at(position) = case else return []
  parts = floor.positions[position].wheels.filter_map(wheel => wheel.part_on(area))
  parts.map(load => Load { ..load, force: load.force * floor.job.factors.forklift })
}

fn place(floor: Floor, panel: Panel, edit loading: Loading, loads: [Load]) {
  for load in loads {
    x = within(load.area.x, panel.area.x)
    y = within(load.area.y, panel.area.y)
    floor.models[panel.model].place(edit loading, Patch { x, y, force: load.force })
  }
}

fn within(span: Span, panel: Span) -> Interval {
  Interval { low: F64(span.low - panel.low), high: F64(span.high - panel.low) }
}
