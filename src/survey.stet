// Checks one panel against every limit, in each filling of its racks, with the forklift at each of
// a list of places.
part proofs/survey

import parallel
import ./bending { Imprint, Loading }
import ./carrying { carries_case, joints_hold, panel_carries, punchings_in }
import ./checks { Check, Settled, worst_by }
import ./demands {
  Demand, bending_demand, is_met, lift_demand, pressure_demand, punching_demand, shear_demand,
  shears_in, tipping,
}
import ./envelope { Envelope }
import ./fillings { Filling, distinct_fillings, in_every_filling }
import ./floor { Case }
import ./loads {
  FootLoads, RackedPanel, contacts, forklift_loads, have_same_feet, rack_loads, wheels_on,
}
import ./punching { Punching, check_feet }

// Cases are solved this many at a time, so that only so many stress fields are in memory.
const batch_size = 32

pub data Survey { checks: List<Check>, envelope: Envelope }

// What's worked out once for a filling, whatever the case.
data Filled { filling: Filling, feet: FootLoads, racks: Loading }

// What's worked out once for a case, whatever the filling.
data Visit { case: Case, wheels: List<Imprint>, punching: Demand?, punchings: List<Punching> }

spec fn Survey.has(self, racked: RackedPanel, filling: Filling, case: Case) -> Bool {
  opaque
  @envelope.shows(racked, filling, case)
    and any check in @checks { check.filling == filling and check.case == case }
}

// Each check passes just when it should, and the envelope shows no failure unless one of them does.
spec fn Survey.is_truthful(self, racked: RackedPanel) -> Bool {
  opaque
  (not @passes() or @envelope.holds(racked.floor.strengths.flexural)) and every check in @checks {
    check.passes() == panel_carries(racked, check.filling, check.case)
  }
}

pub fn Survey.passes(self) -> Bool { @checks.all(check => check.passes()) }

pub fn Survey.worst(self) -> Check { worst_by(@checks, check => check.governing()) }

pub fn Survey.new(racked: RackedPanel, cases: [Case]) -> Survey {
  // Every case is checked, and a check passes just when the panel carries its filling and case.
  claim every case in cases {
    any check in result.checks { check.case == case }
  }

  claim every check in result.checks {
    cases.has(check.case)
      and check.filling.is_checked(racked.panel.racks())
      and check.passes() == panel_carries(racked, check.filling, check.case)
  }

  claim result.passes() == every case in cases { carries_case(racked, case) }

  // The envelope hides nothing from any filling or case, and shows no failure unless there is one.
  claim every case in cases {
    in_every_filling(racked.panel.racks(), filling => result.envelope.shows(racked, filling, case))
  }

  claim if result.passes() { result.envelope.holds(racked.floor.strengths.flexural) }

  fillings = distinct_fillings(racked.panel.racks(), racked.levels)
  survey = Survey.in_fillings(racked, fillings, cases)
  prove every case in cases { survey.answers_for(racked, case) } by {
    stand_for_all(racked, fillings, survey, case)
  }

  survey
}

pub fn Survey.in_fillings(racked: RackedPanel, fillings: [Filling], cases: [Case]) -> Survey {
  claim result.is_truthful(racked)
  claim every check in result.checks { cases.has(check.case) and fillings.has(check.filling) }
  claim every case in cases {
    every filling in fillings { result.has(racked, filling, case) }
  }

  filled = parallel.map(fillings, filling => Filled(racked, filling))
  var survey = survey_case(racked, filled, cases[0]), done = 1
  while done < cases.size {
    // The claims hold of the cases that are done.
    invariant survey.is_truthful(racked)
    invariant every check in survey.checks { cases.has(check.case) and fillings.has(check.filling) }
    invariant every i in 0..done {
      every filling in fillings { survey.has(racked, filling, cases[i]) }
    }

    batch = cases[done..].first_items(batch_size)
    solved = parallel.filled_by(batch.size, i => survey_case(racked, filled, batch[i]))
    spec before = survey
    survey.include_all(solved)
    proof keeps_everything(racked, survey, before, solved)
    done += batch.size
  }

  survey
}

spec fn Filled.is_of(self, racked: RackedPanel) -> Bool {
  RackedPanel { floor, panel, .. } = racked
  model = floor.models.get(panel.model) else return false
  identical(@feet, racked.feet(@filling))
    and identical(
      @racks,
      model.loaded(model.unloaded(), contacts(panel, rack_loads(floor, panel, @feet))),
    )
}

fn Filled.new(racked: RackedPanel, filling: Filling) -> Filled {
  claim result.filling == filling and result.is_of(racked)

  RackedPanel { floor, panel, .. } = racked
  model = floor.models[panel.model]
  feet = racked.feet(filling)
  racks = model.loaded(model.unloaded(), contacts(panel, rack_loads(floor, panel, feet)))
  Filled { filling, feet, racks }
}

fn survey_case(racked: RackedPanel, filled: [Filled], case: Case) -> Survey {
  proved require every each in filled { each.is_of(racked) }
  claim result.is_truthful(racked)
  claim every check in result.checks {
    check.case == case and any each in filled { each.filling == check.filling }
  }

  claim every each in filled { result.has(racked, each.filling, case) }

  visit = Visit(racked, case)
  var survey = solve(racked, filled[0], visit)
  for i in 1..filled.size {
    // The claims hold of the fillings that are done.
    invariant every check in survey.checks {
      check.case == case and any each in filled { each.filling == check.filling }
    }

    invariant survey.is_truthful(racked)
    invariant every done in 0..i { survey.has(racked, filled[done].filling, case) }

    solved = solve(racked, filled[i], visit)
    spec before = survey
    survey.include(solved)
    proof keeps_everything(racked, survey, before, [solved])
  }

  survey
}

spec fn Visit.is_of(self, racked: RackedPanel) -> Bool {
  RackedPanel { floor, panel, .. } = racked
  model = floor.models.get(panel.model) else return false
  identical(@wheels, model.imprints(contacts(panel, forklift_loads(floor, panel, @case))))
    and identical(@punchings, punchings_in(floor, panel, racked.feet(:all_loaded), @case))
    and is_met(@punching) == every punching in @punchings { punching.holds() }
}

fn Visit.new(racked: RackedPanel, case: Case) -> Visit {
  claim result.case == case and result.is_of(racked)

  RackedPanel { floor, panel, .. } = racked
  feet = racked.feet(:all_loaded).own
  punchings = check_feet(feet, wheels_on(floor, panel.area, case), panel.area, floor.strengths)
  Visit {
    case,
    wheels: floor.models[panel.model].imprints(contacts(panel, forklift_loads(floor, panel, case))),
    punching: punching_demand(feet, punchings),
    punchings,
  }
}

spec fn Survey.joins(self, first: Survey, others: [Survey]) -> Bool {
  identical(@checks, first.checks + others.flat_map(other => other.checks))
    and @envelope.covers(first.envelope)
    and every other in others { @envelope.covers(other.envelope) }
    and every strength: F64 {
      if first.envelope.holds(strength)
          and every other in others { other.envelope.holds(strength) } {
        @envelope.holds(strength)
      }
    }
}

fn Survey.include_all(edit self, others: [Survey]) {
  claim @joins(old self, others)

  for other in others { @include(other) }
}

fn Survey.include(edit self, other: Survey) {
  @checks.extend(other.checks)
  @envelope.include(other.envelope)
}

fn solve(racked: RackedPanel, filled: Filled, visit: Visit) -> Survey {
  proved require filled.is_of(racked)
  proved require visit.is_of(racked)
  claim result.is_truthful(racked)
  claim every check in result.checks {
    check.case == visit.case and check.filling == filled.filling
  }

  claim result.has(racked, filled.filling, visit.case)

  RackedPanel { floor, panel, .. } = racked
  Filled { filling, feet, racks } = filled
  Visit { case, wheels, punching, punchings } = visit
  shears = shears_in(floor, panel, feet, case)
  shear = shear_demand(floor, panel, shears)
  prove is_met(shear) == joints_hold(floor, panel, feet, case)
  model = floor.models[panel.model]
  bent = model.solve(model.imprinted(racks, wheels)) else return Survey {
    checks: [Check { filling, case, movement: :tips(tipping(panel)), punching, shear }],
    envelope: Envelope { field: model.even_field(F64.infinity()), punchings, shears },
  }

  settled = Settled {
    bending: bending_demand(floor, panel, bent.peak),
    lift: lift_demand(floor, panel, bent),
    pressure: pressure_demand(floor, panel, bent),
    ground_mpa: bent.ground_pressure,
    lifted_share: bent.lifted_share,
  }

  Survey {
    checks: [Check { filling, case, movement: :settles(settled), punching, shear }],
    envelope: Envelope { field: bent.field, punchings, shears },
  }
}
