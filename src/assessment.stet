// Decides the allowable levels.
//
// Trying every forklift position at every step of the search would be slow. So the search looks at
// just a few *suspects* on each panel, and its answer is then surveyed in full. Wherever that
// fails, the worst position in each filling joins the suspects, and the search runs again.
import parallel
import ./carrying { carries, panel_carries }
import ./checks { Check, worst_by }
import ./fillings { distinct_fillings }
import ./floor { Case, Floor }
import ./layout { PanelId }
import ./levels { highest, one_more }
import ./loads { RackedPanel }
import ./survey { Survey }

// The check that fails worst if the rack is given one more level.
pub data Obstacle { panel: PanelId, check: Check }

// A floor that's overloaded has no allowable levels, for any rack.
pub type Verdict = allows(levels: List<Int>) | overloaded(Overload)

pub type Overload = when_empty | at_existing_levels

pub type Assessment {
  pub readonly verdict: Verdict,
  // Each panel's survey at the allowable levels, or else at those that fail.
  pub readonly surveys: List<Survey>,
}

pub fn Assessment.new(floor: Floor) -> Assessment {
  // At the allowable levels, every panel passes in every filling and case.
  claim if result.verdict is :allows(levels) {
    every panel in floor.panels {
      Survey(RackedPanel { floor, panel, levels }, panel.cases).passes()
    }
  }

  // So the floor carries them, and none of the stresses or punching forces to be printed fails.
  claim if result.verdict is :allows(levels) { carries(floor, levels) }
  claim if result.verdict is :allows(_) {
    every survey in result.surveys { survey.envelope.holds(floor.strengths.flexural) }
  }

  // There are levels just when it carries the racks both empty and as they are today.
  spec no_levels = List.filled(floor.job.racks.size, 0)
  claim (result.verdict is :allows(_))
    == (carries(floor, no_levels) and carries(floor, floor.job.existing_levels()))
  claim (result.verdict is :overloaded(:when_empty)) == not carries(floor, no_levels)

  // No rack is denied a level that the floor could carry.
  claim if result.verdict is :allows(levels) {
    every number, rack in floor.job.racks {
      levels[number] == rack.levels or not carries(floor, one_more(levels, number))
    }
  }

  // The surveys are those at the allowable levels, or else at those that fail.
  claim match result.verdict {
    :allows(levels) => are_surveys(result.surveys, floor, levels)
    :overloaded(:when_empty) => are_surveys(result.surveys, floor, no_levels)
    :overloaded(:at_existing_levels) =>
      are_surveys(result.surveys, floor, floor.job.existing_levels())
  }

  // No rack gets more than was asked for.
  claim if result.verdict is :allows(levels) {
    levels.size == floor.job.racks.size
      and every number, rack in floor.job.racks { 0 <= levels[number] <= rack.levels }
  }

  // Nothing that's loaded today has to be unloaded.
  claim if result.verdict is :allows(levels) {
    every number, rack in floor.job.racks { levels[number] >= rack.existing_levels }
  }

  wanted = floor.job.racks.map(rack => Size(rack.levels))
  empty = survey_all(floor, List.filled(wanted.size, 0))
  if not empty.all(survey => survey.passes()) {
    return Assessment { verdict: :overloaded(:when_empty), surveys: empty }
  }

  existing = floor.job.existing_levels()
  today = if floor.job.has_existing_levels() { survey_all(floor, existing) } else { empty }
  if not today.all(survey => survey.passes()) {
    return Assessment { verdict: :overloaded(:at_existing_levels), surveys: today }
  }

  panel_racks = floor.panels.map(panel => panel.racks())
  var suspects = today.map(survey => first_suspects(survey))
  loop {
    invariant suspects.size == floor.panels.size
    invariant every panel, cases in suspects {
      every case in cases { floor.panels[panel].cases.has(case) }
    }

    proposed = highest(existing, wanted, panel_racks, (panel, levels) => {
      failing_check(RackedPanel { floor, panel: floor.panels[panel], levels }, suspects[panel])
        is none
    })

    prove every rack in 0..wanted.size {
      every panel in 0..panel_racks.size {
        if failing_check(
          RackedPanel { floor, panel: floor.panels[panel], levels: one_more(proposed, rack) },
          suspects[panel],
        ) is some(check) {
          not panel_carries(
            RackedPanel { floor, panel: floor.panels[panel], levels: one_more(proposed, rack) },
            check.filling,
            check.case,
          ) and not carries(floor, one_more(proposed, rack))
        }
      }
    }

    surveys = survey_all(floor, proposed)
    if surveys.all(survey => survey.passes()) {
      return Assessment { verdict: :allows(proposed), surveys }
    }

    for panel, survey in surveys {
      found = worst_failures(survey)
      if found.any(case => suspects[panel].has(case)) { panic("the search overlooked a suspect") }
      suspects[panel].append(found)
    }
  }
}

// This names the check, where a Bool would do, so that a proof knows that the survey finished.
fn failing_check(racked: RackedPanel, cases: [Case]) -> Check? {
  claim if result is some(check) {
    cases.has(check.case)
      and check.filling.is_checked(racked.panel.racks())
      and not panel_carries(racked, check.filling, check.case)
  }

  Survey(racked, cases).checks.first_where(check => not check.passes())
}

// The worst case of each filling that fails.
fn worst_failures(survey: Survey) -> List<Case> {
  claim every case in result {
    any check in survey.checks { check.case == case }
  }

  var cases = List<Case>()
  for _, checks in survey.checks
      .filter(check => not check.passes())
      .group_by(check => check.filling) {
    cases.push_unique(worst_by(checks, check => check.governing()).case)
  }

  cases
}

fn first_suspects(today: Survey) -> List<Case> {
  var suspects: List<Case> = [:away]
  suspects.push_unique(today.worst().case)
  suspects
}

spec fn are_surveys(surveys: [Survey], floor: Floor, levels: [Int]) -> Bool {
  surveys.size == floor.panels.size and every number, panel in floor.panels {
    identical(surveys[number], Survey(RackedPanel { floor, panel, levels }, panel.cases))
  }
}

fn survey_all(floor: Floor, levels: [Int]) -> List<Survey> {
  claim are_surveys(result, floor, levels)
  claim result.all(survey => survey.passes()) == carries(floor, levels)
  claim every survey in result {
    not survey.passes() or survey.envelope.holds(floor.strengths.flexural)
  }

  claim every panel, survey in result {
    every check in survey.checks { floor.panels[panel].cases.has(check.case) }
  }

  parallel.map(floor.panels, panel => Survey(RackedPanel { floor, panel, levels }, panel.cases))
}

pub fn Assessment.allows_all(self, floor: Floor) -> Bool {
  claim result == (@verdict is :allows(levels) and levels == floor.job.wanted_levels())

  @verdict == :allows(floor.job.racks.map(rack => Int(rack.levels)))
}

// What stops a rack short of the levels that were asked for, if the floor allows any.
pub fn Assessment.obstacle(self, floor: Floor, rack: Size) -> Obstacle? {
  claim if result is some(obstacle) { not obstacle.check.passes() }

  // The panel that it names doesn't carry the case that it names, with one more level on that rack.
  claim if result is some(obstacle) and @verdict is :allows(allowed) {
    rules_out(obstacle, floor, one_more(allowed, rack))
  }

  :allows(levels) = @verdict else return none
  if levels[rack] == floor.job.racks[rack].levels { return none }
  var failures = List<Obstacle>()
  for panel in floor.panels {
    invariant every failure in failures { rules_out(failure, floor, one_more(levels, rack)) }

    if not panel.racks().has(rack) { continue }
    raised = one_more(levels, rack)

    // The fillings that leave this rack empty are as they were, so they still pass.
    changed = distinct_fillings(panel.racks(), raised).filter(filling => filling.loads(rack))
    check =
      Survey.in_fillings(RackedPanel { floor, panel, levels: raised }, changed, panel.cases).worst()
    prove changed.has(check.filling) and check.filling.is_checked(panel.racks())
    if not check.passes() { failures.push(Obstacle { panel: panel.id, check }) }
  }

  failures.min_by(failure => failure.check.rank(failure.check.governing()))
    else panic("the rack could take another level")
}

spec fn rules_out(obstacle: Obstacle, floor: Floor, levels: [Int]) -> Bool {
  any panel in floor.panels {
    panel.id == obstacle.panel
      and obstacle.check.filling.is_checked(panel.racks())
      and not panel_carries(
        RackedPanel { floor, panel, levels },
        obstacle.check.filling,
        obstacle.check.case,
      )
  }
}
