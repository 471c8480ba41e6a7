// Decides the allowable levels, and what stops each rack from having more.
import ./carrying { carries, panel_carries }
import ./checks { Check }
import ./fillings { distinct_fillings }
import ./floor { Floor }
import ./layout { PanelId }
import ./levels { one_more }
import ./loads { RackedPanel }
import ./search { are_surveys, search, survey_all }
import ./survey { Survey }

// The check that fails worst if the rack is given one more level.
pub data Obstacle { panel: PanelId, check: Check }

// A floor that's overloaded has no allowable levels, for any rack.
pub type Verdict = allows(levels: List<Int>) | overloaded(Overload)

pub type Overload = when_empty | at_existing_levels

pub type Assessment {
  pub readonly verdict: Verdict,
  // Each panel's survey at the allowable levels, or else at those that fail.
  pub readonly surveys: List<Survey>,
}

pub fn Assessment.new(floor: Floor) -> Assessment {
  // At the allowable levels, every panel passes in every filling and case.
  claim if result.verdict is :allows(levels) {
    every panel in floor.panels {
      Survey(RackedPanel { floor, panel, levels }, panel.cases).passes()
    }
  }

  // So the floor carries them, and none of the stresses or punching forces to be printed fails.
  claim if result.verdict is :allows(levels) { carries(floor, levels) }
  claim if result.verdict is :allows(_) {
    every survey in result.surveys { survey.envelope.holds(floor.strengths.flexural) }
  }

  // There are levels just when it carries the racks both empty and as they are today.
  spec no_levels = List.filled(floor.job.racks.size, 0)
  claim (result.verdict is :allows(_))
    == (carries(floor, no_levels) and carries(floor, floor.job.existing_levels()))
  claim (result.verdict is :overloaded(:when_empty)) == not carries(floor, no_levels)

  // No rack is denied a level that the floor could carry.
  claim if result.verdict is :allows(levels) {
    every number, rack in floor.job.racks {
      levels[number] == rack.levels or not carries(floor, one_more(levels, number))
    }
  }

  // The surveys are those at the allowable levels, or else at those that fail.
  claim match result.verdict {
    :allows(levels) => are_surveys(result.surveys, floor, levels)
    :overloaded(:when_empty) => are_surveys(result.surveys, floor, no_levels)
    :overloaded(:at_existing_levels) =>
      are_surveys(result.surveys, floor, floor.job.existing_levels())
  }

  // No rack gets more than was asked for.
  claim if result.verdict is :allows(levels) {
    levels.size == floor.job.racks.size
      and every number, rack in floor.job.racks { 0 <= levels[number] <= rack.levels }
  }

  // Nothing that's loaded today has to be unloaded.
  claim if result.verdict is :allows(levels) {
    every number, rack in floor.job.racks { levels[number] >= rack.existing_levels }
  }

  empty = survey_all(floor, List.filled(floor.job.racks.size, 0))
  if not empty.all(survey => survey.passes()) {
    return Assessment { verdict: :overloaded(:when_empty), surveys: empty }
  }

  existing = floor.job.existing_levels()
  today = if floor.job.has_existing_levels() { survey_all(floor, existing) } else { empty }
  if not today.all(survey => survey.passes()) {
    return Assessment { verdict: :overloaded(:at_existing_levels), surveys: today }
  }

  found = search(floor, today)
  Assessment { verdict: :allows(found.levels), surveys: found.surveys }
}

pub fn Assessment.allows_all(self, floor: Floor) -> Bool {
  claim result == (@verdict is :allows(levels) and levels == floor.job.wanted_levels())

  @verdict == :allows(floor.job.racks.map(rack => Int(rack.levels)))
}

// What stops a rack short of the levels that were asked for, if the floor allows any.
pub fn Assessment.obstacle(self, floor: Floor, rack: Size) -> Obstacle? {
  claim if result is some(obstacle) { not obstacle.check.passes() }

  // The panel that it names doesn't carry the case that it names, with one more level on that rack.
  claim if result is some(obstacle) and @verdict is :allows(allowed) {
    rules_out(obstacle, floor, one_more(allowed, rack))
  }

  :allows(levels) = @verdict else return none
  if levels[rack] == floor.job.racks[rack].levels { return none }
  var failures = List<Obstacle>()
  for panel in floor.panels {
    invariant every failure in failures { rules_out(failure, floor, one_more(levels, rack)) }

    if not panel.racks().has(rack) { continue }
    raised = one_more(levels, rack)

    // The fillings that leave this rack empty are as they were, so they still pass.
    changed = distinct_fillings(panel.racks(), raised).filter(filling => filling.loads(rack))
    check =
      Survey.in_fillings(RackedPanel { floor, panel, levels: raised }, changed, panel.cases).worst()
    if not check.passes() { failures.push(Obstacle { panel: panel.id, check }) }
  }

  failures.min_by(failure => failure.check.rank(failure.check.governing()))
    else panic("the rack could take another level")
}

spec fn rules_out(obstacle: Obstacle, floor: Floor, levels: [Int]) -> Bool {
  any panel in floor.panels {
    panel.id == obstacle.panel
      and obstacle.check.filling.is_checked(panel.racks())
      and not panel_carries(
        RackedPanel { floor, panel, levels },
        obstacle.check.filling,
        obstacle.check.case,
      )
  }
}
