// Decides the allowable levels.
//
// Trying every forklift position at every step of the search would be slow. So the search looks at
// just a few *suspects* on each panel, and its answer is then surveyed in full. Wherever that
// fails, the worst position joins the suspects, and the search runs again.
import parallel
import ./floor { Case, Floor }
import ./layout { PanelId }
import ./levels { highest, on_feet, one_more }
import ./survey { Check, Survey }

// A check that fails if the rack is given one more level.
pub data Obstacle { panel: PanelId, check: Check }

pub type Assessment {
  // This is none if the floor fails even with the racks empty.
  pub readonly allowable: List<Int>?,
  // Each panel's survey at the allowable levels, or else with the racks empty.
  pub readonly surveys: List<Survey>,
  suspects: List<List<Case>>,
}

pub fn Assessment.new(floor: Floor) -> Assessment {
  // With all racks at their allowable levels, every panel passes in every one of its cases.
  claim if result.allowable is some(levels) {
    every panel in floor.panels {
      Survey(floor, panel, on_feet(panel.racks(), levels), panel.cases).passes()
    }
  }

  // No rack gets more than was asked for.
  claim if result.allowable is some(levels) {
    levels.size == floor.job.racks.size
      and every number, rack in floor.job.racks { 0 <= levels[number] <= rack.levels }
  }

  wanted = floor.job.racks.map(rack => Size(rack.levels))
  empty = survey_all(floor, List.filled(wanted.size, 0))
  var suspects = empty.map(survey => first_suspects(survey))
  if not empty.all(survey => survey.passes()) {
    return Assessment { allowable: none, surveys: empty, suspects }
  }

  feet = floor.panels.map(panel => panel.racks())
  loop {
    proposed = highest(wanted, feet, (panel, foot_levels) => {
      Survey(floor, floor.panels[panel], foot_levels, suspects[panel]).passes()
    })

    surveys = survey_all(floor, proposed)
    if surveys.all(survey => survey.passes()) {
      return Assessment { allowable: proposed, surveys, suspects }
    }

    for panel, survey in surveys {
      if survey.passes() { continue }
      worst = survey.worst().case
      if suspects[panel].has(worst) { panic("the search overlooked a suspect") }
      suspects[panel].push(worst)
    }
  }
}

fn first_suspects(empty: Survey) -> List<Case> {
  var suspects: List<Case> = [:away]
  suspects.push_unique(empty.worst().case)
  suspects
}

fn survey_all(floor: Floor, levels: [Int]) -> List<Survey> {
  parallel.map(
    floor.panels,
    panel => Survey(floor, panel, on_feet(panel.racks(), levels), panel.cases),
  )
}

pub fn Assessment.allows_all(self, floor: Floor) -> Bool {
  @allowable == floor.job.racks.map(rack => Int(rack.levels))
}

// What stops a rack short of the levels that were asked for, if the floor allows any.
pub fn Assessment.obstacle(self, floor: Floor, rack: Size) -> Obstacle? {
  claim if result is some(obstacle) { not obstacle.check.passes() }

  levels = try @allowable
  if levels[rack] == floor.job.racks[rack].levels { return none }
  var failures = List<Obstacle>()
  for number, panel in floor.panels {
    if not panel.racks().has(rack) { continue }
    foot_levels = on_feet(panel.racks(), one_more(levels, rack))
    check = Survey(floor, panel, foot_levels, @suspects[number]).worst()
    if not check.passes() { failures.push(Obstacle { panel: panel.id, check }) }
  }

  failures.max_by(failure => failure.check.governing().usage)
    else panic("the rack could take another level")
}
