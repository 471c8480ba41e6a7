// Finds how far the racks can rise on a floor that carries them as they are.
//
// Trying every forklift position at every step of the search would be slow. So the search looks at
// just a few *suspects* on each panel, and its answer is then surveyed in full. Wherever that
// fails, the worst position in each filling joins the suspects, and the search runs again.
import parallel
import ./carrying { carries, panel_carries }
import ./checks { Check, worst_by }
import ./floor { Case, Floor }
import ./levels { highest, one_more }
import ./loads { RackedPanel }
import ./survey { Survey }

// Some levels, and each panel's survey at them.
pub data Found { levels: List<Int>, surveys: List<Survey> }

// `today` has each panel's survey at the existing levels.
pub fn search(floor: Floor, today: [Survey]) -> Found {
  proved require are_of_panels(today, floor)

  // Every panel passes at the levels that are found.
  claim are_surveys(result.surveys, floor, result.levels) and carries(floor, result.levels)
  claim every survey in result.surveys {
    survey.passes() and survey.envelope.holds(floor.strengths.flexural)
  }

  // Each rack is within its range, and is only held back if one more level would be too much.
  claim result.levels.size == floor.job.racks.size
  claim every number, rack in floor.job.racks {
    rack.existing_levels <= result.levels[number] <= rack.levels
  }

  claim every number, rack in floor.job.racks {
    result.levels[number] == rack.levels or not carries(floor, one_more(result.levels, number))
  }

  var suspects = today.map(survey => first_suspects(survey))
  loop {
    // Each suspect is one of its panel's cases, so the floor doesn't carry levels that fail it.
    invariant suspects.size == floor.panels.size
    invariant every panel, cases in suspects {
      every case in cases { floor.panels[panel].cases.has(case) }
    }

    levels = propose(floor, suspects)
    surveys = survey_all(floor, levels)
    if surveys.all(survey => survey.passes()) { return Found { levels, surveys } }

    for panel, survey in surveys {
      found = worst_failures(survey)
      if found.any(case => suspects[panel].has(case)) { panic("the search overlooked a suspect") }
      suspects[panel].append(found)
    }
  }
}

// The highest levels at which each panel carries its suspects.
fn propose(floor: Floor, suspects: [List<Case>]) -> List<Int> {
  proved require suspects.size == floor.panels.size and every panel, cases in suspects {
    every case in cases { floor.panels[panel].cases.has(case) }
  }

  claim result.size == floor.job.racks.size
  claim every number, rack in floor.job.racks {
    rack.existing_levels <= result[number] <= rack.levels
  }

  claim every number, rack in floor.job.racks {
    result[number] == rack.levels or not carries(floor, one_more(result, number))
  }

  wanted = floor.job.racks.map(rack => Size(rack.levels))
  panel_racks = floor.panels.map(panel => panel.racks())
  proposed = highest(floor.job.existing_levels(), wanted, panel_racks, (panel, levels) => {
    failing_check(RackedPanel { floor, panel: floor.panels[panel], levels }, suspects[panel])
      is none
  })

  prove every rack in 0..wanted.size {
    every panel in 0..panel_racks.size {
      if failing_check(
        RackedPanel { floor, panel: floor.panels[panel], levels: one_more(proposed, rack) },
        suspects[panel],
      ) is not none {
        not carries(floor, one_more(proposed, rack))
      }
    }
  }

  proposed
}

// This names the check, where a Bool would do, so that a proof knows that the survey finished.
fn failing_check(racked: RackedPanel, cases: [Case]) -> Check? {
  claim if result is some(check) {
    cases.has(check.case)
      and check.filling.is_checked(racked.panel.racks())
      and not panel_carries(racked, check.filling, check.case)
  }

  Survey(racked, cases).checks.first_where(check => not check.passes())
}

// The worst case of each filling that fails.
fn worst_failures(survey: Survey) -> List<Case> {
  claim every case in result {
    any check in survey.checks { check.case == case }
  }

  var cases = List<Case>()
  for _, checks in survey.checks
      .filter(check => not check.passes())
      .group_by(check => check.filling) {
    cases.push_unique(worst_by(checks, check => check.governing()).case)
  }

  cases
}

pub fn first_suspects(today: Survey) -> List<Case> {
  var suspects: List<Case> = [:away]
  suspects.push_unique(today.worst().case)
  suspects
}

pub spec fn are_surveys(surveys: [Survey], floor: Floor, levels: [Int]) -> Bool {
  surveys.size == floor.panels.size and every number, panel in floor.panels {
    identical(surveys[number], Survey(RackedPanel { floor, panel, levels }, panel.cases))
  }
}

pub fn survey_all(floor: Floor, levels: [Int]) -> List<Survey> {
  claim are_surveys(result, floor, levels) and are_of_panels(result, floor)
  claim result.all(survey => survey.passes()) == carries(floor, levels)
  claim every survey in result {
    not survey.passes() or survey.envelope.holds(floor.strengths.flexural)
  }

  parallel.map(floor.panels, panel => Survey(RackedPanel { floor, panel, levels }, panel.cases))
}

// There's one for each panel, which has only that panel's cases.
pub spec fn are_of_panels(surveys: [Survey], floor: Floor) -> Bool {
  surveys.size == floor.panels.size and every panel, survey in surveys {
    every check in survey.checks { floor.panels[panel].cases.has(check.case) }
  }
}
