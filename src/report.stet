// The text that the command prints. The verdict comes last, where a terminal leaves it in view.
import unicode { format_table }
import ./assessment { Assessment, Obstacle }
import ./floor { Case, Floor }
import ./geometry { point_text }
import ./survey { Demand, Limit }

table limit_text(limit: Limit) -> Str {
  :bending(:top)    => "top-face bending"
  :bending(:bottom) => "bottom-face bending"
  :punching         => "punching"
}

pub fn write(floor: Floor, assessment: Assessment) -> Text {
  sections = [basis(floor, assessment), verdict(floor, assessment)]
  sections.join("\n")
}

fn basis(floor: Floor, assessment: Assessment) -> Text {
  slab = floor.job.slab
  factors = floor.job.factors
  panels = floor.panels.size.with_noun("panel", "panels")
  modulus = (floor.properties.elastic_modulus / 1000.0).to_fixed(1)
  strength = floor.strengths.flexural.to_fixed(2)
  radius = floor.properties.stiffness_radius().to_fixed(0)
  racks = if assessment.allowable is none { "empty" } else { "at their allowable levels" }
  """
    FLOOR SLAB CHECK
    Slab      {slab.size_mm.0} x {slab.size_mm.1} x {slab.thickness_mm} mm, in {panels} with free edges
    Concrete  fck {slab.concrete_mpa} MPa, E {modulus} GPa, design flexural strength {strength} MPa
    Ground    k {floor.job.ground_mpa_per_m} MPa/m, radius of relative stiffness {radius} mm
    Factors   racks {factors.rack}, forklift {factors.forklift}, concrete {factors.concrete}
    Loading   all racks {racks}, with no forklift and at {floor.positions.size} forklift positions
    Loads and stresses include the factors. Places are (x, y) in mm.

    """
}

fn verdict(floor: Floor, assessment: Assessment) -> Text {
  levels = assessment.allowable else return nothing_allowed(floor, assessment)
  var rows: List<List<Text>> = [["Rack", "Wanted", "Allowable", "With one more level"]]
  for number, rack in floor.job.racks {
    why = assessment.obstacle(floor, number).map(obstacle => obstacle_text(floor, obstacle))
    rows.push([rack.name, "{rack.levels}", "{levels[number]}", why else "-"])
  }

  summary = if assessment.allows_all(floor) {
    "PASS: every rack can have the levels that were asked for."
  } else {
    "LIMITED: not every rack can have the levels that were asked for."
  }

  "ALLOWABLE LOADED LEVELS\n{format_table(rows, [:left, :right, :right])}\n{summary}\n"
}

fn nothing_allowed(floor: Floor, assessment: Assessment) -> Text {
  var text = "ALLOWABLE LOADED LEVELS\nNone, for any rack. With the racks empty:\n"
  for number, survey in assessment.surveys {
    if survey.passes() { continue }
    obstacle = Obstacle { panel: floor.panels[number].id, check: survey.worst() }
    text.add("{obstacle_text(floor, obstacle)}\n")
  }

  text + "\nFAIL: the floor is overloaded even with the racks empty.\n"
}

fn obstacle_text(floor: Floor, obstacle: Obstacle) -> Text {
  demand = obstacle.check.governing()
  excess = "{limit_text(demand.limit)} {percent(demand.usage)} at {place_text(demand)}"
  "panel {obstacle.panel.name()}, {excess}, forklift {case_text(floor, obstacle.check.case)}"
}

fn case_text(floor: Floor, case: Case) -> Text {
  :at(number) = case else return "away"
  position = floor.positions[number]
  "at {point_text(position.x, position.y)} facing {position.heading.text}"
}

fn place_text(demand: Demand) -> Text { "({demand.x.to_fixed(0)}, {demand.y.to_fixed(0)})" }

// This rounds up, so that a check that fails never shows as 100%.
fn percent(share: F64) -> Text { "{(100.0 * share).ceil().to_fixed(0)}%" }

expect percent(1.0) == "100%" and percent(1.0 + F64.epsilon()) == "101%"
