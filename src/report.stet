// The text that the command prints. The verdict comes last, where a terminal leaves it in view.
import unicode { Align, format_table }
import ./assessment { Assessment, Obstacle, Overload, Verdict }
import ./checks { Check, worst_by }
import ./demands { Demand, Limit }
import ./fillings { Filling }
import ./floor { Case, Floor }
import ./geometry { point_text }
import ./joints { Joint }
import ./layout { Foot }
import ./punching { Punching }
import ./seams { Shear }
import ./stress_map { MapSize }
import ./survey { Survey }

table limit_text(limit: Limit) -> Str {
  :bending(:top)    => "top-face bending"
  :bending(:bottom) => "bottom-face bending"
  :punching         => "punching"
  :lift(_)          => "lift"
  :pressure(_)      => "ground pressure"
  :shear(_, _)      => "shear"
  :tipping          => "tipping"
}

table loading_text(verdict: Verdict) -> Str {
  :allows(_)                       => "racks at their allowable levels or empty"
  :overloaded(:when_empty)         => "all racks empty"
  :overloaded(:at_existing_levels) => "racks at their existing levels or empty"
}

pub fn write(floor: Floor, assessment: Assessment, map_size: MapSize) -> Text {
  // The map and the punching table come from the assessment's surveys.
  claim before stress_map.draw(columns, rows, fields, strength, _) {
    identical(fields, assessment.surveys.map(survey => survey.envelope.field))
      and identical(strength, floor.strengths.flexural)
      and columns == floor.layout.columns
      and rows == floor.layout.rows
  }

  claim before punching_table(_, surveys) { identical(surveys, assessment.surveys) }

  sections = [
    basis(floor, assessment.verdict),
    map_section(floor, assessment.surveys, map_size),
    panel_table(floor, assessment.surveys),
    joint_table(floor, assessment.surveys),
    forklift_table(floor, assessment.surveys),
    punching_table(floor, assessment.surveys),
    verdict_section(floor, assessment),
  ]
  sections.filter(section => not section.is_empty()).join("\n")
}

fn basis(floor: Floor, verdict: Verdict) -> Text {
  slab = floor.job.slab
  factors = floor.job.factors
  panels = floor.panels.size.with_noun("panel", "panels")
  edges = if floor.joints.is_empty() { "free edges" } else { "load transfer" }
  modulus = (floor.properties.elastic_modulus / 1000.0).to_fixed(1)
  strength = floor.strengths.flexural.to_fixed(2)
  radius = floor.properties.stiffness_radius().to_fixed(0)
  limits = floor.job.limits
  pressure = limits.ground_kpa.map(limit => "{limit} kPa") else "not checked"
  racks = loading_text(verdict)

  """
    FLOOR SLAB CHECK
    Slab      {slab.size_mm.0} x {slab.size_mm.1} x {slab.thickness_mm} mm, in {panels} with {edges}
    Concrete  fck {slab.concrete_mpa} MPa, E {modulus} GPa, design flexural strength {strength} MPa
    Ground    k {floor.job.ground_mpa_per_m} MPa/m, radius of relative stiffness {radius} mm
    Factors   racks {factors.rack}, forklift {factors.forklift}, concrete {factors.concrete}
    Limits    lift {limits.lift_mm} mm, ground pressure {pressure}
    Loading   {racks}, with no forklift and at {floor.positions.size} forklift positions
    Loads and stresses include the factors. Places are (x, y) in mm.

    """
}

fn map_section(floor: Floor, surveys: [Survey], size: MapSize) -> Text {
  fields = surveys.map(survey => survey.envelope.field)
  strength = floor.strengths.flexural
  map = stress_map.draw(floor.layout.columns, floor.layout.rows, fields, strength, size)
  "STRESS MAP (tension on either face, the worst of all forklift positions)\n{map}"
}

fn panel_table(floor: Floor, surveys: [Survey]) -> Text {
  var rows: List<List<Text>> = [["Panel", "MPa", "Used", "In", "At", "Ground kPa", "Lifted"]]
  for number, survey in surveys {
    worst = worst_by(survey.checks, check => check.bending_or_tipping())
    var row: List<Text> = [floor.panels[number].id.name()]
    row.append(bending_cells(floor, worst))
    row.append(contact_cells(survey))
    rows.push(row)
  }

  body = format_table(rows, [:left, :right, :right, :left, :left, :right, :right])
  "PANELS (the worst of all forklift positions)\n{body}"
}

fn contact_cells(survey: Survey) -> List<Text> {
  var pressure = 0.0, lifted = 0.0
  for check in survey.checks {
    settled = check.settled() else return ["-", "-"]
    pressure = max(pressure, settled.ground_mpa)
    lifted = max(lifted, settled.lifted_share)
  }

  [(1000.0 * pressure).to_fixed(0), percent(lifted)]
}

// This is empty if no joint passes load.
fn joint_table(floor: Floor, surveys: [Survey]) -> Text {
  if floor.joints.is_empty() { return "" }
  var greatest = Map<Joint, Shear>()
  for number, panel in floor.panels {
    for i, seam in panel.seams {
      edit shear = greatest.get_or_insert(seam.joint, 0)
      shear = max(shear, surveys[number].envelope.shears[i])
    }
  }

  var rows: List<List<Text>> = [["Joint", "Transfer", "Shear kN/m", "Capacity kN/m", "Used"]]
  rows.append(floor.joints.map(joint => joint_row(joint, greatest[joint])))
  body = format_table(rows, [:left, :right, :right, :right, :right])
  "JOINTS (the worst of all forklift positions)\n{body}"
}

fn joint_row(joint: Joint, shear: Shear) -> List<Text> {
  cells: List<Text> = [joint.name(), "{joint.percent}%", F64(shear).to_fixed(1)]
  capacity = joint.capacity else return cells + ["-", "-"]

  // In floats, 14 of 25 would round up to 57%.
  used = (100 * shear.units).ceil_div(Shear(capacity).units)
  cells + ["{capacity}", "{used}%"]
}

fn forklift_table(floor: Floor, surveys: [Survey]) -> Text {
  var by_aisle = List.filled(floor.job.aisles.size, List<Check>())
  for survey in surveys {
    for check in survey.checks {
      if check.case is :at(position) { by_aisle[floor.positions[position].aisle].push(check) }
    }
  }

  var rows: List<List<Text>> = [["Aisle", "Forklift", "MPa", "Used", "In", "At"]]
  for aisle, checks in by_aisle {
    worst = worst_by(checks, check => check.bending_or_tipping())
    place: List<Text> = [floor.job.aisles[aisle].name, case_text(floor, worst.case)]
    rows.push(place + bending_cells(floor, worst))
  }

  "WORST FORKLIFT POSITIONS\n{format_table(rows, [:left, :left, :right, :right])}"
}

fn bending_cells(floor: Floor, check: Check) -> List<Text> {
  bending = check.settled()?.bending else return ["-", "-", limit_text(:tipping), "-"]
  stress = bending.usage * floor.strengths.flexural
  place = place_text(bending) + filling_suffix(floor, check.filling)
  [stress.to_fixed(2), percent(bending.usage), limit_text(bending.limit), place]
}

fn punching_table(floor: Floor, surveys: [Survey]) -> Text {
  // Each row has a foot beside its own check.
  claim before punching_row(_, foot, punching) {
    any number, panel in floor.panels {
      any i, own in panel.feet {
        identical(own, foot)
          and surveys.get(number)?.envelope.punchings.get(i) is some(its)
          and identical(punching, its)
      }
    }
  }

  var by_rack = List.filled(floor.job.racks.size, List<List<Text>>())
  for number, panel in floor.panels {
    for i, foot in panel.feet {
      by_rack[foot.rack].push(punching_row(floor, foot, surveys[number].envelope.punchings[i]))
    }
  }

  var rows: List<List<Text>> = [
    ["Rack", "Foot", "Panel", "Section", "Loads", "Force kN", "Capacity kN", "Used", "Result"],
  ]
  for rack_rows in take by_rack { rows.append(rack_rows) }
  body = format_table(rows, [:left, :left, :left, :left, :right, :right, :right, :right])
  "PUNCHING UNDER THE FEET (loads: how many feet and wheels share the section)\n{body}"
}

fn punching_row(floor: Floor, foot: Foot, punching: Punching) -> List<Text> {
  [
    floor.job.racks[foot.rack].name,
    foot.plate.middle_text(),
    foot.panel.name(),
    punching.section.name,
    "{punching.loads}",
    (punching.force / 1000.0).to_fixed(1),
    (punching.capacity / 1000.0).to_fixed(1),
    percent(punching.usage()),
    if punching.usage() <= 1.0 { "ok" } else { "FAILS" },
  ]
}

fn verdict_section(floor: Floor, assessment: Assessment) -> Text {
  body = match assessment.verdict {
    :allows(levels) => levels_table(floor, assessment, levels)
    :overloaded(overload) => nothing_allowed(floor, assessment.surveys, overload)
  }

  "ALLOWABLE LOADED LEVELS\n{body}"
}

fn levels_table(floor: Floor, assessment: Assessment, levels: [Int]) -> Text {
  // Each column of numbers has a heading, and then one for each rack.
  var columns: List<(Text, List<Int>)> = []
  if floor.job.has_existing_levels() { columns.push(("Existing", floor.job.existing_levels())) }
  columns.push(("Wanted", floor.job.racks.map(rack => Int(rack.levels))))
  columns.push(("Allowable", copy levels))

  headings = columns.map(((heading, _)) => heading)
  var rows: List<List<Text>> = [["Rack"] + headings + ["With one more level"]]
  for number, rack in floor.job.racks {
    why = assessment.obstacle(floor, number).map(obstacle => obstacle_text(floor, obstacle))
    rows.push([Text(rack.name)] + columns.map(((_, counts)) => "{counts[number]}") + [why else "-"])
  }

  summary = if assessment.allows_all(floor) {
    "PASS: every rack can have the levels that were asked for."
  } else {
    "LIMITED: not every rack can have the levels that were asked for."
  }

  "{format_table(rows, [Align.left] + columns.map(_ => Align.right))}\n{summary}\n"
}

fn nothing_allowed(floor: Floor, surveys: [Survey], overload: Overload) -> Text {
  (heading, state) = match overload {
    :when_empty => ("With the racks empty", "even with the racks empty")
    :at_existing_levels => ("At the existing levels", "at the racks' existing levels")
  }

  var text = "None, for any rack. {heading}:\n"
  for number, survey in surveys {
    if survey.passes() { continue }
    obstacle = Obstacle { panel: floor.panels[number].id, check: survey.worst() }
    text.add("{obstacle_text(floor, obstacle)}\n")
  }

  text + "\nFAIL: the floor is overloaded {state}.\n"
}

fn obstacle_text(floor: Floor, obstacle: Obstacle) -> Text {
  excess = demand_text(floor, obstacle.check.governing())
  forklift = case_text(floor, obstacle.check.case)
  "panel {obstacle.panel.name()}, {excess}, forklift {forklift}"
    + filling_suffix(floor, obstacle.check.filling)
}

fn filling_suffix(floor: Floor, filling: Filling) -> Text {
  match filling {
    :all_loaded => ""
    :all_empty => ", all empty"
    :one_empty(rack) => ", {floor.job.racks[rack].name} empty"
    :only_loaded(rack) => ", only {floor.job.racks[rack].name} loaded"
    :only_pair(first, second) =>
      ", only {floor.job.racks[first].name} and {floor.job.racks[second].name} loaded"
  }
}

fn demand_text(floor: Floor, demand: Demand) -> Text {
  name = limit_text(demand.limit)
  match demand.limit {
    :bending(_) | :punching => "{name} {percent(demand.usage)} at {place_text(demand)}"
    :lift(mm) => "{name} {rounded_up(mm)} mm"
    :pressure(kpa) => "{name} {rounded_up(kpa)} kPa"
    :shear(shear, joint) =>
      "{name} {shear.to_int(:ceiling)} kN/m at joint {floor.joints[joint].name()}"
    :tipping => name
  }
}

fn case_text(floor: Floor, case: Case) -> Text {
  :at(number) = case else return "away"
  position = floor.positions[number]
  "at {point_text(position.x, position.y)} facing {position.heading.text}"
}

fn place_text(demand: Demand) -> Text { "({demand.x.to_fixed(0)}, {demand.y.to_fixed(0)})" }

// A check that fails must never look as if it were just at its limit.
fn rounded_up(number: F64) -> Text { number.ceil().to_fixed(0) }

fn percent(share: F64) -> Text { "{rounded_up(100.0 * share)}%" }

expect percent(1.0) == "100%" and percent(1.0 + F64.epsilon()) == "101%"
