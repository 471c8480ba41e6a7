// Compares what's printed for random floors with a plain version, which works from the job's own
// numbers. It shares only the plate solver, the strengths, one case's punching and the positions.
import random
import ./bending { Bending, Imprint, Model }
import ./geometry { Load, Mm, Rect, Span }
import ./job { Aisle, Factors, Feet, Job, Joints, Limits, Rack, Slab, Transfer, Wheel }
import ./mesh { Interval, Patch }
import ./samples { small_job, without_wheel_loads }

// Four unequal panels, with three racks that each stand on two of them.
fn random_job(seed: u64) -> Job {
  var rng = random.new(seed)
  var racks = List<Rack>()
  for number, y in [150, 500, 2250] {
    feet = Feet {
      x_mm: [100 + rng.below(700), 1800 + rng.below(700)],
      y_mm: [y],
      plate_mm: (15 + rng.below(150), 15 + rng.below(150)),
      empty_kn: 2.0 * rng.float(),
      level_kn: 25.0 * rng.float(),
    }

    racks.push(Rack { name: "R{number}", levels: 1 + rng.below(6), feet: [feet] })
  }

  Job {
    slab: Slab {
      size_mm: (2600, 2400),
      thickness_mm: 250,
      concrete_mpa: 32.0,
      flexural_mpa: 1.0 + 2.0 * rng.float(),
    },
    joints: Joints { x_mm: [1100 + rng.below(400)], y_mm: [1150 + rng.below(100)] },
    ground_mpa_per_m: 20.0 + 100.0 * rng.float(),
    racks,
    forklift: [
      Wheel { ahead_mm: 0, left_mm: 0, contact_mm: (120, 200), load_kn: 25.0 * rng.float() },
      Wheel { ahead_mm: -600, left_mm: 50, contact_mm: (100, 100), load_kn: 5.0 * rng.float() },
    ],
    aisles: [
      Aisle { name: "OnJoint", x_mm: (300, 2300), y_mm: (1100, 1300), step_mm: 600 },
      Aisle { name: "Beside", x_mm: (100, 1000), y_mm: (700, 900), step_mm: 600 },
    ],
    factors: Factors { rack: 1.0 + rng.float(), forklift: 1.0 + rng.float() },
    limits: Limits {
      lift_mm: 1 + rng.below(25),
      ground_kpa: if rng.below(2) == 0 { none } else { 200 + rng.below(1000) },
    },
  }
}

// Three or four racks on the first panel, where every kind of filling differs from the others.
fn crowded_job(seed: u64) -> Job {
  var rng = random.new(seed), job = random_job(seed)
  places = [(100, 150), (600, 150), (100, 500), (600, 500)]
  job.racks = List.filled_by(3 + rng.below(2), number => {
    (x, y) = places[number]
    feet = Feet {
      x_mm: [x + rng.below(400)],
      y_mm: [y],
      plate_mm: (100, 100),
      empty_kn: 2.0 * rng.float(),
      level_kn: 15.0 * rng.float(),
    }

    Rack { name: "R{number}", levels: 1 + rng.below(3), feet: [feet] }
  })

  job.forklift.truncate(1)
  job.aisles = [Aisle { name: "Short", x_mm: (800, 1020), y_mm: (800, 1000), step_mm: 200 }]
  job
}

// One joint or both pass load, each at its own rate and perhaps with a capacity.
fn with_transfer(take job: Job, seed: u64) -> Job {
  var rng = random.new(~seed)
  across_x = Transfer { x_mm: [job.joints.x_mm[0]], percent: 1 + rng.below(25) }
  across_y = Transfer { y_mm: [job.joints.y_mm[0]], percent: 1 + rng.below(25) }
  job.joints.transfer = match rng.below(4) {
    0 => [across_x]
    1 => [across_y]
    else => [across_y, across_x]
  }

  for edit transfer in job.joints.transfer {
    if rng.below(4) > 0 { transfer.capacity_kn_per_m = 1 + rng.below(transfer.percent) }
  }

  job
}

// About half of the racks are in use, perhaps with more than the floor carries.
fn with_existing(take job: Job, seed: u64) -> Job {
  var rng = random.new(seed +% 1)
  for edit rack in job.racks {
    if rng.below(2) == 0 { rack.existing_levels = 1 + rng.below(rack.levels) }
  }

  job
}

// One panel in one case. `aisle` is none if the forklift is away. `filling` is blank if all the
// racks are loaded.
data Trial {
  panel: Text,
  aisle: Size?,
  filling: Text,
  stress: F64,
  ground: List<Use>,
  shears: List<Sheared>,
  punchings: List<(Text, Punching)>,
}

// A share of a limit, and the number that the report would give for it.
data Use { share: F64, printed: Text }

// The greatest shear along one joint, in kN/m.
data Sheared { joint: Transfer, shear: F64 }

data Strip { joint: Transfer, load: Load }

// The forklift's wheels and strips on one panel, and the imprints of both.
data Stop { aisle: Size?, wheels: List<Load>, strips: List<Strip>, imprints: List<Imprint> }

// Each filling's name and levels, in the order in which they win a tie.
fn plain_fillings(job: Job, levels: [Int]) -> List<(Text, List<Int>)> {
  zeros = List.filled(levels.size, 0)
  var all: List<(Text, List<Int>)> = [("", copy levels), ("all empty", zeros)]
  for number, rack in job.racks {
    var emptied = copy levels
    emptied[number] = 0
    all.push(("{rack.name} empty", emptied))
  }

  for number, rack in job.racks {
    var alone = copy zeros
    alone[number] = levels[number]
    all.push(("only {rack.name} loaded", alone))
  }

  // No job here has more than four racks. On a panel with fewer, a pair repeats an earlier filling.
  for first, rack in job.racks {
    for second in first + 1..job.racks.size {
      var pair = copy zeros
      for number in [first, second] { pair[number] = levels[number] }
      all.push(("only {rack.name} and {job.racks[second].name} loaded", pair))
    }
  }

  all
}

fn plain_area(job: Job, column: Int, row: Int) -> Rect {
  xs = [0, Mm(job.joints.x_mm[0]), Mm(job.slab.size_mm.0)]
  ys = [0, Mm(job.joints.y_mm[0]), Mm(job.slab.size_mm.1)]
  Rect {
    x: Span { low: xs[column], high: xs[column + 1] },
    y: Span { low: ys[row], high: ys[row + 1] },
  }
}

// The strips on a panel. `loads_on` gives the feet or the wheels that are on any panel.
fn plain_strips(
  floor: Floor,
  column: Int,
  row: Int,
  loads_on: fn(Rect) -> List<Load>,
) -> List<Strip> {
  own = plain_area(floor.job, column, row)
  var strips = List<Strip>()
  for joint in floor.job.joints.transfer {
    other = if is_at_x(joint) {
      plain_area(floor.job, 1 - column, row)
    } else {
      plain_area(floor.job, column, 1 - row)
    }

    at = Mm((joint.x_mm + joint.y_mm)[0])
    for (panel, sign) in [(own, -1.0), (other, 1.0)] {
      for load in loads_on(panel) {
        turned = Load { ..load, area: facing(joint, load.area) }
        strip = plain_strip(floor, turned, at, facing(joint, own), sign * F64(joint.percent))
          else continue
        strips.push(Strip { joint, load: Load { ..strip, area: facing(joint, strip.area) } })
      }
    }
  }

  strips
}

// Here each entry names one joint.
fn is_at_x(joint: Transfer) -> Bool { joint.y_mm.is_empty() }

// Swaps x and y for a joint at a y, so that every joint runs along y.
fn facing(joint: Transfer, area: Rect) -> Rect {
  if is_at_x(joint) { area } else { Rect { x: area.y, y: area.x } }
}

fn plain_strip(floor: Floor, load: Load, joint_x: Mm, panel: Rect, percent: F64) -> Load? {
  gap = min((load.area.x.low - joint_x).abs(), (load.area.x.high - joint_x).abs())
  radius = floor.properties.stiffness_radius()
  if F64(gap) >= radius { return none }
  thickness = floor.job.slab.thickness_mm
  x = Span.around(joint_x.to_int(:half_even), thickness)
  y = Span {
    low: load.area.y.low - gap - Mm(thickness),
    high: load.area.y.high + gap + Mm(thickness),
  }

  area = clipped(Load { ..load, area: Rect { x, y } }, panel, 1.0)?.area
    else panic("it's beside the joint")
  Load { area, force: load.force * percent / 100.0 * (radius - F64(gap)) / radius }
}

// Looks halfway between each two neighbouring ends of strips.
fn plain_shear(joint: Transfer, strips: [Strip]) -> Sheared {
  lines = strips
    .filter(strip => strip.joint == joint)
    .map(strip => (facing(joint, strip.load.area).y, strip.load.force))
  ends = Set.of(lines.flat_map(((span, _)) => [span.low, span.high])).keys().sorted()
  var shear = 0.0
  for i in 1..ends.size {
    middle = F64(ends[i - 1] + ends[i]) / 2.0
    var net = 0.0
    for (span, force) in lines {
      if F64(span.low) < middle < F64(span.high) { net += force / F64(span.length()) }
    }

    shear = max(shear, net.abs())
  }

  Sheared { joint, shear: (shear * 1e6).round() / 1e6 }
}

fn try_everything(floor: Floor, levels: [Int]) -> List<Trial> {
  filled = plain_fillings(floor.job, levels)
  var trials = List<Trial>()
  for (column, row) in [(0, 0), (0, 1), (1, 0), (1, 1)] {
    area = plain_area(floor.job, column, row)
    model = Model(F64(area.x.length()), F64(area.y.length()), floor.properties)
    cases = plain_cases(floor, model, column, row)
    var tried = List<List<Load>>()
    for (filling, its_levels) in filled {
      panel = "{column + 1}-{row + 1}"
      (feet, labels) = labelled_feet(floor, its_levels, panel, area)
      strips = plain_strips(floor, column, row, on => labelled_feet(floor, its_levels, "", on).0)
      loads = feet + strips.map(strip => strip.load)
      if tried.has(loads) { continue }
      trials.append(try_panel(floor, model, area, panel, filling, feet, strips, labels, cases))
      tried.push(loads)
    }
  }

  filled.flat_map(((filling, _)) => trials.filter(trial => trial.filling == filling))
}

// The forklift away, and then each position that loads the panel.
fn plain_cases(floor: Floor, model: Model, column: Int, row: Int) -> List<Stop> {
  area = plain_area(floor.job, column, row)
  var cases: List<Stop> = [Stop { aisle: none, wheels: [], strips: [], imprints: [] }]
  for position in floor.positions {
    wheels = plain_wheels(floor, position.wheels, area)
    strips = plain_strips(floor, column, row, on => plain_wheels(floor, position.wheels, on))
    loads = wheels + strips.map(strip => strip.load)
    if loads.is_empty() { continue }
    cases.push(Stop {
      aisle: position.aisle,
      wheels,
      strips,
      imprints: model.imprints(patches(area, loads)),
    })
  }

  cases
}

fn plain_wheels(floor: Floor, wheels: [Load], panel: Rect) -> List<Load> {
  wheels.filter_map(wheel => clipped(wheel, panel, floor.job.factors.forklift))
}

fn labelled_feet(floor: Floor, levels: [Int], panel: Str, area: Rect) -> (List<Load>, List<Text>) {
  var feet = List<Load>(), labels = List<Text>()
  for number, rack in floor.job.racks {
    alike = rack.feet[0]
    force = (alike.empty_kn + alike.level_kn * F64(levels[number])) * floor.job.factors.rack * 1e3
    for plate in alike.plates().filter(plate => area.holds(plate)) {
      feet.push(Load { area: plate, force })
      labels.push("{rack.name} {plate.middle_text()} {panel}")
    }
  }

  (feet, labels)
}

fn try_panel(
  floor: Floor,
  model: Model,
  area: Rect,
  panel: Str,
  filling: Str,
  feet: [Load],
  strips: [Strip],
  labels: [Text],
  cases: [Stop],
) -> List<Trial> {
  racks = model.loaded(model.unloaded(), patches(area, feet + strips.map(strip => strip.load)))
  cases.map(case => {
    aisle = case.aisle
    checks = punching.check_feet(feet, case.wheels, area, floor.strengths)
    punchings = List.filled_by(feet.size, foot => (copy labels[foot], checks[foot]))
    shears = floor.job.joints.transfer.map(joint => plain_shear(joint, strips + case.strips))
    bent = model.solve(model.imprinted(racks, case.imprints)) else return Trial {
      panel,
      aisle,
      filling,
      stress: F64.infinity(),
      ground: [],
      shears,
      punchings,
    }

    Trial {
      panel,
      aisle,
      filling,
      stress: bent.peak.stress,
      ground: ground_uses(floor.job.limits, bent),
      shears,
      punchings,
    }
  })
}

fn clipped(wheel: Load, panel: Rect, factor: F64) -> Load? {
  (x, y) = (wheel.area.x, wheel.area.y)
  (west, east) = (max(x.low, panel.x.low), min(x.high, panel.x.high))
  (south, north) = (max(y.low, panel.y.low), min(y.high, panel.y.high))
  if west >= east or south >= north { return none }
  share = F64(east - west) / F64(x.length()) * F64(north - south) / F64(y.length())
  area = Rect { x: Span { low: west, high: east }, y: Span { low: south, high: north } }
  Load { area, force: factor * share * wheel.force }
}

fn patches(panel: Rect, loads: [Load]) -> List<Patch> {
  loads.map(load => {
    area = load.area.moved(-panel.x.low, -panel.y.low)
    x = Interval { low: F64(area.x.low), high: F64(area.x.high) }
    y = Interval { low: F64(area.y.low), high: F64(area.y.high) }
    Patch { x, y, force: load.force }
  })
}

fn ground_uses(limits: Limits, bent: Bending) -> List<Use> {
  var all: List<Use> = [
    Use { share: bent.lift / F64(limits.lift_mm), printed: "{bent.lift.ceil()}" },
  ]
  if limits.ground_kpa is some(limit) {
    all.push(Use { share: bent.ground_kpa() / F64(limit), printed: "{bent.ground_kpa().ceil()}" })
  }

  all
}

fn Trial.shear_uses(self) -> List<Use> {
  @shears.filter_map(sheared => Use {
    share: sheared.shear / F64(try sheared.joint.capacity_kn_per_m),
    printed: "{sheared.shear.ceil()}",
  })
}

fn all_pass(floor: Floor, trials: [Trial]) -> Bool {
  trials.all(
    trial => trial.stress <= floor.strengths.flexural
      and (trial.ground + trial.shear_uses()).all(used => used.share <= 1.0)
      and trial.punchings.all(((_, check)) => check.force <= check.capacity)
  )
}

fn report_of(job: Job) -> Text {
  floor = Floor(job)
  write(floor, Assessment(floor), 90)
}

// The cells that follow `label`, in the first row below the heading that starts with it.
fn cells(report: Str, heading: Str, label: Str) -> List<Text> {
  section = report.cut_text(heading).1 else panic("the report has no {heading}")
  for line in section.lines() {
    row = line.words().list().join(" ")
    if row.strip_prefix("{label} ") is some(rest) { return rest.words().map(word => Text(word)) }
  }

  panic("the report has no row for {label}")
}

// The filling that a row names, if any.
fn named_filling(job: Job, row: [Text]) -> Text {
  names = plain_fillings(job, job.racks.map(_ => 0)).map(((name, _)) => name)
  names[1..].first_where(name => row.join(" ").contains(", {name}")) else ""
}

fn expect_worst_stress(job: Job, row: [Text], trials: [Trial]) {
  worst = trials.max_by(trial => trial.stress) else panic("there's a trial")
  expect row[0] == if worst.stress == F64.infinity() { "-" } else { worst.stress.to_fixed(2) }
  expect named_filling(job, row) == worst.filling
}

fn expect_greatest_shear(report: Str, joint: Transfer, shears: [F64]) {
  name = if is_at_x(joint) { "x = {joint.x_mm[0]}" } else { "y = {joint.y_mm[0]}" }
  shear = shears.max() else panic("there's a trial")
  used = joint.capacity_kn_per_m.map(capacity => "{capacity} {percent(shear / F64(capacity))}")
  expect cells(report, "JOINTS", name).join(" ")
    == "{joint.percent}% {shear.to_fixed(1)} {used else "- -"}"
}

fn Trial.worst_use(self, floor: Floor) -> Use {
  shares = @punchings.map(((_, check)) => check.force / check.capacity)
    + [@stress / floor.strengths.flexural]
  all = shares.map(share => Use { share, printed: percent(share) }) + @ground + @shear_uses()
  all.max_by(used => used.share) else panic("there's a stress")
}

fn expect_worst_use(floor: Floor, row: [Text], trials: [Trial]) {
  worst = trials.max_by(trial => trial.worst_use(floor).share) else panic("there's a trial")
  used = worst.worst_use(floor)
  expect row.has(if used.share == F64.infinity() { "tipping," } else { used.printed })
  expect named_filling(floor.job, row) == worst.filling
}

test "the printed levels, stresses and punching checks are the plain version's" (seed: u64) {
  set_time_limit(120s)
  expect_plain_report(Floor(random_job(seed)))
}

test "the report is the plain version's with three or four racks on a panel too" (seed: u64) {
  set_time_limit(120s)
  expect_plain_report(Floor(crowded_job(seed)))
}

test "the report is the plain version's when joints pass load" (seed: u64) {
  set_time_limit(120s)
  expect_plain_report(Floor(with_transfer(random_job(seed), seed)))
}

test "racks that pass load to a panel count in its fillings as in the plain version's" (seed: u64) {
  set_time_limit(120s)
  expect_plain_report(Floor(with_transfer(crowded_job(seed), seed)))
}

test "the report is the plain version's when racks have existing levels" (
  seed: u64,
  is_crowded: Bool,
) {
  set_time_limit(120s)
  job = if is_crowded { crowded_job(seed) } else { with_transfer(random_job(seed), seed) }
  expect_plain_report(Floor(with_existing(job, seed)))
}

// Reads a rack's allowable levels, and checks the cells before them.
fn printed_levels(job: Job, report: Str, rack: Rack) -> Int {
  var row = cells(report, "ALLOWABLE", rack.name)
  if job.racks.any(other => other.existing_levels > 0) {
    expect row.remove(0) == "{rack.existing_levels}"
  }

  expect row[0] == "{rack.levels}"
  allowable = row[1].to_int() else panic("levels are whole numbers")
  expect rack.existing_levels <= allowable <= rack.levels
  allowable
}

fn expect_plain_report(floor: Floor) {
  report = write(floor, Assessment(floor), 90)
  has_levels = not report.contains("\nFAIL: ")
  empty = floor.job.racks.map(_ => 0)
  existing = floor.job.racks.map(rack => Int(rack.existing_levels))
  levels = if has_levels {
    expect existing == empty or all_pass(floor, try_everything(floor, existing))
    floor.job.racks.map(rack => printed_levels(floor.job, report, rack))
  } else if report.ends_with("even with the racks empty.\n") {
    empty
  } else {
    expect all_pass(floor, try_everything(floor, empty))
    existing
  }

  trials = try_everything(floor, levels)
  expect all_pass(floor, trials) == has_levels
  expect report.lines().any(line => line.starts_with("|") and line.has('#'))
    == trials.any(trial => trial.stress > floor.strengths.flexural)
  for number, rack in floor.job.racks {
    if not has_levels or levels[number] == rack.levels { continue }
    var raised = copy levels
    raised[number] += 1
    overloaded = try_everything(floor, raised)
    expect not all_pass(floor, overloaded)
    expect_worst_use(floor, cells(report, "ALLOWABLE", rack.name), overloaded)
  }

  for panel, on_panel in trials.group_by(trial => trial.panel) {
    expect_worst_stress(floor.job, cells(report, "PANELS", panel), on_panel)
  }

  expect report.contains("\nJOINTS ") == not floor.job.joints.transfer.is_empty()
  for number, joint in floor.job.joints.transfer {
    expect_greatest_shear(report, joint, trials.map(trial => trial.shears[number].shear))
  }

  for number, aisle in floor.job.aisles {
    in_aisle = trials.filter(trial => trial.aisle == number)
    expect_worst_stress(floor.job, cells(report, "WORST", aisle.name)[5..], in_aisle)
  }

  for foot, checks in trials.flat_map(trial => trial.punchings).group_by(((label, _)) => label) {
    worst =
      checks.map(((_, check)) => check.force / check.capacity).max() else panic("it's checked")
    expect cells(report, "PUNCHING", foot)[4..]
      == [percent(worst), if worst > 1.0 { "FAILS" } else { "ok" }]
  }
}

test "a foot that just punches through when empty fails the floor, and is the only one named" {
  var job = without_wheel_loads(small_job())
  job.joints.y_mm = [250]

  // The face takes 41.9 kN, and the factored load is 42 kN.
  job.racks[1].feet[0].plate_mm = (10, 10)
  job.racks[1].feet[0].empty_kn = 35.0
  report = report_of(job)
  expect cells(report, "PUNCHING", "Short (3400, 900) 2-2").join(" ")
    == "face 1 42.0 41.9 101% FAILS"
  expect report.ends_with("""
    With the racks empty:
    panel 2-2, punching 101% at (3400, 900), forklift away

    FAIL: the floor is overloaded even with the racks empty.

    """)
}

test "what one more level would do is given with the forklift at its worst" {
  expect cells(report_of(small_job()), "ALLOWABLE", "Long").join(" ")
    == "8 4 panel 1-1, bottom-face bending 117% at (1000, 365), forklift at (1150, 1500) facing -x"
}

test "a pressure that just reaches its limit passes, and a whole number isn't rounded up" {
  var job = without_wheel_loads(small_job())
  job.joints.y_mm = [each(800, 1000, 1250)]
  job.factors.rack = 1.0
  job.limits.ground_kpa = 36

  // The plate covers its panel, so each level adds 10 kPa to the slab's own 6.
  width = job.joints.y_mm[0]
  plate = Feet {
    x_mm: [1000],
    y_mm: [width / 2],
    plate_mm: (2000, width),
    empty_kn: 0.0,
    level_kn: F64(width) / 50.0,
  }

  job.racks = [Rack { name: "A", levels: 5, feet: [plate] }]
  expect cells(report_of(job), "ALLOWABLE", "A").join(" ")
    == "5 3 panel 1-1, ground pressure 46 kPa, forklift away"
}

// The racks are mirror images of each other, on either side of the aisle. The wheels have no load,
// since one on a line of the mesh gets a window that's off centre.
fn mirrored_job(x: Int, first_y: Int) -> Job {
  var job = without_wheel_loads(small_job())
  job.aisles[0].y_mm = (1150, 1350)
  job.racks = [("First", first_y), ("Second", 2500 - first_y)].map(((name, y)) => {
    feet = Feet { x_mm: [x], y_mm: [y], plate_mm: (150, 150), empty_kn: 1.0, level_kn: 20.0 }
    Rack { name, levels: 2, feet: [feet] }
  })

  job
}

test "of two fillings that are mirror images, the one with the first rack empty is named" {
  job = mirrored_job(each(190, 200, 210), each(400, 2100))
  report = report_of(job)
  expect named_filling(job, cells(report, "PANELS", "1-1")) == "First empty"
  expect named_filling(job, cells(report, "WORST", "Main")) == "First empty"
}

test "a tie between panels goes to the earlier filling, and not to the earlier panel" {
  var job = without_wheel_loads(small_job())
  job.slab = Slab { ..job.slab, size_mm: (4000, 300), flexural_mpa: 15.0 }
  job.joints.x_mm = [300, 3700]
  job.aisles[0].y_mm = (50, 250)
  job.ground_mpa_per_m = 1.0
  job.limits.lift_mm = 25

  // The first panel only tips once the ballast is emptied, and the last has none.
  ballast = Feet { x_mm: [150], y_mm: [150], plate_mm: (90, 90), empty_kn: 0.0, level_kn: 30.0 }
  var tipper = Feet { ..ballast, x_mm: [5], plate_mm: (10, 10), level_kn: 10.0 }
  if each(false, true) { tipper.x_mm.push(3995) }
  job.racks = [
    Rack { name: "Ballast", levels: 1, feet: [ballast] },
    Rack { name: "Tipper", levels: 1, feet: [tipper] },
  ]
  expect cells(report_of(job), "ALLOWABLE", "Tipper").join(" ")
    == if tipper.x_mm.size == 1 {
      "1 0 panel 1-1, tipping, forklift away, Ballast empty"
    } else {
      "1 0 panel 3-1, tipping, forklift away"
    }
}

// One foot stands against the joint, and each level on it adds 3 kN/m. The wheels have no load.
fn sheared_job(x: Int, capacity: Int) -> Job {
  var job = without_wheel_loads(small_job())
  job.slab.flexural_mpa = 15.0
  job.joints.transfer = [Transfer { x_mm: [2000], percent: 25, capacity_kn_per_m: capacity }]
  feet = Feet { x_mm: [x], y_mm: [800], plate_mm: (100, 100), empty_kn: 0.0, level_kn: 6.0 }
  job.racks = [Rack { name: "A", levels: 9, feet: [feet] }]
  job
}

test "a joint may reach its capacity, and the first of its panels is named when it fails" {
  (capacity, used) = each((9, "100%"), (11, "82%"))
  report = report_of(sheared_job(each(1950, 2050), capacity))
  expect cells(report, "JOINTS", "x = 2000").join(" ") == "25% 9.0 {capacity} {used}"
  expect cells(report, "ALLOWABLE", "A").join(" ")
    == "9 3 panel 1-1, shear 12 kN/m at joint x = 2000, forklift away"
}

test "a rack isn't given a level that needs the rack across the joint to cancel its shear" {
  var job = sheared_job(1950, 9)
  job.racks.push(Rack { ..sheared_job(2050, 9).racks[0], name: "B" })
  report = report_of(job)
  expect cells(report, "ALLOWABLE", "A").join(" ")
    == "9 3 panel 1-1, shear 12 kN/m at joint x = 2000, forklift away, B empty"
  expect cells(report, "ALLOWABLE", "B").join(" ")
    == "9 3 panel 1-1, shear 12 kN/m at joint x = 2000, forklift away, A empty"
}

test "a floor that doesn't carry its existing levels is given none, and is shown as it stands" {
  var job = sheared_job(1950, 9)
  job.racks[0].existing_levels = 4
  report = report_of(job)
  expect report.contains("\nLoading   racks at their existing levels or empty, ")
  expect cells(report, "JOINTS", "x = 2000").join(" ") == "25% 12.0 9 134%"
  expect report.ends_with("""
    None, for any rack. At the existing levels:
    panel 1-1, shear 12 kN/m at joint x = 2000, forklift away
    panel 2-1, shear 12 kN/m at joint x = 2000, forklift away

    FAIL: the floor is overloaded at the racks' existing levels.

    """)
}

test "existing levels fail if they need another rack to stay full, and the filling is named" {
  var job = sheared_job(1950, 9)
  job.racks.push(Rack { ..sheared_job(2050, 9).racks[0], name: "B" })
  for edit rack in job.racks { rack.existing_levels = 4 }
  expect report_of(job).contains("""
    At the existing levels:
    panel 1-1, shear 12 kN/m at joint x = 2000, forklift away, A empty
    """)
}

// Each rack has one foot against the joint. A and B face C and D, and E is well away from them.
fn facing_job(racks: Int) -> Job {
  var job = sheared_job(1950, 10)
  alike = job.racks[0].feet[0]
  all = [("A", 1950, 800), ("B", 1950, 900), ("C", 2050, 800), ("D", 2050, 900), ("E", 1950, 2000)]
  job.racks = all[..racks].map(((name, x, y)) => Rack {
    name,
    levels: 2,
    feet: [Feet { ..alike, x_mm: [x], y_mm: [y] }],
  })

  job
}

test "racks that pass load count toward a panel's four, and the first of two pairs is named" {
  var job = facing_job(4)
  for edit rack in job.racks { rack.existing_levels = 2 }
  expect report_of(job).contains("""
    At the existing levels:
    panel 1-1, shear 12 kN/m at joint x = 2000, forklift away, only A and B loaded
    panel 2-1, shear 12 kN/m at joint x = 2000, forklift away, only A and B loaded
    """)
}

test "existing levels that fail aren't passed because new racks would relieve them" {
  var job = facing_job(5)

  // Facing feet cancel, so the listed fillings leave at most one rack's 6 kN/m.
  expect report_of(job).contains("\nPASS: ")
  for rack in 0..2 { job.racks[rack].existing_levels = 2 }
  expect report_of(job).contains("At the existing levels:\npanel 1-1, shear 12 kN/m")
}

test "a floor that fails with the racks empty gets the same report whatever its existing levels" {
  var job = sheared_job(2050, 9)
  job.racks[0].feet[0].empty_kn = 18.001
  from_empty = report_of(job)
  job.racks[0].existing_levels = 2
  expect report_of(job) == from_empty
}

test "a joint that fails with the racks empty fails both of its panels" {
  var job = sheared_job(2050, 9)
  job.racks[0].feet[0].empty_kn = 18.001
  expect report_of(job).ends_with("""
    With the racks empty:
    panel 1-1, shear 10 kN/m at joint x = 2000, forklift away
    panel 2-1, shear 10 kN/m at joint x = 2000, forklift away

    FAIL: the floor is overloaded even with the racks empty.

    """)
}

test "of two joints that fail alike, the one at an x is named" {
  var job = sheared_job(1950, 9)
  job.joints.y_mm = [850]
  job.joints.transfer[0].y_mm = [850]
  expect cells(report_of(job), "ALLOWABLE", "A").join(" ")
    == "9 1 panel 1-1, shear 11 kN/m at joint x = 2000, forklift away"
}

test "a joint's share is rounded up, unless it's a whole percentage" {
  joint = Joint { axis: :y, at: 3000, percent: 15, capacity: 25 }
  expect joint_row(joint, 14) == ["y = 3000", "15%", "14.0", "25", "56%"]
  expect joint_row(joint, 14.000001) == ["y = 3000", "15%", "14.0", "25", "57%"]
}
