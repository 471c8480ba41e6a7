// Compares what's printed for random floors with what the plain version finds.
import ./floor { Floor }
import ./job { Job, Rack, Transfer }
import ./plain { Trial, all_pass, is_at_x, percent, try_everything }
import ./random_jobs { crowded_job, random_job, with_existing, with_transfer }
import ./report_reader { cells, named_filling, report_of }

test "the printed levels, stresses and punching checks are the plain version's" (seed: u64) {
  set_time_limit(120s)
  expect_plain_report(random_job(seed))
}

test "the report is the plain version's with three or four racks on a panel too" (seed: u64) {
  set_time_limit(120s)
  expect_plain_report(crowded_job(seed))
}

test "the report is the plain version's when joints pass load" (seed: u64) {
  set_time_limit(120s)
  expect_plain_report(with_transfer(random_job(seed), seed))
}

test "racks that pass load to a panel count in its fillings as in the plain version's" (seed: u64) {
  set_time_limit(120s)
  expect_plain_report(with_transfer(crowded_job(seed), seed))
}

test "the report is the plain version's when racks have existing levels" (
  seed: u64,
  is_crowded: Bool,
) {
  set_time_limit(120s)
  job = if is_crowded { crowded_job(seed) } else { with_transfer(random_job(seed), seed) }
  expect_plain_report(with_existing(job, seed))
}

fn expect_plain_report(job: Job) {
  (floor, report) = (Floor(job), report_of(job))
  has_levels = not report.contains("\nFAIL: ")
  empty = job.racks.map(_ => 0)
  existing = job.racks.map(rack => Int(rack.existing_levels))
  levels = if has_levels {
    expect existing == empty or all_pass(floor, try_everything(floor, existing))
    job.racks.map(rack => printed_levels(job, report, rack))
  } else if report.ends_with("even with the racks empty.\n") {
    empty
  } else {
    expect all_pass(floor, try_everything(floor, empty))
    existing
  }

  trials = try_everything(floor, levels)
  expect all_pass(floor, trials) == has_levels
  expect report.lines().any(line => line.starts_with("|") and line.has('#'))
    == trials.any(trial => trial.stress > floor.strengths.flexural)
  for number, rack in job.racks {
    if not has_levels or levels[number] == rack.levels { continue }
    var raised = copy levels
    raised[number] += 1
    overloaded = try_everything(floor, raised)
    expect not all_pass(floor, overloaded)
    expect_worst_use(floor, cells(report, "ALLOWABLE", rack.name), overloaded)
  }

  for panel, on_panel in trials.group_by(trial => trial.panel) {
    expect_worst_stress(job, cells(report, "PANELS", panel), on_panel)
  }

  expect report.contains("\nJOINTS ") == not job.joints.transfer.is_empty()
  for number, joint in job.joints.transfer {
    expect_greatest_shear(report, joint, trials.map(trial => trial.shears[number].shear))
  }

  for number, aisle in job.aisles {
    in_aisle = trials.filter(trial => trial.aisle == number)
    expect_worst_stress(job, cells(report, "WORST", aisle.name)[5..], in_aisle)
  }

  for foot, checks in trials.flat_map(trial => trial.punchings).group_by(((label, _)) => label) {
    worst =
      checks.map(((_, check)) => check.force / check.capacity).max() else panic("it's checked")
    expect cells(report, "PUNCHING", foot)[4..]
      == [percent(worst), if worst > 1.0 { "FAILS" } else { "ok" }]
  }
}

// Reads a rack's allowable levels, and checks the cells before them.
fn printed_levels(job: Job, report: Str, rack: Rack) -> Int {
  var row = cells(report, "ALLOWABLE", rack.name)
  if job.racks.any(other => other.existing_levels > 0) {
    expect row.remove(0) == "{rack.existing_levels}"
  }

  expect row[0] == "{rack.levels}"
  allowable = row[1].to_int() else panic("levels are whole numbers")
  expect rack.existing_levels <= allowable <= rack.levels
  allowable
}

fn expect_worst_stress(job: Job, row: [Text], trials: [Trial]) {
  worst = trials.max_by(trial => trial.stress) else panic("there's a trial")
  expect row[0] == if worst.stress == F64.infinity() { "-" } else { worst.stress.to_fixed(2) }
  expect named_filling(job, row) == worst.filling
}

fn expect_greatest_shear(report: Str, joint: Transfer, shears: [F64]) {
  name = if is_at_x(joint) { "x = {joint.x_mm[0]}" } else { "y = {joint.y_mm[0]}" }
  shear = shears.max() else panic("there's a trial")
  used = joint.capacity_kn_per_m.map(capacity => "{capacity} {percent(shear / F64(capacity))}")
  expect cells(report, "JOINTS", name).join(" ")
    == "{joint.percent}% {shear.to_fixed(1)} {used else "- -"}"
}

fn expect_worst_use(floor: Floor, row: [Text], trials: [Trial]) {
  worst = trials.max_by(trial => trial.worst_use(floor).share) else panic("there's a trial")
  used = worst.worst_use(floor)
  expect row.has(if used.share == F64.infinity() { "tipping," } else { used.printed })
  expect named_filling(floor.job, row) == worst.filling
}
