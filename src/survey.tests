import ./bending { Model }
import ./floor { Floor }
import ./job { Aisle, Job }
import ./mesh { Interval, Patch }
import ./samples { small_job, square_patch }

test "a check is the panel under its factored feet and wheels" {
  floor = Floor(small_job())
  position = floor.positions.find_where(each => each.heading == :east and each.x == 2060)
    else panic("it stops beside the joint")
  check =
    Survey(RackedPanel { floor, panel: floor.panels[1], levels: [1, 2] }, [:at(position)]).checks[0]

  // The panel begins at x = 2000, and the rear wheel is on the other one.
  model = Model(2000.0, 2500.0, floor.properties)
  wheel = Patch { x: Interval.around(60.0, 120.0), y: Interval.around(1500.0, 200.0), force: 32e3 }
  short = Patch {
    x: Interval.around(1400.0, 100.0),
    y: Interval.around(900.0, 120.0),
    force: 25.2e3,
  }

  var loading = model.unloaded()
  for patch in [square_patch(600.0, 400.0, 150.0, 25.2e3), short, wheel] {
    model.place(edit loading, patch)
  }

  peak = model.solve(loading)?.peak else panic("it doesn't tip")
  bending = check.settled()?.bending else panic("it doesn't tip")
  expect (bending.usage * floor.strengths.flexural).is_near(peak.stress, 1e-9)
  expect bending.x == 2000.0 + peak.x and bending.y == peak.y
}

test "the envelope is the worst of the cases, over several batches" {
  job = small_job()
  floor = Floor(Job { ..job, aisles: job.aisles.map(aisle => Aisle { ..aisle, step_mm: 80 }) })
  panel = floor.panels[1]
  racked = RackedPanel { floor, panel, levels: [2, 1] }
  whole = Survey(racked, panel.cases)
  singles = panel.cases.map(case => Survey(racked, [case]))
  expect panel.cases.size > batch_size + 1
  expect whole.checks == singles.flat_map(single => single.checks)
  for i, stress in whole.envelope.field.stresses {
    expect singles.map(single => single.envelope.field.stresses[i]).max_by(each => each) == stress
  }

  for i, punching in whole.envelope.punchings {
    expect singles.all(single => single.envelope.punchings[i].usage() <= punching.usage())
  }
}

test "a wheel beside a foot adds to its punching" {
  floor = Floor(small_job())
  panel = floor.panels[1]
  empty = RackedPanel { floor, panel, levels: [0, 0] }
  expect Survey(empty, [:away]).envelope.punchings[1].force == 1200.0

  // The wheels bridge the gap between the two feet, so all four share a perimeter.
  worst = Survey(empty, panel.cases).envelope.punchings[1]
  expect worst.loads == 4 and worst.force == 2.0 * 1200.0 + 1.6 * 25_000.0
}
