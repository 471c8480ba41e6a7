import ./bending { Model }
import ./job { Aisle, Job }
import ./mesh { Interval, Patch }
import ./samples { small_job, square_patch }

test "a check is the panel under its factored feet and wheels" {
  floor = Floor(small_job())
  position = floor.positions.find_where(each => each.heading == :east and each.x == 2060)
    else panic("it stops beside the joint")
  check = Survey(floor, floor.panels[1], [1, 2], [:at(position)]).checks[0]

  // The panel begins at x = 2000, and the rear wheel is on the other one.
  model = Model(2000.0, 2500.0, floor.properties)
  wheel = Patch { x: Interval.around(60.0, 120.0), y: Interval.around(1500.0, 200.0), force: 32e3 }
  short = Patch {
    x: Interval.around(1400.0, 100.0),
    y: Interval.around(900.0, 120.0),
    force: 25.2e3,
  }

  var loading = model.unloaded()
  for patch in [square_patch(600.0, 400.0, 150.0, 25.2e3), short, wheel] {
    model.place(edit loading, patch)
  }

  peak = model.solve(loading)?.peak else panic("it doesn't tip")
  expect (check.bending.usage * floor.strengths.flexural).is_near(peak.stress, 1e-9)
  expect check.bending.x == 2000.0 + peak.x and check.bending.y == peak.y
}

test "the envelope is the worst of the cases, over several batches" {
  job = small_job()
  floor = Floor(Job { ..job, aisles: job.aisles.map(aisle => Aisle { ..aisle, step_mm: 80 }) })
  panel = floor.panels[1]
  whole = Survey(floor, panel, [2, 1], panel.cases)
  singles = panel.cases.map(case => Survey(floor, panel, [2, 1], [case]))
  expect panel.cases.size > batch_size + 1
  expect whole.checks == singles.flat_map(single => single.checks)
  for i, stress in whole.envelope.field.stresses {
    expect singles.map(single => single.envelope.field.stresses[i]).max_by(each => each) == stress
  }

  for i, punching in whole.envelope.punchings {
    expect singles.all(single => single.envelope.punchings[i].usage() <= punching.usage())
  }
}

test "a wheel beside a foot adds to its punching" {
  floor = Floor(small_job())
  panel = floor.panels[1]
  expect Survey(floor, panel, [0, 0], [:away]).envelope.punchings[1].force == 1200.0

  // The wheels bridge the gap between the two feet, so all four share a perimeter.
  worst = Survey(floor, panel, [0, 0], panel.cases).envelope.punchings[1]
  expect worst.loads == 4 and worst.force == 2.0 * 1200.0 + 1.6 * 25_000.0
}

fn check_using(bending: F64, punching: F64, lift: F64, pressure: F64) -> Check {
  Check {
    filling: :all_loaded,
    case: :away,
    bending: Demand { limit: :bending(:top), usage: bending, x: 0.0, y: 0.0 },
    punching: Demand { limit: :punching, usage: punching, x: 0.0, y: 0.0 },
    lift: Demand { limit: :lift(1.0), usage: lift, x: 0.0, y: 0.0 },
    pressure: Demand { limit: :pressure(1.0), usage: pressure, x: 0.0, y: 0.0 },
  }
}

test "a check passes up to the whole of each limit" {
  (bending, punching) = (each(0.5, 1.0, 1.001), each(0.6, 1.0, 1.002))
  (lift, pressure) = (each(0.4, 1.0, 1.004), each(0.3, 1.0, 1.003))
  check = check_using(bending, punching, lift, pressure)
  expect check.passes()
    == (bending != 1.001 and punching != 1.002 and lift != 1.004 and pressure != 1.003)
  expect check.governing().usage == [bending, punching, lift, pressure].max()
}

test "ties go to bending, punching, lift and pressure, and tipping outranks them all" {
  most = each(1.5, F64.infinity())
  tipped = Demand { limit: :tipping, usage: F64.infinity(), x: 0.0, y: 0.0 }
  checks = [
    check_using(0.0, 0.0, 0.0, most),
    check_using(0.0, 0.0, most, most),
    check_using(0.0, most, most, most),
    check_using(most, most, most, most),
    Check { ..check_using(most, most, most, most), bending: tipped },
  ]
  expect List.filled_by(
    5,
    i => worst_by(checks[..i + 1], check => check.governing()).governing().limit,
  ) == [:pressure(1.0), :lift(1.0), :punching, :bending(:top), :tipping]
}

test "a joint's shear competes by its share, and comes last in a tie" {
  usage = each(1.0, 1.5, 1.501)
  shear = Demand { limit: :shear(30, 0), usage, x: 0.0, y: 0.0 }
  expect Check { ..check_using(0.0, 0.0, 0.0, 0.0), shear }.passes() == (usage == 1.0)
  expect Check { ..check_using(0.0, 0.0, 0.0, 1.5), shear }.governing().limit
    == if usage > 1.5 { shear.limit } else { :pressure(1.0) }
}

test "a check that only just fails is worse than one that just passes in an earlier filling" {
  failing = Check { ..check_using(1.0 + F64.epsilon(), 0.0, 0.0, 0.0), filling: :all_empty }
  expect worst_by([check_using(1.0, 0.0, 0.0, 0.0), failing], check => check.governing()) == failing
}
