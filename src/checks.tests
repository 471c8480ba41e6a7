fn demand_of(limit: Limit, usage: F64) -> Demand { Demand { limit, usage, x: 0.0, y: 0.0 } }

fn check_using(bending: F64, punching: F64, lift: F64, pressure: F64) -> Check {
  settled = Settled {
    bending: demand_of(:bending(:top), bending),
    lift: demand_of(:lift(1.0), lift),
    pressure: demand_of(:pressure(1.0), pressure),
    ground_mpa: 0.001,
    lifted_share: 0.0,
  }

  Check {
    filling: :all_loaded,
    case: :away,
    movement: :settles(settled),
    punching: demand_of(:punching, punching),
    shear: none,
  }
}

test "a check passes up to the whole of each limit" {
  (bending, punching) = (each(0.5, 1.0, 1.001), each(0.6, 1.0, 1.002))
  (lift, pressure) = (each(0.4, 1.0, 1.004), each(0.3, 1.0, 1.003))
  check = check_using(bending, punching, lift, pressure)
  expect check.passes()
    == (bending != 1.001 and punching != 1.002 and lift != 1.004 and pressure != 1.003)
  expect check.governing().usage == [bending, punching, lift, pressure].max()
}

test "ties go to bending, punching, lift and pressure, and tipping outranks them all" {
  most = each(1.5, F64.infinity())
  tipped = demand_of(:tipping, F64.infinity())
  checks = [
    check_using(0.0, 0.0, 0.0, most),
    check_using(0.0, 0.0, most, most),
    check_using(0.0, most, most, most),
    check_using(most, most, most, most),
    Check { ..check_using(most, most, most, most), movement: :tips(tipped) },
  ]
  expect List.filled_by(
    5,
    i => worst_by(checks[..i + 1], check => check.governing()).governing().limit,
  ) == [:pressure(1.0), :lift(1.0), :punching, :bending(:top), :tipping]
}

test "a joint's shear competes by its share, and comes last in a tie" {
  usage = each(1.0, 1.5, 1.501)
  shear = demand_of(:shear(30, 0), usage)
  expect Check { ..check_using(0.0, 0.0, 0.0, 0.0), shear }.passes() == (usage == 1.0)
  expect Check { ..check_using(0.0, 0.0, 0.0, 1.5), shear }.governing().limit
    == if usage > 1.5 { shear.limit } else { :pressure(1.0) }
}

test "a check that only just fails is worse than one that just passes in an earlier filling" {
  failing = Check { ..check_using(1.0 + F64.epsilon(), 0.0, 0.0, 0.0), filling: :all_empty }
  expect worst_by([check_using(1.0, 0.0, 0.0, 0.0), failing], check => check.governing()) == failing
}

test "the last places of a usage choose between positions, and not between fillings" {
  first = check_using(0.500_000_001, 0.0, 0.0, 0.0)
  higher = Check { ..check_using(0.500_000_002, 0.0, 0.0, 0.0), case: :at(0) }
  expect worst_by([first, higher], check => check.governing()) == higher
  expect worst_by([Check { ..higher, filling: :all_empty }, first], check => check.governing())
    == first
}
