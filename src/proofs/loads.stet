// Why one filling can stand for another, and why the two panels of a seam agree on what crosses it,
// though each only knows the loads near it.
part of loads

pub proof fn have_same_feet(racked: RackedPanel, first: Filling, second: Filling) {
  require every rack in racked.panel.racks() { rack < racked.levels.size }
  require first.loads_like(second, racked.panel.racks(), racked.levels)
  claim identical(racked.feet(first), racked.feet(second))

  // Every foot belongs to one of the racks that the two fillings load alike.
  prove every foot in racked.panel.feet { racked.panel.racks().has(foot.rack) }
  prove every foot in racked.panel.passing_feet { racked.panel.racks().has(foot.rack) }
}

// The foot with the levels of its own rack, unless the filling empties that.
fn load_in(floor: Floor, foot: Foot, levels: [Int], filling: Filling) -> Load {
  foot_load(
    floor,
    foot,
    if filling.loads(foot.rack) and levels.get(foot.rack) is some(loaded) { loaded } else { 0 },
  )
}

// What all of these feet pass across the seam.
spec fn passed_by(
  floor: Floor,
  feet: [Foot],
  seam: Seam,
  levels: [Int],
  filling: Filling,
) -> [Pass] {
  feet
    .map(foot => load_in(floor, foot, levels, filling))
    .filter_map(load => seam.pass(load, floor.reach))
}

spec fn is_side_of(floor: Floor, panel: Panel, seam: Seam) -> Bool {
  floor.seams.has(seam)
    and seam.borders(panel.area)
    and any listed in floor.panels { identical(listed, panel) }
}

proof fn others_pass_nothing(
  floor: Floor,
  feet: [Foot],
  seams: [Seam],
  seam: Seam,
  levels: [Int],
  filling: Filling,
) {
  require seams.has(seam)
  claim identical(
    passed_by(floor, feet_passing(feet, seams, floor.reach), seam, levels, filling),
    passed_by(floor, feet, seam, levels, filling),
  )

  if feet.last() is some(last) {
    rest = feet[..feet.size - 1]
    others_pass_nothing(floor, rest, seams, seam, levels, filling)
    passed_by_both(floor, rest, [last], seam, levels, filling)
    passed_by_both(
      floor,
      feet_passing(rest, seams, floor.reach),
      feet_passing([last], seams, floor.reach),
      seam,
      levels,
      filling,
    )
    prove seam.takes(last.plate, floor.reach)
      or passed_by(floor, [last], seam, levels, filling).size == 0
  }
}

proof fn passed_by_both(
  floor: Floor,
  first: [Foot],
  second: [Foot],
  seam: Seam,
  levels: [Int],
  filling: Filling,
) {
  claim identical(
    passed_by(floor, first + second, seam, levels, filling),
    passed_by(floor, first, seam, levels, filling)
      + passed_by(floor, second, seam, levels, filling),
  )
}

// A panel counts what every foot on the floor passes across its seam.
proof fn counts_every_foot(
  floor: Floor,
  panel: Panel,
  seam: Seam,
  levels: [Int],
  filling: Filling,
) {
  require is_side_of(floor, panel, seam), levels.size == floor.job.racks.size
  claim if foot_passes(
    floor,
    seam,
    RackedPanel { floor, panel, levels }.feet(filling),
  ) returns passed {
    identical(passed, passed_by(floor, floor.layout.feet, seam, levels, filling))
  }

  others_pass_nothing(floor, floor.layout.feet, panel.seams, seam, levels, filling)
  if RackedPanel { floor, panel, levels }.feet(filling) returns feet {
    prove every i, foot in panel.passing_feet {
      identical(feet.passing[i], load_in(floor, foot, levels, filling))
    }

    prove identical(
      feet.passing,
      panel.passing_feet.map(foot => load_in(floor, foot, levels, filling)),
    )
    prove identical(
      feet.passing.filter_map(load => seam.pass(load, floor.reach)),
      passed_by(floor, panel.passing_feet, seam, levels, filling),
    )
  }
}

fn passes_in(
  floor: Floor,
  panel: Panel,
  seam: Seam,
  levels: [Int],
  filling: Filling,
  case: Case,
) -> List<Pass> {
  passes(floor, seam, RackedPanel { floor, panel, levels }.feet(filling), case)
}

// What one panel passes across a seam, the other receives, and that's all that any foot or wheel
// passes.
pub proof fn panels_agree(
  floor: Floor,
  before: Panel,
  after: Panel,
  seam: Seam,
  levels: [Int],
  filling: Filling,
  case: Case,
) {
  require is_side_of(floor, before, seam),
    is_side_of(floor, after, seam),
    levels.size == floor.job.racks.size
  claim if passes_in(floor, before, seam, levels, filling, case) returns given
      and passes_in(floor, after, seam, levels, filling, case) returns received {
    identical(given, received)
      and identical(
        given,
        passed_by(floor, floor.layout.feet, seam, levels, filling)
          + wheel_passes(floor, seam, case),
      )
  }

  // Each panel counts all of the floor's feet, so they count the same ones.
  counts_every_foot(floor, before, seam, levels, filling)
  counts_every_foot(floor, after, seam, levels, filling)
}

// At levels that the floor carries, no joint's shear exceeds its capacity. That's so at every
// position, and not just at those that the panel is checked at.
pub proof fn no_joint_is_overloaded(
  floor: Floor,
  panel: Panel,
  seam: Seam,
  levels: [Int],
  filling: Filling,
  case: Case,
) {
  require carries(floor, levels), is_side_of(floor, panel, seam), filling.is_checked(panel.racks())
  require case is not :at(number) or number < floor.positions.size
  claim if passes_in(floor, panel, seam, levels, filling, case) returns passed {
    bears(seam, passed)
  }

  checked = if panel.cases.has(case) { case } else { Case.away }
  prove panel_carries(RackedPanel { floor, panel, levels }, filling, checked)
  prove joints_hold(floor, panel, RackedPanel { floor, panel, levels }.feet(filling), checked)
  if RackedPanel { floor, panel, levels }.feet(filling) returns feet {
    holds_unchecked(floor, panel, seam, feet, case)
  }
}

// A position that isn't among a panel's cases passes nothing across its seams, so it's like none.
proof fn holds_unchecked(floor: Floor, panel: Panel, seam: Seam, feet: FootLoads, case: Case) {
  require is_side_of(floor, panel, seam)
  require case is not :at(number) or number < floor.positions.size
  claim if joints_hold(floor, panel, feet, if panel.cases.has(case) { case } else { Case.away })
      and passes(floor, seam, feet, case) returns passed {
    bears(seam, passed)
  }

  prove panel.seams.has(seam)
}
