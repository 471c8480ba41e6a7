test "racks on one panel share it evenly, and an odd level goes to the first" {
  expect highest([0, 0], [9, 9], [Set.of([0, 1])], (_, levels) => levels.sum() <= 7) == [4, 3]
  expect highest([0, 0], [2, 9], [Set.of([0, 1])], (_, levels) => levels.sum() <= 7) == [2, 5]
}

test "a rack is held to its weakest panel, and doesn't hold back the others" {
  racks: List<Set<Size>> = [Set.of([0]), Set.of([0, 1]), Set()]
  expect highest([0, 0], [9, 9], racks, (panel, levels) => {
    racks[panel].keys().sum(rack => levels[rack]) <= [2, 20, 0][panel]
  }) == [2, 9]
}

test "racks that relieve each other rise together" {
  expect highest([0, 0], [5, 5], [Set.of([0, 1])], (_, levels) => levels[0] == levels[1]) == [5, 5]
}

test "a rack is tried again once its neighbour has risen" {
  expect highest([0, 0], [5, 6], [Set.of([0, 1])], (_, levels) => 3 * levels[0] <= levels[1])
    == [2, 6]
}

test "racks share what their existing levels leave, and the lower one doesn't catch up first" {
  expect highest([0, 6], [6, 6], [Set.of([0, 1])], (_, levels) => levels.sum() <= 8) == [2, 6]
  expect highest([0, 3], [9, 9], [Set.of([0, 1])], (_, levels) => levels.sum() <= 8) == [3, 5]
  expect highest([3, 0], [9, 9], [Set.of([0, 1])], (_, levels) => levels.sum() <= 8) == [6, 2]
}

test "a rack keeps existing levels that it couldn't have risen to" {
  expect highest([3], [5], [Set.of([0])], (_, levels) => levels[0] != 1) == [5]
}

type Few = Size where it <= 6
type Weight = Int where -2 <= it <= 5
type RackNumber = Size where it < 3
data ToyPanel { feet: List<(RackNumber, Weight)>, strength: u8 }

fn ToyPanel.load(self, levels: [Int]) -> Int {
  @feet.sum(((rack, weight)) => weight * levels[rack])
}

test "the levels hold everywhere, none is lost, and none can be raised" (
  panels: List<ToyPanel>,
  asked: [Few; 3],
  loaded: [Few; 3],
) {
  wanted: List<Size> = [asked[0], asked[1], asked[2]]
  racks = panels.map(panel => Set.of(panel.feet.map(foot => Size(foot.0))))

  // The search is only ever started from levels that hold.
  today = List.filled_by(3, rack => min(Int(loaded[rack]), asked[rack]))
  starts_loaded = each(false, true) and panels.all(panel => panel.load(today) <= panel.strength)
  existing = if starts_loaded { today } else { List.filled(3, 0) }
  levels = highest(existing, wanted, racks, (number, tried) => {
    panels[number].load(tried) <= panels[number].strength
  })

  expect panels.all(panel => panel.load(levels) <= panel.strength)
  for rack in 0..3 {
    expect levels[rack] >= existing[rack]
    expect levels[rack] == wanted[rack]
      or panels.any(panel => panel.load(one_more(levels, rack)) > panel.strength)
  }
}
