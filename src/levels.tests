test "racks on one panel share it evenly, and an odd level goes to the first" {
  expect highest([9, 9], [[0, 1]], (_, levels) => levels.sum() <= 7) == [4, 3]
  expect highest([2, 9], [[0, 1]], (_, levels) => levels.sum() <= 7) == [2, 5]
}

test "a rack is held to its weakest panel, and doesn't hold back the others" {
  expect highest([9, 9], [[0], [0, 1], []], (panel, levels) => levels.sum() <= [2, 20, 0][panel])
    == [2, 9]
}

test "racks that relieve each other rise together" {
  expect highest([5, 5], [[0, 1]], (_, levels) => levels[0] == levels[1]) == [5, 5]
}

test "a rack is tried again once its neighbour has risen" {
  expect highest([5, 6], [[0, 1]], (_, levels) => 3 * levels[0] <= levels[1]) == [2, 6]
}

type Few = Size where it <= 6
type Weight = Int where -2 <= it <= 5
type RackNumber = Size where it < 3
data ToyPanel { feet: List<(RackNumber, Weight)>, strength: u8 }

fn ToyPanel.load(self, levels: [Int]) -> Int {
  @feet.sum(((rack, weight)) => weight * levels[rack])
}

test "the levels hold everywhere, and none can be raised" (
  panels: List<ToyPanel>,
  asked: [Few; 3],
) {
  wanted: List<Size> = [asked[0], asked[1], asked[2]]
  feet = panels.map(panel => panel.feet.map(foot => Size(foot.0)))
  levels = highest(wanted, feet, (number, loads) => {
    panel = panels[number]
    List.filled_by(loads.size, i => panel.feet[i].1 * loads[i]).sum() <= panel.strength
  })

  expect panels.all(panel => panel.load(levels) <= panel.strength)
  for rack in 0..3 {
    expect levels[rack] == wanted[rack]
      or panels.any(panel => panel.load(one_more(levels, rack)) > panel.strength)
  }
}
