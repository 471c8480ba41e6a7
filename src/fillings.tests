// The racks that aren't on the panel have levels too, which mustn't matter.
fn fillings_of(racks: [Size], its_levels: [Int]) -> List<Filling> {
  var levels = List.filled(256, 9)
  for i, rack in racks { levels[rack] = its_levels[i] }
  distinct_fillings(Set.of(racks), levels)
}

// What the filling leaves of these racks' levels.
fn Filling.leaves(self, racks: [Size], its_levels: [Int]) -> List<Int> {
  List.filled_by(racks.size, i => if @loads(racks[i]) { its_levels[i] } else { 0 })
}

test "a filling that repeats an earlier one is left out" {
  expect fillings_of([], []) == [:all_loaded]
  expect fillings_of([4, 4], [3, 3]) == [:all_loaded, :all_empty]
  expect fillings_of([1, 4], [3, 3]) == [:all_loaded, :all_empty, :one_empty(1), :one_empty(4)]
  expect fillings_of([1, 4], [0, 3]) == [:all_loaded, :all_empty]
  expect fillings_of([0, 1, 4], [0, 0, 0]) == [:all_loaded]
}

test "three racks have all eight fillings, in the order in which they win a tie" {
  all = fillings_of([5, 0, 2, 0], [1, 2, 3, 2])
  expect all.map(filling => filling.leaves([0, 2, 5], [2, 3, 1]))
    == [[2, 3, 1], [0, 0, 0], [0, 3, 1], [2, 0, 1], [2, 3, 0], [2, 0, 0], [0, 3, 0], [0, 0, 1]]
  expect all.reversed().sorted_by(filling => filling.precedence()) == all
}

test "four racks also have each pair loaded alone, after the others and in the racks' order" {
  all = fillings_of([7, 0, 5, 2, 0], [1, 1, 1, 1, 1])
  expect all[10..] == [(0, 2), (0, 5), (0, 7), (2, 5), (2, 7), (5, 7)].map(
    ((first, second)) => Filling.only_pair(first, second)
  )
  expect all.reversed().sorted_by(filling => filling.precedence()) == all
}

test "five racks have no pairs, even if one of them has no levels" {
  all = fillings_of([0, 1, 2, 3, 4], [1, 1, 1, 1, each(0, 1)])
  expect not all.any(filling => filling is :only_pair(_, _))
}

type FewRacks = List<u8> where it.size <= 4

test "up to four racks are tried whichever of them are loaded" (drawn: FewRacks, levels: [u8; 4]) {
  racks = Set.of(drawn).keys().map(rack => Size(rack))
  its_levels = List.filled_by(racks.size, i => Int(levels[i]))
  tried = fillings_of(racks, its_levels).map(filling => filling.leaves(racks, its_levels))
  for choice in 0..1 << racks.size {
    expect tried.has(List.filled_by(racks.size, i => its_levels[i] * ((choice >> i) % 2)))
  }
}
