test "a filling that repeats an earlier one is left out" {
  expect distinct_fillings([], []) == [:all_loaded]
  expect distinct_fillings([4, 4], [3, 3]) == [:all_loaded, :all_empty]
  expect distinct_fillings([1, 4], [3, 3])
    == [:all_loaded, :all_empty, :one_empty(1), :one_empty(4)]
  expect distinct_fillings([1, 4], [0, 3]) == [:all_loaded, :all_empty]
  expect distinct_fillings([0, 1, 4], [0, 0, 0]) == [:all_loaded]
}

test "three racks have all eight fillings, in the order in which they win a tie" {
  all = distinct_fillings([5, 0, 2, 0], [1, 2, 3, 2])
  expect all.map(filling => filling.apply([0, 2, 5], [2, 3, 1]))
    == [[2, 3, 1], [0, 0, 0], [0, 3, 1], [2, 0, 1], [2, 3, 0], [2, 0, 0], [0, 3, 0], [0, 0, 1]]
  expect all.reversed().sorted_by(filling => filling.precedence()) == all
}
