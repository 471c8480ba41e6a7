import random

type Small = Int where 0 <= it <= 20

test "a solution satisfies the equations" (size: Small, reach: Small, seed: u64) {
  var rng = random.new(seed)
  var matrix = Matrix(size, reach), full = List.filled(size, List.filled(size, 0.0))
  for row in 0..size {
    for column in max(row - reach, 0)..=row {
      value = if row == column { 50.0 } else { 2.0 * rng.float() - 1.0 }
      matrix.set(row, column, value)
      full[row][column] = value
      full[column][row] = value
    }
  }

  right_side = List.filled_by(size, _ => rng.float())
  solution = matrix.factor().solve(right_side)
  for row in 0..size {
    expect math.dot(full[row], solution).is_near(right_side[row], 1e-12)
  }
}
