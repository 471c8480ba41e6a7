import ./geometry { Mm }

fn strips_of(length: Mm, joints: [Mm]) -> Division {
  Division.cut(length, joints, 1) else panic("the joints are on the slab")
}

fn even(stress: F64) -> Field {
  Field { columns: 2, rows: 2, stresses: List.filled(4, stress) }
}

test "only a stress above the strength is drawn as a failure" {
  expect [0.0, 0.1, 0.11, 0.25, 0.55, 1.0, 1.001, 80.0].map(usage => shade(usage)).join("")
    == "  .:59##"
}

test "panels are drawn in their places, with y upward" {
  fields = [even(0.7), even(0.9), even(1.1), even(2.5)]
  lines = draw(strips_of(800, [600]), strips_of(9000, [8800]), fields, 2.0, 90)
    .lines()
    .map(line => Text(line))
  expect lines[..4].join("\n") == """
    +------+--+ y = 9000
    |555555|##|
    +------+--+ y = 8800
    |333333|44|
    """
  expect lines[lines.size - 2] == "x = 0  600"
}

type Points = Int where 2 <= it <= 200

test "a peak at a single point always shows, in the right quarter" (
  columns: Points,
  rows: Points,
  x: u8,
  y: u8,
) {
  (column, row) = (Int(x) % columns, Int(y) % rows)
  var field = Field { columns, rows, stresses: List.filled(columns * rows, 0.0) }
  field.stresses[row * columns + column] = 3.0
  text = draw(strips_of(9000, []), strips_of(4000, []), [field], 2.0, 90)
  lines = text.lines()[1..21]
  line = lines.find_where(each => each.has('#')) else panic("the peak is hidden")
  expect line < 10 or 2 * row < rows
  expect lines[line][..46].has('#') or 2 * column >= columns - 1
}
