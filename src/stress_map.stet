// Draws the floor's stresses as text, with y upward. Each character shows the worst in its area, so
// that no peak is hidden however small the scale.
import ./bending { Field }
import ./geometry { mm_text }
import ./division { Division }

// One for each tenth of the strength, and then one for a stress above it.
const shades = " .:3456789#"

const legend = "Share of the design strength: blank to 10%, '.' to 20%, ':' to 30%, 3 to 40% ... 9 to 100%, # above."

// About how many characters the floor's longer side takes. A line counts as two, being twice as
// tall.
pub type MapSize = Int where 10 <= it <= 10_000

// `fields` has one for each panel, a row at a time from the origin.
pub fn draw(
  columns: Division,
  rows: Division,
  fields: [Field],
  strength: F64,
  size: MapSize,
) -> Text {
  scale = F64(max(columns.whole().length(), rows.whole().length())) / F64(size)
  widths = character_counts(columns, scale)
  heights = character_counts(rows, 2.0 * scale)
  border = "+{widths.map(width => "-".repeat(width)).join("+")}+"
  var text = "{border} y = {mm_text(rows.whole().high)}\n"
  for row, height in reverse heights {
    for line in reverse 0..height {
      for column, width in widths {
        text.add("|{draw_line(fields[row * widths.size + column], line, height, width, strength)}")
      }

      text.add("|\n")
    }

    text.add("{border} y = {mm_text(rows.edges[row])}\n")
  }

  "{text}{x_labels(columns, widths)}\n{legend}\n"
}

fn character_counts(division: Division, scale: F64) -> List<Int> {
  List.filled_by(
    division.count(),
    i => (F64(division.span(i).length()) / scale).round().to_int_clamped(low: 1),
  )
}

fn draw_line(field: Field, line: Int, height: Int, width: Int, strength: F64) -> Text {
  (first_row, last_row) = points_under(line, height, field.rows)
  var text = ""
  for character in 0..width {
    (first, last) = points_under(character, width, field.columns)
    var worst = 0.0
    for row in first_row..=last_row {
      for column in first..=last {
        worst = max(worst, field.stresses[row * field.columns + column])
      }
    }

    text.add(shade(worst / strength))
  }

  text
}

// The points nearest to the two ends of one of `count` characters.
fn points_under(character: Int, count: Int, points: Int) -> (Int, Int) {
  gaps = points - 1
  ((character * gaps + count / 2) / count, ((character + 1) * gaps + count / 2) / count)
}

fn shade(usage: F64) -> Str {
  tenth = ((10.0 * usage).ceil() - 1.0).to_int_clamped(0, shades.size - 1)
  shades[tenth..tenth + 1]
}

// Each edge's x starts below that edge, if the label before has left room.
fn x_labels(columns: Division, widths: [Int]) -> Text {
  var text = "x = 0", start = 0
  for column, width in widths {
    start += width + 1
    if text.size < start {
      text = text.pad_end(start) + mm_text(columns.edges[column + 1])
    }
  }

  text
}
