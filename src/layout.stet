// The slab's panels, and which one each foot stands on.
import ./geometry { Mm, Rect, Span, mm_text }
import ./job { Coordinate, Job, Refused }
import ./strips { Strips }

pub data PanelId { column: Size, row: Size }

// `rack` is a position in the job's list of racks.
pub data Foot { rack: Size, panel: PanelId, plate: Rect, empty_kn: F64, level_kn: F64 }

pub type Layout {
  pub readonly columns: Strips,
  pub readonly rows: Strips,
  pub readonly feet: List<Foot>,
}
  // Each foot is wholly on its own panel, and no part of it is on another.
  claim every foot in @feet {
    is_only_on(@columns, foot.panel.column, foot.plate.x)
      and is_only_on(@rows, foot.panel.row, foot.plate.y)
  }

spec fn is_only_on(strips: Strips, number: Int, span: Span) -> Bool {
  edges = strips.edges
  0 <= number < edges.size - 1
    and edges[number] <= span.low
    and span.high <= edges[number + 1]
    and every other in 0..edges.size - 1 {
      other == number or edges[other + 1] <= span.low or span.high <= edges[other]
    }
}

// The column and then the row, each counted from 1 at the origin.
pub fn PanelId.name(self) -> Text { "{@column + 1}-{@row + 1}" }

pub fn Layout.new(job: Job) -> Layout {
  // Every joint divides the slab, so no foot can be across one.
  claim if succeeds {
    every x in job.joints.x_mm { result.columns.edges.has(Mm(x)) }
      and every y in job.joints.y_mm { result.rows.edges.has(Mm(y)) }
  }

  columns = cut("x", job.slab.size_mm.0, job.joints.x_mm, job.slab.thickness_mm)
  rows = cut("y", job.slab.size_mm.1, job.joints.y_mm, job.slab.thickness_mm)
  var feet = List<Foot>()
  for number, rack in job.racks {
    for alike in rack.feet {
      for plate in alike.plates() {
        panel = find_panel(columns, rows, rack.name, plate)
        if feet.first_where(other => other.plate.overlaps(plate)) is some(other) {
          fail foot_refusal(
            rack.name,
            plate,
            "overlaps a foot of rack {job.racks[other.rack].name}",
          )
        }

        feet.push(Foot {
          rack: number,
          panel,
          plate,
          empty_kn: alike.empty_kn,
          level_kn: alike.level_kn,
        })
      }
    }
  }

  Layout { columns, rows, feet }
}

// A panel that's narrower than it is thick isn't a plate.
fn cut(axis: Str, length: Int, joints: [Coordinate], thickness: Int) -> Strips {
  Strips.cut(Mm(length), joints.map(joint => Mm(joint)), Mm(thickness)) else fail Refused {
    reason: "along {axis}, each joint must be on the slab, and each panel at least as long as it is thick",
  }
}

fn find_panel(columns: Strips, rows: Strips, rack: Str, plate: Rect) -> PanelId {
  column = columns.find(plate.x) else fail foot_refusal(rack, plate, misfit("x", columns, plate.x))
  row = rows.find(plate.y) else fail foot_refusal(rack, plate, misfit("y", rows, plate.y))
  PanelId { column, row }
}

fn misfit(axis: Str, strips: Strips, span: Span) -> Text {
  if strips.whole().holds(span) and strips.edge_inside(span) is some(joint) {
    "straddles the joint at {axis} = {mm_text(joint)}"
  } else {
    "isn't wholly on the slab"
  }
}

fn foot_refusal(rack: Str, plate: Rect, problem: Str) -> Refused {
  Refused { reason: "rack {rack}: the foot at {plate.middle_text()} {problem}" }
}

pub fn Layout.slab(self) -> Rect { Rect { x: @columns.whole(), y: @rows.whole() } }

pub fn Layout.area(self, panel: PanelId) -> Rect {
  Rect { x: @columns.strip(panel.column), y: @rows.strip(panel.row) }
}

// A row at a time, from the origin.
pub fn Layout.panels(self) -> List<PanelId> {
  width = @columns.count()
  List.filled_by(width * @rows.count(), i => PanelId { column: i % width, row: i / width })
}
