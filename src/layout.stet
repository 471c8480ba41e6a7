// The slab's panels, and which one each foot stands on.
import ./geometry { Axis, Mm, Rect, Span, mm_text }
import ./job { Coordinate, FootEntry, Job, Length, Refused, entries_in_order, rack_entries }
import ./division { Division, has_room }

pub data PanelId { column: Size, row: Size }

// `rack` is a position in the job's list of racks.
pub data Foot { rack: Size, panel: PanelId, plate: Rect, empty_kn: F64, level_kn: F64 }

pub type Layout {
  pub readonly columns: Division,
  pub readonly rows: Division,
  pub readonly feet: List<Foot>,
}
  // Each foot is wholly on its own panel, and no part of it is on another.
  claim every foot in @feet {
    is_only_on(@columns, foot.panel.column, foot.plate.x)
      and is_only_on(@rows, foot.panel.row, foot.plate.y)
  }
  // No two feet overlap.
  claim every j in 0..@feet.size {
    every i in 0..j { not @feet[i].plate.overlaps(@feet[j].plate) }
  }

spec fn is_only_on(division: Division, number: Int, span: Span) -> Bool {
  edges = division.edges
  0 <= number < edges.size - 1
    and edges[number] <= span.low
    and span.high <= edges[number + 1]
    and every other in 0..edges.size - 1 {
      other == number or edges[other + 1] <= span.low or span.high <= edges[other]
    }
}

pub spec fn entries(feet: [Foot]) -> [FootEntry] {
  feet.map(foot => FootEntry {
    rack: foot.rack,
    edges: foot.plate.edges(),
    empty_kn: foot.empty_kn,
    level_kn: foot.level_kn,
  })
}

pub spec fn is_cut(division: Division, length: Length, joints: [Coordinate]) -> Bool {
  edges = division.edges
  edges[0] == 0
    and edges[edges.size - 1] == Mm(length)
    and edges.size == joints.size + 2
    and every i in 1..edges.size - 1 {
      any joint in joints { edges[i] == Mm(joint) }
    }
}

spec fn feet_are_clear(job: Job) -> Bool {
  every foot in job.foot_entries() {
    is_clear(foot.edges.west, foot.edges.east, job.slab.size_mm.0, job.joints.x_mm)
      and is_clear(foot.edges.south, foot.edges.north, job.slab.size_mm.1, job.joints.y_mm)
  }
}

spec fn are_apart(feet: [FootEntry]) -> Bool {
  every j in 0..feet.size {
    every i in 0..j { not feet[i].edges.overlap(feet[j].edges) }
  }
}

// Whether all from `low` to `high`, in tenths of a millimetre, is on the slab and across no joint.
spec fn is_clear(low: Int, high: Int, length: Int, joints: [Coordinate]) -> Bool {
  0 <= low and high <= 10 * length and every joint in joints { not (low < 10 * joint < high) }
}

spec fn joints_fit(job: Job) -> Bool {
  thickness = Mm(job.slab.thickness_mm)
  has_room(Mm(job.slab.size_mm.0), job.joints.x_mm.map(joint => Mm(joint)), thickness)
    and has_room(Mm(job.slab.size_mm.1), job.joints.y_mm.map(joint => Mm(joint)), thickness)
}

// The column and then the row, each counted from 1 at the origin.
pub fn PanelId.name(self) -> Text { "{@column + 1}-{@row + 1}" }

pub fn Layout.new(job: Job) -> Layout {
  // Every joint divides the slab, so no foot can be across one.
  claim if succeeds {
    every x in job.joints.x_mm { result.columns.edges.has(Mm(x)) }
      and every y in job.joints.y_mm { result.rows.edges.has(Mm(y)) }
  }

  // The slab has the size that was given, and no other joints.
  claim if succeeds {
    is_cut(result.columns, job.slab.size_mm.0, job.joints.x_mm)
      and is_cut(result.rows, job.slab.size_mm.1, job.joints.y_mm)
  }

  // Each of the job's feet is placed once, with its own rack, plate and loads. There are no others.
  claim if succeeds { identical(entries(result.feet), job.foot_entries()) }

  claim if succeeds {
    every foot in result.feet { foot.rack < job.racks.size }
  }

  // A job is refused if a foot straddles a joint, hangs off the slab or overlaps another. The only
  // other reason is a panel that's too narrow.
  spec feet_fit = feet_are_clear(job) and are_apart(job.foot_entries())
  claim if succeeds { feet_fit }
  claim if feet_fit and joints_fit(job) { succeeds }

  columns = cut(:x, job.slab.size_mm.0, job.joints.x_mm, job.slab.thickness_mm)
  rows = cut(:y, job.slab.size_mm.1, job.joints.y_mm, job.slab.thickness_mm)
  var feet = List<Foot>()
  for number, rack in job.racks {
    invariant identical(entries(feet), job.entries_before(number))

    spec before_rack = entries(feet)
    for group, alike in rack.feet {
      invariant identical(entries(feet), before_rack + rack_entries(number, rack.feet[..group]))

      spec before_group = entries(feet)
      proof entries_in_order(job, number, group)
      plates = alike.plates()
      for done, plate in plates {
        invariant identical(entries(feet), before_group + alike.entries(number)[..done])

        prove feet.size < job.foot_entries().size
          and job.foot_entries()[feet.size].edges == plate.edges()
        prove every i, foot in feet { job.foot_entries()[i].edges == foot.plate.edges() }
        panel = find_panel(columns, rows, rack.name, plate)
        if feet.first_where(other => other.plate.overlaps(plate)) is some(other) {
          fail foot_refusal(
            rack.name,
            plate,
            "overlaps a foot of rack {job.racks[other.rack].name}",
          )
        }

        feet.push(Foot {
          rack: number,
          panel,
          plate,
          empty_kn: alike.empty_kn,
          level_kn: alike.level_kn,
        })
      }
    }
  }

  prove every i, foot in feet { job.foot_entries()[i].edges == foot.plate.edges() }
  prove every foot in feet {
    is_clear(foot.plate.x.low.units, foot.plate.x.high.units, job.slab.size_mm.0, job.joints.x_mm)
  }

  prove every foot in feet {
    is_clear(foot.plate.y.low.units, foot.plate.y.high.units, job.slab.size_mm.1, job.joints.y_mm)
  }

  prove feet_are_clear(job)
  proof entries_are_apart(feet)
  Layout { columns, rows, feet }
}

proof fn entries_are_apart(feet: [Foot]) {
  require every j in 0..feet.size {
    every i in 0..j { not feet[i].plate.overlaps(feet[j].plate) }
  }

  claim are_apart(entries(feet))
}

// A panel that's narrower than it is thick isn't a plate.
fn cut(axis: Axis, length: Int, joints: [Coordinate], thickness: Int) -> Division {
  Division.cut(Mm(length), joints.map(joint => Mm(joint)), Mm(thickness)) else fail Refused {
    reason: "along {axis.name}, each joint must be on the slab, and each panel at least as long as it is thick",
  }
}

fn find_panel(columns: Division, rows: Division, rack: Str, plate: Rect) -> PanelId {
  column = columns.find(plate.x) else fail foot_refusal(rack, plate, misfit(:x, columns, plate.x))
  row = rows.find(plate.y) else fail foot_refusal(rack, plate, misfit(:y, rows, plate.y))
  PanelId { column, row }
}

fn misfit(axis: Axis, division: Division, span: Span) -> Text {
  if division.whole().holds(span) and division.edge_inside(span) is some(joint) {
    "straddles the joint at {axis.name} = {mm_text(joint)}"
  } else {
    "isn't wholly on the slab"
  }
}

fn foot_refusal(rack: Str, plate: Rect, problem: Str) -> Refused {
  Refused { reason: "rack {rack}: the foot at {plate.middle_text()} {problem}" }
}

pub fn Layout.slab(self) -> Rect { Rect { x: @columns.whole(), y: @rows.whole() } }

pub fn Layout.area(self, panel: PanelId) -> Rect {
  Rect { x: @columns.span(panel.column), y: @rows.span(panel.row) }
}

// A row at a time, from the origin.
pub fn Layout.panels(self) -> List<PanelId> {
  // Every panel is listed once, in the place where the stress map looks for it.
  claim result.size == @columns.count() * @rows.count()
  claim every i, panel in result {
    panel.column < @columns.count() and panel.row < @rows.count() and @place_of(panel) == i
  }

  claim every panel: PanelId {
    if panel.column < @columns.count() and panel.row < @rows.count() {
      result.get(@place_of(panel)) == panel
    }
  }

  width = @columns.count()
  List.filled_by(width * @rows.count(), i => PanelId { column: i % width, row: i / width })
}

pub spec fn Layout.place_of(self, panel: PanelId) -> Int {
  panel.row * @columns.count() + panel.column
}
