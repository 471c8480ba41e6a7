// Exact positions on the floor, so that rounding never decides which side of a joint a load is on.

// A job gives whole millimetres, but a plate of odd width has its edges on half ones.
pub type Mm = Decimal(1)

pub type Axis = x | y

pub data Span { low: Mm, high: Mm } where low < high

pub data Rect { x: Span, y: Span }

// A downward force in newtons, spread evenly over an area.
pub data Load { area: Rect, force: F64 }

// A rectangle as claims describe it, in tenths of a millimetre.
pub spec data Edges { west: Int, east: Int, south: Int, north: Int }

pub spec fn Edges.overlap(self, other: Edges) -> Bool {
  max(@west, other.west) < min(@east, other.east)
    and max(@south, other.south) < min(@north, other.north)
}

pub spec fn Edges.surround(self, other: Edges) -> Bool {
  @west <= other.west and other.east <= @east and @south <= other.south and other.north <= @north
}

pub spec fn Edges.common(self, other: Edges) -> Edges {
  Edges {
    west: max(@west, other.west),
    east: min(@east, other.east),
    south: max(@south, other.south),
    north: min(@north, other.north),
  }
}

pub spec fn Edges.area(self) -> Int { max(@east - @west, 0) * max(@north - @south, 0) }

pub spec fn Rect.edges(self) -> Edges {
  Edges { west: @x.low.units, east: @x.high.units, south: @y.low.units, north: @y.high.units }
}

pub fn Axis.other(self) -> Axis {
  if self is :x { :y } else { :x }
}

pub fn Span.around(middle: Int, length: Int) -> Span {
  half = Mm.units(5 * length)
  Span { low: Mm(middle) - half, high: Mm(middle) + half }
}

pub fn Span.length(self) -> Mm { @high - @low }

pub fn Span.middle(self) -> Mm { (@low + @high).div(2, :half_even) }

pub fn Span.moved(self, by: Mm) -> Span { Span { low: @low + by, high: @high + by } }

pub fn Span.holds(self, other: Span) -> Bool { @low <= other.low and other.high <= @high }

// Spans that only touch don't overlap.
pub fn Span.overlaps(self, other: Span) -> Bool { @low < other.high and other.low < @high }

fn Span.common(self, other: Span) -> Span {
  require @overlaps(other)

  Span { low: max(@low, other.low), high: min(@high, other.high) }
}

fn Span.hull(self, other: Span) -> Span {
  Span { low: min(@low, other.low), high: max(@high, other.high) }
}

fn Span.gap(self, other: Span) -> F64 { F64(max(max(other.low - @high, @low - other.high), 0)) }

pub fn Rect.span(self, axis: Axis) -> Span {
  if axis is :x { @x } else { @y }
}

pub fn Rect.moved(self, x: Mm, y: Mm) -> Rect { Rect { x: @x.moved(x), y: @y.moved(y) } }

pub fn Rect.holds(self, other: Rect) -> Bool {
  claim result == @edges().surround(other.edges())

  @x.holds(other.x) and @y.holds(other.y)
}

pub fn Rect.overlaps(self, other: Rect) -> Bool {
  claim result == @edges().overlap(other.edges())

  @x.overlaps(other.x) and @y.overlaps(other.y)
}

// The smallest rectangle that holds both.
pub fn Rect.hull(self, other: Rect) -> Rect { Rect { x: @x.hull(other.x), y: @y.hull(other.y) } }

// The clear distance between them, in millimetres.
pub fn Rect.distance(self, other: Rect) -> F64 {
  (@x.gap(other.x).powi(2) + @y.gap(other.y).powi(2)).sqrt()
}

pub fn Rect.middle_text(self) -> Text { point_text(@x.middle(), @y.middle()) }

// The part of the load that's on a panel.
pub fn Load.part_on(self, panel: Rect) -> Load? {
  spec common = @area.edges().common(panel.edges())
  claim (result is none) == (common.area() == 0)
  claim if result is some(part) { part.area.edges() == common }

  // It presses as hard as the whole load does, but for rounding. The limit is a job's 1000 kN.
  claim if result is some(part) and 0.0 <= @force <= 1e6 {
    (part.force - @force * F64(part.area.size()) / F64(@area.size())).abs()
      <= 1e-12 * part.force + 1e-9
  }

  if not @area.overlaps(panel) { return none }
  area = Rect { x: @area.x.common(panel.x), y: @area.y.common(panel.y) }
  Load { area, force: @force * (F64(area.size()) / F64(@area.size())) }
}

// In squares of a tenth of a millimetre.
fn Rect.size(self) -> Int {
  claim result == @edges().area() and result >= 1

  @x.length().units * @y.length().units
}

pub fn mm_text(length: Mm) -> Text { length.text().without_trailing_zeros() }

pub fn point_text(x: Mm, y: Mm) -> Text { "({mm_text(x)}, {mm_text(y)})" }

expect Span.around(100, 51) == Span { low: 74.5, high: 125.5 }
expect point_text(1200, 74.5) == "(1200, 74.5)"
