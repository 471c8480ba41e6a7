// How the joints on one axis divide the slab into spans, which are its columns or its rows of
// panels.
import ./geometry { Mm, Span }

// The edges are the slab's near side, then each joint, and then its far side.
pub type Division { pub readonly edges: List<Mm> }
  claim @edges.size >= 2
  claim every j in 0..@edges.size {
    every i in 0..j { @edges[i] < @edges[j] }
  }

// Whether the joints are at least `narrowest` from each other, and from both sides of the slab.
pub spec fn has_room(length: Mm, joints: [Mm], narrowest: Mm) -> Bool {
  narrowest <= length
    and every joint in joints {
      narrowest <= joint and joint.units + narrowest.units <= length.units
    }
    and every j in 0..joints.size {
      every i in 0..j { (joints[i].units - joints[j].units).abs() >= narrowest.units }
    }
}

// Returns none if a joint is off the slab, or a span would be narrower than `narrowest`.
pub fn Division.cut(length: Mm, joints: [Mm], narrowest: Mm) -> Division? {
  require narrowest > 0

  // The spans go from one side of the slab to the other, and just the joints divide them.
  claim if result is some(division) { division.edges == [Mm(0)] + joints.sorted() + [length] }

  claim if has_room(length, joints, narrowest) { result is not none }

  var edges: List<Mm> = [0]
  edges.extend(joints.sorted())
  edges.push(length)
  for next in 1..edges.size {
    if edges[next] - edges[next - 1] < narrowest { return none }
  }

  Division { edges }
}

pub fn Division.count(self) -> Size { @edges.size - 1 }

pub fn Division.span(self, number: Int) -> Span {
  Span { low: @edges[number], high: @edges[number + 1] }
}

pub spec fn Division.has_span(self, span: Span) -> Bool {
  any i in 0..@edges.size - 1 { @edges[i] == span.low and @edges[i + 1] == span.high }
}

pub fn Division.whole(self) -> Span { Span { low: @edges[0], high: @edges[@count()] } }

pub fn Division.edge_inside(self, span: Span) -> Mm? {
  @edges.first_where(edge => span.low < edge < span.high)
}

// The number of its own span that holds the whole of this one.
pub fn Division.find(self, span: Span) -> Size? {
  // A span is refused just when it's partly off the slab or straddles a joint.
  claim (result is none)
    == (not @whole().holds(span) or @edges.any(edge => span.low < edge < span.high))

  // Otherwise it's wholly in one of them, and no part of it is in another.
  claim if result is some(found) { found < @count() and @span(found).holds(span) }
  claim if result is some(found) {
    every other in 0..@count() { @span(other).overlaps(span) == (other == found) }
  }

  next = try @edges.find_where(edge => edge > span.low)
  if next > 0 and span.high <= @edges[next] { next - 1 } else { none }
}

test "joints may come in any order, but not twice, too close or off the slab" {
  expect Division.cut(900, [600, 300], 300)?.edges == [0, 300, 600, 900]
  joints: List<Mm> = each([300, 300], [300, 399], [0], [900], [1200], [801])
  expect Division.cut(900, joints, 100) is none
}
