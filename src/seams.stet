// What a load passes across a joint. This is a design rule, and not a solution of joined panels.
//
// A *seam* is the stretch of a named joint between two panels. Both panels work from the same seam
// and the same passes, so what one gives, the other gets.
import math
import ./concrete
import ./geometry { Load, Mm, Rect, Span }
import ./job { Job }
import ./joints { Joint }
import ./layout { Layout }

// `before` and `after` are the two panels' spans across the joint, and `along` is the one they
// share.
pub data Seam { joint: Joint, before: Span, after: Span, along: Span }
  where 0 <= before.low and before.high == after.low

pub type Side = before | after

// The slab's thickness sizes the strips. Its radius of relative stiffness is the gap at which a
// load passes nothing.
pub data Reach { thickness: Mm, radius: F64 }

// A force in newtons that goes from the panel before the joint to the one after it, spread evenly
// along part of a seam. It's negative if it goes the other way.
pub data Pass { along: Span, force: F64 }

// In kN/m. Rounding to this many places keeps a joint that's just at its capacity from failing.
pub type Shear = Decimal(6)

pub fn Reach.new(job: Job) -> Reach {
  Reach {
    thickness: Mm(job.slab.thickness_mm),
    radius: concrete.properties(job).stiffness_radius(),
  }
}

pub fn Reach.strip_width(self) -> Mm { @thickness.div(2, :half_even) }

// It lies on its joint, between two of the layout's panels.
pub spec fn Seam.is_on(self, layout: Layout) -> Bool {
  across = if @joint.axis is :x { layout.columns } else { layout.rows }
  along = if @joint.axis is :x { layout.rows } else { layout.columns }
  @before.high == Mm(@joint.at)
    and @after.low == Mm(@joint.at)
    and across.has_span(@before)
    and across.has_span(@after)
    and along.has_span(@along)
}

// The joint has a seam for each row or column of panels that it crosses.
pub spec fn is_joined(seams: [Seam], joint: Joint, layout: Layout) -> Bool {
  edges = (if joint.axis is :x { layout.rows } else { layout.columns }).edges
  every i in 0..edges.size - 1 {
    any seam in seams {
      seam.joint == joint and seam.along.low == edges[i] and seam.along.high == edges[i + 1]
    }
  }
}

// In the order of the joints, and from the origin along each.
pub fn seams_of(joints: [Joint], layout: Layout) -> List<Seam> {
  claim every seam in result { joints.has(seam.joint) and seam.is_on(layout) }
  claim every joint in joints { is_joined(result, joint, layout) }

  joints.flat_map(joint => seams_along(joint, layout))
}

fn seams_along(joint: Joint, layout: Layout) -> List<Seam> {
  claim every seam in result { seam.joint == joint and seam.is_on(layout) }
  claim is_joined(result, joint, layout)

  across = if joint.axis is :x { layout.columns } else { layout.rows }
  along = if joint.axis is :x { layout.rows } else { layout.columns }
  edge = across.edges.find(Mm(joint.at)) else panic("every joint divides the slab")
  (before, after) = (across.span(edge - 1), across.span(edge))
  List.filled_by(along.count(), i => Seam { joint, before, after, along: along.span(i) })
}

fn Seam.rect(self, across: Span, along: Span) -> Rect {
  if @joint.axis is :x { Rect { x: across, y: along } } else { Rect { x: along, y: across } }
}

// An area's spans across the joint and along it.
fn Seam.spans(self, area: Rect) -> (Span, Span) {
  (area.span(@joint.axis), area.span(@joint.axis.other()))
}

pub fn Seam.panel(self, side: Side) -> Rect {
  @rect(if side is :before { @before } else { @after }, @along)
}

pub fn Seam.borders(self, panel: Rect) -> Bool {
  panel == @panel(:before) or panel == @panel(:after)
}

// The clear gap from the joint to an area that's on one side of it.
fn Seam.gap(self, area: Rect) -> Mm {
  (across, _) = @spans(area)
  max(@before.high - across.high, across.low - @after.low)
}

// Whether a load on this area passes anything across the seam.
pub fn Seam.takes(self, area: Rect, reach: Reach) -> Bool {
  (@panel(:before).holds(area) or @panel(:after).holds(area)) and F64(@gap(area)) < reach.radius
}

// Whether either panel's part of one of these wheels does.
pub fn Seam.takes_any(self, wheels: [Load], reach: Reach) -> Bool {
  claim result or @takes_none(wheels, reach)

  wheels.any(wheel => @takes_part(wheel, :before, reach) or @takes_part(wheel, :after, reach))
}

fn Seam.takes_part(self, wheel: Load, side: Side, reach: Reach) -> Bool {
  wheel.part_on(@panel(side)) is some(part) and @takes(part.area, reach)
}

pub spec fn Seam.takes_none(self, wheels: [Load], reach: Reach) -> Bool {
  every part in wheels.filter_map(wheel => wheel.part_on(@panel(:before))) {
    not @takes(part.area, reach)
  }
    and every part in wheels.filter_map(wheel => wheel.part_on(@panel(:after))) {
      not @takes(part.area, reach)
    }
}

pub fn Seam.pass(self, load: Load, reach: Reach) -> Pass? {
  // No part of it falls beyond the panels' ends.
  claim if result is some(pass) { @along.holds(pass.along) }

  if not @takes(load.area, reach) { return none }
  gap = @gap(load.area)
  (_, along) = @spans(load.area)
  margin = gap + reach.thickness
  force = load.force * F64(@joint.percent) / 100.0 * (1.0 - F64(gap) / reach.radius)
  Pass {
    along: Span {
      low: max(along.low - margin, @along.low),
      high: min(along.high + margin, @along.high),
    },
    force: if @panel(:before).holds(load.area) { force } else { -force },
  }
}

// The strip has the pass's whole force, up on one side of the joint and down on the other.
pub spec fn Seam.is_strip_for(self, pass: Pass, panel: Rect, strip: Load) -> Bool {
  (across, along) = @spans(strip.area)
  along == pass.along
    and if panel == @panel(:before) {
      across.high == @before.high and identical(strip.force, -pass.force)
    } else {
      across.low == @before.high and identical(strip.force, pass.force)
    }
}

// The strip that a pass puts on one of the seam's two panels.
pub fn Seam.strip(self, pass: Pass, panel: Rect, reach: Reach) -> Load {
  require @borders(panel)
  claim @is_strip_for(pass, panel, result)

  width = reach.strip_width()
  if panel == @panel(:before) {
    across = Span { low: @before.high - width, high: @before.high }
    Load { area: @rect(across, pass.along), force: -pass.force }
  } else {
    across = Span { low: @after.low, high: @after.low + width }
    Load { area: @rect(across, pass.along), force: pass.force }
  }
}

// Passes that only meet end to end cover no point together.
fn Pass.covers(self, point: Mm) -> Bool { @along.low <= point < @along.high }

// The size of the net force per metre at a point of the seam.
pub fn shear_at(passes: [Pass], point: Mm) -> Shear {
  net_shear(passes.filter(pass => pass.covers(point)))
}

fn net_shear(passes: [Pass]) -> Shear {
  claim if passes.is_empty() { result == 0 }

  if passes.is_empty() { return 0 }
  net = math.sum_of(passes, pass => pass.force / F64(pass.along.length()))
  Shear.from_float(net.abs(), :half_even) else panic("a job's loads are limited")
}

// Shear only changes where a pass begins or ends.
pub fn greatest_shear(passes: [Pass]) -> Shear {
  claim every point: Mm { shear_at(passes, point) <= result }
  claim result == 0 or any point: Mm { shear_at(passes, point) == result }

  ends = passes.map(pass => pass.along.low) + passes.map(pass => pass.along.high)
  var greatest: Shear = 0
  for done, end in ends {
    // It starts from the shear where there are no passes.
    invariant greatest >= 0 and every i in 0..done { shear_at(passes, ends[i]) <= greatest }

    greatest = max(greatest, shear_at(passes, end))
  }

  prove every point: Mm { shear_at(passes, point) <= greatest } by {
    same_as_last_end(passes, ends, point)
  }

  greatest
}

proof fn same_as_last_end(passes: [Pass], ends: [Mm], point: Mm) {
  require every pass in passes { ends.has(pass.along.low) and ends.has(pass.along.high) }
  claim passes.filter(pass => pass.covers(point)).size == 0 or any end in ends {
    identical(passes.filter(pass => pass.covers(point)), passes.filter(pass => pass.covers(end)))
  }

  if ends.filter(end => end <= point).max() is some(last) {
    filter_same(passes, pass => pass.covers(point), pass => pass.covers(last))
  } else {
    filter_none(passes, pass => pass.covers(point))
  }
}
