// A job that has been accepted and laid out, and is ready to be loaded.
part proofs/floor

import parallel
import ./bending { Model, model_bytes }
import ./concrete { Strengths }
import ./forklift { Heading, Position, is_clear, is_in_aisle, is_tried }
import ./geometry { Edges, Mm, Rect }
import ./job { Job, Refused }
import ./joints { Joint, are_named, named_joints }
import ./layout { Foot, Layout, PanelId, entries }
import ./plate { Properties }
import ./seams { Reach, Seam, Side, is_joined, seams_of }

// This is a 200 mm panel that's about 140 m square, which is far beyond any that's poured.
const max_model_bytes = 4e9

// Where the forklift is, from one panel's point of view. It's `at` one of the floor's positions.
pub type Case = away | at(Size)

pub data Panel {
  id: PanelId,
  area: Rect,
  model: Size,
  feet: List<Foot>,
  seams: List<Seam>,
  passing_feet: List<Foot>,  // Those that pass load across its seams, from either side.
  cases: List<Case>,  // Away, and then each position where a wheel is on it or passes load to it.
}

// Only `Floor.new` can make one, so what it claims is true of every floor.
pub type Floor {
  pub readonly job: Job,
  pub readonly layout: Layout,
  pub readonly joints: List<Joint>,  // Those that pass load.
  pub readonly seams: List<Seam>,
  pub readonly reach: Reach,
  pub readonly properties: Properties,
  pub readonly strengths: Strengths,
  pub readonly positions: List<Position>,
  pub readonly panels: List<Panel>,
  pub readonly models: List<Model>,  // Panels of the same size share one.
}
  // Every panel is checked with no forklift, and with it at each position that puts a wheel there.
  claim every panel in @panels { has_every_case(panel, @positions) }
  // It has every seam along it, and every foot and position that passes load across one.
  claim every panel in @panels {
    has_all_passing(panel, @seams, @layout.feet, @positions, @reach)
  }
  claim every panel in @panels {
    every foot in panel.feet { foot.rack < @job.racks.size }
      and every foot in panel.passing_feet { foot.rack < @job.racks.size }
  }

spec fn has_every_case(panel: Panel, positions: [Position]) -> Bool {
  panel.cases.has(:away) and every number, position in positions {
    panel.cases.has(:at(number))
      or every wheel in position.wheels { not wheel.area.edges().overlap(panel.area.edges()) }
  }
}

pub spec fn has_all_passing(
  panel: Panel,
  seams: [Seam],
  feet: [Foot],
  positions: [Position],
  reach: Reach,
) -> Bool {
  identical(panel.seams, seams.filter(seam => seam.borders(panel.area)))
    and identical(panel.passing_feet, feet_passing(feet, panel.seams, reach))
    and every number, position in positions {
      panel.cases.has(:at(number))
        or every seam in panel.seams { seam.takes_none(position.wheels, reach) }
    }
}

// The racks that stand on it or pass load to it.
pub fn Panel.racks(self) -> Set<Size> {
  claim every rack: Size {
    result.has(rack)
      == (any foot in @feet { foot.rack == rack }
        or any foot in @passing_feet { foot.rack == rack })
  }

  Set.of(@feet.map(foot => foot.rack) + @passing_feet.map(foot => foot.rack))
}

spec fn stands_only_on(foot: Foot, panels: [Panel], own: Int) -> Bool {
  0 <= own < panels.size and every number, panel in panels {
    if number == own {
      panel.feet.count_of(foot) == 1 and panel.area.holds(foot.plate)
    } else {
      panel.feet.count_of(foot) == 0 and not panel.area.overlaps(foot.plate)
    }
  }
}

spec fn is_shared_out(wheel: Edges, panels: [Panel]) -> Bool {
  panels.sum(panel => wheel.common(panel.area.edges()).area()) == wheel.area()
}

pub fn Floor.new(take job: Job) -> Floor {
  // It's the floor that the job describes.
  claim if succeeds {
    identical(result.job, old job)
      and identical(result.layout, Layout(result.job))
      and identical(result.properties, concrete.properties(result.job))
      and identical(result.strengths, Strengths(result.job))
  }

  // Seams run the whole length of the joints that the job names, and along no other.
  claim if succeeds {
    are_named(result.joints, result.job.joints)
      and identical(result.reach, Reach(result.job))
      and every joint in result.joints { is_joined(result.seams, joint, result.layout) }
      and every seam in result.seams { result.joints.has(seam.joint) and seam.is_on(result.layout) }
  }

  // Each seam has a panel on both sides.
  claim if succeeds {
    every seam in result.seams {
      every side: Side {
        any panel in result.panels { panel.area == seam.panel(side) }
      }
    }
  }

  // Every panel is there once, with all of its feet, and is solved at its own size.
  claim if succeeds {
    result.panels.map(panel => panel.id) == result.layout.panels()
  }

  claim if succeeds {
    every panel in result.panels {
      is_cut_from(result.layout, panel)
        and panel.model < result.models.size
        and identical(
          result.models[panel.model],
          Model(
            F64(panel.area.x.length()),
            F64(panel.area.y.length()),
            result.properties,
            strip_width(result.joints, result.reach),
          ),
        )
    }
  }

  // Each foot of the job is listed once, by the panel that it's wholly on, and overlaps no other.
  claim if succeeds {
    identical(entries(result.layout.feet), result.job.foot_entries())
  }

  claim if succeeds {
    every foot in result.layout.feet {
      stands_only_on(foot, result.panels, result.layout.place_of(foot.panel))
    }
  }

  // The forklift stays in its aisle, which is on the slab and clear of the feet.
  claim if succeeds {
    every position in result.positions { is_in_aisle(result.job, position) }
  }

  claim if succeeds {
    every aisle in result.job.aisles { is_clear(aisle, result.layout) }
  }

  // It's driven both ways along the whole of every aisle, and across each that follows a joint.
  claim if succeeds {
    every number, aisle in result.job.aisles {
      every heading: Heading {
        is_tried(result.positions, result.job, result.joints, aisle, number, heading)
      }
    }
  }

  // The panels' parts of a wheel add up to the whole of it, so none is lost at a joint.
  claim if succeeds {
    every position in result.positions {
      every wheel in position.wheels { is_shared_out(wheel.area.edges(), result.panels) }
    }
  }

  // Each panel has a case for every forklift position that loads it.
  claim if succeeds {
    every panel in result.panels {
      panel.cases == cases_on(panel.area, panel.seams, result.reach, result.positions)
    }
  }

  layout = Layout(job)
  joints = named_joints(job.joints)
  all_seams = seams_of(joints, layout)
  reach = Reach(job)
  properties = concrete.properties(job)
  positions = forklift.positions(job, joints, layout)
  var panels = List<Panel>(), sizes = List<(Mm, Mm)>()
  ids = layout.panels()
  for done, id in ids {
    invariant panels.map(panel => panel.id) == ids[..done]
    invariant every panel in panels { is_cut_from(layout, panel) }
    invariant every panel in panels {
      has_all_passing(panel, all_seams, layout.feet, positions, reach)
    }

    invariant every panel in panels {
      sizes.get(panel.model) == (panel.area.x.length(), panel.area.y.length())
    }

    area = layout.area(id)
    size = (area.x.length(), area.y.length())
    if model_bytes(F64(size.0), F64(size.1), properties) > max_model_bytes {
      fail Refused { reason: "panel {id.name()} is too large to solve. Are some joints missing?" }
    }

    sizes.push_unique(size)
    model = sizes.find(size) else panic("the size was just added")
    feet = layout.feet.filter(foot => foot.panel == id)
    seams = all_seams.filter(seam => seam.borders(area))
    passing_feet = feet_passing(layout.feet, seams, reach)
    cases = cases_on(area, seams, reach, positions)
    panels.push(Panel { id, area, model, feet, seams, passing_feet, cases })
  }

  prove every foot in layout.feet { stands_only_on(foot, panels, layout.place_of(foot.panel)) } by {
    has_one_panel(foot, layout, panels)
  }

  prove every position in positions {
    every wheel in position.wheels { is_shared_out(wheel.area.edges(), panels) }
  } by {
    panels_cover(wheel.area.edges(), layout, panels)
  }

  prove every seam in all_seams {
    every side: Side {
      any panel in panels { panel.area == seam.panel(side) }
    }
  } by {
    has_panel_at(seam.panel(side), layout, panels)
  }

  models = parallel.map(
    sizes,
    ((length, width)) => Model(F64(length), F64(width), properties, strip_width(joints, reach)),
  )
  Floor {
    strengths: Strengths(job),
    job,
    layout,
    joints,
    seams: all_seams,
    reach,
    properties,
    positions,
    panels,
    models,
  }
}

fn strip_width(joints: [Joint], reach: Reach) -> F64? {
  if joints.is_empty() { none } else { F64(reach.strip_width()) }
}

spec fn is_cut_from(layout: Layout, panel: Panel) -> Bool {
  (xs, ys, id) = (layout.columns.edges, layout.rows.edges, panel.id)
  xs.get(id.column) == panel.area.x.low
    and xs.get(id.column + 1) == panel.area.x.high
    and ys.get(id.row) == panel.area.y.low
    and ys.get(id.row + 1) == panel.area.y.high
    and identical(panel.feet, layout.feet.filter(foot => foot.panel == id))
}

pub fn feet_passing(feet: [Foot], seams: [Seam], reach: Reach) -> List<Foot> {
  feet.filter(foot => seams.any(seam => seam.takes(foot.plate, reach)))
}

fn cases_on(area: Rect, seams: [Seam], reach: Reach, positions: [Position]) -> List<Case> {
  // A position is left out only if it puts no load on the panel.
  claim result.has(:away)
  claim every number, position in positions {
    result.has(:at(number))
      or (not position.wheels.any(wheel => wheel.area.overlaps(area))
        and every seam in seams { seam.takes_none(position.wheels, reach) })
  }

  var cases: List<Case> = [:away]
  for number, position in positions {
    if position.wheels.any(wheel => wheel.area.overlaps(area))
        or seams.any(seam => seam.takes_any(position.wheels, reach)) {
      cases.push(:at(number))
    }
  }

  cases
}
