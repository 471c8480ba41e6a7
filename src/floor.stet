// A job that has been accepted and laid out, and is ready to be loaded.
import parallel
import ./bending { Model, model_bytes }
import ./concrete { Strengths }
import ./forklift { Position }
import ./geometry { Rect }
import ./job { Job, Refused }
import ./layout { Foot, Layout, PanelId }
import ./plate { Properties }

// This is a 200 mm panel that's about 140 m square, which is far beyond any that's poured.
const max_model_bytes = 4e9

// Where the forklift is, from one panel's point of view. It's `at` one of the floor's positions.
pub type Case = away | at(Size)

// `cases` has the forklift away, and then at each position where a wheel is on this panel.
pub data Panel { id: PanelId, area: Rect, model: Size, feet: List<Foot>, cases: List<Case> }

pub data Floor {
  job: Job,
  layout: Layout,
  properties: Properties,
  strengths: Strengths,
  positions: List<Position>,
  panels: List<Panel>,
  models: List<Model>,  // Panels of the same size share one.
}

// The rack that each foot belongs to.
pub fn Panel.racks(self) -> List<Size> { @feet.map(foot => foot.rack) }

pub fn Floor.new(take job: Job) -> Floor {
  // Each panel has all of the feet that belong to it.
  claim if succeeds {
    every panel in result.panels {
      identical(panel.feet, result.layout.feet.filter(foot => foot.panel == panel.id))
    }
  }

  // Each panel has a case for every forklift position that loads it.
  claim if succeeds {
    every panel in result.panels { panel.cases == cases_on(panel.area, result.positions) }
  }

  layout = Layout(job)
  properties = concrete.properties(job)
  positions = forklift.positions(job, layout)
  var panels = List<Panel>(), sizes = List<(F64, F64)>()
  for id in layout.panels() {
    area = layout.area(id)
    size = (F64(area.x.length()), F64(area.y.length()))
    if model_bytes(size.0, size.1, properties) > max_model_bytes {
      fail Refused { reason: "panel {id.name()} is too large to solve. Are some joints missing?" }
    }

    sizes.push_unique(size)
    model = sizes.find(size) else panic("the size was just added")
    feet = layout.feet.filter(foot => foot.panel == id)
    panels.push(Panel { id, area, model, feet, cases: cases_on(area, positions) })
  }

  models = parallel.map(sizes, ((length, width)) => Model(length, width, properties))
  Floor { strengths: Strengths(job), job, layout, properties, positions, panels, models }
}

fn cases_on(area: Rect, positions: [Position]) -> List<Case> {
  // A position is left out only if it puts no load on the panel.
  claim result.has(:away)
  claim every number, position in positions {
    result.has(:at(number)) or not position.wheels.any(wheel => wheel.area.overlaps(area))
  }

  var cases: List<Case> = [:away]
  for number, position in positions {
    if position.wheels.any(wheel => wheel.area.overlaps(area)) { cases.push(:at(number)) }
  }

  cases
}
