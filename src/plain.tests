// A plain version of the program for floors of four panels, which works from the job's own numbers.
// It shares only the plate solver, the strengths, one case's punching and the positions.
import ./bending { Bending, Imprint, Model }
import ./floor { Floor }
import ./geometry { Load, Mm, Rect, Span }
import ./job { Job, Limits, Transfer }
import ./mesh { Interval, Patch }
import ./punching { Punching, check_feet }

// One panel in one case. `aisle` is none if the forklift is away. `filling` is blank if all the
// racks are loaded. A panel that tips has an infinite stress, and nothing for `ground`.
pub data Trial {
  panel: Text,
  aisle: Size?,
  filling: Text,
  stress: F64,
  ground: List<Use>,
  shears: List<Sheared>,
  punchings: List<(Text, Punching)>,
}

// A share of a limit, and the number that the report would give for it.
pub data Use { share: F64, printed: Text }

// The greatest shear along one joint, in kN/m.
pub data Sheared { joint: Transfer, shear: F64 }

data Strip { joint: Transfer, load: Load }

data Foot { rack: Text, load: Load }

data Panel { name: Text, column: Int, row: Int, area: Rect, model: Model }

// The racks' feet and strips on one panel, in the named filling.
data Stock { filling: Text, feet: List<Foot>, strips: List<Strip> }

// The forklift's wheels and strips on one panel, and the imprints of both.
data Stop { aisle: Size?, wheels: List<Load>, strips: List<Strip>, imprints: List<Imprint> }

// Each filling's name and levels, in the order in which they win a tie.
pub fn plain_fillings(job: Job, levels: [Int]) -> List<(Text, List<Int>)> {
  zeros = List.filled(levels.size, 0)
  var all: List<(Text, List<Int>)> = [("", copy levels), ("all empty", zeros)]
  for number, rack in job.racks {
    var emptied = copy levels
    emptied[number] = 0
    all.push(("{rack.name} empty", emptied))
  }

  for number, rack in job.racks {
    var alone = copy zeros
    alone[number] = levels[number]
    all.push(("only {rack.name} loaded", alone))
  }

  // No job here has more than four racks. On a panel with fewer, a pair repeats an earlier filling.
  for first, rack in job.racks {
    for second in first + 1..job.racks.size {
      var pair = copy zeros
      for number in [first, second] { pair[number] = levels[number] }
      all.push(("only {rack.name} and {job.racks[second].name} loaded", pair))
    }
  }

  all
}

fn plain_area(job: Job, column: Int, row: Int) -> Rect {
  xs = [0, Mm(job.joints.x_mm[0]), Mm(job.slab.size_mm.0)]
  ys = [0, Mm(job.joints.y_mm[0]), Mm(job.slab.size_mm.1)]
  Rect {
    x: Span { low: xs[column], high: xs[column + 1] },
    y: Span { low: ys[row], high: ys[row + 1] },
  }
}

fn Panel.new(floor: Floor, column: Int, row: Int) -> Panel {
  area = plain_area(floor.job, column, row)
  model = Model(F64(area.x.length()), F64(area.y.length()), floor.properties)
  Panel { name: "{column + 1}-{row + 1}", column, row, area, model }
}

// The strips on a panel. `loads_on` gives the feet or the wheels that are on any panel.
fn plain_strips(floor: Floor, panel: Panel, loads_on: fn(Rect) -> List<Load>) -> List<Strip> {
  (column, row, own) = (panel.column, panel.row, panel.area)
  var strips = List<Strip>()
  for joint in floor.job.joints.transfer {
    other = if is_at_x(joint) {
      plain_area(floor.job, 1 - column, row)
    } else {
      plain_area(floor.job, column, 1 - row)
    }

    at = Mm((joint.x_mm + joint.y_mm)[0])
    for (area, sign) in [(own, -1.0), (other, 1.0)] {
      for load in loads_on(area) {
        turned = Load { ..load, area: facing(joint, load.area) }
        strip = plain_strip(floor, turned, at, facing(joint, own), sign * F64(joint.percent))
          else continue
        strips.push(Strip { joint, load: Load { ..strip, area: facing(joint, strip.area) } })
      }
    }
  }

  strips
}

// Here each entry names one joint.
pub fn is_at_x(joint: Transfer) -> Bool { joint.y_mm.is_empty() }

// Swaps x and y for a joint at a y, so that every joint runs along y.
fn facing(joint: Transfer, area: Rect) -> Rect {
  if is_at_x(joint) { area } else { Rect { x: area.y, y: area.x } }
}

fn plain_strip(floor: Floor, load: Load, joint_x: Mm, panel: Rect, percent: F64) -> Load? {
  gap = min((load.area.x.low - joint_x).abs(), (load.area.x.high - joint_x).abs())
  radius = floor.properties.stiffness_radius()
  if F64(gap) >= radius { return none }
  thickness = floor.job.slab.thickness_mm
  x = Span.around(joint_x.to_int(:half_even), thickness)
  y = Span {
    low: load.area.y.low - gap - Mm(thickness),
    high: load.area.y.high + gap + Mm(thickness),
  }

  area = clipped(Load { ..load, area: Rect { x, y } }, panel, 1.0)?.area
    else panic("it's beside the joint")
  Load { area, force: load.force * percent / 100.0 * (radius - F64(gap)) / radius }
}

// Looks halfway between each two neighbouring ends of strips.
fn plain_shear(joint: Transfer, strips: [Strip]) -> Sheared {
  lines = strips
    .filter(strip => strip.joint == joint)
    .map(strip => (facing(joint, strip.load.area).y, strip.load.force))
  ends = Set.of(lines.flat_map(((span, _)) => [span.low, span.high])).keys().sorted()
  var shear = 0.0
  for i in 1..ends.size {
    middle = F64(ends[i - 1] + ends[i]) / 2.0
    var net = 0.0
    for (span, force) in lines {
      if F64(span.low) < middle < F64(span.high) { net += force / F64(span.length()) }
    }

    shear = max(shear, net.abs())
  }

  Sheared { joint, shear: (shear * 1e6).round() / 1e6 }
}

pub fn try_everything(floor: Floor, levels: [Int]) -> List<Trial> {
  filled = plain_fillings(floor.job, levels)
  var trials = List<Trial>()
  for (column, row) in [(0, 0), (0, 1), (1, 0), (1, 1)] {
    panel = Panel(floor, column, row)
    stops = plain_stops(floor, panel)
    var tried = List<List<Load>>()
    for (filling, its_levels) in filled {
      stock = Stock(floor, panel, filling, its_levels)
      if tried.has(stock.loads()) { continue }
      trials.append(try_panel(floor, panel, stock, stops))
      tried.push(stock.loads())
    }
  }

  filled.flat_map(((filling, _)) => trials.filter(trial => trial.filling == filling))
}

// The forklift away, and then each position that loads the panel.
fn plain_stops(floor: Floor, panel: Panel) -> List<Stop> {
  var stops: List<Stop> = [Stop { aisle: none, wheels: [], strips: [], imprints: [] }]
  for position in floor.positions {
    wheels = plain_wheels(floor, position.wheels, panel.area)
    strips = plain_strips(floor, panel, on => plain_wheels(floor, position.wheels, on))
    loads = wheels + strips.map(strip => strip.load)
    if loads.is_empty() { continue }
    stops.push(Stop {
      aisle: position.aisle,
      wheels,
      strips,
      imprints: panel.model.imprints(patches(panel.area, loads)),
    })
  }

  stops
}

fn plain_wheels(floor: Floor, wheels: [Load], panel: Rect) -> List<Load> {
  wheels.filter_map(wheel => clipped(wheel, panel, floor.job.factors.forklift))
}

fn plain_feet(job: Job, levels: [Int], area: Rect) -> List<Foot> {
  var feet = List<Foot>()
  for number, rack in job.racks {
    alike = rack.feet[0]
    force = (alike.empty_kn + alike.level_kn * F64(levels[number])) * job.factors.rack * 1e3
    for plate in alike.plates().filter(plate => area.holds(plate)) {
      feet.push(Foot { rack: rack.name, load: Load { area: plate, force } })
    }
  }

  feet
}

fn Stock.new(floor: Floor, panel: Panel, filling: Str, levels: [Int]) -> Stock {
  strips =
    plain_strips(floor, panel, on => plain_feet(floor.job, levels, on).map(foot => foot.load))
  Stock { filling, feet: plain_feet(floor.job, levels, panel.area), strips }
}

fn Stock.loads(self) -> List<Load> {
  @feet.map(foot => foot.load) + @strips.map(strip => strip.load)
}

fn try_panel(floor: Floor, panel: Panel, stock: Stock, stops: [Stop]) -> List<Trial> {
  model = panel.model
  racks = model.loaded(model.unloaded(), patches(panel.area, stock.loads()))
  feet = stock.feet.map(foot => foot.load)
  labels = stock.feet.map(foot => "{foot.rack} {foot.load.area.middle_text()} {panel.name}")
  stops.map(stop => {
    checks = check_feet(feet, stop.wheels, panel.area, floor.strengths)
    bent = model.solve(model.imprinted(racks, stop.imprints))
    Trial {
      panel: panel.name,
      aisle: stop.aisle,
      filling: stock.filling,
      stress: bent?.peak.stress else F64.infinity(),
      ground: bent.map(settled => ground_uses(floor.job.limits, settled)) else [],
      shears: floor.job.joints.transfer.map(
        joint => plain_shear(joint, stock.strips + stop.strips)
      ),
      punchings: List.filled_by(feet.size, foot => (copy labels[foot], checks[foot])),
    }
  })
}

fn clipped(wheel: Load, panel: Rect, factor: F64) -> Load? {
  (x, y) = (wheel.area.x, wheel.area.y)
  (west, east) = (max(x.low, panel.x.low), min(x.high, panel.x.high))
  (south, north) = (max(y.low, panel.y.low), min(y.high, panel.y.high))
  if west >= east or south >= north { return none }
  share = F64(east - west) / F64(x.length()) * F64(north - south) / F64(y.length())
  area = Rect { x: Span { low: west, high: east }, y: Span { low: south, high: north } }
  Load { area, force: factor * share * wheel.force }
}

fn patches(panel: Rect, loads: [Load]) -> List<Patch> {
  loads.map(load => {
    area = load.area.moved(-panel.x.low, -panel.y.low)
    x = Interval { low: F64(area.x.low), high: F64(area.x.high) }
    y = Interval { low: F64(area.y.low), high: F64(area.y.high) }
    Patch { x, y, force: load.force }
  })
}

fn ground_uses(limits: Limits, bent: Bending) -> List<Use> {
  var all: List<Use> = [
    Use { share: bent.lift / F64(limits.lift_mm), printed: "{bent.lift.ceil()}" },
  ]
  if limits.ground_kpa is some(limit) {
    all.push(Use { share: bent.ground_kpa() / F64(limit), printed: "{bent.ground_kpa().ceil()}" })
  }

  all
}

fn Trial.shear_uses(self) -> List<Use> {
  @shears.filter_map(sheared => Use {
    share: sheared.shear / F64(try sheared.joint.capacity_kn_per_m),
    printed: "{sheared.shear.ceil()}",
  })
}

pub fn all_pass(floor: Floor, trials: [Trial]) -> Bool {
  trials.all(
    trial => trial.stress <= floor.strengths.flexural
      and (trial.ground + trial.shear_uses()).all(used => used.share <= 1.0)
      and trial.punchings.all(((_, check)) => check.force <= check.capacity)
  )
}

pub fn Trial.worst_use(self, floor: Floor) -> Use {
  shares = @punchings.map(((_, check)) => check.force / check.capacity)
    + [@stress / floor.strengths.flexural]
  all = shares.map(share => Use { share, printed: percent(share) }) + @ground + @shear_uses()
  all.max_by(used => used.share) else panic("there's a stress")
}

pub fn percent(share: F64) -> Text { "{(100.0 * share).ceil().to_fixed(0)}%" }
