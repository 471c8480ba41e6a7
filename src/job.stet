// The job file, in which the engineer describes the floor and its loads.
//
// The ranges are wider than any real floor needs. They keep the solver's arithmetic sound, and
// catch a number that's in the wrong unit.
import json { Json }
import ./geometry { Edges, Mm, Rect, Span }

pub type Coordinate = Int where 0 <= it <= 1_000_000
pub type Offset = Int where -1_000_000 <= it <= 1_000_000
pub type Length = Int where 1 <= it <= 1_000_000
pub type Thickness = Int where 50 <= it <= 1000
pub type Levels = Int where 1 <= it <= 100
pub type ExistingLevels = Int where 0 <= it <= 100
pub type LiftLimit = Int where 1 <= it <= 25
pub type PressureLimit = Int where 1 <= it <= 10_000
pub type TransferPercent = Int where 1 <= it <= 25
pub type ShearCapacity = Int where 1 <= it <= 1000
pub type Kilonewtons = F64 where 0.0 <= it <= 1000.0, "must be 0 to 1000"
pub type Strength = F64 where 12.0 <= it <= 90.0, "must be 12 to 90"
pub type FlexuralStrength = F64 where 1.0 <= it <= 15.0, "must be 1 to 15"
pub type GroundStiffness = F64 where 1.0 <= it <= 1000.0, "must be 1 to 1000"
pub type SafetyFactor = F64 where 1.0 <= it <= 5.0, "must be 1 to 5"
pub type Name = Text where is_name(it), "can't be blank or hold control characters"

pub data Job is Json {
  slab: Slab,
  joints: Joints,
  ground_mpa_per_m: GroundStiffness,
  racks: List<Rack>,
  forklift: List<Wheel>,
  aisles: List<Aisle>,
  factors: Factors = Factors {},
  limits: Limits = Limits {},
}

pub data Slab is Json {
  size_mm: (Length, Length),
  thickness_mm: Thickness,
  concrete_mpa: Strength,
  flexural_mpa: FlexuralStrength? = none,
}

// Each joint runs right across the slab, at the given x or y.
pub data Joints is Json {
  x_mm: List<Coordinate> = [],
  y_mm: List<Coordinate> = [],
  transfer: List<Transfer> = [],
}

// Joints that pass load alike. Any number is read as a place, so that a refusal can name it.
pub data Transfer {
  x_mm: List<Int> = [],
  y_mm: List<Int> = [],
  percent: TransferPercent,
  capacity_kn_per_m: ShearCapacity? = none,
} where not x_mm.is_empty() or not y_mm.is_empty(), "must name at least one joint"

pub Transfer is Json { null_is_none = false }

// `levels` is the total that's wanted, including those that are loaded today.
pub data Rack is Json {
  name: Name,
  levels: Levels,
  existing_levels: ExistingLevels = 0,
  feet: List<Feet>,
} where existing_levels <= levels, "existing_levels can't be more than levels"

// Feet that are alike, with one centred at every pairing of an x and a y. The loads are for each.
pub data Feet is Json {
  x_mm: List<Coordinate>,
  y_mm: List<Coordinate>,
  plate_mm: (Length, Length),
  empty_kn: Kilonewtons,
  level_kn: Kilonewtons,
} where not x_mm.is_empty() and not y_mm.is_empty(), "needs at least one x and one y"

// The offsets are from any one point of the forklift. The contact is a length and then a width.
pub data Wheel is Json {
  ahead_mm: Offset,
  left_mm: Offset,
  contact_mm: (Length, Length),
  load_kn: Kilonewtons,
}

pub data Aisle is Json {
  name: Name,
  x_mm: (Coordinate, Coordinate),
  y_mm: (Coordinate, Coordinate),
  step_mm: Length = 500,
} where x_mm.0 < x_mm.1 and y_mm.0 < y_mm.1, "x_mm and y_mm must each go from low to high"

pub data Factors is Json {
  rack: SafetyFactor = 1.2,
  forklift: SafetyFactor = 1.6,
  concrete: SafetyFactor = 1.5,
}

// How far a panel may rise clear of the ground, and how hard it may press on it, if that's checked.
pub data Limits { lift_mm: LiftLimit = 5, ground_kpa: PressureLimit? = none }

pub Limits is Json { null_is_none = false }

// Says why a job can't be checked, in words for the engineer.
pub data Refused { reason: Text }

// What the job says of one foot. `rack` is a position in its list of racks.
pub spec data FootEntry { rack: Int, edges: Edges, empty_kn: F64, level_kn: F64 }

pub spec fn Job.wanted_levels(self) -> [Int] { @racks.map(rack => Int(rack.levels)) }

pub fn Job.existing_levels(self) -> List<Int> {
  claim result.size == @racks.size
  claim every number, rack in @racks { result[number] == rack.existing_levels }

  @racks.map(rack => Int(rack.existing_levels))
}

pub fn Job.has_existing_levels(self) -> Bool { @racks.any(rack => rack.existing_levels > 0) }

// Every foot that the engineer entered, in order.
pub spec fn Job.foot_entries(self) -> [FootEntry] { @entries_before(@racks.size) }

pub spec fn Job.entries_before(self, rack: Int) -> [FootEntry] {
  require 0 <= rack <= @racks.size

  if rack == 0 { return [] }
  @entries_before(rack - 1) + rack_entries(rack - 1, @racks[rack - 1].feet)
}

pub proof fn entries_in_order(job: Job, rack: Int, group: Int) {
  require 0 <= rack < job.racks.size, 0 <= group < job.racks[rack].feet.size

  spec groups = job.racks[rack].feet
  claim begins_with(
    job.foot_entries(),
    job.entries_before(rack) + rack_entries(rack, groups[..group]) + groups[group].entries(rack),
  )

  prove every n in rack + 1..=job.racks.size {
    begins_with(job.entries_before(n), job.entries_before(rack + 1))
  }

  flat_map_join(groups[..group + 1], groups[group + 1..], alike => alike.entries(rack))
}

pub spec fn begins_with(all: [FootEntry], first: [FootEntry]) -> Bool {
  first.size <= all.size and identical(all[..first.size], first)
}

pub spec fn rack_entries(rack: Int, groups: [Feet]) -> [FootEntry] {
  groups.flat_map(alike => alike.entries(rack))
}

pub spec fn Feet.entries(self, rack: Int) -> [FootEntry] {
  @plate_edges().map(edges => FootEntry { rack, edges, empty_kn: @empty_kn, level_kn: @level_kn })
}

pub spec fn Feet.plate_edges(self) -> [Edges] {
  @y_mm.flat_map(y => @x_mm.map(x => Edges {
    west: 10 * x - 5 * @plate_mm.0,
    east: 10 * x + 5 * @plate_mm.0,
    south: 10 * y - 5 * @plate_mm.1,
    north: 10 * y + 5 * @plate_mm.1,
  }))
}

pub fn Feet.plates(self) -> List<Rect> {
  claim result.map(plate => plate.edges()) == @plate_edges()

  @y_mm.flat_map(y => @x_mm.map(x => Rect {
    x: Span.around(x, @plate_mm.0),
    y: Span.around(y, @plate_mm.1),
  }))
}

pub spec fn Aisle.edges(self) -> Edges {
  Edges { west: 10 * @x_mm.0, east: 10 * @x_mm.1, south: 10 * @y_mm.0, north: 10 * @y_mm.1 }
}

pub fn Aisle.area(self) -> Rect {
  Rect {
    x: Span { low: Mm(@x_mm.0), high: Mm(@x_mm.1) },
    y: Span { low: Mm(@y_mm.0), high: Mm(@y_mm.1) },
  }
}

fn is_name(text: Str) -> Bool {
  not text.is_blank() and not text.chars.any(c => c.is_unsafe_to_print() or c is '\n' | '\t')
}

pub fn parse(text: Str) -> Job {
  job = json.decode_strict<Job>(text) catch e { fail Refused { reason: "{e}" } }

  check_names("rack", job.racks.map(rack => rack.name))
  check_names("aisle", job.aisles.map(aisle => aisle.name))
  if job.forklift.is_empty() { fail Refused { reason: "the forklift has no wheels" } }
  if job.racks.first_where(rack => rack.feet.is_empty()) is some(footless) {
    fail Refused { reason: "rack {footless.name} has no feet" }
  }

  job
}

fn check_names(kind: Str, names: [Name]) {
  if names.is_empty() { fail Refused { reason: "there must be at least one {kind}" } }
  for i, name in names {
    if names[..i].has(name) {
      fail Refused { reason: "more than one {kind} is named {name}" }
    }
  }
}
