// Which racks are loaded, and which are empty. One rack's load can relieve the slab under another,
// so a floor isn't always at its worst when they're all full.
//
// Here `racks` are those that stand on a panel or pass load to it, and `levels` says how many each
// of the job's racks has when it's loaded.

// Up to this many racks on a panel are tried in every combination. The first four kinds of filling
// do that for three racks, and leave out only the six pairs of four. Five would need twenty more,
// each solved at every position, so a panel with more gets no pairs.
const max_few_racks = 4

// A rack is a position in the job's list of racks.
pub type Filling =
  | all_loaded
  | all_empty
  | one_empty(rack: Size)
  | only_loaded(rack: Size)
  | only_pair(first: Size, second: Size)

pub fn Filling.loads(self, rack: Size) -> Bool {
  match self {
    :all_loaded => true
    :all_empty => false
    :one_empty(empty) => rack != empty
    :only_loaded(loaded) => rack == loaded
    :only_pair(first, second) => rack == first or rack == second
  }
}

spec fn are_few(racks: Set<Size>) -> Bool { racks.size <= max_few_racks }

pub spec fn Filling.is_checked(self, racks: Set<Size>) -> Bool {
  self is not :only_pair(_, _) or are_few(racks)
}

// It holds of every filling of the whole floor that's checked on a panel with these racks.
pub spec fn in_every_filling(racks: Set<Size>, holds: pure fn(Filling) -> Bool) -> Bool {
  every filling: Filling { not filling.is_checked(racks) or holds(filling) }
}

// Of two fillings that are as bad, the one that comes first by this is reported.
pub type Precedence { kind: Int, first_rack: Size = 0, second_rack: Size = 0 }

Precedence is Ordered

pub fn Filling.precedence(self) -> Precedence {
  match self {
    :all_loaded => Precedence { kind: 0 }
    :all_empty => Precedence { kind: 1 }
    :one_empty(rack) => Precedence { kind: 2, first_rack: rack }
    :only_loaded(rack) => Precedence { kind: 3, first_rack: rack }
    :only_pair(first_rack, second_rack) => Precedence { kind: 4, first_rack, second_rack }
  }
}

// The levels that it leaves on a rack.
pub fn Filling.levels_on(self, rack: Size, levels: [Int]) -> Int {
  if @loads(rack) { levels[rack] } else { 0 }
}

pub fn Filling.loads_like(self, other: Filling, racks: Set<Size>, levels: [Int]) -> Bool {
  require racks.all(rack => rack < levels.size)
  claim result == every rack in racks { @loads(rack) == other.loads(rack) or levels[rack] == 0 }

  racks.all(rack => @levels_on(rack, levels) == other.levels_on(rack, levels))
}

// The fillings of one panel in order, but for any that loads it just as an earlier one does.
pub fn distinct_fillings(racks: Set<Size>, levels: [Int]) -> List<Filling> {
  require racks.all(rack => rack < levels.size)
  claim not result.is_empty() and every listed in result { listed.is_checked(racks) }

  // Any filling of the whole floor that's checked here loads the panel as one of these does.
  claim in_every_filling(racks, filling => {
    any listed in result { listed.loads_like(filling, racks, levels) }
  })

  // With few racks, so does any choice of which are loaded.
  claim if are_few(racks) {
    every loaded: List<Size> {
      any listed in result {
        every rack in racks {
          listed.levels_on(rack, levels) == if loaded.has(rack) { levels[rack] } else { 0 }
        }
      }
    }
  }

  all = listed_fillings(racks)
  var distinct = List<Filling>()
  for done, filling in all {
    invariant every i in 0..done {
      any listed in distinct { listed.loads_like(all[i], racks, levels) }
    }

    if not distinct.any(earlier => earlier.loads_like(filling, racks, levels)) {
      distinct.push(filling)
    }
  }

  distinct
}

fn listed_fillings(racks: Set<Size>) -> List<Filling> {
  claim result.has(:all_loaded) and every listed in result { listed.is_checked(racks) }
  claim if are_few(racks) {
    every loaded: List<Size> { result.has(filling_for(racks, loaded)) }
  }

  claim in_every_filling(racks, filling => {
    any listed in result {
      every rack in racks { listed.loads(rack) == filling.loads(rack) }
    }
  })

  standing = racks.keys().sorted()
  var all: List<Filling> = [:all_loaded, :all_empty]
  all.append(standing.map(rack => Filling.one_empty(rack)))
  all.append(standing.map(rack => Filling.only_loaded(rack)))

  // Among three racks or fewer, each pair only repeats a filling above.
  if standing.size <= max_few_racks { all.append(pairs(standing)) }

  // A filling that names a rack which isn't on the panel leaves it all loaded or all empty.
  prove every rack in racks { standing.has(rack) }
  prove every i, rack in standing {
    all[2 + i] == :one_empty(rack) and all[2 + standing.size + i] == :only_loaded(rack)
  }

  prove every rack in racks { all.has(:one_empty(rack)) and all.has(:only_loaded(rack)) }
  prove every first in racks {
    every second in racks {
      not are_few(racks) or first >= second or all.has(:only_pair(first, second))
    }
  }

  prove standing.size == racks.size
  prove if are_few(racks) {
    every loaded: List<Size> { all.has(filling_for(racks, loaded)) }
  }

  prove every filling: Filling {
    if filling is :only_pair(first, second) and are_few(racks) {
      all.has(filling_for(racks, [first, second])) and every rack in racks {
        filling_for(racks, [first, second]).loads(rack) == filling.loads(rack)
      }
    }
  }

  all
}

// By their first rack and then their second, if the racks are in order.
fn pairs(racks: [Size]) -> List<Filling> {
  claim every first in racks {
    every second in racks { first >= second or result.has(:only_pair(first, second)) }
  }

  racks.flat_map(first => {
    racks.filter(second => first < second).map(second => Filling.only_pair(first, second))
  })
}

// The filling that loads just these of a few racks.
pub spec fn filling_for(racks: Set<Size>, loaded: [Size]) -> Filling {
  claim if are_few(racks) {
    every rack in racks { result.loads(rack) == loaded.has(rack) }
  }

  claim match result {
    :all_loaded | :all_empty => true
    :one_empty(rack) | :only_loaded(rack) => racks.has(rack)
    :only_pair(first, second) => racks.has(first) and racks.has(second) and first < second
  }

  standing = racks.keys()
  full = standing.filter(rack => loaded.has(rack))
  empty = standing.filter(rack => not loaded.has(rack))
  if empty.size == 0 { return :all_loaded }
  if full.size == 0 { return :all_empty }
  if empty.size == 1 { return :one_empty(empty[0]) }
  if full.size == 1 { return :only_loaded(full[0]) }
  :only_pair(min(full[0], full[1]), max(full[0], full[1]))
}
