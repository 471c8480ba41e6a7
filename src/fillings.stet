// Which racks are loaded, and which are empty. One rack's load can relieve the slab under another,
// so a floor isn't always at its worst when they're all full.
//
// Here `racks` lists the rack of each foot that stands on a panel or passes load to it, and
// `foot_levels` says how many levels are on each foot when its rack is loaded.

// A rack is a position in the job's list of racks.
pub type Filling = all_loaded | all_empty | one_empty(rack: Size) | only_loaded(rack: Size)

pub fn Filling.loads(self, rack: Size) -> Bool {
  match self {
    :all_loaded => true
    :all_empty => false
    :one_empty(empty) => rack != empty
    :only_loaded(loaded) => rack == loaded
  }
}

// Of two fillings that are as bad, the one that comes first here is reported.
pub fn Filling.precedence(self) -> (Int, Int) {
  match self {
    :all_loaded => (0, 0)
    :all_empty => (1, 0)
    :one_empty(rack) => (2, rack)
    :only_loaded(rack) => (3, rack)
  }
}

// The levels that it leaves on each foot.
pub fn Filling.apply(self, racks: [Size], foot_levels: [Int]) -> List<Int> {
  require foot_levels.size == racks.size
  claim result.size == racks.size
  claim every foot, rack in racks {
    result[foot] == if @loads(rack) { foot_levels[foot] } else { 0 }
  }

  List.filled_by(racks.size, foot => if @loads(racks[foot]) { foot_levels[foot] } else { 0 })
}

// The fillings of one panel in order, but for any that loads it just as an earlier one does.
pub fn distinct_fillings(racks: [Size], foot_levels: [Int]) -> List<Filling> {
  require foot_levels.size == racks.size
  claim not result.is_empty()

  // Any filling of the whole floor loads the panel as one of these does.
  claim every filling: Filling {
    any listed in result {
      listed.apply(racks, foot_levels) == filling.apply(racks, foot_levels)
    }
  }

  // With up to four racks, so does any choice of which are loaded.
  claim if Set.of(racks).size <= 4 {
    every loaded: Set<Size> {
      any listed in result {
        every foot, rack in racks {
          listed.apply(racks, foot_levels)[foot]
            == if loaded.has(rack) { foot_levels[foot] } else { 0 }
        }
      }
    }
  }

  standing = Set.of(racks).keys().sorted()
  var all: List<Filling> = [:all_loaded, :all_empty]
  all.append(standing.map(rack => Filling.one_empty(rack)))
  all.append(standing.map(rack => Filling.only_loaded(rack)))

  // A filling that names a rack which isn't on the panel leaves it all loaded or all empty.
  prove every rack in racks { standing.has(rack) }
  prove every i, rack in standing {
    all[2 + i] == :one_empty(rack) and all[2 + standing.size + i] == :only_loaded(rack)
  }

  prove every rack in racks { all.has(:one_empty(rack)) and all.has(:only_loaded(rack)) }
  prove every filling: Filling {
    all.has(filling)
      or filling.apply(racks, foot_levels) == all[0].apply(racks, foot_levels)
      or filling.apply(racks, foot_levels) == all[1].apply(racks, foot_levels)
  }

  var distinct = List<Filling>()
  for done, filling in all {
    invariant every i in 0..done {
      any listed in distinct {
        listed.apply(racks, foot_levels) == all[i].apply(racks, foot_levels)
      }
    }

    levels = filling.apply(racks, foot_levels)
    if not distinct.any(earlier => earlier.apply(racks, foot_levels) == levels) {
      distinct.push(filling)
    }
  }

  distinct
}
