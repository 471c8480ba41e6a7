// Searches for the racks' levels. All that it knows of the floor is a test for each panel.
//
// Here `panel_racks` has the racks that load each panel. `holds` takes a panel's number and every
// rack's levels, though only those of the panel's racks may matter to it. More load isn't assumed
// to be worse, since one rack can relieve the bending under another.
import parallel

pub fn one_more(levels: [Int], rack: Int) -> List<Int> {
  claim result.size == levels.size
  claim every other, level in levels {
    result[other] == if other == rack { level + 1 } else { level }
  }

  var raised = copy levels
  raised[rack] += 1
  raised
}

// Raises the racks from their existing levels, a level at a time, so that those on one panel share
// what's left of it evenly.
pub fn highest(
  existing: [Int],
  wanted: [Size],
  panel_racks: [Set<Size>],
  holds: pure fn(Int, [Int]) -> Bool,
) -> List<Int> {
  require existing.size == wanted.size
  proved require every rack in 0..wanted.size { existing[rack] <= wanted[rack] }

  // No rack loses a level, or gets more than was asked for.
  claim result.size == wanted.size
  claim every rack in 0..wanted.size { existing[rack] <= result[rack] <= wanted[rack] }

  // A rack gets less only if one more level would overload a panel.
  claim every rack in 0..wanted.size {
    result[rack] == wanted[rack]
      or any panel in 0..panel_racks.size { not holds(panel, one_more(result, rack)) }
  }

  var levels = copy existing
  loop {
    invariant every rack in 0..wanted.size { existing[rack] <= levels[rack] <= wanted[rack] }

    together = List.filled_by(wanted.size, rack => min(levels[rack] + 1, wanted[rack]))
    if together != levels and can_change(levels, together, panel_racks, holds) {
      levels = together
      continue
    }

    var has_risen = false
    for rack in 0..wanted.size {
      if levels[rack] < wanted[rack]
          and can_change(levels, one_more(levels, rack), panel_racks, holds) {
        levels[rack] += 1
        has_risen = true
      }
    }

    if not has_risen { return levels }
  }
}

// Only the panels whose loads would change are tested.
fn can_change(
  from: [Int],
  to: [Int],
  panel_racks: [Set<Size>],
  holds: pure fn(Int, [Int]) -> Bool,
) -> Bool {
  claim result or any panel in 0..panel_racks.size { not holds(panel, to) }

  verdicts = parallel.filled_by(panel_racks.size, panel => {
    panel_racks[panel].all(rack => to[rack] == from[rack]) or holds(panel, to)
  })

  verdicts.all(verdict => verdict)
}
