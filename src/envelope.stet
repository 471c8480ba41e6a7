// The worst of several solves of one panel, point by point.
import ./bending { Field }
import ./carrying { bending_in, punchings_in }
import ./demands { shears_in }
import ./fillings { Filling }
import ./floor { Case }
import ./loads { RackedPanel }
import ./punching { Punching }
import ./seams { Shear }

// The worst stress at each point, the worst punching under each of the panel's feet, and the
// greatest shear along each of its seams.
pub data Envelope { field: Field, punchings: List<Punching>, shears: List<Shear> }

pub spec fn Envelope.holds(self, flexural_strength: F64) -> Bool {
  every stress in @field.stresses { stress <= flexural_strength }
    and every punching in @punchings { punching.holds() }
}

// It's at least as bad at each point, under each foot and along each seam.
pub spec fn Envelope.shows(self, racked: RackedPanel, filling: Filling, case: Case) -> Bool {
  RackedPanel { floor, panel, .. } = racked
  (bending_in(floor, panel, racked.feet(filling), case) is not some(bending)
      or are_no_lower(@field.stresses, bending.field.stresses))
    and are_no_better(@punchings, punchings_in(floor, panel, racked.feet(:all_loaded), case))
    and are_no_less(@shears, shears_in(floor, panel, racked.feet(filling), case))
}

pub spec fn Envelope.covers(self, other: Envelope) -> Bool {
  are_no_lower(@field.stresses, other.field.stresses)
    and are_no_better(@punchings, other.punchings)
    and are_no_less(@shears, other.shears)
}

spec fn are_no_lower(stresses: [F64], others: [F64]) -> Bool {
  stresses.size == others.size
    and every i, stress in stresses { stress.is_nan() or stress >= others[i] }
}

spec fn are_no_better(punchings: [Punching], others: [Punching]) -> Bool {
  punchings.size == others.size
    and every i, punching in punchings { punching.usage() >= others[i].usage() }
}

spec fn are_no_less(shears: [Shear], others: [Shear]) -> Bool {
  shears.size == others.size and every i, shear in shears { shear >= others[i] }
}

pub simd fn Envelope.include(edit self, other: Envelope) {
  require other.field.stresses.size == @field.stresses.size, other.punchings.size == @punchings.size
  require other.shears.size == @shears.size
  claim @covers(old self) and @covers(other)
  claim every strength: F64 {
    if (old self).holds(strength) and other.holds(strength) { @holds(strength) }
  }

  for i, edit stress in @field.stresses { stress = max(stress, other.field.stresses[i]) }
  for i, edit punching in @punchings { punching = punching.or_worse(other.punchings[i]) }
  for i, edit shear in @shears { shear = max(shear, other.shears[i]) }
}
