// What one solve of a panel finds, and which of several findings is the worst.
import ./demands { Demand, Limit, is_met }
import ./fillings { Filling, Precedence }
import ./floor { Case }

// Usages that agree to eight places are tied, since mirror images differ by the solver's rounding.
const tie_scale = 1e8

// Of two demands that use as much, the one that comes first here is the worse.
table precedence(limit: Limit) -> Int {
  :tipping     => 0
  :bending(_)  => 1
  :punching    => 2
  :lift(_)     => 3
  :pressure(_) => 4
  :shear(_, _) => 5
}

// The worst ranks first, so the usages are negated. Each field settles the ties of those above it.
pub type Rank {
  // This is rounded up, so that a demand that fails never ties with one that passes.
  rounded_usage: F64,
  limit: Int,
  filling: Precedence,
  // Only the forklift's position or the panel can still differ. No rule orders those, so the one
  // that really uses most is reported.
  exact_usage: F64,
}

Rank is Ordered

// The ground's greatest pressure, in MPa, and how much of the panel is off it.
pub data Contact { pressure: F64, lifted_share: F64 }

// The worst that happens to a panel in one filling and case. Punching is always that with all racks
// loaded, which is its worst. There's no punching on a panel without feet, no pressure unless the
// job limits it, no shear unless one of its joints has a capacity, and nothing to say of the ground
// under a panel that tips.
pub data Check {
  filling: Filling,
  case: Case,
  bending: Demand,
  punching: Demand?,
  lift: Demand? = none,
  pressure: Demand? = none,
  shear: Demand? = none,
  contact: Contact? = none,
}

pub fn Check.passes(self) -> Bool {
  is_met(@bending) and is_met(@punching) and is_met(@lift) and is_met(@pressure) and is_met(@shear)
}

pub fn Check.governing(self) -> Demand {
  others = [@punching, @lift, @pressure, @shear].filter_map(demand => demand)
  ([@bending] + others).min_by(demand => @rank(demand)) else panic("there's a demand")
}

// How the check ranks by one of its demands.
pub fn Check.rank(self, demand: Demand) -> Rank {
  Rank {
    rounded_usage: -(demand.usage * tie_scale).ceil(),
    limit: precedence(demand.limit),
    filling: @filling.precedence(),
    exact_usage: -demand.usage,
  }
}

pub fn worst_by(checks: [Check], demand: fn(Check) -> Demand) -> Check {
  checks.min_by(check => check.rank(demand(check))) else panic("there's a check")
}
