// What one solve of a panel finds, and which of several findings is the worst.
import ./demands { Demand, Limit, is_met }
import ./fillings { Filling, Precedence }
import ./floor { Case }

// Usages that agree to eight places are tied, since mirror images differ by the solver's rounding.
const tie_scale = 1e8

// Of two demands that use as much, the one that comes first here is the worse.
table precedence(limit: Limit) -> Int {
  :tipping     => 0
  :bending(_)  => 1
  :punching    => 2
  :lift(_)     => 3
  :pressure(_) => 4
  :shear(_, _) => 5
}

// The worst ranks first, so the usages are negated. Each field settles the ties of those above it.
pub type Rank {
  // This is rounded up, so that a demand that fails never ties with one that passes.
  rounded_usage: F64,
  limit: Int,
  filling: Precedence,
  // Only the forklift's position or the panel can still differ. No rule orders those, so the one
  // that really uses most is reported.
  exact_usage: F64,
}

Rank is Ordered

// What's found in a panel that comes to rest on the ground. There's no `pressure` unless the job
// limits it.
pub data Settled {
  bending: Demand,
  lift: Demand,
  pressure: Demand?,
  ground_mpa: F64,    // The ground's greatest pressure.
  lifted_share: F64,  // How much of the panel is off the ground.
}

pub type Movement = settles(Settled) | tips(Demand)

// The worst that happens to a panel in one filling and case. Punching is always that with all racks
// loaded, which is its worst. There's no punching on a panel without feet, and no shear unless one
// of its joints has a capacity.
pub data Check {
  filling: Filling,
  case: Case,
  movement: Movement,
  punching: Demand?,
  shear: Demand?,
}

// This is none if the panel tips.
pub fn Check.settled(self) -> Settled? {
  if @movement is :settles(settled) { settled } else { none }
}

pub fn Check.passes(self) -> Bool {
  @movement is :settles(settled)
    and is_met(settled.bending)
    and is_met(settled.lift)
    and is_met(settled.pressure)
    and is_met(@punching)
    and is_met(@shear)
}

pub fn Check.governing(self) -> Demand {
  match @movement {
    :tips(tipping) => tipping
    :settles(settled) => {
      demands: [Demand?; 5] = [settled.bending, @punching, settled.lift, settled.pressure, @shear]
      demands.filter_map(demand => demand).min_by(demand => @rank(demand))
        else panic("there's a demand")
    }
  }
}

pub fn Check.bending_or_tipping(self) -> Demand {
  match @movement {
    :settles(settled) => settled.bending
    :tips(tipping) => tipping
  }
}

// How the check ranks by one of its demands.
pub fn Check.rank(self, demand: Demand) -> Rank {
  Rank {
    rounded_usage: -(demand.usage * tie_scale).ceil(),
    limit: precedence(demand.limit),
    filling: @filling.precedence(),
    exact_usage: -demand.usage,
  }
}

pub fn worst_by(checks: [Check], demand: fn(Check) -> Demand) -> Check {
  checks.min_by(check => check.rank(demand(check))) else panic("there's a check")
}
