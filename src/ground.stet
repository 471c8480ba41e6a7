// Settles a plate onto ground that can push but can't pull.
//
// The settled shape is the one with the least energy. That energy is convex, so it's found by
// conjugate gradients, with the plate on attached springs as the preconditioner. One factorization
// then serves every load and every pattern of contact.
import math
import ./banded { add_scaled }
import ./mesh { Grid, Interval, Patch }
import ./plate { Plate }

// The search ends when the error's energy is this share of the load's.
const energy_tolerance = 1e-12

// What a shape may leave unmet: a share of the largest force, or else of the load's energy. The
// latter is the search's own measure, with room for the rounding that builds up there.
const unmet_force_tolerance = 1e-4
const unmet_energy_tolerance = 1e-9

// The share of the load that the ground's reaction may be out by.
const balance_tolerance = 1e-3

// Ordinary loads take about ten steps, and the most extreme a few thousand.
const max_steps = 100_000
const max_line_steps = 50

data Spring { x: F64, y: F64, area: F64 }

pub type Ground { pub readonly plate: Plate, springs: List<Spring>, grid: Grid }

pub data Settled {
  shape: List<F64>,
  settlements: List<F64>,  // How far the plate has sunk at each spring. Lift is negative.
  pressures: List<F64>,    // How hard the ground pushes up at each spring, in MPa.
}

pub fn Ground.new(take plate: Plate) -> Ground {
  // Shorter cells are so stiff that rounding can swamp the few springs under a tipping plate.
  require min(plate.mesh.x.cell_length(), plate.mesh.y.cell_length())
    >= plate.properties.thickness / 4.0

  xs = plate.mesh.x.simpson_stations()
  ys = plate.mesh.y.simpson_stations()
  springs = ys.flat_map(y => xs.map(x => Spring { x: x.at, y: y.at, area: x.length * y.length }))
  grid = plate.mesh.grid(xs.map(x => x.at), ys.map(y => y.at), :value, :value)
  Ground { plate, springs, grid }
}

fn pressure(stiffness: F64, settlement: F64) -> F64 {
  // The ground lets go wherever the slab has lifted.
  claim if stiffness >= 0.0 and settlement <= 0.0 { result == 0.0 }

  push = stiffness * settlement
  if push > 0.0 { push } else { 0.0 }
}

// Settles the plate under its own weight and the patches. Returns none if it tips, which is when
// part of it rises by more than `max_lift` on the way.
pub fn Ground.settle(self, patches: [Patch], max_lift: F64) -> Settled? {
  // The ground never pulls the slab down.
  claim if result is some(settled) {
    every push in settled.pressures { push >= 0.0 }
  }

  // It pushes back wherever the shape sinks into it, and does nothing where that has lifted.
  claim if result is some(settled) { @is_spring_push(settled) }

  // With that push alone, the shape is in balance all over. This is checked on every call.
  claim if result is some(settled) {
    @holds_shape(settled, @plate.mesh.forces(@with_own_weight(patches)))
      and @balances(settled.pressures, @with_own_weight(patches))
  }

  loads = @with_own_weight(patches)
  forces = @plate.mesh.forces(loads)
  settled = @resting_in(try @least_energy_shape(forces, max_lift))
  if not @balances(settled.pressures, loads) {
    panic("the ground's push doesn't balance the loads")
  }

  if not @holds_shape(settled, forces) { panic("the ground's push doesn't hold the slab's shape") }
  settled
}

spec fn Ground.is_spring_push(self, settled: Settled) -> Bool {
  stiffness = @plate.properties.ground_stiffness
  sunk = @settlements(settled.shape)
  identical(settled.settlements, sunk)
    and settled.pressures.size == sunk.size
    and every i, push in settled.pressures {
      (not (stiffness >= 0.0 and sunk[i] <= 0.0) or push == 0.0)
        and (not (stiffness * sunk[i] > 0.0) or push == stiffness * sunk[i])
    }
}

fn Ground.resting_in(self, take shape: List<F64>) -> Settled {
  stiffness = @plate.properties.ground_stiffness
  settlements = @settlements(shape)
  pressures = settlements.map(settlement => pressure(stiffness, settlement))
  Settled { shape, settlements, pressures }
}

// How far the plate's highest point is clear of the ground.
pub fn Settled.lift(self) -> F64 {
  claim every settlement in @settlements { not -settlement > result }

  max(-(@settlements.min() else panic("a plate has springs")), 0.0)
}

// The share of the plate's area that's off the ground.
pub fn Ground.lifted_share(self, settled: Settled) -> F64 {
  lifted = math.sum_of_pairs(@springs, settled.pressures, (spring, push) => {
    if push == 0.0 { spring.area } else { 0.0 }
  })

  lifted / (@plate.mesh.x.length * @plate.mesh.y.length)
}

fn Ground.with_own_weight(self, patches: [Patch]) -> List<Patch> { patches + [@own_weight()] }

fn Ground.own_weight(self) -> Patch {
  x = Interval { low: 0.0, high: @plate.mesh.x.length }
  y = Interval { low: 0.0, high: @plate.mesh.y.length }
  volume = x.length() * y.length() * @plate.properties.thickness
  Patch { x, y, force: volume * @plate.properties.unit_weight }
}

fn Ground.settlements(self, shape: [F64]) -> List<F64> { @plate.mesh.evaluate(@grid, shape) }

// Whether the pressures match the loads in total force, and in moment about both axes.
fn Ground.balances(self, pressures: [F64], loads: [Patch]) -> Bool {
  // Upward strips can cancel nearly all of a load, but not the solver's error under it.
  total = math.sum_of(loads, load => load.force.abs())
  var force = math.sum_of(loads, load => load.force)
  var x_moment = math.sum_of(loads, load => load.force * load.x.middle())
  var y_moment = math.sum_of(loads, load => load.force * load.y.middle())
  for i, spring in @springs {
    push = pressures[i] * spring.area
    force -= push
    x_moment -= push * spring.x
    y_moment -= push * spring.y
  }

  errors = [force, x_moment / @plate.mesh.x.length, y_moment / @plate.mesh.y.length]
  errors.all(error => error.abs() <= balance_tolerance * total)
}

// Whether the load on each coefficient is met by the slab's bending and the ground's push. A shape
// that needs a spring to pull leaves that pull unmet, even if the whole panel balances.
fn Ground.holds_shape(self, settled: Settled, forces: [F64]) -> Bool {
  pushes = List.filled_by(@springs.size, i => settled.pressures[i] * @springs[i].area)
  var unmet = copy forces
  add_scaled(edit unmet, -1.0, @plate.mesh.gather(@grid, pushes))
  add_scaled(edit unmet, -1.0, @plate.bending_forces(settled.shape))
  largest = forces.max() else panic("a plate has coefficients")
  if unmet.all(force => force.abs() <= unmet_force_tolerance * largest) { return true }

  // A stiff plate hardly feels a larger force. Finding out how much it does costs another solve.
  math.dot(unmet, @plate.deflect(unmet)) <= unmet_energy_tolerance * math.dot(forces, settled.shape)
}

simd fn Ground.least_energy_shape(self, forces: [F64], max_lift: F64) -> List<F64>? {
  var shape = @plate.deflect(forces)
  var settlements = @settlements(shape)
  if settlements.all(settlement => settlement >= 0.0) { return shape }

  // With K as the stiffness on attached springs, `unbalanced` is forces - K shape, and `resistance`
  // is K direction. Both are updated along with those, since only K's factor is kept.
  zeros = List.filled(shape.size, 0.0)
  var unbalanced = copy zeros, direction = copy zeros, resistance = copy zeros
  var last_residual = zeros, last_error = F64.infinity()
  tolerance = energy_tolerance * math.dot(forces, shape)
  for _ in 0..max_steps {
    if settlements.any(settlement => settlement < -max_lift) { return none }
    var residual = @released_forces(settlements)
    add_scaled(edit residual, 1.0, unbalanced)
    descent = @plate.deflect(residual)
    error = math.dot(descent, residual)
    if error <= tolerance { return shape }

    // This is Polak and Ribière's rule, which starts afresh when the contact has changed much.
    kept = max((error - math.dot(descent, last_residual)) / last_error, 0.0)
    for i in 0..shape.size {
      direction[i] = descent[i] + kept * direction[i]
      resistance[i] = residual[i] + kept * resistance[i]
    }

    movements = @settlements(direction)
    drive = math.dot(direction, unbalanced)
    step = @best_step(settlements, movements, drive, math.dot(direction, resistance))
    add_scaled(edit shape, step, direction)
    add_scaled(edit settlements, step, movements)
    add_scaled(edit unbalanced, -step, resistance)
    last_residual = residual
    last_error = error
  }

  panic("the slab didn't settle")
}

// The upward forces that cancel the pull of every stretched spring.
fn Ground.released_forces(self, settlements: [F64]) -> List<F64> {
  stiffness = @plate.properties.ground_stiffness
  pulls =
    List.filled_by(@springs.size, i => stiffness * @springs[i].area * min(settlements[i], 0.0))
  @plate.mesh.gather(@grid, pulls)
}

// How far to go in a direction to reach the least energy, by Newton's method. A step of 1 moves the
// springs by `movements`. If none of them could let go, the answer would be `drive / stiffness`.
fn Ground.best_step(self, settlements: [F64], movements: [F64], drive: F64, stiffness: F64) -> F64 {
  var step = 0.0
  for _ in 0..max_line_steps {
    var net_drive = drive, net_stiffness = stiffness
    for i, movement in movements {
      if settlements[i] + step * movement < 0.0 {
        force = @plate.properties.ground_stiffness * @springs[i].area * movement
        net_drive += force * settlements[i]
        net_stiffness -= force * movement
      }
    }

    next = net_drive / net_stiffness
    if next == step { break }
    step = next
  }

  step
}
