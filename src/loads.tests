import math
import random
import ./job { Aisle, Feet, Job, Joints, Rack, Transfer, TransferPercent }
import ./samples { small_job }

// Six panels, so small that most loads are near several joints. The one at x = 1200 is free.
fn jointed_job(seed: u64, percent: TransferPercent) -> Job {
  var rng = random.new(seed), job = small_job()
  job.slab.size_mm = (1800, 1200)
  job.joints = Joints {
    x_mm: [600, 1200],
    y_mm: [600],
    transfer: [Transfer { x_mm: [600], percent }, Transfer { y_mm: [600], percent: 25 }],
  }

  job.racks = [("A", 50), ("B", 800)].map(((name, y)) => {
    feet = Feet {
      x_mm: [50, 650, 1250].map(x => x + rng.below(501)),
      y_mm: [y + rng.below(351)],
      plate_mm: (100, 100),
      empty_kn: rng.float(),
      level_kn: 20.0 * rng.float(),
    }

    Rack { name, levels: 3, feet: [feet] }
  })

  south = 450 + rng.below(100)
  job.aisles = [Aisle { name: "A", x_mm: (0, 1800), y_mm: (south, south + 200), step_mm: 170 }]
  job
}

fn total(loads: [Load]) -> F64 { math.sum_of(loads, load => load.force) }

test "panels that are joined bear just what stands on them, and none of it crosses a free joint" (
  seed: u64,
  percent: TransferPercent,
) {
  floor = Floor(jointed_job(seed, percent))
  cases = List.filled_by(floor.positions.size, number => Case.at(number)) + [Case.away]
  for _, joined in floor.panels.group_by(panel => panel.id.column == 2) {
    for case in cases {
      var made = 0.0
      for panel in joined {
        feet = RackedPanel { floor, panel, levels: [3, 1] }.feet(:all_loaded)
        made += total(rack_loads(floor, panel, feet)) - total(feet.own)

        // At any other position, the panel is taken to have no forklift.
        if not panel.cases.has(case) { continue }
        loads = forklift_loads(floor, panel, case)
        made += total(loads) - total(wheels_on(floor, panel.area, case))
        expect loads.all(load => panel.area.holds(load.area))
      }

      expect made.is_near(0.0, 1e-6)
    }
  }
}
