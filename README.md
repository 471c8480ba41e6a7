# Warehouse Floor Slab Check

`slabcheck` works out how many loaded levels each rack can have on a concrete floor. It solves each
panel as a plate on springs that let go where it lifts, and tries a forklift along the aisles. It
prints a stress map, the worst forklift positions, a punching check for each foot, and the levels.

    stet build -o tmp/slabcheck
    tmp/slabcheck examples/warehouse.json

The report ends like this:

    ALLOWABLE LOADED LEVELS
    Rack  Wanted  Allowable  With one more level
    A          6          5  panel 1-1, bottom-face bending 102% at (4200, 1800), forklift at (4200, 2570) facing +x
    B          6          4  panel 1-1, bottom-face bending 105% at (4200, 5850), forklift at (4070, 4440) facing +y
    C          6          4  panel 1-2, bottom-face bending 105% at (4200, 6150), forklift at (4070, 7560) facing -y
    D          6          6  -

    LIMITED: not every rack can have the levels that were asked for.

With no file it reads standard input, and `--map-size 300` draws a larger map. It exits with 0 if
every rack gets the levels that were asked for, 1 if not, 2 if the job is refused, and 3 if the
report couldn't be written.

On four cores, the example takes under a second, and a floor of 120 m by 60 m in 6 m panels about 20
seconds. Large panels are slower: one that's 30 m square takes about three minutes.

## The job file

Start from [examples/warehouse.json](examples/warehouse.json). Lengths are whole millimetres from
one corner of the slab, and loads are unfactored.

| Field | Meaning |
|-|-|
| `slab.size_mm`, `thickness_mm` | The size along x and y, and a thickness of 50 to 1000 |
| `slab.concrete_mpa` | The characteristic **cylinder** strength, such as 32 for C32/40 |
| `slab.flexural_mpa` | Optional: a measured flexural strength, in place of the code's |
| `joints.x_mm`, `y_mm` | Where joints cross the slab. Write `"joints": {}` for none |
| `ground_mpa_per_m` | The modulus of subgrade reaction. 0.05 N/mm³ is 50 |
| `racks[].name`, `levels` | A rack, and how many loaded levels are wanted on it, up to 100 |
| `racks[].feet[].x_mm`, `y_mm` | A foot is centred at every pairing of an x and a y |
| `racks[].feet[].plate_mm` | The base plate's size along x and y |
| `racks[].feet[].empty_kn`, `level_kn` | The load **on each foot** from the empty rack, and from each level |
| `forklift[].ahead_mm`, `left_mm` | A wheel's centre, from the point of the forklift that reports will name |
| `forklift[].contact_mm`, `load_kn` | The length and width of its contact, and its load |
| `aisles[].name`, `x_mm`, `y_mm` | The rectangle that the wheels stay in. It runs along its longer side |
| `aisles[].step_mm` | Optional: the step between positions, 500 by default |
| `factors.rack`, `forklift`, `concrete` | Optional: safety factors, 1.2, 1.6 and 1.5 by default |

## What it checks

- **Bending.** The principal tension on both faces must stay within the design flexural strength of
  plain concrete. Joints are free edges. Small contacts get Westergaard's equivalent size.
- **Punching.** Each foot is checked at its face and on the perimeter at 2d, as in Eurocode 2. Edges
  shorten those, and feet and wheels whose perimeters overlap are also checked together.
- **Forklift positions.** Along an aisle it stops at each step, at both ends, and with each wheel
  abreast of each nearby foot. Across it, it takes both sides and the middle. Each wheel is also put
  on both sides of each joint. It faces both ways, and toward the racks where it fits.

It leaves out reinforcement, dowels, curling and partly filled racks. Read the open questions in
[NOTES.md](NOTES.md) before relying on a result.

## How far to trust it

**Proved,** for every run that finishes:
- The ground's pressure is never negative.
- Each foot that's placed is wholly on one panel, across no joint, and is among that panel's feet.
- At the allowable levels, with all racks loaded together, each panel's computed bending and
  punching pass with no forklift, and at every tested position that puts a wheel on that panel.
- The levels are whole numbers, from 0 to what was asked for.
- Each position that's made for an aisle has all the wheels inside it.

**Checked on every run,** which stops if they don't hold:
- The ground's push balances the loads, in force and in moment, to 0.1%.
- A rack that gets fewer levels than were asked for fails a check with one more.

**Only tested:**
- The stresses. They match Westergaard's formulas to 3% in the middle of a panel and 6% at an edge,
  Ioannides' to 3% at a corner, and a mesh that's fine everywhere to 2%. Lifting matches the exact
  answers for a rigid footing and a weightless beam.
- The strengths and punching perimeters, against the code's table and hand calculations.
- Reading the job, placing all of its feet, listing the panels, choosing the positions, factoring
  the loads, sharing a wheel across a joint, comparing a stress with its strength, and printing the
  report.
