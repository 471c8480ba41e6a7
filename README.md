# Warehouse Floor Slab Check

`slabcheck` tells an engineer how many loaded levels each rack can have on an existing concrete
warehouse floor. You describe the slab, its joints, the ground, the racks and a forklift in a job
file. It checks the floor with the forklift at many places along the aisles, and prints a stress map,
the worst forklift positions, a punching check for each foot, and the allowable levels.

Before you rely on a result, read
[what can still overload a floor that passes](#what-can-still-overload-a-floor-that-passes).

## Running it

From this folder, build the program and run it on the example, which takes a few seconds:

    stet build -o tmp/slabcheck
    tmp/slabcheck examples/warehouse.json

The report ends like this:

    ALLOWABLE LOADED LEVELS
    Rack  Wanted  Allowable  With one more level
    A          6          5  panel 3-1, bottom-face bending 106% at (12300, 1800), forklift at (12570, 2060) facing -y, B empty
    B          6          4  panel 1-1, bottom-face bending 105% at (4200, 5850), forklift at (4070, 4440) facing +y
    C          6          4  panel 1-2, bottom-face bending 105% at (4200, 6150), forklift at (4070, 7560) facing -y
    D          6          6  -

    LIMITED: not every rack can have the levels that were asked for.

So rack A can have five of the six levels that were wanted. A sixth would bend panel 3-1 to 106% of
its strength, with the forklift at the place shown and rack B empty. That last column always gives
the worst check with one more level, of all that the program tries.

With no file it reads standard input, and `--map-size 300` draws a larger map. It exits with 0 if
every rack gets the levels that were asked for, 1 if not, 2 if the job is refused, and 3 if the
report couldn't be written. A closed pipe ends it with 141.

## The job file

Start from [examples/warehouse.json](examples/warehouse.json). Lengths are whole millimetres from
one corner of the slab, and loads are unfactored.

| Field | Meaning |
|-|-|
| `slab.size_mm`, `thickness_mm` | The size along x and y, and a thickness of 50 to 1000 |
| `slab.concrete_mpa` | The characteristic **cylinder** strength, such as 32 for C32/40 |
| `slab.flexural_mpa` | Optional: a measured flexural strength, in place of the code's |
| `joints.x_mm`, `y_mm` | Where joints cross the slab. Write `"joints": {}` for none |
| `joints.transfer[].x_mm`, `y_mm` | Optional: joints that pass load. An entry names at least one, and no joint is named twice |
| `joints.transfer[].percent` | How much a load at the joint passes, a whole number from 1 to 25 |
| `joints.transfer[].capacity_kn_per_m` | Optional: the greatest shear, a whole number from 1 to 1000. Without it, shear is only printed |
| `ground_mpa_per_m` | The modulus of subgrade reaction. 0.05 N/mm³ is 50 |
| `racks[].name`, `levels` | A rack, and how many loaded levels are wanted on it in all, up to 100 |
| `racks[].existing_levels` | Optional: the loaded levels that it has today. A whole number from 0 to its `levels`, and 0 by default |
| `racks[].feet[].x_mm`, `y_mm` | A foot is centred at every pairing of an x and a y |
| `racks[].feet[].plate_mm` | The base plate's size along x and y |
| `racks[].feet[].empty_kn`, `level_kn` | The load **on each foot** from the empty rack, and from each level |
| `forklift[].ahead_mm`, `left_mm` | A wheel's centre, from the point of the forklift that reports will name |
| `forklift[].contact_mm`, `load_kn` | The length and width of its contact, and its load |
| `aisles[].name`, `x_mm`, `y_mm` | The rectangle that the wheels stay in. It runs along its longer side |
| `aisles[].step_mm` | Optional: the step between positions, 500 by default |
| `factors.rack`, `forklift`, `concrete` | Optional: safety factors, 1.2, 1.6 and 1.5 by default |
| `limits.lift_mm` | Optional: how far a panel may rise clear of the ground. A whole number from 1 to 25, and 5 by default |
| `limits.ground_kpa` | Optional: the greatest ground pressure, a whole number from 1 to 10000. Without it, pressure isn't checked |

## Racks that are already in use

Give a rack its `existing_levels` to see what can be added without unloading it. Wanted and Allowable
are still totals. If any rack has existing levels, the table shows them:

    Rack  Existing  Wanted  Allowable  With one more level
    New          0       6          0  panel 1-1, bottom-face bending 103% at (2500, 1583), forklift at (2500, 2700) facing +x
    Old          6       6          6  -

**If the floor doesn't carry the existing levels, no rack is given a number.** The report shows the
floor at those levels, lists each panel that fails and ends with FAIL, and the exit code is 1. A
floor that fails even with the racks empty is shown empty.

## Joints that pass load

A joint is a free edge unless `transfer` names it:

    "joints": {
      "x_mm": [6000, 12000], "y_mm": [6000],
      "transfer": [{"x_mm": [6000], "y_mm": [6000], "percent": 25, "capacity_kn_per_m": 40}]
    }

We suggest **15 percent for interlock, and 25 for sound dowels.** A foot or a wheel at the joint
passes that share of its force to the panel across it. The share falls evenly to nothing at a clear
gap of one radius of relative stiffness. It acts on a strip each side of the joint, up on the load's
own panel and down on the other. [NOTES.md](NOTES.md) has the details.

**This is a design rule, not a solution of joined panels.** At 25 percent, on 100 layouts, the
project's owner found its peak stress from 13% below to 15% above that of panels tied by shear
springs, and typically 5% above.

The report gains a JOINTS table, with each named joint's greatest shear at the tested positions.

**Naming both joints of a narrow panel can fail it.** With joints at x = 2000 and 2400,
[test/small.json](test/small.json) gets 3 and 2 levels. With both named at 25 percent it fails with
the racks empty, as the panel between them lifts 21 mm. Naming either one alone fails it too.

An aisle *follows* a named joint that runs the same way, and is in it or less than one radius of
relative stiffness from its side. There the forklift also stops at each step across the aisle.

## What it checks

Each panel is solved as a plate on springs that let go where it lifts. The racks rise from their
existing levels, all by one level together while the floor passes these checks, and then singly, in
the order listed.

- **Bending.** The principal tension on both faces must stay within the design flexural strength of
  plain concrete, so bars and fibres earn nothing. The strips along joints count as contacts. Small
  contacts get Westergaard's equivalent size.
- **Punching.** Each foot is checked alone at its face and on the perimeter at 2d, as in Eurocode 2.
  Edges shorten those. Feet and wheels whose perimeters overlap are also checked together, on the
  perimeter only. That's done for every combination whose rectangle is at most 2l along x and at
  most 2l along y, where l is the radius of relative stiffness. A foot's row shows the worst check
  that it's in. The ground's push inside a perimeter is left out, so closely packed feet still err on
  the safe side, and **a thicker slab can sometimes get fewer levels.**
- **Lift and ground pressure.** Under the factored loads, a panel may reach the job's limits, but
  fails if it exceeds one.
- **Shear in joints.** The net force per metre of the strips may reach a joint's capacity. If it
  exceeds that anywhere, both panels there fail.
- **Fillings.** One rack's load can relieve the slab under another. So each panel is checked in
  several *fillings* of the racks that stand on it or pass load to it. Those are all loaded,
  `all empty`, each one empty (`B empty`) and each one loaded alone (`only B loaded`). Where there
  are exactly four, it's also checked with each pair loaded alone (`only C and D loaded`), so up to
  four racks are tried in every combination. An empty rack keeps its `empty_kn`. The map and the
  tables show the worst filling. The `At` cells and the last column name it, unless it's all loaded.
- **Forklift positions.** Along an aisle it stops at each step and at both ends. Across it, it takes
  both sides and the middle, and each step too if the aisle follows a named joint. Each wheel is also
  put on both sides of each joint, and in line with each nearby foot, whether that's beside the aisle
  or beyond its end. It faces both ways, and toward the racks where it fits.

## What can still overload a floor that passes

The checks and the proofs cover only the fillings and the forklift positions that are listed above.
- **The forklift can be between its stops,** where bending and a joint's shear can both peak. **For
  any job that's near a limit, run it again with each aisle's `step_mm` at 50.** On 2 of 80 floors
  with one foot, that allowed one level fewer than the default did, and the extra level was at 101%.
  On 39 joints, against a step of 10, the project's owner found the default step's shear up to 36%
  low, and more than 10% low on seven. A step of 50 was at most 5% low.
- **One bay of a rack can be empty.** A rack is only tried all loaded or all empty. Emptying one end
  bay took 5 of 17 floors with four racks to 101% at their allowable levels.
- **Five or more racks on a panel can be loaded in a combination that isn't tried,** such as two
  loaded and three empty. A rack that only passes load to the panel counts toward the five.
- **The real stress can be above the computed one.** It's usually within a few percent of a plate on
  springs, but can be 10 to 15% out on a small panel that's mostly off the ground. Passing load across
  joints is a design rule, which has given stresses up to 13% below those of joined panels.
- **Some things are left out.** The program ignores curling, shrinkage, temperature and a second
  forklift. It works out no joint's capacity, so shear is only checked against one that you give,
  and so is ground pressure.

[NOTES.md](NOTES.md) has the finer rules.

## How long it takes

These times are all from one machine with four cores.

| Floor | With free joints | With every joint named |
|-|-:|-:|
| The example, which is 18 m by 12 m | 6 s | 18 s |
| 120 m by 60 m in 6 m panels, as in [slow/transfer.sh](slow/transfer.sh) | 4 min | 20 min |

Large panels with many racks take the longest, since each further rack brings two more fillings. A
single panel of 30 m with ten racks can take 40 minutes or more. Existing levels add about a third,
and fifty feet that are close together and out of line add a few seconds. An aisle that follows a
named joint has stops across it too, so halving its `step_mm` can take up to four times as long. Two
such aisles of 17 m took 30 s at a step of 500, and 13 minutes at 50.

## What is proved, and what is only tested

The floor *carries* some levels if all of this holds, under the factored loads of the feet, the
wheels and their strips:
- No panel tips, and every computed stress is within its strength.
- The computed lift and ground pressure are within the job's limits.
- Every joint's shear is within any capacity.
- With all racks loaded, every punching force is within its strength.

That has to hold in each of a panel's fillings, with no forklift and at every tested position where a
wheel is on the panel or passes load to it. The definition is in
[src/carrying.stet](src/carrying.stet).

**These things are proved,** for every run that finishes, from the job as it was read:
- **Levels.** They're whole numbers, from each rack's existing levels to what was asked for, and the
  floor carries them. If a rack gets fewer than it asked for, the floor doesn't carry one more on
  that rack with the others as they are. Levels are given if the floor carries the racks both empty
  and at their existing levels, and otherwise none are. The total may not be the greatest possible.
- **Fillings.** If up to four racks stand on a panel or pass load to it, it carries the allowable
  levels whichever of them are loaded or empty.
- **Punching.** A foot's face bears only its own load. A foot fails just when it does alone, or on
  the perimeter of a group that was found around it, and no such group is longer than the limit.
  Finding the groups, and that the limit is 2l, are only tested.
- **Feet and panels.** The job's joints divide the slab, and each panel is listed once and solved at
  its own size. Each of the job's feet is placed once, with its own rack, plate and loads, wholly on
  one panel. A job is refused if a foot straddles a joint, hangs off the slab or overlaps another.
  Placing the feet refuses nothing else but a joint that's off the slab or a panel that's too narrow.
- **Ground.** Its pressure is never negative, and is zero at each spring where the settled shape has
  lifted. The stresses are taken from that same shape, plus a local correction around each load.
  The lift and pressure that are checked against the limits are at least those at every spring.
  Converting that pressure to kPa, to the nearest pascal, is only tested.
- **Forklift.** Every position has all of the job's wheels, with their loads, inside its aisle. It's
  driven both ways along every aisle. For any place where it fits, facing along x or y, it's tried
  with that heading less than a step away along the aisle. If the aisle follows a named joint, that
  position is less than a step away across it too, and otherwise it may be much further. Finding
  those aisles is only tested.
- **Wheels at joints.** The panels' parts of a wheel add up to exactly its area, and each part has
  its area's share of the load, but for rounding.
- **Passed loads.** Load can cross the whole length of each named joint, and no other. The two
  panels there work from the same passed forces, which leave out no foot that's near enough. Each
  force has two strips, and one pushes up just as hard as the other pushes down. Putting those on
  the panels is only tested.
- **Shear in joints.** At the allowable levels, the computed shear is within the capacity all along
  the joint, but for rounding to a millionth of a kN/m.
- **Report.** The map and the punching rows are made from the results at the allowable levels, and
  none of those is a failure. If no levels are given, they're made from the state that fails: the
  empty racks, or else the existing levels. No tested position is worse than those results, and no
  filling is worse than the map's. After a report, the exit code is 0 only if the floor carries all
  that was asked for.

**These are checked on every solve** of a panel that doesn't tip. The run stops if one doesn't hold:
- The ground's push balances the loads, in force and in moment, to 0.1% of their total size.
- No spring has to pull to hold the settled shape. The slab's bending and the ground's push meet the
  load all over the panel, to 0.01% of the largest force or else to a billionth of the load's energy.
- Every stress is a number.

**The rest is only tested:**
- The computed stresses match Westergaard's formulas to 3% in the middle of a panel and 6% at an
  edge, Ioannides' to 3% at a corner, and a mesh that's fine everywhere to 2%. That last test covers
  the local correction, which is worked out on attached springs. Lifting matches the exact answers
  for a rigid footing and a weightless beam, and tipping matches the footing's.
- A load keeps its force and its centre when it's resized for the solver. The checks on every solve
  use the resized loads, so they wouldn't notice a loss there.
- The levels that the computed lift and pressure allow on a rigid footing match its formulas to 10%
  of the limit.
- The racks rise in the order that's described above, and `existing_levels` of 0 is the same as
  leaving it out.
- Each filling empties the racks that its name says.
- Emptying a rack never makes punching worse, which is why that's only worked out all loaded.
- The strengths and the punching perimeters match the code's table and hand calculations. The loads
  that share a perimeter match those of a version that tries every choice of them.
- A further foot or wheel never makes a foot's punching look safer.
- Hand calculations and the plain version below agree on which feet and wheels are near enough to
  pass load, how much they pass, the size of their strips, and the shear that those add up to.
- Each strip is put on its panel once, so that joined panels bear just what stands on them. The quick
  way to solve a strip matches the usual one.
- The forklift also stops at an aisle's sides, middle and ends, at joints and in line with feet.
  Steps are counted from the lowest place, and naming a joint takes no stop away.
- The job is read correctly, and an aisle or a panel that's too large is refused only when it should
  be.
- The map and the tables show the right numbers. On random floors of four panels, with and without
  transfer and existing levels, the printed levels, stresses, shears, fillings and punching checks
  match those of a slow, plain version, and so does the worst check with one more level.
- A run finishes, and isn't stopped by one of the checks on every solve.
