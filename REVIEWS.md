# Reviews

## 2027-01-08, at d61a831

**No bug found.** Four known gaps can hurt a user, and are listed below.

### What was tried
- About 950 random floors, with narrow panels, feet at joints, transfer, limits, existing levels and
  extreme numbers. None panicked or hung. The 274 that got levels kept their existing ones, and got
  the same levels when their answer was entered as existing.
- On 87 more, raising the racks one run at a time in the ticket's order gave the same levels. Random
  lower levels passed too.
- Peak stresses on 232 panels, with and without transfer, against a finite-element solver written for
  this review. They were from 1.3% below it to 2.8% above, leaving out those under 0.5 MPa and panels
  that are over 80% lifted. The latter were up to 7% above.
- Odd values of `existing_levels`, repeated fields, odd names, a file cut short or given twice, a
  link, the report as input, a full disk and the largest map. Each was handled or refused.
- A floor of 60 m by 30 m took 51 s with 10 racks, and 173 s with 110.

### For the owner to decide
The first three use the forklift of examples/warehouse.json, with `concrete_mpa` 32, and plates of
140 by 140 with `empty_kn` 1.

1. **A `step_mm` of 50 doesn't find the greatest shear in a joint that runs along an aisle.** The
   step adds no stops across the aisle. Two wheels' strips can begin to overlap a little way from the
   joint, where the forklift never stops.
   - The slab is 6000 by 12000 by 300, on ground of 50. Its one joint, at y = 6000, passes 25 percent
     and has a capacity of 11. One rack wants 3 levels of 10 kN, on feet at x = 1500 and 4200,
     y = 9000 and 10100. The aisle is x = 1000 to 5000, y = 6000 to 8500.
   - Steps of 500, 50 and 10 all give 10.4 kN/m and PASS. Narrow the aisle to start at y = 6091, and
     it gives 13.8 kN/m, 126% and FAIL, with the forklift at (1570, 6151) facing -y. That place is in
     the wider aisle too, so the advised last check was 25% low.
   - The ticket keeps the stops as they are. Should `step_mm` apply across an aisle near a named joint?
2. **Four racks on a panel can pass, and yet fail when two of them are loaded.** That's an ordinary
   state while a tenant fills new racks.
   - The slab is 6000 by 7950 by 250, with no joints, on ground of 20. The wheels have 12, 12 and
     4 kN, and the aisle is x = 0 to 6000, y = 2850 to 4650. Racks A to D want 8, 8, 8 and 10 levels
     of 5 kN. Each has feet at x = 300, 3000 and 5700, and at two y's: 150 and 1250, 1550 and 2650,
     4850 and 5950, and 6250 and 7350.
   - It gives PASS. Add just `existing_levels` of 8 on C and 10 on D, and it gives FAIL, with bending
     at 103%. Four of 26 such floors did this, at 101 to 103%. The report doesn't warn of it.
3. **One empty bay can overload a floor that passed.** In the job that passes in 2, empty D's first
   bay, so that its feet have a `level_kn` of 0 at x = 300 and 2.5 at x = 3000. Bending is then 104%.
   The example passed with any one bay of A, B or C empty.
4. **Bending can peak between the default stops too.** On 5 of 155 random floors with one foot, a step
   of 50 allowed one level fewer than 500 did. The extra level was at 101 to 103%. Should README.md
   advise the last check for every job that's near a limit?

The open question in NOTES.md stands. In the example, `existing_levels` of 6 on A leaves C and D with
no number, though their panels are sound. That errs on the safe side, and the report says why.

## 2027-01-08, at 28be4b9

**Two bugs, both in punching.** Each denies levels that the floor can carry, so that a thicker slab
gets fewer than a thinner one. Neither passes an unsafe floor.

### Bugs
Both jobs have no joints, ground of 50, `concrete_mpa` 32 and the forklift of
examples/warehouse.json. Each has one rack, on plates of 100 by 100 with `empty_kn` 0.3.

1. **Sixteen feet together are given less strength at their faces than one of them has alone.**
   - Input: the slab is 6000 by 4800 by 250. The rack wants 6 levels of 4 kN, on feet at x = 200,
     1000, ... 5800 and y = 150 and 750. The aisle is x = 0 to 6000, y = 2000 to 4500.
   - Right answer: 6 levels and PASS. Each foot then has 29.2 kN. By Eurocode 2, which README.md
     names for this check, the face of a corner foot takes 209 kN, and that of an inner one 419 kN.
     Bending is at 79%, and the worst perimeter, by hand, at 81%.
   - It gives 3 levels, with `punching 107% at (200, 150), forklift away`. Every foot's row reads
     `face`, 16 loads and a capacity of 294.3 kN. That's a face 281 mm long, for a rack of 5.7 m.
     With `existing_levels` of 6 it gives FAIL, at 159%.
   - The same job passes on a slab of 200 or 230. It gets 3 levels on 240, and 5 on 300.
2. **A long rack fails on a perimeter that most of its load can't cross.**
   - Input: the slab is 12000 by 6000 by 300. The rack wants 8 levels of 2 kN, on feet at x = 300,
     1200, ... 11100 and y = 300, 900, 1100 and 1700. The aisle is x = 0 to 12000, y = 3000 to 5500.
   - Right answer: 8 levels and PASS, as it gives on a slab of 250 or 260, with punching at 28% or
     less. On 300, bending at 8 levels is at 50%.
   - It gives 5 levels, with `punching 107% at (300, 300), forklift away`. With `existing_levels` of
     6 it gives FAIL, with 767.5 kN from 52 feet against 723.8 kN. That capacity is one line across
     the panel, at x = 11600. Only 2.4 m² of slab lies beyond it, and the report's greatest ground
     pressure is 52 kPa, so at most 125 kN can cross it.
   - NOTES.md does leave out the ground's push inside a perimeter, and allows one straight line on
     "a narrow panel". It's listed as a bug because this panel isn't narrow, the force is six times
     what's possible, and no owner would have a floor condemned for being thicker.
   - Heavier racks meet it too. On a slab 12000 square, put feet at x = 400, 1800, ... 11600 and
     y = 400, 1400, ... 8400, with plates of 140 by 140, `empty_kn` 1 and 4 levels of 10 kN. The aisle
     is x = 0 to 12000, y = 8600 to 11800. It passes on 300, 400 and 420, and gets 0 levels on 450.

### What else was tried
- 167 random floors, with joints, transfer and limits. Each was also run with x and y swapped,
  mirrored, and with the forklift's point moved and its wheels and the feet listed in another order.
  The levels, stresses, pressures, shears and punching checks never differed.
- Bending and ground pressure between the stops across an aisle, on 45 floors. Stops 200 mm apart
  added at most 3.7% to a stress, and at most 1.6% on all but one floor. They added no pressure.
- A byte order mark, UTF-16, CRLF, `null`s, numbers in odd forms, lists of the wrong length, Arabic
  and Persian names, deep nesting and bad arguments. Each was handled or refused.
- 216 shelving feet in line on one panel took 5 s on a slab of 260, and 28 s on 270.

The four gaps for the owner in the review above still stand.
