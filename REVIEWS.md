# Reviews

## 2027-01-08, at d61a831

**No bug found.** Four known gaps can hurt a user, and are listed below.

### What was tried
- About 950 random floors, with narrow panels, feet at joints, transfer, limits, existing levels and
  extreme numbers. None panicked or hung. The 274 that got levels kept their existing ones, and got
  the same levels when their answer was entered as existing.
- On 87 more, raising the racks one run at a time in the ticket's order gave the same levels. Random
  lower levels passed too.
- Peak stresses on 232 panels, with and without transfer, against a finite-element solver written for
  this review. They were from 1.3% below it to 2.8% above, leaving out those under 0.5 MPa and panels
  that are over 80% lifted. The latter were up to 7% above.
- Odd values of `existing_levels`, repeated fields, odd names, a file cut short or given twice, a
  link, the report as input, a full disk and the largest map. Each was handled or refused.
- A floor of 60 m by 30 m took 51 s with 10 racks, and 173 s with 110.

### For the owner to decide
The first three use the forklift of examples/warehouse.json, with `concrete_mpa` 32, and plates of
140 by 140 with `empty_kn` 1.

1. **A `step_mm` of 50 doesn't find the greatest shear in a joint that runs along an aisle.** The
   step adds no stops across the aisle. Two wheels' strips can begin to overlap a little way from the
   joint, where the forklift never stops.
   - The slab is 6000 by 12000 by 300, on ground of 50. Its one joint, at y = 6000, passes 25 percent
     and has a capacity of 11. One rack wants 3 levels of 10 kN, on feet at x = 1500 and 4200,
     y = 9000 and 10100. The aisle is x = 1000 to 5000, y = 6000 to 8500.
   - Steps of 500, 50 and 10 all give 10.4 kN/m and PASS. Narrow the aisle to start at y = 6091, and
     it gives 13.8 kN/m, 126% and FAIL, with the forklift at (1570, 6151) facing -y. That place is in
     the wider aisle too, so the advised last check was 25% low.
   - The ticket keeps the stops as they are. Should `step_mm` apply across an aisle near a named joint?
2. **Four racks on a panel can pass, and yet fail when two of them are loaded.** That's an ordinary
   state while a tenant fills new racks.
   - The slab is 6000 by 7950 by 250, with no joints, on ground of 20. The wheels have 12, 12 and
     4 kN, and the aisle is x = 0 to 6000, y = 2850 to 4650. Racks A to D want 8, 8, 8 and 10 levels
     of 5 kN. Each has feet at x = 300, 3000 and 5700, and at two y's: 150 and 1250, 1550 and 2650,
     4850 and 5950, and 6250 and 7350.
   - It gives PASS. Add just `existing_levels` of 8 on C and 10 on D, and it gives FAIL, with bending
     at 103%. Four of 26 such floors did this, at 101 to 103%. The report doesn't warn of it.
3. **One empty bay can overload a floor that passed.** In the job that passes in 2, empty D's first
   bay, so that its feet have a `level_kn` of 0 at x = 300 and 2.5 at x = 3000. Bending is then 104%.
   The example passed with any one bay of A, B or C empty.
4. **Bending can peak between the default stops too.** On 5 of 155 random floors with one foot, a step
   of 50 allowed one level fewer than 500 did. The extra level was at 101 to 103%. Should README.md
   advise the last check for every job that's near a limit?

The open question in NOTES.md stands. In the example, `existing_levels` of 6 on A leaves C and D with
no number, though their panels are sound. That errs on the safe side, and the report says why.
