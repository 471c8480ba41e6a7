# Notes

## Open questions about the spec
None.

## Rules that must always hold
1. The ground never pulls the slab down, and what it pushes up balances the loads.
2. Each foot belongs to exactly one panel, and a foot that straddles a joint is refused.
3. Allowable levels are whole numbers, and the floor carries them with all racks loaded together and in every other filling that README.md lists, at every tested forklift position. Passed loads count, here and in rule 4.
4. No rack is denied one more level that would pass every check in every filling with the others as they are, or given more than was asked for.
5. The forklift stays in its aisle, and none of a wheel's load is lost at a joint.
6. The stresses are those of a plate on springs, to within a few percent unless most of the panel has lifted.
7. A further foot or wheel never makes a foot's punching look safer.
8. At the allowable levels, no panel lifts further or presses harder than the job's limits allow, in any filling or position.
9. What one panel passes across a joint, the next receives. No load is lost or made, and none crosses a free joint.
10. At the allowable levels, no joint's shear exceeds its capacity, in any filling or position.
11. No rack gains a level at the cost of one that another rack already has: no rack's allowable levels are below its existing ones.
12. A job with every `existing_levels` at 0 gets the same report as one without the field.
13. On a panel with up to four racks, the floor carries the allowable levels whichever of those racks are loaded or empty.
14. Naming a joint never takes a forklift stop away.

## Other rules
- The slab is plain concrete that must not crack, with strengths and punching from Eurocode 2 as Concrete Society TR34 applies it to floors. Bars and fibres earn nothing.
- A joint is a free edge unless `joints.transfer` names it.
- Each foot, and each panel's part of a wheel, passes load across each named joint of its own panel. With a clear gap g that's less than the radius of relative stiffness l, it passes its factored force × percent/100 × (1 − g/l), and itself stays whole.
- The passed force pushes up on its own panel and down on the one directly across, on a strip each side of the joint. A strip is half the slab's thickness wide. It covers the load plus g plus one thickness at each end, and is cut off at the panel's ends without losing force. It bends the panel like any other contact, passes nothing further, and is left out of punching.
- A rack that passes load to a panel counts in its fillings, and a panel is checked wherever a wheel passes load to it. The gap alone decides that, even for a load of 0 kN.
- Pairs are checked only where exactly four racks stand on a panel or pass load to it, counting any that has no levels. The panel across a joint keeps its own fillings, so one with five racks or more isn't named for a pair's shear. In a tie, pairs go by their first rack and then their second.
- No solve is skipped for racks that run along a named joint. The owner accepts the extra time.
- If a named joint runs the same way as an aisle, and is in it or less than l from its side, the forklift also stops at each `step_mm` across that whole aisle, counted from the lowest place where it fits. That's so at every heading, and those stops get every check. The owner accepts the extra time. A square aisle runs along x.
- `transfer` adds no other stops. None is added in line with a foot that only shares a joint with the aisle, though a joint's greatest shear can lie between two stops.
- A joint's shear is the size of the net force per metre of the strips at a point. Strips that only meet end to end don't add. It's judged to a millionth of a kN/m, so that rounding doesn't fail a joint that just reaches its capacity.
- Too much shear fails both panels. "With one more level" names the first of them, and a floor that fails empty lists each. Of a panel's joints that tie, the first in JOINTS is named.
- "With one more level" is exact: it tries every position in every filling that loads the rack. The owner accepts the time that this takes on large panels.
- Only lifting under load is solved. Curling, shrinkage and temperature are left out.
- Racks rise from their existing levels, a level at a time, together while they can and then singly. Where two compete for a last level, the one that's listed first gets it. No single rack can take another level, but the total may not be the greatest possible.
- If the floor doesn't carry the existing levels, no rack gets a number, even on a sound panel, and even if more levels on another rack would relieve it. The report shows the floor at those levels, lists each panel that fails, ends with FAIL and exits with 1.
- If the floor fails with the racks empty, no rack is given any number, and the report shows that empty state, whatever their existing levels. It names no filling.
- Shares of a limit that agree to eight decimal places are tied, so that the solver's rounding doesn't choose between mirror images. A tie is settled by the kind of check, then by the earlier filling in README.md's list, and then by the rack that's listed first, whichever panels they're on.
- There's one forklift at a time, and its wheel loads are the same at every position.
- A wheel is put in line with a foot that's within a step of the aisle. Beyond the aisle's end, half the aisle's width is near enough too.
- A wheel that's across a joint is shared between the panels by area.
- A panel tips, and fails whatever its stress, if part of it lifts by more than its thickness. That's judged while the solver settles it, so one that would come to rest at 80 to 100% of that may be failed too. The map fills it with `#`.
- Lift and pressure are measured at the springs, which reach every edge and corner. Pressure is judged to the nearest pascal, so that the solver's rounding doesn't fail a panel that just reaches its limit.
- The worst failing check is the one with the greatest share of its limit. Ties go to bending, punching, lift, pressure and a joint's shear, in that order, and tipping outranks all. A failing lift, pressure or shear is rounded up, while PANELS gives the nearest kPa and JOINTS the nearest 0.1 kN/m.
- `"limits": {}` is the same as leaving it out. A limit, a capacity, a `transfer` or an `existing_levels` of `null` is refused.
- The slab weighs 24 kN/m³, unfactored. Its Poisson's ratio is 0.2, and its depth for shear is 0.75 of its thickness.
- The concrete factor applies to bending and to shear at a foot's face. The code's strength on the perimeter is already a design value.
- The face is checked for each foot alone, under its own load. Loads are checked together only on the perimeter, so not at all where the panel has no room for one around them.
- Loads are checked together only if the rectangle around them is at most 2l along x and at most 2l along y. Every combination that fits counts, and a foot is checked alone whatever its size.
- On a narrow panel, the punching perimeter may be one straight line across it. The ground's push inside a perimeter is left out.
- A foot may touch a joint, an aisle or another foot. It's refused if it overlaps one, or hangs off the slab.
- A job needs a rack, a wheel and an aisle. An aisle must be on the slab, with room for the forklift to drive along it.
- A panel is refused if it's narrower than it is thick, or its equations would take over 4 GB.
- A number outside its range, an unknown field and a repeated name are refused.
- Panel 3-2 is the third along x and the second along y. Percentages are rounded up.
