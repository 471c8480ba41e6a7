# Notes

## Open questions about the spec
None.

## Rules that must always hold
1. The ground never pulls the slab down, and what it pushes up balances the loads.
2. Each foot belongs to exactly one panel, and a foot that straddles a joint is refused.
3. At the allowable levels, no panel tips, and no stress, punching force, lift, ground pressure or joint's shear exceeds its limit. That's so with no forklift and at every tested position, in every filling that README.md lists, and counting passed loads. So on a panel with up to four racks, it doesn't matter which of them are loaded.
4. A rack's allowable levels are a whole number, from its existing levels to what was asked for. No rack is denied one more level that would keep rule 3 with the others as they are.
5. No load is lost or made at a joint. The panels' parts of a wheel add up to the whole, what one panel passes the next receives, and nothing crosses a free joint.
6. The forklift stays in its aisle, and naming a joint never takes one of its stops away.
7. The stresses are those of a plate on springs, to within a few percent unless most of the panel has lifted.
8. A further foot or wheel never makes a foot's punching look safer.
9. A job with every `existing_levels` at 0 gets the same report as one without the field.

## Other rules

### The slab
- Strengths and punching come from Eurocode 2 as Concrete Society TR34 applies it to floors. The slab must not crack.
- The slab weighs 24 kN/m³, unfactored. Its Poisson's ratio is 0.2, and its depth for shear is 0.75 of its thickness.
- The concrete factor applies to bending and to shear at a foot's face. The code's strength on the perimeter is already a design value.
- A panel tips, and fails whatever its stress, if part of it lifts by more than its thickness. That's judged while the solver settles it, so one that would come to rest at 80 to 100% of that may be failed too. The map fills it with `#`.
- Lift and pressure are measured at the springs, which reach every edge and corner.
- Pressure is judged to the nearest pascal, and a joint's shear to a millionth of a kN/m, so that rounding doesn't fail one that just reaches its limit.
- A foot is checked alone for punching whatever its size. Loads aren't checked together where the panel has no room for a perimeter around them. On a narrow panel, the perimeter may be one straight line across it.

### Passed loads
- Each foot, and each panel's part of a wheel, passes load across each named joint of its own panel. With a clear gap g that's less than the radius of relative stiffness l, it passes its factored force × percent/100 × (1 − g/l), and itself stays whole. The gap alone decides whether it counts as passing load, even if it has 0 kN.
- A strip is half the slab's thickness wide. It covers the load plus g plus one thickness at each end, and is cut off at the panel's ends without losing force. It passes nothing further, and is left out of punching.
- A joint's shear is the size of the strips' net force per metre at a point. Strips that only meet end to end don't add.

### Fillings and the forklift
- A rack with no levels still counts toward a panel's four. Each panel keeps its own fillings, so one with five racks or more isn't failed for the shear of a pair across its joint.
- There's one forklift at a time, and its wheel loads are the same at every position.
- A wheel is put in line with a foot that's within a step of the aisle. Beyond the aisle's end, half the aisle's width is near enough too.
- Steps across an aisle are counted from the lowest place where the forklift fits, at every heading. A square aisle runs along x.

### The report
- If the floor doesn't carry the existing levels, even a rack on a sound panel gets no number, and even if more levels on another rack would relieve the floor.
- If the floor fails with the racks empty, the report is the same whatever their existing levels, and names no filling.
- The worst check is the one with the greatest share of its limit, and tipping outranks all. Shares that agree to eight decimal places are tied, so that the solver's rounding doesn't choose between mirror images.
- A tie goes to bending, punching, lift, pressure and a joint's shear, in that order. Then it goes to the earlier filling in README.md's list, and then to the rack that's listed first, whichever panels they're on. Pairs go by their first rack and then their second.
- Of the two panels that too much shear fails, "With one more level" names the first. Of a panel's joints that tie, the first in JOINTS is named.
- Percentages are rounded up, and so is a failing lift, pressure or shear. PANELS gives the nearest kPa, and JOINTS the nearest 0.1 kN/m.
- Panel 3-2 is the third along x and the second along y.

### Refusals
- A foot may touch a joint, an aisle or another foot. It's refused if it overlaps an aisle.
- A job needs a rack, a wheel and an aisle. An aisle must be on the slab, with room for the forklift to drive along it.
- A panel is refused if it's narrower than it is thick, or its equations would take over 4 GB.
- A number outside its range, an unknown field and a repeated name are refused.
- `"limits": {}` is the same as leaving it out. A limit, a capacity, a `transfer` or an `existing_levels` of `null` is refused.
