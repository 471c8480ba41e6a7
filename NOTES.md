# Notes

## Open questions about the spec
- **Which design code applies?** The spec names none. The slab is taken as plain concrete that must not crack, with strengths and punching from Eurocode 2 as Concrete Society TR34 applies it to floors. Bars and fibres earn nothing. An engineer should confirm this before relying on a result.
- **Do joints pass load to the next panel?** The spec solves each panel alone, so they pass none. That overstates the stress beside a dowelled joint.
- **Should a full rack beside an empty one be checked?** The spec loads all racks together, and so does the program. A neighbour's load can relieve a foot, so a partly filled warehouse can be stressed more than a full one.
- **Does "an edge lifts" include curling?** Only lifting under load is solved. Curling, shrinkage and temperature are left out.

## Rules that must always hold
1. The ground never pulls the slab down, and what it pushes up balances the loads.
2. Each foot belongs to exactly one panel, and a foot that straddles a joint is refused.
3. Allowable levels are whole numbers, and the floor carries them with all racks loaded together at every tested forklift position.
4. No rack is denied a level that the floor could carry, or given more than was asked for.
5. The forklift stays in its aisle, and none of a wheel's load is lost at a joint.
6. The stresses are those of a plate on springs, to within a few percent.
