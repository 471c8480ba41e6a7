FLOOR SLAB CHECK
Slab      5000 x 4000 x 200 mm, in 1 panel with free edges
Concrete  fck 32 MPa, E 33.3 GPa, design flexural strength 2.82 MPa
Ground    k 50 MPa/m, radius of relative stiffness 825 mm
Factors   racks 1.2, forklift 1.6, concrete 1.5
Limits    lift 5 mm, ground pressure not checked
Loading   racks at their allowable levels or empty, with no forklift and at 10 forklift positions
Loads and stresses include the factors. Places are (x, y) in mm.

STRESS MAP (tension on either face, the worst of all forklift positions)
+------------------------------+ y = 4000
|                              |
|     ....................     |
| ..........::.::.::.......... |
|.....::::3333333:3333::::.....|
| ....::::333333333333::::.... |
|   ......::33444433::......   |
|     ....::34688643::....     |
|      ...::34699643::...      |
|      ...::34699643::...      |
|       ...:33455433:...       |
|        ...::3333::...        |
|         ....::::....         |
+------------------------------+ y = 0
x = 0                          5000
Share of the design strength: blank to 10%, '.' to 20%, ':' to 30%, 3 to 40% ... 9 to 100%, # above.

PANELS (the worst of all forklift positions)
Panel   MPa  Used  In                   At            Ground kPa  Lifted
1-1    2.70   96%  bottom-face bending  (2500, 1583)          23      1%

WORST FORKLIFT POSITIONS
Aisle  Forklift                    MPa  Used  In                   At
Main   at (2500, 2700) facing +x  2.70   96%  bottom-face bending  (2500, 1583)

PUNCHING UNDER THE FEET (loads: how many feet and wheels share the section)
Rack  Foot          Panel  Section    Loads  Force kN  Capacity kN  Used  Result
New   (2500, 1300)  1-1    perimeter      2      81.6        259.1   32%  ok
Old   (2500, 1600)  1-1    perimeter      2      81.6        259.1   32%  ok

ALLOWABLE LOADED LEVELS
Rack  Wanted  Allowable  With one more level
New        6          4  panel 1-1, bottom-face bending 108% at (2500, 1333), forklift at (2500, 2700) facing +x
Old        6          4  panel 1-1, bottom-face bending 111% at (2500, 1583), forklift at (2500, 2700) facing +x

LIMITED: not every rack can have the levels that were asked for.
