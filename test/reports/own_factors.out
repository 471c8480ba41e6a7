FLOOR SLAB CHECK
Slab      4000 x 3000 x 250 mm, in 1 panel with free edges
Concrete  fck 32 MPa, E 33.3 GPa, design flexural strength 3.57 MPa
Ground    k 50 MPa/m, radius of relative stiffness 975 mm
Factors   racks 1.35, forklift 1.5, concrete 1.4
Limits    lift 5 mm, ground pressure not checked
Loading   racks at their allowable levels or empty, with no forklift and at 12 forklift positions
Loads and stresses include the factors. Places are (x, y) in mm.

STRESS MAP (tension on either face, the worst of all forklift positions)
+------------------------------+ y = 3000
|       ..............         |
|      ..................      |
|..........:::.::............. |
|.........:::::::.::...........|
|........::::::::............. |
| ......::33333::...........   |
|  ....::3455533::....::....   |
|   ....:3477533::...:::...    |
|    ...::34443::.........     |
|     ..:::333::....  ..       |
|     ...:::::::....           |
+------------------------------+ y = 0
x = 0                          4000
Share of the design strength: blank to 10%, '.' to 20%, ':' to 30%, 3 to 40% ... 9 to 100%, # above.

PANELS (the worst of all forklift positions)
Panel   MPa  Used  In                   At                     Ground kPa  Lifted
1-1    2.53   71%  bottom-face bending  (1487, 1000), B empty          26      1%

WORST FORKLIFT POSITIONS
Aisle  Forklift                    MPa  Used  In                   At
Main   at (1560, 2100) facing -x  2.53   71%  bottom-face bending  (1487, 1000), B empty

PUNCHING UNDER THE FEET (loads: how many feet and wheels share the section)
Rack  Foot          Panel  Section    Loads  Force kN  Capacity kN  Used  Result
A     (1500, 1000)  1-1    face           1      82.3         89.7   92%  ok
B     (2900, 1000)  1-1    perimeter      1      28.4        297.1   10%  ok

ALLOWABLE LOADED LEVELS
Rack  Wanted  Allowable  With one more level
A          8          5  panel 1-1, punching 110% at (1500, 1000), forklift away
B          2          2  -

LIMITED: not every rack can have the levels that were asked for.
