FLOOR SLAB CHECK
Slab      5000 x 4000 x 200 mm, in 2 panels with load transfer
Concrete  fck 32 MPa, E 33.3 GPa, design flexural strength 2.82 MPa
Ground    k 50 MPa/m, radius of relative stiffness 825 mm
Factors   racks 1.2, forklift 1.6, concrete 1.5
Limits    lift 5 mm, ground pressure not checked
Loading   racks at their allowable levels or empty, with no forklift and at 18 forklift positions
Loads and stresses include the factors. Places are (x, y) in mm.

STRESS MAP (tension on either face, the worst of all forklift positions)
+---------------+---------------+ y = 4000
|        ...... |               |
|       ........|               |
| ..............|...........    |
|.....:::::::::4|4:::::::::..   |
|.....:::::::::3|3:::::::::..   |
|  .......::::::|........       |
|     ....::3554|..             |
|     ....::3554|.              |
|     .....::333|               |
|      .........|               |
|       ......  |               |
|        ....   |               |
+---------------+---------------+ y = 0
x = 0           2500            5000
Share of the design strength: blank to 10%, '.' to 20%, ':' to 30%, 3 to 40% ... 9 to 100%, # above.

PANELS (the worst of all forklift positions)
Panel   MPa  Used  In                   At                       Ground kPa  Lifted
1-1    1.59   57%  bottom-face bending  (2208, 1708)                     30      5%
2-1    1.15   41%  bottom-face bending  (2500, 2708), all empty          19      0%

JOINTS (the worst of all forklift positions)
Joint     Transfer  Shear kN/m  Capacity kN/m  Used
x = 2500       25%         8.4              9   93%

WORST FORKLIFT POSITIONS
Aisle  Forklift                    MPa  Used  In                   At
Main   at (1060, 2700) facing -x  1.59   57%  bottom-face bending  (2208, 1708)

PUNCHING UNDER THE FEET (loads: how many feet and wheels share the section)
Rack  Foot          Panel  Section    Loads  Force kN  Capacity kN  Used  Result
New   (2200, 1300)  1-1    perimeter      2      45.6        188.4   25%  ok
Old   (2200, 1700)  1-1    perimeter      2      45.6        188.4   25%  ok

ALLOWABLE LOADED LEVELS
Rack  Existing  Wanted  Allowable  With one more level
New          0       6          2  panel 1-1, shear 10 kN/m at joint x = 2500, forklift at (1650, 2700) facing -x
Old          4       4          4  -

LIMITED: not every rack can have the levels that were asked for.
