FLOOR SLAB CHECK
Slab      7000 x 3000 x 200 mm, in 2 panels with load transfer
Concrete  fck 32 MPa, E 33.3 GPa, design flexural strength 2.82 MPa
Ground    k 50 MPa/m, radius of relative stiffness 825 mm
Factors   racks 1.2, forklift 1.6, concrete 1.5
Limits    lift 5 mm, ground pressure not checked
Loading   racks at their allowable levels or empty, with no forklift and at 6 forklift positions
Loads and stresses include the factors. Places are (x, y) in mm.

STRESS MAP (tension on either face, the worst of all forklift positions)
+-----------+-------------------+ y = 3000
|     ......|                   |
|     ......|                   |
|    ....:35|... ...............|
|    ....:47|......::.::::::::::|
|     ......|     ... ..........|
|     ......|                   |
+-----------+-------------------+ y = 0
x = 0       2500                7000
Share of the design strength: blank to 10%, '.' to 20%, ':' to 30%, 3 to 40% ... 9 to 100%, # above.

PANELS (the worst of all forklift positions)
Panel   MPa  Used  In                   At            Ground kPa  Lifted
1-1    2.25   80%  bottom-face bending  (2500, 1417)          22      1%
2-1    0.75   27%  bottom-face bending  (6542, 1292)          13      0%

JOINTS (the worst of all forklift positions)
Joint     Transfer  Shear kN/m  Capacity kN/m  Used
x = 2500       25%        15.0             15  100%

WORST FORKLIFT POSITIONS
Aisle  Forklift                    MPa  Used  In                   At
Main   at (6540, 1300) facing +x  0.75   27%  bottom-face bending  (6542, 1292)

PUNCHING UNDER THE FEET (loads: how many feet and wheels share the section)
Rack  Foot          Panel  Section    Loads  Force kN  Capacity kN  Used  Result
A     (2450, 1400)  1-1    perimeter      1      30.0        104.4   29%  ok

ALLOWABLE LOADED LEVELS
Rack  Wanted  Allowable  With one more level
A          8          5  panel 1-1, shear 18 kN/m at joint x = 2500, forklift away

LIMITED: not every rack can have the levels that were asked for.
