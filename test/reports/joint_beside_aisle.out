FLOOR SLAB CHECK
Slab      6000 x 4500 x 300 mm, in 2 panels with load transfer
Concrete  fck 32 MPa, E 33.3 GPa, design flexural strength 2.62 MPa
Ground    k 50 MPa/m, radius of relative stiffness 1118 mm
Factors   racks 1.2, forklift 1.6, concrete 1.5
Limits    lift 5 mm, ground pressure not checked
Loading   racks at their allowable levels or empty, with no forklift and at 120 forklift positions
Loads and stresses include the factors. Places are (x, y) in mm.

STRESS MAP (tension on either face, the worst of all forklift positions)
+--------+-----------------------+ y = 4500
|        |   .:333333333333:..   |
|        |.....:::::::::::::.::..|
|        |.....::::::::::::.::::.|
|        |.....::::::::::::......|
|        |.....::::::::::::...:::|
|        |.....::::::::::::...:::|
|        |.....::::::::::::......|
|        |.....::::::::::::......|
|        |.....::::::::::::.::::.|
|        |   ..:::::::33:::..::..|
|        |   .:::3333333333:..   |
+--------+-----------------------+ y = 0
x = 0    1500                    6000
Share of the design strength: blank to 10%, '.' to 20%, ':' to 30%, 3 to 40% ... 9 to 100%, # above.

PANELS (the worst of all forklift positions)
Panel   MPa  Used  In                   At                       Ground kPa  Lifted
1-1    0.00    1%  bottom-face bending  (1500, 3000)                      7      0%
2-1    0.99   38%  bottom-face bending  (4038, 4385), all empty          36      0%

JOINTS (the worst of all forklift positions)
Joint     Transfer  Shear kN/m  Capacity kN/m  Used
x = 1500       25%         0.0              -     -

WORST FORKLIFT POSITIONS
Aisle  Forklift                    MPa  Used  In                   At
Main   at (4068, 3830) facing +x  0.99   38%  bottom-face bending  (4038, 4385), all empty

PUNCHING UNDER THE FEET (loads: how many feet and wheels share the section)
Rack  Foot          Panel  Section    Loads  Force kN  Capacity kN  Used  Result
A     (5400, 900)   2-1    perimeter      3      94.8        418.2   23%  ok
A     (5400, 3600)  2-1    perimeter      3      94.8        406.2   24%  ok

ALLOWABLE LOADED LEVELS
Rack  Wanted  Allowable  With one more level
A          3          3  -

PASS: every rack can have the levels that were asked for.
