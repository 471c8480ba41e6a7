FLOOR SLAB CHECK
Slab      7000 x 4000 x 200 mm, in 2 panels with load transfer
Concrete  fck 32 MPa, E 33.3 GPa, design flexural strength 2.82 MPa
Ground    k 50 MPa/m, radius of relative stiffness 825 mm
Factors   racks 1.2, forklift 1.6, concrete 1.5
Limits    lift 5 mm, ground pressure not checked
Loading   racks at their allowable levels or empty, with no forklift and at 8 forklift positions
Loads and stresses include the factors. Places are (x, y) in mm.

STRESS MAP (tension on either face, the worst of all forklift positions)
+--------------+----------------+ y = 4000
|              |  ...           |
|              |.......         |
|              |........        |
|          ..  |:.............  |
|         ....:|44:::::3333:::::|
|         ...33|9535543555545553|
|         ...::|44:333:333333333|
|              |.............   |
|              |.........       |
+--------------+----------------+ y = 0
x = 0          3200             7000
Share of the design strength: blank to 10%, '.' to 20%, ':' to 30%, 3 to 40% ... 9 to 100%, # above.

PANELS (the worst of all forklift positions)
Panel   MPa  Used  In                   At            Ground kPa  Lifted
1-1    1.12   40%  bottom-face bending  (3200, 1500)          16      0%
2-1    2.80  100%  bottom-face bending  (3200, 1542)          28      0%

JOINTS (the worst of all forklift positions)
Joint     Transfer  Shear kN/m  Capacity kN/m  Used
x = 3200       20%        12.0              -     -

WORST FORKLIFT POSITIONS
Aisle  Forklift                    MPa  Used  In                   At
Main   at (3260, 1550) facing -x  2.80  100%  bottom-face bending  (3200, 1542)

PUNCHING UNDER THE FEET (loads: how many feet and wheels share the section)
Rack  Foot          Panel  Section    Loads  Force kN  Capacity kN  Used  Result
A     (3050, 1500)  1-1    perimeter      1      13.2        127.9   11%  ok

ALLOWABLE LOADED LEVELS
Rack  Wanted  Allowable  With one more level
A          6          2  panel 2-1, bottom-face bending 102% at (3200, 1542), forklift at (3260, 1550) facing -x

LIMITED: not every rack can have the levels that were asked for.
