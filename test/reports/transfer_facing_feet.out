FLOOR SLAB CHECK
Slab      4000 x 7000 x 200 mm, in 2 panels with load transfer
Concrete  fck 32 MPa, E 33.3 GPa, design flexural strength 2.82 MPa
Ground    k 50 MPa/m, radius of relative stiffness 825 mm
Factors   racks 1.2, forklift 1.6, concrete 1.5
Limits    lift 5 mm, ground pressure not checked
Loading   racks at their allowable levels or empty, with no forklift and at 8 forklift positions
Loads and stresses include the factors. Places are (x, y) in mm.

STRESS MAP (tension on either face, the worst of all forklift positions)
+-----------------+ y = 7000
|                 |
|                 |
|                 |
|..:..::...::..::.|
|.:::.:::..::.::::|
|.................|
|.................|
|.....:333:.......|
|.....3665:.......|
+-----------------+ y = 3000
|....:48963:......|
|.....:333:.......|
|.................|
|..............   |
|                 |
|                 |
+-----------------+ y = 0
x = 0             4000
Share of the design strength: blank to 10%, '.' to 20%, ':' to 30%, 3 to 40% ... 9 to 100%, # above.

PANELS (the worst of all forklift positions)
Panel   MPa  Used  In                   At            Ground kPa  Lifted
1-1    2.57   92%  bottom-face bending  (1708, 2917)          29      1%
1-2    1.95   70%  bottom-face bending  (1750, 3167)          24      0%

JOINTS (the worst of all forklift positions)
Joint     Transfer  Shear kN/m  Capacity kN/m  Used
y = 3000       25%        13.6             40   35%

WORST FORKLIFT POSITIONS
Aisle  Forklift                    MPa  Used  In                   At
Main   at (1560, 5100) facing -x  1.95   70%  bottom-face bending  (1750, 3167)

PUNCHING UNDER THE FEET (loads: how many feet and wheels share the section)
Rack  Foot          Panel  Section    Loads  Force kN  Capacity kN  Used  Result
A     (1700, 2850)  1-1    perimeter      1      43.2        127.9   34%  ok
B     (1750, 3200)  1-2    perimeter      1      30.0        136.3   23%  ok

ALLOWABLE LOADED LEVELS
Rack  Wanted  Allowable  With one more level
A          8          5  panel 1-1, bottom-face bending 107% at (1708, 2917), forklift away
B          3          3  -

LIMITED: not every rack can have the levels that were asked for.
