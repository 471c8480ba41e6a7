FLOOR SLAB CHECK
Slab      7000 x 4000 x 200 mm, in 2 panels with load transfer
Concrete  fck 32 MPa, E 33.3 GPa, design flexural strength 2.82 MPa
Ground    k 50 MPa/m, radius of relative stiffness 825 mm
Factors   racks 1.2, forklift 1.6, concrete 1.5
Limits    lift 5 mm, ground pressure not checked
Loading   racks at their allowable levels or empty, with no forklift and at 20 forklift positions
Loads and stresses include the factors. Places are (x, y) in mm.

STRESS MAP (tension on either face, the worst of all forklift positions)
+--------------+----------------+ y = 4000
|       .......|........        |
|    ..........|............    |
|......:::...::|::...:::..::....|
|:3554355455558|8555555435534553|
|:3554355455558|8555555435534553|
|..:::3333::::3|:::3333:::::::.:|
| ..::4653:....|.:3563:.....    |
|  ..:454:.....|.::443:.        |
|   .:::::.    | ..::..         |
+--------------+----------------+ y = 0
x = 0          3200             7000
Share of the design strength: blank to 10%, '.' to 20%, ':' to 30%, 3 to 40% ... 9 to 100%, # above.

PANELS (the worst of all forklift positions)
Panel   MPa  Used  In                   At                       Ground kPa  Lifted
1-1    2.52   90%  bottom-face bending  (3200, 2208), all empty          25      1%
2-1    2.51   90%  bottom-face bending  (3200, 2208), all empty          29      0%

JOINTS (the worst of all forklift positions)
Joint     Transfer  Shear kN/m  Capacity kN/m  Used
x = 3200       25%        14.7              -     -

WORST FORKLIFT POSITIONS
Aisle  Forklift                    MPa  Used  In                   At
Main   at (3140, 2200) facing +x  2.52   90%  bottom-face bending  (3200, 2208), all empty

PUNCHING UNDER THE FEET (loads: how many feet and wheels share the section)
Rack  Foot          Panel  Section    Loads  Force kN  Capacity kN  Used  Result
A     (1500, 1000)  1-1    perimeter      1      39.6        205.4   20%  ok
A     (4200, 1000)  2-1    perimeter      1      39.6        205.4   20%  ok

ALLOWABLE LOADED LEVELS
Rack  Wanted  Allowable  With one more level
A          4          4  -

PASS: every rack can have the levels that were asked for.
