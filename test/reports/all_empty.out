FLOOR SLAB CHECK
Slab      6000 x 6000 x 250 mm, in 1 panel with free edges
Concrete  fck 32 MPa, E 33.3 GPa, design flexural strength 2.72 MPa
Ground    k 20 MPa/m, radius of relative stiffness 1226 mm
Factors   racks 1.2, forklift 1.6, concrete 1.5
Limits    lift 5 mm, ground pressure 150 kPa
Loading   racks at their allowable levels or empty, with no forklift and at 60 forklift positions
Loads and stresses include the factors. Places are (x, y) in mm.

STRESS MAP (tension on either face, the worst of all forklift positions)
+------------------------------+ y = 6000
|     ..::...........::....    |
|    ...::...........::........|
|.......::::::::::::::::.......|
|:::333:3333333333333333333443:|
|::3333:33333333333333333334433|
|::3443:33333333333333333334433|
|::3443:33333333333333333334433|
|::3443:33333333333333333334433|
|::3443:33333333333333333334433|
|::3443:33333333333333333334433|
|::3333:33333333333333333334433|
|..............................|
|..............................|
|     ..:............::........|
|     ..:...   .. ...::.....   |
+------------------------------+ y = 0
x = 0                          6000
Share of the design strength: blank to 10%, '.' to 20%, ':' to 30%, 3 to 40% ... 9 to 100%, # above.

PANELS (the worst of all forklift positions)
Panel   MPa  Used  In                   At                       Ground kPa  Lifted
1-1    1.22   45%  bottom-face bending  (5400, 3450), all empty          19      0%

WORST FORKLIFT POSITIONS
Aisle  Forklift                    MPa  Used  In                   At
Main   at (4930, 3450) facing +y  1.22   45%  bottom-face bending  (5400, 3450), all empty

PUNCHING UNDER THE FEET (loads: how many feet and wheels share the section)
Rack  Foot          Panel  Section    Loads  Force kN  Capacity kN  Used  Result
A     (1500, 300)   1-1    perimeter      1      13.2        216.1    7%  ok
A     (4200, 300)   1-1    perimeter      1      13.2        216.1    7%  ok
B     (1500, 5700)  1-1    perimeter      1      10.8        216.1    5%  ok
B     (4200, 5700)  1-1    perimeter      1      10.8        216.1    5%  ok

ALLOWABLE LOADED LEVELS
Rack  Wanted  Allowable  With one more level
A          2          2  -
B          2          2  -

PASS: every rack can have the levels that were asked for.
