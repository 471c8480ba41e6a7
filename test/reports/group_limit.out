FLOOR SLAB CHECK
Slab      9000 x 4800 x 250 mm, in 1 panel with free edges
Concrete  fck 32 MPa, E 33.3 GPa, design flexural strength 2.72 MPa
Ground    k 50 MPa/m, radius of relative stiffness 975 mm
Factors   racks 1.2, forklift 1.6, concrete 1.5
Limits    lift 5 mm, ground pressure not checked
Loading   racks at their allowable levels or empty, with no forklift and at 108 forklift positions
Loads and stresses include the factors. Places are (x, y) in mm.

STRESS MAP (tension on either face, the worst of all forklift positions)
+------------------------------+ y = 4800
|4:3333444344:44343434434443334|
|533333333333:333333333:3333335|
|644333433333:333333334:4433346|
|644343444443:33333444434444446|
|644333444333:33333444434443446|
|334455555543333335566565543333|
|:35778786753333336778786753:::|
|.:33444443::3333::44555443....|
+------------------------------+ y = 0
x = 0                          9000
Share of the design strength: blank to 10%, '.' to 20%, ':' to 30%, 3 to 40% ... 9 to 100%, # above.

PANELS (the worst of all forklift positions)
Panel   MPa  Used  In                   At                     Ground kPa  Lifted
1-1    2.32   86%  bottom-face bending  (6103, 1000), A empty          48      1%

WORST FORKLIFT POSITIONS
Aisle  Forklift                    MPa  Used  In                   At
Main   at (4570, 2460) facing -y  2.32   86%  bottom-face bending  (6103, 1000), A empty

PUNCHING UNDER THE FEET (loads: how many feet and wheels share the section)
Rack  Foot          Panel  Section    Loads  Force kN  Capacity kN  Used  Result
A     (1000, 1000)  1-1    perimeter      4     220.8        476.6   47%  ok
A     (1600, 1000)  1-1    perimeter      4     220.8        476.6   47%  ok
A     (2200, 1000)  1-1    perimeter      4     220.8        476.6   47%  ok
A     (2850, 1000)  1-1    perimeter      4     220.8        476.6   47%  ok
B     (5500, 1000)  1-1    perimeter      3     165.6        480.7   35%  ok
B     (6100, 1000)  1-1    perimeter      3     165.6        480.7   35%  ok
B     (6700, 1000)  1-1    perimeter      3     165.6        480.7   35%  ok
B     (7351, 1000)  1-1    perimeter      3     165.6        481.9   35%  ok

ALLOWABLE LOADED LEVELS
Rack  Wanted  Allowable  With one more level
A          3          3  -
B          3          3  -

PASS: every rack can have the levels that were asked for.
