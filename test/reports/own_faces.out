FLOOR SLAB CHECK
Slab      2400 x 6000 x 200 mm, in 1 panel with free edges
Concrete  fck 32 MPa, E 33.3 GPa, design flexural strength 2.82 MPa
Ground    k 10 MPa/m, radius of relative stiffness 1234 mm
Factors   racks 1.2, forklift 1.6, concrete 1.5
Limits    lift 5 mm, ground pressure not checked
Loading   racks at their allowable levels or empty, with no forklift and at 54 forklift positions
Loads and stresses include the factors. Places are (x, y) in mm.

STRESS MAP (tension on either face, the worst of all forklift positions)
+------------+ y = 6000
|::33333333::|
|333333333333|
|444444444444|
|444444444444|
|555555555555|
|666655556666|
|666666666666|
|777666666777|
|777777777777|
|777777777777|
|777777777777|
|777766667777|
|666665566666|
|333333333333|
|............|
+------------+ y = 0
x = 0        2400
Share of the design strength: blank to 10%, '.' to 20%, ':' to 30%, 3 to 40% ... 9 to 100%, # above.

PANELS (the worst of all forklift positions)
Panel   MPa  Used  In                At                  Ground kPa  Lifted
1-1    2.24   80%  top-face bending  (0, 2000), B empty          44      4%

WORST FORKLIFT POSITIONS
Aisle  Forklift                  MPa  Used  In                At
Main   at (60, 5430) facing -x  2.24   80%  top-face bending  (0, 2000), B empty

PUNCHING UNDER THE FEET (loads: how many feet and wheels share the section)
Rack  Foot          Panel  Section    Loads  Force kN  Capacity kN  Used  Result
A     (100, 100)    1-1    perimeter     10      84.0        201.6   42%  ok
A     (650, 100)    1-1    perimeter     10      84.0        201.6   42%  ok
A     (1200, 100)   1-1    perimeter     10      84.0        201.6   42%  ok
A     (1750, 100)   1-1    perimeter     10      84.0        201.6   42%  ok
A     (2300, 100)   1-1    perimeter     10      84.0        201.6   42%  ok
A     (100, 600)    1-1    perimeter     10      84.0        201.6   42%  ok
A     (650, 600)    1-1    perimeter     10      84.0        201.6   42%  ok
A     (1200, 600)   1-1    perimeter     10      84.0        201.6   42%  ok
A     (1750, 600)   1-1    perimeter     10      84.0        201.6   42%  ok
A     (2300, 600)   1-1    perimeter     10      84.0        201.6   42%  ok
B     (1200, 1500)  1-1    face           1      22.8        100.5   23%  ok

ALLOWABLE LOADED LEVELS
Rack  Wanted  Allowable  With one more level
A          3          3  -
B          3          3  -

PASS: every rack can have the levels that were asked for.
