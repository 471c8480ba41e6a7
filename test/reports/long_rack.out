FLOOR SLAB CHECK
Slab      12000 x 6000 x 300 mm, in 1 panel with free edges
Concrete  fck 32 MPa, E 33.3 GPa, design flexural strength 2.62 MPa
Ground    k 50 MPa/m, radius of relative stiffness 1118 mm
Factors   racks 1.2, forklift 1.6, concrete 1.5
Limits    lift 5 mm, ground pressure not checked
Loading   racks at their allowable levels or empty, with no forklift and at 270 forklift positions
Loads and stresses include the factors. Places are (x, y) in mm.

STRESS MAP (tension on either face, the worst of all forklift positions)
+------------------------------+ y = 6000
|3::::::::::::::::::::::333:::3|
|4::::::::::::::::::::::::::::4|
|4333:::::::::::::::::::::::334|
|44333333:::::::::::::::::33334|
|44333333:::::::::::::::::33334|
|3:::::::::::::::::::::..::::33|
|::..................::::.:::::|
|...... ..................:.:..|
+------------------------------+ y = 0
x = 0                          12000
Share of the design strength: blank to 10%, '.' to 20%, ':' to 30%, 3 to 40% ... 9 to 100%, # above.

PANELS (the worst of all forklift positions)
Panel   MPa  Used  In                   At                        Ground kPa  Lifted
1-1    1.31   50%  bottom-face bending  (12000, 3059), all empty          66      0%

WORST FORKLIFT POSITIONS
Aisle  Forklift                     MPa  Used  In                   At
Main   at (11430, 3060) facing -y  1.31   50%  bottom-face bending  (12000, 3059), all empty

PUNCHING UNDER THE FEET (loads: how many feet and wheels share the section)
Rack  Foot           Panel  Section    Loads  Force kN  Capacity kN  Used  Result
A     (300, 300)     1-1    perimeter     12     234.7        555.7   43%  ok
A     (1200, 300)    1-1    perimeter     12     234.7        555.7   43%  ok
A     (2100, 300)    1-1    perimeter     12     234.7        555.7   43%  ok
A     (3000, 300)    1-1    perimeter     12     234.7        664.3   36%  ok
A     (3900, 300)    1-1    perimeter     12     234.7        723.8   33%  ok
A     (4800, 300)    1-1    perimeter     12     234.7        723.8   33%  ok
A     (5700, 300)    1-1    perimeter     12     234.7        723.8   33%  ok
A     (6600, 300)    1-1    perimeter     12     234.7        723.8   33%  ok
A     (7500, 300)    1-1    perimeter     12     234.7        723.8   33%  ok
A     (8400, 300)    1-1    perimeter     12     234.7        723.8   33%  ok
A     (9300, 300)    1-1    perimeter     12     234.7        628.1   38%  ok
A     (10200, 300)   1-1    perimeter     12     234.7        628.1   38%  ok
A     (11100, 300)   1-1    perimeter     12     234.7        628.1   38%  ok
A     (300, 900)     1-1    perimeter     12     234.7        555.7   43%  ok
A     (1200, 900)    1-1    perimeter     12     234.7        555.7   43%  ok
A     (2100, 900)    1-1    perimeter     12     234.7        555.7   43%  ok
A     (3000, 900)    1-1    perimeter     12     234.7        664.3   36%  ok
A     (3900, 900)    1-1    perimeter     12     234.7        723.8   33%  ok
A     (4800, 900)    1-1    perimeter     12     234.7        723.8   33%  ok
A     (5700, 900)    1-1    perimeter     12     234.7        723.8   33%  ok
A     (6600, 900)    1-1    perimeter     12     234.7        723.8   33%  ok
A     (7500, 900)    1-1    perimeter     12     234.7        723.8   33%  ok
A     (8400, 900)    1-1    perimeter     12     234.7        723.8   33%  ok
A     (9300, 900)    1-1    perimeter     12     234.7        628.1   38%  ok
A     (10200, 900)   1-1    perimeter     12     234.7        628.1   38%  ok
A     (11100, 900)   1-1    perimeter     12     234.7        628.1   38%  ok
A     (300, 1100)    1-1    perimeter     12     234.7        555.7   43%  ok
A     (1200, 1100)   1-1    perimeter     12     234.7        555.7   43%  ok
A     (2100, 1100)   1-1    perimeter     12     234.7        555.7   43%  ok
A     (3000, 1100)   1-1    perimeter     12     234.7        664.3   36%  ok
A     (3900, 1100)   1-1    perimeter     12     234.7        723.8   33%  ok
A     (4800, 1100)   1-1    perimeter     12     234.7        723.8   33%  ok
A     (5700, 1100)   1-1    perimeter     12     234.7        723.8   33%  ok
A     (6600, 1100)   1-1    perimeter     12     234.7        723.8   33%  ok
A     (7500, 1100)   1-1    perimeter     12     234.7        723.8   33%  ok
A     (8400, 1100)   1-1    perimeter     12     234.7        723.8   33%  ok
A     (9300, 1100)   1-1    perimeter     12     234.7        628.1   38%  ok
A     (10200, 1100)  1-1    perimeter     12     234.7        628.1   38%  ok
A     (11100, 1100)  1-1    perimeter     12     234.7        628.1   38%  ok
A     (300, 1700)    1-1    perimeter     12     234.7        555.7   43%  ok
A     (1200, 1700)   1-1    perimeter     12     234.7        555.7   43%  ok
A     (2100, 1700)   1-1    perimeter     12     234.7        555.7   43%  ok
A     (3000, 1700)   1-1    perimeter     12     234.7        664.3   36%  ok
A     (3900, 1700)   1-1    perimeter     12     234.7        723.8   33%  ok
A     (4800, 1700)   1-1    perimeter     12     234.7        723.8   33%  ok
A     (5700, 1700)   1-1    perimeter     12     234.7        723.8   33%  ok
A     (6600, 1700)   1-1    perimeter     12     234.7        723.8   33%  ok
A     (7500, 1700)   1-1    perimeter     12     234.7        723.8   33%  ok
A     (8400, 1700)   1-1    perimeter     12     234.7        723.8   33%  ok
A     (9300, 1700)   1-1    perimeter     12     234.7        628.1   38%  ok
A     (10200, 1700)  1-1    perimeter     12     234.7        628.1   38%  ok
A     (11100, 1700)  1-1    perimeter     12     234.7        628.1   38%  ok

ALLOWABLE LOADED LEVELS
Rack  Wanted  Allowable  With one more level
A          8          8  -

PASS: every rack can have the levels that were asked for.
