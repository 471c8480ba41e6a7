FLOOR SLAB CHECK
Slab      6000 x 4800 x 250 mm, in 1 panel with free edges
Concrete  fck 32 MPa, E 33.3 GPa, design flexural strength 2.72 MPa
Ground    k 50 MPa/m, radius of relative stiffness 975 mm
Factors   racks 1.2, forklift 1.6, concrete 1.5
Limits    lift 5 mm, ground pressure not checked
Loading   racks at their allowable levels or empty, with no forklift and at 126 forklift positions
Loads and stresses include the factors. Places are (x, y) in mm.

STRESS MAP (tension on either face, the worst of all forklift positions)
+------------------------------+ y = 4800
|4::333343343444444444343333::4|
|43:333343343444444444343333:34|
|533333333333333333333333333335|
|644444443333333333333344444446|
|655555444444444444444444555556|
|666665555555555555555555566666|
|777666666665555555566666666777|
|777766666666666666666666667777|
|777666666666555555566666666777|
|655555555555555555555555555556|
|::::::::::::::::::::::::::::::|
|..:::::::.::...:..::.:::::::..|
+------------------------------+ y = 0
x = 0                          6000
Share of the design strength: blank to 10%, '.' to 20%, ':' to 30%, 3 to 40% ... 9 to 100%, # above.

PANELS (the worst of all forklift positions)
Panel   MPa  Used  In                At            Ground kPa  Lifted
1-1    2.14   79%  top-face bending  (6000, 1800)          98     12%

WORST FORKLIFT POSITIONS
Aisle  Forklift                    MPa  Used  In                At
Main   at (5940, 3930) facing +x  2.14   79%  top-face bending  (6000, 1800)

PUNCHING UNDER THE FEET (loads: how many feet and wheels share the section)
Rack  Foot         Panel  Section    Loads  Force kN  Capacity kN  Used  Result
A     (200, 150)   1-1    perimeter      6     175.0        340.1   52%  ok
A     (1000, 150)  1-1    perimeter      6     175.0        340.1   52%  ok
A     (1800, 150)  1-1    perimeter      6     175.0        340.1   52%  ok
A     (2600, 150)  1-1    perimeter      6     175.0        424.1   42%  ok
A     (3400, 150)  1-1    perimeter      6     175.0        424.1   42%  ok
A     (4200, 150)  1-1    perimeter      6     175.0        340.1   52%  ok
A     (5000, 150)  1-1    perimeter      6     175.0        340.1   52%  ok
A     (5800, 150)  1-1    perimeter      6     175.0        340.1   52%  ok
A     (200, 750)   1-1    perimeter      6     175.0        340.1   52%  ok
A     (1000, 750)  1-1    perimeter      6     175.0        340.1   52%  ok
A     (1800, 750)  1-1    perimeter      6     175.0        340.1   52%  ok
A     (2600, 750)  1-1    perimeter      6     175.0        424.1   42%  ok
A     (3400, 750)  1-1    perimeter      6     175.0        424.1   42%  ok
A     (4200, 750)  1-1    perimeter      6     175.0        340.1   52%  ok
A     (5000, 750)  1-1    perimeter      6     175.0        340.1   52%  ok
A     (5800, 750)  1-1    perimeter      6     175.0        340.1   52%  ok

ALLOWABLE LOADED LEVELS
Rack  Wanted  Allowable  With one more level
A          6          6  -

PASS: every rack can have the levels that were asked for.
