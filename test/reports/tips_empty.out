FLOOR SLAB CHECK
Slab      4000 x 1000 x 250 mm, in 2 panels with free edges
Concrete  fck 32 MPa, E 33.3 GPa, design flexural strength 2.72 MPa
Ground    k 20 MPa/m, radius of relative stiffness 1226 mm
Factors   racks 1.2, forklift 1.6, concrete 1.5
Limits    lift 25 mm, ground pressure not checked
Loading   all racks empty, with no forklift and at 6 forklift positions
Loads and stresses include the factors. Places are (x, y) in mm.

STRESS MAP (tension on either face, the worst of all forklift positions)
+-----+-------------------------+ y = 1000
|#####|                         |
|#####|             .           |
|#####|             .           |
|#####|                         |
+-----+-------------------------+ y = 0
x = 0 600                       4000
Share of the design strength: blank to 10%, '.' to 20%, ':' to 30%, 3 to 40% ... 9 to 100%, # above.

PANELS (the worst of all forklift positions)
Panel   MPa  Used  In                   At           Ground kPa  Lifted
1-1       -     -  tipping              -                     -       -
2-1    0.28   11%  bottom-face bending  (2455, 500)          14      0%

WORST FORKLIFT POSITIONS
Aisle  Forklift                   MPa  Used  In                   At
Main   at (2450, 500) facing +x  0.28   11%  bottom-face bending  (2455, 500)

PUNCHING UNDER THE FEET (loads: how many feet and wheels share the section)
Rack  Foot      Panel  Section    Loads  Force kN  Capacity kN  Used  Result
A     (40, 40)  1-1    perimeter      1      72.0         63.0  115%  FAILS

ALLOWABLE LOADED LEVELS
None, for any rack. With the racks empty:
panel 1-1, tipping, forklift away

FAIL: the floor is overloaded even with the racks empty.
