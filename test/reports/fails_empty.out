FLOOR SLAB CHECK
Slab      5200 x 1200 x 250 mm, in 2 panels with free edges
Concrete  fck 32 MPa, E 33.3 GPa, design flexural strength 2.72 MPa
Ground    k 50 MPa/m, radius of relative stiffness 975 mm
Factors   racks 1.2, forklift 1.6, concrete 1.5
Limits    lift 2 mm, ground pressure 12 kPa
Loading   all racks empty, with no forklift and at 8 forklift positions
Loads and stresses include the factors. Places are (x, y) in mm.

STRESS MAP (tension on either face, the worst of all forklift positions)
+-------+-----------------------+ y = 1200
|       |    .. .............   |
|       |    .. ..:::...::... ..|
|       |    .. .............   |
+-------+-----------------------+ y = 0
x = 0   1200                    5200
Share of the design strength: blank to 10%, '.' to 20%, ':' to 30%, 3 to 40% ... 9 to 100%, # above.

PANELS (the worst of all forklift positions)
Panel   MPa  Used  In                   At           Ground kPa  Lifted
1-1    0.02    1%  bottom-face bending  (150, 200)           11      0%
2-1    0.61   23%  bottom-face bending  (3046, 550)          27      0%

WORST FORKLIFT POSITIONS
Aisle  Forklift                   MPa  Used  In                   At
Main   at (3060, 550) facing -x  0.61   23%  bottom-face bending  (3046, 550)

PUNCHING UNDER THE FEET (loads: how many feet and wheels share the section)
Rack  Foot        Panel  Section    Loads  Force kN  Capacity kN  Used  Result
A     (150, 170)  1-1    perimeter      1       1.2        110.2    2%  ok

ALLOWABLE LOADED LEVELS
None, for any rack. With the racks empty:
panel 2-1, ground pressure 27 kPa, forklift at (5040, 550) facing +x

FAIL: the floor is overloaded even with the racks empty.
