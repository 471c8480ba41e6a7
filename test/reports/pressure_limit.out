FLOOR SLAB CHECK
Slab      5200 x 1200 x 250 mm, in 2 panels with free edges
Concrete  fck 32 MPa, E 33.3 GPa, design flexural strength 2.72 MPa
Ground    k 50 MPa/m, radius of relative stiffness 975 mm
Factors   racks 1.2, forklift 1.6, concrete 1.5
Limits    lift 5 mm, ground pressure 100 kPa
Loading   racks at their allowable levels or empty, with no forklift and at 6 forklift positions
Loads and stresses include the factors. Places are (x, y) in mm.

STRESS MAP (tension on either face, the worst of all forklift positions)
+-------+-----------------------+ y = 1200
|       |    .. ...........     |
|       |    .. ..:::...::.     |
|       |    .. ...........     |
+-------+-----------------------+ y = 0
x = 0   1200                    5200
Share of the design strength: blank to 10%, '.' to 20%, ':' to 30%, 3 to 40% ... 9 to 100%, # above.

PANELS (the worst of all forklift positions)
Panel   MPa  Used  In                   At           Ground kPa  Lifted
1-1    0.23    9%  bottom-face bending  (150, 200)           86     44%
2-1    0.61   23%  bottom-face bending  (3046, 550)          16      0%

WORST FORKLIFT POSITIONS
Aisle  Forklift                   MPa  Used  In                   At
Main   at (3060, 550) facing -x  0.61   23%  bottom-face bending  (3046, 550)

PUNCHING UNDER THE FEET (loads: how many feet and wheels share the section)
Rack  Foot        Panel  Section    Loads  Force kN  Capacity kN  Used  Result
A     (150, 170)  1-1    perimeter      1      14.9        110.2   14%  ok

ALLOWABLE LOADED LEVELS
Rack  Wanted  Allowable  With one more level
A         10          3  panel 1-1, ground pressure 125 kPa, forklift away

LIMITED: not every rack can have the levels that were asked for.
