FLOOR SLAB CHECK
Slab      4000 x 3600 x 200 mm, in 1 panel with free edges
Concrete  fck 32 MPa, E 33.3 GPa, design flexural strength 10.00 MPa
Ground    k 50 MPa/m, radius of relative stiffness 825 mm
Factors   racks 1.2, forklift 1.6, concrete 1.5
Limits    lift 5 mm, ground pressure not checked
Loading   racks at their allowable levels or empty, with no forklift and at 14 forklift positions
Loads and stresses include the factors. Places are (x, y) in mm.

STRESS MAP (tension on either face, the worst of all forklift positions)
+------------------------------+ y = 3600
|            ......            |
|         ............         |
|      ..................      |
|  .........::::::::.........  |
|.......::::33333333::::.......|
|..:::::3334445555444333:::::..|
|..:::::3334466666644333:::::..|
|....:::::334677776433:::::....|
|.......:::3445555443:::.......|
|   ......:::333333:::......   |
|      .....::::::::.....      |
|       ................       |
|         ............         |
+------------------------------+ y = 0
x = 0                          4000
Share of the design strength: blank to 10%, '.' to 20%, ':' to 30%, 3 to 40% ... 9 to 100%, # above.

PANELS (the worst of all forklift positions)
Panel   MPa  Used  In                   At            Ground kPa  Lifted
1-1    7.82   79%  bottom-face bending  (1875, 1600)          57      4%

WORST FORKLIFT POSITIONS
Aisle  Forklift                    MPa  Used  In                   At
Main   at (2150, 1900) facing +x  7.82   79%  bottom-face bending  (1875, 1600)

PUNCHING UNDER THE FEET (loads: how many feet and wheels share the section)
Rack  Foot          Panel  Section    Loads  Force kN  Capacity kN  Used  Result
A     (1850, 1600)  1-1    perimeter      2     218.4        242.3   91%  ok
A     (2150, 1600)  1-1    perimeter      2     218.4        242.3   91%  ok

ALLOWABLE LOADED LEVELS
Rack  Wanted  Allowable  With one more level
A         12          9  panel 1-1, punching 101% at (1850, 1600), forklift away

LIMITED: not every rack can have the levels that were asked for.
