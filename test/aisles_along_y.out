FLOOR SLAB CHECK
Slab      5000 x 4000 x 225 mm, in 2 panels with load transfer
Concrete  fck 32 MPa, E 33.3 GPa, design flexural strength 2.77 MPa
Ground    k 50 MPa/m, radius of relative stiffness 901 mm
Factors   racks 1.2, forklift 1.6, concrete 1.5
Limits    lift 5 mm, ground pressure not checked
Loading   racks at their allowable levels or empty, with no forklift and at 198 forklift positions
Loads and stresses include the factors. Places are (x, y) in mm.

STRESS MAP (tension on either face, the worst of all forklift positions)
+------------------------------------+------------------------------------------------------+ y = 4000
|     ........:::::::::::::.......   |   ........................::::::::::::.........      |
|     ........:::::::::::::..........|...........................::::::::::::::::.....      |
|      .......:::::::::::::::::::::33|:::::::....................::333::::::::::::....      |
|...........::::::::::::::::::::::333|333:::::...................::333::::::::::::...       |
|:::::..::::::::::::::::::::::::::333|333:::::...................::::::::::::::::.....      |
|33333333333333333:33:::::::::::::333|3::::::.....................:::::::::::..::......     |
|444555544444433333333333:33333333344|433:::::....................::::::::::::::::......    |
|555678888765443333333333:33333333344|4433:::::...................::::::::::::::::........  |
|555678888765443333333:::::::::::3334|333::::::....................::::.:::.................|
|45556677766544333333333::33333333344|4333:::::...................:::::::::::::::::.........|
|333333344444333333333333:33333333444|4433::::::..................:::::::::::::::::.........|
|:::::::33333333333333333:33333333344|4433::::::..................:::::::::::::::::.........|
|........::::::::::::::::::::::::3333|333::::::...................::::::::::.::::...........|
|:::::::::::::::::::::::::::::3333344|4443333:::.................:::::::::::::::::::........|
|3333333::::::::::::::::::::::3333344|4443333::::................:::::::::::::::::::........|
|33333333333::::::::::::::::::3333344|4443333::::................:::::::::::::::::::........|
|3333333333333:::::::::::::::::::3333|3333::::::.................::::::::::::::::::.........|
|3333333333333:::::::::::::33:3333344|4443333::::................:::::::::::::::::::........|
|3333333333333:::::::::::::33:3333344|4443333::::................:::::::::::::::::::........|
|3333333333333::::::::::::::::3333344|443333::::.................:::::::::::::::::::........|
|33333333333:::::::::::::::::::333344|4433::::::.................::::::::::::::::::.........|
|333333333::::::::::::::::::::3333344|4443333::::................:::::::::::::::::::........|
|:::::::::::::::::::::::::::::3333344|4443333:::.................:::::::::::::::::::........|
|.:::::::::::::::::::::::::::::::3333|333::::::...................:::::::::::::::::.........|
|::::.:::::::::::33333333:::::3333344|4433::::::..................::::::::::::::::..........|
|333333344444333333333333:33333333444|4433::::::..................:::::::::::::::::.........|
|44455555555444333333333::33333333344|3333:::::...................:::::::::::::::::.........|
|555678888765443333333:::::::::::3334|333::::::...................:::::.:::.................|
|555678888765443333333333:33333333344|4433:::::...................:::::::::::::::........   |
|455566666554443333333333:33333333344|4433:::::...................::::::::::::::::......    |
|3333333333333333:::::::::::::::::333|::::::......................:::::::::::..........     |
|:::::::::::::::::::::::::::::::::333|333:::::...................::::::::::::::::.....      |
|...........::::::::::::::::::::::333|333:::::...................::333:::::::::::....       |
|      .......::::::::::::::::::::333|33:::::....................::333::::::::::::....      |
|     ........:::::::::::::..........|...........................::::::::::::::::.....      |
|     ........:::::::::::::......... |  .........................::::::::::::.........      |
+------------------------------------+------------------------------------------------------+ y = 0
x = 0                                2000                                                   5000
Share of the design strength: blank to 10%, '.' to 20%, ':' to 30%, 3 to 40% ... 9 to 100%, # above.

PANELS (the worst of all forklift positions)
Panel   MPa  Used  In                   At            Ground kPa  Lifted
1-1    2.35   85%  bottom-face bending  (375, 889)            67     20%
2-1    1.35   49%  bottom-face bending  (2000, 2000)          29      0%

JOINTS (the worst of all forklift positions)
Joint     Transfer  Shear kN/m  Capacity kN/m  Used
x = 2000       15%         5.9             20   30%

WORST FORKLIFT POSITIONS
Aisle  Forklift                    MPa  Used  In                   At
Main   at (1060, 1200) facing -x  2.35   85%  bottom-face bending  (375, 889)
Side   at (3700, 360) facing -y   0.86   32%  bottom-face bending  (3682, 356)

PUNCHING UNDER THE FEET (loads: how many feet and wheels share the section)
Rack  Foot         Panel  Section    Loads  Force kN  Capacity kN  Used  Result
A     (400, 900)   1-1    perimeter      3     101.2        189.0   54%  ok
A     (400, 3100)  1-1    perimeter      3     101.2        189.0   54%  ok

ALLOWABLE LOADED LEVELS
Rack  Wanted  Allowable  With one more level
A          8          5  panel 1-1, bottom-face bending 101% at (375, 889), forklift at (1060, 1200) facing -x

LIMITED: not every rack can have the levels that were asked for.
