FLOOR SLAB CHECK
Slab      4000 x 2500 x 250 mm, in 2 panels with free edges
Concrete  fck 32 MPa, E 33.3 GPa, design flexural strength 2.72 MPa
Ground    k 50 MPa/m, radius of relative stiffness 975 mm
Factors   racks 1.2, forklift 1.6, concrete 1.5
Limits    lift 5 mm, ground pressure not checked
Loading   racks at their allowable levels or empty, with no forklift and at 20 forklift positions
Loads and stresses include the factors. Places are (x, y) in mm.

STRESS MAP (tension on either face, the worst of all forklift positions)
+---------------------------------------------+---------------------------------------------+ y = 2500
|              .......................        |        ...............................      |
|              .......................        |        ................................     |
|              .......................        |        .................................    |
|             ........................        |      .......................................|
|          .............................      |.............................................|
|        ...............................   ...|.............................................|
|     ........................................|.............................................|
|...................:::::::::::..........:::::|:::::::..........:::::::::::.::::::::::::::..|
|............::....:::::::::::::.....:::::::::|::::::::::......:::::::::::::::::::::::::::::|
|......:::::::::::::::3333333::::::::::::33344|444333::::::::::::333:::::::::333333:::::::::|
|.....::::::333::::::333333333::33333333334455|6554433333333333333333333:::33333333:::::::::|
|.....::::::3333:::::333333333::33333333334455|6554433333333333333333333:::33333333:::::::::|
|......::::::33::::::333333333::33:::::3334445|5544433333333333333333333::33333333::::::::::|
|.........:::::::::::33333333:::::::::::333334|4443333::::::::::333:::::::33333333::::::::::|
|...........:::::::::::::333::::::::::::::::::|33333:::::::::::::::::::::::333333:::::::::::|
|...........::::::::::::333:::::::::::::::::::|::::::::::::::::::::::::::::333333:::::::::::|
|............:::::::333333333:::::::::::::::::|:::::::::..:::::::::::::::333333333::::::::::|
|...........::::::333333333333::::::::::::::::|::::......::::333333333333333333333:::::.....|
|...........::::333344444444333:::::::::::::::|.........:::3333333333333333333333::::::.....|
|...........::::333444444444433:::::::::::::::|........:::333444443333333333333::::::::.....|
|...........:::33444555555554433::::::::::::::|........::344555544443333333333::::::::::....|
|...........:::33445677777655433::::::::::::::|.....::::345666665544333333::::::::::::::....|
|....... ....::33445788888755433:::..:::::::::|....::::334678876554433333:::::::::::::::....|
|......  ....::33445799999755433::.....:::::::|...:::3344578888655443333:::::::::::::::.....|
|         ....::345679999975543::.............|...:::334467888765443333::::..::::::.........|
|          ..::33456677777655433::............|....::334456666654333:::::...................|
|          ..::33455666666655433::............|....::33345555554433:::::....................|
|         ...::33455666666654433::..........  |  ..::333445555544333::::..................  |
+---------------------------------------------+---------------------------------------------+ y = 0
x = 0                                         2000                                          4000
Share of the design strength: blank to 10%, '.' to 20%, ':' to 30%, 3 to 40% ... 9 to 100%, # above.

PANELS (the worst of all forklift positions)
Panel   MPa  Used  In                   At           Ground kPa  Lifted
1-1    2.55   94%  bottom-face bending  (1000, 365)          86     28%
2-1    2.34   86%  bottom-face bending  (2619, 417)         132     36%

WORST FORKLIFT POSITIONS
Aisle  Forklift                    MPa  Used  In                   At
Main   at (1150, 1500) facing -x  2.55   94%  bottom-face bending  (1000, 365)

PUNCHING UNDER THE FEET (loads: how many feet and wheels share the section)
Rack   Foot         Panel  Section    Loads  Force kN  Capacity kN  Used  Result
Long   (1000, 400)  1-1    perimeter      1      97.2        210.0   47%  ok
Long   (2600, 400)  2-1    perimeter      4     162.4        210.0   78%  ok
Short  (3400, 900)  2-1    perimeter      4     162.4        210.0   78%  ok

ALLOWABLE LOADED LEVELS
Rack   Wanted  Allowable  With one more level
Long        8          4  panel 1-1, bottom-face bending 117% at (1000, 365), forklift at (1150, 1500) facing -x
Short       2          2  -

LIMITED: not every rack can have the levels that were asked for.
