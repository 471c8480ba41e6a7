FLOOR SLAB CHECK
Slab      6000 x 6000 x 250 mm, in 1 panel with free edges
Concrete  fck 32 MPa, E 33.3 GPa, design flexural strength 2.72 MPa
Ground    k 20 MPa/m, radius of relative stiffness 1226 mm
Factors   racks 1.2, forklift 1.6, concrete 1.5
Limits    lift 5 mm, ground pressure not checked
Loading   racks at their allowable levels or empty, with no forklift and at 102 forklift positions
Loads and stresses include the factors. Places are (x, y) in mm.

STRESS MAP (tension on either face, the worst of all forklift positions)
+------------------------------+ y = 6000
|     .....................    |
|   .........................  |
|......:::::::::::::::::::.....|
|::333333333334443343443333443:|
|::3333333333344433434433334433|
|::3443333333333433434433344433|
|::3444344333333433444434344433|
|334444344444444443444444444443|
|334555445544444444545555555544|
|345666677765555555667776655544|
|345666888765555555678876555544|
|333344565543333334456654433333|
|:::::33333::::.:::334433::::::|
|....:34543:......::4554::::::.|
|....:35653:.......:46643:.....|
+------------------------------+ y = 0
x = 0                          6000
Share of the design strength: blank to 10%, '.' to 20%, ':' to 30%, 3 to 40% ... 9 to 100%, # above.

PANELS (the worst of all forklift positions)
Panel   MPa  Used  In                   At                     Ground kPa  Lifted
1-1    2.43   90%  bottom-face bending  (1500, 1800), B empty          28      0%

WORST FORKLIFT POSITIONS
Aisle  Forklift                    MPa  Used  In                   At
Main   at (1500, 2060) facing -y  2.43   90%  bottom-face bending  (1500, 1800), B empty

PUNCHING UNDER THE FEET (loads: how many feet and wheels share the section)
Rack  Foot          Panel  Section    Loads  Force kN  Capacity kN  Used  Result
A     (1500, 1800)  1-1    perimeter      3     118.8        477.7   25%  ok
A     (4200, 1800)  1-1    perimeter      2      90.0        367.1   25%  ok
B     (1500, 300)   1-1    perimeter      1      39.6        216.1   19%  ok
B     (4200, 300)   1-1    perimeter      1      39.6        216.1   19%  ok

ALLOWABLE LOADED LEVELS
Rack  Wanted  Allowable  With one more level
A          6          5  panel 1-1, bottom-face bending 103% at (1500, 1800), forklift at (1500, 2060) facing -y, B empty
B          4          4  -

LIMITED: not every rack can have the levels that were asked for.
