FLOOR SLAB CHECK
Slab      6000 x 6000 x 250 mm, in 1 panel with free edges
Concrete  fck 32 MPa, E 33.3 GPa, design flexural strength 2.72 MPa
Ground    k 20 MPa/m, radius of relative stiffness 1226 mm
Factors   racks 1.2, forklift 1.6, concrete 1.5
Limits    lift 5 mm, ground pressure not checked
Loading   racks at their allowable levels or empty, with no forklift and at 102 forklift positions
Loads and stresses include the factors. Places are (x, y) in mm.

STRESS MAP (tension on either face, the worst of all forklift positions)
+------------------------------+ y = 6000
|....:34543:......:346643:.....|
|.....:4543:......::4554:::::::|
|::::::333::::::::::3333:::::::|
|:::33334443334443344443333443:|
|::3333344433344433444433334433|
|::3443334333333433444433344433|
|::3444344433333433444434344433|
|333444344444444443444444444443|
|334555445544444444545555555543|
|345666677765555555667776655544|
|345666888765555555678876555544|
|333344565543333334456654433333|
|:::::33333::::.:::344433::::::|
|....:34543:......::45543:::::.|
|....:35653:.......346643:.....|
+------------------------------+ y = 0
x = 0                          6000
Share of the design strength: blank to 10%, '.' to 20%, ':' to 30%, 3 to 40% ... 9 to 100%, # above.

PANELS (the worst of all forklift positions)
Panel   MPa  Used  In                   At                           Ground kPa  Lifted
1-1    2.42   89%  bottom-face bending  (1500, 1800), only B loaded          28      0%

WORST FORKLIFT POSITIONS
Aisle  Forklift                    MPa  Used  In                   At
Main   at (1500, 2060) facing -y  2.42   89%  bottom-face bending  (1500, 1800), only B loaded

PUNCHING UNDER THE FEET (loads: how many feet and wheels share the section)
Rack  Foot          Panel  Section    Loads  Force kN  Capacity kN  Used  Result
A     (1500, 300)   1-1    perimeter      1      39.6        216.1   19%  ok
A     (4200, 300)   1-1    perimeter      1      39.6        216.1   19%  ok
B     (1500, 1800)  1-1    perimeter      3     118.8        477.7   25%  ok
B     (4200, 1800)  1-1    perimeter      2      90.0        367.1   25%  ok
C     (1500, 5700)  1-1    perimeter      1      39.6        216.1   19%  ok
C     (4200, 5700)  1-1    perimeter      1      39.6        216.1   19%  ok

ALLOWABLE LOADED LEVELS
Rack  Wanted  Allowable  With one more level
A          4          4  -
B          8          5  panel 1-1, bottom-face bending 103% at (1500, 1800), forklift at (1500, 2060) facing -y, only B loaded
C          4          4  -

LIMITED: not every rack can have the levels that were asked for.
