FLOOR SLAB CHECK
Slab      6000 x 7950 x 250 mm, in 1 panel with free edges
Concrete  fck 32 MPa, E 33.3 GPa, design flexural strength 2.72 MPa
Ground    k 20 MPa/m, radius of relative stiffness 1226 mm
Factors   racks 1.2, forklift 1.6, concrete 1.5
Limits    lift 5 mm, ground pressure not checked
Loading   racks at their allowable levels or empty, with no forklift and at 180 forklift positions
Loads and stresses include the factors. Places are (x, y) in mm.

STRESS MAP (tension on either face, the worst of all forklift positions)
+-----------------------+ y = 7950
|44567777654345677776544|
|55567887654445678876555|
|76567887754445778876567|
|99777888755655788877799|
|77667887754445778876677|
|99767777766766777776799|
|99767777665656677776799|
|87766777665556677766778|
|87767777665556677776778|
|99767777765656777776799|
|99778888765656788887799|
|77778888765556788887777|
|77578998764546789987577|
|33578999864:46899987533|
|44689999874347899998644|
+-----------------------+ y = 0
x = 0                   6000
Share of the design strength: blank to 10%, '.' to 20%, ':' to 30%, 3 to 40% ... 9 to 100%, # above.

PANELS (the worst of all forklift positions)
Panel   MPa  Used  In                   At                           Ground kPa  Lifted
1-1    2.72  100%  bottom-face bending  (5750, 4841), only C loaded          72      0%

WORST FORKLIFT POSITIONS
Aisle  Forklift                    MPa  Used  In                   At
Main   at (5430, 4590) facing +y  2.72  100%  bottom-face bending  (5750, 4841), only C loaded

PUNCHING UNDER THE FEET (loads: how many feet and wheels share the section)
Rack  Foot          Panel  Section    Loads  Force kN  Capacity kN  Used  Result
A     (300, 150)    1-1    perimeter      1      49.2        123.8   40%  ok
A     (3000, 150)   1-1    perimeter      1      49.2        184.6   27%  ok
A     (5700, 150)   1-1    perimeter      1      49.2        123.8   40%  ok
A     (300, 1250)   1-1    perimeter      2      98.4        247.6   40%  ok
A     (3000, 1250)  1-1    perimeter      2      98.4        369.2   27%  ok
A     (5700, 1250)  1-1    perimeter      2      98.4        247.6   40%  ok
B     (300, 1550)   1-1    perimeter      2      98.4        247.6   40%  ok
B     (3000, 1550)  1-1    perimeter      2      98.4        369.2   27%  ok
B     (5700, 1550)  1-1    perimeter      2      98.4        247.6   40%  ok
B     (300, 2650)   1-1    perimeter      2      68.4        242.4   29%  ok
B     (3000, 2650)  1-1    perimeter      2      68.4        367.1   19%  ok
B     (5700, 2650)  1-1    perimeter      2      68.4        242.4   29%  ok
C     (300, 4850)   1-1    perimeter      2      68.4        242.4   29%  ok
C     (3000, 4850)  1-1    perimeter      2      68.4        367.1   19%  ok
C     (5700, 4850)  1-1    perimeter      2      68.4        242.4   29%  ok
C     (300, 5950)   1-1    perimeter      2     104.4        247.6   43%  ok
C     (3000, 5950)  1-1    perimeter      2     104.4        369.2   29%  ok
C     (5700, 5950)  1-1    perimeter      2     104.4        247.6   43%  ok
D     (300, 6250)   1-1    perimeter      2     104.4        247.6   43%  ok
D     (3000, 6250)  1-1    perimeter      2     104.4        369.2   29%  ok
D     (5700, 6250)  1-1    perimeter      2     104.4        247.6   43%  ok
D     (300, 7350)   1-1    perimeter      1      55.2        171.1   33%  ok
D     (3000, 7350)  1-1    perimeter      1      55.2        279.1   20%  ok
D     (5700, 7350)  1-1    perimeter      1      55.2        171.1   33%  ok

ALLOWABLE LOADED LEVELS
Rack  Wanted  Allowable  With one more level
A          8          8  -
B          8          8  -
C          8          8  -
D         10          9  panel 1-1, bottom-face bending 103% at (250, 6217), forklift at (2570, 4590) facing +y, only C and D loaded

LIMITED: not every rack can have the levels that were asked for.
