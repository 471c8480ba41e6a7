FLOOR SLAB CHECK
Slab      6000 x 7950 x 250 mm, in 1 panel with free edges
Concrete  fck 32 MPa, E 33.3 GPa, design flexural strength 2.72 MPa
Ground    k 20 MPa/m, radius of relative stiffness 1226 mm
Factors   racks 1.2, forklift 1.6, concrete 1.5
Limits    lift 5 mm, ground pressure not checked
Loading   racks at their existing levels or empty, with no forklift and at 180 forklift positions
Loads and stresses include the factors. Places are (x, y) in mm.

STRESS MAP (tension on either face, the worst of all forklift positions)
+-----------------------+ y = 7950
|44578888764346788887544|
|66578888764446788887566|
|77578888764446788887577|
|##7788887656567888877##|
|77678888764446788887677|
|99767887766766778876799|
|99767777765656777776799|
|87767777665556677776778|
|87767777765556777776778|
|99777877765656777877799|
|99778888765656788887799|
|77778888765556788887777|
|77578998764546889987577|
|33578999864:46899987533|
|44689999874347899998644|
+-----------------------+ y = 0
x = 0                   6000
Share of the design strength: blank to 10%, '.' to 20%, ':' to 30%, 3 to 40% ... 9 to 100%, # above.

PANELS (the worst of all forklift positions)
Panel   MPa  Used  In                   At                                Ground kPa  Lifted
1-1    2.78  103%  bottom-face bending  (250, 6217), only C and D loaded          72      0%

WORST FORKLIFT POSITIONS
Aisle  Forklift                    MPa  Used  In                   At
Main   at (2570, 4590) facing +y  2.78  103%  bottom-face bending  (250, 6217), only C and D loaded

PUNCHING UNDER THE FEET (loads: how many feet and wheels share the section)
Rack  Foot          Panel  Section    Loads  Force kN  Capacity kN  Used  Result
A     (300, 150)    1-1    perimeter      1      49.2        123.8   40%  ok
A     (3000, 150)   1-1    perimeter      1      49.2        184.6   27%  ok
A     (5700, 150)   1-1    perimeter      1      49.2        123.8   40%  ok
A     (300, 1250)   1-1    perimeter      2      98.4        247.6   40%  ok
A     (3000, 1250)  1-1    perimeter      2      98.4        369.2   27%  ok
A     (5700, 1250)  1-1    perimeter      2      98.4        247.6   40%  ok
B     (300, 1550)   1-1    perimeter      2      98.4        247.6   40%  ok
B     (3000, 1550)  1-1    perimeter      2      98.4        369.2   27%  ok
B     (5700, 1550)  1-1    perimeter      2      98.4        247.6   40%  ok
B     (300, 2650)   1-1    perimeter      2      68.4        242.4   29%  ok
B     (3000, 2650)  1-1    perimeter      2      68.4        367.1   19%  ok
B     (5700, 2650)  1-1    perimeter      2      68.4        242.4   29%  ok
C     (300, 4850)   1-1    perimeter      2      68.4        242.4   29%  ok
C     (3000, 4850)  1-1    perimeter      2      68.4        367.1   19%  ok
C     (5700, 4850)  1-1    perimeter      2      68.4        242.4   29%  ok
C     (300, 5950)   1-1    perimeter      2     110.4        247.6   45%  ok
C     (3000, 5950)  1-1    perimeter      2     110.4        369.2   30%  ok
C     (5700, 5950)  1-1    perimeter      2     110.4        247.6   45%  ok
D     (300, 6250)   1-1    perimeter      2     110.4        247.6   45%  ok
D     (3000, 6250)  1-1    perimeter      2     110.4        369.2   30%  ok
D     (5700, 6250)  1-1    perimeter      2     110.4        247.6   45%  ok
D     (300, 7350)   1-1    perimeter      1      61.2        171.1   36%  ok
D     (3000, 7350)  1-1    perimeter      1      61.2        279.1   22%  ok
D     (5700, 7350)  1-1    perimeter      1      61.2        171.1   36%  ok

ALLOWABLE LOADED LEVELS
None, for any rack. At the existing levels:
panel 1-1, bottom-face bending 103% at (250, 6217), forklift at (2570, 4590) facing +y, only C and D loaded

FAIL: the floor is overloaded at the racks' existing levels.
