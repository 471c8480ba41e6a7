FLOOR SLAB CHECK
Slab      8000 x 5500 x 225 mm, in 6 panels with load transfer
Concrete  fck 32 MPa, E 33.3 GPa, design flexural strength 2.77 MPa
Ground    k 50 MPa/m, radius of relative stiffness 901 mm
Factors   racks 1.2, forklift 1.6, concrete 1.5
Limits    lift 5 mm, ground pressure not checked
Loading   racks at their allowable levels or empty, with no forklift and at 32 forklift positions
Loads and stresses include the factors. Places are (x, y) in mm.

STRESS MAP (tension on either face, the worst of all forklift positions)
+-----------+-----------+---------+ y = 5500
|      .....| ..........|  .      |
|...........|...........|.........|
|.:::.::::34|4::::::::35|53:::::..|
|...........|.........::|::.......|
|   ........|...........|.......  |
+-----------+-----------+---------+ y = 2600
| ..:3444466|.:345555466|...3895..|
| ..:3344444|..:34455444|.:::443::|
|  ..::33444|...::344444|..:::::::|
|    ..::::3|   ..::::33|.........|
|      .....|     ......|         |
+-----------+-----------+---------+ y = 0
x = 0       2800        5600      8000
Share of the design strength: blank to 10%, '.' to 20%, ':' to 30%, 3 to 40% ... 9 to 100%, # above.

PANELS (the worst of all forklift positions)
Panel   MPa  Used  In                   At                       Ground kPa  Lifted
1-1    1.82   66%  bottom-face bending  (2567, 2383)                     67     35%
2-1    1.92   70%  bottom-face bending  (5273, 2383), B empty            82     35%
3-1    2.59   94%  bottom-face bending  (6978, 2427)                     50     28%
1-2    1.26   46%  bottom-face bending  (2800, 4006), all empty          29      2%
2-2    1.48   54%  bottom-face bending  (5600, 4006), all empty          28      2%
3-2    1.49   54%  bottom-face bending  (5600, 4006), all empty          24      2%

JOINTS (the worst of all forklift positions)
Joint     Transfer  Shear kN/m  Capacity kN/m  Used
x = 2800       25%        23.4              -     -
y = 2600       15%        14.0             30   47%

WORST FORKLIFT POSITIONS
Aisle  Forklift                    MPa  Used  In                   At
Main   at (5660, 4000) facing -x  1.49   54%  bottom-face bending  (5600, 4006), all empty

PUNCHING UNDER THE FEET (loads: how many feet and wheels share the section)
Rack  Foot          Panel  Section    Loads  Force kN  Capacity kN  Used  Result
A     (2600, 2400)  1-1    perimeter      1      68.4        101.1   68%  ok
A     (5300, 2400)  2-1    perimeter      1      68.4        110.6   62%  ok
A     (7000, 2400)  3-1    perimeter      1      68.4        164.5   42%  ok
B     (3100, 2900)  2-2    perimeter      1      15.6        120.0   13%  ok

ALLOWABLE LOADED LEVELS
Rack  Wanted  Allowable  With one more level
A          9          8  panel 3-1, bottom-face bending 105% at (6978, 2427), forklift away
B          2          2  -

LIMITED: not every rack can have the levels that were asked for.
