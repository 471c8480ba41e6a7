FLOOR SLAB CHECK
Slab      4000 x 2500 x 250 mm, in 2 panels with load transfer
Concrete  fck 32 MPa, E 33.3 GPa, design flexural strength 2.72 MPa
Ground    k 50 MPa/m, radius of relative stiffness 975 mm
Factors   racks 1.2, forklift 1.6, concrete 1.5
Limits    lift 5 mm, ground pressure not checked
Loading   racks at their allowable levels or empty, with no forklift and at 18 forklift positions
Loads and stresses include the factors. Places are (x, y) in mm.

STRESS MAP (tension on either face, the worst of all forklift positions)
+---------------+---------------+ y = 2500
|               |               |
|               |               |
|               |               |
|         ......|......         |
|        .......|.......        |
|        .....:3|3:.....        |
|        .....:3|3:.....        |
|         .. ...|... ..         |
|               |               |
+---------------+---------------+ y = 0
x = 0           2000            4000
Share of the design strength: blank to 10%, '.' to 20%, ':' to 30%, 3 to 40% ... 9 to 100%, # above.

PANELS (the worst of all forklift positions)
Panel   MPa  Used  In                   At           Ground kPa  Lifted
1-1    1.05   39%  bottom-face bending  (2000, 833)          28     11%
2-1    1.05   39%  bottom-face bending  (2000, 833)          28     11%

JOINTS (the worst of all forklift positions)
Joint     Transfer  Shear kN/m  Capacity kN/m  Used
x = 2000       25%         9.0             10   90%

WORST FORKLIFT POSITIONS
Aisle  Forklift                    MPa  Used  In                   At
Main   at (1450, 1500) facing +x  1.05   39%  bottom-face bending  (2000, 833)

PUNCHING UNDER THE FEET (loads: how many feet and wheels share the section)
Rack  Foot         Panel  Section    Loads  Force kN  Capacity kN  Used  Result
A     (1950, 800)  1-1    perimeter      2      21.6        165.7   14%  ok
B     (1950, 900)  1-1    perimeter      2      21.6        165.7   14%  ok
C     (2050, 800)  2-1    perimeter      2      21.6        165.7   14%  ok
D     (2050, 900)  2-1    perimeter      2      21.6        165.7   14%  ok

ALLOWABLE LOADED LEVELS
Rack  Wanted  Allowable  With one more level
A          2          2  -
B          2          1  panel 1-1, shear 12 kN/m at joint x = 2000, forklift away, only A and B loaded
C          2          2  -
D          2          1  panel 1-1, shear 12 kN/m at joint x = 2000, forklift away, only C and D loaded

LIMITED: not every rack can have the levels that were asked for.
