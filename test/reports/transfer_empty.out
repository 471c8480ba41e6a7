FLOOR SLAB CHECK
Slab      7000 x 4000 x 200 mm, in 2 panels with free edges
Concrete  fck 32 MPa, E 33.3 GPa, design flexural strength 2.82 MPa
Ground    k 50 MPa/m, radius of relative stiffness 825 mm
Factors   racks 1.2, forklift 1.6, concrete 1.5
Limits    lift 5 mm, ground pressure not checked
Loading   all racks empty, with no forklift and at 20 forklift positions
Loads and stresses include the factors. Places are (x, y) in mm.

STRESS MAP (tension on either face, the worst of all forklift positions)
+--------------+----------------+ y = 4000
|      ........|.........       |
|     .........|...........     |
|.........::::3|3::::.:.........|
|:355435545556#|#655555435534553|
|:355435545556#|#655555435534553|
|......::::::33|33::::::::::...:|
|      ....:::.|.::........     |
|       .......|........        |
|       .......|.......         |
+--------------+----------------+ y = 0
x = 0          3200             7000
Share of the design strength: blank to 10%, '.' to 20%, ':' to 30%, 3 to 40% ... 9 to 100%, # above.

PANELS (the worst of all forklift positions)
Panel   MPa  Used  In                   At            Ground kPa  Lifted
1-1    3.00  107%  bottom-face bending  (3200, 2208)          30      0%
2-1    3.00  107%  bottom-face bending  (3200, 2208)          30      0%

WORST FORKLIFT POSITIONS
Aisle  Forklift                    MPa  Used  In                   At
Main   at (3140, 2200) facing +x  3.00  107%  bottom-face bending  (3200, 2208)

PUNCHING UNDER THE FEET (loads: how many feet and wheels share the section)
Rack  Foot          Panel  Section    Loads  Force kN  Capacity kN  Used  Result
A     (1500, 1000)  1-1    perimeter      1       1.2        205.4    1%  ok
A     (4200, 1000)  2-1    perimeter      1       1.2        205.4    1%  ok

ALLOWABLE LOADED LEVELS
None, for any rack. With the racks empty:
panel 1-1, bottom-face bending 107% at (3200, 2208), forklift at (3140, 2200) facing +x
panel 2-1, bottom-face bending 107% at (3200, 2208), forklift at (3260, 2200) facing -x

FAIL: the floor is overloaded even with the racks empty.
