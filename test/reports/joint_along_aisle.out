FLOOR SLAB CHECK
Slab      6000 x 12000 x 300 mm, in 2 panels with load transfer
Concrete  fck 32 MPa, E 33.3 GPa, design flexural strength 2.62 MPa
Ground    k 50 MPa/m, radius of relative stiffness 1118 mm
Factors   racks 1.2, forklift 1.6, concrete 1.5
Limits    lift 5 mm, ground pressure not checked
Loading   all racks empty, with no forklift and at 1552 forklift positions
Loads and stresses include the factors. Places are (x, y) in mm.

STRESS MAP (tension on either face, the worst of all forklift positions)
+---------------+ y = 12000
|               |
|               |
|               |
|  ..........   |
|..:::::::::::..|
|..:::::::::::..|
|..:::::::::::..|
|..34444444443..|
+---------------+ y = 6000
|               |
|               |
|               |
|               |
|               |
|               |
|               |
|               |
+---------------+ y = 0
x = 0           6000
Share of the design strength: blank to 10%, '.' to 20%, ':' to 30%, 3 to 40% ... 9 to 100%, # above.

PANELS (the worst of all forklift positions)
Panel   MPa  Used  In                   At            Ground kPa  Lifted
1-1    0.20    8%  bottom-face bending  (2824, 6000)          12      0%
1-2    1.13   44%  bottom-face bending  (2471, 6000)          24      0%

JOINTS (the worst of all forklift positions)
Joint     Transfer  Shear kN/m  Capacity kN/m  Used
y = 6000       25%        13.4             11  122%

WORST FORKLIFT POSITIONS
Aisle  Forklift                    MPa  Used  In                   At
Main   at (2460, 6570) facing -x  1.13   44%  bottom-face bending  (2471, 6000)

PUNCHING UNDER THE FEET (loads: how many feet and wheels share the section)
Rack  Foot           Panel  Section    Loads  Force kN  Capacity kN  Used  Result
A     (1500, 9000)   1-2    perimeter      4      68.4        723.8   10%  ok
A     (4200, 9000)   1-2    perimeter      4      68.4        723.8   10%  ok
A     (1500, 10100)  1-2    perimeter      1       1.2        408.6    1%  ok
A     (4200, 10100)  1-2    perimeter      1       1.2        408.6    1%  ok

ALLOWABLE LOADED LEVELS
None, for any rack. With the racks empty:
panel 1-1, shear 14 kN/m at joint y = 6000, forklift at (1570, 6160) facing -y
panel 1-2, shear 14 kN/m at joint y = 6000, forklift at (1570, 6160) facing -y

FAIL: the floor is overloaded even with the racks empty.
