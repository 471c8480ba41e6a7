FLOOR SLAB CHECK
Slab      4000 x 2500 x 250 mm, in 2 panels with free edges
Concrete  fck 32 MPa, E 33.3 GPa, design flexural strength 2.72 MPa
Ground    k 50 MPa/m, radius of relative stiffness 975 mm
Factors   racks 1.2, forklift 1.6, concrete 1.5
Loading   all racks at their allowable levels, with no forklift and at 14 forklift positions
Loads and stresses include the factors. Places are (x, y) in mm.

ALLOWABLE LOADED LEVELS
Rack   Wanted  Allowable  With one more level
Long        8          4  panel 1-1, bottom-face bending 113% at (1000, 365), forklift away
Short       2          2  -

LIMITED: not every rack can have the levels that were asked for.
