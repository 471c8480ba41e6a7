{
  "slab": {"size_mm": [9000, 4800], "thickness_mm": 250, "concrete_mpa": 32},
  "joints": {},
  "ground_mpa_per_m": 50,
  "racks": [
    {"name": "A", "levels": 3, "feet": [{"x_mm": [1000, 1600, 2200, 2850], "y_mm": [1000], "plate_mm": [100, 100], "empty_kn": 1, "level_kn": 15}]},
    {"name": "B", "levels": 3, "feet": [{"x_mm": [5500, 6100, 6700, 7351], "y_mm": [1000], "plate_mm": [100, 100], "empty_kn": 1, "level_kn": 15}]}
  ],
  "forklift": [
    {"ahead_mm": 0, "left_mm": 480, "contact_mm": [120, 180], "load_kn": 18},
    {"ahead_mm": 0, "left_mm": -480, "contact_mm": [120, 180], "load_kn": 18},
    {"ahead_mm": -1400, "left_mm": 0, "contact_mm": [100, 150], "load_kn": 6}
  ],
  "aisles": [{"name": "Main", "x_mm": [0, 9000], "y_mm": [2400, 4500], "step_mm": 1000}]
}
