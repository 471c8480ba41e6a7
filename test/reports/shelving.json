{
  "slab": {"size_mm": [6000, 4800], "thickness_mm": 250, "concrete_mpa": 32},
  "joints": {},
  "ground_mpa_per_m": 50,
  "racks": [
    {"name": "A", "levels": 6, "feet": [{"x_mm": [200, 1000, 1800, 2600, 3400, 4200, 5000, 5800], "y_mm": [150, 750], "plate_mm": [100, 100], "empty_kn": 0.3, "level_kn": 4}]}
  ],
  "forklift": [
    {"ahead_mm": 0, "left_mm": 480, "contact_mm": [120, 180], "load_kn": 18},
    {"ahead_mm": 0, "left_mm": -480, "contact_mm": [120, 180], "load_kn": 18},
    {"ahead_mm": -1400, "left_mm": 0, "contact_mm": [100, 150], "load_kn": 6}
  ],
  "aisles": [{"name": "Main", "x_mm": [0, 6000], "y_mm": [2000, 4500]}]
}
