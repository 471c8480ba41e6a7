{
  "slab": {"size_mm": [2400, 6000], "thickness_mm": 200, "concrete_mpa": 32},
  "joints": {},
  "ground_mpa_per_m": 10,
  "racks": [
    {"name": "A", "levels": 3, "feet": [{"x_mm": [100, 650, 1200, 1750, 2300], "y_mm": [100, 600], "plate_mm": [100, 100], "empty_kn": 1, "level_kn": 2}]},
    {"name": "B", "levels": 3, "feet": [{"x_mm": [1200], "y_mm": [1500], "plate_mm": [30, 30], "empty_kn": 1, "level_kn": 6}]}
  ],
  "forklift": [
    {"ahead_mm": 0, "left_mm": 480, "contact_mm": [120, 180], "load_kn": 8},
    {"ahead_mm": 0, "left_mm": -480, "contact_mm": [120, 180], "load_kn": 8},
    {"ahead_mm": -1400, "left_mm": 0, "contact_mm": [100, 150], "load_kn": 3}
  ],
  "aisles": [{"name": "Main", "x_mm": [0, 2400], "y_mm": [2500, 6000], "step_mm": 1000}]
}
