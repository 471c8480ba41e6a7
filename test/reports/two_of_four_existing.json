{
  "slab": {"size_mm": [6000, 7950], "thickness_mm": 250, "concrete_mpa": 32},
  "joints": {},
  "ground_mpa_per_m": 20,
  "racks": [
    {"name": "A", "levels": 8, "existing_levels": 8, "feet": [{"x_mm": [300, 3000, 5700], "y_mm": [150, 1250], "plate_mm": [140, 140], "empty_kn": 1, "level_kn": 5}]},
    {"name": "B", "levels": 8, "existing_levels": 8, "feet": [{"x_mm": [300, 3000, 5700], "y_mm": [1550, 2650], "plate_mm": [140, 140], "empty_kn": 1, "level_kn": 5}]},
    {"name": "C", "levels": 8, "existing_levels": 8, "feet": [{"x_mm": [300, 3000, 5700], "y_mm": [4850, 5950], "plate_mm": [140, 140], "empty_kn": 1, "level_kn": 5}]},
    {"name": "D", "levels": 10, "existing_levels": 10, "feet": [{"x_mm": [300, 3000, 5700], "y_mm": [6250, 7350], "plate_mm": [140, 140], "empty_kn": 1, "level_kn": 5}]}
  ],
  "forklift": [
    {"ahead_mm": 0, "left_mm": 480, "contact_mm": [120, 180], "load_kn": 12},
    {"ahead_mm": 0, "left_mm": -480, "contact_mm": [120, 180], "load_kn": 12},
    {"ahead_mm": -1400, "left_mm": 0, "contact_mm": [100, 150], "load_kn": 4}
  ],
  "aisles": [{"name": "Main", "x_mm": [0, 6000], "y_mm": [2850, 4650]}]
}
