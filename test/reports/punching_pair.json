{
  "slab": {"size_mm": [4000, 3600], "thickness_mm": 200, "concrete_mpa": 32, "flexural_mpa": 15},
  "joints": {},
  "ground_mpa_per_m": 50,
  "racks": [{"name": "A", "levels": 12, "feet": [{"x_mm": [1850, 2150], "y_mm": [1600], "plate_mm": [100, 100], "empty_kn": 1, "level_kn": 10}]}],
  "forklift": [
    {"ahead_mm": 0, "left_mm": 0, "contact_mm": [120, 200], "load_kn": 24},
    {"ahead_mm": -900, "left_mm": 0, "contact_mm": [100, 200], "load_kn": 6.0}
  ],
  "aisles": [{"name": "Main", "x_mm": [500, 3500], "y_mm": [1800, 2000], "step_mm": 1000}]
}
