{
  "slab": {"size_mm": [5000, 4000], "thickness_mm": 200, "concrete_mpa": 32},
  "joints": {},
  "ground_mpa_per_m": 50,
  "racks": [
    {"name": "New", "levels": 3, "existing_levels": 1, "feet": [{"x_mm": [2500], "y_mm": [1300], "plate_mm": [150, 150], "empty_kn": 1, "level_kn": 8}]},
    {"name": "Old", "levels": 4, "existing_levels": 4, "feet": [{"x_mm": [2500], "y_mm": [1600], "plate_mm": [150, 150], "empty_kn": 1, "level_kn": 8.5}]}
  ],
  "forklift": [
    {"ahead_mm": 0, "left_mm": 0, "contact_mm": [120, 200], "load_kn": 10},
    {"ahead_mm": -900, "left_mm": 0, "contact_mm": [100, 200], "load_kn": 4}
  ],
  "aisles": [{"name": "Main", "x_mm": [1000, 4000], "y_mm": [2600, 2800], "step_mm": 1000}]
}
