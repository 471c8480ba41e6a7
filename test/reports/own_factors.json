{
  "slab": {"size_mm": [4000, 3000], "thickness_mm": 250, "concrete_mpa": 32, "flexural_mpa": 5},
  "joints": {},
  "ground_mpa_per_m": 50,
  "racks": [
    {"name": "A", "levels": 8, "feet": [{"x_mm": [1500], "y_mm": [1000], "plate_mm": [20, 20], "empty_kn": 1, "level_kn": 12}]},
    {"name": "B", "levels": 2, "feet": [{"x_mm": [2900], "y_mm": [1000], "plate_mm": [140, 140], "empty_kn": 1, "level_kn": 10}]}
  ],
  "forklift": [
    {"ahead_mm": 0, "left_mm": 0, "contact_mm": [120, 200], "load_kn": 10},
    {"ahead_mm": -900, "left_mm": 0, "contact_mm": [100, 200], "load_kn": 2.5}
  ],
  "aisles": [{"name": "Main", "x_mm": [500, 3500], "y_mm": [2000, 2200], "step_mm": 1000}],
  "factors": {"rack": 1.35, "forklift": 1.5, "concrete": 1.4}
}
