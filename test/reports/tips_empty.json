{
  "slab": {"size_mm": [4000, 1000], "thickness_mm": 250, "concrete_mpa": 32},
  "joints": {"x_mm": [600]},
  "ground_mpa_per_m": 20,
  "racks": [{"name": "A", "levels": 3, "feet": [{"x_mm": [40], "y_mm": [40], "plate_mm": [80, 80], "empty_kn": 60, "level_kn": 30}]}],
  "forklift": [
    {"ahead_mm": 0, "left_mm": 0, "contact_mm": [120, 200], "load_kn": 4},
    {"ahead_mm": -900, "left_mm": 0, "contact_mm": [100, 200], "load_kn": 1.0}
  ],
  "aisles": [{"name": "Main", "x_mm": [1500, 3800], "y_mm": [400, 600], "step_mm": 1000}],
  "limits": {"lift_mm": 25}
}
