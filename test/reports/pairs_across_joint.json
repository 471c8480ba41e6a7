{
  "slab": {"size_mm": [4000, 2500], "thickness_mm": 250, "concrete_mpa": 32},
  "joints": {"x_mm": [2000], "transfer": [{"x_mm": [2000], "percent": 25, "capacity_kn_per_m": 10}]},
  "ground_mpa_per_m": 50,
  "racks": [
    {"name": "A", "levels": 2, "feet": [{"x_mm": [1950], "y_mm": [800], "plate_mm": [100, 100], "empty_kn": 0, "level_kn": 6}]},
    {"name": "B", "levels": 2, "feet": [{"x_mm": [1950], "y_mm": [900], "plate_mm": [100, 100], "empty_kn": 0, "level_kn": 6}]},
    {"name": "C", "levels": 2, "feet": [{"x_mm": [2050], "y_mm": [800], "plate_mm": [100, 100], "empty_kn": 0, "level_kn": 6}]},
    {"name": "D", "levels": 2, "feet": [{"x_mm": [2050], "y_mm": [900], "plate_mm": [100, 100], "empty_kn": 0, "level_kn": 6}]}
  ],
  "forklift": [
    {"ahead_mm": 0, "left_mm": 0, "contact_mm": [120, 200], "load_kn": 0},
    {"ahead_mm": -900, "left_mm": 0, "contact_mm": [100, 200], "load_kn": 0.0}
  ],
  "aisles": [{"name": "Main", "x_mm": [500, 3500], "y_mm": [1400, 1600], "step_mm": 1000}]
}
