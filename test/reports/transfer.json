{
  "slab": {"size_mm": [7000, 4000], "thickness_mm": 200, "concrete_mpa": 32},
  "joints": {"x_mm": [3200], "transfer": [{"x_mm": [3200], "percent": 25}]},
  "ground_mpa_per_m": 50,
  "racks": [
    {"name": "A", "levels": 4, "feet": [{"x_mm": [1500, 4200], "y_mm": [1000], "plate_mm": [140, 140], "empty_kn": 1, "level_kn": 8}]}
  ],
  "forklift": [
    {"ahead_mm": 0, "left_mm": 0, "contact_mm": [120, 200], "load_kn": 22},
    {"ahead_mm": -900, "left_mm": 0, "contact_mm": [100, 200], "load_kn": 5}
  ],
  "aisles": [{"name": "Main", "x_mm": [700, 6500], "y_mm": [2100, 2300], "step_mm": 1000}]
}
