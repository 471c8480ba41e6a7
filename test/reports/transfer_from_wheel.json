{
  "slab": {"size_mm": [7000, 4000], "thickness_mm": 200, "concrete_mpa": 32},
  "joints": {"x_mm": [3200], "transfer": [{"x_mm": [3200], "percent": 20}]},
  "ground_mpa_per_m": 50,
  "racks": [
    {"name": "A", "levels": 6, "feet": [{"x_mm": [3050], "y_mm": [1500], "plate_mm": [140, 140], "empty_kn": 1, "level_kn": 5}]}
  ],
  "forklift": [
    {"ahead_mm": 0, "left_mm": 0, "contact_mm": [120, 200], "load_kn": 23},
    {"ahead_mm": -900, "left_mm": 0, "contact_mm": [100, 200], "load_kn": 4}
  ],
  "aisles": [{"name": "Main", "x_mm": [3200, 6500], "y_mm": [1450, 1650], "step_mm": 1000}]
}
