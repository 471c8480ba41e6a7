{
  "slab": {"size_mm": [6000, 4500], "thickness_mm": 300, "concrete_mpa": 32},
  "joints": {"x_mm": [1500], "transfer": [{"x_mm": [1500], "percent": 25}]},
  "ground_mpa_per_m": 50,
  "racks": [
    {"name": "A", "levels": 3, "feet": [{"x_mm": [5400], "y_mm": [900, 3600], "plate_mm": [140, 140], "empty_kn": 1, "level_kn": 10}]}
  ],
  "forklift": [
    {"ahead_mm": 0, "left_mm": 480, "contact_mm": [120, 180], "load_kn": 18},
    {"ahead_mm": 0, "left_mm": -480, "contact_mm": [120, 180], "load_kn": 18},
    {"ahead_mm": -1400, "left_mm": 0, "contact_mm": [100, 150], "load_kn": 6}
  ],
  "aisles": [{"name": "Main", "x_mm": [2618, 4700], "y_mm": [200, 4400]}]
}
