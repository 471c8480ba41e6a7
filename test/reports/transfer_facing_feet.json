{
  "slab": {"size_mm": [4000, 7000], "thickness_mm": 200, "concrete_mpa": 32},
  "joints": {"y_mm": [3000], "transfer": [{"y_mm": [3000], "percent": 25, "capacity_kn_per_m": 40}]},
  "ground_mpa_per_m": 50,
  "racks": [
    {"name": "A", "levels": 8, "feet": [{"x_mm": [1700], "y_mm": [2850], "plate_mm": [140, 140], "empty_kn": 1, "level_kn": 7}]},
    {"name": "B", "levels": 3, "feet": [{"x_mm": [1750], "y_mm": [3200], "plate_mm": [140, 140], "empty_kn": 1, "level_kn": 8}]}
  ],
  "forklift": [
    {"ahead_mm": 0, "left_mm": 0, "contact_mm": [120, 200], "load_kn": 10},
    {"ahead_mm": -900, "left_mm": 0, "contact_mm": [100, 200], "load_kn": 3}
  ],
  "aisles": [{"name": "Main", "x_mm": [500, 3600], "y_mm": [5000, 5200], "step_mm": 1000}]
}
