{
  "slab": {"size_mm": [8000, 5500], "thickness_mm": 225, "concrete_mpa": 32},
  "joints": {"x_mm": [5600, 2800], "y_mm": [2600], "transfer": [{"y_mm": [2600], "percent": 15, "capacity_kn_per_m": 30}, {"x_mm": [2800], "percent": 25}]},
  "ground_mpa_per_m": 50,
  "racks": [
    {"name": "A", "levels": 9, "feet": [{"x_mm": [2600, 5300, 7000], "y_mm": [2400], "plate_mm": [140, 140], "empty_kn": 1, "level_kn": 7}]},
    {"name": "B", "levels": 2, "feet": [{"x_mm": [3100], "y_mm": [2900], "plate_mm": [140, 140], "empty_kn": 1, "level_kn": 6}]}
  ],
  "forklift": [
    {"ahead_mm": 0, "left_mm": 0, "contact_mm": [120, 200], "load_kn": 14},
    {"ahead_mm": -900, "left_mm": 0, "contact_mm": [100, 200], "load_kn": 4}
  ],
  "aisles": [{"name": "Main", "x_mm": [600, 7300], "y_mm": [3900, 4100], "step_mm": 1000}]
}
