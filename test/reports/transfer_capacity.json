{
  "slab": {"size_mm": [7000, 3000], "thickness_mm": 200, "concrete_mpa": 32},
  "joints": {"x_mm": [2500], "transfer": [{"x_mm": [2500], "percent": 25, "capacity_kn_per_m": 15}]},
  "ground_mpa_per_m": 50,
  "racks": [
    {"name": "A", "levels": 8, "feet": [{"x_mm": [2450], "y_mm": [1400], "plate_mm": [100, 100], "empty_kn": 0, "level_kn": 5}]}
  ],
  "forklift": [
    {"ahead_mm": 0, "left_mm": 0, "contact_mm": [120, 200], "load_kn": 10},
    {"ahead_mm": -900, "left_mm": 0, "contact_mm": [100, 200], "load_kn": 3}
  ],
  "aisles": [{"name": "Main", "x_mm": [4000, 6600], "y_mm": [1200, 1400], "step_mm": 1000}]
}
