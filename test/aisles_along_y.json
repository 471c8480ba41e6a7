{
  "slab": {"size_mm": [5000, 4000], "thickness_mm": 225, "concrete_mpa": 32},
  "joints": {"x_mm": [2000], "transfer": [{"x_mm": [2000], "percent": 15, "capacity_kn_per_m": 20}]},
  "ground_mpa_per_m": 50,
  "racks": [{"name": "A", "levels": 8, "feet": [{"x_mm": [400], "y_mm": [900, 3100], "plate_mm": [140, 140], "empty_kn": 1, "level_kn": 12}]}],
  "forklift": [
    {"ahead_mm": 0, "left_mm": 0, "contact_mm": [120, 200], "load_kn": 14},
    {"ahead_mm": -900, "left_mm": 0, "contact_mm": [100, 200], "load_kn": 3.5}
  ],
  "aisles": [
    {"name": "Main", "x_mm": [1000, 2400], "y_mm": [300, 3700], "step_mm": 400},
    {"name": "Side", "x_mm": [3600, 4400], "y_mm": [300, 3700], "step_mm": 400}
  ]
}
