{
  "slab": {"size_mm": [12000, 6000], "thickness_mm": 300, "concrete_mpa": 32},
  "joints": {},
  "ground_mpa_per_m": 50,
  "racks": [
    {"name": "A", "levels": 8, "feet": [{"x_mm": [300, 1200, 2100, 3000, 3900, 4800, 5700, 6600, 7500, 8400, 9300, 10200, 11100], "y_mm": [300, 900, 1100, 1700], "plate_mm": [100, 100], "empty_kn": 0.3, "level_kn": 2}]}
  ],
  "forklift": [
    {"ahead_mm": 0, "left_mm": 480, "contact_mm": [120, 180], "load_kn": 18},
    {"ahead_mm": 0, "left_mm": -480, "contact_mm": [120, 180], "load_kn": 18},
    {"ahead_mm": -1400, "left_mm": 0, "contact_mm": [100, 150], "load_kn": 6}
  ],
  "aisles": [{"name": "Main", "x_mm": [0, 12000], "y_mm": [3000, 5500]}]
}
