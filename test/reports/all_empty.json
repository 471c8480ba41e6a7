{
  "slab": {"size_mm": [6000, 6000], "thickness_mm": 250, "concrete_mpa": 32},
  "joints": {},
  "ground_mpa_per_m": 20,
  "racks": [
    {"name": "A", "levels": 2, "feet": [
      {"x_mm": [1500, 4200], "y_mm": [300], "plate_mm": [140, 140], "empty_kn": 1, "level_kn": 5}
    ]},
    {"name": "B", "levels": 2, "feet": [
      {"x_mm": [1500, 4200], "y_mm": [5700], "plate_mm": [140, 140], "empty_kn": 1, "level_kn": 4}
    ]}
  ],
  "forklift": [
    {"ahead_mm": 0, "left_mm": 480, "contact_mm": [120, 180], "load_kn": 18},
    {"ahead_mm": 0, "left_mm": -480, "contact_mm": [120, 180], "load_kn": 18},
    {"ahead_mm": -1400, "left_mm": 0, "contact_mm": [100, 150], "load_kn": 6}
  ],
  "aisles": [{"name": "Main", "x_mm": [700, 5500], "y_mm": [2000, 4500], "step_mm": 1000}],
  "limits": {"ground_kpa": 150}
}
