{
  "slab": {"size_mm": [5200, 1200], "thickness_mm": 250, "concrete_mpa": 32},
  "joints": {"x_mm": [1200]},
  "ground_mpa_per_m": 50,
  "racks": [
    {"name": "A", "levels": 10, "feet": [
      {"x_mm": [150], "y_mm": [170], "plate_mm": [140, 140], "empty_kn": 0, "level_kn": 4.15}
    ]}
  ],
  "forklift": [
    {"ahead_mm": 0, "left_mm": 0, "contact_mm": [120, 200], "load_kn": 10},
    {"ahead_mm": -900, "left_mm": 0, "contact_mm": [100, 200], "load_kn": 3}
  ],
  "aisles": [{"name": "Main", "x_mm": [2000, 4100], "y_mm": [450, 650], "step_mm": 1000}],
  "limits": {"ground_kpa": 100}
}
