{
  "slab": { "size_mm": [600, 1500], "thickness_mm": 50, "concrete_mpa": 12, "flexural_mpa": 15 },
  "joints": { "x_mm": [506] },
  "ground_mpa_per_m": 1,
  "racks": [
    { "name": "R", "levels": 100, "feet": [
      { "x_mm": [25], "y_mm": [25], "plate_mm": [50, 50], "empty_kn": 0, "level_kn": 0 }
    ] }
  ],
  "forklift": [
    { "ahead_mm": 0, "left_mm": 0, "contact_mm": [1, 2], "load_kn": 0.1 },
    { "ahead_mm": 1, "left_mm": 0, "contact_mm": [1, 2], "load_kn": 20 }
  ],
  "aisles": [{ "name": "A", "x_mm": [0, 600], "y_mm": [50, 1500], "step_mm": 300 }],
  "factors": { "rack": 5, "forklift": 5, "concrete": 1 }
}
