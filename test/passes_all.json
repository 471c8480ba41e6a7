{
  "slab": { "size_mm": [526, 456], "thickness_mm": 50, "concrete_mpa": 12, "flexural_mpa": 15 },
  "joints": {
    "x_mm": [100, 426],
    "y_mm": [100, 356],
    "transfer": [{ "x_mm": [100, 426], "y_mm": [100, 356], "percent": 25 }]
  },
  "ground_mpa_per_m": 1000,
  "racks": [
    { "name": "R", "levels": 100, "feet": [
      { "x_mm": [263], "y_mm": [228], "plate_mm": [326, 256], "empty_kn": 1000, "level_kn": 1000 }
    ] }
  ],
  "forklift": [{ "ahead_mm": 0, "left_mm": 0, "contact_mm": [2, 2], "load_kn": 0 }],
  "aisles": [{ "name": "A", "x_mm": [0, 4], "y_mm": [0, 2] }],
  "factors": { "rack": 5 }
}
