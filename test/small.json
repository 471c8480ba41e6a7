{
  "slab": { "size_mm": [4000, 2500], "thickness_mm": 250, "concrete_mpa": 32 },
  "joints": { "x_mm": [2000] },
  "ground_mpa_per_m": 50,
  "racks": [
    {
      "name": "Long",
      "levels": 8,
      "feet": [
        { "x_mm": [1000, 2600], "y_mm": [400], "plate_mm": [150, 150], "empty_kn": 1, "level_kn": 20 }
      ]
    },
    {
      "name": "Short",
      "levels": 2,
      "feet": [
        { "x_mm": [3400], "y_mm": [900], "plate_mm": [100, 120], "empty_kn": 1, "level_kn": 10 }
      ]
    }
  ],
  "forklift": [
    { "ahead_mm": 0, "left_mm": 0, "contact_mm": [120, 200], "load_kn": 20 },
    { "ahead_mm": -900, "left_mm": 0, "contact_mm": [100, 200], "load_kn": 5 }
  ],
  "aisles": [{ "name": "Main", "x_mm": [500, 3500], "y_mm": [1400, 1600], "step_mm": 1000 }]
}
