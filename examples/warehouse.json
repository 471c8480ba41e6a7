{
  "slab": { "size_mm": [18000, 12000], "thickness_mm": 250, "concrete_mpa": 32 },
  "joints": { "x_mm": [6000, 12000], "y_mm": [6000] },
  "ground_mpa_per_m": 50,
  "racks": [
    { "name": "A", "levels": 6, "feet": [
      { "x_mm": [1500, 15000], "y_mm": [700, 1800], "plate_mm": [140, 140], "empty_kn": 0.6, "level_kn": 5 },
      { "x_mm": [4200, 6900, 9600, 12300], "y_mm": [700, 1800], "plate_mm": [140, 140], "empty_kn": 1, "level_kn": 10 }
    ] },
    { "name": "B", "levels": 6, "feet": [
      { "x_mm": [1500, 15000], "y_mm": [4700, 5800], "plate_mm": [140, 140], "empty_kn": 0.6, "level_kn": 5 },
      { "x_mm": [4200, 6900, 9600, 12300], "y_mm": [4700, 5800], "plate_mm": [140, 140], "empty_kn": 1, "level_kn": 10 }
    ] },
    { "name": "C", "levels": 6, "feet": [
      { "x_mm": [1500, 15000], "y_mm": [6200, 7300], "plate_mm": [140, 140], "empty_kn": 0.6, "level_kn": 5 },
      { "x_mm": [4200, 6900, 9600, 12300], "y_mm": [6200, 7300], "plate_mm": [140, 140], "empty_kn": 1, "level_kn": 10 }
    ] },
    { "name": "D", "levels": 6, "feet": [
      { "x_mm": [1500, 15000], "y_mm": [10200, 11300], "plate_mm": [140, 140], "empty_kn": 0.6, "level_kn": 3 },
      { "x_mm": [4200, 6900, 9600, 12300], "y_mm": [10200, 11300], "plate_mm": [140, 140], "empty_kn": 1, "level_kn": 6 }
    ] }
  ],
  "forklift": [
    { "ahead_mm": 0, "left_mm": 480, "contact_mm": [120, 180], "load_kn": 18 },
    { "ahead_mm": 0, "left_mm": -480, "contact_mm": [120, 180], "load_kn": 18 },
    { "ahead_mm": -1400, "left_mm": 0, "contact_mm": [100, 150], "load_kn": 6 }
  ],
  "aisles": [
    { "name": "South", "x_mm": [500, 17500], "y_mm": [2000, 4500] },
    { "name": "North", "x_mm": [500, 17500], "y_mm": [7500, 10000] }
  ]
}
