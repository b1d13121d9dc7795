{
  "storm": {
    "eye": { "radius_km": 18, "wall_width_km": 20, "wall_dbz": 52 },
    "bands": [
      { "bearing_deg": 200, "turn_deg": 300, "from_km": 50, "to_km": 230, "width_km": 24, "dbz": 47 },
      { "bearing_deg": 20, "turn_deg": 290, "from_km": 55, "to_km": 250, "width_km": 20, "dbz": 45 },
      { "bearing_deg": 230, "turn_deg": 150, "from_km": 120, "to_km": 260, "width_km": 14, "dbz": 48 }
    ],
    "shield": { "radius_km": 210, "dbz": 32 },
    "winds": { "max_mps": 58 },
    "track": [
      { "hour": 0, "east_km": 95, "north_km": -70 },
      { "hour": 4, "east_km": 35, "north_km": -35 },
      { "hour": 10, "east_km": -40, "north_km": 50 }
    ]
  },
  "radar": { "range_km": 300, "wavelength": "c", "wind_limit_mps": 26 },
  "hills": [
    { "east_km": 24, "north_km": 16, "height_m": 700, "radius_km": 7 },
    { "east_km": -8, "north_km": -46, "height_m": 900, "radius_km": 12 },
    { "east_km": -70, "north_km": 30, "height_m": 1500, "radius_km": 30 }
  ]
}
