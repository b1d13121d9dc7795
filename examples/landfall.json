{
  "storm": {
    "eye": { "radius_km": 18, "wall_width_km": 20, "wall_dbz": 48 },
    "bands": [
      { "bearing_deg": 200, "turn_deg": 300, "from_km": 50, "to_km": 230, "width_km": 20, "dbz": 38 },
      { "bearing_deg": 20, "turn_deg": 290, "from_km": 55, "to_km": 250, "width_km": 16, "dbz": 39 },
      { "bearing_deg": 230, "turn_deg": 150, "from_km": 120, "to_km": 260, "width_km": 9, "dbz": 41 }
    ],
    "shield": { "radius_km": 200, "dbz": 26 },
    "winds": { "max_mps": 58 },
    "track": [
      { "hour": 0, "east_km": 95, "north_km": -70 },
      { "hour": 4, "east_km": 35, "north_km": -35 },
      { "hour": 10, "east_km": -40, "north_km": 50 }
    ]
  },
  "radar": {
    "elevation_deg": 0.9,
    "beam_width_deg": 1.6,
    "range_km": 300,
    "wavelength": "c",
    "wind_limit_mps": 26
  },
  "hills": [
    { "east_km": 24, "north_km": 16, "height_m": 1000, "radius_km": 6 },
    { "east_km": -8, "north_km": -46, "height_m": 900, "radius_km": 12 },
    { "east_km": -70, "north_km": 30, "height_m": 1900, "radius_km": 18 }
  ]
}
