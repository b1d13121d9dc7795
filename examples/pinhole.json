{
  "storm": {
    "hemisphere": "south",
    "seed": 7,
    "eye": { "radius_km": 6, "wall_width_km": 10, "wall_dbz": 50 },
    "bands": [
      { "bearing_deg": 90, "turn_deg": 480, "from_km": 26, "to_km": 150, "width_km": 9, "dbz": 43 },
      { "bearing_deg": 300, "turn_deg": 330, "from_km": 36, "to_km": 170, "width_km": 6, "dbz": 44 }
    ],
    "shield": { "radius_km": 120, "dbz": 25 },
    "winds": { "max_mps": 75, "decay": 0.6 },
    "track": [{ "hour": 0, "east_km": -60, "north_km": 120 }]
  },
  "radar": {
    "elevation_deg": 1.5,
    "beam_width_deg": 4,
    "range_km": 200,
    "wavelength": "s",
    "wind_limit_mps": 32
  }
}
