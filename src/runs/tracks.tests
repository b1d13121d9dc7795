// Whole runs that depend on the storm's track.
import server/scenarios
import ./helpers { expect_key, expect_scene_refused }

// The storm moves 20 km in a tenth of an hour, and its rain wears out every part of the beam.
const fast_source: Str = `
  {
    "storm": {
      "eye": {"radius_km": 1, "wall_width_km": 1000, "wall_dbz": 70},
      "winds": {"max_mps": 60},
      "track": [
        {"hour": 0.2, "east_km": 0, "north_km": 500}, {"hour": 0.3, "east_km": 20, "north_km": 500}
      ]
    },
    "radar": {"wavelength": "x", "range_km": 150, "elevation_deg": 0.2, "beam_width_deg": 0.4},
    "places": [{"east_km": 0.25, "north_km": 100.25}]
  }
  `

test "a track at exactly 200 km an hour is scanned" with scenarios {
  key = """
    Hour 0.2, X band, 0.4 deg beam at 0.2 deg, wind limit 26 m/s
    A: 0.25 km east, 100.25 km north, beam 1.0 km up
      rain no echo, ground 68.9: weakened by rain
      wind no echo, ground 13.4 away of 102.4: no echo, wind unseen

    """

  expect_key(fast_source, key)
}

test "a track at 200.1 km an hour is refused, and nothing is saved" with scenarios {
  source = fast_source.replace(`"east_km": 20,`, `"east_km": 20.01,`)
  expect_scene_refused(source, `"storm.track": the storm can't move faster than 200 km an hour`)
}
