// Whole runs that depend on the storm's track.
import json
import server/scenarios
import ../samples { drizzle, level_radar }
import ../scene { Scene, TrackPoint }
import ./helpers { expect_key, expect_scene_refused, with_places }

// The storm moves 20 km in a tenth of an hour, and its rain wears out every part of the beam.
const fast_source: Str = `
  {
    "storm": {
      "eye": {"radius_km": 1, "wall_width_km": 1000, "wall_dbz": 70},
      "winds": {"max_mps": 60},
      "track": [
        {"hour": 0.2, "east_km": 0, "north_km": 500}, {"hour": 0.3, "east_km": 20, "north_km": 500}
      ]
    },
    "radar": {"wavelength": "x", "range_km": 150, "elevation_deg": 0.2, "beam_width_deg": 0.4},
    "places": [{"east_km": 0.25, "north_km": 100.25}]
  }
  `

test "a track at exactly 200 km an hour is scanned" with scenarios {
  key = """
    Hour 0.2, X band, 0.4 deg beam at 0.2 deg, wind limit 26 m/s
    A: 0.25 km east, 100.25 km north, beam 1.0 km up
      rain no echo, ground 68.9: weakened by rain
      wind no echo, ground 13.4 away of 102.4: no echo, wind unseen

    """

  expect_key(fast_source, key)
}

test "a track at 200.1 km an hour is refused, and nothing is saved" with scenarios {
  source = fast_source.replace(`"east_km": 20,`, `"east_km": 20.01,`)
  expect_scene_refused(source, `"storm.track": the storm can't move faster than 200 km an hour`)
}

// The storm turns from going east at 20 m/s to going north at 10.
test "at a corner of the track, the wind is the next leg's" with scenarios {
  var storm = drizzle().storm
  storm.track = storm.track + [TrackPoint { hour: 2.0, east_km: -28.0, north_km: 36.0 }]
  source = json.encode(Scene { storm, radar: level_radar })
  key = """
    Hour 1, S band, 1 deg beam at 0 deg, wind limit 26 m/s
    A: 15.05 km east, 0.05 km north, beam 0.0 km up
      rain 30.9, ground 31.0: can be trusted
      wind 0.0, ground 0.0 of 10.0: crosswind, reads low
    B: 0.05 km east, 15.05 km north, beam 0.0 km up
      rain 31.5, ground 31.6: can be trusted
      wind 10.0 away, ground 10.0 away of 10.0: can be trusted

    """

  expect_key(with_places(source, [(15.05, 0.05), (0.05, 15.05)]), key, options: "--hour 1")
}
