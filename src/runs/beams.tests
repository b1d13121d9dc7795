// Whole runs that show what rain and hills do to the beam, and which one the answer blames.
import json
import server/scenarios
import ../answer
import ../samples { landfall, landfall_source, scan_of }
import ../scene { Radar }
import ./helpers { expect_key, with_field, with_places }

// The beam's bottom crosses the near eyewall in rain, and its top crosses it in ice.
const far_wall_source: Str = `
  {
    "storm": {
      "eye": {"radius_km": 15, "wall_width_km": 15, "wall_dbz": 50},
      "winds": {"max_mps": 60},
      "track": [{"hour": 0, "east_km": 0, "north_km": 230}]
    },
    "radar": {"wavelength": "x", "range_km": 300}
  }
  `

test "the beam's top reads a far eyewall, whether or not a hill hides its bottom" with scenarios {
  source = with_places(far_wall_source, [(0.0, 252.0)])
  hills = `[{"east_km": 0, "north_km": 10, "height_m": 110, "radius_km": 5}]`
  key = """
    Hour 0, X band, 1 deg beam at 0.5 deg, wind limit 26 m/s
    A: 0.50 km east, 252.50 km north, beam 6.0 km up
      rain 35.7, ground 51.6: weakened by rain
      wind 11.2 toward, ground 19.4 toward of 60.0: beam too high

    """

  expect_key(each(source, with_field(source, "hills", hills)), key)
}

// The beam is about as wide as the whole eyewall.
const small_wall_source: Str = `
  {
    "storm": {
      "eye": {"radius_km": 3, "wall_width_km": 2, "wall_dbz": 60},
      "shield": {"radius_km": 1000, "dbz": 25},
      "winds": {"max_mps": 50},
      "track": [{"hour": 0, "east_km": 0, "north_km": 40}]
    },
    "radar": {"wavelength": "x", "range_km": 100, "beam_width_deg": 10}
  }
  `

test "an eyewall weakens only the side of the beam that crosses it" with scenarios {
  key = """
    Hour 0, X band, 10 deg beam at 0.5 deg, wind limit 26 m/s
    A: 11.17 km east, 60.17 km north, beam 0.8 km up
      rain 20.5, ground 23.9: can be trusted
      wind 0.1 away, ground 0.6 toward of 20.8: crosswind, reads low
    B: 0.50 km west, 36.83 km north, beam 0.4 km up
      rain 29.7, ground 41.5: weakened by rain
      wind 23.5 toward, ground 4.4 away of 40.1: weakened by rain

    """

  expect_key(with_places(small_wall_source, [(11.2, 60.2), (-0.5, 36.8)]), key)
}

fn grazed_source() -> Text {
  source = with_field(landfall_source, "radar", `{"wavelength": "x", "range_km": 300}`)
  with_field(source, "hills", `[{"east_km": 8, "north_km": -6, "height_m": 45, "radius_km": 3}]`)
}

test "a hill that grazes a worn-out beam isn't blamed for its silence" with scenarios {
  key = """
    Hour 0, X band, 1 deg beam at 0.5 deg, wind limit 26 m/s
    A: 120.50 km east, 87.50 km south, beam 2.6 km up
      rain no echo, ground 43.6: weakened by rain
      wind no echo, ground 25.0 toward of 56.7: no echo, wind unseen

    """

  expect_key(with_places(grazed_source(), [(120.5, -87.5)]), key)
}

test "a hill that grazes the beam blocks fewer than 100 pixels" {
  spots = scan_of(scene.parse(grazed_source())).spots
  expect spots.count(spot => answer.rain_mark(spot) == :blocked) < 100
}

test "a low hill casts no shadow on dry weather, and a high one hides the rain" with scenarios {
  radar = `{"elevation_deg": 0.3, "beam_width_deg": 1.6, "range_km": 300}`
  hills = `
    [
      {"east_km": 20, "north_km": 0, "height_m": 5, "radius_km": 5},
      {"east_km": -8, "north_km": -46, "height_m": 900, "radius_km": 12}
    ]
    `

  source = with_field(with_field(landfall_source, "radar", radar), "hills", hills)
  key = """
    Hour 0, C band, 1.6 deg beam at 0.3 deg, wind limit 26 m/s
    A: 280.50 km east, 40.50 km north, beam 6.2 km up
      rain no echo, ground under 10: can be trusted
      wind no echo, ground 17.9 toward of 25.7: no echo, wind unseen
    B: 0.50 km west, 211.50 km south, beam 3.8 km up
      rain missing data, ground 17.8: blocked by a hill
      wind missing data, ground 3.2 away of 18.9: blocked by a hill

    """

  expect_key(with_places(source, [(280.5, 40.5), (-0.5, -211.5)]), key)
}

// A hill hides one side of a low beam, and the wind differs from one side to the other.
const half_hidden_source: Str = `
  {
    "storm": {
      "eye": {"radius_km": 2, "wall_width_km": 4, "wall_dbz": 50},
      "hemisphere": "south",
      "winds": {"max_mps": 75},
      "track": [{"hour": 0, "east_km": 0, "north_km": 30}]
    },
    "radar": {"beam_width_deg": 4, "range_km": 60, "wavelength": "s"},
    "hills": [{"east_km": 0.98, "north_km": 10, "height_m": 2000, "radius_km": 1}]
  }
  `

test "a hill's effect on the wind is blamed on the hill" with scenarios {
  key = """
    Hour 0, S band, 4 deg beam at 0.5 deg, wind limit 26 m/s
    A: 0.10 km east, 27.70 km north, beam 0.3 km up
      rain 26.6, ground 25.6: can be trusted
      wind 17.0 away, ground 6.6 away of 43.2: partly blocked

    """

  expect_key(with_places(half_hidden_source, [(0.1, 27.7)]), key)
}

test "a radar on a hilltop starts its beam there, and isn't blocked by its own hill"
    with scenarios {
  var subject = landfall()
  subject.radar = Radar { ..subject.radar, east_km: -70.0, north_km: 30.0, tower_m: 100.0 }
  key = """
    Hour 0, C band, 1.6 deg beam at 0.9 deg, wind limit 26 m/s
    A: 0.50 km east, 0.50 km north, beam 2.0 km up
      rain no echo, ground under 10: can be trusted
      wind no echo, ground 19.6 toward of 21.0: no echo, wind unseen
    B: 49.50 km east, 156.50 km south, beam 6.2 km up
      rain 40.0, ground 46.1: beam too high
      wind 14.3 away, ground 20.2 away of 22.4: beam too high

    """

  expect_key(with_places(json.encode(subject), [(-69.5, 30.5), (-20.5, -126.5)]), key)
}

test "a beam at top_km reads the heaviest rain 35 dB too light" with scenarios {
  source = `
    {
      "storm": {
        "eye": {"radius_km": 20, "wall_width_km": 20, "wall_dbz": 60},
        "top_km": 10,
        "winds": {"max_mps": 60},
        "track": [{"hour": 0, "east_km": 0, "north_km": 130}]
      },
      "radar": {"wavelength": "s", "beam_width_deg": 0.1, "elevation_deg": 5.35, "range_km": 150}
    }
    `

  key = """
    Hour 0, S band, 0.1 deg beam at 5.35 deg, wind limit 26 m/s
    A: 0.25 km east, 100.25 km north, beam 10.0 km up
      rain 25.3, ground 60.4: beam too high
      wind 9.9 away, ground 20.8 away of 59.5: beam too high

    """

  expect_key(with_places(source, [(0.25, 100.25)]), key)
}
