// These tests run the real main on a simulated machine.
import math { tau }
import server/scenarios {
  CommandResult, read_file, read_file_bytes, run_command, set_disk_fault, write_file,
}
import ./answer
import ./runs/helpers {
  expect_key, expect_scene_refused, with_coast, with_field, with_places, with_scene,
}
import ./samples { landfall_source, pinhole_source, scan_of }

test "the pictures are saved in a new folder, as SVG unless PPM is asked for" with scenarios {
  (option, extension, start) = each(("", "svg", "<svg "), (" --format ppm", "ppm", "P6\n"))
  with_scene(landfall_source, () => {
    expect run_command("scene.json --out a/b{option}") == CommandResult {}
    for name in ["rain", "wind", "answer"] {
      expect read_file_bytes("a/b/{name}.{extension}") is some(bytes) and bytes.starts_with(start)
    }
  })
}

test "an hour that's off the track is refused" with scenarios {
  with_scene(landfall_source, () => {
    expect run_command("scene.json --out a --hour 10.5") == CommandResult {
      exit_code: 2,
      stderr: "storm-radar: --hour must be on the track, from 0 to 10\n",
    }
  })
}

test "a folder that can't be made is reported" with scenarios {
  with_scene(landfall_source, () => {
    expect run_command("scene.json --out scene.json/a").exit_code == 3
  })
}

test "a mistake in the scene is named" with scenarios {
  with_scene(landfall_source.replace(`"max_mps": 58`, `"max_mps": 580`), () => {
    expect run_command("scene.json --out a") == CommandResult {
      exit_code: 1,
      stderr: "storm-radar: scene.json: \"storm.winds.max_mps\": must be 0 to 150\n",
    }
  })
}

test "a missing scene is reported" with scenarios {
  with_scene(landfall_source, () => {
    expect run_command("x --out a")
      == CommandResult { exit_code: 2, stderr: "storm-radar: \"x\": no such file or folder\n" }
  })
}

test "a picture never replaces the scene" with scenarios {
  with_scene(landfall_source, () => {
    write_file("wind.svg", landfall_source)
    expect run_command("wind.svg --out .") == CommandResult {
      exit_code: 3,
      stderr: "storm-radar: a picture would replace the scene file\n",
    }

    expect read_file("wind.svg") == landfall_source and read_file("rain.svg") is none
  })
}

test "a full disk is reported, and leaves the old pictures" with scenarios {
  with_scene(landfall_source, () => {
    names = ["rain.svg", "wind.svg", "answer.svg"]
    for name in names { write_file(name, "old") }
    set_disk_fault(:full)
    expect run_command("scene.json --out .").exit_code == 3
    set_disk_fault(:ok)
    for name in names { expect read_file(name) == "old" }
  })
}

// It rains everywhere, in a wind of 20 m/s from the west. Each pixel is 0.1 km.
const drizzle_source: Str = `
  {
    "storm": {
      "eye": {"radius_km": 1, "wall_width_km": 2, "wall_dbz": 35},
      "shield": {"radius_km": 1000, "dbz": 35},
      "winds": {"max_mps": 0},
      "track": [
        {"hour": 0, "east_km": -100, "north_km": 0}, {"hour": 1, "east_km": -28, "north_km": 0}
      ]
    },
    "radar": {
      "east_km": 10, "north_km": -5, "elevation_deg": 0, "range_km": 30, "wavelength": "s",
      "wind_limit_mps": 20
    }
  }
  `

test "a place that's too close or off the map is named, and nothing is saved" with scenarios {
  (second, fault) = each(
    ((26.95, -3.05), "places A and B must be at least 20 pixels apart"),
    ((40.0, -5.0), "place B is off the map"),
  )

  expect_scene_refused(with_places(drizzle_source, [(25.05, -4.95), second]), fault)
}

test "the key has three lines for each place, blocked and out of range too" with scenarios {
  given = [
    (77.5, -48.5),
    (70.5, -75.5),
    (95.0, -70.0),
    (-20.5, -126.5),
    (-300.0, 299.0),
    (100.5, 0.5),
  ]

  key = """
    Hour 0, C band, 1.6 deg beam at 0.9 deg, wind limit 26 m/s
    A: 77.50 km east, 48.50 km south, beam 2.0 km up
      rain 44.2, ground 49.4: weakened by rain
      wind 2.8 toward, ground 3.8 toward of 57.7: crosswind, reads low
    B: 70.50 km east, 75.50 km south, beam 2.3 km up
      rain 37.8, ground 49.2: weakened by rain
      wind 10.1 toward, unwrapped 41.9 away, ground 46.2 away of 47.9: wrapped
    C: 95.50 km east, 69.50 km south, beam 2.7 km up
      rain no echo, ground under 10: can be trusted
      wind no echo, ground 6.2 toward of 6.3: no echo, wind unseen
    D: 20.50 km west, 126.50 km south, beam 3.0 km up
      rain missing data, ground 46.1: blocked by a hill
      wind missing data, ground 13.7 away of 22.4: blocked by a hill
    E: 299.50 km west, 299.50 km north
      rain missing data, ground under 10: out of range
      wind missing data, ground 0.3 toward of 13.5: out of range
    F: 100.50 km east, 0.50 km north, beam 2.2 km up
      rain 25.5, ground 26.6: can be trusted
      wind 15.1 away, unwrapped 36.9 toward, ground 39.4 toward of 40.0: wrapped

    """

  expect_key(with_places(landfall_source, given), key, options: "--format ppm")
}

test "the key measures from the radar, and a wind at the limit isn't unwrapped" with scenarios {
  given = [(25.05, -4.95), (27.05, -4.95), (10.05, 20.05), (-4.95, -4.95)]
  key = """
    Hour 0, S band, 1 deg beam at 0 deg, wind limit 20 m/s
    A: 15.05 km east, 0.05 km north, beam 0.0 km up
      rain 36.0, ground 36.1: can be trusted
      wind 20.0 away, ground 20.0 away of 20.0: can be trusted
    B: 17.05 km east, 0.05 km north, beam 0.0 km up
      rain 36.2, ground 36.3: can be trusted
      wind 20.0 away, ground 20.0 away of 20.0: can be trusted
    C: 0.05 km east, 25.05 km north, beam 0.1 km up
      rain 35.5, ground 35.7: can be trusted
      wind 0.1 away, ground 0.0 of 20.0: crosswind, reads low
    D: 14.95 km west, 0.05 km north, beam 0.0 km up
      rain 31.2, ground 31.2: can be trusted
      wind 20.0 toward, ground 20.0 toward of 20.0: can be trusted

    """

  expect_key(with_places(drizzle_source, given), key)
}

test "a run that can't save its pictures prints no key" with scenarios {
  with_scene(with_places(drizzle_source, [(25.05, -4.95)]), () => {
    run = run_command("scene.json --out scene.json/lesson")
    expect run.exit_code == 3 and run.stdout == ""
  })
}

test "a quiz picks its own places" with scenarios {
  key = """
    Hour 3, C band, 1.6 deg beam at 0.9 deg, wind limit 26 m/s
    A: 93.50 km east, 199.50 km north, beam 6.3 km up
      rain 41.0, ground 48.1: beam too high
      wind 8.1 toward, ground 10.8 toward of 23.4: crosswind, reads low
    B: 98.50 km west, 43.50 km north, beam 2.4 km up
      rain missing data, ground 45.1: blocked by a hill
      wind missing data, ground 0.6 toward of 22.2: blocked by a hill
    C: 69.50 km east, 22.50 km south, beam 1.5 km up
      rain 25.5, ground 51.3: weakened by rain
      wind 7.6 toward, unwrapped 59.6 toward, ground 61.7 toward of 61.9: wrapped
    D: 89.50 km east, 31.50 km south, beam 2.1 km up
      rain no echo, ground 35.0: weakened by rain
      wind no echo, ground 44.6 toward of 52.2: no echo, wind unseen
    E: 17.50 km east, 75.50 km south, beam 1.6 km up
      rain 29.5, ground 31.8: can be trusted
      wind 24.1 away, ground 25.2 away of 40.7: can be trusted
    F: 17.50 km west, 174.50 km south, beam 4.6 km up
      rain 37.6, ground 45.0: partly blocked
      wind 1.5 toward, ground 1.3 toward of 20.9: crosswind, reads low

    """

  expect_key(landfall_source, key, options: "--hour 3 --quiz")
}

test "a quiz letters its picks after the given places" with scenarios {
  key = """
    Hour 0, S band, 4 deg beam at 1.5 deg, wind limit 32 m/s
    A: 60.33 km west, 120.33 km north, beam 4.6 km up
      rain no echo, ground under 10: can be trusted
      wind no echo, ground 1.0 away of 3.2: no echo, wind unseen
    B: 33.67 km east, 171.00 km north, beam 6.4 km up
      rain 42.7, ground 50.1: beam too high
      wind 15.1 toward, ground 18.1 toward of 19.2: can be trusted
    C: 61.00 km west, 137.00 km north, beam 5.3 km up
      rain 36.7, ground 39.9: can be trusted
      wind 28.1 toward, ground 37.6 toward of 57.7: beam too high
    D: 74.33 km west, 125.00 km north, beam 5.1 km up
      rain 43.3, ground 46.3: can be trusted
      wind 13.2 away, ground 21.2 away of 61.8: beam too wide
    E: 47.00 km west, 120.33 km north, beam 4.4 km up
      rain 45.3, ground 48.3: can be trusted
      wind 20.1 away, unwrapped 43.9 toward, ground 52.1 toward of 67.8: wrapped
    F: 53.00 km west, 107.00 km north, beam 4.0 km up
      rain 43.9, ground 46.8: can be trusted
      wind 16.7 away, ground 19.5 away of 62.9: crosswind, reads low
    G: 59.00 km west, 93.67 km north, beam 3.7 km up
      rain 26.7, ground 28.4: can be trusted
      wind 29.8 away, ground 34.0 away of 44.4: can be trusted

    """

  expect_key(with_places(pinhole_source, [(-60.3, 120.3)]), key, options: "--quiz")
}

test "a quiz on a dry map has one pick, as far north and west as it can be" with scenarios {
  key = """
    Hour 0, S band, 1 deg beam at 0 deg, wind limit 20 m/s
    A: 1.45 km west, 29.75 km north, beam 0.1 km up
      rain no echo, ground under 10: can be trusted
      wind no echo, ground 1.0 toward of 20.0: no echo, wind unseen

    """

  expect_key(
    drizzle_source.replace(`"shield": {"radius_km": 1000, "dbz": 35},`, ""),
    key,
    options: "--quiz",
  )
}

test "a coast of one point or of 201 is refused, and nothing is saved" with scenarios {
  one: List<(F64, F64)> = [(20.0, 0.0)]
  shore = each(one, List.filled_by(201, at => (F64(at - 50) / 5.0, 5.0)))
  source = with_places(with_coast(drizzle_source, shore), [(25.05, -4.95)])
  expect_scene_refused(source, `"coast": must have 2 to 200 points, or none`)
}

test "with a coast, each place's first line ends with its distance from it" with scenarios {
  shore = [
    (60.0, -210.0),
    (42.0, -150.0),
    (48.0, -105.0),
    (28.0, -62.0),
    (40.0, -24.0),
    (84.0, 2.0),
    (150.0, 14.0),
    (215.0, 48.0),
  ]
  given = [(70.5, -75.5), (95.0, -70.0), (-20.5, -126.5)]
  key = """
    Hour 0, C band, 1.6 deg beam at 0.9 deg, wind limit 26 m/s
    A: 70.50 km east, 75.50 km south, beam 2.3 km up, 32.8 km from the coast
      rain 37.8, ground 49.2: weakened by rain
      wind 10.1 toward, unwrapped 41.9 away, ground 46.2 away of 47.9: wrapped
    B: 95.50 km east, 69.50 km south, beam 2.7 km up, 58.0 km from the coast
      rain no echo, ground under 10: can be trusted
      wind no echo, ground 6.2 toward of 6.3: no echo, wind unseen
    C: 20.50 km west, 126.50 km south, beam 3.0 km up, 65.1 km from the coast
      rain missing data, ground 46.1: blocked by a hill
      wind missing data, ground 13.7 away of 22.4: blocked by a hill

    """

  expect_key(with_places(with_coast(landfall_source, shore), given), key, options: "--format ppm")
}

test "a coast changes none of a quiz's picks" with scenarios {
  shore = [
    (60.0, -210.0),
    (42.0, -150.0),
    (52.0, -90.0),
    (35.0, -35.0),
    (-10.0, -10.0),
    (5.0, 120.0),
  ]
  key = """
    Hour 3, C band, 1.6 deg beam at 0.9 deg, wind limit 26 m/s
    A: 93.50 km east, 199.50 km north, beam 6.3 km up, 119.0 km from the coast
      rain 41.0, ground 48.1: beam too high
      wind 8.1 toward, ground 10.8 toward of 23.4: crosswind, reads low
    B: 98.50 km west, 43.50 km north, beam 2.4 km up, 94.0 km from the coast
      rain missing data, ground 45.1: blocked by a hill
      wind missing data, ground 0.6 toward of 22.2: blocked by a hill
    C: 69.50 km east, 22.50 km south, beam 1.5 km up, 36.7 km from the coast
      rain 25.5, ground 51.3: weakened by rain
      wind 7.6 toward, unwrapped 59.6 toward, ground 61.7 toward of 61.9: wrapped
    D: 89.50 km east, 31.50 km south, beam 2.1 km up, 53.1 km from the coast
      rain no echo, ground 35.0: weakened by rain
      wind no echo, ground 44.6 toward of 52.2: no echo, wind unseen
    E: 17.50 km east, 75.50 km south, beam 1.6 km up, 28.7 km from the coast
      rain 29.5, ground 31.8: can be trusted
      wind 24.1 away, ground 25.2 away of 40.7: can be trusted
    F: 17.50 km west, 174.50 km south, beam 4.6 km up, 64.0 km from the coast
      rain 37.6, ground 45.0: partly blocked
      wind 1.5 toward, ground 1.3 toward of 20.9: crosswind, reads low

    """

  expect_key(with_coast(landfall_source, shore), key, options: "--hour 3 --quiz")
}

test "a coast is measured from the scene's origin, to a leg, a corner or an end" with scenarios {
  shore = [(0.05, -14.95), (20.05, -14.95), (20.05, -14.95), (20.05, 5.05)]
  given = [(10.05, -9.95), (23.05, -18.95), (20.05, 12.05), (17.05, -0.95)]
  key = """
    Hour 0, S band, 1 deg beam at 0 deg, wind limit 20 m/s
    A: 0.05 km east, 4.95 km south, beam 0.0 km up, 5.0 km from the coast
      rain 35.4, ground 35.4: can be trusted
      wind 0.3 away, ground 0.2 away of 20.0: crosswind, reads low
    B: 13.05 km east, 13.95 km south, beam 0.1 km up, 5.0 km from the coast
      rain 35.9, ground 35.9: can be trusted
      wind 13.7 away, ground 13.7 away of 20.0: can be trusted
    C: 10.05 km east, 17.05 km north, beam 0.1 km up, 7.0 km from the coast
      rain 37.1, ground 37.3: can be trusted
      wind 10.2 away, ground 10.2 away of 20.0: can be trusted
    D: 7.05 km east, 4.05 km north, beam 0.0 km up, 3.0 km from the coast
      rain 36.3, ground 36.4: can be trusted
      wind 17.4 away, ground 17.3 away of 20.0: can be trusted

    """

  expect_key(with_places(with_coast(drizzle_source, shore), given), key)
}

test "a place is measured to an island's shore from inside and from outside" with scenarios {
  shore = List.filled_by(200, at => {
    angle = tau * F64(at) / 199.0
    ((10.0 + 12.0 * angle.cos()).round_to(3), (-5.0 + 8.0 * angle.sin()).round_to(3))
  })

  given = [(13.05, -1.95), (27.05, -0.95)]
  key = """
    Hour 0, S band, 1 deg beam at 0 deg, wind limit 20 m/s
    A: 3.05 km east, 3.05 km north, beam 0.0 km up, 4.6 km from the coast
      rain 35.2, ground 35.2: can be trusted
      wind 14.2 away, ground 14.1 away of 20.0: can be trusted
    B: 17.05 km east, 4.05 km north, beam 0.0 km up, 5.8 km from the coast
      rain 35.6, ground 35.7: can be trusted
      wind 19.5 away, ground 19.5 away of 20.0: can be trusted

    """

  expect_key(with_places(with_coast(drizzle_source, shore), given), key)
}

test "a coast that's off the map is measured, even from a place that's out of range"
    with scenarios {
  shore = [(-5000.0, 95.05), (5000.0, 95.05)]
  given = [(25.05, -4.95), (38.05, 23.05)]
  key = """
    Hour 0, S band, 1 deg beam at 0 deg, wind limit 20 m/s
    A: 15.05 km east, 0.05 km north, beam 0.0 km up, 100.0 km from the coast
      rain 36.0, ground 36.1: can be trusted
      wind 20.0 away, ground 20.0 away of 20.0: can be trusted
    B: 28.05 km east, 28.05 km north, 72.0 km from the coast
      rain missing data, ground 36.9: out of range
      wind missing data, ground 14.1 away of 20.0: out of range

    """

  expect_key(with_places(with_coast(drizzle_source, shore), given), key)
}

test "an empty list is no coast" with scenarios {
  given = [(25.05, -4.95)]
  key = """
    Hour 0, S band, 1 deg beam at 0 deg, wind limit 20 m/s
    A: 15.05 km east, 0.05 km north, beam 0.0 km up
      rain 36.0, ground 36.1: can be trusted
      wind 20.0 away, ground 20.0 away of 20.0: can be trusted

    """

  expect_key(with_places(with_coast(drizzle_source, []), given), key)
}

// The beam's bottom crosses the near eyewall in rain, and its top crosses it in ice.
const far_wall_source: Str = `
  {
    "storm": {
      "eye": {"radius_km": 15, "wall_width_km": 15, "wall_dbz": 50},
      "winds": {"max_mps": 60},
      "track": [{"hour": 0, "east_km": 0, "north_km": 230}]
    },
    "radar": {"wavelength": "x", "range_km": 300}
  }
  `

test "the beam's top reads a far eyewall, whether or not a hill hides its bottom" with scenarios {
  source = with_places(far_wall_source, [(0.0, 252.0)])
  hills = `[{"east_km": 0, "north_km": 10, "height_m": 110, "radius_km": 5}]`
  key = """
    Hour 0, X band, 1 deg beam at 0.5 deg, wind limit 26 m/s
    A: 0.50 km east, 252.50 km north, beam 6.0 km up
      rain 35.7, ground 51.6: weakened by rain
      wind 11.2 toward, ground 19.4 toward of 60.0: beam too high

    """

  expect_key(each(source, with_field(source, "hills", hills)), key)
}

// The beam is about as wide as the whole eyewall.
const small_wall_source: Str = `
  {
    "storm": {
      "eye": {"radius_km": 3, "wall_width_km": 2, "wall_dbz": 60},
      "shield": {"radius_km": 1000, "dbz": 25},
      "winds": {"max_mps": 50},
      "track": [{"hour": 0, "east_km": 0, "north_km": 40}]
    },
    "radar": {"wavelength": "x", "range_km": 100, "beam_width_deg": 10}
  }
  `

test "an eyewall weakens only the side of the beam that crosses it" with scenarios {
  key = """
    Hour 0, X band, 10 deg beam at 0.5 deg, wind limit 26 m/s
    A: 11.17 km east, 60.17 km north, beam 0.8 km up
      rain 20.5, ground 23.9: can be trusted
      wind 0.1 away, ground 0.6 toward of 20.8: crosswind, reads low
    B: 0.50 km west, 36.83 km north, beam 0.4 km up
      rain 29.7, ground 41.5: weakened by rain
      wind 23.5 toward, ground 4.4 away of 40.1: weakened by rain

    """

  expect_key(with_places(small_wall_source, [(11.2, 60.2), (-0.5, 36.8)]), key)
}

fn grazed_source() -> Text {
  source = with_field(landfall_source, "radar", `{"wavelength": "x", "range_km": 300}`)
  with_field(source, "hills", `[{"east_km": 8, "north_km": -6, "height_m": 45, "radius_km": 3}]`)
}

test "a hill that grazes a worn-out beam isn't blamed for its silence" with scenarios {
  key = """
    Hour 0, X band, 1 deg beam at 0.5 deg, wind limit 26 m/s
    A: 120.50 km east, 87.50 km south, beam 2.6 km up
      rain no echo, ground 43.6: weakened by rain
      wind no echo, ground 25.0 toward of 56.7: no echo, wind unseen

    """

  expect_key(with_places(grazed_source(), [(120.5, -87.5)]), key)
}

test "a hill that grazes the beam blocks fewer than 100 pixels" {
  spots = scan_of(scene.parse(grazed_source())).spots
  expect spots.count(spot => answer.rain_mark(spot) == :blocked) < 100
}

test "a low hill casts no shadow on dry weather, and a high one hides the rain" with scenarios {
  radar = `{"elevation_deg": 0.3, "beam_width_deg": 1.6, "range_km": 300}`
  hills = `
    [
      {"east_km": 20, "north_km": 0, "height_m": 5, "radius_km": 5},
      {"east_km": -8, "north_km": -46, "height_m": 900, "radius_km": 12}
    ]
    `

  source = with_field(with_field(landfall_source, "radar", radar), "hills", hills)
  key = """
    Hour 0, C band, 1.6 deg beam at 0.3 deg, wind limit 26 m/s
    A: 280.50 km east, 40.50 km north, beam 6.2 km up
      rain no echo, ground under 10: can be trusted
      wind no echo, ground 17.9 toward of 25.7: no echo, wind unseen
    B: 0.50 km west, 211.50 km south, beam 3.8 km up
      rain missing data, ground 17.8: blocked by a hill
      wind missing data, ground 3.2 away of 18.9: blocked by a hill

    """

  expect_key(with_places(source, [(280.5, 40.5), (-0.5, -211.5)]), key)
}

// A hill hides one side of a low beam, and the wind differs from one side to the other.
const half_hidden_source: Str = `
  {
    "storm": {
      "eye": {"radius_km": 2, "wall_width_km": 4, "wall_dbz": 50},
      "hemisphere": "south",
      "winds": {"max_mps": 75},
      "track": [{"hour": 0, "east_km": 0, "north_km": 30}]
    },
    "radar": {"beam_width_deg": 4, "range_km": 60, "wavelength": "s"},
    "hills": [{"east_km": 0.98, "north_km": 10, "height_m": 2000, "radius_km": 1}]
  }
  `

test "a hill's effect on the wind is blamed on the hill" with scenarios {
  key = """
    Hour 0, S band, 4 deg beam at 0.5 deg, wind limit 26 m/s
    A: 0.10 km east, 27.70 km north, beam 0.3 km up
      rain 26.6, ground 25.6: can be trusted
      wind 17.0 away, ground 6.6 away of 43.2: partly blocked

    """

  expect_key(with_places(half_hidden_source, [(0.1, 27.7)]), key)
}

// The storm moves 20 km in a tenth of an hour, and its rain wears out every part of the beam.
const fast_source: Str = `
  {
    "storm": {
      "eye": {"radius_km": 1, "wall_width_km": 1000, "wall_dbz": 70},
      "winds": {"max_mps": 60},
      "track": [
        {"hour": 0.2, "east_km": 0, "north_km": 500}, {"hour": 0.3, "east_km": 20, "north_km": 500}
      ]
    },
    "radar": {"wavelength": "x", "range_km": 150, "elevation_deg": 0.2, "beam_width_deg": 0.4},
    "places": [{"east_km": 0.25, "north_km": 100.25}]
  }
  `

test "a track at exactly 200 km an hour is scanned" with scenarios {
  key = """
    Hour 0.2, X band, 0.4 deg beam at 0.2 deg, wind limit 26 m/s
    A: 0.25 km east, 100.25 km north, beam 1.0 km up
      rain no echo, ground 68.9: weakened by rain
      wind no echo, ground 13.4 away of 102.4: no echo, wind unseen

    """

  expect_key(fast_source, key)
}

test "a track at 200.1 km an hour is refused, and nothing is saved" with scenarios {
  source = fast_source.replace(`"east_km": 20,`, `"east_km": 20.01,`)
  expect_scene_refused(source, `"storm.track": the storm can't move faster than 200 km an hour`)
}
