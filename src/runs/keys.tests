// Whole runs of scenes that give their own places.
import json
import server/scenarios
import ../samples { drizzle, drizzle_source, landfall_source, level_radar }
import ../scene { Radar, Scene }
import ./helpers { expect_key, expect_scene_refused, with_places }

test "a place that's too close or off the map is named, and nothing is saved" with scenarios {
  (second, fault) = each(
    ((26.95, -3.05), "places A and B must be at least 20 pixels apart"),
    ((40.0, -5.0), "place B is off the map"),
  )

  expect_scene_refused(with_places(drizzle_source, [(25.05, -4.95), second]), fault)
}

test "the key has three lines for each place, blocked and out of range too" with scenarios {
  given = [
    (77.5, -48.5),
    (70.5, -75.5),
    (95.0, -70.0),
    (-20.5, -126.5),
    (-300.0, 299.0),
    (100.5, 0.5),
  ]

  key = """
    Hour 0, C band, 1.6 deg beam at 0.9 deg, wind limit 26 m/s
    A: 77.50 km east, 48.50 km south, beam 2.0 km up
      rain 44.2, ground 49.4: weakened by rain
      wind 2.8 toward, ground 3.8 toward of 57.7: crosswind, reads low
    B: 70.50 km east, 75.50 km south, beam 2.3 km up
      rain 37.8, ground 49.2: weakened by rain
      wind 10.1 toward, unwrapped 41.9 away, ground 46.2 away of 47.9: wrapped
    C: 95.50 km east, 69.50 km south, beam 2.7 km up
      rain no echo, ground under 10: can be trusted
      wind no echo, ground 6.2 toward of 6.3: no echo, wind unseen
    D: 20.50 km west, 126.50 km south, beam 3.0 km up
      rain missing data, ground 46.1: blocked by a hill
      wind missing data, ground 13.7 away of 22.4: blocked by a hill
    E: 299.50 km west, 299.50 km north
      rain missing data, ground under 10: out of range
      wind missing data, ground 0.3 toward of 13.5: out of range
    F: 100.50 km east, 0.50 km north, beam 2.2 km up
      rain 25.5, ground 26.6: can be trusted
      wind 15.1 away, unwrapped 36.9 toward, ground 39.4 toward of 40.0: wrapped

    """

  expect_key(with_places(landfall_source, given), key, options: "--format ppm")
}

test "the key measures from the radar, and a wind at the limit isn't unwrapped" with scenarios {
  given = [(25.05, -4.95), (27.05, -4.95), (10.05, 20.05), (-4.95, -4.95)]
  key = """
    Hour 0, S band, 1 deg beam at 0 deg, wind limit 20 m/s
    A: 15.05 km east, 0.05 km north, beam 0.0 km up
      rain 36.0, ground 36.1: can be trusted
      wind 20.0 away, ground 20.0 away of 20.0: can be trusted
    B: 17.05 km east, 0.05 km north, beam 0.0 km up
      rain 36.2, ground 36.3: can be trusted
      wind 20.0 away, ground 20.0 away of 20.0: can be trusted
    C: 0.05 km east, 25.05 km north, beam 0.1 km up
      rain 35.5, ground 35.7: can be trusted
      wind 0.1 away, ground 0.0 of 20.0: crosswind, reads low
    D: 14.95 km west, 0.05 km north, beam 0.0 km up
      rain 31.2, ground 31.2: can be trusted
      wind 20.0 toward, ground 20.0 toward of 20.0: can be trusted

    """

  expect_key(with_places(drizzle_source, given), key)
}

test "the caption is rounded, and so is the limit, so 19.96 doesn't wrap 20.0" with scenarios {
  radar = Radar {
    ..level_radar,
    elevation_deg: 0.123,
    beam_width_deg: 0.987,
    wind_limit_mps: 19.96,
  }

  source = json.encode(Scene { ..drizzle(), radar })
  key = """
    Hour 0.13, S band, 0.99 deg beam at 0.12 deg, wind limit 20 m/s
    A: 15.05 km east, 0.05 km north, beam 0.1 km up
      rain 33.6, ground 33.6: can be trusted
      wind 20.0 away, ground 20.0 away of 20.0: can be trusted

    """

  expect_key(with_places(source, [(15.05, 0.05)]), key, options: "--hour 0.126")
}

const readme: Str = embed "../../README.md"

// The README's first fenced block in this language.
fn readme_block(language: Str) -> Text {
  (_, some(rest)) = readme.cut_text("```{language}\n") else panic("the README has that block")
  (block, _) = rest.cut_text("```")
  block
}

test "the README's first lesson prints the key that it shows" with scenarios {
  expect_key(readme_block("json"), readme_block("text"))
}
