// Whole runs of scenes that have a coast.
import json
import math { tau }
import server/scenarios
import ../samples { drizzle, drizzle_source, landfall_source, level_radar }
import ../scene { Scene }
import ./helpers { expect_key, expect_scene_refused, with_coast, with_places }

test "a coast of one point or of 201 is refused, and nothing is saved" with scenarios {
  one: List<(F64, F64)> = [(20.0, 0.0)]
  shore = each(one, List.filled_by(201, at => (F64(at - 50) / 5.0, 5.0)))
  source = with_places(with_coast(drizzle_source, shore), [(25.05, -4.95)])
  expect_scene_refused(source, `"coast": must have 2 to 200 points, or none`)
}

test "with a coast, each place's first line ends with its distance from it" with scenarios {
  shore = [
    (60.0, -210.0),
    (42.0, -150.0),
    (48.0, -105.0),
    (28.0, -62.0),
    (40.0, -24.0),
    (84.0, 2.0),
    (150.0, 14.0),
    (215.0, 48.0),
  ]
  given = [(70.5, -75.5), (95.0, -70.0), (-20.5, -126.5)]
  key = """
    Hour 0, C band, 1.6 deg beam at 0.9 deg, wind limit 26 m/s
    A: 70.50 km east, 75.50 km south, beam 2.3 km up, 32.8 km from the coast
      rain 37.8, ground 49.2: weakened by rain
      wind 10.1 toward, unwrapped 41.9 away, ground 46.2 away of 47.9: wrapped
    B: 95.50 km east, 69.50 km south, beam 2.7 km up, 58.0 km from the coast
      rain no echo, ground under 10: can be trusted
      wind no echo, ground 6.2 toward of 6.3: no echo, wind unseen
    C: 20.50 km west, 126.50 km south, beam 3.0 km up, 65.1 km from the coast
      rain missing data, ground 46.1: blocked by a hill
      wind missing data, ground 13.7 away of 22.4: blocked by a hill

    """

  expect_key(with_places(with_coast(landfall_source, shore), given), key, options: "--format ppm")
}

test "a coast changes none of a quiz's picks" with scenarios {
  shore = [
    (60.0, -210.0),
    (42.0, -150.0),
    (52.0, -90.0),
    (35.0, -35.0),
    (-10.0, -10.0),
    (5.0, 120.0),
  ]
  key = """
    Hour 3, C band, 1.6 deg beam at 0.9 deg, wind limit 26 m/s
    A: 93.50 km east, 199.50 km north, beam 6.3 km up, 119.0 km from the coast
      rain 41.0, ground 48.1: beam too high
      wind 8.1 toward, ground 10.8 toward of 23.4: crosswind, reads low
    B: 98.50 km west, 43.50 km north, beam 2.4 km up, 94.0 km from the coast
      rain missing data, ground 45.1: blocked by a hill
      wind missing data, ground 0.6 toward of 22.2: blocked by a hill
    C: 69.50 km east, 22.50 km south, beam 1.5 km up, 36.7 km from the coast
      rain 25.5, ground 51.3: weakened by rain
      wind 7.6 toward, unwrapped 59.6 toward, ground 61.7 toward of 61.9: wrapped
    D: 89.50 km east, 31.50 km south, beam 2.1 km up, 53.1 km from the coast
      rain no echo, ground 35.0: weakened by rain
      wind no echo, ground 44.6 toward of 52.2: no echo, wind unseen
    E: 17.50 km east, 75.50 km south, beam 1.6 km up, 28.7 km from the coast
      rain 29.5, ground 31.8: can be trusted
      wind 24.1 away, ground 25.2 away of 40.7: can be trusted
    F: 17.50 km west, 174.50 km south, beam 4.6 km up, 64.0 km from the coast
      rain 37.6, ground 45.0: partly blocked
      wind 1.5 toward, ground 1.3 toward of 20.9: crosswind, reads low

    """

  expect_key(with_coast(landfall_source, shore), key, options: "--hour 3 --quiz")
}

test "a coast is measured from the scene's origin, to a leg, a corner or an end" with scenarios {
  shore = [(0.05, -14.95), (20.05, -14.95), (20.05, -14.95), (20.05, 5.05)]
  given = [(10.05, -9.95), (23.05, -18.95), (20.05, 12.05), (17.05, -0.95)]
  key = """
    Hour 0, S band, 1 deg beam at 0 deg, wind limit 20 m/s
    A: 0.05 km east, 4.95 km south, beam 0.0 km up, 5.0 km from the coast
      rain 35.4, ground 35.4: can be trusted
      wind 0.3 away, ground 0.2 away of 20.0: crosswind, reads low
    B: 13.05 km east, 13.95 km south, beam 0.1 km up, 5.0 km from the coast
      rain 35.9, ground 35.9: can be trusted
      wind 13.7 away, ground 13.7 away of 20.0: can be trusted
    C: 10.05 km east, 17.05 km north, beam 0.1 km up, 7.0 km from the coast
      rain 37.1, ground 37.3: can be trusted
      wind 10.2 away, ground 10.2 away of 20.0: can be trusted
    D: 7.05 km east, 4.05 km north, beam 0.0 km up, 3.0 km from the coast
      rain 36.3, ground 36.4: can be trusted
      wind 17.4 away, ground 17.3 away of 20.0: can be trusted

    """

  expect_key(with_places(with_coast(drizzle_source, shore), given), key)
}

test "a place is measured to an island's shore from inside and from outside" with scenarios {
  shore = List.filled_by(200, at => {
    angle = tau * F64(at) / 199.0
    ((10.0 + 12.0 * angle.cos()).round_to(3), (-5.0 + 8.0 * angle.sin()).round_to(3))
  })

  given = [(13.05, -1.95), (27.05, -0.95)]
  key = """
    Hour 0, S band, 1 deg beam at 0 deg, wind limit 20 m/s
    A: 3.05 km east, 3.05 km north, beam 0.0 km up, 4.6 km from the coast
      rain 35.2, ground 35.2: can be trusted
      wind 14.2 away, ground 14.1 away of 20.0: can be trusted
    B: 17.05 km east, 4.05 km north, beam 0.0 km up, 5.8 km from the coast
      rain 35.6, ground 35.7: can be trusted
      wind 19.5 away, ground 19.5 away of 20.0: can be trusted

    """

  expect_key(with_places(with_coast(drizzle_source, shore), given), key)
}

test "a coast that's off the map is measured, even from a place that's out of range"
    with scenarios {
  shore = [(-5000.0, 95.05), (5000.0, 95.05)]
  given = [(25.05, -4.95), (38.05, 23.05)]
  key = """
    Hour 0, S band, 1 deg beam at 0 deg, wind limit 20 m/s
    A: 15.05 km east, 0.05 km north, beam 0.0 km up, 100.0 km from the coast
      rain 36.0, ground 36.1: can be trusted
      wind 20.0 away, ground 20.0 away of 20.0: can be trusted
    B: 28.05 km east, 28.05 km north, 72.0 km from the coast
      rain missing data, ground 36.9: out of range
      wind missing data, ground 14.1 away of 20.0: out of range

    """

  expect_key(with_places(with_coast(drizzle_source, shore), given), key)
}

test "a coast that's a dot is measured, even from the map's southwest corner" with scenarios {
  dot = [(12.05, 4.05), (12.05, 4.05)]
  source = with_coast(json.encode(Scene { ..drizzle(), radar: level_radar }), dot)
  key = """
    Hour 0, S band, 1 deg beam at 0 deg, wind limit 26 m/s
    A: 15.05 km east, 0.05 km north, beam 0.0 km up, 5.0 km from the coast
      rain 37.1, ground 37.2: can be trusted
      wind 20.0 away, ground 20.0 away of 20.0: can be trusted
    B: 29.95 km west, 29.95 km south, 54.0 km from the coast
      rain missing data, ground 35.2: out of range
      wind missing data, ground 14.1 toward of 20.0: out of range

    """

  expect_key(with_places(source, [(15.05, 0.05), (-30.0, -30.0)]), key)
}

test "an empty list is no coast" with scenarios {
  given = [(25.05, -4.95)]
  key = """
    Hour 0, S band, 1 deg beam at 0 deg, wind limit 20 m/s
    A: 15.05 km east, 0.05 km north, beam 0.0 km up
      rain 36.0, ground 36.1: can be trusted
      wind 20.0 away, ground 20.0 away of 20.0: can be trusted

    """

  expect_key(with_places(with_coast(drizzle_source, []), given), key)
}
