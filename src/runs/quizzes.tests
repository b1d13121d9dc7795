// Whole runs with --quiz.
import json
import server/scenarios
import ../samples { drizzle, landfall_source, pinhole_source }
import ./helpers { expect_key, with_places }

test "a quiz picks its own places" with scenarios {
  key = """
    Hour 3, C band, 1.6 deg beam at 0.9 deg, wind limit 26 m/s
    A: 93.50 km east, 199.50 km north, beam 6.3 km up
      rain 41.0, ground 48.1: beam too high
      wind 8.1 toward, ground 10.8 toward of 23.4: crosswind, reads low
    B: 98.50 km west, 43.50 km north, beam 2.4 km up
      rain missing data, ground 45.1: blocked by a hill
      wind missing data, ground 0.6 toward of 22.2: blocked by a hill
    C: 69.50 km east, 22.50 km south, beam 1.5 km up
      rain 25.5, ground 51.3: weakened by rain
      wind 7.6 toward, unwrapped 59.6 toward, ground 61.7 toward of 61.9: wrapped
    D: 89.50 km east, 31.50 km south, beam 2.1 km up
      rain no echo, ground 35.0: weakened by rain
      wind no echo, ground 44.6 toward of 52.2: no echo, wind unseen
    E: 17.50 km east, 75.50 km south, beam 1.6 km up
      rain 29.5, ground 31.8: can be trusted
      wind 24.1 away, ground 25.2 away of 40.7: can be trusted
    F: 17.50 km west, 174.50 km south, beam 4.6 km up
      rain 37.6, ground 45.0: partly blocked
      wind 1.5 toward, ground 1.3 toward of 20.9: crosswind, reads low

    """

  expect_key(landfall_source, key, options: "--hour 3 --quiz")
}

test "a quiz letters its picks after the given places" with scenarios {
  key = """
    Hour 0, S band, 4 deg beam at 1.5 deg, wind limit 32 m/s
    A: 60.33 km west, 120.33 km north, beam 4.6 km up
      rain no echo, ground under 10: can be trusted
      wind no echo, ground 1.0 away of 3.2: no echo, wind unseen
    B: 33.67 km east, 171.00 km north, beam 6.4 km up
      rain 42.7, ground 50.1: beam too high
      wind 15.1 toward, ground 18.1 toward of 19.2: can be trusted
    C: 61.00 km west, 137.00 km north, beam 5.3 km up
      rain 36.7, ground 39.9: can be trusted
      wind 28.1 toward, ground 37.6 toward of 57.7: beam too high
    D: 74.33 km west, 125.00 km north, beam 5.1 km up
      rain 43.3, ground 46.3: can be trusted
      wind 13.2 away, ground 21.2 away of 61.8: beam too wide
    E: 47.00 km west, 120.33 km north, beam 4.4 km up
      rain 45.3, ground 48.3: can be trusted
      wind 20.1 away, unwrapped 43.9 toward, ground 52.1 toward of 67.8: wrapped
    F: 53.00 km west, 107.00 km north, beam 4.0 km up
      rain 43.9, ground 46.8: can be trusted
      wind 16.7 away, ground 19.5 away of 62.9: crosswind, reads low
    G: 59.00 km west, 93.67 km north, beam 3.7 km up
      rain 26.7, ground 28.4: can be trusted
      wind 29.8 away, ground 34.0 away of 44.4: can be trusted

    """

  expect_key(with_places(pinhole_source, [(-60.3, 120.3)]), key, options: "--quiz")
}

test "a quiz on a dry map has one pick, as far north and west as it can be" with scenarios {
  key = """
    Hour 0, S band, 1 deg beam at 0 deg, wind limit 20 m/s
    A: 1.45 km west, 29.75 km north, beam 0.1 km up
      rain no echo, ground under 10: can be trusted
      wind no echo, ground 1.0 toward of 20.0: no echo, wind unseen

    """

  var dry = drizzle()
  dry.storm.shield = none
  expect_key(json.encode(dry), key, options: "--quiz")
}
