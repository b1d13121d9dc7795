import ./samples { wide_radar }

fn at(east_km: F64, north_km: F64) -> GivenPlace { GivenPlace { east_km, north_km } }

fn faults_of(given: [GivenPlace]) -> List<Text> {
  _ = locate(given, wide_radar) catch e { return e.faults }
  []
}

test "places keep their order, and may be out of range" {
  expect locate([at(77.5, -48.5), at(-299.9, 299.9), at(0.0, 0.0)], wide_radar)
    == [Place { x: 377, y: 348 }, Place { x: 0, y: 0 }, Place { x: 300, y: 299 }]
}

test "the map has its west and south edges, but not its east and north ones" {
  expect place_of(at(-300.0, -300.0), wide_radar) == Place { x: 0, y: 599 }
  expect place_of(at(299.999, 299.999), wide_radar) == Place { x: 599, y: 0 }
  outside = each(300.0, -300.001, 6000.0, F64.max_value(), -F64.max_value())
  expect faults_of([at(outside, 0.0), at(0.0, outside)])
    == ["place A is off the map", "place B is off the map"]
}

test "a place can be anywhere on the map of a radar that's far from the origin" {
  radar = Radar { east_km: 5000.0, north_km: -5000.0, range_km: 900.0 }
  expect place_of(at(5600.0, -5600.0), radar) == Place { x: 500, y: 499 }
}

type RadarMeters = Int where -5_000_000 <= it <= 5_000_000
type PixelMeters = Int where 34 <= it <= 3333

// The nearest float to the decimal that a scene would have.
fn km(millimeters: Int) -> F64 { F64(millimeters) / 1e6 }

test "a place on a line goes east and north, but not one that's a millimeter short" (
  radar_m: RadarMeters,
  pixel_m: PixelMeters,
) {
  middle = km(1000 * radar_m)
  radar = Radar { east_km: middle, north_km: middle, range_km: km(300_000 * pixel_m) }
  for line in 1..600 {
    millimeters = 1000 * (radar_m + (line - 300) * pixel_m)
    (on, short) = (km(millimeters), km(millimeters - 1))
    expect place_of(at(on, on), radar) == Place { x: line, y: 599 - line }
    expect place_of(at(short, short), radar) == Place { x: line - 1, y: 600 - line }
  }
}

test "two places' pixels must be 20 apart, either across or down" {
  for (east, north) in [(20.0, 0.0), (-19.1, 0.0), (0.0, 20.0), (19.0, -19.1)] {
    expect faults_of([at(0.9, 0.9), at(east, north)]) == []
  }

  for (east, north) in [(0.9, 0.9), (19.9, 19.9), (-19.0, -19.0)] {
    expect faults_of([at(0.9, 0.9), at(east, north)])
      == ["places A and B must be at least 20 pixels apart"]
  }
}

test "every letter at fault is named, and no other" {
  expect faults_of([at(0.0, 0.0), at(400.0, 0.0), at(50.0, 0.0), at(5.0, 5.0), at(-15.0, 0.0)]) == [
    "place B is off the map",
    "places A and D must be at least 20 pixels apart",
    "places A and E must be at least 20 pixels apart",
  ]
}
