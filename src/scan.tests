import ./samples { at_start, downpour, landfall, ring_storm, scan_of, steady_gate }
import ./scene { Hill, Radar, Scene }

// Each pixel is half a km. The storm is 60 km north of the radar, and the hill is 20 km east.
test "the map is north up around the radar, wherever that stands" {
  scan = scan_of(Scene {
    storm: ring_storm(1000.0, -440.0),
    radar: Radar { east_km: 1000.0, north_km: -500.0, range_km: 150.0, wavelength: :s },
    hills: [Hill { east_km: 1020.0, north_km: -500.0, height_m: 1000.0, radius_km: 3.0 }],
  })

  expect scan.spot(300, 180).truth.dbz == -300

  // The wind turns counterclockwise, so it blows away from the radar in the eastern wall.
  for (x, sign) in [(360, 1), (239, -1)] {
    wall = scan.spot(x, 180)
    gate = wall.gate else panic("in range")
    expect wall.truth.dbz > 430 and (gate.echo.risen - wall.truth.dbz).abs() < 10
    expect wall.truth.along * sign > 500 and (gate.speed.received - wall.truth.along).abs() < 10
  }

  expect scan.spot(330, 300).gate?.hidden == 0
  expect scan.spot(345, 300).gate?.hidden == 100 and scan.spot(599, 300).gate?.hidden == 100
  expect scan.spot(0, 300).gate?.hidden == 0
  expect scan.spot(0, 0).gate is none and scan.spot(599, 599).gate is none
}

// The hill is 100 km away at 45 degrees, between the rays at 44.75 and 45.25.
test "a thin hill between two rays casts a shadow, in dry weather and in rain" {
  scan = scan_of(Scene {
    storm: each(ring_storm(-200.0, 0.0), downpour()),
    radar: Radar { beam_width_deg: 0.1, wavelength: :s },
    hills: [Hill { east_km: 70.7, north_km: 70.7, height_m: 3000.0, radius_km: 0.3 }],
  })

  for x in 390..510 {
    expect reading.read_gate(scan.spot(x, 599 - x).gate, scan.limit) == :missing
  }
}

test "each pixel shows the gate that its center is in" {
  // These gates hold their own numbers, in place of rain and wind.
  rays = List.filled_by(720, ray => List.filled_by(400, gate => steady_gate(gate, ray)))
  for y in 0..600 {
    for x in 0..600 {
      gate = gate_under(rays, x, y) else continue
      (east, north) = (F64(x) - 299.5, 299.5 - F64(y))

      // A gate is 3/4 of a pixel long, and a ray is half a degree wide.
      pixels_out = (F64(gate.echo.received) + 0.5) * 0.75
      degrees = (F64(gate.speed.received) + 0.5) * 0.5
      expect pixels_out.is_near(east.hypot(north), 0.375001)
      expect degrees.is_near((450.0 - north.atan2(east).to_degrees()).floor_mod(360.0), 0.250001)
    }
  }
}

test "each ray of a sweep is aimed down the middle of its half degree" {
  subject = landfall()
  site = Site(subject.radar, subject.hills)
  weather = at_start(subject.storm)
  rays = site.sweep(weather)
  expect rays.size == 720
  for (ray, degrees) in [(0, 0.25), (252, 126.25), (380, 190.25), (719, 359.75)] {
    expect rays[ray] == site.ray(weather, degrees.to_radians())
  }
}

// Each pixel is a third of a km.
test "the truth is the weather at the ground under a pixel's center" (x: Pixel, y: Pixel) {
  site = Site(Radar { east_km: -40.0, north_km: 25.0, range_km: 100.0, elevation_deg: 30.0 }, [])
  (east, north) = ((F64(x) - 299.5) / 3.0, (299.5 - F64(y)) / 3.0)
  for storm in [downpour(), landfall().storm] {
    weather = at_start(storm)
    column = weather.column(vector(east - 40.0, north + 25.0))
    wind = column.swirl + column.drift
    truth = truth_under(site, weather, x, y)
    along = (wind.x * east + wind.y * north) / east.hypot(north)
    expect (F64(truth.dbz) / 10.0).is_near(column.ground_dbz, 0.05001)
    expect (F64(truth.along) / 10.0).is_near(along, 0.05001)
    expect (F64(truth.speed) / 10.0).is_near(wind.x.hypot(wind.y), 0.05001)
  }
}
