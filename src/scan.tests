import ./samples { ring_storm, scan_of }
import ./scene { Hill, Radar, Scene }

// Each pixel is half a km. The storm is 60 km north of the radar, and the hill is 20 km east.
test "the map is north up around the radar, wherever that stands" {
  scan = scan_of(Scene {
    storm: ring_storm(1000.0, -440.0),
    radar: Radar { east_km: 1000.0, north_km: -500.0, range_km: 150.0, wavelength: :s },
    hills: [Hill { east_km: 1020.0, north_km: -500.0, height_m: 1000.0, radius_km: 3.0 }],
  })

  expect scan.spot(300, 180).truth.dbz == -300

  // The wind turns counterclockwise, so it blows away from the radar in the eastern wall.
  for (x, sign) in [(360, 1), (239, -1)] {
    wall = scan.spot(x, 180)
    gate = wall.gate else panic("in range")
    expect wall.truth.dbz > 430 and (gate.echo.risen - wall.truth.dbz).abs() < 10
    expect wall.truth.along * sign > 500 and (gate.true_speed - wall.truth.along).abs() < 10
  }

  expect scan.spot(330, 300).gate?.hidden == 0
  expect scan.spot(345, 300).gate?.hidden == 100 and scan.spot(599, 300).gate?.hidden == 100
  expect scan.spot(0, 300).gate?.hidden == 0
  expect scan.spot(0, 0).gate is none and scan.spot(599, 599).gate is none
}
