import ./plane { heading }
import ./samples { landfall, ring_storm }
import ./scene { Hemisphere }

fn at_start(storm: Storm) -> Weather { Weather.at_hour(storm, 0.0) else panic("starts at hour 0") }

fn is_near(a: Vector, east: F64, north: F64) -> Bool { (a - vector(east, north)).length() < 1e-6 }

test "the storm follows its track, and isn't known beyond it" {
  storm = landfall().storm
  midway = Weather.at_hour(storm, 2.0) else panic("on the track")
  expect is_near(midway.center, 65.0, -52.5)
  expect is_near(midway.motion, -15.0 / 3.6, 8.75 / 3.6)

  last = Weather.at_hour(storm, 10.0) else panic("on the track")
  expect is_near(last.center, -40.0, 50.0)
  expect Weather.at_hour(storm, each(-0.1, 10.1, F64.nan())) is none
}

test "the eye is dry, the wall is wet, and far away is dry" {
  weather = at_start(ring_storm(0.0, 0.0))
  toward = heading(F64(each(0..7)))
  expect weather.column(toward * 19.0).ground_dbz == dry_dbz
  expect weather.column(toward * 30.0).ground_dbz.is_near(50.0, 7.0)
  expect weather.column(toward * 200.0).ground_dbz == dry_dbz
}

test "the wind peaks in the wall, and turns the way its hemisphere does" {
  northern = at_start(ring_storm(0.0, 0.0))
  expect is_near(northern.column(vector(0.0, 0.0)).wind(0.0), 0.0, 0.0)
  expect is_near(northern.column(vector(15.0, 0.0)).wind(0.0), 0.0, 30.0)
  expect is_near(northern.column(vector(30.0, 0.0)).wind(0.0), 0.0, 60.0)
  expect is_near(northern.column(vector(120.0, 0.0)).wind(0.0), 0.0, 30.0)

  southern = at_start(Storm { ..ring_storm(0.0, 0.0), hemisphere: :south })
  expect is_near(southern.column(vector(30.0, 0.0)).wind(0.0), 0.0, -60.0)
}

test "the wind blows inward, and carries the storm's motion" {
  weather = at_start(landfall().storm)
  expect weather.column(weather.center).wind(0.0) == weather.motion
  swirl = weather.column(weather.center + vector(100.0, 0.0)).swirl
  expect bearing_of(swirl).to_degrees().is_near(340.0, 1e-6)
}

test "rain and wind both fade with height" {
  column = at_start(ring_storm(0.0, 0.0)).column(vector(30.0, 0.0))
  expect column.dbz(4.0) == column.ground_dbz
  expect column.dbz(column.top_km).is_near(column.ground_dbz - 35.0, 1e-9)
  expect is_near(column.wind(9.5), 0.0, 30.0)
}

test "a band runs from its inner end to its outer end, trailing the spin" {
  band = Band {
    bearing_deg: 0.0,
    turn_deg: 180.0,
    from_km: 50.0,
    to_km: 200.0,
    width_km: 8.0,
    dbz: 45.0,
  }

  rain = [(50.0, 0.0), (100.0, 90.0), (200.0, 180.0), (100.0, 270.0)].map(
    ((km, degrees)) => band_dbz(band, 1.0, km, degrees.to_radians()).round()
  )
  expect rain == [45.0, 45.0, 45.0, dry_dbz]
  expect band_dbz(band, -1.0, 100.0, F64.to_radians(270.0)).round() == 45.0
}

test "the seed changes the texture" {
  storm = ring_storm(0.0, 0.0)
  wall = vector(30.0, 0.0)
  expect at_start(storm).column(wall) != at_start(Storm { ..storm, seed: 2 }).column(wall)
}

test "any storm has finite weather everywhere" (
  eye: scene.Eye,
  bands: List<Band>,
  shield: scene.Shield?,
  winds: scene.Winds,
  hemisphere: Hemisphere,
  at: TrackPoint,
) {
  storm = Storm { ..ring_storm(0.0, 0.0), eye, bands, shield, winds, hemisphere }
  column = at_start(storm).column(place(at))
  expect dry_dbz <= column.ground_dbz <= 90.0
  expect column.swirl.length() <= winds.max_mps + 1e-9
}
