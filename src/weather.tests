import ./beam { Percent }
import ./plane { heading }
import ./samples { Offset, at_start, landfall, ring_storm }
import ./scene { Hemisphere }

fn is_near(a: Vector, east: F64, north: F64) -> Bool { (a - vector(east, north)).length() < 1e-6 }

test "the storm follows its track, and isn't known beyond it" {
  storm = landfall().storm
  midway = Weather.at_hour(storm, 2.0) else panic("on the track")
  expect is_near(midway.center, 65.0, -52.5)
  expect is_near(midway.motion, -15.0 / 3.6, 8.75 / 3.6)

  last = Weather.at_hour(storm, 10.0) else panic("on the track")
  expect is_near(last.center, -40.0, 50.0)
  expect Weather.at_hour(storm, each(-0.1, 10.1, F64.nan())) is none
}

test "at a corner of its track, the storm is on its next leg" {
  corner = Weather.at_hour(landfall().storm, 4.0) else panic("on the track")
  expect is_near(corner.center, 35.0, -35.0)
  expect is_near(corner.motion, -12.5 / 3.6, 85.0 / 6.0 / 3.6)
}

test "the eye is dry, the wall is wet, and far away is dry" {
  weather = at_start(ring_storm(0.0, 0.0))
  toward = heading(F64(each(0..7)))
  expect weather.column(toward * 19.0).ground_dbz == dry_dbz
  expect weather.column(toward * 30.0).ground_dbz.is_near(50.0, 7.0)
  expect weather.column(toward * 200.0).ground_dbz == dry_dbz
}

test "the wind peaks in the wall, and turns the way its hemisphere does" {
  northern = at_start(ring_storm(0.0, 0.0))
  expect is_near(northern.column(vector(0.0, 0.0)).wind(0.0), 0.0, 0.0)
  expect is_near(northern.column(vector(15.0, 0.0)).wind(0.0), 0.0, 30.0)
  expect is_near(northern.column(vector(30.0, 0.0)).wind(0.0), 0.0, 60.0)
  expect is_near(northern.column(vector(120.0, 0.0)).wind(0.0), 0.0, 30.0)

  southern = at_start(Storm { ..ring_storm(0.0, 0.0), hemisphere: :south })
  expect is_near(southern.column(vector(30.0, 0.0)).wind(0.0), 0.0, -60.0)
}

test "the wind blows inward, and carries the storm's motion" {
  weather = at_start(landfall().storm)
  expect weather.column(weather.center).wind(0.0) == weather.motion
  swirl = weather.column(weather.center + vector(100.0, 0.0)).swirl
  expect bearing_of(swirl).to_degrees().is_near(340.0, 1e-6)
}

test "rain and wind both fade with height" {
  column = at_start(ring_storm(0.0, 0.0)).column(vector(30.0, 0.0))
  expect column.dbz(4.0) == column.ground_dbz
  expect column.dbz(column.top_km).is_near(column.ground_dbz - 35.0, 1e-9)
  expect is_near(column.wind(9.5), 0.0, 30.0)
}

test "a band runs from its inner end to its outer end, trailing the spin" {
  band = Band {
    bearing_deg: 0.0,
    turn_deg: 180.0,
    from_km: 50.0,
    to_km: 200.0,
    width_km: 8.0,
    dbz: 45.0,
  }

  rain = [(50.0, 0.0), (100.0, 90.0), (200.0, 180.0), (100.0, 270.0)].map(
    ((km, degrees)) => band_dbz(band, 1.0, km, degrees.to_radians()).round()
  )
  expect rain == [45.0, 45.0, 45.0, dry_dbz]
  expect band_dbz(band, -1.0, 100.0, F64.to_radians(270.0)).round() == 45.0
}

test "a band that hardly winds still stops at its ends" {
  band = Band {
    bearing_deg: 0.0,
    turn_deg: 10.0,
    from_km: 100.0,
    to_km: 200.0,
    width_km: 12.0,
    dbz: 45.0,
  }

  // These are 70 km beyond each end.
  (km, degrees) = each((270.0, 10.0), (30.0, 0.0))
  expect band_dbz(band, 1.0, km, degrees.to_radians()) < 10.0
}

// A position on a band's middle line, this far from its inner end to its outer one.
fn on_band(band: Band, spin: F64, part: F64) -> Vector {
  heading((band.bearing_deg + spin * band.turn_deg * part).to_radians())
    * (band.from_km * (band.to_km / band.from_km).pow(part))
}

// The position is drawn up to four widths east and north of some part of the band.
test "any band has its rain along its line, and none far from it" (
  band: Band,
  is_northern: Bool,
  percent: Percent,
  nudge: (Offset, Offset),
) {
  spin = if is_northern { 1.0 } else { -1.0 }
  middle = on_band(band, spin, F64(percent) / 100.0)
  expect band_dbz(band, spin, middle.length(), bearing_of(middle)).is_near(band.dbz, 1e-6)

  at = middle + vector(F64(nudge.0), F64(nudge.1)) * (band.width_km / 25.0)
  var gap_km = F64.infinity(), previous = on_band(band, spin, 0.0)
  for step in 1..=2000 {
    next = on_band(band, spin, F64(step) / 2000.0)
    gap_km = min(gap_km, (at - next).length() - (next - previous).length())
    previous = next
  }

  // Even where it tapers off beyond an end, it loses 10 dB in each width.
  if gap_km > band.width_km {
    most = max(band.dbz - 10.0 * gap_km / band.width_km, dry_dbz)
    expect band_dbz(band, spin, at.length(), bearing_of(at)) <= most + 1e-6
  }
}

// The texture averages out over many seeds, which leaves the shape that the scene asked for.
fn average_dbz(storm: Storm, km: F64, bearing_deg: F64) -> F64 {
  at = heading(bearing_deg.to_radians()) * km
  var total = 0.0
  for seed in 0..1000 {
    total += at_start(Storm { ..storm, seed: u32(seed) }).column(at).ground_dbz
  }

  total / 1000.0
}

test "the wall is as heavy as the scene says in its middle, and 10 dB lighter at its outer edge" {
  (km, dbz) = each((30.0, 50.0), (35.0, 47.5), (40.0, 40.0), (50.0, 30.0))
  expect average_dbz(ring_storm(0.0, 0.0), km, 70.0).is_near(dbz, 0.5)
}

test "the shield thins out toward its radius" {
  storm = Storm { ..ring_storm(0.0, 0.0), shield: scene.Shield { radius_km: 300.0, dbz: 35.0 } }
  (km, dbz) = each((150.0, 32.25), (300.0, 13.0))
  expect average_dbz(storm, km, 70.0).is_near(dbz, 0.5)
}

test "every band is in the storm, as wide as the scene says, and trails its hemisphere's spin" {
  // Each winds twice around, and doubles its distance each time.
  bands = List.filled_by(4, at => Band {
    bearing_deg: 90.0 * F64(at),
    turn_deg: 720.0,
    from_km: 200.0,
    to_km: 800.0,
    width_km: 8.0,
    dbz: 40.0 + 5.0 * F64(at),
  })

  (hemisphere, clockwise) = each((Hemisphere.north, 1.0), (Hemisphere.south, -1.0))
  storm = Storm { ..ring_storm(0.0, 0.0), bands, hemisphere }
  for band in bands {
    for degrees in [90.0, 630.0] {
      km = 200.0 * F64.pow(2.0, degrees / 360.0)
      bearing_deg = band.bearing_deg + clockwise * degrees
      expect average_dbz(storm, km, bearing_deg).is_near(band.dbz, 0.5)
      expect average_dbz(storm, km + 4.0, bearing_deg).is_near(band.dbz - 10.0, 0.5)
    }
  }
}

test "the heaviest rain reaches the storm's top, and light rain is shallow" {
  top_km = each(6.0, 20.0)
  eye = scene.Eye { radius_km: 20.0, wall_width_km: 20.0, wall_dbz: 60.0 }
  weather = at_start(Storm { ..ring_storm(0.0, 0.0), eye, top_km })
  expect weather.column(vector(30.0, 0.0)).top_km.is_near(top_km, 1e-9)
  expect weather.column(vector(90.0, 0.0)).top_km.is_near(4.8 + 0.15 * (top_km - 4.8), 1e-9)
}

test "the seed changes the texture" {
  storm = ring_storm(0.0, 0.0)
  wall = vector(30.0, 0.0)
  expect at_start(storm).column(wall) != at_start(Storm { ..storm, seed: 2 }).column(wall)
}

test "any storm has finite weather everywhere" (
  eye: scene.Eye,
  bands: List<Band>,
  shield: scene.Shield?,
  winds: scene.Winds,
  hemisphere: Hemisphere,
  at: TrackPoint,
) {
  storm = Storm { ..ring_storm(0.0, 0.0), eye, bands, shield, winds, hemisphere }
  column = at_start(storm).column(position_of(at))
  expect dry_dbz <= column.ground_dbz <= 90.0
  expect column.swirl.length() <= winds.max_mps + 1e-9
}
