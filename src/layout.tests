import ./plane { vector }
import ./samples { landfall, scan_of }
import ./scene

// Each pixel is 1 km, and the radar is at (300, 300).
test "the track, the hills and the beam's height are where the scene puts them" {
  scan = scan_of(landfall())
  expect swatch_at(scan, 395 + 8, 370) == :track
  expect swatch_at(scan, 365, 352) == :track
  expect swatch_at(scan, 230, 270) == :hill
  expect swatch_at(scan, 0, 0) == :missing

  // At 0.9 degrees, the beam is 0.3 km up at 15 km, and 5.5 km up at 200 km.
  expect swatch_at(scan, 285, 300) == :height(0)
  expect swatch_at(scan, 300, 100) == :height(5)
}

test "the layout is drawn around the radar, wherever that stands, with every leg of the track" {
  subject = landfall()
  radar = scene.Radar { ..subject.radar, east_km: 50.0, north_km: -20.0 }
  scan = scan_of(scene.Scene { ..subject, radar })
  expect swatch_at(scan, 345 + 8, 350) == :track
  expect swatch_at(scan, 247, 272) == :track
  expect swatch_at(scan, 180, 250) == :hill
  expect swatch_at(scan, 230, 270) is :height(_)

  // The track stops at its last point, (-40, 50).
  expect swatch_at(scan, 202, 221) is :height(_)
}

// This hill stands where four pixels meet, and reaches none of their centers.
test "a hill that's smaller than a pixel is on the map" {
  hill = scene.Hill { east_km: 30.0, north_km: 30.0, height_m: 2000.0, radius_km: 0.6 }
  expect swatch_at(scan_of(scene.Scene { ..landfall(), hills: [hill] }), 330, 270) == :hill
}

// One scan is slow, so it holds 400 hills of many sizes, each at its own position in a pixel.
test "every hill is drawn at its summit, and no further than two pixels past its foot" {
  range_km = each(60.0, 1000.0)
  pixel_km = range_km / 300.0
  summits = List.filled_by(400, at => {
    vector(20.0 + F64(at % 20) * 12.05, 20.0 + F64(at / 20) * 12.05)
  })

  hills = List.filled_by(400, at => scene.Hill {
    east_km: (summits[at].x - 300.0) * pixel_km,
    north_km: (300.0 - summits[at].y) * pixel_km,
    height_m: 500.0,
    radius_km: 0.1 + F64(at % 7) * 0.5 * pixel_km,
  })

  storm = samples.ring_storm(3000.0, 0.0)
  scan = scan_of(scene.Scene { storm, radar: scene.Radar { range_km }, hills })
  for at, summit in summits {
    (x, y) = (summit.x.to_int_clamped(0, 599), summit.y.to_int_clamped(0, 599))
    past_foot = (hills[at].radius_km / pixel_km).to_int_clamped(0, 9) + 3
    expect swatch_at(scan, x, y) == :hill and swatch_at(scan, x + past_foot, y) != :hill
  }
}
