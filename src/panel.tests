import ./samples { landfall, pinhole, scan_of }

fn Picture.on_map_at(self, x: Int, y: Int) -> Swatch {
  @pixels[(map_top + y) * page_width + map_left + x]
}

// The example's range is 300 km, so each pixel is 1 km.
test "rings are dashed at round distances, and stop at missing data" {
  page = draw(each(View.rain, View.wind), scan_of(landfall()))
  expect page.on_map_at(300, 295) == :guide

  // Due north, the 200 km ring is nearly level.
  dashes = List.filled_by(16, at => page.on_map_at(292 + at, 100)).count(pixel => pixel == :guide)
  expect 4 <= dashes <= 12

  // The hill to the northeast hides this stretch of the same ring.
  for x in 460..475 {
    for y in 180..195 { expect page.on_map_at(x, y) == :missing }
  }
}

test "the examples show every kind of illusion" {
  set_time_limit(120s)
  pixels = draw_answer(scan_of(landfall())).pixels + draw_answer(scan_of(pinhole())).pixels
  for mark in Mark.all {
    // A box in a legend is 540 pixels.
    boxes = 2 * [View.rain_marks, View.wind_marks].count(view => view.legend().has(:mark(mark)))
    expect pixels.count(pixel => pixel == :mark(mark)) > 540 * boxes + 200
  }
}

test "the true speeds are past the limit just where the marks say wrapped" {
  scan = scan_of(landfall())
  (marks, speeds, display) = (draw(:wind_marks, scan), draw(:unwrapped, scan), draw(:wind, scan))
  for y in 0..map_size {
    for x in 0..map_size {
      speed = speeds.on_map_at(x, y)
      if speed == :guide { continue }

      is_past_limit = speed is :toward(level) | :away(level) and level >= 6
      expect is_past_limit == (marks.on_map_at(x, y) == :mark(:wrapped))
      expect is_past_limit == (display.on_map_at(x, y) != speed)
    }
  }
}

// The mark that's drawn at this many km east and north of the radar.
fn wind_mark_at(scan: Scan, east_km: F64, north_km: F64) -> Swatch {
  pixels_per_km = 300.0 / scan.site.radar.range_km
  x = (300.0 + east_km * pixels_per_km).to_int() else panic("it's on the map")
  y = (300.0 - north_km * pixels_per_km).to_int() else panic("it's on the map")
  map_swatch(:wind_marks, scan, x, y)
}

test "an eyewall that reads as a breeze is marked as a crosswind" {
  scan = scan_of(landfall())
  expect wind_mark_at(scan, 77.5, -48.5) == :mark(:crosswind)
  expect wind_mark_at(scan, 70.5, -75.5) == :mark(:wrapped)
}
