import ./places { Place }
import ./samples { coast_through, even_wind_storm, landfall, level_radar, pinhole, scan_of }
import ./scene { Radar, Scene }

fn Picture.map_pixel_at(self, x: Int, y: Int) -> Swatch {
  @pixels[(map_top + y) * page_width + map_left + x]
}

// The example's range is 300 km, so each pixel is 1 km.
test "rings are dashed at round distances, and stop at missing data" {
  page = draw(each(View.rain, View.wind), scan_of(landfall()), [], none)
  expect page.map_pixel_at(300, 295) == :guide

  // Due north, the 200 km ring is nearly level.
  dashes =
    List.filled_by(16, at => page.map_pixel_at(292 + at, 100)).count(pixel => pixel == :guide)
  expect 4 <= dashes <= 12

  // The hill to the northeast hides this stretch of the same ring.
  for x in 460..475 {
    for y in 180..195 { expect page.map_pixel_at(x, y) == :missing }
  }
}

test "the examples show every kind of illusion" {
  set_time_limit(120s)
  pixels = draw_answer(scan_of(landfall()), [], none).pixels
    + draw_answer(scan_of(pinhole()), [], none).pixels
  for mark in Mark.all {
    // A box in a legend is 540 pixels.
    boxes = 2 * [View.rain_marks, View.wind_marks].count(view => view.map_legend().has(:mark(mark)))
    expect pixels.count(pixel => pixel == :mark(mark)) > 540 * boxes + 200
  }
}

test "the true speeds are past the limit just where the marks say wrapped" {
  scan = scan_of(landfall())
  (marks, speeds, display) = (
    draw(:wind_marks, scan, [], none),
    draw(:unwrapped, scan, [], none),
    draw(:wind, scan, [], none),
  )
  for y in 0..map_size {
    for x in 0..map_size {
      speed = speeds.map_pixel_at(x, y)
      if speed == :guide { continue }

      is_past_limit = speed is :toward(level) | :away(level) and level >= 6
      expect is_past_limit == (marks.map_pixel_at(x, y) == :mark(:wrapped))
      expect is_past_limit == (display.map_pixel_at(x, y) != speed)
    }
  }
}

// The mark that's drawn at this many km east and north of the radar.
fn wind_mark_at(scan: Scan, east_km: F64, north_km: F64) -> Swatch {
  pixels_per_km = 300.0 / scan.site.radar.range_km
  x = (300.0 + east_km * pixels_per_km).to_int() else panic("it's on the map")
  y = (300.0 - north_km * pixels_per_km).to_int() else panic("it's on the map")
  map_swatch(:wind_marks, scan, none, x, y)
}

test "an eyewall that reads as a breeze is marked as a crosswind" {
  scan = scan_of(landfall())
  expect wind_mark_at(scan, 77.5, -48.5) == :mark(:crosswind)
  expect wind_mark_at(scan, 70.5, -75.5) == :mark(:wrapped)
}

// None of the winds below is past its limit.
const high_limit_radar = Radar { ..level_radar, wind_limit_mps: 60.0 }

test "a 20 m/s wind is a crosswind where it reads 8.5 either way, but not 11.5" {
  storm = even_wind_storm(dbz: 35.0, east_mps: 20.0)
  scan = scan_of(Scene { storm, radar: high_limit_radar })
  expect wind_mark_at(scan, 6.35, 13.55) == :mark(:crosswind)
  expect wind_mark_at(scan, -6.35, -13.55) == :mark(:crosswind)
  expect wind_mark_at(scan, 8.65, 12.25) == :mark(:trustworthy)
}

test "an 8 m/s wind is a crosswind where it reads 2.6, but not 3.5" {
  storm = even_wind_storm(dbz: 35.0, east_mps: 8.0)
  scan = scan_of(Scene { storm, radar: high_limit_radar })
  expect wind_mark_at(scan, 4.85, 14.15) == :mark(:crosswind)
  expect wind_mark_at(scan, 6.55, 13.45) == :mark(:trustworthy)
}

test "a 4 m/s wind is never a crosswind" {
  storm = even_wind_storm(dbz: 35.0, east_mps: 4.0)
  scan = scan_of(Scene { storm, radar: high_limit_radar })
  expect scan.spots.all(spot => wind_mark(spot, scan.limit) is :trustworthy | :out_of_range)
}

test "a 50 m/s wind that reads low stays wrapped where it's past the limit" {
  radar = Radar { ..level_radar, wind_limit_mps: 10.0 }
  scan = scan_of(Scene { storm: even_wind_storm(dbz: 35.0, east_mps: 50.0), radar })
  expect wind_mark_at(scan, 2.05, 14.85) == :mark(:crosswind)
  expect wind_mark_at(scan, 5.15, 14.05) == :mark(:wrapped)
}

test "a 40 m/s wind that reads low stays too high where a steep tilt takes 5 m/s off it" {
  radar = Radar { ..high_limit_radar, elevation_deg: 45.0, range_km: 12.0 }
  scan = scan_of(Scene { storm: even_wind_storm(dbz: 35.0, east_mps: 40.0), radar })
  expect wind_mark_at(scan, 0.78, 2.9) == :mark(:crosswind)
  expect wind_mark_at(scan, 1.94, 2.3) == :mark(:too_high)
}

test "no range ring or cross covers a place, or the eight pixels around it" {
  scan = scan_of(landfall())
  on_guides: Places = [Place { x: 300, y: 299 }, Place { x: 301, y: 200 }]
  for view in [View.rain, :wind, :true_rain, :unwrapped, :layout, :ground_wind] {
    page = draw(view, scan, on_guides, none)
    for place in on_guides {
      expect map_swatch(view, scan, none, place.x, place.y) == :guide
      for y in place.y - 1..=place.y + 1 {
        for x in place.x - 1..=place.x + 1 {
          expect page.map_pixel_at(x, y) == view.swatch(scan, x, y)
        }
      }
    }
  }
}

// One is in the map's corner, and the other's ring is half in a shadow, which runs from 274 to 281.
test "a pin says missing data at just the pixels where the map under it does" {
  scan = scan_of(landfall())
  for view in [View.rain, :layout, :true_rain] {
    page = draw(view, scan, [Place { x: 0, y: 0 }, Place { x: 279, y: 426 }], none)
    expect page.legend.has(:missing_stroke) == (view != :true_rain)
    expect page.map_pixel_at(-3, 0) == :ink
    expect page.map_pixel_at(3, 0) == if view == :true_rain { :ink } else { :missing_stroke }
    expect page.map_pixel_at(276, 426) == if view == :rain { :missing_stroke } else { :ink }
    expect page.map_pixel_at(282, 426) == :ink and page.map_pixel_at(283, 426) == :paper
  }
}

// It runs due east along the top of row 426, which is out of range at both ends and crosses a
// shadow from 274 to 281.
fn level_coast(scan: Scan) -> Coast {
  coast_through([(-5000.0, -126.0), (5000.0, -126.0)], scan.site.radar)
}

test "the coast runs from edge to edge of the map, and says missing data where it lies over some" {
  scan = scan_of(landfall())
  for view in [View.rain, :layout, :true_rain] {
    page = draw(view, scan, [], level_coast(scan))
    for x in [0, 599] {
      expect page.map_pixel_at(x, 426) == if view == :true_rain { :coast } else { :missing_coast }
    }

    expect page.map_pixel_at(276, 426) == if view == :rain { :missing_coast } else { :coast }
    expect page.map_pixel_at(282, 425) == :coast and page.map_pixel_at(282, 426) == :coast
    expect page.map_pixel_at(-1, 426) == :paper and page.map_pixel_at(600, 426) == :paper
  }
}

test "the coast stops at a pin, and leaves its place uncovered" {
  scan = scan_of(landfall())
  on_coast: Places = [Place { x: 400, y: 426 }]
  (page, plain) =
    (draw(:rain, scan, on_coast, level_coast(scan)), draw(:rain, scan, on_coast, none))
  for x in 396..=415 {
    expect page.map_pixel_at(x, 426) == plain.map_pixel_at(x, 426)
  }

  expect page.map_pixel_at(395, 426) == :coast and page.map_pixel_at(416, 426) == :coast
}
