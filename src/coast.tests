import ./samples { coast_through, wide_radar }

test "a place is measured to the nearest leg, corner or end, and the ends aren't joined" {
  shore = coast_through([(0.0, 0.0), (10.0, 0.0), (10.0, 0.0), (10.0, 10.0)], wide_radar)
  expect shore.km_from(vector(4.0, -2.0)) == 2.0
  expect shore.km_from(vector(13.0, -4.0)) == 5.0
  expect shore.km_from(vector(10.0, 17.0)) == 7.0
  expect shore.km_from(vector(10.0, 3.0)) == 0.0
  expect shore.km_from(vector(4.0, 4.0)) == 4.0
}

test "a coast that has no length, or next to none, is measured as a point" {
  east = each(0.0, 5e-324, 1e-160, 1e-20)
  expect coast_through([(0.0, 0.0), (east, 0.0)], wide_radar).km_from(vector(3.0, 4.0)) == 5.0
}

fn sketch(shore: Coast, left: Pixel, top: Pixel, width: Size, height: Size) -> Text {
  List
    .filled_by(height, down => {
      List
        .filled_by(width, right => if shore.covers(left + right, top + down) { "#" } else { "." })
        .join("")
    })
    .join("\n")
}

test "the line is two pixels wide, whether it's level, upright or slanted" {
  shore = coast_through([(2.0, -2.0), (10.0, -2.0), (10.0, -8.0), (15.0, -13.0)], wide_radar)
  expect sketch(shore, 300, 300, 17, 15) == """
    .................
    .##########......
    .##########......
    .........##......
    .........##......
    .........##......
    .........##......
    .........##......
    .........###.....
    ..........###....
    ...........###...
    ............###..
    .............###.
    ..............##.
    .................
    """
}

// Each pixel is 0.1 km, which a float can't hold exactly.
test "a leg along the middle of pixels also takes those to the north or east" {
  radar = Radar { east_km: 10.0, north_km: -5.0, range_km: 30.0 }
  shore = coast_through([(-5000.0, -14.95), (20.05, -14.95), (20.05, 5000.0)], radar)
  for along in 0..398 {
    expect sketch(shore, along, 397, 1, 4) == ".\n#\n#\n."
    expect sketch(shore, 399, along, 4, 1) == ".##."
  }
}

test "a coast whose points are all the same is a dot" {
  shore = coast_through([(2.0, -2.0), (2.0, -2.0)], wide_radar)
  expect sketch(shore, 300, 300, 4, 4) == "....\n.##.\n.##.\n...."
}

test "a coast that goes around the map has none of its pixels" {
  corners = [(-301.0, -301.0), (301.0, -301.0), (301.0, 301.0), (-301.0, 301.0), (-301.0, -301.0)]
  expect not coast_through(corners, wide_radar).covered.has(true)
}

// A plain version, which shares no geometry with the real one.
fn plain_km(east: F64, north: F64, from: (F64, F64), to: (F64, F64)) -> F64 {
  (run, rise) = (to.0 - from.0, to.1 - from.1)
  if (east - from.0) * run + (north - from.1) * rise <= 0.0 {
    return (east - from.0).hypot(north - from.1)
  }

  if (east - to.0) * run + (north - to.1) * rise >= 0.0 { return (east - to.0).hypot(north - to.1) }
  ((east - from.0) * rise - (north - from.1) * run).abs() / run.hypot(rise)
}

// In thousandths of the radar's range, so that most legs cross the map, and many leave it.
type Reach = Int where -1500 <= it <= 1500

test "the line has just the pixels that are within one of the coast, for any radar" (
  radar: Radar,
  reaches: [(Reach, Reach); 3],
) {
  set_time_limit(120s)
  points = reaches.map(
    ((east, north)) => (
      (radar.east_km + F64(east) * radar.range_km / 1000.0).clamp(-5000.0, 5000.0),
      (radar.north_km + F64(north) * radar.range_km / 1000.0).clamp(-5000.0, 5000.0),
    )
  )

  shore = coast_through(points, radar)
  pixel_km = radar.range_km / 300.0
  for y in 0..map_size {
    for x in 0..map_size {
      east = radar.east_km + (F64(x) - 299.5) * pixel_km
      north = radar.north_km + (299.5 - F64(y)) * pixel_km
      km = min(
        plain_km(east, north, points[0], points[1]),
        plain_km(east, north, points[1], points[2]),
      )

      expect if shore.covers(x, y) { km < 1.001 * pixel_km } else { km > 0.999 * pixel_km }
      if x == y {
        expect shore.km_from(vector(east - radar.east_km, north - radar.north_km)).is_near(km, 1e-6)
      }
    }
  }
}
