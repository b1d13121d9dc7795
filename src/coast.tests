import ./samples { coast_through }

// Each pixel is 1 km.
const wide_radar = Radar { range_km: 300.0 }

test "a place is measured to the nearest leg, corner or end, and the ends aren't joined" {
  shore = coast_through([(0.0, 0.0), (10.0, 0.0), (10.0, 0.0), (10.0, 10.0)], wide_radar)
  expect shore.km_from(vector(4.0, -2.0)) == 2.0
  expect shore.km_from(vector(13.0, -4.0)) == 5.0
  expect shore.km_from(vector(10.0, 17.0)) == 7.0
  expect shore.km_from(vector(10.0, 3.0)) == 0.0
  expect shore.km_from(vector(4.0, 4.0)) == 4.0
}

test "a coast that has no length, or next to none, is measured as a point" {
  east = each(0.0, 5e-324, 1e-160, 1e-20)
  expect coast_through([(0.0, 0.0), (east, 0.0)], wide_radar).km_from(vector(3.0, 4.0)) == 5.0
}
