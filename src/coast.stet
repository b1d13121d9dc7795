// The scene's coast. It's kept apart from the scan, so that it can change no reading, mark or pick.
import ./plane { Vector, distance_to_leg, vector }
import ./scan { Pixel, map_size }
import ./scene { CoastPoints, Radar }

pub type Coast {
  points: List<Vector>,  // in km from the radar
  covered: List<Bool>,   // for each pixel of the map, in rows
} where points.size >= 2, covered.size == map_size * map_size

// Returns none for a scene with no coast.
pub fn Coast.of(given: CoastPoints, radar: Radar) -> Coast? {
  if given.is_empty() { return none }

  origin = vector(radar.east_km, radar.north_km)
  points = given.map(point => vector(point.east_km, point.north_km) - origin)
  Coast { points, covered: line_through(points.map(point => km_to_pixels(point, radar))) }
}

// Whether the coast's line has this pixel.
pub fn Coast.covers(self, x: Pixel, y: Pixel) -> Bool { @covered[y * map_size + x] }

// To the nearest part of the coast, on the map or off it, from a place that's `offset` from the
// radar.
pub fn Coast.km_from(self, offset: Vector) -> F64 {
  legs = List.filled_by(@points.size - 1, at => {
    distance_to_leg(offset, @points[at], @points[at + 1])
  })

  legs.min() else panic("a coast has a leg")
}

// A leg along the middle of a row is just one pixel from the rows on both sides, so rounding would
// make its line one to three pixels wide. Moving it this far east and north makes that two.
const nudge_pixels = 1e-6

// In pixels across and down from the map's northwest corner.
fn km_to_pixels(offset: Vector, radar: Radar) -> Vector {
  half = F64(map_size / 2)
  pixels = offset * (half / radar.range_km) + vector(nudge_pixels, nudge_pixels)
  vector(half + pixels.x, half - pixels.y)
}

// The pixels whose centers are less than a pixel from a leg.
fn line_through(points: [Vector]) -> List<Bool> {
  var covered = List.filled(map_size * map_size, false)
  for leg in 1..points.size {
    for y in 0..map_size {
      var x = 0
      while x < map_size {
        gap = distance_to_leg(vector(F64(x) + 0.5, F64(y) + 0.5), points[leg - 1], points[leg])
        if gap < 1.0 { covered[y * map_size + x] = true }

        // Each pixel is at most one nearer than the last, so this skips none of the line.
        x += gap.to_int_clamped(1, map_size)
      }
    }
  }

  covered
}
