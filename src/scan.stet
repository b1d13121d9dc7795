// Lays one sweep on a square map, north up with the radar in the middle, beside the true weather.
import math { tau }
import parallel
import ./beam { Gate, Site, Tenths, gate_count, ray_count, tenths }
import ./plane { Vector, bearing_of, vector }
import ./reading { Limit, limit_of }
import ./weather { Weather }

// The map's width in pixels. The radar's range just reaches its edges.
pub const map_size = 600

pub type Pixel = Int where 0 <= it < map_size

// The weather at the ground. `along` is the part of the wind that blows away from the radar.
pub data Truth { dbz: Tenths, along: Tenths, speed: Tenths } where speed >= 0

// One pixel of the map. Its gate is none if it's out of range.
pub data Spot { gate: Gate?, truth: Truth }

pub data Scan { site: Site, weather: Weather, limit: Limit, spots: List<Spot> }
  where spots.size == map_size * map_size

pub fn Scan.new(site: Site, weather: Weather) -> Scan {
  claim result.limit == limit_of(site.radar)
  claim every x: Pixel {
    every y: Pixel { (result.spot(x, y).gate is none) == is_out_of_range(x, y) }
  }

  rays = site.sweep(weather)
  spots = parallel.filled_by(map_size * map_size, at => {
    x = at % map_size
    y = at / map_size
    Spot { gate: gate_under(rays, x, y), truth: truth_under(site, weather, x, y) }
  })

  Scan { site, weather, limit: limit_of(site.radar), spots }
}

// The pixel's center is outside the circle that touches the map's edges.
spec fn is_out_of_range(x: Int, y: Int) -> Bool {
  (2 * x - 599) * (2 * x - 599) + (2 * y - 599) * (2 * y - 599) >= 600 * 600
}

pub fn Scan.spot(self, x: Pixel, y: Pixel) -> Spot { @spots[y * map_size + x] }

// From the radar to a pixel's center, in km.
pub fn offset_of(site: Site, x: Pixel, y: Pixel) -> Vector {
  (east, north) = half_pixels(x, y)
  vector(F64(east), F64(north)) * (site.radar.range_km / F64(map_size))
}

// The same in half pixels, which are exact. The radar's range is `map_size` of them.
fn half_pixels(x: Pixel, y: Pixel) -> (Int, Int) { (2 * x + 1 - map_size, map_size - 1 - 2 * y) }

fn gate_under(rays: [List<Gate>], x: Pixel, y: Pixel) -> Gate? {
  claim (result is none) == is_out_of_range(x, y)

  (east, north) = half_pixels(x, y)
  distance_squared = east * east + north * north
  if distance_squared >= map_size * map_size { return none }

  turns = bearing_of(vector(F64(east), F64(north))) / tau
  ray = (turns * F64(ray_count)).to_int() else panic("a bearing is finite")
  rays[ray][(distance_squared * gate_count * gate_count).isqrt() / map_size]
}

fn truth_under(site: Site, weather: Weather, x: Pixel, y: Pixel) -> Truth {
  offset = offset_of(site, x, y)
  column = weather.column(site.antenna.position + offset)
  wind = column.wind(0.0)
  Truth {
    dbz: tenths(column.ground_dbz),
    along: tenths(wind.dot(offset) / offset.length()),
    speed: tenths(wind.length()),
  }
}
