// The lettered places that a quiz asks about, as pixels of the map.
import system
import ./scan { Pixel, map_size }
import ./scene { GivenPlace, Radar }

// The pixel that a letter stands for, counted from the map's northwest corner.
pub data Place { x: Pixel, y: Pixel }

// In pixels, either across or down. It leaves each place room for its pin.
pub const least_gap = 20

pub fn are_apart(a: Place, b: Place) -> Bool {
  (a.x - b.x).abs() >= least_gap or (a.y - b.y).abs() >= least_gap
}

// In the order of their letters.
pub type Places = List<Place>
  where it.size <= 26,
    every a in 0..it.size {
      every b in 0..a { are_apart(it[a], it[b]) }
    }

pub fn letter(at: Int) -> Str { "ABCDEFGHIJKLMNOPQRSTUVWXYZ"[at..at + 1] }

pub data Misplaced { faults: List<Text> }

Misplaced is Shown {
  fn text(self) -> LogLine { "{system.unquoted_line(@faults.join("; "))}" }
}

// Fails with every fault, so that they can all be mended at once.
pub fn locate(given: [GivenPlace], radar: Radar) -> Places {
  located = given.map(one => place_of(one, radar))
  var faults = List<Text>()
  for at, found in located {
    place = found else {
      faults.push("place {letter(at)} is off the map")
      continue
    }

    for earlier in 0..at {
      if located[earlier] is some(other) and not are_apart(place, other) {
        pair = "{letter(earlier)} and {letter(at)}"
        faults.push("places {pair} must be at least {least_gap} pixels apart")
      }
    }
  }

  if not faults.is_empty() { fail Misplaced { faults } }
  located.map(place => place else panic("none is off the map"))
}

// Returns none for a place that's off the map.
fn place_of(given: GivenPlace, radar: Radar) -> Place? {
  x = try pixel_at(given.east_km - radar.east_km, radar.range_km)
  from_south = try pixel_at(given.north_km - radar.north_km, radar.range_km)
  Place { x, y: map_size - 1 - from_south }
}

// A place that's written on a line between pixels can fall just short of it in binary: 10.1 - 10 is
// under 0.1. This is more than such rounding can lose anywhere on a map.
const slack_km = 1e-11

// Counts from the west or the south edge, and a line belongs to the pixel after it.
fn pixel_at(from_radar_km: F64, range_km: F64) -> Pixel? {
  pixels = (from_radar_km + range_km + slack_km) / range_km * F64(map_size / 2)
  pixels.floor().to_int(0, map_size - 1)
}
