// The scene's coast. It's kept apart from the scan, so that it can change no reading, mark or pick.
import ./plane { Vector, distance_to_leg, vector }
import ./scene { CoastPoints, Radar }

// The points are in km from the radar.
pub type Coast { points: List<Vector> } where points.size >= 2

// Returns none for a scene with no coast.
pub fn Coast.of(given: CoastPoints, radar: Radar) -> Coast? {
  if given.is_empty() { return none }

  origin = vector(radar.east_km, radar.north_km)
  Coast { points: given.map(point => vector(point.east_km, point.north_km) - origin) }
}

// To the nearest part of the coast, on the map or off it, from a place that's `offset` from the
// radar.
pub fn Coast.km_from(self, offset: Vector) -> F64 {
  legs = List.filled_by(@points.size - 1, at => {
    distance_to_leg(offset, @points[at], @points[at + 1])
  })

  legs.min() else panic("a coast has a leg")
}
