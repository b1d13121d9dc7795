// The hills, the curve of the Earth, and what they hide from an antenna. All lengths are in km.
import ./plane { Vector, vector }
import ./scene { Hill, Radar }

// The air bends a beam down a little, which is the same as an Earth 4/3 of its real size.
const earth_radius_km = 6371.0 * 4.0 / 3.0

pub data Antenna { position: Vector, height_km: F64 }

// The tower stands on whatever ground is there.
pub fn Antenna.of(radar: Radar, hills: [Hill]) -> Antenna {
  place = vector(radar.east_km, radar.north_km)
  Antenna { position: place, height_km: ground_km(hills, place) + radar.tower_m / 1000.0 }
}

// The height above the sea of a line that leaves the antenna at this slope. One that dips to the
// sea skims along it.
pub fn Antenna.line_height(self, slope: F64, distance: F64) -> F64 {
  max(@height_km + slope * distance + drop(distance), 0.0)
}

// How far the sea has curved away below a level line.
fn drop(distance: F64) -> F64 { distance * distance / (2.0 * earth_radius_km) }

pub fn ground_km(hills: [Hill], at: Vector) -> F64 {
  var highest = 0.0
  for hill in hills { highest = max(highest, dome_height(hill, at)) }
  highest
}

pub fn summit(hill: Hill) -> Vector { vector(hill.east_km, hill.north_km) }

fn dome_height(hill: Hill, at: Vector) -> F64 {
  inside = max(1.0 - (at - summit(hill)).length_squared() / hill.radius_km.powi(2), 0.0)
  hill.height_m / 1000.0 * inside * inside
}

// For each of `steps` stretches along a heading, the slope that a line needs to clear every hill up
// to the stretch's far end, as it swings up to `swing` radians to either side.
pub fn Antenna.skyline(
  self,
  hills: [Hill],
  toward: Vector,
  step_km: F64,
  steps: Size,
  swing: F64 = 0.0,
) -> List<F64> {
  var slopes = List.filled(steps, -F64.infinity())
  for hill in hills {
    // A hill is round, so at every distance it's highest on the heading that's nearest its summit.
    nearest = turn_toward(toward, summit(hill) - @position, swing)
    (near, far) = @crossing(hill, nearest) else continue

    // Each hill is walked over by itself, so that even one that's shorter than a step is found.
    samples = 128 + 2 * whole_steps(far - near, step_km)
    for sample in 1..=samples {
      distance = near + (far - near) * F64(sample) / F64(samples)
      step = whole_steps(distance, step_km)
      if step >= steps { break }

      height = dome_height(hill, @position + nearest * distance)
      if height > 0.0 {
        slopes[step] = max(slopes[step], (height - @height_km - drop(distance)) / distance)
      }
    }
  }

  for step in 1..steps { slopes[step] = max(slopes[step], slopes[step - 1]) }
  slopes
}

// Turns a heading as far toward `target` as `most` radians allow.
fn turn_toward(heading: Vector, target: Vector, most: F64) -> Vector {
  angle = heading.cross(target).atan2(heading.dot(target)).clamp(-most, most)
  heading.rotate(vector(angle.cos(), angle.sin()))
}

fn whole_steps(distance: F64, step_km: F64) -> Int {
  (distance / step_km).to_int() else panic("a step has a length")
}

// The distances at which a heading enters and leaves a hill's foot.
fn Antenna.crossing(self, hill: Hill, toward: Vector) -> (F64, F64)? {
  offset = summit(hill) - @position
  half_chord_squared = hill.radius_km.powi(2) - offset.cross(toward).powi(2)
  if half_chord_squared <= 0.0 { return none }

  middle = offset.dot(toward)
  half_chord = half_chord_squared.sqrt()
  if middle + half_chord <= 0.0 { return none }
  (max(middle - half_chord, 0.0), middle + half_chord)
}
