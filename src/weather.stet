// The true weather: the rain and wind that a storm has at each position and height.
import math { tau }
import shading
import ./plane { Vector, bearing_of, vector }
import ./scene { Band, Storm, TrackPoint }

// The reflectivity of dry air, which is far below what any display shows.
pub const dry_dbz = -30.0

// Above this height the rain is ice.
pub const melting_km = 4.8

// A storm at one hour. `center` is in km, and `motion` in m/s.
pub data Weather { storm: Storm, hour: F64, center: Vector, motion: Vector }

// The weather over one position. `swirl` is the wind around the eye at the ground, and `drift` is
// the storm's own motion, which is the same at every height.
pub data Column { ground_dbz: F64, top_km: F64, swirl: Vector, drift: Vector }

// Returns none if the track doesn't cover that hour.
pub fn Weather.at_hour(storm: Storm, hour: F64) -> Weather? {
  track = storm.track
  if not (track[0].hour <= hour <= track[track.size - 1].hour) { return none }
  if track.size == 1 {
    return Weather { storm, hour, center: position_of(track[0]), motion: vector(0.0, 0.0) }
  }

  // At a corner of the track, the storm is already on its next leg.
  next = track.find_where(point => point.hour > hour) else track.size - 1
  from = track[next - 1]
  to = track[next]
  hours = to.hour - from.hour
  leg = position_of(to) - position_of(from)
  Weather {
    storm,
    hour,
    center: position_of(from) + leg * ((hour - from.hour) / hours),
    motion: vector(leg.x / hours, leg.y / hours) * (1000.0 / 3600.0),
  }
}

pub fn position_of(point: TrackPoint) -> Vector { vector(point.east_km, point.north_km) }

pub fn Weather.column(self, at: Vector) -> Column {
  offset = at - @center
  ground_dbz = @ground_dbz(offset)

  // Heavy rain towers, and light rain is shallow.
  vigor = ((ground_dbz - 15.0) / 35.0).clamp(0.15, 1.0)
  top_km = melting_km + (@storm.top_km - melting_km) * vigor
  Column { ground_dbz, top_km, swirl: @swirl(offset), drift: @motion }
}

// The echo is steady up to the melting level, and is 35 dB weaker by the top of the rain.
pub fn Column.dbz(self, height_km: F64) -> F64 {
  climb = max(height_km - melting_km, 0.0) / (@top_km - melting_km)
  max(@ground_dbz - 35.0 * climb, dry_dbz)
}

// The swirl is strongest in the lowest kilometer, and has died away by 18 km.
pub fn Column.wind(self, height_km: F64) -> Vector {
  @swirl * ((18.0 - height_km) / 17.0).clamp(0.0, 1.0) + @drift
}

// 1 for a storm that turns counterclockwise, and -1 for one that turns clockwise.
fn Weather.spin(self) -> F64 {
  match @storm.hemisphere {
    :north => 1.0
    :south => -1.0
  }
}

// The distance from the center to the middle of the eyewall, where the wind is strongest.
fn Weather.wall_km(self) -> F64 { @storm.eye.radius_km + @storm.eye.wall_width_km / 2.0 }

// A modified Rankine vortex, turned inward by friction.
fn Weather.swirl(self, offset: Vector) -> Vector {
  winds = @storm.winds
  radii = offset.length() / @wall_km()
  speed = winds.max_mps * if radii <= 1.0 { radii } else { radii.pow(-winds.decay) }
  outward = offset.normalize_or_zero()
  inflow = winds.inflow_deg.to_radians() * min(radii, 1.0)
  (outward.perpendicular() * (@spin() * inflow.cos()) - outward * inflow.sin()) * speed
}

// The heaviest of the eyewall, the bands and the shield, each roughened by the storm's texture.
fn Weather.ground_dbz(self, offset: Vector) -> F64 {
  eye = @storm.eye
  distance = offset.length()
  if distance <= eye.radius_km { return dry_dbz }

  (streaks, cells) = @texture(offset)
  across_wall = (distance - @wall_km()) / (eye.wall_width_km / 2.0)
  var dbz = eye.wall_dbz - falloff(across_wall) + 5.0 * streaks + 2.0 * cells
  bearing = bearing_of(offset)
  for band in @storm.bands {
    dbz = max(dbz, band_dbz(band, @spin(), distance, bearing) + 8.0 * streaks + 8.0 * cells)
  }

  if @storm.shield is some(shield) {
    outness = distance / shield.radius_km
    patchiness = 6.0 + 12.0 * min(outness, 1.0)
    dbz = max(dbz, shield.dbz - 22.0 * outness.powi(3) + patchiness * streaks + 3.0 * cells)
  }

  // The rain thins out toward the eye, over the inner quarter of the wall.
  thinning = max(-0.5 - across_wall, 0.0) * 2.0
  max(dbz - 35.0 * thinning * thinning, dry_dbz)
}

// How many dB the rain loses at this many half-widths from the middle of a wall or a band.
fn falloff(half_widths: F64) -> F64 {
  if half_widths.abs() <= 1.0 { 10.0 * half_widths * half_widths } else { 10.0 * half_widths.abs() }
}

// A band is a logarithmic spiral, which trails behind the storm's spin on its way out.
fn band_dbz(band: Band, spin: F64, distance: F64, bearing: F64) -> F64 {
  turn = band.turn_deg.to_radians()
  growth = (band.to_km / band.from_km).ln() / turn
  half_width = band.width_km / 2.0

  // The way that the band runs, as its parts outward and around the center.
  lengthwise = vector(growth, 1.0).normalize_or_zero()
  grown = (distance / band.from_km).ln()

  // A line out from the center meets the spiral once for each time that it winds around. This tries
  // each meeting, and one more beyond each end so that the ends are rounded.
  var dbz = dry_dbz, angle = (spin * (bearing - band.bearing_deg.to_radians())).floor_mod(tau) - tau
  while angle < turn + tau {
    // Plotted by angle and log distance, the spiral is a straight line, so its nearest point is
    // easy to find. The gap from that point is then measured in km, and halved beyond an end to
    // taper it.
    nearest = ((angle + growth * grown) / (1.0 + growth * growth)).clamp(0.0, turn)
    radius = band.from_km * (growth * nearest).exp()
    gap = vector((angle - nearest).cos(), (angle - nearest).sin()) * distance - vector(radius, 0.0)
    gap_km = vector(gap.cross(lengthwise), gap.dot(lengthwise) / 2.0).length()
    dbz = max(dbz, band.dbz - falloff(gap_km / half_width))
    angle += tau
  }

  dbz
}

// Two patterns from -1 to 1: long streaks that follow the spin, and small cells.
fn Weather.texture(self, offset: Vector) -> (F64, F64) {
  twist = @spin() * 1.8 * (offset.length() / @wall_km()).ln()
  twisted = offset.rotate(vector(twist.cos(), twist.sin()))
  streaks = 0.65 * @noise(twisted, 42.0, 0) + 0.35 * @noise(twisted, 17.0, 1)
  cells = 0.6 * @noise(offset, 11.0, 2) + 0.4 * @noise(offset, 4.5, 3)
  (streaks, cells)
}

// Each seed and layer reads its own part of one endless pattern.
fn Weather.noise(self, at: Vector, size_km: F64, layer: Int) -> F64 {
  key = Int(@storm.seed) * 8 + layer * 2
  origin = shading.vec2(shading.random(key), shading.random(key + 1)) * 1000.0
  F64(shading.noise((at * (1.0 / size_km)).to_f32() + origin)) * 2.0 - 1.0
}
