// Scenes and gates that several modules' tests share.
import json
import ./beam { Gate, Site, Stages, Tenths }
import ./coast { Coast }
import ./scan { Scan }
import ./weather { Weather }
import ./scene { CoastPoint, Eye, Hill, Radar, Scene, Shield, Storm, TrackPoint, Winds }

pub const landfall_source: Str = embed "../examples/landfall.json"
pub const pinhole_source: Str = embed "../examples/pinhole.json"

pub fn pinhole() -> Scene {
  scene.parse(pinhole_source) catch _ { panic("the example is valid") }
}

pub fn landfall() -> Scene {
  scene.parse(landfall_source) catch _ { panic("the example is valid") }
}

// A storm that stands still, with no rain but its eyewall, 20 to 40 km from its center.
pub fn ring_storm(east_km: scene.Coordinate, north_km: scene.Coordinate) -> Storm {
  Storm {
    eye: Eye { radius_km: 20.0, wall_width_km: 20.0, wall_dbz: 50.0 },
    winds: Winds { max_mps: 60.0, inflow_deg: 0.0 },
    track: [TrackPoint { hour: 0.0, east_km, north_km }],
  }
}

// Each pixel is 1 km.
pub const wide_radar = Radar { range_km: 300.0 }

pub fn at_start(storm: Storm) -> Weather {
  Weather.at_hour(storm, 0.0) else panic("starts at hour 0")
}

pub fn scan_of(subject: Scene) -> Scan {
  Scan(Site(subject.radar, subject.hills), at_start(subject.storm))
}

// Each point is its km east and north.
pub fn coast_through(points: [(F64, F64)], radar: Radar) -> Coast {
  given = points.map(((east_km, north_km)) => CoastPoint { east_km, north_km })
  Coast.of(given, radar) else panic("it has points")
}

pub fn stages(
  widened: Tenths,
  risen: Tenths,
  past_hills: Tenths,
  received: Tenths,
) -> Stages<Tenths> {
  Stages { widened, risen, past_hills, received }
}

// An echo or a speed that none of the beam's faults has touched.
pub fn steady(value: Tenths) -> Stages<Tenths> { stages(value, value, value, value) }

pub fn steady_gate(dbz: Tenths, speed: Tenths) -> Gate {
  Gate { hidden: 0, echo: steady(dbz), speed: steady(speed), echo_without_hills: dbz }
}

// Rain everywhere near the origin, in a wind that's the same at every position and height. The
// storm has no swirl, so that wind is just its own motion, toward the east and the north.
pub fn even_wind_storm(dbz: scene.Reflectivity, east_mps: F64, north_mps: F64 = 0.0) -> Storm {
  Storm {
    eye: Eye { radius_km: 1.0, wall_width_km: 2.0, wall_dbz: dbz },
    shield: Shield { radius_km: 1000.0, dbz },
    winds: Winds { max_mps: 0.0 },
    track: [
      TrackPoint { hour: 0.0, east_km: -100.0, north_km: 0.0 },
      TrackPoint { hour: 1.0, east_km: -100.0 + 3.6 * east_mps, north_km: 3.6 * north_mps },
    ],
  }
}

pub fn downpour() -> Storm { even_wind_storm(dbz: 45.0, east_mps: 30.0, north_mps: 40.0) }

// Each pixel is 0.1 km.
pub const level_radar = Radar { elevation_deg: 0.0, range_km: 30.0, wavelength: :s }

// The wind is just at the limit of a radar that stands away from the origin.
pub fn drizzle() -> Scene {
  Scene {
    storm: even_wind_storm(dbz: 35.0, east_mps: 20.0),
    radar: Radar { ..level_radar, east_km: 10.0, north_km: -5.0, wind_limit_mps: 20.0 },
  }
}

pub const drizzle_source = json.encode(drizzle())

// Ranges for generated inputs. Each test scales them to its own units.
pub type Offset = Int where -100 <= it <= 100
pub type Degrees = Int where 0 <= it < 360
pub type Small = Int where 1 <= it <= 30

// Positions that are drawn freely seldom meet, so this stands a radar in the landfall storm, and
// puts a hill in the way of one ray, with its top somewhere near the beam.
pub data Lookout {
  any_radar: Radar,
  position: (Offset, Offset),
  degrees: Degrees,
  hill_km: Small,
  hill_top: Offset,
}

pub fn Lookout.weather(self) -> Weather { at_start(landfall().storm) }

pub fn Lookout.radar(self) -> Radar {
  center = @weather().center
  Radar {
    ..@any_radar,
    east_km: center.x + F64(@position.0),
    north_km: center.y + F64(@position.1),
  }
}

// Its foot reaches about 6 degrees to each side, and never reaches the radar.
pub fn Lookout.hill(self, aside_deg: F64 = 0.0) -> Hill {
  radar = @radar()
  km = F64(@hill_km)
  bearing = (F64(@degrees) + aside_deg).to_radians()
  top_deg = radar.elevation_deg + radar.beam_width_deg * F64(@hill_top) / 150.0
  Hill {
    east_km: radar.east_km + km * bearing.sin(),
    north_km: radar.north_km + km * bearing.cos(),
    height_m: (radar.tower_m + 1000.0 * km * top_deg.to_radians().tan()).clamp(0.0, 9000.0),
    radius_km: km / 10.0,
  }
}

pub fn Lookout.ray(self, hills: [Hill]) -> List<Gate> {
  Site(@radar(), hills).ray(@weather(), F64(@degrees).to_radians())
}
