// Scenes and gates that several modules' tests share.
import ./beam { Echo, Gate, Site, Tenths }
import ./coast { Coast }
import ./scan { Scan }
import ./weather { Weather }
import ./scene { CoastPoint, Eye, Radar, Scene, Shield, Storm, TrackPoint, Winds }

pub const landfall_source: Str = embed "../examples/landfall.json"
pub const pinhole_source: Str = embed "../examples/pinhole.json"

pub fn pinhole() -> Scene {
  scene.parse(pinhole_source) catch _ { panic("the example is valid") }
}

pub fn landfall() -> Scene {
  scene.parse(landfall_source) catch _ { panic("the example is valid") }
}

// A storm that stands still, with no rain but its eyewall, 20 to 40 km from its center.
pub fn ring_storm(east_km: scene.Coordinate, north_km: scene.Coordinate) -> Storm {
  Storm {
    eye: Eye { radius_km: 20.0, wall_width_km: 20.0, wall_dbz: 50.0 },
    winds: Winds { max_mps: 60.0, inflow_deg: 0.0 },
    track: [TrackPoint { hour: 0.0, east_km, north_km }],
  }
}

pub fn scan_of(subject: Scene) -> Scan {
  weather = Weather.at_hour(subject.storm, 0.0) else panic("starts at hour 0")
  Scan(Site(subject.radar, subject.hills), weather)
}

// Each point is its km east and north.
pub fn coast_through(points: [(F64, F64)], radar: Radar) -> Coast {
  given = points.map(((east_km, north_km)) => CoastPoint { east_km, north_km })
  Coast.of(given, radar) else panic("it has points")
}

// A gate that none of the beam's faults has touched.
pub fn steady_gate(dbz: Tenths, speed: Tenths) -> Gate {
  Gate {
    hidden: 0,
    echo: Echo { widened: dbz, risen: dbz, shaded: dbz, received: dbz },
    widened_speed: speed,
    true_speed: speed,
  }
}

// Rain everywhere near the origin, in a wind that's 30 m/s toward the east and 40 toward the north
// at every place and height. The storm has no swirl, so that wind is just its own motion.
pub fn even_wind_storm() -> Storm {
  Storm {
    eye: Eye { radius_km: 1.0, wall_width_km: 1.0, wall_dbz: 40.0 },
    shield: Shield { radius_km: 1000.0, dbz: 45.0 },
    winds: Winds { max_mps: 0.0 },
    track: [
      TrackPoint { hour: 0.0, east_km: -50.0, north_km: -50.0 },
      TrackPoint { hour: 1.0, east_km: 58.0, north_km: 94.0 },
    ],
  }
}
