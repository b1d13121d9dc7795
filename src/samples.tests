// Scenes that several modules' tests share.
import ./scene { Eye, Scene, Storm, TrackPoint, Winds }

pub const landfall_source: Str = embed "../examples/landfall.json"

pub fn landfall() -> Scene {
  scene.parse(landfall_source) catch _ { panic("the example is valid") }
}

// A storm that stands still, with no rain but its eyewall, 20 to 40 km from its center.
pub fn ring_storm(east_km: scene.Coordinate, north_km: scene.Coordinate) -> Storm {
  Storm {
    eye: Eye { radius_km: 20.0, wall_width_km: 20.0, wall_dbz: 50.0 },
    winds: Winds { max_mps: 60.0, inflow_deg: 0.0 },
    track: [TrackPoint { hour: 0.0, east_km, north_km }],
  }
}
