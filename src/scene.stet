// The scene file: what an instructor says about the storm, the radar and the land. Every range is
// checked here, as the file is read. The ranges are far wider than any real storm or radar needs.
import json { Json }

// Kilometers east or north of any origin that the instructor likes.
pub type Coordinate = F64 where -5000.0 <= it <= 5000.0, "must be -5000 to 5000"
pub type Length = F64 where 0.1 <= it <= 1000.0, "must be 0.1 to 1000"
pub type Reflectivity = F64 where 0.0 <= it <= 70.0, "must be 0 to 70"
pub type Hour = F64 where 0.0 <= it <= 1000.0, "must be 0 to 1000"

pub data Scene {
  storm: Storm,
  radar: Radar,
  hills: List<Hill> = [],
  coast: CoastPoints = [],
  places: GivenPlaces = [],
}

pub data Storm {
  eye: Eye,
  bands: List<Band> = [],
  shield: Shield? = none,
  winds: Winds,
  track: Track,
  top_km: RainTop = 14.0,
  hemisphere: Hemisphere = :north,
  seed: u32 = 1,
}

pub type RainTop = F64 where 6.0 <= it <= 20.0, "must be 6 to 20"
pub type Hemisphere = north | south

// The dry center, and the ring of heavy rain around it.
pub data Eye { radius_km: Length, wall_width_km: Length, wall_dbz: Reflectivity }

// A spiral of rain. Its inner end is `from_km` from the center, at `bearing_deg`, and it winds
// through `turn_deg` on its way out to `to_km`.
pub data Band {
  bearing_deg: Bearing,
  turn_deg: Turn,
  from_km: Length,
  to_km: Length,
  width_km: Length,
  dbz: Reflectivity,
} where from_km <= to_km, "from_km must not be more than to_km"

pub type Bearing = F64 where 0.0 <= it <= 360.0, "must be 0 to 360"
pub type Turn = F64 where 10.0 <= it <= 1080.0, "must be 10 to 1080"

// The steady rain between the bands.
pub data Shield { radius_km: Length, dbz: Reflectivity }

// Beyond the eyewall, the wind falls as the distance to the power of `decay`.
pub data Winds { max_mps: WindSpeed, inflow_deg: Inflow = 20.0, decay: Decay = 0.5 }

pub type WindSpeed = F64 where 0.0 <= it <= 150.0, "must be 0 to 150"
pub type Inflow = F64 where 0.0 <= it <= 60.0, "must be 0 to 60"
pub type Decay = F64 where 0.0 <= it <= 2.0, "must be 0 to 2"

pub data TrackPoint { hour: Hour, east_km: Coordinate, north_km: Coordinate }

pub type Track = List<TrackPoint>
  where it.size > 0, "needs at least one point",
    hours_rise(it), "each point's hour must be later than the one before",
    is_slow_enough(it), "the storm can't move faster than 200 km an hour"

fn hours_rise(track: [TrackPoint]) -> Bool {
  every i in 1..track.size { track[i - 1].hour < track[i].hour }
}

fn is_slow_enough(track: [TrackPoint]) -> Bool {
  every i in 1..track.size { can_travel(track[i - 1], track[i]) }
}

// Rounding the hours and positions can add a few billionths to the speed of a leg that lasts a
// hundredth of an hour. The allowance is a speed and not a distance, so no storm can jump.
const fastest_kmh = 200.0 + 1e-7

fn can_travel(from: TrackPoint, to: TrackPoint) -> Bool {
  (to.east_km - from.east_km).hypot(to.north_km - from.north_km)
    <= fastest_kmh * (to.hour - from.hour)
}

pub data Radar {
  east_km: Coordinate = 0.0,
  north_km: Coordinate = 0.0,
  tower_m: TowerHeight = 30.0,
  elevation_deg: Elevation = 0.5,
  beam_width_deg: BeamWidth = 1.0,
  range_km: Range = 250.0,
  wavelength: Wavelength = :c,
  wind_limit_mps: WindLimit = 26.0,
}

pub type TowerHeight = F64 where 1.0 <= it <= 1000.0, "must be 1 to 1000"
pub type Elevation = F64 where 0.0 <= it <= 45.0, "must be 0 to 45"
pub type BeamWidth = F64 where 0.1 <= it <= 10.0, "must be 0.1 to 10"
pub type Range = F64 where 10.0 <= it <= 1000.0, "must be 10 to 1000"
pub type WindLimit = F64 where 5.0 <= it <= 250.0, "must be 5 to 250"

// The S, C and X bands: waves of about 10, 5 and 3 cm.
pub type Wavelength = s | c | x

pub data Hill { east_km: Coordinate, north_km: Coordinate, height_m: HillHeight, radius_km: Length }

pub type HillHeight = F64 where 0.0 <= it <= 9000.0, "must be 0 to 9000"

pub data CoastPoint { east_km: Coordinate, north_km: Coordinate }

// The coast runs straight from each point to the next. An empty list is no coast.
pub type CoastPoints = List<CoastPoint>
  where it.size != 1 and it.size <= 200, "must have 2 to 200 points, or none"

// Where the instructor wants a place. `places.locate` finds its pixel, if it's on the map.
pub data GivenPlace { east_km: F64, north_km: F64 }

pub type GivenPlaces = List<GivenPlace>
  where it.size <= 15, "can have at most 15, so P is one too many"

pub Scene is Json

// An unknown name is refused, so that a misspelled setting can't quietly take its default.
pub fn parse(source: [u8]) -> Scene { json.decode_strict<Scene>(source, accepts_non_finite: false) }
