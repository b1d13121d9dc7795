// The map of how the scene is laid out: the storm's track and the hills, over the beam's height.
import ./palette { Swatch }
import ./plane { Vector, distance_to_leg }
import ./scales { height_swatch }
import ./scan { Pixel, Scan, map_size, offset_of }
import ./terrain { summit }
import ./weather { position_of }

pub fn swatch_at(scan: Scan, x: Pixel, y: Pixel) -> Swatch {
  claim result is :track | :hill | :missing | :height(_)

  offset = offset_of(scan.site, x, y)
  at = scan.site.antenna.position + offset
  if is_on_track(scan, at) { return :track }
  if is_on_hill(scan, at) { return :hill }
  if scan.spot(x, y).gate is none { return :missing }
  height_swatch(scan.site.middle_height(offset.length()))
}

fn pixel_km(scan: Scan) -> F64 { 2.0 * scan.site.radar.range_km / F64(map_size) }

// A hill is drawn at least three pixels wide, so that none falls between their centers.
fn is_on_hill(scan: Scan, at: Vector) -> Bool {
  least_km = 1.5 * pixel_km(scan)
  scan.site.hills.any(hill => {
    hill.height_m > 0.0
      and (at - summit(hill)).length_squared() < max(hill.radius_km, least_km).powi(2)
  })
}

// The track is a line, with a ring where the storm is now.
fn is_on_track(scan: Scan, at: Vector) -> Bool {
  from_center = (at - scan.weather.center).length() / pixel_km(scan)
  if from_center < 10.0 { return from_center > 7.0 }

  track = scan.weather.storm.track
  any leg in 1..track.size {
    distance_to_leg(at, position_of(track[leg - 1]), position_of(track[leg])) < pixel_km(scan)
  }
}
