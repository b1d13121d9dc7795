// Checks a ray against what the hills hide of the pixels that it's drawn at, which are all within
// a quarter of a degree of it, and against the same ray without a hill. This shares no terrain with
// the program.
import ./beam { Gate, Site }
import ./reading { read_gate }
import ./samples { Degrees, Lookout, Offset, Small, at_start, downpour, ring_storm }
import ./scene { Hill, Radar, Storm }

// A hill, and a radar at the origin whose range is 200 km.
data Setting { radar: Radar, hill_deg: F64, hill_km: F64, radius_km: F64, height_km: F64 }

// The hill is 40 to 98 km away, and from thinner than a ray to several degrees wide.
fn setting_of(beam_width_deg: scene.BeamWidth, hill_deg: F64, shape: [Small; 3]) -> Setting {
  [distance, radius, height] = shape
  Setting {
    radar: Radar { beam_width_deg, range_km: 200.0, wavelength: :s },
    hill_deg,
    hill_km: 38.0 + 2.0 * F64(distance),
    radius_km: 0.1 + F64(radius - 1).powi(2) / 300.0,
    height_km: 0.3 * F64(height),
  }
}

// The gate that's 150 km out along a ray.
fn Setting.gate(self, storm: Storm, ray_deg: F64) -> Gate {
  hill = Hill {
    east_km: @hill_km * @hill_deg.to_radians().sin(),
    north_km: @hill_km * @hill_deg.to_radians().cos(),
    height_m: 1000.0 * @height_km,
    radius_km: @radius_km,
  }

  Site(@radar, [hill]).ray(at_start(storm), ray_deg.to_radians())[300]
}

// Whether a line from the antenna is over 5 m deep in the hill, as it passes the summit.
fn Setting.hides(self, bearing_deg: F64, widths_up: F64) -> Bool {
  off = (bearing_deg - @hill_deg).to_radians()
  (km, aside_km) = (@hill_km * off.cos(), @hill_km * off.sin())
  ground_km = @height_km * max(1.0 - (aside_km / @radius_km).powi(2), 0.0).powi(2)
  tilt = (@radar.elevation_deg + widths_up * @radar.beam_width_deg).to_radians()
  max(0.03 + km * tilt.tan() + km * km / (2.0 * 8495.0), 0.0) + 0.005 < ground_km
}

type Narrow = Int where 1 <= it <= 20

test "a pixel behind a hill is never taken as clear, wherever in its ray it is" (
  width: Narrow,
  degrees: Degrees,
  hill_aside: Offset,
  shape: [Small; 3],
) {
  ray_deg = F64(degrees) + 0.25
  width_deg = F64(width) / 10.0
  setting = setting_of(width_deg, ray_deg + F64(hill_aside) / 200.0, shape)
  in_dry = setting.gate(ring_storm(3000.0, 0.0), ray_deg)
  in_rain = setting.gate(downpour(), ray_deg)
  for aside in -25..=25 {
    pixel_deg = ray_deg + F64(aside) / 100.0
    if setting.hides(pixel_deg, -0.5) { expect in_dry.hidden > 0 }

    // The hill is round, so if it hides these two lines, it hides over half of the beam.
    if [-0.5, 0.5].all(widths => setting.hides(pixel_deg + widths * width_deg, 0.0)) {
      expect read_gate(in_dry, 260) == :missing and read_gate(in_rain, 260) == :missing
    }
  }
}

test "a hill anywhere inside a beam of any width hides some of it" (
  width_deg: scene.BeamWidth,
  degrees: Degrees,
  hill_aside: Offset,
  shape: [Small; 3],
) {
  ray_deg = F64(degrees) + 0.25
  setting = setting_of(width_deg, ray_deg + width_deg * F64(hill_aside) / 200.0, shape)
  if setting.hides(setting.hill_deg, -0.5) {
    expect setting.gate(ring_storm(3000.0, 0.0), ray_deg).hidden > 0
  }
}

// As it was drawn, and with a low X band beam, which loses the most in rain.
fn in_both_forms(lookout: Lookout) -> List<Lookout> {
  low = Radar {
    ..lookout.any_radar,
    elevation_deg: lookout.any_radar.elevation_deg / 20.0,
    wavelength: :x,
  }

  [lookout, Lookout { ..lookout, any_radar: low }]
}

test "one more hill never makes an echo stronger, and never turns one into no echo" (
  drawn: Lookout,
  aside: Offset,
  other_aside: Offset?,
) {
  for lookout in in_both_forms(drawn) {
    var hills = List<Hill>()
    if other_aside is some(share) { hills.push(lookout.hill(F64(share) / 12.0)) }

    before = lookout.ray(hills)
    for at, gate in lookout.ray(hills + [lookout.hill(F64(aside) / 12.0)]) {
      expect gate.echo.received <= before[at].echo.received
      if read_gate(gate, 260) == :no_echo { expect read_gate(before[at], 260) == :no_echo }
    }
  }
}

test "a hill makes missing data just where it hides over half of the beam, or takes its echo" (
  drawn: Lookout,
  aside: Offset,
) {
  for lookout in in_both_forms(drawn) {
    in_the_open = lookout.ray([])
    for at, gate in lookout.ray([lookout.hill(F64(aside) / 12.0)]) {
      has_lost_echo = gate.echo.received < 100 and read_gate(in_the_open[at], 260) is :echo(_, _)
      expect (read_gate(gate, 260) == :missing) == (gate.hidden > 50 or has_lost_echo)
    }
  }
}
