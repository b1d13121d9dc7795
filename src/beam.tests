import ./samples { at_start, downpour, landfall, ring_storm }
import ./scene { Storm }

// The ray due east. With a range of 200 km, each gate is half a km long.
fn east_ray(storm: Storm, radar: Radar, hills: [Hill] = []) -> List<Gate> {
  Site(radar, hills).ray(at_start(storm), tau / 4.0)
}

const usual = Radar { range_km: 200.0 }

test "near the radar, a clear beam reads the truth" {
  // The wall is overhead, and its wind blows straight out along the ray.
  storm = ring_storm(5.0, 30.0)
  gate = east_ray(storm, Radar { ..usual, wavelength: :s })[10]
  weather = at_start(storm)
  expect gate.hidden == 0
  expect (gate.echo.received - tenths(weather.column(plane.vector(5.25, 0.0)).ground_dbz)).abs() < 5
  expect gate.speed.received == 600
  expect east_ray(ring_storm(5.0, -30.0), usual)[10].speed.received == -600
}

test "a rising beam passes over far rain, and meets weaker wind" {
  gate = east_ray(ring_storm(150.0, 30.0), Radar { ..usual, elevation_deg: 4.0 })[300]
  expect gate.echo.widened > 430 and gate.echo.risen < gate.echo.widened - 200
  expect gate.speed.widened > 580 and gate.speed.received < 300
}

test "a wide beam fills in the eye" {
  // The ray passes 3 km inside the edge of the eye.
  storm = ring_storm(150.0, 17.0)
  expect east_ray(storm, Radar { ..usual, beam_width_deg: 0.5 })[300].echo.widened == -300
  expect east_ray(storm, Radar { ..usual, beam_width_deg: 6.0 })[300].echo.widened > 300
}

// The wall is 6 km thick, and the beam is 30 km wide where it passes over the storm's center.
test "a wide beam blurs a thin eyewall, and doesn't make copies of it" {
  eye = scene.Eye { radius_km: 25.0, wall_width_km: 6.0, wall_dbz: 50.0 }
  weather = at_start(Storm { ..ring_storm(0.0, 170.0), eye })
  site = Site(Radar { ..usual, beam_width_deg: 10.0 }, [])

  // The wall is at 9.5 degrees, so the echo grows as the beam turns from 5 to 9.
  echoes = List.filled_by(9, at => {
    site.ray(weather, (5.0 + F64(at) / 2.0).to_radians())[340].echo.widened
  })

  for at in 1..9 { expect echoes[at] > echoes[at - 1] - 10 }
}

type Aside = Int where -30 <= it <= 30

// This model has 201 lines across, which is as good as a solid beam. The storm's wall is 2 degrees
// thick, and is compared down to 15 dB under its peak.
test "a beam of any width blends the rain as a solid one would" (
  beam_width_deg: scene.BeamWidth,
  north_km: Aside,
) {
  eye = scene.Eye { radius_km: 15.0, wall_width_km: 6.0, wall_dbz: 50.0 }
  storm = Storm { ..ring_storm(170.0, F64(north_km)), eye }
  weather = at_start(storm)
  gates = east_ray(storm, Radar { ..usual, beam_width_deg })
  for gate in 300..380 by 4 {
    var rain = 0.0, total_weight = 0.0
    for line in -100..=100 {
      widths = F64(line) / 200.0
      at = heading((90.0 + widths * beam_width_deg).to_radians()) * (F64(gate) + 0.5) * 0.5
      weight = F64.pow(0.5, 8.0 * widths * widths)
      rain += weight * F64.pow(10.0, weather.column(at).ground_dbz / 10.0)
      total_weight += weight
    }

    solid_dbz = max(10.0 * (rain / total_weight).log10(), 35.0)
    expect max(F64(gates[gate].echo.widened) / 10.0, 35.0).is_near(solid_dbz, 2.5)
  }
}

test "a hill inside a wide beam casts one shadow, and not stripes" {
  radar = Radar { ..usual, beam_width_deg: 10.0 }
  for north_km in -4..=4 {
    hill = Hill { east_km: 60.0, north_km: F64(north_km), height_m: 3000.0, radius_km: 0.5 }
    expect east_ray(ring_storm(0.0, 900.0), radar, [hill])[200].hidden > 0
  }
}

test "rain weakens the beam by what the textbook says" {
  // 48 dBZ is 100 mm an hour.
  expect rain_loss(:s, 48.0).is_near(0.030, 0.001)
  expect rain_loss(:c, 48.0).is_near(0.23, 0.01)
  expect rain_loss(:x, 48.0).is_near(2.6, 0.1)
}

test "the loss is twice the sum of the losses on the way out" {
  wavelength = each(Wavelength.s, Wavelength.c)
  gates = east_ray(ring_storm(50.0, 0.0), Radar { ..usual, wavelength, beam_width_deg: 0.1 })
  var one_way = 0.0
  for gate in gates[..150] {
    one_way += 0.5 * rain_loss(wavelength, F64(gate.echo.risen) / 10.0)
  }

  lost = F64(gates[150].echo.past_hills - gates[150].echo.received) / 10.0
  expect lost > 0.5 and lost.is_near(2.0 * one_way, 0.25)
}

test "a short wave never gets through to the far wall" {
  gates = east_ray(ring_storm(50.0, 0.0), Radar { ..usual, wavelength: :x })
  expect gates[160].echo.past_hills > 430 and gates[160].echo.received < 0
}

test "rain that wears out every line leaves no echo" {
  eye = scene.Eye { radius_km: 1.0, wall_width_km: 1000.0, wall_dbz: 70.0 }
  radar = Radar { ..usual, wavelength: :x, elevation_deg: 0.2, beam_width_deg: 0.4 }
  gates = east_ray(Storm { ..ring_storm(0.0, 500.0), eye }, radar)
  expect gates[10..].all(gate => gate.echo.past_hills > 600 and gate.echo.received == -300)
}

test "a high hill hides the whole beam, and a low one a part" {
  high = Hill { east_km: 20.0, north_km: 0.0, height_m: 1000.0, radius_km: 3.0 }
  gates = east_ray(ring_storm(80.0, 0.0), usual, [high])
  expect gates[..34].all(gate => gate.hidden == 0)
  expect gates[40..].all(gate => gate.hidden == 100 and gate.echo.received == -300)

  // This one stands 0.3 degrees high, so it hides the lowest three of the nine lines.
  wall = east_ray(ring_storm(80.0, 0.0), usual, [Hill { ..high, height_m: 160.0 }])[100]
  expect wall.hidden == 25
  expect 12 <= wall.echo.risen - wall.echo.past_hills <= 13
}

test "a tilted beam reads less of a level wind" {
  (elevation_deg, expected) = each((0.0, 300), (20.0, 282), (45.0, 212))
  gates = east_ray(downpour(), Radar { ..usual, elevation_deg })
  expect gates.all(gate => gate.speed.received == expected and gate.speed.widened == 300)
}

test "a hill that hides part of the beam dims the echo, but doesn't slow the wind" {
  (height_m, hidden) = each((160.0, 25), (240.0, 59), (330.0, 88))
  hill = Hill { east_km: 20.0, north_km: 0.0, height_m, radius_km: 3.0 }
  behind = east_ray(downpour(), usual, [hill])[50..]
  expect behind.all(gate => gate.hidden == hidden and gate.echo.past_hills < gate.echo.risen)
  expect behind.all(gate => gate.speed.received == 300)
}

test "ice doesn't weaken the beam" {
  // Each gate is 25 m long, so this beam leaves the rain at gate 190, and the wall goes on above.
  steep = Radar { elevation_deg: 45.0, beam_width_deg: 0.1, range_km: 10.0, wavelength: :x }
  gates = east_ray(ring_storm(5.0, 30.0), steep)
  lost = gates.map(gate => gate.echo.past_hills - gate.echo.received)
  expect lost[100] + 100 < lost[189]
  expect gates[200].echo.past_hills > 430

  // Both echoes were rounded to tenths.
  expect lost[200..].all(later => (later - lost[192]).abs() <= 1)
}

test "any radar among any hills makes a whole ray, and only loses echo along the way" (
  any_radar: Radar,
  hills: [Hill; 2],
  eye: scene.Eye,
  winds: scene.Winds,
) {
  gates = east_ray(Storm { ..landfall().storm, eye, winds }, any_radar, hills)
  expect gates.size == gate_count
  expect gates.all(gate => gate.echo.received <= gate.echo.past_hills <= gate.echo.risen)
  expect gates.map(gate => gate.hidden).is_sorted()
}
