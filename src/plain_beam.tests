// A slow, plain beam to compare the real one with. It lists every line of a gate, and then takes
// each average from its definition. It shares only the weather and the skyline, which have their
// own tests.
import ./beam { Site }
import ./plane { vector }
import ./samples { Lookout, at_start, landfall }
import ./scene { Wavelength }
import ./weather { Weather }

// What one line meets at one gate. Rain is in mm^6 per m^3, and not in dBZ.
data Sample {
  weight: F64,
  is_clear: Bool,
  ground_rain: F64,
  ground_speed: F64,
  rain: F64,
  speed: F64,
  loss_per_km: F64,
  echo: F64 = 0.0,  // what comes back of `rain`, along this line
}

// A Gaussian beam's two-way power at this many widths from its middle, in whole percent.
fn power_at(widths: F64) -> F64 { (100.0 * F64.pow(0.5, 8.0 * widths * widths)).round() }

fn rain_of(dbz: F64) -> F64 { F64.pow(10.0, dbz / 10.0) }

fn loss_in(rain: F64, wavelength: Wavelength) -> F64 {
  mm_per_hour = (rain / 250.0).pow(1.0 / 1.2)
  match wavelength {
    :s => 0.000343 * mm_per_hour.pow(0.97)
    :c => 0.0018 * mm_per_hour.pow(1.05)
    :x => 0.01 * mm_per_hour.pow(1.21)
  }
}

// The samples of each of a ray's gates: nine high, and at least five across.
fn samples_along(site: Site, weather: Weather, bearing_deg: F64) -> List<List<Sample>> {
  radar = site.radar
  gate_km = radar.range_km / 400.0
  var gates = List.filled(400, List<Sample>())
  var each_side = 2
  while radar.beam_width_deg / F64(2 * each_side) > 0.5 { each_side += 1 }

  for right in -each_side..=each_side {
    widths_right = F64(right) / F64(2 * each_side)

    // This rounds as the real beam's bearing does. Its last bit can decide which gate a point of a
    // hill falls in, and so where the shadow begins.
    bearing = bearing_deg.to_radians() + (radar.beam_width_deg * widths_right).to_radians()
    toward = vector(bearing.sin(), bearing.cos())
    skyline = site.antenna.skyline(site.hills, toward, gate_km, 400, swing: F64.to_radians(0.25))
    for gate, edit samples in gates {
      km = gate_km * (F64(gate) + 0.5)
      column = weather.column(vector(radar.east_km, radar.north_km) + toward * km)
      for up in -4..=4 {
        slope = (radar.elevation_deg + radar.beam_width_deg * F64(up) / 8.0).to_radians().tan()
        height_km = max(site.antenna.height_km + slope * km + km * km * 3.0 / (8.0 * 6371.0), 0.0)
        rain = rain_of(column.dbz(height_km))
        samples.push(Sample {
          weight: power_at(widths_right) * power_at(F64(up) / 8.0),
          is_clear: slope > skyline[gate],
          ground_rain: rain_of(column.ground_dbz),
          ground_speed: column.wind(0.0).dot(toward),
          rain,
          speed: column.wind(height_km).dot(toward) * radar.elevation_deg.to_radians().cos(),
          loss_per_km: if height_km < 4.8 { loss_in(rain, radar.wavelength) } else { 0.0 },
        })
      }
    }
  }

  // Each line's echo crosses the rain on that line twice, as far as the gate's middle.
  slant_km = gate_km / radar.elevation_deg.to_radians().cos()
  for line in 0..gates[0].size {
    var one_way_db = 0.0
    for edit samples in gates {
      edit sample = samples[line]
      gate_db = sample.loss_per_km * slant_km
      sample.echo = sample.rain * rain_of(-2.0 * (one_way_db + gate_db / 2.0))
      one_way_db += gate_db
    }
  }

  gates
}

// This is 0 if there are no samples.
fn average(samples: [Sample], value: fn(Sample) -> F64, weight: fn(Sample) -> F64) -> F64 {
  var total = 0.0, total_weight = 0.0
  for sample in samples {
    total += value(sample) * weight(sample)
    total_weight += weight(sample)
  }

  if samples.is_empty() { 0.0 } else { total / total_weight }
}

fn over_beam(samples: [Sample], value: fn(Sample) -> F64) -> F64 {
  average(samples, value, sample => sample.weight)
}

fn dbz_of(rain: F64) -> F64 { max(10.0 * rain.log10(), -30.0) }

fn rounds_to(exact: F64, tenths: Int) -> Bool { (exact * 10.0 - F64(tenths)).abs() <= 0.500001 }

fn compare_ray(site: Site, weather: Weather, bearing_deg: F64) {
  gates = site.ray(weather, bearing_deg.to_radians())
  for at, samples in samples_along(site, weather, bearing_deg) {
    gate = gates[at]
    clear = samples.filter(line => line.is_clear)
    hidden = over_beam(samples, line => if line.is_clear { 0.0 } else { 100.0 })
    expect F64(gate.hidden) == hidden.ceil()

    past_hills = dbz_of(over_beam(samples, line => if line.is_clear { line.rain } else { 0.0 }))
    expect rounds_to(dbz_of(over_beam(samples, line => line.ground_rain)), gate.echo.widened)
    expect rounds_to(dbz_of(over_beam(samples, line => line.rain)), gate.echo.risen)
    expect rounds_to(past_hills, gate.echo.past_hills)

    received = over_beam(samples, line => if line.is_clear { line.echo } else { 0.0 })
    expect rounds_to(dbz_of(received), gate.echo.received)
    expect rounds_to(dbz_of(over_beam(samples, line => line.echo)), gate.echo_without_hills)

    widened = average(samples, line => line.ground_speed, line => line.weight * line.ground_rain)
    risen = average(samples, line => line.speed, line => line.weight * line.rain)
    unweakened = average(clear, line => line.speed, line => line.weight * line.rain)
    expect rounds_to(widened, gate.speed.widened)
    expect rounds_to(risen, gate.speed.risen)
    expect rounds_to(unweakened, gate.speed.past_hills)

    // An echo that's too faint for a float to hold has no speed to compare.
    if clear.is_empty() or received > 1e-300 {
      aloft = average(clear, line => line.speed, line => line.weight * line.echo)
      expect rounds_to(aloft, gate.speed.received)
    }
  }
}

test "the example's rays agree with the plain beam" {
  // Through the eye, behind each hill, and past the flank of one.
  bearing_deg = each(126.0, 56.0, 190.0, 293.0, 65.0)
  subject = landfall()
  compare_ray(Site(subject.radar, subject.hills), at_start(subject.storm), bearing_deg)
}

test "any radar's ray agrees with the plain beam" (lookout: Lookout) {
  compare_ray(Site(lookout.radar(), [lookout.hill()]), lookout.weather(), F64(lookout.degrees))
}
