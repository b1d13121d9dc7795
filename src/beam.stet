// Sweeps the beam through the weather. The beam is a bundle of thin lines that rise and spread.
// Each gate, which is one stretch of one ray, blends what the lines meet there. Rain weakens just
// the lines that pass through it.
import math { tau }
import parallel
import ./plane { Vector, heading }
import ./scene { Hill, Radar, Wavelength }
import ./terrain { Antenna }
import ./weather { Column, Weather, dry_dbz, melting_km }

pub const ray_count = 720
pub const gate_count = 400

// In radians. A ray is drawn at every bearing that's this close to its own.
const half_ray = tau / F64(ray_count) / 2.0

// Tenths of a dBZ or of a m/s. What's shown and marked is decided on these, with no more rounding.
pub type Tenths = Int where -10_000 <= it <= 10_000

pub fn tenths(value: F64) -> Tenths {
  (value * 10.0).round().to_int(-10_000, 10_000) else panic("a scene's ranges keep it under 1,000")
}

pub type Percent = Int where 0 <= it <= 100

// An echo or a speed as each of the beam's faults is added in turn, so that an error can be traced
// to one.
pub data Stages<T> {
  widened: T,     // at the ground, blended across the beam's width
  risen: T,       // the same, at the beam's height
  past_hills: T,  // from just the lines that no hill hides
  received: T,    // after each line's loss in the rain, out and back
}

fn Stages.map<T, R>(self, convert: fn(T) -> R) -> Stages<R> {
  Stages {
    widened: convert(@widened),
    risen: convert(@risen),
    past_hills: convert(@past_hills),
    received: convert(@received),
  }
}

// A speed is along the beam, and is positive away from the radar. `speed.received` is the true
// speed along the beam, which a radar with no limit would read.
pub data Gate {
  hidden: Percent,  // of the beam's power. It's rounded up, so 0 means that none is.
  echo: Stages<Tenths>,
  speed: Stages<Tenths>,
  echo_without_hills: Tenths,  // what would be received if none of the beam were hidden
}

// Where each of a row of lines is, in beam widths from the middle, and its share of the power. The
// shares follow a Gaussian beam's two-way pattern, out to its half-power edge.
fn row_of_lines(each_side: Size) -> List<(F64, Int)> {
  List.filled_by(2 * each_side + 1, at => {
    widths = F64(at - each_side) / F64(2 * each_side)
    share = 100.0 * F64.pow(0.5, 8.0 * widths * widths)
    (widths, share.round().to_int() else panic("it's 25 to 100"))
  })
}

const upward = row_of_lines(4)
const upward_share = upward.sum(line => line.1)

// These are never further apart than the rays are. Otherwise each would draw its own copy of a thin
// band, and its own shadow of a hill.
fn across(radar: Radar) -> List<(F64, Int)> {
  rays_each_side = radar.beam_width_deg / 2.0 * F64(ray_count) / 360.0
  row_of_lines(max(rays_each_side.ceil().to_int() else panic("it's at most 10"), 2))
}

pub data Site { radar: Radar, hills: List<Hill>, antenna: Antenna }

pub fn Site.new(radar: Radar, hills: [Hill]) -> Site {
  Site { radar, hills, antenna: Antenna.of(radar, hills) }
}

// The slope of the line that's this many beam widths above the middle.
fn Site.slope(self, widths: F64) -> F64 {
  (@radar.elevation_deg + widths * @radar.beam_width_deg).to_radians().tan()
}

// The height of the beam's middle above the sea, in km.
pub fn Site.middle_height(self, distance: F64) -> F64 {
  @antenna.line_height(@slope(0.0), distance)
}

// One full turn, clockwise from north.
pub fn Site.sweep(self, weather: Weather) -> List<List<Gate>> {
  parallel.filled_by(ray_count, ray => @ray(weather, (F64(ray) + 0.5) * tau / F64(ray_count)))
}

// The lines that share a heading, one above another. `lost_db` is what each has lost so far, out
// and back.
data Fan { toward: Vector, share: Int, skyline: List<F64>, lost_db: List<F64> }

pub fn Site.ray(self, weather: Weather, bearing: F64) -> List<Gate> {
  gate_km = @radar.range_km / F64(gate_count)
  level_part = @radar.elevation_deg.to_radians().cos()
  slopes = upward.map(((widths, share)) => (@slope(widths), share))
  var fans = across(@radar).map(((widths, share)) => {
    toward = heading(bearing + (widths * @radar.beam_width_deg).to_radians())

    // A line is hidden if it would be for any of the bearings that this ray is drawn at.
    skyline = @antenna.skyline(@hills, toward, gate_km, gate_count, swing: half_ray)
    Fan { toward, share, skyline, lost_db: List.filled(slopes.size, 0.0) }
  })

  var gates = List<Gate>()
  for gate in 0..gate_count {
    distance = (F64(gate) + 0.5) * gate_km
    var blend = Blend {}
    for edit fan in fans {
      column = weather.column(@antenna.position + fan.toward * distance)
      blend.add_ground(column, fan)

      // The rain is the same at every height up to the melting level.
      rain_db = rain_loss(@radar.wavelength, column.ground_dbz) * gate_km / level_part
      for at, (slope, share) in slopes {
        height_km = @antenna.line_height(slope, distance)

        // Ice hardly weakens a beam.
        crossing_db = if height_km < melting_km { rain_db } else { 0.0 }
        blend.add_line(column, Line {
          toward: fan.toward * level_part,
          height_km,
          share: fan.share * share,
          is_hidden: slope <= fan.skyline[gate],

          // The echo from the gate's middle has crossed half of the gate, twice.
          loss_db: fan.lost_db[at] + crossing_db,
        })

        fan.lost_db[at] += 2.0 * crossing_db
      }
    }

    gates.push(blend.gate())
  }

  gates
}

data Line { toward: Vector, height_km: F64, share: Int, is_hidden: Bool, loss_db: F64 }

// A sum over some lines. A speed counts by the power of its echo, as it does in a real radar.
data Sum { power: F64 = 0.0, weighted_speed: F64 = 0.0 }

fn Sum.add(edit self, power: F64, speed: F64) {
  @power += power
  @weighted_speed += power * speed
}

// A gate that's wholly hidden or worn out has no speed, and none is ever shown for it.
fn Sum.mean_speed(self) -> Tenths {
  if @power == 0.0 { 0 } else { tenths(@weighted_speed / @power) }
}

// What one gate's lines add up to.
data Blend {
  total_share: Int = 0,
  hidden_share: Int = 0,
  sums: Stages<Sum> = Stages {
    widened: Sum {},
    risen: Sum {},
    past_hills: Sum {},
    received: Sum {},
  },
  power_without_hills: F64 = 0.0,
}

fn Blend.add_ground(edit self, column: Column, fan: Fan) {
  power = to_power(column.ground_dbz) * F64(fan.share * upward_share)
  @sums.widened.add(power, column.wind(0.0).dot(fan.toward))
}

fn Blend.add_line(edit self, column: Column, line: Line) {
  power = to_power(column.dbz(line.height_km)) * F64(line.share)
  returned = power * to_power(-line.loss_db)
  speed = column.wind(line.height_km).dot(line.toward)
  @total_share += line.share
  @sums.risen.add(power, speed)
  @power_without_hills += returned
  if line.is_hidden {
    @hidden_share += line.share
  } else {
    @sums.past_hills.add(power, speed)
    @sums.received.add(returned, speed)
  }
}

fn Blend.gate(self) -> Gate {
  require 0 <= @hidden_share <= @total_share and @total_share > 0

  // Rounding never passes a hidden line off as clear, or moves the halfway point.
  claim (result.hidden == 0) == (@hidden_share == 0)
  claim (result.hidden > 50) == (2 * @hidden_share > @total_share)

  Gate {
    hidden: (100 * @hidden_share).ceil_div(@total_share),
    echo: @sums.map(sum => @echo_of(sum.power)),
    speed: @sums.map(sum => sum.mean_speed()),
    echo_without_hills: @echo_of(@power_without_hills),
  }
}

fn Blend.echo_of(self, summed_power: F64) -> Tenths {
  tenths(max(10.0 * (summed_power / F64(@total_share)).log10(), dry_dbz))
}

const nepers_per_db = F64.ln(10.0) / 10.0

fn to_power(dbz: F64) -> F64 { (dbz * nepers_per_db).exp() }

// The one-way loss in dB per km, as a power of the rain rate (Doviak and Zrnic, section 3.3). The
// rate in mm an hour comes from the tropical rule, Z = 250 R^1.2.
fn rain_loss(wavelength: Wavelength, dbz: F64) -> F64 {
  (factor, exponent) = match wavelength {
    :s => (0.000343, 0.97)
    :c => (0.0018, 1.05)
    :x => (0.01, 1.21)
  }

  factor * to_power((dbz - 10.0 * F64.log10(250.0)) * exponent / 1.2)
}
