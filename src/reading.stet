// What the instrument reports for a gate: missing data, no echo, or rain with a wrapped wind speed.
import ./beam { Gate, Tenths, tenths }
import ./scene { Radar }

// An echo under 10 dBZ isn't shown, and gives no wind.
pub const weakest_echo = 100

// The fastest wind that the radar can read, in tenths of a m/s.
pub type Limit = Int where 50 <= it <= 2500

pub fn limit_of(radar: Radar) -> Limit {
  claim (F64(result) - radar.wind_limit_mps * 10.0).abs() <= 0.501

  tenths(radar.wind_limit_mps)
}

pub type Reading = missing | no_echo | echo(dbz: Tenths, speed: Tenths)

// `gate` is none for a pixel that's out of range.
pub fn read_gate(gate: Gate?, limit: Limit) -> Reading {
  claim (result is :missing) == (gate is not some(seen) or is_blocked(seen))
  claim if gate is some(seen) and result is :echo(dbz, speed) {
    dbz == seen.echo.received and dbz >= 100 and speed == wrap(seen.speed.received, limit)
  }

  // The radar only reports dry weather where nothing came back, and no hill can be the reason.
  claim (result is :no_echo)
    == (gate is some(seen)
      and seen.echo.received < 100
      and (seen.hidden == 0 or (seen.hidden <= 50 and seen.echo_without_hills < 100)))

  reached = gate else return :missing
  if is_blocked(reached) { return :missing }
  if reached.echo.received < weakest_echo { return :no_echo }
  :echo(reached.echo.received, wrap(reached.speed.received, limit))
}

// A beam that's up to half hidden is only blocked if the hills are why it has no echo.
pub fn is_blocked(gate: Gate) -> Bool {
  claim if gate.hidden > 50 { result }
  claim if gate.hidden == 0 { not result }
  claim if 0 < gate.hidden <= 50 {
    result == (gate.echo.received < 100 and gate.echo_without_hills >= 100)
  }

  gate.hidden > 50
    or (gate.hidden > 0 and gate.echo.received < weakest_echo <= gate.echo_without_hills)
}

// A speed past one end of the radar's scale comes back in at the other.
pub fn wrap(speed: Tenths, limit: Limit) -> Tenths {
  claim -limit <= result <= limit
  claim (speed - result).floor_mod(2 * limit) == 0
  claim (result != speed) == (speed.abs() > limit)

  if speed.abs() <= limit { speed } else { (speed + limit).floor_mod(2 * limit) - limit }
}
