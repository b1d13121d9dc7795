// Judges each spot of a display against the truth at the ground, and names what misleads there.
import ./beam { Gate, Stages, Tenths }
import ./palette { Mark }
import ./reading { Limit, is_blocked, read_gate, weakest_echo }
import ./scan { Spot, Truth }

// A display misleads once it's off by 5 dB, which is one color, or by 5 m/s.
const rain_tolerance = 50
const wind_tolerance = 50

pub fn rain_mark(spot: Spot) -> Mark {
  // An unmarked display is less than a color from the truth, and a marked one isn't.
  claim every limit: Limit {
    match read_gate(spot.gate, limit) {
      :missing => result != :trustworthy
      :no_echo => if result == :trustworthy { spot.truth.dbz < 150 } else { spot.truth.dbz >= 100 }
      :echo(dbz, _) => (result == :trustworthy) == ((dbz - spot.truth.dbz).abs() < 50)
    }
  }

  claim (result == :out_of_range) == (spot.gate is none)
  claim (result == :blocked) == (spot.gate is some(gate) and is_blocked(gate))

  claim if spot.gate is some(gate) and result is not :trustworthy | :blocked {
    is_main_cause(result, spot.truth.dbz, gate.echo)
  }

  reached = spot.gate else return :out_of_range
  if is_blocked(reached) { return :blocked }

  echo = reached.echo
  error = echo.received - spot.truth.dbz
  is_dry = max(echo.received, spot.truth.dbz) < weakest_echo
  if is_dry or error.abs() < rain_tolerance { return :trustworthy }

  main_cause(spot.truth.dbz, echo)
}

// The cause pushes the way that the display is wrong, no other does more, and no earlier one does
// as much.
spec fn is_main_cause(cause: Mark, truth: Int, stages: Stages<Tenths>) -> Bool {
  Stages { widened, risen, past_hills, received } = stages
  (width, height, hills, rain) = if received > truth {
    (widened - truth, risen - widened, past_hills - risen, received - past_hills)
  } else {
    (truth - widened, widened - risen, risen - past_hills, past_hills - received)
  }

  match cause {
    :too_wide => width > 0 and width >= max(height, max(hills, rain))
    :too_high => height > max(0, width) and height >= max(hills, rain)
    :partly_blocked => hills > max(0, max(width, height)) and hills >= rain
    :weakened => rain > max(max(0, width), max(height, hills))
    else => false
  }
}

pub fn wind_mark(spot: Spot, limit: Limit) -> Mark {
  // A reading is marked as wrapped just when its true speed along the beam exceeds the limit.
  claim (result == :wrapped)
    == (read_gate(spot.gate, limit) is :echo(_, _)
      and spot.gate is some(gate)
      and gate.speed.received.abs() > limit)

  // An unmarked reading is within 5 m/s of the truth.
  claim if result == :trustworthy {
    read_gate(spot.gate, limit) is :echo(_, shown) and (shown - spot.truth.along).abs() < 50
  }

  // The wind at the ground is at most twice an unmarked reading, or less than 5 m/s above it.
  claim if result == :trustworthy and read_gate(spot.gate, limit) is :echo(_, shown) {
    spot.truth.speed <= 2 * shown.abs() or spot.truth.speed < shown.abs() + 50
  }

  // A good reading is never marked, and a crosswind never takes the place of another fault.
  claim if read_gate(spot.gate, limit) is :echo(_, shown) {
    match result {
      :too_wide | :too_high | :partly_blocked | :weakened => (shown - spot.truth.along).abs() >= 50
      :crosswind => (shown - spot.truth.along).abs() < 50
        and spot.truth.speed > 2 * shown.abs()
        and spot.truth.speed >= shown.abs() + 50
      else => result is :trustworthy | :wrapped
    }
  }

  // A reading that's off and isn't wrapped is traced to its cause, just as rain is.
  claim if spot.gate is some(gate)
      and read_gate(gate, limit) is :echo(_, shown)
      and result != :wrapped
      and (shown - spot.truth.along).abs() >= 50 {
    shown == gate.speed.received and is_main_cause(result, spot.truth.along, gate.speed)
  }

  claim (result == :unseen) == (read_gate(spot.gate, limit) is :no_echo)
  claim (result == :out_of_range) == (spot.gate is none)
  claim (result == :blocked) == (spot.gate is some(gate) and is_blocked(gate))

  reached = spot.gate else return :out_of_range
  match read_gate(reached, limit) {
    :missing => :blocked
    :no_echo => :unseen
    :echo(_, shown) => if shown != reached.speed.received {
      :wrapped
    } else {
      unwrapped_mark(reached, spot.truth)
    }
  }
}

fn unwrapped_mark(gate: Gate, truth: Truth) -> Mark {
  if (gate.speed.received - truth.along).abs() >= wind_tolerance {
    return main_cause(truth.along, gate.speed)
  }

  // The reading is right along the beam, but most of the wind may blow across it.
  shown = gate.speed.received.abs()
  if 2 * shown < truth.speed and truth.speed - shown >= wind_tolerance {
    :crosswind
  } else {
    :trustworthy
  }
}

// Each step from the truth to the reading adds one cause. This picks the step that goes furthest in
// the error's direction, and the first of equals.
fn main_cause(truth: Tenths, stages: Stages<Tenths>) -> Mark {
  steps: [(Mark, Int); 4] = [
    (:too_wide, stages.widened - truth),
    (:too_high, stages.risen - stages.widened),
    (:partly_blocked, stages.past_hills - stages.risen),
    (:weakened, stages.received - stages.past_hills),
  ]

  direction = (stages.received - truth).sign()
  (cause, _) = steps.max_by(((_, step)) => step * direction) else panic("there are causes")
  cause
}
