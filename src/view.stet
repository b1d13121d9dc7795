// The maps that can be drawn of a scan: each one's legend, and the swatch that it gives a spot.
import ./palette { RainLevel, Swatch, WindLevel }
import ./reading { is_blocked, read_gate }
import ./scales { WindScale, rain_swatch }
import ./scan { Spot }

pub type View = rain | wind

fn rain_levels() -> List<Swatch> {
  claim every level: RainLevel { result.has(:rain(level)) }

  levels = List<Swatch>.filled_by(12, at => :rain(11 - at))
  prove every level: RainLevel { levels[11 - level] == :rain(level) }
  levels
}

fn wind_levels() -> List<Swatch> {
  claim result.has(:calm)
  claim every level: WindLevel { result.has(:away(level)) and result.has(:toward(level)) }

  away = List<Swatch>.filled_by(6, at => :away(5 - at))
  toward = List<Swatch>.filled_by(6, at => :toward(at))
  prove every level: WindLevel {
    away[5 - level] == :away(level) and toward[level] == :toward(level)
  }

  away + [:calm] + toward
}

// From top to bottom.
pub fn View.legend(self) -> List<Swatch> {
  own = match self {
    :rain => rain_levels()
    :wind => wind_levels()
  }

  own + [:no_echo, :missing, :guide]
}

pub fn View.swatch(self, spot: Spot, scale: WindScale) -> Swatch {
  claim @legend().has(result)
  claim (result == :missing) == (spot.gate is not some(gate) or is_blocked(gate))

  match read_gate(spot.gate, scale.limit) {
    :missing => :missing
    :no_echo => :no_echo
    :echo(dbz, speed) => match self {
      :rain => rain_swatch(dbz)
      :wind => scale.swatch(speed)
    }
  }
}
