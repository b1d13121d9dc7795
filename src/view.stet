// The maps that can be drawn of a scan: each one's legend, and the swatch that it gives a spot.
import ./palette { RainLevel, Swatch, WindLevel }
import ./reading { is_blocked, read_gate }
import ./scales { WindScale, rain_label, rain_swatch }
import ./scan { Spot }

pub table View | title: Str {
  rain         | "Rain display, in dBZ"
  wind         | "Wind display, in m/s along the beam"
}

fn rain_levels() -> List<Swatch> {
  claim every level: RainLevel { result.has(:rain(level)) }

  levels = List<Swatch>.filled_by(12, at => :rain(11 - at))
  prove every level: RainLevel { levels[11 - level] == :rain(level) }
  levels
}

fn wind_levels() -> List<Swatch> {
  claim result.has(:calm)
  claim every level: WindLevel { result.has(:away(level)) and result.has(:toward(level)) }

  away = List<Swatch>.filled_by(6, at => :away(5 - at))
  toward = List<Swatch>.filled_by(6, at => :toward(at))
  prove every level: WindLevel {
    away[5 - level] == :away(level) and toward[level] == :toward(level)
  }

  away + [:calm] + toward
}

// From top to bottom.
pub fn View.legend(self) -> List<Swatch> {
  claim result.has(:guide) and result.has(:ink) and result.has(:paper)

  own = match self {
    :rain => rain_levels()
    :wind => wind_levels()
  }

  own + [:no_echo, :missing, :guide, :ink, :paper]
}

pub fn View.swatch(self, spot: Spot, scale: WindScale) -> Swatch {
  claim @legend().has(result)
  claim (result == :missing) == (spot.gate is not some(gate) or is_blocked(gate))

  match read_gate(spot.gate, scale.limit) {
    :missing => :missing
    :no_echo => :no_echo
    :echo(dbz, speed) => match self {
      :rain => rain_swatch(dbz)
      :wind => scale.swatch(speed)
    }
  }
}

pub fn label(swatch: Swatch, scale: WindScale) -> Text {
  match swatch {
    :paper => "page"
    :ink => "lettering"
    :guide => "radar and rings"
    :missing => "missing data"
    :no_echo => "no echo"
    :rain(level) => rain_label(level)
    :calm => "0-2 either way"
    :toward(level) => "{scale.label(level)} toward"
    :away(level) => "{scale.label(level)} away"
  }
}
