// The maps that can be drawn of a scan: each one's legend, and the swatch that it gives a spot.
import ./answer { rain_mark, wind_mark }
import ./beam { Tenths }
import ./palette { Mark, RainLevel, Swatch }
import ./reading { read_gate }
import ./scales { WindScale, rain_label, rain_swatch }
import ./scan { Spot }

pub table View | title: Str {
  rain         | "Rain display, in dBZ"
  wind         | "Wind display, in m/s along the beam"
  rain_marks   | "Where the rain display misleads"
  wind_marks   | "Where the wind display misleads"
  true_rain    | "True rain at the ground, in dBZ"
  unwrapped    | "True speed along the beam, in m/s"
}

fn rain_levels() -> List<Swatch> {
  claim every level: RainLevel { result.has(:rain(level)) }

  levels = List<Swatch>.filled_by(12, at => :rain(11 - at))
  prove every level: RainLevel { levels[11 - level] == :rain(level) }
  levels
}

fn wind_levels(count: Int) -> List<Swatch> {
  require 0 <= count <= 10

  claim result.has(:calm)
  claim every level in 0..count { result.has(:away(level)) and result.has(:toward(level)) }

  away = List<Swatch>.filled_by(count, at => :away(count - 1 - at))
  toward = List<Swatch>.filled_by(count, at => :toward(at))
  prove every level in 0..count {
    away[count - 1 - level] == :away(level) and toward[level] == :toward(level)
  }

  away + [:calm] + toward
}

const rain_marks: List<Mark> = [:weakened, :too_high, :too_wide, :partly_blocked]
const wind_marks: List<Mark> = [:wrapped, :too_high, :too_wide, :crosswind, :unseen]

fn marks(own: [Mark]) -> List<Swatch> {
  own.map(mark => Swatch.mark(mark)) + [:mark(:blocked), :mark(:out_of_range), :mark(:trustworthy)]
}

// From top to bottom.
pub fn View.legend(self) -> List<Swatch> {
  claim result.has(:guide) and result.has(:ink) and result.has(:paper)

  own = match self {
    :rain => rain_levels() + [:no_echo, :missing]
    :wind => wind_levels(6) + [:no_echo, :missing]
    :rain_marks => marks(rain_marks)
    :wind_marks => marks(wind_marks)
    :true_rain => rain_levels() + [:no_echo]
    :unwrapped => wind_levels(10) + [:no_echo, :missing]
  }

  own + [:guide, :ink, :paper]
}

pub fn View.swatch(self, spot: Spot, scale: WindScale) -> Swatch {
  claim @legend().has(result)

  match self {
    :rain => displayed(spot, scale, (dbz, _) => rain_swatch(dbz))
    :wind => displayed(spot, scale, (_, speed) => scale.swatch(speed))
    :rain_marks => :mark(rain_mark(spot))
    :wind_marks => :mark(wind_mark(spot, scale.limit))
    :true_rain => rain_swatch(spot.truth.dbz)
    :unwrapped => {
      gate = spot.gate else return :missing
      displayed(spot, scale, (_, _) => scale.swatch(gate.true_speed))
    }
  }
}

fn displayed(spot: Spot, scale: WindScale, echo_swatch: fn(Tenths, Tenths) -> Swatch) -> Swatch {
  match read_gate(spot.gate, scale.limit) {
    :missing => :missing
    :no_echo => :no_echo
    :echo(dbz, speed) => echo_swatch(dbz, speed)
  }
}

pub fn View.label(self, swatch: Swatch, scale: WindScale) -> Text {
  match swatch {
    :paper => "page"
    :ink => "lettering"
    :guide => "radar and rings"
    :missing => "missing data"
    :no_echo => if self == :true_rain { "under 10" } else { "no echo" }
    :rain(level) => rain_label(level)
    :calm => "0-2 either way"
    :toward(level) => "{scale.label(level)} toward"
    :away(level) => "{scale.label(level)} away"
    :mark(mark) => mark.label
  }
}
