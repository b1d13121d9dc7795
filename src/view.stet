// The maps that can be drawn of a scan: each one's legend, and the swatch that it gives a spot.
import ./answer { rain_mark, wind_mark }
import ./beam { Tenths }
import ./palette { Mark, RainLevel, Swatch, WindLevel }
import ./reading { read_gate }
import ./scales { WindScale, rain_label, rain_swatch }
import ./scan { Spot }

pub table View | title: Str {
  rain         | "Rain display, in dBZ"
  wind         | "Wind display, in m/s along the beam"
  rain_marks   | "Where the rain display misleads"
  wind_marks   | "Where the wind display misleads"
}

fn rain_levels() -> List<Swatch> {
  claim every level: RainLevel { result.has(:rain(level)) }

  levels = List<Swatch>.filled_by(12, at => :rain(11 - at))
  prove every level: RainLevel { levels[11 - level] == :rain(level) }
  levels
}

fn wind_levels() -> List<Swatch> {
  claim result.has(:calm)
  claim every level: WindLevel { result.has(:away(level)) and result.has(:toward(level)) }

  away = List<Swatch>.filled_by(6, at => :away(5 - at))
  toward = List<Swatch>.filled_by(6, at => :toward(at))
  prove every level: WindLevel {
    away[5 - level] == :away(level) and toward[level] == :toward(level)
  }

  away + [:calm] + toward
}

const rain_marks: List<Mark> = [:weakened, :too_high, :too_wide, :partly_blocked]
const wind_marks: List<Mark> = [:wrapped, :too_high, :too_wide, :crosswind, :unseen]

fn marks(own: [Mark]) -> List<Swatch> {
  own.map(mark => Swatch.mark(mark)) + [:mark(:blocked), :mark(:out_of_range), :mark(:trustworthy)]
}

// From top to bottom.
pub fn View.legend(self) -> List<Swatch> {
  claim result.has(:guide) and result.has(:ink) and result.has(:paper)

  own = match self {
    :rain => rain_levels() + [:no_echo, :missing]
    :wind => wind_levels() + [:no_echo, :missing]
    :rain_marks => marks(rain_marks)
    :wind_marks => marks(wind_marks)
  }

  own + [:guide, :ink, :paper]
}

pub fn View.swatch(self, spot: Spot, scale: WindScale) -> Swatch {
  claim @legend().has(result)

  match self {
    :rain => displayed(spot, scale, (dbz, _) => rain_swatch(dbz))
    :wind => displayed(spot, scale, (_, speed) => scale.swatch(speed))
    :rain_marks => :mark(rain_mark(spot))
    :wind_marks => :mark(wind_mark(spot, scale.limit))
  }
}

fn displayed(spot: Spot, scale: WindScale, echo_swatch: fn(Tenths, Tenths) -> Swatch) -> Swatch {
  match read_gate(spot.gate, scale.limit) {
    :missing => :missing
    :no_echo => :no_echo
    :echo(dbz, speed) => echo_swatch(dbz, speed)
  }
}

pub fn label(swatch: Swatch, scale: WindScale) -> Text {
  match swatch {
    :paper => "page"
    :ink => "lettering"
    :guide => "radar and rings"
    :missing => "missing data"
    :no_echo => "no echo"
    :rain(level) => rain_label(level)
    :calm => "0-2 either way"
    :toward(level) => "{scale.label(level)} toward"
    :away(level) => "{scale.label(level)} away"
    :mark(mark) => mark.label
  }
}
