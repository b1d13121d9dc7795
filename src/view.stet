// The maps that can be drawn of a scan: each one's legend, and the swatch that it gives a spot.
import ./answer { rain_mark, wind_mark }
import ./beam { Tenths }
import ./layout
import ./palette { Mark, RainLevel, Shade, Swatch }
import ./reading { Limit, is_blocked, read_gate, wrap }
import ./scales {
  WindScale, height_label, is_rain_color, is_speed_color, is_wind_color, rain_label, rain_swatch,
  speed_label, speed_swatch,
}
import ./scan { Pixel, Scan, Spot }

pub table View | title: Str {
  rain         | "Rain display, in dBZ"
  wind         | "Wind display, in m/s along the beam"
  rain_marks   | "Where the rain display misleads"
  wind_marks   | "Where the wind display misleads"
  true_rain    | "True rain at the ground, in dBZ"
  unwrapped    | "True speed along the beam, in m/s"
  layout       | "Track, hills and beam height, in km"
  ground_wind  | "True wind at the ground, in m/s"
}

fn rain_levels() -> List<Swatch> {
  claim every level: RainLevel { result.has(:rain(level)) }

  List<Swatch>.filled_by(12, at => :rain(11 - at))
}

fn wind_levels(count: Int) -> List<Swatch> {
  require 0 <= count <= 10

  claim result.has(:calm)
  claim every level in 0..count { result.has(:away(level)) and result.has(:toward(level)) }

  away = List<Swatch>.filled_by(count, at => :away(count - 1 - at))
  toward = List<Swatch>.filled_by(count, at => :toward(at))
  prove every level in 0..count {
    away[count - 1 - level] == :away(level) and toward[level] == :toward(level)
  }

  away + [:calm] + toward
}

fn height_shades() -> List<Swatch> {
  claim every shade: Shade { result.has(:height(shade)) }

  List<Swatch>.filled_by(10, at => :height(9 - at))
}

fn speed_shades() -> List<Swatch> {
  claim every shade: Shade { result.has(:speed(shade)) }

  List<Swatch>.filled_by(10, at => :speed(9 - at))
}

const rain_marks: List<Mark> = [:weakened, :too_high, :too_wide, :partly_blocked]

const wind_marks: List<Mark> = [
  :wrapped,
  :too_high,
  :too_wide,
  :partly_blocked,
  :weakened,
  :crosswind,
  :unseen,
]

fn marks(own: [Mark]) -> List<Swatch> {
  own.map(mark => Swatch.mark(mark)) + [:mark(:blocked), :mark(:out_of_range), :mark(:trustworthy)]
}

// The swatches that this view can give a spot, from the top of its legend down.
pub fn View.map_legend(self) -> List<Swatch> {
  claim not result.has(:coast) and not result.has(:missing_coast)

  match self {
    :rain => rain_levels() + [:no_echo, :missing]
    :wind => wind_levels(6) + [:no_echo, :missing]
    :rain_marks => marks(rain_marks)
    :wind_marks => marks(wind_marks)
    :true_rain => rain_levels() + [:no_echo]
    :unwrapped => wind_levels(10) + [:no_echo, :missing]
    :layout => height_shades() + [:hill, :track, :missing]
    :ground_wind => speed_shades()
  }
}

// The whole legend, from top to bottom.
pub fn View.page_legend(self, has_pins: Bool, has_coast: Bool) -> List<Swatch> {
  claim if not has_pins and not has_coast { result == @map_legend() + [:guide, :ink, :paper] }
  claim result.has(:guide) and result.has(:ink) and result.has(:paper)
  claim every swatch in @map_legend() { result.has(swatch) }
  claim if has_pins and @map_legend().has(:missing) {
    result.has(:missing_stroke) and result.has(:missing_halo)
  }

  claim result.has(:coast) == has_coast
  claim result.has(:missing_coast) == (has_coast and @map_legend().has(:missing))

  var entries = @map_legend()
  has_missing = entries.has(:missing)
  if has_pins and has_missing { entries += [:missing_stroke, :missing_halo] }
  if has_coast and has_missing { entries.push(:missing_coast) }
  if has_coast { entries.push(:coast) }
  entries + [:guide, :ink, :paper]
}

// Whether a swatch says what this view's title promises about a pixel's spot.
pub spec fn View.is_right(self, swatch: Swatch, scan: Scan, x: Pixel, y: Pixel) -> Bool {
  spot = scan.spot(x, y)
  limit = scan.limit
  match self {
    :rain_marks => swatch == :mark(rain_mark(spot))
    :wind_marks => swatch == :mark(wind_mark(spot, limit))
    :true_rain => is_rain_color(swatch, spot.truth.dbz)
    :ground_wind => is_speed_color(swatch, spot.truth.speed)
    :layout => swatch is :track | :hill | :missing | :height(_)
    :rain | :wind | :unwrapped => match spot.gate {
      none => swatch == :missing
      some(gate) if is_blocked(gate) => swatch == :missing
      some(gate) if gate.echo.received < 100 => swatch == :no_echo
      some(gate) if self == :rain => is_rain_color(swatch, gate.echo.received)
      some(gate) if self == :wind => is_wind_color(swatch, wrap(gate.speed.received, limit), limit)
      some(gate) => is_wind_color(swatch, gate.speed.received, limit)
    }
  }
}

pub fn View.swatch(self, scan: Scan, x: Pixel, y: Pixel) -> Swatch {
  claim @map_legend().has(result)
  claim @is_right(result, scan, x, y)

  spot = scan.spot(x, y)
  match self {
    :rain | :wind | :unwrapped => @reading_swatch(spot, scan.limit)
    :rain_marks => :mark(rain_mark(spot))
    :wind_marks => :mark(wind_mark(spot, scan.limit))
    :true_rain => rain_swatch(spot.truth.dbz)
    :layout => layout.swatch_at(scan, x, y)
    :ground_wind => speed_swatch(spot.truth.speed)
  }
}

// An instructor lays the rain display beside the true rain. Where the answer says to trust it,
// their colors are at most one apart, and where it names an illusion, the display really has one.
pub proof fn rain_marks_match_the_maps(scan: Scan, x: Pixel, y: Pixel) {
  spec shown = View.rain.swatch(scan, x, y)
  spec truth = View.true_rain.swatch(scan, x, y)
  spec marked = View.rain_marks.swatch(scan, x, y)

  claim (shown == :missing) == (marked is :mark(:blocked | :out_of_range))
  claim if marked == :mark(:trustworthy) { (rain_rank(shown) - rain_rank(truth)).abs() <= 1 }

  // The heaviest color has no top, so it can hide an error.
  claim if marked != :mark(:trustworthy) { shown != truth or truth == :rain(11) }
}

spec fn rain_rank(swatch: Swatch) -> Int {
  if swatch is :rain(level) { level } else { -1 }
}

// The wind display differs from the true speed along the beam just where the answer says "wrapped",
// which is just where that speed has a color from beyond the limit.
pub proof fn wind_marks_match_the_maps(scan: Scan, x: Pixel, y: Pixel) {
  spec shown = View.wind.swatch(scan, x, y)
  spec truth = View.unwrapped.swatch(scan, x, y)
  spec marked = View.wind_marks.swatch(scan, x, y)

  claim (shown == :missing) == (marked is :mark(:blocked | :out_of_range))
  claim (marked == :mark(:wrapped)) == (shown != truth)
  claim (marked == :mark(:wrapped)) == (truth is :toward(level) | :away(level) and level >= 6)

  // Nobody is told to trust a calm where the wind at the ground is 10 m/s or more.
  claim if shown == :calm and marked == :mark(:trustworthy) {
    View.ground_wind.swatch(scan, x, y) is :speed(0)
  }

  // Nor any color whose speeds are all under half of those of the ground wind's color.
  claim if marked == :mark(:trustworthy) and View.ground_wind.swatch(scan, x, y) is :speed(shade) {
    any speed: Tenths {
      is_wind_color(shown, speed, scan.limit) and 2 * speed.abs() >= 100 * shade
    }
  }
}

// The three maps of what the radar reads differ only in how they color an echo.
fn View.reading_swatch(self, spot: Spot, limit: Limit) -> Swatch {
  require self is :rain | :wind | :unwrapped

  claim @map_legend().has(result)

  gate = spot.gate else return :missing
  match read_gate(gate, limit) {
    :missing => :missing
    :no_echo => :no_echo
    :echo(dbz, _) if self == :rain => rain_swatch(dbz)
    :echo(_, shown) if self == :wind => WindScale { limit }.swatch(shown)
    :echo(_, _) => WindScale { limit }.swatch(gate.speed.received)
  }
}

pub fn View.label(self, swatch: Swatch, scale: WindScale) -> Text {
  match swatch {
    :paper => "page"
    :ink => "lettering"
    :guide => "radar and rings"
    :missing => "missing data"
    :missing_stroke => "missing data, pin"
    :missing_halo => "missing data, halo"
    :missing_coast => "missing data, coast"
    :no_echo => if self == :true_rain { "under 10" } else { "no echo" }
    :rain(level) => rain_label(level)
    :calm => "0-2 either way"
    :toward(level) => "{scale.label(level)} toward"
    :away(level) => "{scale.label(level)} away"
    :mark(mark) => mark.label
    :speed(shade) => speed_label(shade)
    :height(shade) => height_label(shade)
    :hill => "hill"
    :track => "track and eye"
    :coast => "coast"
  }
}
