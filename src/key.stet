// The printed key: what the radar reads at each place, the truth there, and the answer's marks.
import ./answer { rain_mark, wind_mark }
import ./beam { Tenths }
import ./coast { Coast }
import ./frame { caption }
import ./palette { Mark }
import ./places { Places, Place, letter }
import ./reading { Reading, read_gate, weakest_echo }
import ./scales { is_rain_color, is_speed_color, is_wind_color }
import ./scan { Scan, Truth, offset_of }
import ./view { View }

pub fn text_of(scan: Scan, places: Places, coast: Coast?) -> Text {
  if places.is_empty() { return "" }

  var text = "{caption(scan.weather.hour, scan.site.radar)}\n"
  for at, place in places {
    entry = entry_at(scan, place)
    text.add("{letter(at)}: {position(scan, place)}{from_coast(scan, place, coast)}\n")
    text.add("  {entry.rain_line()}\n  {entry.wind_line()}\n")
  }

  text
}

fn position(scan: Scan, place: Place) -> Text {
  offset = offset_of(scan.site, place.x, place.y)
  across = if offset.x > 0.0 { "east" } else { "west" }
  along = if offset.y > 0.0 { "north" } else { "south" }
  text = "{offset.x.abs().to_fixed(2)} km {across}, {offset.y.abs().to_fixed(2)} km {along}"
  if scan.spot(place.x, place.y).gate is none { return text }
  "{text}, beam {scan.site.middle_height(offset.length()).to_fixed(1)} km up"
}

fn from_coast(scan: Scan, place: Place, coast: Coast?) -> Text {
  shore = coast else return ""
  ", {shore.km_from(offset_of(scan.site, place.x, place.y)).to_fixed(1)} km from the coast"
}

// What the key says of one place's weather, before it's put into words.
data Entry { shown: Reading, unwrapped: Tenths?, truth: Truth, rain: Mark, wind: Mark }

fn entry_at(scan: Scan, place: Place) -> Entry {
  spec rain = View.rain.swatch(scan, place.x, place.y)
  spec wind = View.wind.swatch(scan, place.x, place.y)

  // Each reading and truth fits its pixel's color, and each mark is the answer's.
  claim match result.shown {
    :missing => rain == :missing and wind == :missing
    :no_echo => rain == :no_echo and wind == :no_echo
    :echo(dbz, speed) =>
      rain is :rain(_) and is_rain_color(rain, dbz) and is_wind_color(wind, speed, scan.limit)
  }

  claim is_rain_color(View.true_rain.swatch(scan, place.x, place.y), result.truth.dbz)
  claim is_speed_color(View.ground_wind.swatch(scan, place.x, place.y), result.truth.speed)
  claim View.rain_marks.swatch(scan, place.x, place.y) == :mark(result.rain)
  claim View.wind_marks.swatch(scan, place.x, place.y) == :mark(result.wind)
  claim (result.unwrapped is not none) == (result.wind == :wrapped)
  claim if result.unwrapped is some(speed) {
    speed.abs() > scan.limit
      and is_wind_color(View.unwrapped.swatch(scan, place.x, place.y), speed, scan.limit)
  }

  // A student is never given a reading, or told of dry weather, where the radar can't see.
  claim (result.shown == :missing)
    == (scan.spot(place.x, place.y).gate is not some(gate) or reading.is_blocked(gate))

  spot = scan.spot(place.x, place.y)
  mark = wind_mark(spot, scan.limit)
  Entry {
    shown: read_gate(spot.gate, scan.limit),
    unwrapped: if mark == :wrapped { spot.gate?.speed.received } else { none },
    truth: spot.truth,
    rain: rain_mark(spot),
    wind: mark,
  }
}

fn Entry.rain_line(self) -> Text {
  shown = in_words(@shown, (dbz, _) => decimal(dbz))
  ground = if @truth.dbz < weakest_echo { "under 10" } else { decimal(@truth.dbz) }
  "rain {shown}, ground {ground}: {@rain.label}"
}

fn Entry.wind_line(self) -> Text {
  shown = in_words(@shown, (_, speed) => directed(speed))
  unwrapped = if @unwrapped is some(speed) { ", unwrapped {directed(speed)}" } else { "" }
  ground = "{directed(@truth.along)} of {decimal(@truth.speed)}"
  "wind {shown}{unwrapped}, ground {ground}: {@wind.label}"
}

fn in_words(shown: Reading, describe_echo: fn(Tenths, Tenths) -> Text) -> Text {
  match shown {
    :missing => "missing data"
    :no_echo => "no echo"
    :echo(dbz, speed) => describe_echo(dbz, speed)
  }
}

fn directed(speed: Tenths) -> Text {
  size = decimal(speed.abs())
  if speed > 0 { "{size} away" } else if speed < 0 { "{size} toward" } else { size }
}

fn decimal(tenths: Size) -> Text { "{tenths / 10}.{tenths % 10}" }
