// Which swatch stands for which amount of rain or wind.
import ./beam { Tenths }
import ./palette { RainLevel, Shade, Swatch, WindLevel }
import ./reading { Limit, weakest_echo }

// Each rain color covers 5 dBZ, and the last has no top.
const rain_step = 50

// What the legend says that a rain color means.
pub spec fn is_rain_color(swatch: Swatch, dbz: Int) -> Bool {
  match swatch {
    :no_echo => dbz < 100
    :rain(level) => 100 + 50 * level <= dbz and (level == 11 or dbz < 150 + 50 * level)
    else => false
  }
}

pub fn rain_swatch(dbz: Tenths) -> Swatch {
  claim is_rain_color(result, dbz)

  if dbz < weakest_echo { :no_echo } else { :rain(min((dbz - weakest_echo) / rain_step, 11)) }
}

pub fn rain_label(level: RainLevel) -> Text {
  low = weakest_echo + level * rain_step
  if level == 11 { "{shown(low)} and up" } else { "{shown(low)}-{shown(low + rain_step)}" }
}

fn shown(tenths: Int) -> Text {
  if tenths % 10 == 0 { "{tenths / 10}" } else { "{tenths / 10}.{tenths % 10}" }
}

// Up to 2 m/s either way is shown as calm.
const calm_speed = 20

pub data WindScale { limit: Limit }

const half_mps = 5

// The speed above which a level begins. The first six levels share the speeds from calm to the
// limit evenly, to the nearest half m/s. Beyond the limit, each covers 10 m/s.
fn WindScale.edge(self, level: Int) -> Int {
  if level >= 6 { return @limit + 100 * (level - 6) }

  halves_above_calm = divide_to_nearest((@limit - calm_speed) * level, 6 * half_mps)
  calm_speed + halves_above_calm * half_mps
}

fn divide_to_nearest(amount: Int, divisor: Int) -> Int { (amount + divisor / 2) / divisor }

// What the legend says that a wind color means. Its labels are written from the same edges.
pub spec fn is_wind_color(swatch: Swatch, speed: Int, limit: Limit) -> Bool {
  match swatch {
    :calm => speed.abs() <= 20
    :toward(level) => is_within(level, -speed, limit)
    :away(level) => is_within(level, speed, limit)
    else => false
  }
}

spec fn is_within(level: WindLevel, speed: Int, limit: Limit) -> Bool {
  scale = WindScale { limit }
  scale.edge(level) < speed and (level == 9 or speed <= scale.edge(level + 1))
}

pub fn WindScale.swatch(self, speed: Tenths) -> Swatch {
  claim is_wind_color(result, speed, @limit)

  // The colors past the first six are for speeds past the limit, and no others.
  claim match result {
    :calm => speed.abs() <= 20
    :toward(level) => speed < -20 and (level >= 6) == (-speed > @limit)
    :away(level) => speed > 20 and (level >= 6) == (speed > @limit)
    else => false
  }

  if speed.abs() <= calm_speed { return :calm }

  var level: WindLevel = 0
  while level < 9 and speed.abs() > @edge(level + 1) { level += 1 }

  if speed < 0 { :toward(level) } else { :away(level) }
}

pub fn WindScale.label(self, level: WindLevel) -> Text {
  low = shown(@edge(level))
  if level == 9 { "over {low}" } else { "{low}-{shown(@edge(level + 1))}" }
}

// What the legend says that a color of the ground wind means.
pub spec fn is_speed_color(swatch: Swatch, speed: Int) -> Bool {
  swatch is :speed(shade)
    and 100 * shade <= speed.abs()
    and (shade == 9 or speed.abs() < 100 * shade + 100)
}

// The whole wind at the ground, in steps of 10 m/s.
pub fn speed_swatch(speed: Tenths) -> Swatch {
  claim is_speed_color(result, speed)

  :speed(min(speed.abs() / 100, 9))
}

pub fn speed_label(shade: Shade) -> Text { shade_label(shade, 10) }

// In steps of 1 km. The last has no top.
pub fn height_swatch(height_km: F64) -> Swatch { :height(height_km.to_int_clamped(0, 9)) }

pub fn height_label(shade: Shade) -> Text { shade_label(shade, 1) }

fn shade_label(shade: Shade, step: Int) -> Text {
  if shade == 9 { "{shade * step} and up" } else { "{shade * step}-{(shade + 1) * step}" }
}
