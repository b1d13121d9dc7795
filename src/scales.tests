test "a rain color covers 5 dBZ from its lower edge" {
  amounts: List<Tenths> = [-300, 99, 100, 149, 150, 650, 900]
  expect amounts.map(dbz => rain_swatch(dbz))
    == [:no_echo, :no_echo, :rain(0), :rain(0), :rain(1), :rain(11), :rain(11)]
}

test "a wind color includes its faster edge" {
  speeds: List<Tenths> = [0, -20, 21, 60, 61, -61, 220, 260]
  expect speeds.map(speed => WindScale { limit: 260 }.swatch(speed))
    == [:calm, :calm, :away(0), :away(0), :away(1), :toward(1), :away(4), :away(5)]
}

test "no wind color is empty, whatever the limit" (scale: WindScale) {
  for level in 0..9 { expect scale.edge(level) < scale.edge(level + 1) }
}

// The two numbers of a label such as "6-10.5", in tenths.
fn span_of(label: Str) -> (Int, Int) {
  ends = label.split('-').map(end => Int(beam.tenths(end.to_float() else panic("a number"))))
  (ends[0], ends[1])
}

test "rain is within what its color's label says" {
  for dbz in 100..650 {
    :rain(level) = rain_swatch(dbz) else panic("it's rain")
    (low, high) = span_of(rain_label(level))
    expect low <= dbz < high
  }

  expect rain_label(11) == "65 and up"
}

test "a wind is within what its color's label says" (scale: WindScale) {
  for speed in 21..=scale.limit + 300 {
    :away(level) = scale.swatch(speed) else panic("it's away")
    (low, high) = span_of(scale.label(level))
    expect low < speed <= high and scale.swatch(-speed) == :toward(level)
  }

  expect scale.swatch(scale.limit + 301) == :away(9)
}

test "ground winds and beam heights go in even steps" {
  expect speed_swatch(399) == :speed(3) and speed_label(3) == "30-40"
  expect speed_swatch(2000) == :speed(9) and speed_label(9) == "90 and up"
  expect height_swatch(2.0) == :height(2) and height_label(2) == "2-3"
}
