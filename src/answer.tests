import ./beam { Echo, Tenths }
import ./samples { steady_gate }

// The true rain is `dbz`, and the echo has these four stages.
fn rain_case(
  dbz: Tenths,
  widened: Tenths,
  risen: Tenths,
  shaded: Tenths,
  received: Tenths,
) -> Mark {
  hidden: beam.Percent = if shaded < risen { 40 } else { 0 }
  gate = Gate { ..steady_gate(0, 0), hidden, echo: Echo { widened, risen, shaded, received } }
  rain_mark(Spot { gate, truth: Truth { dbz, along: 0, speed: 0 } })
}

// In steady rain, with a limit of 26 m/s.
fn wind_case(along: Tenths, speed: Tenths, widened_speed: Tenths, true_speed: Tenths) -> Mark {
  gate = Gate { ..steady_gate(300, true_speed), widened_speed }
  wind_mark(Spot { gate, truth: Truth { dbz: 300, along, speed } }, 260)
}

test "rain is marked from 5 dB off, by its main cause" {
  expect rain_case(400, 400, 400, 400, 351) == :trustworthy
  expect rain_case(400, 400, 400, 400, 350) == :weakened
  expect rain_case(400, 390, 300, 300, 280) == :too_high
  expect rain_case(400, 400, 390, 360, 345) == :partly_blocked
  expect rain_case(400, 340, 340, 340, 330) == :too_wide
}

test "a cause that pushes the other way isn't blamed" {
  expect rain_case(200, 350, 220, 220, 100) == :too_high
  expect rain_case(200, 400, 300, 300, 210) == :trustworthy
  expect rain_case(200, 400, 300, 300, 50) == :weakened
}

test "rain that vanishes is marked, and so is rain that isn't there" {
  expect rain_case(500, 500, 500, 500, -300) == :weakened
  expect rain_case(-300, 200, 200, 200, 200) == :too_wide
  expect rain_case(90, 90, -300, -300, -300) == :trustworthy
}

test "a wind at the limit isn't wrapped, and one just over it is" {
  sign = each(1, -1)
  expect wind_case(260 * sign, 260, 260 * sign, 260 * sign) == :trustworthy
  expect wind_case(260 * sign, 260, 260 * sign, 261 * sign) == :wrapped
}

test "a strong wind isn't wrapped if the beam crosses it, or passes above it" {
  expect wind_case(100, 600, 100, 100) == :crosswind
  expect wind_case(10, 600, 10, 10) == :crosswind
  expect wind_case(400, 400, 390, 200) == :too_high
  expect wind_case(300, 300, 210, 200) == :too_wide
}

// The wind at the ground is 10 m/s along the beam, and the reading has these four stages.
fn wind_cause(
  widened_speed: Tenths,
  risen_speed: Tenths,
  shaded_speed: Tenths,
  true_speed: Tenths,
) -> Mark {
  gate = Gate { ..steady_gate(300, true_speed), widened_speed, risen_speed, shaded_speed }
  wind_mark(Spot { gate, truth: Truth { dbz: 300, along: 100, speed: 100 } }, 260)
}

test "a hill or rain can be the wind's main cause, unless it's wrapped" {
  expect wind_cause(110, 120, 160, 170) == :partly_blocked
  expect wind_cause(90, 80, 70, 30) == :weakened
  expect wind_cause(100, 140, -100, 160) == :weakened
  expect wind_cause(100, 100, 100, 149) == :trustworthy
  expect wind_cause(100, 100, 261, 261) == :wrapped
}

test "a tie goes to the cause that's added first, for rain and for wind" {
  cases: List<([Tenths; 4], Mark)> = [
    ([130, 160, 190, 220], :too_wide),
    ([100, 130, 160, 190], :too_high),
    ([100, 100, 130, 160], :partly_blocked),
  ]

  for ([widened, risen, shaded, received], mark) in cases {
    expect wind_cause(widened, risen, shaded, received) == mark
    expect rain_case(400, 500 - widened, 500 - risen, 500 - shaded, 500 - received) == mark
  }
}

test "a crosswind reads under half of the wind, and at least 5 m/s short of it" {
  cases: List<(Tenths, Tenths, Mark)> = [
    (100, 200, :trustworthy),
    (100, 201, :crosswind),
    (30, 79, :trustworthy),
    (30, 80, :crosswind),
    (50, 100, :trustworthy),
    (49, 99, :crosswind),
    (0, 49, :trustworthy),
    (0, 50, :crosswind),
  ]

  for (size, speed, mark) in cases {
    for shown in [size, -size] { expect wind_case(shown, speed, shown, shown) == mark }
  }
}

test "a crosswind is judged by the reading, and not by the true wind along the beam" {
  expect wind_case(120, 200, 120, 90) == :crosswind
  expect wind_case(90, 200, 90, 120) == :trustworthy
}

test "every other fault comes before a crosswind" {
  expect wind_case(261, 900, 261, 261) == :wrapped
  expect wind_case(150, 900, 150, 100) == :too_high
  expect wind_case(150, 900, 100, 100) == :too_wide
}

test "a true calm is trustworthy, and a gale that wraps to zero isn't" {
  expect wind_case(10, 30, 10, 10) == :trustworthy
  expect wind_case(520, 520, 520, 520) == :wrapped
}

test "a place with no reading is never marked as wrapped" {
  truth = Truth { dbz: 0, along: 600, speed: 600 }
  expect wind_mark(Spot { gate: none, truth }, 260) == :out_of_range
  expect wind_mark(Spot { gate: steady_gate(0, 600), truth }, 260) == :unseen
  expect wind_mark(Spot { gate: Gate { ..steady_gate(400, 600), hidden: 80 }, truth }, 260)
    == :blocked
}
