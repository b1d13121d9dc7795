import ./samples { stages, steady, steady_gate }

// The true rain is `dbz`.
fn rain_case(dbz: Tenths, echo: Stages<Tenths>) -> Mark {
  hidden: beam.Percent = if echo.past_hills < echo.risen { 40 } else { 0 }
  gate = Gate { ..steady_gate(0, 0), hidden, echo }
  rain_mark(Spot { gate, truth: Truth { dbz, along: 0, speed: 0 } })
}

// Of the `whole` wind at the ground, `along` is along the beam. The rain is steady, and the limit
// is 26 m/s.
fn wind_case(along: Tenths, whole: Tenths, speed: Stages<Tenths>) -> Mark {
  gate = Gate { ..steady_gate(300, 0), speed }
  wind_mark(Spot { gate, truth: Truth { dbz: 300, along, speed: whole } }, 260)
}

test "rain is marked from 5 dB off, by its main cause" {
  expect rain_case(400, stages(400, 400, 400, 351)) == :trustworthy
  expect rain_case(400, stages(400, 400, 400, 350)) == :weakened
  expect rain_case(400, stages(390, 300, 300, 280)) == :too_high
  expect rain_case(400, stages(400, 390, 360, 345)) == :partly_blocked
  expect rain_case(400, stages(340, 340, 340, 330)) == :too_wide
}

test "a cause that pushes the other way isn't blamed" {
  expect rain_case(200, stages(350, 220, 220, 100)) == :too_high
  expect rain_case(200, stages(400, 300, 300, 210)) == :trustworthy
  expect rain_case(200, stages(400, 300, 300, 50)) == :weakened
}

test "rain that vanishes is marked, and so is rain that isn't there" {
  expect rain_case(500, stages(500, 500, 500, -300)) == :weakened
  expect rain_case(-300, stages(200, 200, 200, 200)) == :too_wide
  expect rain_case(90, stages(90, -300, -300, -300)) == :trustworthy
}

test "a wind at the limit isn't wrapped, and one just over it is" {
  sign = each(1, -1)
  (at_limit, over) = (260 * sign, 261 * sign)
  expect wind_case(at_limit, 260, steady(at_limit)) == :trustworthy
  expect wind_case(at_limit, 260, stages(at_limit, over, over, over)) == :wrapped
}

test "a strong wind isn't wrapped if the beam crosses it, or passes above it" {
  expect wind_case(100, 600, steady(100)) == :crosswind
  expect wind_case(10, 600, steady(10)) == :crosswind
  expect wind_case(400, 400, stages(390, 200, 200, 200)) == :too_high
  expect wind_case(300, 300, stages(210, 200, 200, 200)) == :too_wide
}

test "a hill or rain can be the wind's main cause, unless it's wrapped" {
  expect wind_case(100, 100, stages(110, 120, 160, 170)) == :partly_blocked
  expect wind_case(100, 100, stages(90, 80, 70, 30)) == :weakened
  expect wind_case(100, 100, stages(100, 140, -100, 160)) == :weakened
  expect wind_case(100, 100, stages(100, 100, 100, 149)) == :trustworthy
  expect wind_case(100, 100, stages(100, 100, 261, 261)) == :wrapped
}

test "a tie goes to the cause that's added first, for rain and for wind" {
  cases: List<([Tenths; 4], Mark)> = [
    ([130, 160, 190, 220], :too_wide),
    ([100, 130, 160, 190], :too_high),
    ([100, 100, 130, 160], :partly_blocked),
  ]

  for ([widened, risen, past_hills, received], mark) in cases {
    expect wind_case(100, 100, stages(widened, risen, past_hills, received)) == mark
    expect rain_case(400, stages(500 - widened, 500 - risen, 500 - past_hills, 500 - received))
      == mark
  }
}

test "a crosswind reads under half of the wind, and at least 5 m/s short of it" {
  cases: List<(Tenths, Tenths, Mark)> = [
    (100, 200, :trustworthy),
    (100, 201, :crosswind),
    (30, 79, :trustworthy),
    (30, 80, :crosswind),
    (50, 100, :trustworthy),
    (49, 99, :crosswind),
    (0, 49, :trustworthy),
    (0, 50, :crosswind),
  ]

  for (size, speed, mark) in cases {
    for shown in [size, -size] { expect wind_case(shown, speed, steady(shown)) == mark }
  }
}

test "a crosswind is judged by the reading, and not by the true wind along the beam" {
  expect wind_case(120, 200, stages(120, 90, 90, 90)) == :crosswind
  expect wind_case(90, 200, stages(90, 120, 120, 120)) == :trustworthy
}

test "every other fault comes before a crosswind" {
  expect wind_case(261, 900, steady(261)) == :wrapped
  expect wind_case(150, 900, stages(150, 100, 100, 100)) == :too_high
  expect wind_case(150, 900, steady(100)) == :too_wide
}

test "a true calm is trustworthy, and a gale that wraps to zero isn't" {
  expect wind_case(10, 30, steady(10)) == :trustworthy
  expect wind_case(520, 520, steady(520)) == :wrapped
}

test "a spot with no reading is never marked as wrapped" {
  truth = Truth { dbz: 0, along: 600, speed: 600 }
  expect wind_mark(Spot { gate: none, truth }, 260) == :out_of_range
  expect wind_mark(Spot { gate: steady_gate(0, 600), truth }, 260) == :unseen
  expect wind_mark(Spot { gate: Gate { ..steady_gate(400, 600), hidden: 80 }, truth }, 260)
    == :blocked
}
