const steady = Entry {
  shown: :echo(100, -1),
  unwrapped: none,
  truth: Truth { dbz: 100, along: 0, speed: 5 },
  rain: :trustworthy,
  wind: :trustworthy,
}

test "ground rain is a number from 10 up" {
  expect steady.rain_line() == "rain 10.0, ground 10.0: can be trusted"
  expect Entry { ..steady, truth: Truth { ..steady.truth, dbz: 99 } }.rain_line()
    == "rain 10.0, ground under 10: can be trusted"
}

test "only a speed of 0.0 has no direction" {
  expect steady.wind_line() == "wind 0.1 toward, ground 0.0 of 0.5: can be trusted"
  gale = Truth { dbz: 100, along: 1, speed: 1200 }
  expect Entry {
    ..steady,
    shown: :echo(100, 0),
    unwrapped: 520,
    truth: gale,
    wind: :wrapped,
  }.wind_line() == "wind 0.0, unwrapped 52.0 away, ground 0.1 away of 120.0: wrapped"
}
