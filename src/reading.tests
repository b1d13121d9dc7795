import ./samples { steady_gate }

test "a speed past the limit comes back from the other end" {
  speeds: List<Tenths> = [0, 260, -260, 261, -261, 400, 520, 600, 800]
  expect speeds.map(speed => Int(wrap(speed, 260))) == [0, 260, -260, -259, 259, -120, 0, 80, -240]
}

test "a clear gate reads as rain from 10 dBZ up" {
  expect read_gate(steady_gate(100, 300), 260) == :echo(100, -220)
  expect read_gate(steady_gate(99, 300), 260) == :no_echo
}

test "out of range and behind a hill are missing" {
  expect read_gate(none, 260) == :missing
  expect read_gate(Gate { ..steady_gate(400, 0), hidden: 51 }, 260) == :missing
  expect read_gate(Gate { ..steady_gate(-300, 0), hidden: 51 }, 260) == :missing
}

test "a partly hidden beam shows its echo, and its silence is missing if a hill took the echo" {
  expect read_gate(Gate { ..steady_gate(400, 0), hidden: 50 }, 260) == :echo(400, 0)
  for hidden in [1, 50] {
    silent = Gate { ..steady_gate(99, 0), hidden }
    expect read_gate(silent, 260) == :no_echo
    expect read_gate(Gate { ..silent, echo_without_hills: 100 }, 260) == :missing
  }
}
