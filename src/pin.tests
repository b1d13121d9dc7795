import ./picture { Picture }

fn sketch(part: Part?) -> Str {
  match part {
    some(:window) => "o"
    some(:stroke) => "#"
    some(:halo) => "-"
    none => "."
  }
}

// This was read by eye.
test "two pins that are 20 pixels apart are both whole" {
  both: Places = [Place { x: 5, y: 12 }, Place { x: 25, y: 12 }]
  rows = List.filled_by(18, y => List.filled_by(42, x => sketch(part_at(both, x, y))).join(""))
  expect rows.join("\n") == """
    ..........................................
    .........------------........------------.
    .........---######---........-########---.
    .........---######---........-########---.
    .........-##------##-........-##------##-.
    .........-##------##-........-##------##-.
    .........-##------##-........-##------##-.
    .........-##------##-........-##------##-.
    ...-----.-##########-..-----.-########---.
    ..-#####--##########-.-#####--########---.
    .-##ooo##-##------##--##ooo##-##------##-.
    .-#ooooo#-##------##--#ooooo#-##------##-.
    .-#ooooo#-##------##--#ooooo#-##------##-.
    .-#ooooo#-##------##--#ooooo#-##------##-.
    .-##ooo##-##------##--##ooo##-########---.
    ..-#####--##------##-.-#####--########---.
    ...-----.------------..-----.------------.
    ..........................................
    """
}

test "every pin's letter is whole, with a halo all around it" {
  row = List.filled_by(26, at => Place { x: 4 + 20 * at, y: 11 })
  for at, name in "ABCDEFGHIJKLMNOPQRSTUVWXYZ".chars.list() {
    var plate = Picture(12, 20, [:paper, :ink], List.filled(240, Swatch.paper))
    plate.write("{name}", 1, 1)
    for index, pixel in plate.pixels {
      part = part_at(row, 20 * at + 8 + index % 12, index / 12)
      expect (part?.over(:paper) else :paper) == pixel and (part is none) == (index / 12 >= 16)
    }
  }
}

// As the web's accessibility guidelines measure it, with their 0.05 for glare.
fn brightness(swatch: Swatch) -> F64 {
  weights: List<(u32, F64)> = [(0x10000, 0.2126), (0x100, 0.7152), (1, 0.0722)]
  0.05 + weights.sum(((unit, weight)) => {
    weight * ((F64(swatch.color() / unit % 0x100) / 255.0 + 0.055) / 1.055).pow(2.4)
  })
}

test "a letter stands out from its halo, even where just one of them is over missing data" {
  stroke = Part.stroke.over(each(Swatch.missing, Swatch.calm))
  halo = Part.halo.over(each(Swatch.missing, Swatch.no_echo))
  expect brightness(halo) > 4.5 * brightness(stroke)
}
