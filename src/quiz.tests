import ./beam { Gate, Site, Tenths }
import ./samples { at_start, landfall, stages, steady_gate }
import ./scan { Spot, Truth }
import ./scene

// A square of equal spots, around its middle.
data Patch { x: Int, y: Int, spot: Spot, each_side: Int = 2 }

// Everything else is out of range, which is never picked.
fn scan_with(patches: [Patch]) -> Scan {
  var spots =
    List.filled(600 * 600, Spot { gate: none, truth: Truth { dbz: 0, along: 0, speed: 0 } })
  for patch in patches {
    for y in max(patch.y - patch.each_side, 0)..min(patch.y + patch.each_side + 1, 600) {
      for x in max(patch.x - patch.each_side, 0)..min(patch.x + patch.each_side + 1, 600) {
        spots[600 * y + x] = patch.spot
      }
    }
  }

  weather = at_start(landfall().storm)
  Scan { site: Site(scene.Radar {}, []), weather, limit: 260, spots }
}

// A spot with just this topic's fault. Its other mark is "can be trusted", unless it has no
// reading.
fn spot_of(topic: Topic, dbz: Tenths = 400, speed: Tenths = 200) -> Spot {
  clear = steady_gate(dbz, speed)
  (low, slow) = (dbz - 100, speed - 100)
  gate = match topic {
    :rain(:weakened) => Gate { ..clear, echo: stages(dbz, dbz, dbz, low) }
    :rain(:too_high) => Gate { ..clear, echo: stages(dbz, low, low, low) }
    :rain(:too_wide) => steady_gate(low, speed)
    :rain(:partly_blocked) => Gate { ..clear, hidden: 40, echo: stages(dbz, dbz, low, low) }
    :rain(:blocked) => Gate { ..clear, hidden: 100 }
    :wind(:wrapped) => steady_gate(dbz, 300)
    :wind(:too_high) => Gate { ..clear, speed: stages(speed, slow, slow, slow) }
    :wind(:too_wide) => steady_gate(dbz, slow)
    :wind(:crosswind) => return Spot {
      gate: steady_gate(dbz, 0),
      truth: Truth { dbz, along: 0, speed },
    }
    :wind(:unseen) => return Spot {
      gate: steady_gate(0, 0),
      truth: Truth { dbz: 0, along: 0, speed },
    }
    else => clear
  }

  Spot { gate, truth: Truth { dbz, along: speed, speed } }
}

fn picks(patches: [Patch], given: Places = []) -> List<(Int, Int)> {
  all = with_picks(scan_with(patches), given)
  expect all[..given.size] == given
  all[given.size..].map(pick => (Int(pick.x), Int(pick.y)))
}

// The order that README.md gives. It's kept apart from `topics`, so that it checks them.
const in_turn: List<Topic> = [
  :rain(:weakened),
  :rain(:too_high),
  :rain(:too_wide),
  :rain(:partly_blocked),
  :rain(:blocked),
  :wind(:wrapped),
  :wind(:too_high),
  :wind(:too_wide),
  :wind(:crosswind),
  :wind(:unseen),
  :both_trusted,
]

test "15 places and a pick for every mark make 26, and the picks run north to south, then west" {
  patches = List.filled_by(11, at => {
    Patch { x: 100 - at % 2 * 50, y: 500 - at / 2 * 50, spot: spot_of(in_turn[at]) }
  })

  given = List.filled_by(15, at => Place { x: 599 - 20 * at, y: 599 })
  expect picks(patches, given) == patches.reversed().map(patch => (patch.x, patch.y))
}

test "wind that a hill or rain has bent isn't picked for" {
  past_hills: Tenths = each(100, 200)
  gate = Gate { ..steady_gate(400, 200), speed: stages(200, 200, past_hills, 100) }
  expect picks([Patch { x: 100, y: 100, spot: Spot { ..spot_of(:both_trusted), gate } }]) == []
}

// Each row has two marks that follow one another, too close for both to be picked.
test "the marks are taken in turn" {
  at = each(0..10)
  expect picks([
    Patch { x: 100, y: 100, spot: spot_of(in_turn[at + 1]) },
    Patch { x: 119, y: 119, spot: spot_of(in_turn[at]) },
  ]) == [(119, 119)]
}

test "a pick has the heaviest rain for a rain mark, and otherwise the strongest wind" {
  topic = each(Topic.rain(:blocked), Topic.wind(:crosswind), Topic.both_trusted)
  expect picks([
    Patch { x: 100, y: 100, spot: spot_of(topic, dbz: 400, speed: 200) },
    Patch { x: 200, y: 200, spot: spot_of(topic, dbz: 401, speed: 190) },
    Patch { x: 300, y: 300, spot: spot_of(topic, dbz: 390, speed: 201) },
  ]) == if topic is :rain(_) { [(200, 200)] } else { [(300, 300)] }
}

test "ties go north, then west" {
  spot = spot_of(:both_trusted)
  expect picks([Patch { x: 50, y: 101, spot }, Patch { x: 200, y: 103, spot, each_side: 5 }])
    == [(197, 100)]
}

test "all of a pick's five by five pixels have the mark, and are on the map" {
  spot = spot_of(:rain(:blocked))
  expect picks([Patch { x: 597, y: 597, spot }]) == [(597, 597)]
  expect picks([Patch { x: 1, y: 300, spot }, Patch { x: 300, y: 598, spot }]) == []
  corner = Patch { x: 102, y: 102, spot: Spot { ..spot, gate: none }, each_side: 0 }
  expect picks([Patch { x: 100, y: 100, spot }, corner]) == []
}

test "a pick keeps 20 pixels from a given place" {
  patch = Patch { x: 100, y: 100, spot: spot_of(:wind(:wrapped)) }
  expect picks([patch], [Place { x: 119, y: 81 }]) == []
  expect picks([patch], [Place { x: 119, y: 80 }]) == [(100, 100)]
}

test "a mark is skipped if a given or a picked place has it, even in a single pixel" {
  wrapped = Patch { x: 100, y: 100, spot: spot_of(:wind(:wrapped), speed: 250) }
  speck = Patch { ..wrapped, x: 300, each_side: 0 }
  expect picks([wrapped, speck], [Place { x: 300, y: 100 }]) == []

  weakened = spot_of(:rain(:weakened), speed: 261)
  expect picks([wrapped, Patch { x: 300, y: 100, spot: weakened }]) == [(300, 100)]
}
