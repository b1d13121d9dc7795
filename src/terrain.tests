import ./samples { Degrees, Small }

const east = vector(1.0, 0.0)
const at_sea = Antenna { position: vector(0.0, 0.0), height_km: 0.0 }

fn hill_at(east_km: scene.Coordinate, radius_km: scene.Length) -> Hill {
  Hill { east_km, north_km: 0.0, height_m: 1000.0, radius_km }
}

// Radar handbooks give 1.46 km and 5.1 km for a beam at half a degree.
test "a beam rises as the textbook says" {
  slope = F64.to_radians(0.5).tan()
  expect at_sea.line_height(slope, 100.0).is_near(1.46, 0.01)
  expect at_sea.line_height(slope, 230.0).is_near(5.12, 0.01)
  expect at_sea.line_height(-slope, 10.0) == 0.0
}

test "the ground is the highest hill there, and a tower stands on it" {
  hills = [hill_at(0.0, 10.0), hill_at(1.0, 10.0)]
  expect ground_km(hills, vector(0.0, 0.0)) == 1.0
  expect ground_km(hills, vector(11.0, 0.0)) == 0.0
  expect Antenna.of(Radar { tower_m: 50.0 }, hills).height_km == 1.05
}

test "a hill hides what's behind it, and nothing in front of it or in other directions" {
  hills = [hill_at(20.0, 2.0)]
  slopes = at_sea.skyline(hills, east, 1.0, 100)
  expect slopes[17] < -1.0
  expect slopes[20].is_near(0.049, 0.001) and slopes[99] == slopes[20]
  expect at_sea.skyline(hills, each(-east, vector(0.0, 1.0)), 1.0, 100).all(slope => slope < -1.0)
}

test "a hill that's much shorter than a step is still found" {
  expect at_sea.skyline([hill_at(21.3, 0.1)], east, 2.5, 10)[9].is_near(0.0457, 0.001)
}

test "each of many hills casts its own shadow" {
  headings = List.filled_by(200, at => plane.heading(F64(at).to_radians()))
  hills = headings.map(toward => Hill {
    east_km: 20.0 * toward.x,
    north_km: 20.0 * toward.y,
    height_m: 1000.0,
    radius_km: 0.1,
  })

  for toward in headings {
    expect ground_km(hills, toward * 20.0).is_near(1.0, 1e-9)
    expect at_sea.skyline(hills, toward, 1.0, 30)[29].is_near(0.049, 0.001)
  }
}

// In km. It keeps a hill within reach of these tests' walks, which are 50 km long.
type Near = Int where -40 <= it <= 40

// The model walks out in steps of 10 m, and looks whether the line is under the ground.
test "the skyline agrees with a walk along the line" (shapes: [(Near, Near, Small, Small); 3]) {
  hills = shapes.map(((x, y, height, radius)) => {
    Hill {
      east_km: F64(x),
      north_km: F64(y) / 4.0,
      height_m: F64(height) * 50.0,
      radius_km: F64(radius),
    }
  })

  antenna = Antenna.of(Radar {}, hills)
  needed = antenna.skyline(hills, east, 0.5, 100)[99]
  expect not hits_ground(antenna, hills, max(needed, 0.0) + 0.001)
  if needed > 0.001 { expect hits_ground(antenna, hills, needed - 0.001) }
}

fn hits_ground(antenna: Antenna, hills: [Hill], slope: F64) -> Bool {
  for step in 1..5000 {
    distance = F64(step) / 100.0
    if antenna.line_height(slope, distance) < ground_km(hills, east * distance) { return true }
  }

  false
}

// No line dips further than the edge of the widest level beam, so a skyline below that hides
// nothing.
const lowest_slope = F64.to_radians(-5.0).tan()

// This model has its own hills and its own Earth.
test "the skyline rises where the hills are, from any position and in any direction" (
  position: (Near, Near),
  degrees: Degrees,
  shapes: [(Near, Near, Small, Small); 3],
) {
  radar = Radar { east_km: F64(position.0), north_km: F64(position.1) }
  toward = plane.heading(F64(degrees).to_radians())

  // Each hill is so far ahead and so far to the side, so that most are in the way.
  hills = shapes.map(((ahead, aside, height, radius)) => Hill {
    east_km: radar.east_km + F64(ahead) * toward.x + F64(aside) / 4.0 * toward.y,
    north_km: radar.north_km + F64(ahead) * toward.y - F64(aside) / 4.0 * toward.x,
    height_m: F64(height) * 50.0,
    radius_km: F64(radius),
  })

  // A heading can just touch a hill's foot, which counts either way. So one walk shrinks each foot
  // by a step, and the other widens it.
  least = steepest_so_far(radar, hills, toward, -0.01)
  most = steepest_so_far(radar, hills, toward, 0.01)

  // A stretch is hidden by all that's before it, and by nothing beyond it.
  for stretch, slope in Antenna.of(radar, hills).skyline(hills, toward, 0.5, 99) {
    hiding = max(slope, lowest_slope)
    expect least[max(50 * stretch - 1, 0)] - 0.001 <= hiding <= most[50 * stretch + 51] + 0.001
  }
}

test "a line that swings meets the highest skyline of any heading on its way" (
  degrees: Degrees,
  shapes: [(Near, Near, Small, Small); 3],
) {
  hills = shapes.map(((x, y, height, radius)) => {
    Hill { east_km: F64(x), north_km: F64(y), height_m: F64(height) * 50.0, radius_km: F64(radius) }
  })

  antenna = Antenna.of(Radar {}, hills)
  var highest = 0.0
  for tenths in -200..=200 {
    toward = plane.heading((F64(degrees) + F64(tenths) / 10.0).to_radians())
    highest = max(highest, antenna.skyline(hills, toward, 1.0, 100)[99])
  }

  middle = plane.heading(F64(degrees).to_radians())
  swung = antenna.skyline(hills, middle, 1.0, 100, swing: F64.to_radians(20.0))[99]
  expect max(swung, 0.0).is_near(highest, 0.001)
}

// Walks out in steps of 10 m, and keeps the steepest slope at which it has seen a hill.
fn steepest_so_far(radar: Radar, hills: [Hill], toward: Vector, margin_km: F64) -> List<F64> {
  antenna_km = (plain_ground(hills, radar.east_km, radar.north_km, 0.0) else 0.0) + 0.03
  var slopes: List<F64> = [lowest_slope], steepest = lowest_slope
  for step in 1..=5000 {
    km = F64(step) / 100.0
    (east_km, north_km) = (radar.east_km + km * toward.x, radar.north_km + km * toward.y)
    if plain_ground(hills, east_km, north_km, margin_km) is some(ground) {
      steepest = max(steepest, (ground - antenna_km) / km - km / (2.0 * 8495.0))
    }

    slopes.push(steepest)
  }

  slopes
}

// This is none at sea.
fn plain_ground(hills: [Hill], east_km: F64, north_km: F64, margin_km: F64) -> F64? {
  var highest: F64? = none
  for hill in hills {
    km = (east_km - hill.east_km).hypot(north_km - hill.north_km)
    if km < hill.radius_km + margin_km {
      dome = (1.0 - min(km / hill.radius_km, 1.0).powi(2)).powi(2)
      highest = max(highest else 0.0, dome * hill.height_m / 1000.0)
    }
  }

  highest
}
