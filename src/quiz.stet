// Picks a clear example of each mark that the places don't show yet.
import ./answer { rain_mark, wind_mark }
import ./palette { Mark }
import ./places { Places, Place, are_apart }
import ./scan { Pixel, Scan, map_size }

type Topic = rain(Mark) | wind(Mark) | both_trusted

// In the order that they're picked. With the 15 places of a scene, they use up the alphabet.
const topics: List<Topic> = [
  :rain(:weakened),
  :rain(:too_high),
  :rain(:too_wide),
  :rain(:partly_blocked),
  :rain(:blocked),
  :wind(:wrapped),
  :wind(:too_high),
  :wind(:too_wide),
  :wind(:crosswind),
  :wind(:unseen),
  :both_trusted,
]

// The picks are lettered by where they are, so that a letter gives nothing away.
pub fn with_picks(scan: Scan, given: Places) -> Places {
  require given.size <= 15

  // The given places keep their letters, and the picks run north to south and then west to east.
  claim result.size >= given.size and result[..given.size] == given
  claim every at in given.size + 1..result.size {
    (result[at - 1].y, result[at - 1].x) <= (result[at].y, result[at].x)
  }

  var chosen: List<Place> = given
  for topic in topics {
    if chosen.any(place => topic.is_at(scan, place.x, place.y)) { continue }
    if topic.best_place(scan, chosen) is some(pick) { chosen.push(pick) }
  }

  given + chosen[given.size..].sorted_by(pick => (pick.y, pick.x))
}

fn Topic.is_at(self, scan: Scan, x: Pixel, y: Pixel) -> Bool {
  spot = scan.spot(x, y)
  match self {
    :rain(mark) => rain_mark(spot) == mark
    :wind(mark) => wind_mark(spot, scan.limit) == mark
    :both_trusted => rain_mark(spot) == :trustworthy and wind_mark(spot, scan.limit) == :trustworthy
  }
}

fn Topic.strength(self, scan: Scan, place: Place) -> Int {
  truth = scan.spot(place.x, place.y).truth
  if self is :rain(_) { truth.dbz } else { truth.speed }
}

// A pick is the middle of five by five pixels that all have the mark.
fn Topic.can_pick(self, scan: Scan, chosen: [Place], place: Place) -> Bool {
  2 <= place.x < map_size - 2
    and 2 <= place.y < map_size - 2
    and every y in place.y - 2..place.y + 3 {
      every x in place.x - 2..place.x + 3 { @is_at(scan, x, y) }
    }
    and chosen.all(other => are_apart(place, other))
}

spec fn Topic.is_as_good(self, scan: Scan, pick: Place, other: Place) -> Bool {
  lead = @strength(scan, pick) - @strength(scan, other)
  lead > 0 or (lead == 0 and (pick.y < other.y or (pick.y == other.y and pick.x <= other.x)))
}

// The first of equals is kept, so ties go north and then west.
fn Topic.best_place(self, scan: Scan, chosen: [Place]) -> Place? {
  claim if result is some(pick) { @can_pick(scan, chosen, pick) }
  claim every other: Place {
    if @can_pick(scan, chosen, other) { result is some(pick) and @is_as_good(scan, pick, other) }
  }

  var best: Place? = none
  for at in 0..map_size * map_size {
    invariant if best is some(pick) {
      @can_pick(scan, chosen, pick) and pick.y * map_size + pick.x < at
    }

    invariant every other: Place {
      if other.y * map_size + other.x < at and @can_pick(scan, chosen, other) {
        best is some(pick) and @is_as_good(scan, pick, other)
      }
    }

    place = Place { x: at % map_size, y: at / map_size }
    if best is some(leader) and @strength(scan, place) <= @strength(scan, leader) { continue }
    if @can_pick(scan, chosen, place) { best = place }
  }

  best
}
