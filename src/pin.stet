// A place's pin: a small ring, with its letter to the right. Both are dark with a light halo, so
// one or the other stands out on any color.
import ./font
import ./palette { Overlay, Swatch }
import ./places { Places, Place, letter }

// The window is the inside of the ring, where the map shows through.
pub type Part = window | stroke | halo

pub fn Part.over(self, under: Swatch) -> Swatch {
  match self {
    :window => under
    :stroke => Overlay.pin_stroke.over(under)
    :halo => Overlay.pin_halo.over(under)
  }
}

// What a pin has at this pixel, which may be in the margin around the map.
pub fn part_at(places: Places, x: Int, y: Int) -> Part? {
  // No pin loses a pixel to another, and there's none away from the places.
  claim every at, place in places {
    if is_in_box(x - place.x, y - place.y) { result == part_of(at, x - place.x, y - place.y) }
  }

  claim if result is not none {
    any place in places { is_in_box(x - place.x, y - place.y) }
  }

  // A place and the eight pixels around it are in its window.
  claim every place in places {
    if (x - place.x).abs() <= 1 and (y - place.y).abs() <= 1 { result == :window }
  }

  at = try places.find_where(place => is_in_box(x - place.x, y - place.y))
  part_of(at, x - places[at].x, y - places[at].y)
}

// Every pin fits in this box around its place. It's no larger than the gap between places, so no
// two overlap, and it stops short of the lettering around the map, so no pin has to move.
fn is_in_box(right: Int, down: Int) -> Bool { -4 <= right <= 15 and -11 <= down <= 4 }

// The pin of the place with this index, at a pixel that's so far from that place.
fn part_of(at: Int, right: Int, down: Int) -> Part? {
  distance_squared = right * right + down * down
  if distance_squared <= 5 { return :window }
  if distance_squared <= 13 { return :stroke }
  if is_in_letter(at, right - 5, down + 10) { return :stroke }
  if distance_squared <= 20 or right >= 4 { :halo } else { none }
}

// Each of the font's dots is two pixels wide, as in the legend.
fn is_in_letter(at: Int, x: Int, y: Int) -> Bool {
  font.dots_of(letter(at)).has((x.floor_div(2), y.floor_div(2)))
}
