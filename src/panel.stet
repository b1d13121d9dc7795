// Draws one view of a scan: its map, set into its frame.
import ./answer { rain_mark, wind_mark }
import ./coast { Coast }
import ./frame { map_left, map_top, page_height, page_width, ring_step }
import ./palette { Mark, Overlay, Swatch }
import ./picture { Picture }
import ./pin
import ./places { Places }
import ./plane { bearing_of }
import ./reading { is_blocked }
import ./scan { Pixel, Scan, map_size, offset_of }
import ./view { View }

// Three rows of two maps: the marks, the truth to set beside the displays, and what lies behind it.
// The maps of marks have no pins or coast, which would hide some.
pub fn draw_answer(scan: Scan, places: Places, coast: Coast?) -> Picture {
  claim result.width == 2 * page_width and result.height == 3 * page_height
  claim result.holds(draw(:rain_marks, scan, [], none), 0, 0)
  claim result.holds(draw(:wind_marks, scan, [], none), page_width, 0)
  claim result.holds(draw(:true_rain, scan, places, coast), 0, page_height)
  claim result.holds(draw(:unwrapped, scan, places, coast), page_width, page_height)
  claim result.holds(draw(:layout, scan, places, coast), 0, 2 * page_height)
  claim result.holds(draw(:ground_wind, scan, places, coast), page_width, 2 * page_height)

  marks = draw(:rain_marks, scan, [], none).beside(draw(:wind_marks, scan, [], none))
  truth = draw(:true_rain, scan, places, coast).beside(draw(:unwrapped, scan, places, coast))
  setting = draw(:layout, scan, places, coast).beside(draw(:ground_wind, scan, places, coast))
  marks.above(truth).above(setting)
}

pub fn draw(view: View, scan: Scan, places: Places, coast: Coast?) -> Picture {
  claim result.width == page_width and result.height == page_height
  claim result.legend == view.page_legend(has_pins: places.size > 0, has_coast: coast is not none)

  // Each pixel of the map has the color of its own spot, unless a ring, the cross, a pin or the
  // coast covers it.
  claim every x: Pixel {
    every y: Pixel {
      is_drawn_right(view, map_pixel(result, x, y), scan, x, y)
        or pin.part_at(places, x, y) is some(:stroke | :halo)
        or is_coast_shown(coast, places, x, y)
    }
  }

  // Each pin is drawn whole, in the margin too.
  claim every x in -map_left..page_width - map_left {
    every y in -map_top..page_height - map_top {
      match pin.part_at(places, x, y) {
        some(:stroke) => map_pixel(result, x, y) is :ink | :missing_stroke
        some(:halo) => map_pixel(result, x, y) is :paper | :missing_halo
        else => true
      }
    }
  }

  // The coast has every pixel of its line that no pin has, and no other pixel of the map.
  claim every x: Pixel {
    every y: Pixel {
      (map_pixel(result, x, y) is :coast | :missing_coast) == is_coast_shown(coast, places, x, y)
    }
  }

  // Nothing covers a place's pixel, or the eight around it.
  claim every place in places {
    every x: Pixel {
      every y: Pixel {
        if (x - place.x).abs() <= 1 and (y - place.y).abs() <= 1 {
          map_pixel(result, x, y) == view.swatch(scan, x, y)
        }
      }
    }
  }

  // On any map, a pin or the coast says missing data just where it lies over some.
  claim every x: Pixel {
    every y: Pixel {
      map_pixel(result, x, y).says_missing() == (view.swatch(scan, x, y) == :missing)
    }
  }

  // A display shows missing data just where the beam is blocked or doesn't reach, whatever is
  // drawn there.
  claim if view is :rain | :wind {
    every x: Pixel {
      every y: Pixel {
        map_pixel(result, x, y).says_missing()
          == (scan.spot(x, y).gate is not some(gate) or is_blocked(gate))
      }
    }
  }

  // The answer shows every mark that was found, and no other.
  claim if view == :rain_marks and places.is_empty() and coast is none {
    every x: Pixel {
      every y: Pixel { shows(map_pixel(result, x, y), rain_mark(scan.spot(x, y))) }
    }
  }

  claim if view == :wind_marks and places.is_empty() and coast is none {
    every x: Pixel {
      every y: Pixel {
        shows(map_pixel(result, x, y), wind_mark(scan.spot(x, y), scan.limit))
      }
    }
  }

  page = frame.draw(view, scan, has_pins: places.size > 0, has_coast: coast is not none)
  pixels = List<Swatch>.filled_by(page_width * page_height, at => {
    x = at % page_width - map_left
    y = at / page_width - map_top
    is_on_map = 0 <= x < map_size and 0 <= y < map_size
    match pin.part_at(places, x, y) {
      some(part) => part.over(if is_on_map { view.swatch(scan, x, y) } else { :paper })
      none => if is_on_map { map_swatch(view, scan, coast, x, y) } else { page.pixels[at] }
    }
  })

  Picture(page_width, page_height, page.legend, pixels)
}

spec fn map_pixel(page: Picture, x: Int, y: Int) -> Swatch {
  page.pixels[(map_top + y) * page_width + map_left + x]
}

spec fn is_drawn_right(view: View, pixel: Swatch, scan: Scan, x: Pixel, y: Pixel) -> Bool {
  view.is_right(pixel, scan, x, y) or (pixel == :guide and is_guide(scan, x, y))
}

// The coast stops at a pin, which has to stay whole and leave its place uncovered.
spec fn is_coast_shown(coast: Coast?, places: Places, x: Pixel, y: Pixel) -> Bool {
  coast is some(shore) and shore.covers(x, y) and pin.part_at(places, x, y) is none
}

spec fn shows(pixel: Swatch, mark: Mark) -> Bool {
  pixel == :mark(mark) or (mark == :trustworthy and pixel == :guide)
}

fn map_swatch(view: View, scan: Scan, coast: Coast?, x: Pixel, y: Pixel) -> Swatch {
  swatch = view.swatch(scan, x, y)
  if coast is some(shore) and shore.covers(x, y) { return Overlay.coast.over(swatch) }

  // A guide never covers missing data, or the mark of a misleading area.
  is_warning = swatch == :missing or (swatch is :mark(mark) and mark != :trustworthy)
  if not is_warning and is_guide(scan, x, y) { :guide } else { swatch }
}

// A small cross at the radar, and dashed rings around it.
fn is_guide(scan: Scan, x: Pixel, y: Pixel) -> Bool {
  range_km = scan.site.radar.range_km
  pixels_per_km = F64(map_size / 2) / range_km
  offset = offset_of(scan.site, x, y) * pixels_per_km
  distance = offset.length()
  if distance < 7.0 { return min(offset.x.abs(), offset.y.abs()) < 1.0 }

  spacing = F64(ring_step(range_km)) * pixels_per_km
  ring = (distance / spacing).round() * spacing
  (distance - ring).abs() < 0.5 and (bearing_of(offset) * ring).floor_mod(8.0) < 4.0
}
