// The page around a map: its title, the radar's settings, the axes and the legend.
import ./palette { Swatch }
import ./picture { Picture, Rectangle, text_width }
import ./reading
import ./scales { WindScale }
import ./scan { Scan, map_size }
import ./scene { Radar }
import ./view { View }

pub const page_width = 1000
pub const page_height = 750
pub const map_left = 80
pub const map_top = 84

const map_bottom = map_top + map_size
const legend_left = map_left + map_size + 30

// The map's own square is left blank.
pub fn draw(view: View, scan: Scan, has_pins: Bool, has_coast: Bool) -> Picture {
  claim result.width == page_width and result.height == page_height
  claim result.legend == view.page_legend(has_pins, has_coast)

  legend = view.page_legend(has_pins, has_coast)
  blank = List.filled(page_width * page_height, Swatch.paper)
  var page = Picture(page_width, page_height, legend, blank)
  page.write(view.title, map_left, 14, dot: 3)
  page.write(caption(scan.weather.hour, scan.site.radar), map_left, 52)
  draw_axes(edit page, scan.site.radar.range_km)
  scale = WindScale { limit: scan.limit }
  for row, swatch in legend {
    draw_entry(
      edit page,
      map_top + row * row_height(legend.size),
      swatch,
      view.label(swatch, scale),
    )
  }

  page
}

pub fn caption(hour: F64, radar: Radar) -> Text {
  [
    "Hour {brief(hour)}",
    "{radar.wavelength.name.upper_ascii()} band",
    "{brief(radar.beam_width_deg)} deg beam at {brief(radar.elevation_deg)} deg",
    "wind limit {F64(reading.limit_of(radar)) / 10.0} m/s",
  ].join(", ")
}

fn brief(number: F64) -> Text { "{number.abs().round_to(2)}" }

const round_steps = [2, 5, 10, 20, 50, 100, 200]

// The km between range rings and between ticks. At most five fit in the range.
pub fn ring_step(range_km: F64) -> Int {
  round_steps.first_where(step => F64(step) * 5.0 >= range_km) else panic("at most 1,000 km")
}

fn draw_axes(edit page: Picture, range_km: F64) {
  proved require page.legend.has(:ink)

  step = ring_step(range_km)
  for tick in -5..=5 {
    km = tick * step
    if F64(km.abs()) > range_km { continue }

    exact = (F64(km) / range_km + 1.0) * F64(map_size / 2)
    along = exact.round().to_int() else panic("it's on the map")
    x = map_left + along
    y = map_bottom - along
    page.fill(Rectangle { left: x - 1, top: map_bottom, width: 2, height: 6 }, :ink)
    page.write("{km}", x - text_width("{km}") / 2, map_bottom + 12)
    page.fill(Rectangle { left: map_left - 6, top: y - 1, width: 6, height: 2 }, :ink)
    page.write("{km}", map_left - 12 - text_width("{km}"), y - 7)
  }

  note = "km east and north of the radar"
  page.write(note, map_left + (map_size - text_width(note)) / 2, map_bottom + 38)
}

// A legend's rows move closer together only if it wouldn't fit otherwise.
fn row_height(entries: Int) -> Int { min(23, (page_height - map_top) / entries) }

fn draw_entry(edit page: Picture, top: Int, swatch: Swatch, text: Str) {
  proved require page.legend.has(:ink) and page.legend.has(swatch)

  page.fill(Rectangle { left: legend_left, top, width: 32, height: 20 }, :ink)
  page.fill(Rectangle { left: legend_left + 1, top: top + 1, width: 30, height: 18 }, swatch)
  page.write(text, legend_left + 42, top + 3)
}

test "any radar's caption and axes fit on the page, clear of any pin" (
  hour: scene.Hour,
  radar: Radar,
) {
  expect map_left + text_width(caption(hour, radar)) <= page_width
  var page = Picture(
    page_width,
    page_height,
    [:paper, :ink],
    List.filled(page_width * page_height, Swatch.paper),
  )
  page.write(caption(hour, radar), map_left, 52)
  draw_axes(edit page, radar.range_km)

  // No lettering is as near to the map as its ticks, or as a pin can reach.
  for y in map_top - 12..=map_bottom + 6 {
    for x in map_left - 7..=map_left + map_size + 15 {
      is_by_ticks = map_left - 6 <= x <= map_left + map_size and map_top - 1 <= y < map_bottom + 6
      expect is_by_ticks or page.pixels[y * page_width + x] == :paper
    }
  }
}

test "every legend fits on the page, whatever the limit" {
  view = each(View.all)
  legend = view.page_legend(has_pins: each(false, true), has_coast: each(false, true))
  expect map_top + row_height(legend.size) * legend.size <= page_height

  // Its boxes are 20 pixels high, and stay apart. Without a coast, no row moves.
  expect row_height(legend.size) >= if legend.has(:coast) { 22 } else { 23 }
  for limit in 50..=2500 {
    for swatch in legend {
      expect legend_left + 42 + text_width(view.label(swatch, WindScale { limit })) <= page_width
    }
  }
}
