// Draws one view of a scan: its map, set into its frame.
import ./frame { map_left, map_top, page_height, page_width }
import ./palette { Swatch }
import ./picture { Picture }
import ./scales { WindScale }
import ./scan { Pixel, Scan, map_size }
import ./view { View }

pub fn draw(view: View, scan: Scan) -> Picture {
  claim result.legend == view.legend()

  scale = WindScale { limit: scan.limit }
  page = frame.draw(view, scan, scale)
  pixels = List<Swatch>.filled_by(page_width * page_height, at => {
    x = at % page_width - map_left
    y = at / page_width - map_top
    is_on_map = 0 <= x < map_size and 0 <= y < map_size
    if is_on_map { view.swatch(scan.spot(x, y), scale) } else { page.pixels[at] }
  })

  Picture(page_width, page_height, view.legend(), pixels)
}
