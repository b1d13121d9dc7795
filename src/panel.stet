// Draws one view of a scan.
import ./picture { Picture }
import ./scales { WindScale }
import ./scan { Scan, map_size }
import ./view { View }

pub fn draw(view: View, scan: Scan) -> Picture {
  scale = WindScale { limit: scan.limit }
  Picture(map_size, map_size, view.legend(), scan.spots.map(spot => view.swatch(spot, scale)))
}
