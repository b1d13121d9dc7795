// A grid of swatches, which carries the legend that they all come from.
import ./palette { Swatch }

pub type Side = Int where 1 <= it <= 10_000

// The pixels are in rows, from the top left.
pub type Picture {
  pub readonly width: Side,
  pub readonly height: Side,
  pub readonly legend: List<Swatch>,
  pub readonly pixels: List<Swatch>,
}
  claim @pixels.size == @width * @height
  claim every pixel in @pixels { @legend.has(pixel) }

pub fn Picture.new(
  width: Side,
  height: Side,
  legend: [Swatch],
  take pixels: List<Swatch>,
) -> Picture {
  proved require pixels.size == width * height
  proved require every pixel in pixels { legend.has(pixel) }

  Picture { width, height, legend, pixels }
}
