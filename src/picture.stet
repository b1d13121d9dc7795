// A grid of swatches, which carries the legend that they all come from.
import ./font
import ./palette { Swatch }

pub type Side = Int where 1 <= it <= 10_000

// The pixels are in rows, from the top left.
pub type Picture {
  pub readonly width: Side,
  pub readonly height: Side,
  pub readonly legend: List<Swatch>,
  pub readonly pixels: List<Swatch>,
}
  claim @pixels.size == @width * @height
  claim every pixel in @pixels { @legend.has(pixel) }

pub fn Picture.new(
  width: Side,
  height: Side,
  legend: [Swatch],
  take pixels: List<Swatch>,
) -> Picture {
  proved require pixels.size == width * height
  proved require every pixel in pixels { legend.has(pixel) }

  Picture { width, height, legend, pixels }
}

// Whether `part` appears whole in this picture, with its top left corner at (left, top).
pub spec fn Picture.holds(self, part: Picture, left: Int, top: Int) -> Bool {
  0 <= left
    and left + part.width <= @width
    and 0 <= top
    and top + part.height <= @height
    and every y in 0..part.height {
      every x in 0..part.width { @at(left + x, top + y) == part.at(x, y) }
    }
}

pub spec fn Picture.at(self, x: Int, y: Int) -> Swatch { @pixels.get(y * @width + x) else :paper }

pub fn Picture.beside(self, right: Picture) -> Picture {
  require @height == right.height

  claim result.width == @width + right.width and result.height == @height
  claim result.holds(self, 0, 0) and result.holds(right, @width, 0)

  width = @width + right.width
  pixels = List<Swatch>.filled_by(width * @height, at => {
    x = at % width
    y = at / width
    if x < @width { @pixels[y * @width + x] } else { right.pixels[y * right.width + x - @width] }
  })

  Picture { width, height: @height, legend: @legend + right.legend, pixels }
}

pub fn Picture.above(self, below: Picture) -> Picture {
  require @width == below.width

  claim result.width == @width and result.height == @height + below.height
  claim result.holds(self, 0, 0) and result.holds(below, 0, @height)

  Picture {
    width: @width,
    height: @height + below.height,
    legend: @legend + below.legend,
    pixels: @pixels + below.pixels,
  }
}

pub data Rectangle { left: Int, top: Int, width: Int, height: Int }

pub fn Picture.fill(edit self, area: Rectangle, swatch: Swatch) {
  proved require @legend.has(swatch)
  require 0 <= area.left and area.left + area.width <= @width
  require 0 <= area.top and area.top + area.height <= @height

  for y in area.top..area.top + area.height {
    for x in area.left..area.left + area.width { @pixels[y * @width + x] = swatch }
  }
}

// Each of the font's dots is `dot` pixels wide.
pub fn Picture.write(edit self, text: Str, left: Int, top: Int, dot: Int = 2) {
  proved require @legend.has(:ink)

  for (x, y) in font.dots_of(text) {
    @fill(Rectangle { left: left + x * dot, top: top + y * dot, width: dot, height: dot }, :ink)
  }
}

pub fn text_width(text: Str, dot: Int = 2) -> Int { (text.size * font.advance - 1) * dot }

test "text is drawn in ink, and nothing else changes" {
  var picture = Picture(6, 9, [:paper, :ink], List.filled(54, Swatch.paper))
  picture.write("-", 1, 0, dot: 1)
  expect List.filled_by(54, at => at).filter(at => picture.pixels[at] == :ink) == [20, 21, 22]
}

test "two pictures join row by row" {
  joined = Picture(1, 2, [:ink, :paper], [:ink, :paper])
    .beside(Picture(2, 2, [:calm, :guide], [:calm, :guide, :guide, :calm]))
  expect joined.width == 3 and joined.pixels == [:ink, :calm, :guide, :paper, :guide, :calm]
}

test "one picture goes above another" {
  joined = Picture(1, 1, [:ink], [:ink]).above(Picture(1, 2, [:calm], [:calm, :calm]))
  expect joined.height == 3 and joined.pixels == [:ink, :calm, :calm]
}
