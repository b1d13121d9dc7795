// SVG files that have the same pixels as the PPM ones.
import ./palette { Swatch }
import ./picture { Picture }

// Each swatch is one path, made of its runs along the rows. crispEdges keeps a viewer from blending
// neighbors into colors that aren't in the legend, at any zoom.
pub fn encode(picture: Picture) -> List<u8> {
  var paths = Map<Swatch, Text>()
  for y, row in picture.pixels.chunks(picture.width) {
    var x = 0
    for run in row.chunks_by(pixel => pixel) {
      paths.get_or_insert(run[0], "").add("M{x} {y}h{run.size}v1H{x}z")
      x += run.size
    }
  }

  (width, height) = (picture.width, picture.height)
  var text = "<svg xmlns='http://www.w3.org/2000/svg' width='{width}' height='{height}' "
  text.add("viewBox='0 0 {width} {height}' shape-rendering='crispEdges'>\n")
  for swatch, outline in paths {
    text.add("<path fill='#{swatch.color().hex(6)}' d='{outline}'/>\n")
  }

  text.add("</svg>\n")
  text.into_bytes()
}

test "runs stop at the end of a row, and are gathered by color" {
  picture =
    Picture(3, 2, [:no_echo, :paper], [:paper, :no_echo, :no_echo, :no_echo, :paper, :paper])
  expect encode(picture).utf8() == """
    <svg xmlns='http://www.w3.org/2000/svg' width='3' height='2' viewBox='0 0 3 2' shape-rendering='crispEdges'>
    <path fill='#ffffff' d='M0 0h1v1H0zM1 1h2v1H1z'/>
    <path fill='#0d1326' d='M1 0h2v1H1zM0 1h1v1H0z'/>
    </svg>

    """
}
