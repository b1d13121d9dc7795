// A dot-matrix font. Text is drawn as dots even in an SVG, where a real font would blend colors.

// Each band of the sheet is a line that names its characters, above nine lines of their dots.
const sheet: Str = embed "font.txt"
const glyph_width = 5
const glyph_height = 9

// From one character to the next, in dots.
pub const advance = glyph_width + 1

const glyphs = read_sheet()

fn read_sheet() -> Map<u8, List<(Int, Int)>> {
  var found = Map<u8, List<(Int, Int)>>()
  found[' '] = []
  for band in sheet.lines().chunks(glyph_height + 1) {
    for left in 0..band[0].size by advance {
      edit dots = found.get_or_insert(band[0][left], [])
      for y in 0..glyph_height {
        for x in 0..glyph_width {
          if band[y + 1][left + x] == '#' { dots.push((x, y)) }
        }
      }
    }
  }

  found
}

// The dots of one line, as (x, y) from its top left.
pub fn dots_of(text: Str) -> List<(Int, Int)> {
  var dots = List<(Int, Int)>()
  for at, character in text.bytes {
    glyph = glyphs.get(character) else panic("labels only use the font's characters")
    for (x, y) in glyph { dots.push((at * advance + x, y)) }
  }

  dots
}

expect dots_of(". -") == [(2, 6), (13, 3), (14, 3), (15, 3)]

test "no two characters look alike" { expect Set.of(glyphs.values()).size == glyphs.size }
