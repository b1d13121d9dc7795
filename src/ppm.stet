// Binary PPM (P6) files.
import ./picture { Picture }

pub fn encode(picture: Picture) -> List<u8> {
  concat(["P6\n{picture.width} {picture.height}\n255\n", raster(picture)])
}

fn raster(picture: Picture) -> List<u8> {
  // Each pixel is three bytes, which are exactly the color of its swatch.
  claim result.size == 3 * picture.pixels.size
  claim every at, pixel in picture.pixels { color_at(result, at) == pixel.color() }

  var bytes = List<u8>()
  for pixel in picture.pixels {
    color = pixel.color()
    bytes.push(u8(color / 0x10000))
    bytes.push(u8(color / 0x100 % 0x100))
    bytes.push(u8(color % 0x100))
  }

  bytes
}

spec fn color_at(bytes: [u8], at: Int) -> Int {
  Int(bytes[3 * at]) * 0x10000 + Int(bytes[3 * at + 1]) * 0x100 + Int(bytes[3 * at + 2])
}

test "a picture is its header and then its colors" {
  picture = Picture(2, 1, [:missing, :calm], [:calm, :missing])
  expect encode(picture) == concat(["P6\n2 1\n255\n", [0xfa, 0xf6, 0xdc, 0x85, 0x85, 0x8c]])
}
