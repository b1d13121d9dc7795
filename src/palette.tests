// Its red, green and blue, each from 0 to 255.
fn channels(swatch: Swatch) -> [Int; 3] {
  color = Int(swatch.color())
  [color / 0x10000, color / 0x100 % 0x100, color % 0x100]
}

test "the coast is magenta, and can't be taken for a range ring" {
  (coast, ring) = (channels(:coast), channels(:guide))
  [red, green, blue] = coast
  expect red >= 224 and green <= 32 and blue >= 224
  expect [0, 1, 2].any(at => (coast[at] - ring[at]).abs() >= 128)
}
