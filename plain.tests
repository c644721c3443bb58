// The plain version of all the pixel work: one pixel at a time, in whole Ints. It says what the
// fast code has to compute, so it must never call that code.

import ./core/geometry { Extent, Rect }

pub data Pixel { red: Int, green: Int, blue: Int, alpha: Int }
pub data Image { size: Extent, pixels: List<Pixel> }

pub fn image(size: Extent, pixel_at: fn(Int, Int) -> Pixel) -> Image {
  var pixels = List<Pixel>()
  for y in 0..size.height {
    for x in 0..size.width { pixels.push(pixel_at(x, y)) }
  }

  Image { size, pixels }
}

pub fn Image.at(self, x: Int, y: Int) -> Pixel { @pixels[y * @size.width + x] }

pub fn Image.bytes(self) -> List<u8> {
  var bytes = List<u8>()
  for pixel in @pixels {
    bytes.extend([u8(pixel.red), u8(pixel.green), u8(pixel.blue), u8(pixel.alpha)])
  }

  bytes
}

fn differs(a: Pixel, b: Pixel, tolerance: Int) -> Bool {
  (a.red - b.red).abs() > tolerance
    or (a.green - b.green).abs() > tolerance
    or (a.blue - b.blue).abs() > tolerance
}

pub fn background(slide: Image, tolerance: Int) -> Pixel {
  samples = image(Extent { width: 16, height: 16 }, (x, y) => {
    slide.at((2 * x + 1) * slide.size.width / 32, (2 * y + 1) * slide.size.height / 32)
  }).pixels

  samples.min_by(sample => samples.count(other => differs(sample, other, tolerance)))
    else panic("there are 256 samples")
}

pub fn content_count(
  slide: Image,
  before: Image,
  area: Rect,
  background: Pixel,
  tolerance: Int,
) -> Int {
  var count = 0
  for y in area.y..area.y + area.height {
    for x in area.x..area.x + area.width {
      pixel = slide.at(x, y)
      if differs(pixel, background, tolerance) or differs(pixel, before.at(x, y), tolerance) {
        count += 1
      }
    }
  }

  count
}
