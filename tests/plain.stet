// The plain version of all the pixel work: one pixel at a time, in whole Ints. It says what the
// fast code has to compute, so it must never call that code.

import ../core/geometry { Extent, Rect }

pub data Pixel { red: Int, green: Int, blue: Int, alpha: Int }
pub data Image { size: Extent, pixels: List<Pixel> }

pub fn image(size: Extent, pixel_at: fn(Int, Int) -> Pixel) -> Image {
  var pixels = List<Pixel>()
  for y in 0..size.height {
    for x in 0..size.width { pixels.push(pixel_at(x, y)) }
  }

  Image { size, pixels }
}

pub fn Image.at(self, x: Int, y: Int) -> Pixel { @pixels[y * @size.width + x] }

pub fn Image.bytes(self) -> List<u8> {
  var bytes = List<u8>()
  for pixel in @pixels {
    bytes.extend([u8(pixel.red), u8(pixel.green), u8(pixel.blue), u8(pixel.alpha)])
  }

  bytes
}

fn differs(a: Pixel, b: Pixel, tolerance: Int) -> Bool {
  (a.red - b.red).abs() > tolerance
    or (a.green - b.green).abs() > tolerance
    or (a.blue - b.blue).abs() > tolerance
}

pub fn background(slide: Image, tolerance: Int) -> Pixel {
  samples = image(Extent { width: 16, height: 16 }, (x, y) => {
    slide.at((2 * x + 1) * slide.size.width / 32, (2 * y + 1) * slide.size.height / 32)
  }).pixels

  samples.min_by(sample => samples.count(other => differs(sample, other, tolerance)))
    else panic("there are 256 samples")
}

pub fn content_count(
  slide: Image,
  before: Image,
  area: Rect,
  background: Pixel,
  tolerance: Int,
) -> Int {
  var count = 0
  for y in area.y..area.y + area.height {
    for x in area.x..area.x + area.width {
      pixel = slide.at(x, y)
      if differs(pixel, background, tolerance) or differs(pixel, before.at(x, y), tolerance) {
        count += 1
      }
    }
  }

  count
}

fn each_channel(a: Pixel, b: Pixel, f: fn(Int, Int) -> Int) -> Pixel {
  Pixel {
    red: f(a.red, b.red),
    green: f(a.green, b.green),
    blue: f(a.blue, b.blue),
    alpha: f(a.alpha, b.alpha),
  }
}

fn rounded(numerator: Int, denominator: Int) -> Int { (numerator + denominator / 2) / denominator }

pub fn opaque(source: Image) -> Image {
  image(source.size, (x, y) => Pixel { ..source.at(x, y), alpha: 255 })
}

pub fn premultiplied(source: Image) -> Image {
  image(source.size, (x, y) => {
    pixel = source.at(x, y)
    Pixel {
      ..each_channel(pixel, pixel, (level, _) => rounded(level * pixel.alpha, 255)),
      alpha: pixel.alpha,
    }
  })
}

// Pixel `i` of a line that's resized from `from` pixels to `to`.
fn mean(i: Int, from: Int, to: Int, pixel_at: fn(Int) -> Pixel) -> Pixel {
  var sum = Pixel { red: 0, green: 0, blue: 0, alpha: 0 }
  for source in i * from / to..((i + 1) * from).ceil_div(to) {
    // Where the source pixel starts and ends within the new one, in 256ths of that.
    start = rounded(256 * (source * to - i * from).clamp(0, from), from)
    end = rounded(256 * ((source + 1) * to - i * from).clamp(0, from), from)
    sum = each_channel(sum, pixel_at(source), (total, level) => total + (end - start) * level)
  }

  each_channel(sum, sum, (total, _) => rounded(total, 256))
}

pub fn resized(source: Image, to: Extent) -> Image {
  from = source.size
  squat = image(
    Extent { width: from.width, height: to.height },
    (x, y) => mean(y, from.height, to.height, row => source.at(x, row)),
  )
  image(to, (x, y) => mean(x, from.width, to.width, column => squat.at(column, y)))
}

// A flat panel of gray at `level`, whose opacity is `strength` in 255ths.
pub data Panel { level: Int, strength: Int }

fn Panel.over(self, behind: Int) -> Int {
  rounded(behind * (255 - @strength) + @level * @strength, 255)
}

fn luma(pixel: Pixel) -> Int {
  rounded(54 * pixel.red + 183 * pixel.green + 19 * pixel.blue, 256)
}

// Returns the difference in brightness from the backed canvas, for each pixel on the outline of a
// premultiplied signer.
pub fn outline_contrasts(signer: Image, canvas: Image, area: Rect, panel: Panel) -> List<Int> {
  var contrasts = List<Int>()
  for y in 0..area.height {
    for x in 0..area.width {
      pixel = signer.at(x, y)
      has_gap_beside = [(x - 1, y), (x + 1, y), (x, y - 1), (x, y + 1)].any(((column, row)) => {
        0 <= column < area.width and 0 <= row < area.height and signer.at(column, row).alpha < 128
      })

      if pixel.alpha >= 128 and has_gap_beside {
        behind = panel.over(luma(canvas.at(area.x + x, area.y + y)))
        contrasts.push((luma(pixel) * 255 / pixel.alpha - behind).abs())
      }
    }
  }

  contrasts
}

fn is_inside(area: Rect, x: Int, y: Int) -> Bool {
  area.x <= x < area.x + area.width and area.y <= y < area.y + area.height
}

pub fn with_slide_shrunk(slide: Image, place: Rect, surround: Pixel, captions: [Rect]) -> Image {
  small = resized(slide, Extent { width: place.width, height: place.height })
  opaque(image(slide.size, (x, y) => {
    if captions.any(area => is_inside(area, x, y)) { return slide.at(x, y) }
    if is_inside(place, x, y) { small.at(x - place.x, y - place.y) } else { surround }
  }))
}

// The signer is premultiplied, and is the size of `place`.
pub fn with_signer(canvas: Image, signer: Image, place: Rect, panel: Panel) -> Image {
  opaque(image(canvas.size, (x, y) => {
    if not is_inside(place, x, y) { return canvas.at(x, y) }
    pixel = signer.at(x - place.x, y - place.y)
    each_channel(
      pixel,
      canvas.at(x, y),
      (front, back) => front + rounded(panel.over(back) * (255 - pixel.alpha), 255),
    )
  }))
}

// A whole frame, given where things go and which backing is behind the signer.
pub fn composed(
  slide: Image,
  signer: Image,
  place: Rect,
  panel: Panel,
  shrunk_slide: Rect?,
  surround: Pixel,
  captions: [Rect],
) -> Image {
  canvas = if shrunk_slide is some(area) {
    with_slide_shrunk(slide, area, surround, captions)
  } else {
    slide
  }

  shown = resized(premultiplied(signer), Extent { width: place.width, height: place.height })
  with_signer(canvas, shown, place, panel)
}
