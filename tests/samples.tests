// Pictures for the tests.

import random { Rng }
import ../core/geometry { Extent, Rect }
import ../core/picture { Color }
import ./plain { Image, Pixel }

pub fn gray(level: Int) -> Pixel { Pixel { red: level, green: level, blue: level, alpha: 255 } }

pub fn any_size(edit rng: Rng, longest_side: Int) -> Extent {
  Extent { width: 1 + rng.below(longest_side), height: 1 + rng.below(longest_side) }
}

pub fn any_area(edit rng: Rng, within: Extent) -> Rect {
  width = 1 + rng.below(within.width)
  height = 1 + rng.below(within.height)
  Rect {
    x: rng.below(within.width - width + 1),
    y: rng.below(within.height - height + 1),
    width,
    height,
  }
}

// Favors the two ends of the range, where rounding and overflow go wrong.
fn any_level(edit rng: Rng) -> Int { rng.between(-60, 315).clamp(0, 255) }

pub fn any_pixel(edit rng: Rng) -> Pixel {
  Pixel {
    red: any_level(edit rng),
    green: any_level(edit rng),
    blue: any_level(edit rng),
    alpha: any_level(edit rng),
  }
}

pub fn any_color(edit rng: Rng) -> Color {
  pixel = any_pixel(edit rng)
  Color { red: u8(pixel.red), green: u8(pixel.green), blue: u8(pixel.blue) }
}

pub fn opaque(color: Color) -> Pixel {
  Pixel { red: color.red, green: color.green, blue: color.blue, alpha: 255 }
}

pub fn noise(edit rng: Rng, size: Extent) -> Image {
  plain.image(size, (_, _) => any_pixel(edit rng))
}

// One color, with each channel off by up to `spread`, and any alpha.
pub fn grainy(edit rng: Rng, size: Extent, base: Pixel, spread: Int) -> Image {
  plain.image(size, (_, _) => grain(edit rng, base, spread))
}

pub fn grain(edit rng: Rng, base: Pixel, spread: Int) -> Pixel {
  Pixel {
    red: (base.red + rng.below(2 * spread + 1) - spread).clamp(0, 255),
    green: (base.green + rng.below(2 * spread + 1) - spread).clamp(0, 255),
    blue: (base.blue + rng.below(2 * spread + 1) - spread).clamp(0, 255),
    alpha: rng.below(256),
  }
}

pub fn painted(take image: Image, area: Rect, pixel: Pixel) -> Image {
  for y in area.y..area.y + area.height {
    for x in area.x..area.x + area.width { image.pixels[y * image.size.width + x] = pixel }
  }

  image
}

pub const transparent = Pixel { red: 0, green: 0, blue: 0, alpha: 0 }

pub fn flat(size: Extent, pixel: Pixel) -> Image { plain.image(size, (_, _) => pixel) }

// Noise that's transparent, apart from some patches that are opaque, faint or of any alpha.
pub fn cut_out(edit rng: Rng, size: Extent) -> Image {
  var image = plain.image(size, (_, _) => Pixel { ..any_pixel(edit rng), alpha: 0 })
  for _ in 0..rng.below(5) {
    area = any_area(edit rng, size)
    (least, most) = [(255, 255), (255, 255), (254, 255), (0, 1), (0, 255)][rng.below(5)]
    for y in area.y..area.bottom() {
      for x in area.x..area.right() {
        image.pixels[y * size.width + x].alpha = least + rng.below(most - least + 1)
      }
    }
  }

  image
}

// Noise in which most rows repeat the one above, and the rest differ from it by one pixel.
pub fn streaked(edit rng: Rng, size: Extent) -> Image {
  var row = noise(edit rng, Extent { ..size, height: 1 }).pixels, pixels = List<Pixel>()
  for _ in 0..size.height {
    if rng.chance(0.2) { row[rng.below(size.width)] = any_pixel(edit rng) }
    pixels.extend(row)
  }

  Image { size, pixels }
}
