// Pixels are four bytes each: red, green, blue and alpha. Rows run from the top, with no padding.

import ./blocks
import ./geometry { Extent, Rect }
import ./model

pub data Color { red: u8, green: u8, blue: u8 }

// The color as an opaque pixel, with red in the lowest byte.
pub fn Color.pixel(self) -> u32 {
  claim every channel in 0..4 {
    blocks.channel_of(result, channel) == model.color_level(self, channel)
  }

  u32(@red) | (u32(@green) << 8) | (u32(@blue) << 16) | 0xff00_0000
}

// Someone else's pixels, with their size.
pub data Picture { pixels: [u8], size: Extent } where pixels.size == size.byte_count()

// Returns one row of the area, counting from the area's top.
pub fn Picture.row_of(self, area: Rect, y: Int) -> [u8] {
  require area.fits_in(@size), 0 <= y < area.height
  claim model.is_row_of(result, self, area, y)

  start = 4 * ((area.y + y) * @size.width + area.x)
  @pixels[start..start + 4 * area.width]
}

pub fn Picture.color_at(self, x: Int, y: Int) -> Color {
  require 0 <= x < @size.width, 0 <= y < @size.height
  claim result == model.color_at(self, x, y)

  at = 4 * (y * @size.width + x)
  Color { red: @pixels[at], green: @pixels[at + 1], blue: @pixels[at + 2] }
}

pub inline fn difference(a: u8, b: u8) -> u8 { max(a, b) - min(a, b) }

// Rounds to the nearest, with no division.
pub inline fn divide_by_255(n: u16) -> u16 {
  require n <= 255 * 255
  claim result == (n + 127) / 255

  u16((u32(n + 128) * 257) >> 16)
}
