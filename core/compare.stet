// Compares colors, a block or a row at a time. Two colors differ if red, green or blue is more than
// the tolerance apart, and otherwise they match. Alpha never counts.

import ./blocks { Block, block_bytes, block_pixels, opaque }
import ./geometry { Rect }
import ./model
import ./picture { Color, Picture, difference }

// Whether the whole row is exactly this color.
pub simd fn is_all(row: [u8], color: u32) -> Bool {
  claim if result {
    every x in 0..row.size / 4 { color_in(row, x) == color_of(color) }
  }

  is_exactly(row, _ => blocks.filled(color))
}

// Whether the row has exactly these colors. Most do, so it doesn't stop early.
pub inline fn is_exactly(row: [u8], expected_at: fn(Size) -> Block) -> Bool {
  claim if result {
    every x in 0..row.size / 4 {
      if expected_at(x / block_pixels * block_bytes) returns expected {
        color_in(row, x) == color_in(expected, x % block_pixels)
      }
    }
  }

  var wrong_bits = [u8(0); block_bytes], at: Size = 0
  while at + block_bytes <= row.size {
    invariant at % block_bytes == 0 and at <= row.size
    invariant every i in 0..at {
      if expected_at(i / block_bytes * block_bytes) returns expected {
        wrong_bits[i % block_bytes] != 0 or row[i] == expected[i % block_bytes]
      }
    }

    (now, expected) = (blocks.load(row, at), expected_at(at))
    for k in 0..block_bytes { wrong_bits[k] |= now[k] ^ expected[k] }
    at += block_bytes
  }

  if marks(wrong_bits, 0) != 0 { return false }
  if at == row.size { return true }
  unlike(blocks.load_part(row[at..]), expected_at(at), 0, blocks.first_lanes((row.size - at) / 4))
    == 0
}

pub inline fn differs(a: u32, b: u32, tolerance: u8) -> Bool {
  claim result == model.differ(color_of(a), color_of(b), tolerance)

  a != b
    and [0, 8, 16].any(
      shift => difference(u8((a >> shift) & 255), u8((b >> shift) & 255)) > tolerance
    )
}

// Returns a bit for each of these lanes in which the two blocks' colors differ.
pub inline fn unlike(a: Block, b: Block, tolerance: u8, lanes: u16) -> u16 {
  claim every k in 0..64 {
    has_bit(result, k)
      == (k < block_pixels
        and has_bit(lanes, k)
        and model.differ(color_in(a, k), color_in(b, k), tolerance))
  }

  var gaps = [u8(0); block_bytes]
  for k in 0..block_bytes { gaps[k] = difference(a[k], b[k]) }
  marks(gaps, tolerance) & lanes
}

// Returns a bit for each pixel whose red, green or blue is over the tolerance.
inline fn marks(gaps: Block, tolerance: u8) -> u16 {
  claim every k in 0..block_pixels {
    has_bit(result, k)
      == (gaps[4 * k] > tolerance or gaps[4 * k + 1] > tolerance or gaps[4 * k + 2] > tolerance)
  }

  var excess = [u8(0); block_bytes]
  for k in 0..block_bytes { excess[k] = gaps[k].saturating_sub(tolerance) }
  blocks.mask_of(excess, pixel => pixel & ~opaque != 0)
}

// The claims above are written in these terms.

pub spec fn color_of(pixel: u32) -> Color {
  Color {
    red: u8(blocks.channel_of(pixel, 0)),
    green: u8(blocks.channel_of(pixel, 1)),
    blue: u8(blocks.channel_of(pixel, 2)),
  }
}

pub spec fn color_from(bytes: [u8], at: Int) -> Color {
  Color {
    red: bytes.get(at) else 0,
    green: bytes.get(at + 1) else 0,
    blue: bytes.get(at + 2) else 0,
  }
}

pub spec fn color_in(pixels: [u8], x: Int) -> Color { color_from(pixels, 4 * x) }

pub spec fn has_colors(row: [u8], slide: Picture, area: Rect, y: Int) -> Bool {
  every x in 0..area.width {
    color_in(row, x) == model.color_at(slide, area.x + x, area.y + y)
  }
}

pub proof fn row_has_colors(row: [u8], slide: Picture, area: Rect, y: Int) {
  require model.is_row_of(row, slide, area, y)
  claim has_colors(row, slide, area, y)
}
