// Measures how well the interpreter stands out from what's behind.
//
// It only looks at the outline, since that's where the interpreter meets the slide. Fingers have a
// lot of outline for their size, so the hands count for much more than they would by area, and
// nothing has to guess at the color of skin.

import masks
import ./backing { Backing, Contrast, backing_count }
import ./blocks { Block, block_bytes, block_pixels }
import ./picture { difference }

// A pixel with at least this much alpha is part of the interpreter.
const solid: u8 = 128

// Each pixel on the outline, and the pixel behind it.
pub type Outline { fronts: List<u8> = [], backs: List<u8> = [] }

pub fn Outline.new() -> Outline { Outline {} }

// Adds the outline in one row of a premultiplied signer.
pub simd fn Outline.add_row(edit self, above: [u8], row: [u8], below: [u8], behind: [u8]) {
  require above.size == row.size, below.size == row.size, behind.size == row.size

  var at: Size = 0
  while at + block_bytes <= row.size {
    here = solids(blocks.load(row, at))
    if here != 0 {
      enclosed = solids(blocks.load(above, at)) & solids(blocks.load(below, at))
      @add_pixels(here & ~(enclosed & between_solids(here, row, at)), row, behind, at)
    }

    at += block_bytes
  }

  if at == row.size { return }
  here = solids(blocks.load_part(row[at..]))
  enclosed = solids(blocks.load_part(above[at..])) & solids(blocks.load_part(below[at..]))
  outside = ~blocks.first_lanes((row.size - at) / 4)
  @add_pixels(here & ~(enclosed & between_solids(here | outside, row, at)), row, behind, at)
}

inline fn solids(block: Block) -> u16 { blocks.mask_of(block, pixel => pixel >= u32(solid) << 24) }

// Given a block's solid pixels, returns those that have no gap to the left or to the right.
inline fn between_solids(here: u16, row: [u8], at: Size) -> u16 {
  is_left_solid = at == 0 or row[at - 1] >= solid
  is_right_solid = at + block_bytes + 3 >= row.size or row[at + block_bytes + 3] >= solid
  (((here & 0x7fff) << 1) | u16(is_left_solid)) & ((here >> 1) | (u16(is_right_solid) << 15))
}

inline fn Outline.add_pixels(edit self, lanes: u16, row: [u8], behind: [u8], at: Size) {
  var left = u64(lanes)
  while left != 0 {
    start = at + 4 * masks.first_set_bit(left)
    @fronts.put_le32(row.load_le32(start))
    @backs.put_le32(behind.load_le32(start))
    left = masks.clear_first_set_bit(left)
  }
}

// A pixel is unclear if its brightness is less than `min_contrast` from what would be behind it.
pub simd fn Outline.contrast(self, min_contrast: u8) -> Contrast {
  var unclear: [Size; backing_count] = [0; backing_count]
  for at in 0..@fronts.size by block_bytes {
    end = min(at + block_bytes, @fronts.size)
    front_pixels = blocks.pixels_of(blocks.load_part(@fronts[at..end]))
    back_pixels = blocks.pixels_of(blocks.load_part(@backs[at..end]))
    var fronts = [u8(0); block_pixels], backs = [u8(0); block_pixels]
    for k in 0..block_pixels { fronts[k] = own_brightness(front_pixels[k]) }
    for k in 0..block_pixels { backs[k] = u8(brightness(back_pixels[k])) }
    for backing in Backing.all {
      found = masks.bitmask_x16(k => difference(fronts[k], backing.over(backs[k])) < min_contrast)
      unclear[Int(backing)] += (found & blocks.first_lanes((end - at) / 4)).count_ones()
    }
  }

  Contrast { outline: @fronts.size / 4, unclear }
}

// Dividing by alpha gives the brightness of the hand itself, and not of its faded edge. Vectors
// can't divide, so this finds the quotient a bit at a time. It has only eight, since a
// premultiplied color is at most its alpha.
inline fn own_brightness(pixel: u32) -> u8 {
  (dividend, alpha) = (u16(brightness(pixel) * 255), u16(pixel >> 24))
  var quotient: u8 = 0
  for bit in reverse 0..8 {
    guess = quotient | (u8(1) << bit)
    quotient = if u16(guess) * alpha <= dividend { guess } else { quotient }
  }

  quotient
}

// Luma, by the weights of Rec. 709 in 256ths.
inline fn brightness(pixel: u32) -> u32 {
  (54 * (pixel & 255) + 183 * ((pixel >> 8) & 255) + 19 * ((pixel >> 16) & 255) + 128) >> 8
}
