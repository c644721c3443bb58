// Measures how well the interpreter stands out from what's behind.
//
// It only looks at the outline, since that's where the interpreter meets the slide. If the caller
// gives the hands' colors, the rest of the outline is left out, so that hair and clothes can't
// outvote them.

part proofs/contrast

import masks
import ./backing { Backing, Contrast, backing_count }
import ./blocks { Block, block_bytes, block_pixels }
import ./model { Edge, Scene }
import ./picture { Color, difference }

// A pixel with at least this much alpha is part of the interpreter.
const solid: u8 = 128

// How far a hand's own red, green and blue may each be from a hand color's.
const hand_tolerance = 40

// Each pixel on the outline that counts, and the pixel behind it.
pub type Outline { fronts: List<u8> = [], backs: List<u8> = [] }
  claim @fronts.size == @backs.size and @fronts.size % 4 == 0

pub spec fn Outline.edges(self) -> [Edge] {
  range_list(0, @fronts.size / 4).map(x => edge_of(@fronts, @backs, x))
}

// The arguments of `add_row`.
pub spec data Rows { above: [u8], row: [u8], below: [u8], behind: [u8], hand_colors: [Color] }

// The edges among the row's pixels from `start` up to `end`.
pub spec fn Rows.edges(self, start: Int, end: Int) -> [Edge] {
  decreases end - start

  if end <= start { return [] }
  x = end - 1
  if @is_edge(x) and @is_hand(x) {
    @edges(start, x) + [edge_of(@row, @behind, x)]
  } else {
    @edges(start, x)
  }
}

pub fn Outline.new() -> Outline {
  claim result.edges().is_empty()

  Outline {}
}

// Adds the outline in one row of a premultiplied signer.
pub simd fn Outline.add_row(
  edit self,
  above: [u8],
  row: [u8],
  below: [u8],
  behind: [u8],
  hand_colors: [Color],
) {
  require above.size == row.size, below.size == row.size, behind.size == row.size
  proved require row.size % 4 == 0
  claim @edges()
    == (old self).edges() + Rows { above, row, below, behind, hand_colors }.edges(0, row.size / 4)

  rows: ProofOnly<Rows> = proof_only(Rows { above, row, below, behind, hand_colors })
  var at: Size = 0
  while at + block_bytes <= row.size {
    invariant at % 4 == 0
      and at <= row.size
      and @edges() == (old self).edges() + rows.edges(0, at / 4)

    here = solids(blocks.load(row, at))
    proof if here == 0 { no_edges_between(rows, 0, at / 4, at / 4 + block_pixels) }
    if here != 0 {
      enclosed = solids(blocks.load(above, at)) & solids(blocks.load(below, at))
      lanes = here & ~(enclosed & between_solids(here, row, at))
      @add_pixels(lanes, row, behind, hand_colors, at, rows)
    }

    at += block_bytes
  }

  if at == row.size { return }
  here = solids(blocks.load_part(row[at..]))
  enclosed = solids(blocks.load_part(above[at..])) & solids(blocks.load_part(below[at..]))
  outside = ~blocks.first_lanes((row.size - at) / 4)
  lanes = here & ~(enclosed & between_solids(here | outside, row, at))
  @add_pixels(lanes, row, behind, hand_colors, at, rows)
  proof edges_join(rows, at / 4, at / 4 + block_pixels)
  proof no_edges_between(rows, 0, row.size / 4, at / 4 + block_pixels)
}

inline fn solids(block: Block) -> u16 {
  claim every k in 0..block_pixels { has_bit(result, k) == (block[4 * k + 3] >= 128) }

  blocks.mask_of(block, pixel => pixel >= u32(solid) << 24)
}

// Given a block's solid pixels, returns those that have no gap to the left or to the right.
inline fn between_solids(here: u16, row: [u8], at: Size) -> u16 {
  require at < row.size
  proved require at % 4 == 0 and row.size % 4 == 0
  proved require every k in 0..block_pixels { has_bit(here, k) != is_gap(row, at / 4 + k) }
  claim every k in 0..block_pixels {
    has_bit(result, k) == not (is_gap(row, at / 4 + k - 1) or is_gap(row, at / 4 + k + 1))
  }

  is_left_solid = at == 0 or row[at - 1] >= solid
  is_right_solid = at + block_bytes + 3 >= row.size or row[at + block_bytes + 3] >= solid
  (((here & 0x7fff) << 1) | u16(is_left_solid)) & ((here >> 1) | (u16(is_right_solid) << 15))
}

inline fn Outline.add_pixels(
  edit self,
  lanes: u16,
  row: [u8],
  behind: [u8],
  hand_colors: [Color],
  at: Size,
  rows: ProofOnly<Rows>,
) {
  proved require rows.row == row
    and rows.behind == behind
    and rows.hand_colors == hand_colors
    and row.size == behind.size
    and at % 4 == 0
  proved require every k in 0..block_pixels { has_bit(lanes, k) == rows.is_edge(at / 4 + k) }
  claim @edges() == (old self).edges() + rows.edges(at / 4, at / 4 + block_pixels)

  var left = u64(lanes)
  spec var done = 0
  while left != 0 {
    invariant every k in 0..64 {
      has_bit(left, k) == (done <= k < block_pixels and rows.is_edge(at / 4 + k))
    }

    invariant @edges() == (old self).edges() + rows.edges(at / 4, at / 4 + done)

    lane = masks.first_set_bit(left)
    proof no_edges_between(rows, at / 4, at / 4 + done, at / 4 + lane)
    if is_hand(row, at + 4 * lane, hand_colors) { @add_pixel(row, behind, at + 4 * lane) }
    left = masks.clear_first_set_bit(left)
    spec done = lane + 1
  }

  proof no_edges_between(rows, at / 4, at / 4 + done, at / 4 + block_pixels)
}

// Dividing by alpha gives the pixel's own color, as it was before it was premultiplied.
inline fn is_hand(row: [u8], at: Size, hand_colors: [Color]) -> Bool {
  require at + 4 <= row.size
  proved require row[at + 3] >= solid
  claim result == model.is_hand(row[at], row[at + 1], row[at + 2], row[at + 3], hand_colors)

  if hand_colors.is_empty() { return true }
  alpha = Int(row[at + 3])
  red = Int(row[at]) * 255 / alpha
  green = Int(row[at + 1]) * 255 / alpha
  blue = Int(row[at + 2]) * 255 / alpha
  hand_colors.any(color => {
    (red - color.red).abs() <= hand_tolerance
      and (green - color.green).abs() <= hand_tolerance
      and (blue - color.blue).abs() <= hand_tolerance
  })
}

inline fn Outline.add_pixel(edit self, row: [u8], behind: [u8], at: Size) {
  require at + 4 <= row.size, at + 4 <= behind.size
  proved require at % 4 == 0
  claim @edges() == (old self).edges() + [edge_of(row, behind, at / 4)]

  @fronts.put_le32(row.load_le32(at))
  @backs.put_le32(behind.load_le32(at))
}

// A pixel is unclear if its brightness is less than `min_contrast` from what would be behind it.
pub simd fn Outline.contrast(self, min_contrast: u8) -> Contrast {
  claim result.counts(@edges(), min_contrast)

  var unclear: [Size; backing_count] = [0; backing_count]
  for part in 0..@fronts.size.ceil_div(block_bytes) {
    invariant every backing: Backing {
      unclear[Int(backing)]
        == @unclear_among(min(part * block_pixels, @fronts.size / 4), backing, min_contrast)
    }

    at = part * block_bytes
    end = min(at + block_bytes, @fronts.size)
    front_pixels = blocks.pixels_of(blocks.load_part(@fronts[at..end]))
    back_pixels = blocks.pixels_of(blocks.load_part(@backs[at..end]))
    var fronts = [u8(0); block_pixels], backs = [u8(0); block_pixels]
    for k in 0..block_pixels { fronts[k] = own_brightness(front_pixels[k]) }
    for k in 0..block_pixels { backs[k] = u8(brightness(back_pixels[k])) }
    prove every k in 0..(end - at) / 4 {
      edge_of(@fronts, @backs, at / 4 + k) == Edge { front: fronts[k], behind: backs[k] }
    }

    for i, backing in Backing.all {
      invariant every other: Backing {
        unclear[Int(other)]
          == @unclear_among((if Int(other) < i { end } else { at }) / 4, other, min_contrast)
      }

      found = masks.bitmask_x16(k => difference(fronts[k], backing.over(backs[k])) < min_contrast)
      lanes = found & blocks.first_lanes((end - at) / 4)
      proof blocks.count_bits(
        lanes,
        at / 4,
        (end - at) / 4,
        x => edge_of(@fronts, @backs, x).is_unclear(backing, min_contrast),
      )
      unclear[Int(backing)] += lanes.count_ones()
    }
  }

  Contrast { outline: @fronts.size / 4, unclear }
}

// Dividing by alpha gives the brightness of the hand itself, and not of its faded edge. Vectors
// can't divide, so this finds the quotient a bit at a time. It has only eight, since a
// premultiplied color is at most its alpha.
inline fn own_brightness(pixel: u32) -> u8 {
  claim result == undimmed(luma_of(pixel), blocks.channel_of(pixel, 3))

  (dividend, alpha) = (u16(brightness(pixel) * 255), u16(pixel >> 24))
  var quotient: u8 = 0
  for bit in reverse 0..8 {
    invariant quotient % (1 << bit) == 0 and quotient * alpha <= dividend
    invariant quotient + (1 << bit) > 255 or dividend < (quotient + (1 << bit)) * alpha

    guess = quotient | (u8(1) << bit)

    // This step saves a long search.
    prove guess == quotient + (1 << bit)
    quotient = if u16(guess) * alpha <= dividend { guess } else { quotient }
  }

  quotient
}

// Luma, by the weights of Rec. 709 in 256ths.
inline fn brightness(pixel: u32) -> u32 {
  claim result == luma_of(pixel) and result <= 255

  (54 * (pixel & 255) + 183 * ((pixel >> 8) & 255) + 19 * ((pixel >> 16) & 255) + 128) >> 8
}
