// Finds a slide's content: the pixels that differ from its background or have just changed.
// Two colors differ if red, green or blue is more than the tolerance apart.

import masks
import ./blocks { Block, block_bytes, block_pixels, opaque }
import ./geometry { Rect }
import ./picture { Color, Picture, difference }

const grid_side = 16
const sample_count = grid_side * grid_side

// Samples the slide on a grid, and returns the first sample that the most others are like. Counting
// exact matches instead would let a flat chart outvote a background with compression noise.
pub simd fn background_of(slide: Picture, tolerance: u8) -> Color {
  var reds = [u8(0); sample_count], greens = [u8(0); sample_count], blues = [u8(0); sample_count]
  for row in 0..grid_side {
    y = (2 * row + 1) * slide.size.height / (2 * grid_side)
    for column in 0..grid_side {
      color = slide.color_at((2 * column + 1) * slide.size.width / (2 * grid_side), y)
      i = row * grid_side + column
      (reds[i], greens[i], blues[i]) = (color.red, color.green, color.blue)
    }
  }

  var winner: Size = 0, most_votes = 0
  for i in 0..sample_count {
    // The winner's own color would get the same votes again.
    if i > 0 and (reds[i], greens[i], blues[i]) == (reds[winner], greens[winner], blues[winner]) {
      continue
    }

    var votes = 0
    for at in 0..sample_count by 64 {
      voters = masks.bitmask_x64(k => {
        gap = max(difference(reds[at + k], reds[i]), difference(greens[at + k], greens[i]))
        max(gap, difference(blues[at + k], blues[i])) <= tolerance
      })

      votes += voters.count_ones()
    }

    if votes > most_votes { (winner, most_votes) = (i, votes) }
  }

  Color { red: reds[winner], green: greens[winner], blue: blues[winner] }
}

// Watches one area of the slides. It remembers only that area of the last one.
pub type Watch { area: Rect, rows: List<Seen>, colors: List<u8> = [] }

// Most rows of a slide's corners are one flat color. Only the others have their pixels in `colors`.
type Seen = nothing | flat(u32) | varied

pub fn Watch.new(area: Rect) -> Watch { Watch { area, rows: List.filled(area.height, :nothing) } }

// Returns how many of the area's pixels are content, in row `y` of the slide. Nothing has changed
// on the first slide.
pub inline fn Watch.count_content(
  edit self,
  slide: Picture,
  y: Size,
  background: Color,
  tolerance: u8,
) -> Size {
  if not (@area.y <= y < @area.bottom()) { return 0 }
  @count_row(slide.row_of(@area, y - @area.y), y - @area.y, background.pixel(), tolerance)
}

simd fn Watch.count_row(edit self, row: [u8], y: Size, background: u32, tolerance: u8) -> Size {
  require row.size == 4 * @area.width

  color = row.load_le32(0) | opaque
  is_flat = is_all(row, color)
  seen = replace(edit @rows[y], if is_flat { :flat(color) } else { :varied })
  if is_flat and seen is not :varied {
    before = if seen is :flat(last) { last } else { color }
    gaps = larger(
      gaps_between(blocks.filled(color), blocks.filled(background)),
      gaps_between(blocks.filled(color), blocks.filled(before)),
    )
    return if marks(gaps, tolerance) == 0 { 0 } else { @area.width }
  }

  // The last row is followed by enough padding to load a whole block.
  stride = packed_bytes * @area.width.ceil_div(block_pixels)
  if @colors.is_empty() {
    @colors = List.filled(stride * @area.height + block_bytes, 0)
  }

  edit colors = @colors[y * stride..(y + 1) * stride + block_bytes]
  match seen {
    :nothing => {
      _ = count_and_remember(row, edit colors, background, tolerance)
    }
    :flat(last) => {
      for at in 0..stride by packed_bytes { pack(blocks.filled(last), edit colors, at) }
    }
    :varied => {}
  }

  count_and_remember(row, edit colors, background, tolerance)
}

inline fn is_all(row: [u8], color: u32) -> Bool {
  var at: Size = 0
  while at + block_bytes <= row.size {
    if blocks.mask_of(blocks.load(row, at), pixel => pixel | opaque != color) != 0 { return false }
    at += block_bytes
  }

  others = blocks.mask_of(blocks.load_part(row[at..]), pixel => pixel | opaque != color)
  others & blocks.first_lanes((row.size - at) / 4) == 0
}

inline fn count_and_remember(row: [u8], edit colors: [u8], background: u32, tolerance: u8) -> Size {
  var count: Size = 0, at: Size = 0, packed_at: Size = 0
  while at + block_bytes <= row.size {
    found = mark_block(blocks.load(row, at), edit colors, packed_at, background, tolerance)
    count += found.count_ones()
    (at, packed_at) = (at + block_bytes, packed_at + packed_bytes)
  }

  if at == row.size { return count }
  found = mark_block(blocks.load_part(row[at..]), edit colors, packed_at, background, tolerance)
  count + (found & blocks.first_lanes((row.size - at) / 4)).count_ones()
}

// Returns a bit for each pixel that's content. A block that hasn't changed isn't written again.
inline fn mark_block(
  now: Block,
  edit colors: [u8],
  at: Size,
  background: u32,
  tolerance: u8,
) -> u16 {
  require at + block_bytes <= colors.size

  var gaps = gaps_between(now, blocks.filled(background))
  changes = gaps_between(now, unpacked(colors, at))
  if marks(changes, 0) != 0 {
    pack(now, edit colors, at)
    gaps = larger(gaps, changes)
  }

  marks(gaps, tolerance)
}

inline fn gaps_between(a: Block, b: Block) -> Block {
  var gaps = [u8(0); block_bytes]
  for k in 0..block_bytes { gaps[k] = difference(a[k], b[k]) }
  gaps
}

inline fn larger(a: Block, b: Block) -> Block {
  var bytes = [u8(0); block_bytes]
  for k in 0..block_bytes { bytes[k] = max(a[k], b[k]) }
  bytes
}

// Returns a bit for each pixel whose red, green or blue is over the tolerance.
inline fn marks(gaps: Block, tolerance: u8) -> u16 {
  var excess = [u8(0); block_bytes]
  for k in 0..block_bytes { excess[k] = gaps[k].saturating_sub(tolerance) }
  blocks.mask_of(excess, pixel => pixel & ~opaque != 0)
}

// A slide's alpha is ignored, so it isn't remembered.
const packed_bytes = 3 * block_pixels

inline fn pack(block: Block, edit colors: [u8], at: Size) {
  var packed = [u8(0); block_bytes]
  for k in 0..block_bytes { packed[k] = block[min(k + k / 3, block_bytes - 1)] }
  blocks.store_part(packed, edit colors[at..at + packed_bytes])
}

inline fn unpacked(colors: [u8], at: Size) -> Block {
  require at + block_bytes <= colors.size

  packed = blocks.load(colors, at)
  var block = [u8(0); block_bytes]
  for k in 0..block_bytes { block[k] = packed[k - k / 4] }
  block
}
