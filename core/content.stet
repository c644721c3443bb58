// Finds a slide's content: the pixels that differ from its background or have just changed.
// Two colors differ if red, green or blue is more than the tolerance apart.

import masks
import ./blocks { Block, block_bytes, opaque }
import ./geometry { Rect }
import ./model
import ./picture { Color, Picture, difference }

const grid_side = 16
const sample_count = grid_side * grid_side

// Samples the slide on a grid, and returns the first sample that the most others are like. Counting
// exact matches instead would let a flat chart outvote a background with compression noise.
pub simd fn background_of(slide: Picture, tolerance: u8) -> Color {
  claim result == model.background(slide, tolerance)

  var reds = [u8(0); sample_count], greens = [u8(0); sample_count], blues = [u8(0); sample_count]
  for row in 0..grid_side {
    invariant are_samples(reds, greens, blues, slide, row * grid_side)

    y = (2 * row + 1) * slide.size.height / (2 * grid_side)
    for column in 0..grid_side {
      invariant are_samples(reds, greens, blues, slide, row * grid_side + column)

      color = slide.color_at((2 * column + 1) * slide.size.width / (2 * grid_side), y)
      i = row * grid_side + column
      prove color == model.sample(slide, i)
      (reds[i], greens[i], blues[i]) = (color.red, color.green, color.blue)
    }
  }

  var winner: Size = 0, most_votes = 0
  for i in 0..sample_count {
    invariant winner < sample_count
      and model.sample(slide, winner) == model.leader(slide, tolerance, i)
    invariant if i == 0 {
      winner == 0 and most_votes == 0
    } else {
      most_votes == model.votes(slide, tolerance, model.sample(slide, winner))
    }

    // The winner's own color would get the same votes again.
    if i > 0 and (reds[i], greens[i], blues[i]) == (reds[winner], greens[winner], blues[winner]) {
      continue
    }

    var votes = 0
    spec candidate = model.sample(slide, i)
    for part in 0..sample_count / 64 {
      invariant votes == range_list(0, 64 * part)
        .count(j => not model.differ(model.sample(slide, j), candidate, tolerance))

      at = 64 * part
      voters = masks.bitmask_x64(k => {
        gap = max(difference(reds[at + k], reds[i]), difference(greens[at + k], greens[i]))
        max(gap, difference(blues[at + k], blues[i])) <= tolerance
      })

      proof blocks.count_bits(
        voters,
        at,
        64,
        j => not model.differ(model.sample(slide, j), candidate, tolerance),
      )
      votes += voters.count_ones()
    }

    if votes > most_votes { (winner, most_votes) = (i, votes) }
  }

  Color { red: reds[winner], green: greens[winner], blue: blues[winner] }
}

spec fn are_samples(reds: [u8], greens: [u8], blues: [u8], slide: Picture, count: Int) -> Bool {
  count <= min(reds.size, min(greens.size, blues.size)) and every i in 0..count {
    model.sample(slide, i) == Color { red: reds[i], green: greens[i], blue: blues[i] }
  }
}

// Watches one area of the slides. It remembers only that area of the last one.
pub type Watch { area: Rect, tolerance: u8, rows: List<Seen>, colors: List<u8> = [] }

// Most rows of a slide's corners are one flat color. Only the others have their pixels in `colors`.
// Most don't change either, and then their count is the same until the background changes.
type Seen = nothing | flat(u32) | varied(Tally?)
data Tally { background: u32, count: u16 }

pub fn Watch.new(area: Rect, tolerance: u8) -> Watch {
  Watch { area, tolerance, rows: List.filled(area.height, :nothing) }
}

// Returns how many of the area's pixels are content, in row `y` of the slide. Nothing has changed
// on the first slide.
pub inline fn Watch.count_content(edit self, slide: Picture, y: Size, background: Color) -> Size {
  if not (@area.y <= y < @area.bottom()) { return 0 }
  (index, pixel) = (y - @area.y, background.pixel())
  row = slide.row_of(@area, index)
  match @rows[index] {
    :flat(color) if is_all(row, color) => if differs(color, pixel, @tolerance) {
      @area.width
    } else {
      0
    }
    :varied(some(tally)) if tally.background == pixel and is_same(row, @colors_of(index)) =>
      tally.count
    else => @recount(row, index, pixel)
  }
}

// A row's colors are followed by enough others, or padding, to load them as whole blocks.
fn Watch.colors_of(self, y: Size) -> edit [u8] { @colors[3 * @area.width * y..] }

simd fn Watch.recount(edit self, row: [u8], y: Size, background: u32) -> Size {
  require row.size == 4 * @area.width

  (color, seen, tolerance) = (row.load_le32(0) | opaque, @rows[y], @tolerance)
  is_flat = is_all(row, color)
  if is_flat and seen is not :varied(_) {
    @rows[y] = :flat(color)
    has_changed = seen is :flat(last) and differs(color, last, tolerance)
    return if has_changed or differs(color, background, tolerance) { @area.width } else { 0 }
  }

  if @colors.is_empty() {
    @colors = List.filled(3 * @area.width * @area.height + block_bytes, 0)
  }

  edit colors = @colors_of(y)
  var count: Size = 0, still_count: Size = 0
  blocks.each_block(row, (at, now, lanes) => {
    before = match seen {
      :nothing => now
      :flat(last) => blocks.filled(last)
      :varied(_) => unpacked(colors, at)
    }

    unlike_background = marks(gaps_between(now, blocks.filled(background)), tolerance) & lanes
    changed = marks(gaps_between(now, before), tolerance) & lanes
    count += (unlike_background | changed).count_ones()
    still_count += unlike_background.count_ones()
    blocks.store_part(packed(now), edit colors[at / 4 * 3..][..3 * lanes.count_ones()])
  })

  @rows[y] = if is_flat {
    :flat(color)
  } else {
    :varied(Tally { background, count: u16(still_count) })
  }

  count
}

simd fn is_all(row: [u8], color: u32) -> Bool { matches(row, _ => blocks.filled(color)) }

simd fn is_same(row: [u8], colors: [u8]) -> Bool {
  require row.size / 4 * 3 + block_bytes <= colors.size

  matches(row, at => unpacked(colors, at))
}

// Whether the row has exactly these colors. Most do, so it doesn't stop early.
inline fn matches(row: [u8], expected_at: fn(Size) -> Block) -> Bool {
  var unlike = [u8(0); block_bytes], at: Size = 0
  while at + block_bytes <= row.size {
    (now, expected) = (blocks.load(row, at), expected_at(at))
    for k in 0..block_bytes { unlike[k] |= now[k] ^ expected[k] }
    at += block_bytes
  }

  if marks(unlike, 0) != 0 { return false }
  if at == row.size { return true }
  last = gaps_between(blocks.load_part(row[at..]), expected_at(at))
  marks(last, 0) & blocks.first_lanes((row.size - at) / 4) == 0
}

inline fn differs(a: u32, b: u32, tolerance: u8) -> Bool {
  a != b
    and [0, 8, 16].any(
      shift => difference(u8((a >> shift) & 255), u8((b >> shift) & 255)) > tolerance
    )
}

inline fn gaps_between(a: Block, b: Block) -> Block {
  var gaps = [u8(0); block_bytes]
  for k in 0..block_bytes { gaps[k] = difference(a[k], b[k]) }
  gaps
}

// Returns a bit for each pixel whose red, green or blue is over the tolerance.
inline fn marks(gaps: Block, tolerance: u8) -> u16 {
  var excess = [u8(0); block_bytes]
  for k in 0..block_bytes { excess[k] = gaps[k].saturating_sub(tolerance) }
  blocks.mask_of(excess, pixel => pixel & ~opaque != 0)
}

// A slide's alpha is ignored, so only three bytes of each pixel are remembered.
inline fn packed(block: Block) -> Block {
  var colors = [u8(0); block_bytes]
  for k in 0..block_bytes { colors[k] = block[min(k + k / 3, block_bytes - 1)] }
  colors
}

// Returns the block that was at byte `at` of its row.
inline fn unpacked(colors: [u8], at: Size) -> Block {
  bytes = blocks.load(colors, at / 4 * 3)
  var block = [u8(0); block_bytes]
  for k in 0..block_bytes { block[k] = bytes[k - k / 4] }
  block
}
