// Finds a slide's content: the pixels that differ from its background or have just changed.
// Two colors differ if red, green or blue is more than the tolerance apart.

import masks
import ./geometry { Rect }
import ./picture { Color, Picture, difference }

const grid_side = 16
const sample_count = grid_side * grid_side

// Samples the slide on a grid, and returns the first sample that the most others are like. Counting
// exact matches instead would let a flat chart outvote a background with compression noise.
pub simd fn background_of(slide: Picture, tolerance: u8) -> Color {
  var reds = [u8(0); sample_count], greens = [u8(0); sample_count], blues = [u8(0); sample_count]
  for i in 0..sample_count {
    color = slide.color_at(
      (2 * (i % grid_side) + 1) * slide.size.width / (2 * grid_side),
      (2 * (i / grid_side) + 1) * slide.size.height / (2 * grid_side),
    )
    (reds[i], greens[i], blues[i]) = (color.red, color.green, color.blue)
  }

  var winner: Size = 0, most_votes: u16 = 0
  for i in 0..sample_count {
    var votes: u16 = 0
    for k in 0..sample_count {
      gap = max(
        max(difference(reds[k], reds[i]), difference(greens[k], greens[i])),
        difference(blues[k], blues[i]),
      )
      votes += if gap <= tolerance { 1 } else { 0 }
    }

    if votes > most_votes { (winner, most_votes) = (i, votes) }
  }

  Color { red: reds[winner], green: greens[winner], blue: blues[winner] }
}

// Watches one area of the slides. It remembers only that area of the last one.
pub type Watch { area: Rect, last_seen: List<u8> = [] }

pub fn Watch.new(area: Rect) -> Watch { Watch { area } }

// Returns how many of the area's pixels are content. Nothing has changed on the first slide.
pub fn Watch.count_content(edit self, slide: Picture, background: Color, tolerance: u8) -> Size {
  if @last_seen.is_empty() {
    for y in 0..@area.height { @last_seen.extend(slide.row_of(@area, y)) }
  }

  pixel = [background.red, background.green, background.blue, 0]
  var backgrounds = [u8(0); block_bytes]
  for k in 0..block_bytes { backgrounds[k] = pixel[k % 4] }

  var count: Size = 0
  for y in 0..@area.height {
    count += count_in_row(
      slide.row_of(@area, y),
      edit @last_seen.chunk(y, 4 * @area.width),
      backgrounds,
      tolerance,
    )
  }

  count
}

// A block is eight pixels.
const block_bytes = 32
type Block = [u8; block_bytes]

// Counts the row's content, and leaves a copy of the row in `last_seen`.
simd fn count_in_row(row: [u8], edit last_seen: [u8], backgrounds: Block, tolerance: u8) -> Size {
  require row.size == last_seen.size

  var count: Size = 0, at: Size = 0
  while at + block_bytes <= row.size {
    marks =
      masks.bitmask_x32(k => is_marked(row[at + k], last_seen[at + k], backgrounds[k], tolerance))
    for k in 0..block_bytes { last_seen[at + k] = row[at + k] }
    count += marked_pixels(marks)
    at += block_bytes
  }

  var marks: u32 = 0
  for k in 0..row.size - at {
    marks |= u32(is_marked(row[at + k], last_seen[at + k], backgrounds[k], tolerance)) << k
    last_seen[at + k] = row[at + k]
  }

  count + marked_pixels(marks)
}

inline fn is_marked(now: u8, before: u8, background: u8, tolerance: u8) -> Bool {
  max(difference(now, background), difference(now, before)) > tolerance
}

// Given a bit for each byte of a block, counts the pixels whose red, green or blue is marked.
inline fn marked_pixels(marks: u32) -> Size {
  ((marks | (marks >> 1) | (marks >> 2)) & 0x1111_1111).count_ones()
}
