// Measures how well the interpreter stands out from what's behind.
//
// It only looks at the outline, since that's where the interpreter meets the slide. Fingers have a
// lot of outline for their size, so the hands count for much more than they would by area, and
// nothing has to guess at the color of skin.

import masks
import ./backing { Backing, Contrast, backing_count }
import ./geometry { Rect }
import ./picture { Picture, difference }

// A pixel with at least this much alpha is part of the interpreter.
const solid: u8 = 128

// The brightness of each pixel on the outline, and of the pixel behind it.
type Outline { fronts: List<u8> = [], backs: List<u8> = [] }

// Measures a premultiplied signer that's about to be drawn over `area` of the canvas. A pixel is
// unclear if its brightness is less than `min_contrast` from what would be behind it.
pub fn measure(signer: Picture, canvas: Picture, area: Rect, min_contrast: u8) -> Contrast {
  require signer.size.width == area.width, signer.size.height == area.height

  // A neighbor that's outside the picture doesn't make an outline, so the pixel stands in for it.
  whole = Rect { ..area, x: 0, y: 0 }
  var outline = Outline {}
  for y in 0..area.height {
    above = signer.row_of(whole, max(y - 1, 0))
    below = signer.row_of(whole, min(y + 1, area.height - 1))
    outline.add_row(above, signer.row_of(whole, y), below, canvas.row_of(area, y))
  }

  var unclear: [Size; backing_count] = [0; backing_count]
  for backing in Backing.all {
    unclear[Int(backing)] = count_unclear(outline.fronts, outline.backs, backing, min_contrast)
  }

  Contrast { outline: outline.fronts.size, unclear }
}

simd fn Outline.add_row(edit self, above: [u8], row: [u8], below: [u8], behind: [u8]) {
  require row.size >= 4, above.size == row.size, below.size == row.size

  // Blocks of eight pixels cover the middle, where each pixel has a neighbor on both sides.
  var at: Size = 4
  while at + 36 <= row.size {
    var found = 0x8888_8888 & masks.bitmask_x32(k => {
      is_on_outline(row[at + k], above[at + k], below[at + k], row[at + k - 4], row[at + k + 4])
    })

    while found != 0 {
      @add_pixel(row, behind, at + found.trailing_zeros() - 3)
      found &= found - 1
    }

    at += 32
  }

  @add_if_on_outline(above, row, below, behind, 0)
  for start in at..row.size by 4 { @add_if_on_outline(above, row, below, behind, start) }
}

fn Outline.add_if_on_outline(
  edit self,
  above: [u8],
  row: [u8],
  below: [u8],
  behind: [u8],
  start: Size,
) {
  at = start + 3
  if is_on_outline(
    row[at],
    above[at],
    below[at],
    row[max(at - 4, 3)],
    row[min(at + 4, row.size - 1)],
  ) {
    @add_pixel(row, behind, start)
  }
}

inline fn is_on_outline(alpha: u8, above: u8, below: u8, left: u8, right: u8) -> Bool {
  (alpha >= solid) & (min(min(above, below), min(left, right)) < solid)
}

fn Outline.add_pixel(edit self, row: [u8], behind: [u8], start: Size) {
  // Dividing by alpha gives the brightness of the hand itself, and not of its faded edge.
  @fronts.push(u8(brightness(row, start) * 255 / row[start + 3]))
  @backs.push(u8(brightness(behind, start)))
}

// Luma, by the weights of Rec. 709 in 256ths.
fn brightness(row: [u8], start: Size) -> Int {
  (54 * Int(row[start]) + 183 * Int(row[start + 1]) + 19 * Int(row[start + 2]) + 128) >> 8
}

simd fn count_unclear(fronts: [u8], backs: [u8], backing: Backing, min_contrast: u8) -> Size {
  require fronts.size == backs.size

  var count: Size = 0
  for i, front in fronts {
    count += Int(difference(front, backing.over(backs[i])) < min_contrast)
  }

  count
}
