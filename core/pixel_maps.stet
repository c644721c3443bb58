// A map has a value for each pixel of a frame, row by row, that says what kind of area it's in. So
// a frame takes no longer for many areas than for one. It ends with enough padding to read whole
// blocks.

import masks
import ./blocks { block_pixels }
import ./geometry { Extent, Rect }
import ./model

pub fn size_for(frame: Extent) -> Size { frame.width * frame.height + block_pixels }

// Gives the value to each pixel that's in one of the areas.
pub fn mark<T: Plain + Equal>(areas: [Rect], value: T, size: Extent, edit map: [T]) {
  proved require map.size >= size.width * size.height
  proved require every area in areas { area.fits_in(size) }
  claim every y in 0..size.height, x in 0..size.width {
    at = y * size.width + x
    map[at] == if model.is_in(areas, x, y) { value } else { (old map)[at] }
  }

  for area in areas { mark_area(area, value, size, edit map) }
}

fn mark_area<T: Plain + Equal>(area: Rect, value: T, size: Extent, edit map: [T]) {
  proved require map.size >= size.width * size.height and area.fits_in(size)
  claim every y in 0..size.height, x in 0..size.width {
    at = y * size.width + x
    map[at] == if area.has_pixel(x, y) { value } else { (old map)[at] }
  }

  for row in area.y..area.bottom() {
    invariant every y in 0..size.height, x in 0..size.width {
      at = y * size.width + x
      map[at] == if y < row and area.has_pixel(x, y) { value } else { (old map)[at] }
    }

    map[row * size.width + area.x..][..area.width].fill(value)
  }
}

// Returns a bit for each of these lanes whose pixel has the value, in the block that starts `map`.
pub inline fn lanes_with<T: Plain + Equal>(map: [T], value: T, lanes: u16) -> u16 {
  require block_pixels <= map.size
  claim every k in 0..64 {
    has_bit(result, k) == (k < block_pixels and has_bit(lanes, k) and map[k] == value)
  }

  masks.bitmask_x16(k => map[k] == value) & lanes
}
