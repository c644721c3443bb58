// Resizes pictures by area: each new pixel is the mean of the pixels that it lies over. Unlike
// point sampling, that doesn't lose a finger or a thin line. It blends down the columns and then
// along the rows, with weights in 256ths, and rounds to bytes after each.

import ./geometry { Extent, Side }
import ./picture { Picture, alpha_mask, divide_by_255 }

// How a source's fourth byte is read. A signer's colors come out multiplied by their alpha, so that
// the color of a transparent pixel, such as a green screen's, can't bleed into the hands.
pub type Alpha = ignored | straight

// A run of source pixels, along one axis, that make one new pixel. The weights add up to 256.
type Span { first: Size, weights: List<u16> }

// Four source pixels in a row, and a weight for each of their bytes.
const window_pixels = 4
const window_bytes = 4 * window_pixels
type Window = [u16; window_bytes]

pub type Scaler {
  from: Extent,
  pub readonly to: Extent,
  rows: List<Span>,
  first_columns: List<u16>,
  windows_per_pixel: Size,
  windows: List<Window>,
}

pub fn Scaler.new(from: Extent, to: Extent) -> Scaler {
  columns = spans(from.width, to.width)
  var windows_per_pixel: Size = 1
  for span in columns {
    windows_per_pixel = max(windows_per_pixel, span.weights.size.ceil_div(window_pixels))
  }

  var windows = List<Window>.filled(to.width * windows_per_pixel, [0; window_bytes])
  for x, span in columns {
    for i, weight in span.weights {
      windows[x * windows_per_pixel + i / window_pixels].chunk(i % window_pixels, 4).fill(weight)
    }
  }

  first_columns = columns.map(span => u16(span.first))
  Scaler {
    from,
    to,
    rows: spans(from.height, to.height),
    first_columns,
    windows_per_pixel,
    windows,
  }
}

// Lengths here are in units that make a source pixel `to` long, and a new pixel `from` long.
fn spans(from: Side, to: Side) -> List<Span> {
  List.filled_by(to, i => {
    start = i * from
    first = start / to
    var weights = List<u16>(), weight_so_far = 0
    for source in first..(start + from).ceil_div(to) {
      covered = min((source + 1) * to - start, from)
      total = (256 * covered + from / 2) / from
      weights.push(u16(total - weight_so_far))
      weight_so_far = total
    }

    Span { first, weights }
  })
}

// Working space for `draw_row`. It's longer than a source row, since a window may run off the end.
pub fn Scaler.new_scratch(self) -> List<u8> {
  List.filled(4 * @from.width + window_bytes * @windows_per_pixel, 0)
}

// Draws row `y` of the resized picture.
pub simd fn Scaler.draw_row(
  self,
  source: Picture,
  alpha: Alpha,
  y: Size,
  edit scratch: [u8],
  edit out: [u8],
) {
  require source.size == @from, y < @to.height, out.size == 4 * @to.width

  span = @rows[y]
  stride = 4 * @from.width
  rows = source.pixels[span.first * stride..(span.first + span.weights.size) * stride]
  match alpha {
    :ignored => blend_rows(rows, span.weights, :ignored, edit scratch[..stride])
    :straight => blend_rows(rows, span.weights, :straight, edit scratch[..stride])
  }

  // One window is enough to shrink by up to three times, and a constant count drops a loop.
  if @windows_per_pixel == 1 {
    blend_columns(scratch, @first_columns, @windows, 1, edit out)
  } else {
    blend_columns(scratch, @first_columns, @windows, @windows_per_pixel, edit out)
  }
}

inline fn blend_rows(rows: [u8], weights: [u16], alpha: Alpha, edit out: [u8]) {
  var at: Size = 0
  while at + 32 <= out.size {
    blend_block<32>(rows, weights, alpha, at, edit out)
    at += 32
  }

  while at + 4 <= out.size {
    blend_block<4>(rows, weights, alpha, at, edit out)
    at += 4
  }
}

// No sum wraps here or in `blend_columns`: it's at most 256 * 255, plus 128 for rounding.
inline fn blend_block<n>(rows: [u8], weights: [u16], alpha: Alpha, at: Size, edit out: [u8]) {
  require at + n <= out.size

  var sums = [u16(128); n], start = at
  for weight in weights {
    block = rows[start..start + n]
    start += out.size
    var bytes = [u8(0); n], factors = [u8(0); n]
    for k in 0..n { bytes[k] = block[k] }
    if alpha is :straight {
      for k in 0..n { factors[k] = bytes[k | 3] }
      for k in 0..n { bytes[k] |= alpha_mask(k) }
      for k in 0..n {
        sums[k] = sums[k] +% divide_by_255(u16(bytes[k]) * u16(factors[k])) *% weight
      }
    } else {
      for k in 0..n { sums[k] = sums[k] +% u16(bytes[k] | alpha_mask(k)) *% weight }
    }
  }

  for k in 0..n { out[at + k] = u8(sums[k] >> 8) }
}

inline fn blend_columns(
  row: [u8],
  first_columns: [u16],
  windows: [Window],
  windows_per_pixel: Size,
  edit out: [u8],
) {
  require out.size == 4 * first_columns.size, windows.size == windows_per_pixel * first_columns.size

  for x, first in first_columns {
    var sums = [u16(0); window_bytes]
    for i in 0..windows_per_pixel {
      at = 4 * Int(first) + window_bytes * i
      bytes = row[at..at + window_bytes]
      weights = windows[x * windows_per_pixel + i]
      for k in 0..window_bytes { sums[k] = sums[k] +% u16(bytes[k]) *% weights[k] }
    }

    var pairs = [u16(0); 8]
    for k in 0..8 { pairs[k] = sums[k] +% sums[k + 8] }
    for k in 0..4 { out[4 * x + k] = u8((pairs[k] +% pairs[k + 4] +% 128) >> 8) }
  }
}
