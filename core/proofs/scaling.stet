// What the scaler's two passes compute, in terms of the bytes that they're given, and why that's
// what the model says.

part of scaling

// The first pass: byte `i` of several rows is blended into one.

spec fn byte_at(rows: [u8], stride: Int, row: Int, i: Int) -> Int {
  claim 0 <= result <= 255

  rows.get(row * stride + i) else 0
}

spec fn level_at(rows: [u8], stride: Int, alpha: Alpha, row: Int, i: Int) -> Int {
  claim 0 <= result <= 255

  if alpha is :ignored or i % 4 == 3 { return byte_at(rows, stride, row, i) }
  (byte_at(rows, stride, row, i) * byte_at(rows, stride, row, i / 4 * 4 + 3) + 127) / 255
}

spec fn sum_down(rows: [u8], stride: Int, weights: [u16], alpha: Alpha, i: Int, taps: Int) -> Int {
  claim result >= 0

  if taps <= 0 or taps > weights.size { return 0 }
  sum_down(rows, stride, weights, alpha, i, taps - 1)
    + level_at(rows, stride, alpha, taps - 1, i) * weights[taps - 1]
}

spec fn mean_down(rows: [u8], stride: Int, weights: [u16], alpha: Alpha, i: Int) -> Int {
  (128 + sum_down(rows, stride, weights, alpha, i, weights.size)) / 256
}

proof fn sum_down_fits(rows: [u8], stride: Int, weights: [u16], alpha: Alpha, i: Int, taps: Int) {
  require 0 <= taps <= weights.size
  claim sum_down(rows, stride, weights, alpha, i, taps)
    <= 255 * weights[..taps].sum()
    <= 255 * weights.sum()

  if taps > 0 { sum_down_fits(rows, stride, weights, alpha, i, taps - 1) }
}

proof fn transparent_adds_nothing(rows: [u8], stride: Int, weights: [u16], i: Int, taps: Int) {
  require 0 <= i, every row in 0..taps { byte_at(rows, stride, row, i / 4 * 4 + 3) == 0 }
  claim sum_down(rows, stride, weights, :straight, i, taps) == 0

  if taps > 0 { transparent_adds_nothing(rows, stride, weights, i, taps - 1) }
}

proof fn weights_are_shares(weights: [u16], y: Int, from: Side, to: Side, taps: Int) {
  require 0 <= taps <= weights.size
  require every tap in 0..weights.size { weights[tap] == model.weight(y, from, to, tap) }
  claim weights[..taps].sum() == model.share(y, from, to, taps) - model.share(y, from, to, 0)

  if taps > 0 { weights_are_shares(weights, y, from, to, taps - 1) }
}

proof fn sums_down_agree(
  source: Picture,
  alpha: Alpha,
  height: Side,
  y: Int,
  rows: [u8],
  weights: [u16],
  i: Int,
  taps: Int,
) {
  spec stride = 4 * source.size.width
  spec first = model.run_start(y, source.size.height, height)

  require 0 <= taps <= weights.size, 0 <= i, 0 <= first * stride <= source.pixels.size
  require rows == source.pixels[first * stride..]
  require every tap in 0..weights.size {
    weights[tap] == model.weight(y, source.size.height, height, tap)
  }

  claim sum_down(rows, stride, weights, alpha, i, taps)
    == model.sum_down(source, alpha, height, i / 4, y, i % 4, taps)

  if taps > 0 {
    sums_down_agree(source, alpha, height, y, rows, weights, i, taps - 1)
    prove level_at(rows, stride, alpha, taps - 1, i)
      == model.source_level(source, alpha, i / 4, first + taps - 1, i % 4)
  }
}

// The second pass: byte `i` of a new row is blended from several pixels of a wider or narrower one.

spec fn source_byte(row: [u8], from: Side, to: Side, i: Int, tap: Int) -> Int {
  claim 0 <= result <= 255

  row.get(4 * (model.run_start(i / 4, from, to) + tap) + i % 4) else 0
}

spec fn sum_across(row: [u8], from: Side, to: Side, i: Int, taps: Int) -> Int {
  if taps <= 0 { return 0 }
  sum_across(row, from, to, i, taps - 1)
    + source_byte(row, from, to, i, taps - 1) * model.weight(i / 4, from, to, taps - 1)
}

spec fn Scaler.mean_across(self, row: [u8], set_bits: u32, i: Int) -> Int {
  if set_bits == opaque and i % 4 == 3 { return 255 }
  (128 + sum_across(row, @from.width, @to.width, i, @taps)) / 256
}

proof fn sum_across_fits(row: [u8], from: Side, to: Side, i: Int, taps: Int) {
  require 0 <= taps
  claim 0 <= sum_across(row, from, to, i, taps) <= 255 * model.share(i / 4, from, to, taps)

  if taps > 0 {
    sum_across_fits(row, from, to, i, taps - 1)
    model.weight_is_in_range(i / 4, from, to, taps - 1)
  }
}

// The taps past the end of a run have no weight, so it doesn't matter what they pick.
proof fn sums_across_agree(
  source: Picture,
  alpha: Alpha,
  to: Extent,
  y: Int,
  row: [u8],
  x: Int,
  channel: Int,
  taps: Size,
) {
  spec from = source.size.width

  require 0 <= x < to.width, 0 <= channel < 4, 4 * from <= row.size
  require every i in 0..4 * from {
    row[i] == model.squat(source, alpha, to.height, i / 4, y, i % 4)
  }

  claim sum_across(row, from, to.width, 4 * x + channel, taps) == model.sum_across(
    source,
    alpha,
    to,
    x,
    y,
    channel,
    min(taps, model.run_size(x, from, to.width)),
  )

  model.run_is_whole(x, from, to.width)
  if taps > 0 {
    sums_across_agree(source, alpha, to, y, row, x, channel, taps - 1)
  }
}

// Repeated rows: two new rows that lie within a run of identical source rows are the same.

spec fn are_alike(slide: Picture, start: Int, end: Int) -> Bool {
  every row in start..end { is_like(slide, row, start) }
}

spec fn is_like(slide: Picture, row: Int, other: Int) -> Bool {
  every x in 0..slide.size.width {
    every channel in 0..4 {
      model.level(slide, x, row, channel) == model.level(slide, x, other, channel)
    }
  }
}

spec fn lies_within(y: Int, slide: Picture, to: Extent, start: Int, end: Int) -> Bool {
  first = model.run_start(y, slide.size.height, to.height)
  start <= first and first + model.run_size(y, slide.size.height, to.height) <= end
}

proof fn one_more_alike(slide: Picture, start: Int, row: Int) {
  spec stride = 4 * slide.size.width

  require 0 <= start <= row, 0 < row < slide.size.height, are_alike(slide, start, row)
  require slide.pixels[(row - 1) * stride..row * stride]
    == slide.pixels[row * stride..(row + 1) * stride]

  claim are_alike(slide, start, row + 1)
}

proof fn alike_squat(
  slide: Picture,
  to: Extent,
  start: Int,
  end: Int,
  x: Int,
  y: Int,
  channel: Int,
) {
  require 0 <= x < slide.size.width, 0 <= y < to.height, 0 <= channel < 4
  require are_alike(slide, start, end), lies_within(y, slide, to, start, end)
  claim model.squat(slide, :ignored, to.height, x, y, channel)
    == model.level(slide, x, start, channel)

  model.flat_column_is_kept(
    slide,
    :ignored,
    to.height,
    x,
    y,
    channel,
    model.level(slide, x, start, channel),
  )
}

proof fn alike_across(
  slide: Picture,
  to: Extent,
  start: Int,
  end: Int,
  y: Int,
  x: Int,
  channel: Int,
  taps: Int,
) {
  require 0 <= x < to.width, 0 < y < to.height, 0 <= channel < 4
  require taps <= model.run_size(x, slide.size.width, to.width)
  require are_alike(slide, start, end)
  require lies_within(y - 1, slide, to, start, end), lies_within(y, slide, to, start, end)
  claim model.sum_across(slide, :ignored, to, x, y, channel, taps)
    == model.sum_across(slide, :ignored, to, x, y - 1, channel, taps)

  if taps > 0 {
    column = model.run_start(x, slide.size.width, to.width) + taps - 1
    alike_squat(slide, to, start, end, column, y - 1, channel)
    alike_squat(slide, to, start, end, column, y, channel)
    alike_across(slide, to, start, end, y, x, channel, taps - 1)
  }
}

// The tables of weights.

spec fn has_row_weights(weights: [u16], ends: [u32], y: Int, from: Side, to: Side) -> Bool {
  require 0 <= y < ends.size

  start = if y == 0 { 0 } else { ends[y - 1] }
  ends[y] <= weights.size
    and ends[y] - start == model.run_size(y, from, to)
    and every i in start..ends[y] { weights[i] == model.weight(y, from, to, i - start) }
}

// Whether the lanes have one tap's weights, for a block of new pixels that starts at `x`.
spec fn are_weights(lanes: Lanes, x: Int, from: Side, to: Side, tap: Int) -> Bool {
  every k in 0..lane_count { lanes[k] == model.weight(x + k / 2, from, to, tap) }
}
