// Resizes pictures by area: each new pixel is the mean of the pixels that it lies over. Unlike
// point sampling, that doesn't lose a finger or a thin line. It blends down the columns and then
// along the rows, with weights in 256ths, and rounds to bytes after each.

part proofs/scaling

import masks
import ./blocks { Block, Channels, Lanes, block_bytes, block_pixels, lane_count, opaque }
import ./geometry { Extent, Offset, Side, max_side }
import ./model
import ./picture { Picture }

// How a source's fourth byte is read. A signer's colors come out multiplied by their alpha, so that
// the color of a transparent pixel, such as a green screen's, can't bleed into the hands.
pub type Alpha = ignored | straight

// A row is resized a group of new pixels at a time. Each picks its sources out of a window of two
// blocks. If it has more than four, the window moves along for each further four.
const window_pixels = 2 * block_pixels
const window_taps = 4
const last_pick = window_pixels - window_taps
type Taps = Int where 1 <= it <= 65_536  // The longest side, in whole windows.
type Pick = u32 where it <= last_pick

pub type Scaler {
  pub readonly from: Extent,
  pub readonly to: Extent,

  // The weights of each new row's source rows, and where they end in that list.
  row_weights: List<u16>,
  row_ends: List<u32>,
  group_pixels: Int where 1 <= it <= block_pixels,
  taps: Taps,  // The most source pixels that a new one lies over, along a row.
  window_starts: List<u16>,
  picks: List<[Pick; block_pixels]>,
  column_weights: List<Lanes>,  // For each tap of each group.
}
  claim @row_ends.size == @to.height
  claim every y in 0..@to.height {
    has_row_weights(@row_weights, @row_ends, y, @from.height, @to.height)
  }
  claim @taps <= window_taps or @taps % window_taps == 0
  claim every x in 0..@to.width { model.run_size(x, @from.width, @to.width) <= @taps }
  claim @window_starts.size == @to.width.ceil_div(@group_pixels)
    and @picks.size == @window_starts.size
    and @column_weights.size == @taps * @window_starts.size
  claim every group, start in @window_starts {
    start < @from.width and every k in 0..min(@group_pixels, @to.width - group * @group_pixels) {
      start + @picks[group][k] == model.run_start(group * @group_pixels + k, @from.width, @to.width)
    }
  }
  claim every i, lanes in @column_weights {
    are_weights(lanes, i / @taps * @group_pixels, @from.width, @to.width, i % @taps)
  }

pub fn Scaler.new(from: Extent, to: Extent) -> Scaler {
  claim result.from == from and result.to == to

  var row_weights = List<u16>(), row_ends = List<u32>()
  for y in 0..to.height {
    invariant row_ends.size == y and row_weights.size <= y * 65_535
    invariant row_weights.size == if y == 0 { 0 } else { row_ends[y - 1] }
    invariant every done in 0..y {
      has_row_weights(row_weights, row_ends, done, from.height, to.height)
    }

    count = source_count(y, from.height, to.height)
    row_weights.append(List.filled_by(count, tap => weight(y, from.height, to.height, tap)))
    row_ends.push(u32(row_weights.size))
  }

  var taps: Taps = 1
  for x in 0..to.width {
    invariant every done in 0..x { model.run_size(done, from.width, to.width) <= taps }

    taps = max(taps, source_count(x, from.width, to.width))
  }

  if taps > window_taps { taps = taps.round_up(window_taps) }
  group_pixels = min(block_pixels, last_pick * to.width / from.width + 1)
  groups = to.width.ceil_div(group_pixels)
  Scaler {
    from,
    to,
    row_weights,
    row_ends,
    group_pixels,
    taps,
    window_starts: List.filled_by(
      groups,
      group => u16(first_source(group * group_pixels, from.width, to.width)),
    ),
    picks: List.filled_by(
      groups,
      group => picks_from(group * group_pixels, group_pixels, from.width, to.width),
    ),
    column_weights: List.filled_by(
      taps * groups,
      i => weights_from(i / taps * group_pixels, from.width, to.width, i % taps),
    ),
  }
}

// Where each of a group's runs starts, counting from the first one's start.
fn picks_from(x: Offset, count: Int, from: Side, to: Side) -> [Pick; block_pixels] {
  require 1 <= count <= block_pixels, (count - 1) * from <= last_pick * to
  claim every k in 0..count {
    model.run_start(x, from, to) + result[k] == model.run_start(x + k, from, to)
  }

  var picks: [Pick; block_pixels] = [0; block_pixels]
  for k in 0..count {
    picks[k] = u32(first_source(x + k, from, to) - first_source(x, from, to))
  }

  picks
}

fn weights_from(x: Offset, from: Side, to: Side, tap: Offset) -> Lanes {
  claim are_weights(result, x, from, to, tap)

  var lanes = [u16(0); lane_count]
  for k in 0..lane_count { lanes[k] = weight(x + k / 2, from, to, tap) }
  lanes
}

// A group's spare lanes may lie past the end of the line.
type NewPixel = Int where 0 <= it <= max_side + block_pixels

// New pixel `i`, of a line that's resized from `from` pixels to `to`, lies over a run of sources.
fn first_source(i: NewPixel, from: Side, to: Side) -> Int { i * from / to }
fn end_of_sources(i: NewPixel, from: Side, to: Side) -> Int { ((i + 1) * from).ceil_div(to) }

fn source_count(i: NewPixel, from: Side, to: Side) -> Int {
  end_of_sources(i, from, to) - first_source(i, from, to)
}

// The weight of a source in that run, or 0 past its end. Lengths here are in units that make a
// source pixel `to` long, and a new pixel `from` long.
fn weight(i: NewPixel, from: Side, to: Side, tap: Offset) -> u16 {
  claim result == model.weight(i, from, to, tap)

  start = tap * to - i * from % to
  u16(in_256ths(start + to, from) - in_256ths(start, from))
}

fn in_256ths(part: Int, whole: Side) -> Int { (256 * part.clamp(0, whole) + whole / 2) / whole }

// Draws row `y` of the resized picture.
pub fn Scaler.draw_row(
  self,
  source: Picture,
  alpha: Alpha,
  y: Size,
  edit scratch: List<u8>,
  edit out: [u8],
) {
  require source.size == @from, y < @to.height, out.size == 4 * @to.width
  claim is_resized_row(out, source, alpha, @to, y)

  proof model.run_is_whole(y, @from.height, @to.height)

  // The scratch space is longer than a source row, since a window may run off the end.
  scratch.grow_to(4 * (@from.width + @taps + window_pixels), 0)
  weights = @row_weights[if y == 0 { 0 } else { @row_ends[y - 1] }..@row_ends[y]]
  stride = 4 * @from.width
  first = first_source(y, @from.height, @to.height)
  rows = source.pixels[first * stride..]
  prove has_row_weights(@row_weights, @row_ends, y, @from.height, @to.height)
  proof weights_are_shares(weights, y, @from.height, @to.height, weights.size)
  match alpha {
    :ignored => blend_slide_rows(rows, stride, weights, edit scratch)
    :straight => blend_signer_rows(rows, stride, weights, edit scratch)
  }

  prove every i in 0..stride {
    scratch[i] == model.squat(source, alpha, @to.height, i / 4, y, i % 4)
  } by {
    sums_down_agree(source, alpha, @to.height, y, rows, weights, i, weights.size)
  }

  // Memory would be idle while the columns are blended, so that step fetches the next row's
  // sources. The step above has fetched the first of them.
  end = min(end_of_sources(y + 1, @from.height, @to.height), @from.height) - first
  ahead = rows[min(weights.size + 1, end) * stride..end * stride]
  @blend_columns(scratch, ahead, if alpha is :ignored { opaque } else { 0 }, edit out)
  prove every i in 0..out.size { out[i] == model.resized(source, alpha, @to, i / 4, y, i % 4) } by {
    sums_across_agree(source, alpha, @to, y, scratch, i / 4, i % 4, @taps)
  }
}

pub spec fn is_resized_row(row: [u8], source: Picture, alpha: Alpha, to: Extent, y: Int) -> Bool {
  row.size == 4 * to.width
    and every i in 0..row.size { row[i] == model.resized(source, alpha, to, i / 4, y, i % 4) }
}

// Blank space and bar charts have runs of rows that are all alike. Every new row that lies within
// one is the same, so it's resized only once. The run is the source rows from `start` up to `end`.
pub type Repeats { start: Size = 0, end: Size = 0, resized: List<u8> = [] }

pub fn Repeats.new() -> Repeats { Repeats {} }

// Whether it's fit to use for row `y`, as it is if it's new or was last used for the row above.
pub spec fn Repeats.is_ready(self, slide: Picture, to: Extent, y: Int) -> Bool {
  are_alike(slide, @start, @end)
    and @start <= @end
    and (@resized.is_empty()
      or (0 < y <= to.height
        and lies_within(y - 1, slide, to, @start, @end)
        and is_resized_row(@resized, slide, :ignored, to, y - 1)))
}

// Like `draw_row`, for the rows of one slide in order.
pub fn Scaler.draw_slide_row(
  self,
  slide: Picture,
  y: Size,
  edit repeats: Repeats,
  edit scratch: List<u8>,
  edit out: [u8],
) {
  require slide.size == @from, y < @to.height, out.size == 4 * @to.width
  proved require repeats.is_ready(slide, @to, y)
  claim is_resized_row(out, slide, :ignored, @to, y) and repeats.is_ready(slide, @to, y + 1)

  proof model.run_is_whole(y, @from.height, @to.height)
  first = first_source(y, @from.height, @to.height)
  for row in max(first, repeats.end)..end_of_sources(y, @from.height, @to.height) {
    invariant repeats.is_ready(slide, @to, y)
    invariant row == max(first, repeats.end)

    is_repeat = row > 0
      and row == repeats.end
      and are_equal(
        slide.pixels.chunk(row - 1, 4 * @from.width),
        slide.pixels.chunk(row, 4 * @from.width),
      )
    proof if is_repeat { one_more_alike(slide, repeats.start, row) }
    if not is_repeat {
      repeats.start = row
      repeats.resized.clear()
    }

    repeats.end = row + 1
  }

  if repeats.resized.is_empty() {
    @draw_row(slide, :ignored, y, edit scratch, edit out)
    if repeats.start <= first { repeats.resized.extend(out) }
  } else {
    prove model.run_start(y - 1, @from.height, @to.height) <= first
    prove every i in 0..out.size {
      repeats.resized[i] == model.resized(slide, :ignored, @to, i / 4, y, i % 4)
    } by {
      alike_across(
        slide,
        @to,
        repeats.start,
        repeats.end,
        y,
        i / 4,
        i % 4,
        model.run_size(i / 4, @from.width, @to.width),
      )
    }

    out.copy_from(repeats.resized)
  }
}

simd fn are_equal(a: [u8], b: [u8]) -> Bool {
  require a.size == b.size
  claim if result { a == b }

  var at: Size = 0
  while at + block_bytes <= a.size {
    if masks.bitmask_x64(k => a[at + k] != b[at + k]) != 0 { return false }
    at += block_bytes
  }

  a[at..] == b[at..]
}

type Stride = Int where 4 <= it <= 4 * 65_535

// Here and in `blend_columns`, the usual counts are literals so that their loops are unrolled.
simd fn blend_slide_rows(rows: [u8], stride: Stride, weights: [u16], edit out: [u8]) {
  require weights.size <= max_side,
    weights.size * stride <= rows.size,
    stride + block_bytes <= out.size
  proved require stride % 4 == 0 and weights.sum() == 256
  claim every i in 0..stride { out[i] == mean_down(rows, stride, weights, :ignored, i) }

  match weights.size {
    2 => blend_rows(rows, stride, weights, 2, :ignored, edit out)
    3 => blend_rows(rows, stride, weights, 3, :ignored, edit out)
    else => blend_rows(rows, stride, weights, weights.size, :ignored, edit out)
  }
}

simd fn blend_signer_rows(rows: [u8], stride: Stride, weights: [u16], edit out: [u8]) {
  require weights.size <= max_side,
    weights.size * stride <= rows.size,
    stride + block_bytes <= out.size
  proved require stride % 4 == 0 and weights.sum() == 256
  claim every i in 0..stride { out[i] == mean_down(rows, stride, weights, :straight, i) }

  match weights.size {
    2 => blend_rows(rows, stride, weights, 2, :straight, edit out)
    3 => blend_rows(rows, stride, weights, 3, :straight, edit out)
    4 => blend_rows(rows, stride, weights, 4, :straight, edit out)
    else => blend_rows(rows, stride, weights, weights.size, :straight, edit out)
  }
}

inline fn blend_rows(
  rows: [u8],
  stride: Stride,
  weights: [u16],
  count: Offset,
  alpha: Alpha,
  edit out: [u8],
) {
  require weights.size == count, count * stride <= rows.size, stride + block_bytes <= out.size
  proved require stride % 4 == 0 and weights.sum() == 256
  claim every i in 0..stride { out[i] == mean_down(rows, stride, weights, alpha, i) }

  var at: Size = 0
  while at + block_bytes <= stride {
    invariant every i in 0..at { out[i] == mean_down(rows, stride, weights, alpha, i) }

    block = mean_of(rows, stride, at, block_bytes, weights, count, alpha)
    blocks.store(block, edit out, at)
    rows.prefetch(count * stride + at)
    at += block_bytes
  }

  if at < stride {
    block = mean_of(rows, stride, at, stride - at, weights, weights.size, alpha)
    blocks.store(block, edit out, at)
  }
}

// Blends `size` bytes of each row, starting at `at`. Most of a signer's blocks are all transparent
// or all opaque, and need no multiplying by alpha.
inline fn mean_of(
  rows: [u8],
  stride: Stride,
  at: Size,
  size: Size,
  weights: [u16],
  count: Offset,
  alpha: Alpha,
) -> Block {
  require weights.size == count,
    count * stride <= rows.size,
    at + size <= stride,
    size <= block_bytes
  proved require at % 4 == 0 and size % 4 == 0 and weights.sum() == 256
  claim every k in 0..size { result[k] == mean_down(rows, stride, weights, alpha, at + k) }

  var sums = no_sums
  if alpha is :straight {
    var in_any = [u8(0); block_bytes], in_all = [u8(255); block_bytes]
    for tap in 0..count {
      invariant every k in 0..size {
        every done in 0..tap {
          in_all[k] <= byte_at(rows, stride, done, at + k) <= in_any[k]
        }
      }

      block = block_at(rows, stride, tap, at, size)
      for k in 0..block_bytes { in_any[k] |= block[k] }
      for k in 0..block_bytes { in_all[k] &= block[k] }
    }

    if blocks.mask_of(in_any, pixel => pixel & opaque != 0) == 0 {
      prove every k in 0..size { mean_down(rows, stride, weights, alpha, at + k) == 0 } by {
        transparent_adds_nothing(rows, stride, weights, at + k, count)
      }

      return [0; block_bytes]
    }

    if blocks.mask_of(in_all, pixel => pixel < opaque) != 0 {
      for tap in 0..count {
        invariant every k in 0..size {
          sums.at(k) == 128 + sum_down(rows, stride, weights, alpha, at + k, tap)
        }

        prove every k in 0..size {
          sum_down(rows, stride, weights, alpha, at + k, tap + 1) <= 255 * 256
        } by {
          sum_down_fits(rows, stride, weights, alpha, at + k, tap + 1)
        }

        add(
          edit sums,
          blocks.premultiplied(block_at(rows, stride, tap, at, size)),
          [weights[tap]; lane_count],
        )
      }

      return rounded(sums)
    }
  }

  // Any signer's block that gets here is all opaque, so multiplying by alpha would change nothing.
  prove every k in 0..size {
    every tap in 0..count {
      level_at(rows, stride, alpha, tap, at + k) == byte_at(rows, stride, tap, at + k)
    }
  }

  for tap in 0..count {
    invariant every k in 0..size {
      sums.at(k) == 128 + sum_down(rows, stride, weights, alpha, at + k, tap)
    }

    prove every k in 0..size {
      sum_down(rows, stride, weights, alpha, at + k, tap + 1) <= 255 * 256
    } by {
      sum_down_fits(rows, stride, weights, alpha, at + k, tap + 1)
    }

    add(
      edit sums,
      blocks.channels_of(block_at(rows, stride, tap, at, size)),
      [weights[tap]; lane_count],
    )
  }

  rounded(sums)
}

inline fn block_at(rows: [u8], stride: Stride, row: Offset, at: Size, size: Size) -> Block {
  require row * stride + at + size <= rows.size, size <= block_bytes
  claim every k in 0..size { result[k] == byte_at(rows, stride, row, at + k) }

  start = row * stride + at
  if size == block_bytes {
    blocks.load(rows, start)
  } else {
    blocks.load_part(rows[start..start + size])
  }
}

// Prefetches `ahead` as it goes, and ors `set_bits` into each new pixel.
simd fn Scaler.blend_columns(self, row: [u8], ahead: [u8], set_bits: u32, edit out: [u8]) {
  require row.size >= 4 * (@from.width + @taps + window_pixels), out.size == 4 * @to.width
  proved require set_bits is 0 | blocks.opaque
  claim every i in 0..out.size { out[i] == @mean_across(row, set_bits, i) }

  match @taps {
    1 => @blend_groups(row, ahead, 1, 1, set_bits, edit out)
    2 => @blend_groups(row, ahead, 1, 2, set_bits, edit out)
    3 => @blend_groups(row, ahead, 1, 3, set_bits, edit out)
    4 => @blend_groups(row, ahead, 1, 4, set_bits, edit out)
    else => @blend_groups(row, ahead, @taps / window_taps, window_taps, set_bits, edit out)
  }
}

// Each group is stored as a whole block, and the next one overwrites what was spare.
inline fn Scaler.blend_groups(
  self,
  row: [u8],
  ahead: [u8],
  windows: Offset,
  taps: Int,
  set_bits: u32,
  edit out: [u8],
) {
  require 1 <= taps <= window_taps,
    @picks.size == @window_starts.size,
    @column_weights.size == windows * taps * @picks.size
  proved require windows * taps == @taps and (windows == 1 or taps == window_taps)
  proved require row.size >= 4 * (@from.width + @taps + window_pixels) and out.size == 4 * @to.width
  proved require set_bits is 0 | blocks.opaque
  claim every i in 0..out.size { out[i] == @mean_across(row, set_bits, i) }

  (starts, picks, weights) = (@window_starts[..], @picks[..], @column_weights[..])
  step = 4 * @group_pixels
  fetches = ahead.size.ceil_div(block_bytes * starts.size)
  var at: Size = 0
  for group, start in starts {
    invariant at == 4 * group * @group_pixels
    invariant every i in 0..min(at, out.size) { out[i] == @mean_across(row, set_bits, i) }

    spec x = group * @group_pixels
    spec size = min(step, out.size - at)
    var sums = no_sums
    for i in 0..windows {
      sources = row[4 * (Int(start) + window_taps * i)..][..4 * window_pixels]
      var window = [u32(0); window_pixels]
      for k in 0..window_pixels { window[k] = sources.load_le32(4 * k) }
      for tap in 0..taps {
        spec done = i * taps + tap

        invariant every k in 0..size {
          sums.at(k) == 128 + sum_across(row, @from.width, @to.width, at + k, done)
        }

        picked = blocks.block_of(k => window[Int(picks[group][k] + u32(tap))])
        prove every k in 0..size {
          picked[k] == source_byte(row, @from.width, @to.width, at + k, done)
        }

        proof index_splits(group, done, @taps)
        prove are_weights(
          weights[(group * windows + i) * taps + tap],
          x,
          @from.width,
          @to.width,
          done,
        )
        prove every k in 0..size {
          sum_across(row, @from.width, @to.width, at + k, done + 1) <= 255 * 256
        } by {
          sum_across_fits(row, @from.width, @to.width, at + k, done + 1)
        }

        add(edit sums, blocks.channels_of(picked), weights[(group * windows + i) * taps + tap])
      }
    }

    prove every k in 0..size {
      sums.at(k) == 128 + sum_across(row, @from.width, @to.width, at + k, @taps)
    }

    block = with_bits(rounded(sums), set_bits)
    if at + block_bytes <= out.size {
      blocks.store(block, edit out, at)
    } else {
      blocks.store_part(block, edit out[at..])
    }

    at += step
    for i in 0..fetches { ahead.prefetch((group * fetches + i) * block_bytes) }
  }
}

inline fn with_bits(block: Block, bits: u32) -> Block {
  proved require bits is 0 | blocks.opaque
  claim every k in 0..block_bytes {
    result[k] == if bits != 0 and k % 4 == 3 { 255 } else { block[k] }
  }

  pixels = blocks.pixels_of(block)
  blocks.block_of(k => pixels[k] | bits)
}

// The sums are in 256ths, and start at a half so that they round to the nearest.
const no_sums = Channels { red_blue: [128; lane_count], green_alpha: [128; lane_count] }

// The callers prove that no sum which they use wraps, since the weights add up to 256.
inline fn add(edit sums: Channels, channels: Channels, weights: Lanes) {
  claim every k in 0..block_bytes {
    exact = (old sums).at(k) + channels.at(k) * weights[k / 2]
    exact > 65_535 or sums.at(k) == exact
  }

  for k in 0..lane_count {
    sums.red_blue[k] = sums.red_blue[k] +% channels.red_blue[k] *% weights[k]
  }

  for k in 0..lane_count {
    sums.green_alpha[k] = sums.green_alpha[k] +% channels.green_alpha[k] *% weights[k]
  }
}

inline fn rounded(sums: Channels) -> Block {
  claim every k in 0..block_bytes { result[k] == sums.at(k) / 256 }

  var pairs = [u16(0); lane_count]
  for k in 0..lane_count {
    pairs[k] = (sums.red_blue[k] >> 8) | (sums.green_alpha[k] & 0xff00)
  }

  blocks.block_of_pairs(pairs)
}
