// Counts the content in one area of the slides: the pixels that differ from the slide's background
// or its template, or have just changed.

part proofs/content

import ./baseline { Baseline }
import ./blocks { Block, block_bytes, block_pixels, opaque }
import ./compare { color_in, color_of, differs, is_all, unlike }
import ./geometry { Offset, Rect }
import ./model { Look }
import ./picture { Color, Picture }
import ./pixel_maps { lanes_with }
import ./templates { Zone }

// Watches one area of the slides. It remembers only that area of the last one.
pub type Watch {
  pub readonly area: Rect,
  pub readonly tolerance: u8,
  rows: List<Seen>,
  colors: List<u8> = [],
}
  claim @rows.size == @area.height
  claim @colors.size == 3 * @area.width * @area.height + block_bytes
    or (@colors.is_empty() and every seen in @rows { seen is not :varied(_) })

// Whether it remembers the rows above `y` as they are in `slide`, and the rest as they were in
// `last`.
pub spec fn Watch.has_reached(self, y: Int, slide: Picture?, last: Picture?) -> Bool {
  every index in 0..@area.height {
    @remembers(index, if @area.y + index < y { slide } else { last })
  }
}

pub spec fn Watch.has_seen(self, slide: Picture?) -> Bool {
  every index in 0..@area.height { @remembers(index, slide) }
}

// Most rows of a slide's corners are one flat color. Only the others have their pixels in `colors`.
// Most don't change either, and then their count is the same until the background changes.
// A row that was compared with a template has no tally.
type Seen = nothing | flat(u32) | varied(Tally?)
data Tally { background: u32, count: u16 }

pub fn Watch.new(area: Rect, tolerance: u8) -> Watch {
  claim result.area == area and result.tolerance == tolerance and result.has_seen(none)

  Watch { area, tolerance, rows: List.filled(area.height, :nothing) }
}

// Returns how many of the area's pixels are content, in row `y` of the slide. Nothing has changed
// on the first slide.
pub inline fn Watch.count_content(
  edit self,
  slide: Picture,
  y: Size,
  baseline: Baseline,
  last: ProofOnly<Picture?>,
) -> Size {
  spec look = Look { slide, last, blank: baseline.blank(), tolerance: old @tolerance }
  proved require @area.fits_in(slide.size) and @has_reached(y, slide, last)
  proved require baseline.suits(slide.size)
  claim result == look.content_in_row(@area, y) and @has_reached(y + 1, slide, last)
  claim @area == old @area and @tolerance == old @tolerance

  if not (@area.y <= y < @area.bottom()) { return 0 }
  index = y - @area.y
  row = slide.row_of(@area, index)
  match baseline {
    :background(color) => @count_on_background(row, index, color.pixel(), proof_only(look))
    :template(_, template, zones) => {
      picture = Picture { pixels: template.picture, size: slide.size }
      blank_row = picture.row_of(@area, index)
      row_zones = zones[y * slide.size.width + @area.x..]
      count = @count_on_template(row, index, blank_row, row_zones, proof_only(look))
      @remember(row, index, proof_only(look))
      count
    }
  }
}

inline fn Watch.count_on_background(
  edit self,
  row: [u8],
  y: Size,
  background: u32,
  look: ProofOnly<Look>,
) -> Size {
  proved require look.blank == :background(color_of(background)) and @is_next(row, y, look)
  claim result == look.content_in_row(@area, @area.y + y)
    and @has_reached(@area.y + y + 1, look.slide, look.last)
  claim @area == old @area and @tolerance == old @tolerance

  prove @remembers(y, look.last)
  match @rows[y] {
    :flat(color) if is_all(row, color) => {
      proof count_of_flat_row(look, @area, @area.y + y, differs(color, background, @tolerance))
      if differs(color, background, @tolerance) { @area.width } else { 0 }
    }
    :varied(some(tally))
        if tally.background == background and is_same(row, @colors[@start_of(y)..]) => {
      proof count_of_still_row(look, @area, @area.y + y)
      tally.count
    }
    else => @count_and_remember(row, y, background, look)
  }
}

// A row's colors are followed by enough others, or padding, to load them as whole blocks.
fn Watch.start_of(self, y: Offset) -> Size { 3 * @area.width * y }

// This stores each block as it counts it. Calling `remember` afterward would take a second pass
// over the row, which made a frame of video 2 to 3% slower.
simd fn Watch.count_and_remember(
  edit self,
  row: [u8],
  y: Size,
  background: u32,
  look: ProofOnly<Look>,
) -> Size {
  require row.size == 4 * @area.width, y < @area.height
  proved require look.blank == :background(color_of(background)) and @is_next(row, y, look)
  claim result == look.content_in_row(@area, @area.y + y)
    and @has_reached(@area.y + y + 1, look.slide, look.last)
  claim @area == old @area and @tolerance == old @tolerance

  spec (area, frame_y) = (@area, @area.y + y)
  spec still = Look { ..look, last: none }
  prove @remembers(y, look.last)
  (color, seen, tolerance) = (row.load_le32(0) | opaque, @rows[y], @tolerance)
  is_flat = is_all(row, color)
  if is_flat and seen is not :varied(_) {
    @rows[y] = :flat(color)
    has_changed = seen is :flat(last) and differs(color, last, tolerance)
    return if has_changed or differs(color, background, tolerance) { @area.width } else { 0 }
  }

  @make_room()
  edit colors = @colors[@start_of(y)..]
  spec var done = 0
  var count: Size = 0, still_count: Size = 0
  blocks.each_block(row, (at, now, lanes) => {
    invariant at == 4 * done and done <= area.width
    invariant count == range_list(0, done).count(x => look.is_content(area.x + x, frame_y))
    invariant still_count == range_list(0, done).count(x => still.is_content(area.x + x, frame_y))
    invariant every x in 0..done { packed_color(colors, x) == color_in(row, x) }

    // The rest of the row is still the last slide's.
    invariant seen is not :varied(_) or every x in done..area.width {
      packed_color(colors, x) == model.color_at(look.last else look.slide, area.x + x, frame_y)
    }

    spec size = min(block_pixels, area.width - done)
    prove every k in 0..size {
      color_in(now, k) == model.color_at(look.slide, area.x + done + k, frame_y)
    }

    prove lanes.count_ones() == size
    before = seen.block_before(now, colors, at)
    prove every k in 0..size {
      color_in(before, k) == model.color_at(look.last else look.slide, area.x + done + k, frame_y)
    }

    unlike_background = unlike(now, blocks.filled(background), tolerance, lanes)
    changed = unlike(now, before, tolerance, lanes)
    proof blocks.count_bits(
      unlike_background | changed,
      done,
      size,
      x => look.is_content(area.x + x, frame_y),
    )
    proof blocks.count_bits(
      unlike_background,
      done,
      size,
      x => still.is_content(area.x + x, frame_y),
    )
    count += (unlike_background | changed).count_ones()
    still_count += unlike_background.count_ones()
    store_packed(now, lanes, edit colors, at)
    spec done += size
  })

  @rows[y] = if is_flat {
    :flat(color)
  } else {
    :varied(Tally { background, count: u16(still_count) })
  }

  prove @remembers(y, look.slide)

  // Only this row's colors were written, so the other rows are still remembered rightly.
  proof others_are_kept(old self, self, y, look)
  count
}

// A flat row has no shortcut here, since the template's row needn't be flat. But it still needn't
// be stored, so storing is left to `remember`.
simd fn Watch.count_on_template(
  self,
  row: [u8],
  y: Size,
  blank_row: [u8],
  zones: [Zone],
  look: ProofOnly<Look>,
) -> Size {
  require row.size == 4 * @area.width, blank_row.size == row.size, y < @area.height
  require @area.width + block_pixels <= zones.size
  proved require @is_next(row, y, look) and is_template_row(blank_row, zones, look, @area, y)
  claim result == look.content_in_row(@area, @area.y + y)

  spec (area, frame_y) = (@area, @area.y + y)
  prove @remembers(y, look.last)
  (seen, tolerance) = (@rows[y], @tolerance)
  colors: [u8] = if seen is :varied(_) { @colors[@start_of(y)..] } else { [] }
  spec var done = 0
  var count: Size = 0
  blocks.each_block(row, (at, now, lanes) => {
    invariant at == 4 * done and done <= area.width
    invariant count == range_list(0, done).count(x => look.is_content(area.x + x, frame_y))

    spec size = min(block_pixels, area.width - done)
    prove lanes.count_ones() == size
    blank = blocks.load_part(blank_row[at..][..4 * lanes.count_ones()])
    before = seen.block_before(now, colors, at)
    prove every k in 0..size {
      color_in(now, k) == model.color_at(look.slide, area.x + done + k, frame_y)
    }

    prove every k in 0..size { color_in(blank, k) == color_in(blank_row, done + k) }
    prove every k in 0..size {
      color_in(before, k) == model.color_at(look.last else look.slide, area.x + done + k, frame_y)
    }

    differing = unlike(now, blank, tolerance, lanes) | unlike(now, before, tolerance, lanes)
    ignored = lanes_with(zones[at / 4..], Zone.ignored, lanes)
    protected = lanes_with(zones[at / 4..], Zone.protected, lanes)
    found = protected | (differing & ~ignored)
    proof blocks.count_bits(found, done, size, x => look.is_content(area.x + x, frame_y))
    count += found.count_ones()
    spec done += size
  })

  count
}

// Stores a row without counting it, so it has no tally.
simd fn Watch.remember(edit self, row: [u8], y: Size, look: ProofOnly<Look>) {
  require row.size == 4 * @area.width, y < @area.height
  proved require @is_next(row, y, look)
  claim @has_reached(@area.y + y + 1, look.slide, look.last)
  claim @area == old @area and @tolerance == old @tolerance

  color = row.load_le32(0) | opaque
  if is_all(row, color) {
    @rows[y] = :flat(color)
    return
  }

  @make_room()
  edit colors = @colors[@start_of(y)..]
  spec var done = 0
  blocks.each_block(row, (at, now, lanes) => {
    invariant at == 4 * done and done <= row.size / 4
    invariant every x in 0..done { packed_color(colors, x) == color_in(row, x) }

    spec size = min(block_pixels, row.size / 4 - done)
    prove lanes.count_ones() == size
    store_packed(now, lanes, edit colors, at)
    spec done += size
  })

  @rows[y] = :varied(none)
  prove @remembers(y, look.slide)
  proof others_are_kept(old self, self, y, look)
}

inline fn Watch.make_room(edit self) {
  room = 3 * @area.width * @area.height + block_bytes
  if @colors.size < room { @colors = List.filled(room, 0) }
}

// Returns what the last slide had in place of `now`, which is at byte `at` of the row.
inline fn Seen.block_before(self, now: Block, colors: [u8], at: Size) -> Block {
  proved require self is not :varied(_) or at / 4 * 3 + block_bytes <= colors.size

  match self {
    :nothing => now
    :flat(last) => blocks.filled(last)
    :varied(_) => unpacked(colors, at)
  }
}

simd fn is_same(row: [u8], colors: [u8]) -> Bool {
  require row.size / 4 * 3 + block_bytes <= colors.size
  claim if result {
    every x in 0..row.size / 4 { color_in(row, x) == packed_color(colors, x) }
  }

  compare.is_exactly(row, at => unpacked(colors, at))
}

// A slide's alpha is ignored, so only three bytes of each pixel are remembered.
inline fn packed(block: Block) -> Block {
  claim every k in 0..block_pixels { packed_color(result, k) == color_in(block, k) }

  var colors = [u8(0); block_bytes]
  for k in 0..block_bytes { colors[k] = block[min(k + k / 3, block_bytes - 1)] }
  colors
}

// Stores these lanes of the block that's at byte `at` of its row.
inline fn store_packed(block: Block, lanes: u16, edit colors: [u8], at: Size) {
  proved require at / 4 * 3 + block_bytes <= colors.size

  blocks.store_part(packed(block), edit colors[at / 4 * 3..][..3 * lanes.count_ones()])
}

// Returns the block that was at byte `at` of its row.
inline fn unpacked(colors: [u8], at: Size) -> Block {
  require at / 4 * 3 + block_bytes <= colors.size
  claim every k in 0..block_pixels { color_in(result, k) == packed_color(colors, at / 4 + k) }

  bytes = blocks.load(colors, at / 4 * 3)
  var block = [u8(0); block_bytes]
  for k in 0..block_bytes { block[k] = bytes[k - k / 4] }
  block
}
