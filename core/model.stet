// What every pixel and count has to be, as formulas in exact arithmetic. The claims on the fast
// code are written in these terms, so nothing here may call that code. It covers resizing, the
// finished frame, a slide's content and the interpreter's outline, in that order.

part proofs/model

import ./backing { Backing }
import ./geometry { Extent, Rect, Side }
import ./picture { Color, Picture }
import ./scaling { Alpha }
import ./templates { Template }

pub spec fn rounded(numerator: Int, denominator: Int) -> Int {
  require denominator > 0

  (numerator + denominator / 2) / denominator
}

// Red is channel 0, and alpha is channel 3.
pub spec fn level(picture: Picture, x: Int, y: Int, channel: Int) -> Int {
  claim 0 <= result <= 255

  picture.pixels.get(4 * (y * picture.size.width + x) + channel) else 0
}

// Whether the bytes are one row of the area, counting from the area's top.
pub spec fn is_row_of(row: [u8], picture: Picture, area: Rect, y: Int) -> Bool {
  row.size == 4 * area.width
    and every i in 0..row.size { row[i] == level(picture, area.x + i / 4, area.y + y, i % 4) }
}

// A level as it's resized: a signer's colors are multiplied by their alpha first.
pub spec fn source_level(picture: Picture, alpha: Alpha, x: Int, y: Int, channel: Int) -> Int {
  opaque

  claim 0 <= result <= 255

  if alpha is :ignored or channel == 3 { return level(picture, x, y, channel) }
  rounded(level(picture, x, y, channel) * level(picture, x, y, 3), 255)
}

// New pixel `i`, of a line that's resized from `from` pixels to `to`, lies over a run of sources.
// Each of those is a tap.
pub spec fn run_start(i: Int, from: Side, to: Side) -> Int { i * from / to }

pub spec fn run_size(i: Int, from: Side, to: Side) -> Int {
  ((i + 1) * from).ceil_div(to) - run_start(i, from, to)
}

// How much of the new pixel the first `taps` sources cover, in 256ths.
pub spec fn share(i: Int, from: Side, to: Side, taps: Int) -> Int {
  opaque

  claim 0 <= result <= 256

  covered = (run_start(i, from, to) + taps) * to - i * from
  rounded(256 * min(max(covered, 0), from), from)
}

pub spec fn weight(i: Int, from: Side, to: Side, tap: Int) -> Int {
  share(i, from, to, tap + 1) - share(i, from, to, tap)
}

// The picture resized to a new height, at its old width.
pub spec fn squat(
  picture: Picture,
  alpha: Alpha,
  height: Side,
  x: Int,
  y: Int,
  channel: Int,
) -> Int {
  opaque

  taps = run_size(y, picture.size.height, height)
  rounded(sum_down(picture, alpha, height, x, y, channel, taps), 256)
}

pub spec fn sum_down(
  picture: Picture,
  alpha: Alpha,
  height: Side,
  x: Int,
  y: Int,
  channel: Int,
  taps: Int,
) -> Int {
  if taps <= 0 { return 0 }
  (from, tap) = (picture.size.height, taps - 1)
  source = source_level(picture, alpha, x, run_start(y, from, height) + tap, channel)
  sum_down(picture, alpha, height, x, y, channel, tap) + weight(y, from, height, tap) * source
}

// The picture resized to a new size. A slide comes out opaque.
pub spec fn resized(
  picture: Picture,
  alpha: Alpha,
  to: Extent,
  x: Int,
  y: Int,
  channel: Int,
) -> Int {
  opaque

  if alpha is :ignored and channel == 3 { return 255 }
  taps = run_size(x, picture.size.width, to.width)
  rounded(sum_across(picture, alpha, to, x, y, channel, taps), 256)
}

pub spec fn sum_across(
  picture: Picture,
  alpha: Alpha,
  to: Extent,
  x: Int,
  y: Int,
  channel: Int,
  taps: Int,
) -> Int {
  if taps <= 0 { return 0 }
  (from, tap) = (picture.size.width, taps - 1)
  source = squat(picture, alpha, to.height, run_start(x, from, to.width) + tap, y, channel)
  sum_across(picture, alpha, to, x, y, channel, tap) + weight(x, from, to.width, tap) * source
}

// The slide as it's shown, before the interpreter is drawn over it.
pub spec data Canvas { slide: Picture, shrunk: Shrunk? }
pub spec data Shrunk { place: Rect, surround: Color, captions: [Rect] }

pub spec fn Canvas.level(self, x: Int, y: Int, channel: Int) -> Int {
  opaque

  if channel == 3 { return 255 }
  shrunk = @shrunk else return level(@slide, x, y, channel)
  place = shrunk.place
  if any area in shrunk.captions { area.has_pixel(x, y) } {
    level(@slide, x, y, channel)
  } else if place.has_pixel(x, y) {
    resized(@slide, :ignored, size_of(place), x - place.x, y - place.y, channel)
  } else {
    color_level(shrunk.surround, channel)
  }
}

pub spec fn size_of(area: Rect) -> Extent { Extent { width: area.width, height: area.height } }

pub spec fn color_level(color: Color, channel: Int) -> Int {
  match channel {
    0 => color.red
    1 => color.green
    2 => color.blue
    else => 255
  }
}

// A whole frame, apart from the choice of backing.
pub spec data Scene { canvas: Canvas, signer: Picture, place: Rect, hand_colors: [Color] }

// The interpreter as shown, premultiplied, counting from the top left of its place.
pub spec fn Scene.front(self, x: Int, y: Int, channel: Int) -> Int {
  resized(@signer, :straight, size_of(@place), x, y, channel)
}

pub spec fn backed(backing: Backing, behind: Int) -> Int {
  rounded(behind * (255 - backing.strength) + Int(backing.level) * backing.strength, 255)
}

pub spec fn blended(front: Int, alpha: Int, backing: Backing, behind: Int) -> Int {
  opaque

  front + rounded(backed(backing, behind) * (255 - alpha), 255)
}

pub spec fn Scene.level(self, backing: Backing, x: Int, y: Int, channel: Int) -> Int {
  opaque

  behind = @canvas.level(x, y, channel)
  if channel == 3 or not @place.has_pixel(x, y) { return behind }
  (column, row) = (x - @place.x, y - @place.y)
  blended(@front(column, row, channel), @front(column, row, 3), backing, behind)
}

// Byte `i` of the frame.
pub spec fn Scene.byte(self, backing: Backing, i: Int) -> Int {
  opaque

  stride = 4 * @canvas.slide.size.width
  @level(backing, i % stride / 4, i / stride, i % 4)
}

pub spec fn Scene.is_drawn(self, backing: Backing, pixels: [u8]) -> Bool {
  pixels.size == @canvas.slide.pixels.size
    and every i in 0..pixels.size { pixels[i] == @byte(backing, i) }
}

pub spec fn color_at(picture: Picture, x: Int, y: Int) -> Color {
  Color {
    red: u8(level(picture, x, y, 0)),
    green: u8(level(picture, x, y, 1)),
    blue: u8(level(picture, x, y, 2)),
  }
}

pub spec fn differ(a: Color, b: Color, tolerance: u8) -> Bool {
  not (-tolerance <= Int(a.red) - b.red <= tolerance
    and -tolerance <= Int(a.green) - b.green <= tolerance
    and -tolerance <= Int(a.blue) - b.blue <= tolerance)
}

// There's a point in each cell of a grid of 16 by 16. These give its place, by the cell's number.
pub spec fn point_x(point: Int, size: Extent) -> Int {
  point_in_cell(point % 16, 2 * point, size.width)
}

pub spec fn point_y(point: Int, size: Extent) -> Int {
  point_in_cell(point / 16, 2 * point + 1, size.height)
}

pub spec fn points_outside(captions: [Rect], size: Extent) -> [Int] {
  range_list(0, 256)
    .filter(point => not is_in(captions, point_x(point, size), point_y(point, size)))
}

pub spec fn sample(slide: Picture, point: Int) -> Color {
  opaque

  color_at(slide, point_x(point, slide.size), point_y(point, slide.size))
}

// The colors that count toward the background.
pub spec fn samples(slide: Picture, captions: [Rect]) -> [Color] {
  points_outside(captions, slide.size).map(point => sample(slide, point))
}

// Each seed gives a different number of 4091ths of the way through the cell.
pub spec fn point_in_cell(cell: Int, seed: Int, side: Int) -> Int {
  (4091 * cell + (seed + 100) * (seed + 100) * (seed + 100) % 4091) * side / (16 * 4091)
}

const white = Color { red: 255, green: 255, blue: 255 }

pub spec fn nth(samples: [Color], i: Int) -> Color { samples.get(i) else white }

// Whether over half of the samples are exactly this color.
pub spec fn has_majority(samples: [Color], color: Color) -> Bool {
  2 * range_list(0, samples.size).count(i => nth(samples, i) == color) > samples.size
}

pub spec fn votes(samples: [Color], tolerance: u8, color: Color) -> Int {
  opaque

  range_list(0, samples.size).count(i => not differ(nth(samples, i), color, tolerance))
}

// Of the first `count` samples, the earliest that has the most votes.
pub spec fn leader(samples: [Color], tolerance: u8, count: Int) -> Color {
  claim every i in 0..count {
    votes(samples, tolerance, nth(samples, i)) <= votes(samples, tolerance, result)
  }

  if count <= 1 { return nth(samples, 0) }
  (so_far, next) = (leader(samples, tolerance, count - 1), nth(samples, count - 1))
  if votes(samples, tolerance, next) > votes(samples, tolerance, so_far) { next } else { so_far }
}

// The votes for a color that come from samples with at most this level in a channel.
pub spec fn votes_up_to(
  samples: [Color],
  tolerance: u8,
  color: Color,
  channel: Int,
  top: Int,
) -> Int {
  opaque

  range_list(0, samples.size).count(i => is_vote_up_to(samples, tolerance, color, channel, top, i))
}

pub spec fn is_vote_up_to(
  samples: [Color],
  tolerance: u8,
  color: Color,
  channel: Int,
  top: Int,
  i: Int,
) -> Bool {
  not differ(nth(samples, i), color, tolerance) and color_level(nth(samples, i), channel) <= top
}

// The lowest level, starting at `from`, that has half of a color's votes at or below it.
pub spec fn median(samples: [Color], tolerance: u8, color: Color, channel: Int, from: u8) -> u8 {
  decreases 255 - from

  has_half =
    2 * votes_up_to(samples, tolerance, color, channel, from) >= votes(samples, tolerance, color)
  if has_half or from == 255 { from } else { median(samples, tolerance, color, channel, from + 1) }
}

// The median, in each channel, of the samples that voted for the leader.
pub spec fn background(samples: [Color], tolerance: u8) -> Color {
  if samples.is_empty() { return white }
  winner = leader(samples, tolerance, samples.size)
  Color {
    red: median(samples, tolerance, winner, 0, winner.red.saturating_sub(tolerance)),
    green: median(samples, tolerance, winner, 1, winner.green.saturating_sub(tolerance)),
    blue: median(samples, tolerance, winner, 2, winner.blue.saturating_sub(tolerance)),
  }
}

pub spec fn matches(slide: Picture, template: Template, tolerance: u8, x: Int, y: Int) -> Bool {
  blank = picture_of(template.picture, slide.size) else return false
  not differ(color_at(slide, x, y), color_at(blank, x, y), tolerance)
}

// Only the pixels outside the caption areas count in choosing a template.
pub spec fn matches_in_row(
  slide: Picture,
  template: Template,
  captions: [Rect],
  tolerance: u8,
  y: Int,
) -> Int {
  opaque

  claim 0 <= result <= slide.size.width

  range_list(0, slide.size.width)
    .count(x => is_counted_match(slide, template, captions, tolerance, x, y))
}

pub spec fn is_counted_match(
  slide: Picture,
  template: Template,
  captions: [Rect],
  tolerance: u8,
  x: Int,
  y: Int,
) -> Bool {
  not is_in(captions, x, y) and matches(slide, template, tolerance, x, y)
}

pub spec fn match_count(
  slide: Picture,
  template: Template,
  captions: [Rect],
  tolerance: u8,
) -> Int {
  range_list(0, slide.size.height).sum(y => matches_in_row(slide, template, captions, tolerance, y))
}

pub spec fn pixels_outside(captions: [Rect], size: Extent) -> Int {
  range_list(0, size.height)
    .sum(y => range_list(0, size.width).count(x => not is_in(captions, x, y)))
}

// Whether a quarter of those pixels match the template, and no more match another.
pub spec fn is_closest(
  template: Template,
  slide: Picture,
  all: [Template],
  captions: [Rect],
  tolerance: u8,
) -> Bool {
  count = match_count(slide, template, captions, tolerance)
  4 * count >= pixels_outside(captions, slide.size)
    and every other in all { match_count(slide, other, captions, tolerance) <= count }
}

pub spec fn template_in_use(
  slide: Picture,
  templates: [Template],
  captions: [Rect],
  tolerance: u8,
) -> Int? {
  opaque

  claim if result is some(number) { 0 <= number < templates.size }

  templates.find_where(template => is_closest(template, slide, templates, captions, tolerance))
}

// What the slide would be with no content.
pub spec type Blank = background(Color) | template(Template)

pub spec fn blank_of(
  slide: Picture,
  templates: [Template],
  captions: [Rect],
  tolerance: u8,
) -> Blank {
  number = template_in_use(slide, templates, captions, tolerance)
    else return :background(background(samples(slide, captions), tolerance))
  :template(templates[number])
}

// A slide, with all that decides which of its pixels are content. The first has no `last`.
pub spec data Look { slide: Picture, last: Picture?, blank: Blank, tolerance: u8 }

// Returns none if there are too few bytes, as there are before the first slide.
pub spec fn picture_of(pixels: [u8], size: Extent) -> Picture? {
  if pixels.size == 4 * size.width * size.height { some(Picture { pixels, size }) } else { none }
}

pub spec fn look_at(slide: Picture, last_slide: [u8], blank: Blank, tolerance: u8) -> Look {
  Look { slide, last: picture_of(last_slide, slide.size), blank, tolerance }
}

pub spec fn is_in(areas: [Rect], x: Int, y: Int) -> Bool {
  any area in areas { area.has_pixel(x, y) }
}

pub spec fn Look.is_content(self, x: Int, y: Int) -> Bool {
  color = color_at(@slide, x, y)
  has_changed = @last is some(last) and differ(color, color_at(last, x, y), @tolerance)
  match @blank {
    :background(background) => differ(color, background, @tolerance) or has_changed
    :template(template) => is_in(template.protected, x, y)
      or (not is_in(template.ignored, x, y)
        and (not matches(@slide, template, @tolerance, x, y) or has_changed))
  }
}

pub spec fn Look.content_in_row(self, area: Rect, y: Int) -> Int {
  opaque

  claim 0 <= result <= area.width

  if not (area.y <= y < area.y + area.height) { return 0 }
  range_list(0, area.width).count(x => @is_content(area.x + x, y))
}

pub spec fn Look.content_between(self, area: Rect, top: Int, bottom: Int) -> Int {
  claim 0 <= result <= max(bottom - top, 0) * area.width

  range_list(top, bottom).sum(y => @content_in_row(area, y))
}

pub spec fn Look.content_in(self, area: Rect) -> Int {
  @content_between(area, 0, @slide.size.height)
}

// A pixel on the interpreter's outline, by its own brightness and that of the canvas behind it.
pub spec data Edge { front: Int, behind: Int }

pub spec fn Edge.is_unclear(self, backing: Backing, min_contrast: Int) -> Bool {
  -min_contrast < @front - backed(backing, @behind) < min_contrast
}

pub spec fn luma(red: Int, green: Int, blue: Int) -> Int {
  rounded(54 * red + 183 * green + 19 * blue, 256)
}

// The interpreter's own borders don't make an outline.
pub spec fn Scene.is_gap(self, x: Int, y: Int) -> Bool {
  0 <= x < @place.width and 0 <= y < @place.height and @front(x, y, 3) < 128
}

// Whether a premultiplied pixel counts as a hand's. With no hand colors, every pixel does.
pub spec fn is_hand(red: Int, green: Int, blue: Int, alpha: Int, hand_colors: [Color]) -> Bool {
  opaque

  hand_colors.is_empty()
    or (alpha > 0 and any color in hand_colors {
      -40 <= red * 255 / alpha - color.red <= 40
        and -40 <= green * 255 / alpha - color.green <= 40
        and -40 <= blue * 255 / alpha - color.blue <= 40
    })
}

// The pixel as an edge, if it's a hand's, is at least half opaque and is beside one that isn't.
pub spec fn Scene.edge_at(self, x: Int, y: Int) -> [Edge] {
  opaque

  claim result.size <= 1

  alpha = @front(x, y, 3)
  has_gap = @is_gap(x - 1, y) or @is_gap(x + 1, y) or @is_gap(x, y - 1) or @is_gap(x, y + 1)
  if alpha < 128 or not has_gap { return [] }
  (red, green, blue) = (@front(x, y, 0), @front(x, y, 1), @front(x, y, 2))
  if not is_hand(red, green, blue, alpha, @hand_colors) { return [] }
  (column, row) = (@place.x + x, @place.y + y)
  [
    Edge {
      front: luma(red, green, blue) * 255 / alpha,
      behind: luma(
        @canvas.level(column, row, 0),
        @canvas.level(column, row, 1),
        @canvas.level(column, row, 2),
      ),
    },
  ]
}

// The edges among the first `count` pixels of one of the interpreter's rows.
pub spec fn Scene.edges_in_row(self, y: Int, count: Int) -> [Edge] {
  claim result.size <= max(count, 0)

  if count <= 0 or not (0 <= y < @place.height) { return [] }
  @edges_in_row(y, count - 1) + @edge_at(count - 1, y)
}

// The edges in some of the frame's rows.
pub spec fn Scene.edges_between(self, top: Int, bottom: Int) -> [Edge] {
  decreases bottom - top
  claim result.size <= max(bottom - top, 0) * @place.width

  if bottom <= top { return [] }
  @edges_between(top, bottom - 1) + @edges_in_row(bottom - 1 - @place.y, @place.width)
}

pub spec fn Scene.outline(self) -> [Edge] { @edges_between(0, @canvas.slide.size.height) }

pub spec fn Scene.unclear_with(self, backing: Backing, min_contrast: Int) -> Int {
  @outline().count(edge => edge.is_unclear(backing, min_contrast))
}

pub spec fn Scene.is_clear_with(self, backing: Backing, min_contrast: Int) -> Bool {
  100 * @unclear_with(backing, min_contrast) <= 2 * @outline().size
}

// Whether the backing is clear if any is, and is otherwise within 2% of the clearest.
pub spec fn Scene.is_served_by(self, backing: Backing, min_contrast: Int) -> Bool {
  every other: Backing {
    if @is_clear_with(other, min_contrast) {
      @is_clear_with(backing, min_contrast)
    } else {
      100 * (@unclear_with(backing, min_contrast) - @unclear_with(other, min_contrast))
        <= 2 * @outline().size
    }
  }
}

// Whether it's the weakest backing that's clear, or if none is, the clearest.
pub spec fn Scene.is_best(self, backing: Backing, min_contrast: Int) -> Bool {
  every other: Backing {
    if @is_clear_with(other, min_contrast) {
      @is_clear_with(backing, min_contrast) and backing.strength <= other.strength
    } else {
      @unclear_with(backing, min_contrast) <= @unclear_with(other, min_contrast)
    }
  }
}

// A backing that isn't clear should only give way to one that leaves fewer pixels unclear.
pub spec fn Scene.is_worth_changing(self, last: Backing, next: Backing, min_contrast: Int) -> Bool {
  @is_clear_with(last, min_contrast)
    or @unclear_with(next, min_contrast) < @unclear_with(last, min_contrast)
}
