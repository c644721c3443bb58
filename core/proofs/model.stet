// Facts about the formulas, which the other modules' proofs use.

part of model

pub proof fn backing_stays_in_its_rows(scene: Scene, backing: Backing, i: Int) {
  require not (scene.place.y
    <= i / (4 * scene.canvas.slide.size.width)
    < scene.place.y + scene.place.height)
  claim every other: Backing { scene.byte(other, i) == scene.byte(backing, i) }
}

pub proof fn byte_in_row(scene: Scene, backing: Backing, y: Int, i: Int) {
  spec stride = 4 * scene.canvas.slide.size.width

  require 0 <= y, 0 <= i < stride

  claim scene.byte(backing, y * stride + i) == scene.level(backing, i / 4, y, i % 4)
}

// A premultiplied color is still at most its alpha once it has been resized.
pub proof fn color_is_within_alpha(signer: Picture, to: Extent, x: Int, y: Int, channel: Int) {
  claim resized(signer, :straight, to, x, y, channel) <= resized(signer, :straight, to, x, y, 3)

  within_alpha_across(signer, to, x, y, channel, run_size(x, signer.size.width, to.width))
}

proof fn within_alpha_across(signer: Picture, to: Extent, x: Int, y: Int, channel: Int, taps: Int) {
  claim sum_across(signer, :straight, to, x, y, channel, taps)
    <= sum_across(signer, :straight, to, x, y, 3, taps)

  if taps > 0 {
    within_alpha_across(signer, to, x, y, channel, taps - 1)
    weight_is_in_range(x, signer.size.width, to.width, taps - 1)
    column = run_start(x, signer.size.width, to.width) + taps - 1
    within_alpha_down(
      signer,
      to.height,
      column,
      y,
      channel,
      run_size(y, signer.size.height, to.height),
    )
    prove squat(signer, :straight, to.height, column, y, channel)
      <= squat(signer, :straight, to.height, column, y, 3)
  }
}

proof fn within_alpha_down(signer: Picture, height: Side, x: Int, y: Int, channel: Int, taps: Int) {
  claim sum_down(signer, :straight, height, x, y, channel, taps)
    <= sum_down(signer, :straight, height, x, y, 3, taps)

  if taps > 0 {
    within_alpha_down(signer, height, x, y, channel, taps - 1)
    weight_is_in_range(y, signer.size.height, height, taps - 1)
    row = run_start(y, signer.size.height, height) + taps - 1
    prove source_level(signer, :straight, x, row, channel)
      <= source_level(signer, :straight, x, row, 3)
  }
}

pub proof fn edges_join(scene: Scene, top: Int, middle: Int, bottom: Int) {
  require top <= middle <= bottom
  claim scene.edges_between(top, bottom)
    == scene.edges_between(top, middle) + scene.edges_between(middle, bottom)
  decreases bottom - middle

  if middle < bottom { edges_join(scene, top, middle, bottom - 1) }
}

// A run is inside the line, and its weights add up to 256.
pub proof fn run_is_whole(i: Int, from: Side, to: Side) {
  require 0 <= i < to
  claim 0 <= run_start(i, from, to) and 1 <= run_size(i, from, to)
  claim run_start(i, from, to) + run_size(i, from, to) <= from
  claim share(i, from, to, 0) == 0
  claim every taps: Int {
    if taps >= run_size(i, from, to) { share(i, from, to, taps) == 256 }
  }
}

pub proof fn weight_is_in_range(i: Int, from: Side, to: Side, tap: Int) {
  claim 0 <= weight(i, from, to, tap) <= 256
}

// Whether pixel `i` of a resized line lies wholly over the `size` sources from `start` on.
pub spec fn lies_over(i: Int, from: Side, to: Side, start: Int, size: Int) -> Bool {
  0 <= i < to and start * to <= i * from and (i + 1) * from <= (start + size) * to
}

// Resizing keeps a level wherever all of the sources have it.
pub proof fn flat_patch_is_kept(
  picture: Picture,
  alpha: Alpha,
  to: Extent,
  patch: Rect,
  x: Int,
  y: Int,
  channel: Int,
  level: Int,
) {
  require lies_over(x, picture.size.width, to.width, patch.x, patch.width)
  require lies_over(y, picture.size.height, to.height, patch.y, patch.height)
  require is_flat(picture, alpha, patch, channel, level), alpha is :straight or channel != 3
  claim resized(picture, alpha, to, x, y, channel) == level

  run_is_whole(x, picture.size.width, to.width)
  flat_across(
    picture,
    alpha,
    to,
    patch,
    x,
    y,
    channel,
    level,
    run_size(x, picture.size.width, to.width),
  )
}

pub spec fn is_flat(picture: Picture, alpha: Alpha, patch: Rect, channel: Int, level: Int) -> Bool {
  0 <= level and every x in patch.x..patch.x + patch.width, y in patch.y..patch.y + patch.height {
    source_level(picture, alpha, x, y, channel) == level
  }
}

proof fn flat_across(
  picture: Picture,
  alpha: Alpha,
  to: Extent,
  patch: Rect,
  x: Int,
  y: Int,
  channel: Int,
  level: Int,
  taps: Int,
) {
  spec from = picture.size

  require lies_over(x, from.width, to.width, patch.x, patch.width)
  require lies_over(y, from.height, to.height, patch.y, patch.height)
  require is_flat(picture, alpha, patch, channel, level),
    0 <= taps <= run_size(x, from.width, to.width)

  claim sum_across(picture, alpha, to, x, y, channel, taps)
    == level * share(x, from.width, to.width, taps)

  if taps > 0 {
    flat_column_is_kept(
      picture,
      alpha,
      to.height,
      run_start(x, from.width, to.width) + taps - 1,
      y,
      channel,
      level,
    )
    flat_across(picture, alpha, to, patch, x, y, channel, level, taps - 1)
  }
}

pub proof fn flat_column_is_kept(
  picture: Picture,
  alpha: Alpha,
  height: Side,
  x: Int,
  y: Int,
  channel: Int,
  level: Int,
) {
  spec first = run_start(y, picture.size.height, height)
  spec taps = run_size(y, picture.size.height, height)

  require 0 <= y < height, 0 <= level
  require every row in first..first + taps {
    source_level(picture, alpha, x, row, channel) == level
  }

  claim squat(picture, alpha, height, x, y, channel) == level

  run_is_whole(y, picture.size.height, height)
  flat_down(picture, alpha, height, x, y, channel, level, taps)
}

proof fn flat_down(
  picture: Picture,
  alpha: Alpha,
  height: Side,
  x: Int,
  y: Int,
  channel: Int,
  level: Int,
  taps: Int,
) {
  spec first = run_start(y, picture.size.height, height)

  require 0 <= y < height, 0 <= taps
  require every row in first..first + taps {
    source_level(picture, alpha, x, row, channel) == level
  }

  claim sum_down(picture, alpha, height, x, y, channel, taps)
    == level * share(y, picture.size.height, height, taps)

  if taps > 0 {
    flat_down(picture, alpha, height, x, y, channel, level, taps - 1)
  }
}

pub proof fn level_is_drawn(
  scene: Scene,
  backing: Backing,
  pixels: [u8],
  x: Int,
  y: Int,
  channel: Int,
) {
  spec size = scene.canvas.slide.size

  require scene.is_drawn(backing, pixels),
    0 <= x < size.width,
    0 <= y < size.height,
    0 <= channel < 4

  claim pixels.get(4 * (y * size.width + x) + channel) is some(byte)
    and byte == scene.level(backing, x, y, channel)
}

// A color that most samples have exactly is among the leader's voters, and so is their median.
pub proof fn majority_wins(samples: [Color], tolerance: u8, color: Color) {
  require has_majority(samples, color)
  claim background(samples, tolerance) == color

  all = range_list(0, samples.size)
  winner = leader(samples, tolerance, samples.size)
  prove 2 * votes(samples, tolerance, color) > samples.size
  counts_overlap(
    all,
    i => nth(samples, i) == color,
    i => not differ(nth(samples, i), winner, tolerance),
  )
  majority_is_median(samples, tolerance, color, winner, 0, winner.red.saturating_sub(tolerance))
  majority_is_median(samples, tolerance, color, winner, 1, winner.green.saturating_sub(tolerance))
  majority_is_median(samples, tolerance, color, winner, 2, winner.blue.saturating_sub(tolerance))
}

proof fn majority_is_median(
  samples: [Color],
  tolerance: u8,
  color: Color,
  winner: Color,
  channel: Int,
  from: u8,
) {
  require has_majority(samples, color), not differ(color, winner, tolerance)
  require from <= color_level(color, channel), 2 * votes(samples, tolerance, winner) > samples.size
  claim median(samples, tolerance, winner, channel, from) == color_level(color, channel)
  decreases 255 - from

  if from < color_level(color, channel) {
    below_is_a_minority(samples, tolerance, color, winner, channel, from, samples.size)
    majority_is_median(samples, tolerance, color, winner, channel, from + 1)
  }
}

proof fn below_is_a_minority(
  samples: [Color],
  tolerance: u8,
  color: Color,
  winner: Color,
  channel: Int,
  top: Int,
  count: Int,
) {
  spec some_samples = range_list(0, count)

  require not differ(color, winner, tolerance), top < color_level(color, channel), count >= 0

  claim some_samples.count(i => is_vote_up_to(samples, tolerance, winner, channel, top, i))
      + some_samples.count(i => nth(samples, i) == color)
    <= some_samples.count(i => not differ(nth(samples, i), winner, tolerance))

  if count > 0 {
    below_is_a_minority(samples, tolerance, color, winner, channel, top, count - 1)
  }
}

pub spec fn are_same_outside(captions: [Rect], a: Picture, b: Picture) -> Bool {
  a.size == b.size and every y in 0..a.size.height, x in 0..a.size.width {
    is_in(captions, x, y) or color_at(a, x, y) == color_at(b, x, y)
  }
}

pub proof fn captions_leave_the_blank(
  a: Picture,
  b: Picture,
  templates: [Template],
  captions: [Rect],
  tolerance: u8,
) {
  require are_same_outside(captions, a, b)
  claim template_in_use(a, templates, captions, tolerance)
    == template_in_use(b, templates, captions, tolerance)
  claim samples(a, captions) == samples(b, captions)

  prove every point in points_outside(captions, a.size) { sample(a, point) == sample(b, point) }
  prove every template in templates {
    match_count(a, template, captions, tolerance) == match_count(b, template, captions, tolerance)
  } by {
    prove every y in 0..a.size.height {
      matches_in_row(a, template, captions, tolerance, y)
        == matches_in_row(b, template, captions, tolerance, y)
    }
  }
}

pub proof fn captions_leave_the_content(a: Look, b: Look, captions: [Rect], area: Rect) {
  require are_same_outside(captions, a.slide, b.slide),
    identical(a.blank, b.blank),
    a.tolerance == b.tolerance
  require (a.last is none and b.last is none)
    or (a.last is some(a_last)
      and b.last is some(b_last)
      and a_last.size == a.slide.size
      and are_same_outside(captions, a_last, b_last))
  require area.fits_in(a.slide.size), area.avoids(captions)
  claim a.content_in(area) == b.content_in(area)

  prove every x: Int, y: Int { not (area.has_pixel(x, y) and is_in(captions, x, y)) }
  prove every y in 0..a.slide.size.height { a.content_in_row(area, y) == b.content_in_row(area, y) }
}

pub proof fn bare_area_has_no_content(look: Look, area: Rect) {
  require every x: Int, y: Int { not (area.has_pixel(x, y) and look.is_content(x, y)) }
  claim look.content_in(area) == 0

  prove every y in 0..look.slide.size.height { look.content_in_row(area, y) == 0 }
}
