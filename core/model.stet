// What every pixel has to be, as formulas in exact arithmetic. The claims on the fast code are
// written in these terms, so nothing here may call that code.

import ./geometry { Extent, Rect, Side }
import ./picture { Color, Picture }
import ./scaling { Alpha }

pub spec fn rounded(numerator: Int, denominator: Int) -> Int {
  require denominator > 0

  (numerator + denominator / 2) / denominator
}

// Red is channel 0, and alpha is channel 3.
pub spec fn level(picture: Picture, x: Int, y: Int, channel: Int) -> Int {
  claim 0 <= result <= 255

  picture.pixels.get(4 * (y * picture.size.width + x) + channel) else 0
}

// A level as it's resized: a signer's colors are multiplied by their alpha first.
pub spec fn source_level(picture: Picture, alpha: Alpha, x: Int, y: Int, channel: Int) -> Int {
  opaque

  claim 0 <= result <= 255

  if alpha is :ignored or channel == 3 { return level(picture, x, y, channel) }
  rounded(level(picture, x, y, channel) * level(picture, x, y, 3), 255)
}

// New pixel `i`, of a line that's resized from `from` pixels to `to`, lies over a run of sources.
// Each of those is a tap.
pub spec fn run_start(i: Int, from: Side, to: Side) -> Int { i * from / to }

pub spec fn run_size(i: Int, from: Side, to: Side) -> Int {
  ((i + 1) * from).ceil_div(to) - run_start(i, from, to)
}

// How much of the new pixel the first `taps` sources cover, in 256ths.
pub spec fn share(i: Int, from: Side, to: Side, taps: Int) -> Int {
  opaque

  claim 0 <= result <= 256

  covered = (run_start(i, from, to) + taps) * to - i * from
  rounded(256 * min(max(covered, 0), from), from)
}

pub spec fn weight(i: Int, from: Side, to: Side, tap: Int) -> Int {
  share(i, from, to, tap + 1) - share(i, from, to, tap)
}

// The picture resized to a new height, at its old width.
pub spec fn squat(
  picture: Picture,
  alpha: Alpha,
  height: Side,
  x: Int,
  y: Int,
  channel: Int,
) -> Int {
  opaque

  taps = run_size(y, picture.size.height, height)
  rounded(sum_down(picture, alpha, height, x, y, channel, taps), 256)
}

pub spec fn sum_down(
  picture: Picture,
  alpha: Alpha,
  height: Side,
  x: Int,
  y: Int,
  channel: Int,
  taps: Int,
) -> Int {
  if taps <= 0 { return 0 }
  (from, tap) = (picture.size.height, taps - 1)
  sum_down(picture, alpha, height, x, y, channel, tap)
    + weight(y, from, height, tap) * source_level(
      picture,
      alpha,
      x,
      run_start(y, from, height) + tap,
      channel,
    )
}

// The picture resized to a new size. A slide comes out opaque.
pub spec fn resized(
  picture: Picture,
  alpha: Alpha,
  to: Extent,
  x: Int,
  y: Int,
  channel: Int,
) -> Int {
  opaque

  if alpha is :ignored and channel == 3 { return 255 }
  taps = run_size(x, picture.size.width, to.width)
  rounded(sum_across(picture, alpha, to, x, y, channel, taps), 256)
}

pub spec fn sum_across(
  picture: Picture,
  alpha: Alpha,
  to: Extent,
  x: Int,
  y: Int,
  channel: Int,
  taps: Int,
) -> Int {
  if taps <= 0 { return 0 }
  (from, tap) = (picture.size.width, taps - 1)
  sum_across(picture, alpha, to, x, y, channel, tap)
    + weight(x, from, to.width, tap) * squat(
      picture,
      alpha,
      to.height,
      run_start(x, from, to.width) + tap,
      y,
      channel,
    )
}

// The slide as it's shown, before the interpreter is drawn over it.
pub spec data Canvas { slide: Picture, shrunk: Shrunk? }
pub spec data Shrunk { place: Rect, surround: Color, captions: [Rect] }

pub spec fn Canvas.level(self, x: Int, y: Int, channel: Int) -> Int {
  opaque

  if channel == 3 { return 255 }
  shrunk = @shrunk else return level(@slide, x, y, channel)
  place = shrunk.place
  if any area in shrunk.captions { area.has_pixel(x, y) } {
    level(@slide, x, y, channel)
  } else if place.has_pixel(x, y) {
    resized(@slide, :ignored, size_of(place), x - place.x, y - place.y, channel)
  } else {
    color_level(shrunk.surround, channel)
  }
}

pub spec fn size_of(area: Rect) -> Extent { Extent { width: area.width, height: area.height } }

pub spec fn color_level(color: Color, channel: Int) -> Int {
  match channel {
    0 => color.red
    1 => color.green
    2 => color.blue
    else => 255
  }
}

// A run is inside the line, and its weights add up to 256.
pub proof fn run_is_whole(i: Int, from: Side, to: Side) {
  require 0 <= i < to
  claim 0 <= run_start(i, from, to) and 1 <= run_size(i, from, to)
  claim run_start(i, from, to) + run_size(i, from, to) <= from
  claim share(i, from, to, 0) == 0
  claim every taps: Int {
    if taps >= run_size(i, from, to) { share(i, from, to, taps) == 256 }
  }
}

pub proof fn weight_is_in_range(i: Int, from: Side, to: Side, tap: Int) {
  claim 0 <= weight(i, from, to, tap) <= 256
}
