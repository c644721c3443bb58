// Facts about the formulas, which the other modules' proofs use.

part of model

pub proof fn backing_stays_in_its_rows(scene: Scene, backing: Backing, i: Int) {
  require not (scene.place.y
    <= i / (4 * scene.canvas.slide.size.width)
    < scene.place.y + scene.place.height)
  claim every other: Backing { scene.byte(other, i) == scene.byte(backing, i) }
}

pub proof fn byte_in_row(scene: Scene, backing: Backing, y: Int, i: Int) {
  spec stride = 4 * scene.canvas.slide.size.width

  require 0 <= y, 0 <= i < stride

  claim scene.byte(backing, y * stride + i) == scene.level(backing, i / 4, y, i % 4)

  index_splits(y, i, stride)
}

// A premultiplied color is still at most its alpha once it has been resized.
pub proof fn color_is_within_alpha(signer: Picture, to: Extent, x: Int, y: Int, channel: Int) {
  claim resized(signer, :straight, to, x, y, channel) <= resized(signer, :straight, to, x, y, 3)

  within_alpha_across(signer, to, x, y, channel, run_size(x, signer.size.width, to.width))
}

proof fn within_alpha_across(signer: Picture, to: Extent, x: Int, y: Int, channel: Int, taps: Int) {
  claim sum_across(signer, :straight, to, x, y, channel, taps)
    <= sum_across(signer, :straight, to, x, y, 3, taps)

  if taps > 0 {
    within_alpha_across(signer, to, x, y, channel, taps - 1)
    weight_is_in_range(x, signer.size.width, to.width, taps - 1)
    column = run_start(x, signer.size.width, to.width) + taps - 1
    within_alpha_down(
      signer,
      to.height,
      column,
      y,
      channel,
      run_size(y, signer.size.height, to.height),
    )
    prove squat(signer, :straight, to.height, column, y, channel)
      <= squat(signer, :straight, to.height, column, y, 3)
  }
}

proof fn within_alpha_down(signer: Picture, height: Side, x: Int, y: Int, channel: Int, taps: Int) {
  claim sum_down(signer, :straight, height, x, y, channel, taps)
    <= sum_down(signer, :straight, height, x, y, 3, taps)

  if taps > 0 {
    within_alpha_down(signer, height, x, y, channel, taps - 1)
    weight_is_in_range(y, signer.size.height, height, taps - 1)
    row = run_start(y, signer.size.height, height) + taps - 1
    prove source_level(signer, :straight, x, row, channel)
      <= source_level(signer, :straight, x, row, 3)
  }
}

pub proof fn edges_join(scene: Scene, top: Int, middle: Int, bottom: Int) {
  require top <= middle <= bottom
  claim scene.edges_between(top, bottom)
    == scene.edges_between(top, middle) + scene.edges_between(middle, bottom)
  decreases bottom - middle

  if middle < bottom { edges_join(scene, top, middle, bottom - 1) }
}

// A run is inside the line, and its weights add up to 256.
pub proof fn run_is_whole(i: Int, from: Side, to: Side) {
  require 0 <= i < to
  claim 0 <= run_start(i, from, to) and 1 <= run_size(i, from, to)
  claim run_start(i, from, to) + run_size(i, from, to) <= from
  claim share(i, from, to, 0) == 0
  claim every taps: Int {
    if taps >= run_size(i, from, to) { share(i, from, to, taps) == 256 }
  }
}

pub proof fn weight_is_in_range(i: Int, from: Side, to: Side, tap: Int) {
  claim 0 <= weight(i, from, to, tap) <= 256
}
