// Examples of the first position, the moves, the backing, the sizes and the calls, in that order.
// Those of captions, odd frames, pins and templates are in tests/.

import ./tests/helpers {
  blank, busy_bottom_right, first_placement, logged_frames, play, show, usual, white, white_with,
}
import ./tests/plain { Image, Pixel }
import ./tests/samples { flat, gray, painted, transparent }

const caption_band = Rect { x: 4, y: 30, width: 56, height: 4 }

const tiny = Settings {
  slide_size: Extent { width: 64, height: 36 },
  signer_size: Extent { width: 24, height: 24 },
  min_height: 12,
  min_hold_frames: 3,
  captions: [caption_band],
}

fn tiny_slide_with(charts: [Rect]) -> Image {
  var slide = flat(tiny.slide_size, gray(255))
  for chart in charts { slide = painted(slide, chart, gray(90)) }
  slide
}

const right_chart = Rect { x: 44, y: 2, width: 18, height: 26 }
const left_chart = Rect { x: 2, y: 2, width: 18, height: 26 }

fn hand(level: Int) -> Image {
  painted(
    flat(tiny.signer_size, transparent),
    Rect { x: 6, y: 6, width: 12, height: 12 },
    gray(level),
  )
}

const pale = Color { red: 240, green: 215, blue: 200 }

// Long dark hair, a gray top and a pale fist.
fn figure() -> Image {
  var image = flat(usual.signer_size, transparent)
  hair = Pixel { red: 30, green: 20, blue: 20, alpha: 255 }
  image = painted(image, Rect { x: 2, y: 2, width: 10, height: 30 }, hair)
  image = painted(image, Rect { x: 14, y: 10, width: 14, height: 28 }, gray(110))
  painted(image, Rect { x: 31, y: 4, width: 6, height: 6 }, samples.opaque(pale))
}

const speck = Rect { x: 150, y: 80, width: 3, height: 1 }

// Shows one slide for frames 0 to 9, and another for frames 10 to 19.
fn across_a_cut(first: Image, second: Image) -> List<Placement> {
  var compositor = Compositor(usual)
  play(edit compositor, first, 10, figure()) + play(edit compositor, second, 10, figure())
}

// The first position.

test "the interpreter stands clear of the chart, and above the captions" {
  expect first_placement(tiny, tiny_slide_with([right_chart]), hand(120)) == Placement {
    frame: 0,
    corner: :bottom_left,
    signer_area: Rect { x: 0, y: 18, width: 12, height: 12 },
    shrunk_slide: none,
    frames_held: 1,
    backing: :off,
    hidden_pixels: 0,
  }
}

test "the slide shrinks when no corner is free" {
  placement = first_placement(tiny, tiny_slide_with([left_chart, right_chart]), hand(120))
  expect placement.shrunk_slide == Rect { x: 0, y: 0, width: 52, height: 30 }
  expect placement.hidden_pixels == 0
}

const roomy = Settings {
  slide_size: Extent { width: 320, height: 192 },
  signer_size: tiny.signer_size,
  min_height: 60,
  min_hold_frames: 3,
}

const bottom_right_chart = Rect { x: 250, y: 120, width: 70, height: 72 }

test "a chart's gridlines aren't taken for the background" {
  var slide = painted(flat(roomy.slide_size, gray(255)), bottom_right_chart, gray(0))
  for x in 10..240 by 20 {
    slide = painted(slide, Rect { x, y: 0, width: 1, height: 192 }, gray(0))
  }

  expect first_placement(roomy, slide, hand(120)).corner == :top_right
}

test "a faint header doesn't make a pale chart look like blank paper" {
  header = Rect { x: 0, y: 0, width: 320, height: 24 }
  page = painted(flat(roomy.slide_size, gray(255)), header, gray(248))
  expect first_placement(roomy, painted(page, bottom_right_chart, gray(240)), hand(120)).corner
    == :bottom_left
}

test "a page number may be hidden, but only up to the limit" {
  dots = [(0, 0), (63, 0), (0, 20), (63, 20)].map(((x, y)) => Rect { x, y, width: 1, height: 1 })
  var strict = Compositor(Settings { ..tiny, free_per_mille: 6 })
  var lenient = Compositor(Settings { ..tiny, free_per_mille: 7 })
  expect show(edit strict, tiny_slide_with(dots), hand(120)).shrunk_slide is not none
  expect show(edit lenient, tiny_slide_with(dots), hand(120)).shrunk_slide is none
}

test "the first position avoids even a speck" {
  slide = white_with([speck])
  expect across_a_cut(slide, slide).all(placement => placement.corner == :bottom_left)
}

// The moves.

test "a chart that appears behind the interpreter is only hidden until the hold is over" {
  var compositor = Compositor(tiny)
  shown = [tiny_slide_with([])] + List.filled(3, tiny_slide_with([right_chart]))
  placements = shown.map(slide => show(edit compositor, slide, hand(170)))
  expect placements.map(each => (each.corner, each.hidden_pixels))
    == [(:bottom_right, 0), (:bottom_right, 100), (:bottom_right, 100), (:bottom_left, 0)]
}

test "a speck that leaves the corner free moves nobody" {
  for frame, placement in across_a_cut(white(), white_with([speck])) {
    expect placement.corner == :bottom_right and placement.shrunk_slide is none
    expect placement.hidden_pixels == if frame < 10 { 0 } else { 3 }
  }
}

test "a speck that's over the limit moves the interpreter" {
  for frame, placement in across_a_cut(white(), white_with([Rect { ..speck, width: 4 }])) {
    expect placement.corner == if frame < 12 { :bottom_right } else { :bottom_left }
  }
}

test "a shrunk slide gets its size back around the interpreter, if that corner is free" {
  lines = [10, 80].map(y => Rect { x: 0, y, width: 160, height: 1 })
  for frame, placement in across_a_cut(white_with(lines), white_with([speck])) {
    expect placement.corner == :bottom_right
    expect (placement.shrunk_slide is none) == (frame >= 13)
  }
}

// The backing.

test "pale hands get a dark backing on white, and dark hands a light one on black" {
  var on_white = Compositor(tiny), on_black = Compositor(tiny)
  expect show(edit on_white, flat(tiny.slide_size, gray(255)), hand(220)).backing == :dark_50
  expect show(edit on_black, flat(tiny.slide_size, gray(0)), hand(40)).backing == :light_50
}

test "a backing doesn't follow the interpreter to a corner that has no need of it" {
  var compositor = Compositor(Settings { ..tiny, min_hold_frames: 1 })
  shown = [tiny_slide_with([])] + List.filled(3, tiny_slide_with([right_chart]))
  expect shown.map(slide => show(edit compositor, slide, hand(90)).backing)
    == [:off, :light_50, :light_50, :off]
}

fn backing_for_figure(slide_level: Int, hand_colors: [Color]) -> Backing {
  first_placement(Settings { ..usual, hand_colors }, blank(slide_level), figure()).backing
}

test "a pale fist gets the backing that it needs, whatever the hair and the top need" {
  blue = Color { red: 0, green: 0, blue: 255 }
  expect backing_for_figure(255, [pale]) == :dark_50
  expect backing_for_figure(255, [blue, Color { ..pale, red: 200 }]) == :dark_50
  expect backing_for_figure(0, [pale]) == :off
}

test "with no hand colors, the whole outline counts" {
  expect backing_for_figure(255, []) == :off
  expect backing_for_figure(0, []) == :light_75
}

test "a frame with no hand on its outline needs no backing" {
  expect backing_for_figure(each(0, 255), [Color { ..pale, red: 199 }]) == :off
}

test "hands whose brightness swings get one backing that suits them all" {
  var compositor = Compositor(usual)
  (slide, block) = (blank(128), Rect { x: 10, y: 10, width: 20, height: 20 })
  backings = List.filled_by(26, frame => {
    level = if frame % 2 == 1 and frame <= 19 { 156 } else { 100 }
    show(
      edit compositor,
      slide,
      painted(flat(usual.signer_size, transparent), block, gray(level)),
    ).backing
  })

  expect backings[0] == :light_25
  expect backings[1..23] == List.filled(22, Backing.dark_75)
  expect backings[23..] == List.filled(3, Backing.light_25)
  expect logged_frames(edit compositor) == [0, 1, 23]
}

// Blocks of these grays, side by side.
fn blocks_of(levels: [Int]) -> Image {
  var image = flat(usual.signer_size, transparent)
  for at, level in levels {
    image = painted(image, Rect { x: 2 + 13 * at, y: 10, width: 10, height: 10 }, gray(level))
  }

  image
}

test "a backing stays while all are equally unclear, though a position would start with none" {
  var compositor = Compositor(usual), fresh = Compositor(usual)
  (slide, mixed) = (white(), blocks_of([40, 130, 220]))
  for signer in List.filled(10, blocks_of([220])) + List.filled(10, mixed) {
    expect show(edit compositor, slide, signer).backing == :dark_50
  }

  expect logged_frames(edit compositor) == [0]
  expect show(edit fresh, slide, mixed).backing == :off
}

// The sizes of the interpreter and of a shrunk slide.

const full_hd = Extent { width: 1920, height: 1080 }

const wide = Settings {
  slide_size: full_hd,
  signer_size: full_hd,
  min_height: 360,
  preferred_height: 1080,
  min_hold_frames: 3,
}

// Returns the sizes of the interpreter and of a white slide that has a black rule in every corner.
fn sizes_when_shrunk(settings: Settings) -> Text {
  var compositor = Compositor(settings), slide = List.filled(full_hd.byte_count(), u8(255))
  for top in [10, 1070] {
    for at in 1920 * top..1920 * (top + 8) { slide[4 * at..4 * at + 3].fill(0) }
  }

  placement = compositor.compose(slide, List.filled(full_hd.byte_count(), u8(0))).placement
  (signer, shrunk) = (placement.signer_area, placement.shrunk_slide else panic("no corner is free"))
  "{signer.width}x{signer.height} and {shrunk.width}x{shrunk.height}"
}

test "the interpreter gives up height to leave a slide that's worth showing" {
  set_time_limit(120s)
  expect sizes_when_shrunk(wide) == "1280x720 and 640x360"
  expect sizes_when_shrunk(Settings { ..wide, min_shrunk_width: 960 }) == "960x540 and 960x540"
  expect sizes_when_shrunk(Settings { ..wide, min_shrunk_width: 1 }) == "1919x1079 and 1x1"
}

test "settings are refused if the minimum height leaves too narrow a slide" {
  set_time_limit(120s)
  tall = Settings { ..wide, min_height: 721, preferred_height: none }
  expect Compositor(tall) fails :no_room
  expect Compositor(Settings { ..tall, min_shrunk_width: 639 }) fails :no_room
  expect sizes_when_shrunk(Settings { ..tall, min_shrunk_width: 638 }) == "1282x721 and 638x359"
}

test "the least width is a third of the frame's by default, rounded up" {
  // These leave 54 or 53 of the 160 columns.
  width = each(106, 107)
  settings = Settings { ..usual, signer_size: Extent { width, height: 90 }, min_height: 90 }
  if width == 106 {
    expect Compositor(settings) succeeds
  } else {
    expect Compositor(settings) fails :no_room
  }
}

test "a least width that's too large is refused, and the refusal names it" {
  expect Compositor(Settings { ..usual, min_shrunk_width: 120 }) succeeds
  expect Compositor(Settings { ..usual, min_shrunk_width: 121 }) fails :no_room
  expect "{SettingsError.no_room}"
    == "the captions, an interpreter of min_height and a slide of min_shrunk_width don't all fit"
}

test "only the roomiest corner has to leave the least width, and the slide shrinks for that one" {
  // An interpreter on the left leaves 80 columns between them and this area, and one on the
  // right 120.
  settings = Settings {
    ..usual,
    captions: [Rect { x: 120, y: 45, width: 40, height: 2 }],
    min_shrunk_width: 120,
  }

  var compositor = Compositor(settings), slide = white()
  expect Compositor(Settings { ..settings, min_shrunk_width: 121 }) fails :no_room

  slide = painted(slide, Rect { x: 150, y: 0, width: 1, height: 90 }, gray(0))
  expect show(edit compositor, slide, figure()).corner == :bottom_left
  slide = painted(slide, Rect { x: 10, y: 0, width: 1, height: 90 }, gray(0))
  for _ in 0..3 { _ = show(edit compositor, slide, figure()) }
  expect compositor.latest?.corner == :bottom_right
  expect compositor.latest?.shrunk_slide?.width == 120
}

// The settings, the refusals and the log.

test "the default settings stay as callers know them" {
  expect (tiny.color_tolerance, tiny.free_per_mille, tiny.min_contrast) == (10, 2, 48)
  expect tiny.surround == Color { red: 32, green: 32, blue: 32 }
  expect tiny.preferred_height is none and tiny.hand_colors.is_empty()
}

test "settings that can't be met are refused" {
  outside = Rect { ..caption_band, x: 9 }
  expect Compositor(Settings {
    ..tiny,
    captions: [caption_band, outside],
  }) fails :caption_outside_slide(1)

  expect Compositor(Settings { ..tiny, min_height: 31 }) fails :no_room
  expect Compositor(Settings { ..tiny, min_height: 30 }) succeeds
}

test "a frame of the wrong size is refused, and isn't counted" {
  var compositor = Compositor(tiny), out = List.filled(9216, u8(0))
  slide = tiny_slide_with([]).bytes()
  signer = hand(120).bytes()
  expect compositor.compose_into(slide[4..], signer, edit out) fails WrongSize {
    kind: :slide,
    expected: 9216,
    actual: 9212,
  }

  expect compositor.compose_into(slide, [], edit out) fails WrongSize {
    kind: :signer,
    expected: 2304,
    actual: 0,
  }

  expect compositor.compose_into(slide, signer, edit out[1..]) fails WrongSize {
    kind: :output,
    expected: 9216,
    actual: 9215,
  }

  expect compositor.compose_into(slide, signer, edit out).frame == 0
}

test "frames that are refused don't count toward the wait" {
  var compositor = Compositor(usual)
  var placements =
    play(edit compositor, white(), 10) + play(edit compositor, busy_bottom_right(), 1)
  for _ in 0..2 {
    expect compositor.compose(busy_bottom_right().bytes()[4..], figure().bytes()) fails WrongSize {
      kind: :slide,
      ..,
    }
  }

  placements += play(edit compositor, busy_bottom_right(), 9)
  for frame, placement in placements {
    expect placement.corner == if frame < 12 { :bottom_right } else { :bottom_left }
    expect placement.hidden_pixels == if 10 <= frame <= 11 { 200 } else { 0 }
  }
}

test "the log has a line for each change of position or backing" {
  var compositor = Compositor(tiny)
  _ = show(edit compositor, tiny_slide_with([]), hand(120))
  for _ in 0..5 { _ = show(edit compositor, tiny_slide_with([]), hand(220)) }
  for _ in 0..3 {
    _ = show(edit compositor, tiny_slide_with([left_chart, right_chart]), hand(220))
  }

  expect compositor.take_log().map(placement => "{placement}") == [
    "frame 0: bottom_right 12x12+52+18, backing off, 0 pixels hidden",
    "frame 1: bottom_right 12x12+52+18, backing dark_75, 0 pixels hidden",
    "frame 4: bottom_right 12x12+52+18, backing dark_50, 0 pixels hidden",
    "frame 8: bottom_right 12x12+52+18, slide shrunk to 52x30+0+0, backing off, 0 pixels hidden",
  ]

  _ = show(edit compositor, tiny_slide_with([left_chart, right_chart]), hand(220))
  expect compositor.take_log().is_empty()
}

test "a failure says what's wrong" {
  expect "{SettingsError.caption_outside_slide(1)}" == "caption area 1 isn't inside the slide"
  expect "{WrongSize { kind: :signer, expected: 8, actual: 6 }}"
    == "the signer frame has 6 bytes, and should have 8"
}
