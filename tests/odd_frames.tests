// Frames that a capture device drops or garbles, as a caller sees them.

import interpreter { Compositor, Settings, Template }
import ./helpers { blank, block, busy_bottom_right, logged_frames, play, usual, white }
import ./plain { Image }

const slow = Settings { ..usual, min_hold_frames: 90 }

// Of 200 frames, the first 100 are white, the next is the odd one, and the rest are all alike.
fn expect_no_move(edit compositor: Compositor, odd: Image, rest: Image) {
  placements = [(white(), 100), (odd, 1), (rest, 99)].flat_map(
    ((slide, frame_count)) => play(edit compositor, slide, frame_count)
  )
  for placement in placements {
    expect placement.corner == :bottom_right and placement.shrunk_slide is none
  }

  expect logged_frames(edit compositor) == [0]
}

test "one black frame doesn't shrink a white slide, with or without a template or a pin" {
  var compositor = Compositor(Settings {
    ..slow,
    templates: List.filled(each(0, 1), Template { picture: white().bytes() }),
  })

  if each(false, true) { compositor.pin(:bottom_right) }
  expect_no_move(edit compositor, blank(0), white())
}

test "a block that shows for one frame doesn't move the interpreter" {
  var compositor = Compositor(slow)
  expect_no_move(edit compositor, busy_bottom_right(), white())
}

test "a cut with one blended frame doesn't shrink a blank slide" {
  var compositor = Compositor(slow)
  expect_no_move(edit compositor, blank(128), blank(0))
}

test "two odd frames in a row shrink the slide for a hold, unless they're alike" {
  level = each(128, 0)
  var compositor = Compositor(usual)
  placements = play(edit compositor, white(), 10)
    + play(edit compositor, blank(0), 1)
    + play(edit compositor, blank(level), 1)
    + play(edit compositor, white(), 8)
  for frame, placement in placements {
    is_shrunk = level == 128 and 12 <= frame <= 14
    expect placement.corner == :bottom_right
    expect placement.shrunk_slide == if is_shrunk { some(block(120, 68, 0, 11)) } else { none }
  }
}
