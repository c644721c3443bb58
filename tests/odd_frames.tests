// Frames that a capture device drops or garbles, as a caller sees them.

import interpreter { Compositor, Placement, Settings, Template }
import ./cases { busy_bottom_right, usual, white }
import ./plain { Image }
import ./samples { flat, gray, transparent }

const slow = Settings { ..usual, min_hold_frames: 90 }

fn blank(level: Int) -> Image { flat(usual.slide_size, gray(level)) }

// Of 200 frames, the first 100 are white, the next is the odd one, and the rest are all alike.
fn Compositor.expect_no_move(edit self, odd: Image, rest: Image) {
  signer = flat(usual.signer_size, transparent).bytes()
  for (slide, frame_count) in [(white().bytes(), 100), (odd.bytes(), 1), (rest.bytes(), 99)] {
    for _ in 0..frame_count {
      placement = @compose(slide, signer).placement
      expect placement.corner == :bottom_right and placement.shrunk_slide is none
    }
  }

  expect @take_log().map(placement => placement.frame) == [0]
}

test "one black frame doesn't shrink a white slide, with or without a template or a pin" {
  var compositor = Compositor(Settings {
    ..slow,
    templates: List.filled(each(0, 1), Template { picture: white().bytes() }),
  })

  if each(false, true) { compositor.pin(:bottom_right) }
  compositor.expect_no_move(blank(0), white())
}

test "a block that shows for one frame doesn't move the interpreter" {
  var compositor = Compositor(slow)
  compositor.expect_no_move(busy_bottom_right(), white())
}

test "a cut with one blended frame doesn't shrink a blank slide" {
  var compositor = Compositor(slow)
  compositor.expect_no_move(blank(128), blank(0))
}
