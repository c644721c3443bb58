// The settings and slides that most examples start from, and the ways to play them.

import interpreter { Compositor, Extent, Placement, Rect, Settings }
import ./plain { Image }
import ./samples { flat, gray, painted, transparent }

pub const usual = Settings {
  slide_size: Extent { width: 160, height: 90 },
  signer_size: Extent { width: 40, height: 40 },
  min_height: 40,
  min_hold_frames: 3,
}

pub fn block(width: Int, height: Int, x: Int, y: Int) -> Rect { Rect { x, y, width, height } }

pub fn blank(level: Int) -> Image { flat(usual.slide_size, gray(level)) }
pub fn white() -> Image { blank(255) }
pub fn busy_bottom_right() -> Image { white_with([block(20, 10, 130, 60)]) }

// The marks are black.
pub fn white_with(marks: [Rect]) -> Image {
  var slide = white()
  for mark in marks { slide = painted(slide, mark, gray(0)) }
  slide
}

// Shows one slide for some frames. The interpreter is transparent, unless a picture is given.
pub fn play(
  edit compositor: Compositor,
  slide: Image,
  frame_count: Size,
  signer: Image? = none,
) -> List<Placement> {
  slide_bytes = slide.bytes()
  signer_bytes = (signer else flat(compositor.settings.signer_size, transparent)).bytes()
  List.filled_by(frame_count, _ => compositor.compose(slide_bytes, signer_bytes).placement)
}

// The same, for one frame.
pub fn show(edit compositor: Compositor, slide: Image, signer: Image? = none) -> Placement {
  play(edit compositor, slide, 1, signer)[0]
}

pub fn first_placement(settings: Settings, slide: Image, signer: Image? = none) -> Placement {
  var compositor = Compositor(settings)
  show(edit compositor, slide, signer)
}

pub fn logged_frames(edit compositor: Compositor) -> List<Int> {
  compositor.take_log().map(each => each.frame)
}
