// Slide frames that have the captions in them, as a caller sees them.

import interpreter { Color, Compositor, Placement, Rect, Settings, Template }
import ./helpers { block, first_placement, play, usual, white, white_with }
import ./plain { Image, Pixel }
import ./samples { flat, gray, painted, transparent }

const box = Rect { x: 13, y: 77, width: 134, height: 10 }

// Shows a slide for 40 frames, with a black caption box on frames 10 to 19 and 30 to 39.
fn with_blinking_box(slide: Image, templates: [Template]) -> List<Placement> {
  var compositor = Compositor(Settings { ..usual, captions: [box], templates })
  captioned = painted(slide, box, gray(0))
  [slide, captioned, slide, captioned].flat_map(shown => play(edit compositor, shown, 10))
}

test "a caption box doesn't make a black panel the background" {
  for placement in with_blinking_box(painted(white(), block(73, 90, 87, 0), gray(0)), []) {
    expect placement.corner == :bottom_left and placement.shrunk_slide is none
  }
}

test "a caption box doesn't change the template in use" {
  pictures = [white(), painted(white(), block(160, 14, 0, 76), gray(0))]
  for placement in with_blinking_box(
    white(),
    pictures.map(each => Template { picture: each.bytes() }),
  ) {
    expect placement.template == 0
    expect placement.corner == :bottom_right and placement.shrunk_slide is none
  }
}

test "a template is in use if a quarter of the pixels outside the caption areas match it" {
  band = block(160, 10, 0, 80)
  slide = painted(painted(white(), block(160, 60, 0, 20), gray(0)), band, gray(each(255, 0)))

  // Areas that overlap leave the same pixels.
  captions = List.filled(each(1, 2), band)
  settings = Settings { ..usual, captions, templates: [Template { picture: white().bytes() }] }
  expect first_placement(settings, slide).template == 0
  expect first_placement(settings, painted(slide, block(1, 1, 0, 0), gray(0))).template is none
}

test "a caption area keeps its pixels beside a shrunk slide, and the whole frame is opaque" {
  area = block(60, 6, 50, 84)
  var slide = painted(white_with([block(160, 1, 0, 10), block(160, 1, 0, 70)]), area, Pixel {
    red: 200,
    green: 0,
    blue: 0,
    alpha: 0,
  })

  for edit pixel in slide.pixels { pixel.alpha = 0 }
  var compositor = Compositor(Settings {
    ..usual,
    surround: Color { red: 10, green: 20, blue: 30 },
    preferred_height: 20,
    captions: [area],
  })

  frame = compositor.compose(slide.bytes(), flat(usual.signer_size, transparent).bytes())
  expect frame.placement.signer_area == block(40, 40, 120, 50)
  expect frame.placement.shrunk_slide == block(120, 68, 0, 8)
  expect frame.pixels.chunk(0, 4) == [10, 20, 30, 255]
  expect frame.pixels.chunk(160 * 89 + 159, 4) == [10, 20, 30, 255]
  expect frame.pixels.chunk(160 * 8, 4) == [255, 255, 255, 255]
  expect frame.pixels.chunk(160 * 84 + 50, 4) == [200, 0, 0, 255]
}
