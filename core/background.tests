import random
import ../tests/plain
import ../tests/samples { gray }

fn background_in(pixels: [u8], size: Extent, captions: [Rect], tolerance: u8) -> Color {
  background_of(Picture { pixels, size }, points_outside(captions, size), tolerance)
}

test "a flat chart doesn't outvote a grainy background" {
  var rng = random.new(1)
  size = Extent { width: 64, height: 64 }
  slide = samples.painted(
    samples.grainy(edit rng, size, gray(128), 4),
    Rect { x: 0, y: 0, width: 64, height: 28 },
    gray(0),
  )
  expect 124 <= background_in(slide.bytes(), size, [], 10).red <= 132
}

test "the background is white if every point is in a caption area, and one point is enough" {
  size = Extent { width: 16, height: 16 }
  (black, top) = (samples.flat(size, gray(0)).bytes(), Rect { x: 0, y: 0, width: 16, height: 15 })
  bottom = Rect { x: 0, y: 15, width: 16, height: 1 }
  expect background_in(black, size, [top, bottom], 10) == Color { red: 255, green: 255, blue: 255 }
  expect background_in(black, size, [top, Rect { ..bottom, width: 15 }], 10)
    == Color { red: 0, green: 0, blue: 0 }
}

const screens = [(640, 360), (1024, 768), (1280, 720), (1920, 1080), (1080, 1920), (2560, 1440)]

// This knows nothing of where the slide is sampled.
test "lines or bars that cover up to a third of a page aren't its background" (seed: u32) {
  var rng = random.new(seed)
  (width, height) = screens[rng.below(screens.size)]
  is_upright = rng.chance(0.5)
  side = if is_upright { width } else { height }

  // Charts mostly divide a side into equal parts.
  pitch = if rng.chance(0.7) { side / (4 * rng.between(1, 16)) } else { rng.between(3, side / 4) }
  (thickness, shift) = (1 + rng.below(pitch / 3), rng.below(pitch))
  marks = List.filled_by(side, at => u8(if (at + shift) % pitch < thickness { 0 } else { 255 }))
  var pixels = List<u8>()
  if is_upright {
    row = List.filled_by(4 * width, i => marks[i / 4])
    for _ in 0..height { pixels.extend(row) }
  } else {
    for level in marks { pixels.grow_by(4 * width, level) }
  }

  expect background_in(pixels, Extent { width, height }, [], 10)
    == Color { red: 255, green: 255, blue: 255 }
}

test "the background is the plain version's" (seed: u32, tolerance: u8) {
  var rng = random.new(seed)
  (size, base) = (samples.any_size(edit rng, 40), samples.any_pixel(edit rng))
  for i in 0..3 {
    slide = samples.grainy(edit rng, size, base, Int(tolerance) * i / 2 + 1)
    captions = List.filled_by(rng.below(4), _ => samples.any_area(edit rng, size))
    expect samples.opaque(background_in(slide.bytes(), size, captions, tolerance))
      == plain.background(slide, tolerance, captions)
  }
}
