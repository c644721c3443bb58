import random
import ./geometry { Extent }
import ../tests/plain { Image }
import ../tests/samples { gray }

fn count(edit watch: Watch, slide: Image, background: Color) -> Int {
  count_on(edit watch, slide, :background(background))
}

fn count_on(edit watch: Watch, slide: Image, baseline: Baseline) -> Int {
  bytes = slide.bytes()
  var total = 0
  for y in 0..slide.size.height {
    total += watch.count_content(
      Picture { pixels: bytes, size: slide.size },
      y,
      baseline,
      proof_only(none),
    )
  }

  total
}

fn background_in(pixels: [u8], size: Extent, captions: [Rect], tolerance: u8) -> Color {
  background_of(Picture { pixels, size }, points_outside(captions, size), tolerance)
}

test "content is what differs from the background, or has just changed" {
  white = Color { red: 255, green: 255, blue: 255 }
  blank = samples.flat(Extent { width: 30, height: 4 }, gray(255))
  bar = Rect { x: 0, y: 1, width: 30, height: 2 }
  var watch = Watch(Rect { x: 3, y: 0, width: 11, height: 4 }, 10)

  expect count(edit watch, samples.painted(blank, bar, gray(244)), white) == 22
  expect count(edit watch, blank, white) == 22
  expect count(edit watch, blank, white) == 0
  expect count(edit watch, samples.painted(blank, bar, gray(245)), white) == 0
}

test "a flat chart doesn't outvote a grainy background" {
  var rng = random.new(1)
  size = Extent { width: 64, height: 64 }
  slide = samples.painted(
    samples.grainy(edit rng, size, gray(128), 4),
    Rect { x: 0, y: 0, width: 64, height: 28 },
    gray(0),
  )
  expect 124 <= background_in(slide.bytes(), size, [], 10).red <= 132
}

test "a blank page has no content if its grain is within the tolerance" (seed: u32) {
  var rng = random.new(seed)
  size = Extent { width: 48, height: 48 }

  // As in compressed video, most pixels are near the page's color, and a few are up to 9 from it.
  var page = samples.flat(size, gray(rng.between(9, 246)))
  for _ in 0..3 {
    for edit pixel in page.pixels { pixel = samples.grain(edit rng, pixel, 3) }
  }

  var watch = Watch(Rect { x: 0, y: 0, width: size.width, height: size.height }, 10)
  expect count(edit watch, page, background_in(page.bytes(), size, [], 10)) == 0
}

test "the background is white if every point is in a caption area, and one point is enough" {
  size = Extent { width: 16, height: 16 }
  (black, top) = (samples.flat(size, gray(0)).bytes(), Rect { x: 0, y: 0, width: 16, height: 15 })
  bottom = Rect { x: 0, y: 15, width: 16, height: 1 }
  expect background_in(black, size, [top, bottom], 10) == Color { red: 255, green: 255, blue: 255 }
  expect background_in(black, size, [top, Rect { ..bottom, width: 15 }], 10)
    == Color { red: 0, green: 0, blue: 0 }
}

const screens = [(640, 360), (1024, 768), (1280, 720), (1920, 1080), (1080, 1920), (2560, 1440)]

// This knows nothing of where the slide is sampled.
test "lines or bars that cover up to a third of a page aren't its background" (seed: u32) {
  var rng = random.new(seed)
  (width, height) = screens[rng.below(screens.size)]
  is_upright = rng.chance(0.5)
  side = if is_upright { width } else { height }

  // Charts mostly divide a side into equal parts.
  pitch = if rng.chance(0.7) { side / (4 * rng.between(1, 16)) } else { rng.between(3, side / 4) }
  (thickness, shift) = (1 + rng.below(pitch / 3), rng.below(pitch))
  marks = List.filled_by(side, at => u8(if (at + shift) % pitch < thickness { 0 } else { 255 }))
  var pixels = List<u8>()
  if is_upright {
    row = List.filled_by(4 * width, i => marks[i / 4])
    for _ in 0..height { pixels.extend(row) }
  } else {
    for level in marks { pixels.grow_by(4 * width, level) }
  }

  expect background_in(pixels, Extent { width, height }, [], 10)
    == Color { red: 255, green: 255, blue: 255 }
}

test "the background and the counts are the plain version's" (seed: u32, tolerance: u8) {
  var rng = random.new(seed)
  size = samples.any_size(edit rng, 40)
  area = samples.any_area(edit rng, size)
  base = samples.any_pixel(edit rng)
  slides = List.filled_by(3, i => samples.grainy(edit rng, size, base, Int(tolerance) * i / 2 + 1))
  var watch = Watch(area, tolerance)
  for i, slide in slides {
    captions = List.filled_by(rng.below(4), _ => samples.any_area(edit rng, size))
    found = background_in(slide.bytes(), size, captions, tolerance)
    expected = plain.background(slide, tolerance, captions)
    expect found
      == Color { red: u8(expected.red), green: u8(expected.green), blue: u8(expected.blue) }
    expect count(edit watch, slide, found)
      == plain.content_count(slide, slides[max(i - 1, 0)], area, expected, tolerance)
  }
}

test "the counts are the plain version's as rows stay still, become flat or stop being flat" (
  seed: u32,
) {
  var rng = random.new(seed)
  size = Extent { width: 1 + rng.below(70), height: 1 + rng.below(4) }
  area = samples.any_area(edit rng, size)
  var watch = Watch(area, 10), slide = samples.flat(size, gray(255)), before = slide
  for i in 0..12 {
    whole_rows = Rect { ..samples.any_area(edit rng, size), x: 0, width: size.width }
    patch = if rng.chance(0.6) { whole_rows } else { samples.any_area(edit rng, size) }
    var pixel = gray(255 - 6 * rng.below(4))
    pixel.alpha = rng.below(256)
    slide = samples.painted(slide, patch, pixel)
    level: u8 = if rng.chance(0.7) { 249 } else { 237 }
    expect count(edit watch, slide, Color { red: level, green: level, blue: level })
      == plain.content_count(slide, if i == 0 { slide } else { before }, area, gray(level), 10)
    before = slide
  }
}

test "the counts are the plain version's as a template comes and goes" (seed: u32) {
  var rng = random.new(seed)
  size = Extent { width: 1 + rng.below(70), height: 1 + rng.below(4) }
  (area, picture) = (samples.any_area(edit rng, size), samples.grainy(edit rng, size, gray(246), 6))
  ignored = List.filled_by(rng.below(3), _ => samples.any_area(edit rng, size))
  protected = List.filled_by(rng.below(3), _ => samples.any_area(edit rng, size))
  template = Template { picture: picture.bytes(), ignored, protected }
  zones = templates.zones_of(template, size)
  var watch = Watch(area, 10), slide = samples.flat(size, gray(255))
  for i in 0..16 {
    last = slide
    whole_rows = Rect { ..samples.any_area(edit rng, size), x: 0, width: size.width }
    patch = if rng.chance(0.5) { whole_rows } else { samples.any_area(edit rng, size) }
    slide = samples.painted(slide, patch, gray(255 - 6 * rng.below(4)))
    before = if i == 0 { slide } else { last }
    if rng.chance(0.5) {
      expect count_on(edit watch, slide, :template(template, zones))
        == plain.content_count_over(slide, before, area, picture, ignored, protected, 10)
    } else {
      expect count(edit watch, slide, Color { red: 249, green: 249, blue: 249 })
        == plain.content_count(slide, before, area, gray(249), 10)
    }
  }
}
