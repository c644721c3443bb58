import random
import ./background
import ./geometry { Extent }
import ./templates { Template }
import ../tests/plain { Image }
import ../tests/samples { gray }

fn count(edit watch: Watch, slide: Image, page: Color) -> Int {
  count_on(edit watch, slide, :background(page))
}

fn count_on(edit watch: Watch, slide: Image, baseline: Baseline) -> Int {
  bytes = slide.bytes()
  var total = 0
  for y in 0..slide.size.height {
    total += watch.count_content(
      Picture { pixels: bytes, size: slide.size },
      y,
      baseline,
      proof_only(none),
    )
  }

  total
}

test "content is what differs from the background, or has just changed" {
  white = Color { red: 255, green: 255, blue: 255 }
  blank = samples.flat(Extent { width: 30, height: 4 }, gray(255))
  bar = Rect { x: 0, y: 1, width: 30, height: 2 }
  var watch = Watch(Rect { x: 3, y: 0, width: 11, height: 4 }, 10)

  expect count(edit watch, samples.painted(blank, bar, gray(244)), white) == 22
  expect count(edit watch, blank, white) == 22
  expect count(edit watch, blank, white) == 0
  expect count(edit watch, samples.painted(blank, bar, gray(245)), white) == 0
}

test "a blank page has no content if its grain is within the tolerance" (seed: u32) {
  var rng = random.new(seed)
  size = Extent { width: 48, height: 48 }

  // As in compressed video, most pixels are near the page's color, and a few are up to 9 from it.
  var page = samples.flat(size, gray(rng.between(9, 246)))
  for _ in 0..3 {
    for edit pixel in page.pixels { pixel = samples.grain(edit rng, pixel, 3) }
  }

  var watch = Watch(Rect { x: 0, y: 0, width: size.width, height: size.height }, 10)
  (bytes, points) = (page.bytes(), background.points_outside([], size))
  found = background.background_of(Picture { pixels: bytes, size }, points, 10)
  expect count(edit watch, page, found) == 0
}

test "the counts are the plain version's" (seed: u32, tolerance: u8) {
  var rng = random.new(seed)
  size = samples.any_size(edit rng, 40)
  area = samples.any_area(edit rng, size)
  base = samples.any_pixel(edit rng)
  slides = List.filled_by(3, i => samples.grainy(edit rng, size, base, Int(tolerance) * i / 2 + 1))
  var watch = Watch(area, tolerance)
  for i, slide in slides {
    captions = List.filled_by(rng.below(4), _ => samples.any_area(edit rng, size))
    page = plain.background(slide, tolerance, captions)
    color = Color { red: u8(page.red), green: u8(page.green), blue: u8(page.blue) }
    expect count(edit watch, slide, color)
      == plain.content_count(slide, slides[max(i - 1, 0)], area, page, tolerance)
  }
}

test "the counts are the plain version's as rows stay still, become flat or stop being flat" (
  seed: u32,
) {
  var rng = random.new(seed)
  size = Extent { width: 1 + rng.below(70), height: 1 + rng.below(4) }
  area = samples.any_area(edit rng, size)
  var watch = Watch(area, 10), slide = samples.flat(size, gray(255)), before = slide
  for i in 0..12 {
    whole_rows = Rect { ..samples.any_area(edit rng, size), x: 0, width: size.width }
    patch = if rng.chance(0.6) { whole_rows } else { samples.any_area(edit rng, size) }
    var pixel = gray(255 - 6 * rng.below(4))
    pixel.alpha = rng.below(256)
    slide = samples.painted(slide, patch, pixel)
    level: u8 = if rng.chance(0.7) { 249 } else { 237 }
    expect count(edit watch, slide, Color { red: level, green: level, blue: level })
      == plain.content_count(slide, if i == 0 { slide } else { before }, area, gray(level), 10)
    before = slide
  }
}

test "the counts are the plain version's as a template comes and goes" (seed: u32) {
  var rng = random.new(seed)
  size = Extent { width: 1 + rng.below(70), height: 1 + rng.below(4) }
  (area, picture) = (samples.any_area(edit rng, size), samples.grainy(edit rng, size, gray(246), 6))
  ignored = List.filled_by(rng.below(3), _ => samples.any_area(edit rng, size))
  protected = List.filled_by(rng.below(3), _ => samples.any_area(edit rng, size))
  template = Template { picture: picture.bytes(), ignored, protected }
  zones = templates.zones_of(template, size)
  var watch = Watch(area, 10), slide = samples.flat(size, gray(255))
  for i in 0..16 {
    last = slide
    whole_rows = Rect { ..samples.any_area(edit rng, size), x: 0, width: size.width }
    patch = if rng.chance(0.5) { whole_rows } else { samples.any_area(edit rng, size) }
    slide = samples.painted(slide, patch, gray(255 - 6 * rng.below(4)))
    before = if i == 0 { slide } else { last }
    if rng.chance(0.5) {
      expect count_on(edit watch, slide, :template(0, template, zones))
        == plain.content_count_over(slide, before, area, picture, ignored, protected, 10)
    } else {
      expect count(edit watch, slide, Color { red: 249, green: 249, blue: 249 })
        == plain.content_count(slide, before, area, gray(249), 10)
    }
  }
}
