// Compares large frames with the plain version in a built program. Unlike the tests, that runs the
// real vector instructions, on several threads.

import interpreter { Backing, Color, Compositor, Corner, Extent, Frame, Rect, Settings, Template }
import random { Rng }
import ../bench/recording { Recording }
import ../demo/scene
import ../tests/plain { Image, Panel, Pixel }

data Mismatch { slide_size: Extent, what: Text }

fn image_of(bytes: [u8], size: Extent) -> Image {
  pixels = bytes.chunks(4)
    .map(pixel => Pixel { red: pixel[0], green: pixel[1], blue: pixel[2], alpha: pixel[3] })
  Image { size, pixels }
}

fn compare(settings: Settings, slide: [u8], signer: [u8], should_shrink: Bool) {
  var compositor = Compositor(settings)
  frame = compositor.compose(slide, signer)
  placement = frame.placement
  if (placement.shrunk_slide is not none) != should_shrink {
    fail Mismatch { slide_size: settings.slide_size, what: "{placement}" }
  }

  compare_pixels(settings, slide, signer, frame)
}

fn compare_pixels(settings: Settings, slide: [u8], signer: [u8], frame: Frame) {
  placement = frame.placement
  expected = plain.composed(
    image_of(slide, settings.slide_size),
    image_of(signer, settings.signer_size),
    placement.signer_area,
    Panel(placement.backing),
    placement.shrunk_slide,
    Pixel { red: 32, green: 32, blue: 32, alpha: 255 },
    settings.captions,
  )

  if frame.pixels != expected.bytes() {
    fail Mismatch { slide_size: settings.slide_size, what: "pixels" }
  }
}

// Plays the start of the benchmark's talk. It compares the frames around a cut to a full slide, in
// the fade from that to a chart, and as the slide gets its size back.
fn compare_talk() {
  var recording = Recording(1), compositor = Compositor(recording.settings())
  var before = List<u8>(), shrunk_count = 0
  (settings, compared) = (recording.settings(), [1, 449, 450, 451, 452, 905, 915, 916, 917, 999])
  for number in 0..1000 {
    if compared.has(number) { before = copy recording.slide() }
    recording.advance()
    frame = compositor.compose(recording.slide(), recording.signer())
    if not compared.has(number) { continue }

    compare_pixels(settings, recording.slide(), recording.signer(), frame)
    if frame.placement.shrunk_slide is not none {
      shrunk_count += 1
      continue
    }

    slide = image_of(recording.slide(), settings.slide_size)
    last = image_of(before, settings.slide_size)
    area = frame.placement.signer_area
    background = plain.background(slide, 10, settings.captions)
    if frame.placement.hidden_pixels != plain.content_count(slide, last, area, background, 10) {
      fail Mismatch { slide_size: settings.slide_size, what: "{frame.placement}" }
    }
  }

  if not (0 < shrunk_count < compared.size) {
    fail Mismatch { slide_size: settings.slide_size, what: "{shrunk_count} shrunk frames" }
  }
}

// On white, a first frame has to get the weakest backing that's clear for the plain version's hand
// pixels.
fn compare_backing(settings: Settings, signer: [u8]) {
  var compositor = Compositor(settings)
  slide = List.filled(settings.slide_size.byte_count(), u8(255))
  placement = compositor.compose(slide, signer).placement
  (area, canvas) = (placement.signer_area, image_of(slide, settings.slide_size))
  shown = plain.resized(plain.premultiplied(image_of(signer, settings.signer_size)), area.size())
  weakest = Backing.all.first_where(backing => {
    gaps = plain.outline_contrasts(shown, canvas, area, Panel(backing), settings.hand_colors)
    50 * gaps.count(gap => gap < settings.min_contrast) <= gaps.size
  })

  if placement.backing != weakest {
    fail Mismatch { slide_size: settings.slide_size, what: "{placement}" }
  }
}

// Pins each corner in turn over noise, so the slide goes straight from one shrunk place to another.
fn compare_pins(settings: Settings) {
  var rng = random.new(4), compositor = Compositor(settings)
  slide = rng.bytes(settings.slide_size.byte_count())
  signer = rng.bytes(settings.signer_size.byte_count())
  for corner in Corner.all {
    compositor.pin(corner)
    frame = compositor.compose(slide, signer)
    if frame.placement.corner != corner or frame.placement.shrunk_slide is none {
      fail Mismatch { slide_size: settings.slide_size, what: "{frame.placement}" }
    }

    compare_pixels(settings, slide, signer, frame)
  }
}

// Two templates of noise, each with areas of its own. A slide is one of them or neither, with more
// noise over a part of it. The first has no protected area, so the slide keeps its size.
fn compare_templates(size: Extent) {
  var rng = random.new(3)
  pages = List.filled_by(3, _ => rng.bytes(size.byte_count()))
  pictures = pages[..2].map(page => image_of(page, size))
  templates = List.filled_by(2, number => Template {
    picture: pages[number],
    ignored: List.filled_by(3, _ => near_bottom_right(edit rng, size)),
    protected: List.filled_by(2 * number, _ => near_bottom_right(edit rng, size)),
  })

  var compositor = Compositor(Settings {
    slide_size: size,
    signer_size: size,
    min_height: size.height / 2,
    min_hold_frames: 90,
    free_per_mille: 1000,
    templates,
  })

  // The first slide is the first template itself, so all four corners tie.
  var before = pictures[0]
  _ = compositor.compose(pages[0], pages[2])
  for number in [0, 1, 1, 2, 0] {
    var bytes = copy pages[number]
    for _ in 0..bytes.size / 16 { bytes[rng.below(bytes.size)] = u8(rng.below(256)) }
    (placement, slide) = (compositor.compose(bytes, pages[2]).placement, image_of(bytes, size))
    area = placement.signer_area
    hidden = if templates.get(number) is some(template) {
      (ignored, protected) = (template.ignored[..], template.protected[..])
      plain.content_count_over(slide, before, area, pictures[number], ignored, protected, 10)
    } else {
      plain.content_count(slide, before, area, plain.background(slide, 10), 10)
    }

    if placement.template != plain.template_in_use(slide, pictures, 10)
        or placement.hidden_pixels != hidden {
      fail Mismatch { slide_size: size, what: "{placement}" }
    }

    before = slide
  }
}

// Just a quarter of the pixels beside an odd-sized caption area are white, and then one fewer.
fn check_quarter_beside_caption() {
  (size, caption) =
    (Extent { width: 1921, height: 1080 }, Rect { x: 0, y: 0, width: 333, height: 1080 })
  white = List.filled(size.byte_count(), u8(255))
  var compositor = Compositor(Settings {
    slide_size: size,
    signer_size: size,
    min_height: 360,
    min_hold_frames: 90,
    captions: [caption],
    templates: [Template { picture: white }],
  })

  var slide = copy white
  for y in 270..size.height { slide.chunk(y, 4 * size.width)[4 * caption.width..].fill(0) }
  with_quarter = compositor.compose(slide, white).placement
  slide[4 * caption.width] = 0
  with_less = compositor.compose(slide, white).placement
  if with_quarter.template != 0 or with_less.template is not none {
    fail Mismatch { slide_size: size, what: "{with_quarter}, and {with_less}" }
  }
}

fn near_bottom_right(edit rng: Rng, size: Extent) -> Rect {
  (width, height) = (1 + rng.below(size.width / 4), 1 + rng.below(size.height / 4))
  Rect {
    x: size.width - width - rng.below(size.width / 3),
    y: size.height - height - rng.below(size.height / 3),
    width,
    height,
  }
}

// Lays out a long talk's captions, each in a place of its own: as lines or as single words, low in
// the frame or high, and in any order. They leave no room for the preferred height.
fn check_many_captions() {
  var rng = random.new(2)
  for (least_width, most_width) in [(200, 1600), (20, 200)] {
    for top in [700, 0] {
      captions = List.filled_by(3000, _ => {
        width = rng.between(least_width, most_width)
        Rect {
          x: rng.below(1920 - width),
          y: top + rng.below(260),
          width,
          height: 60 + rng.below(60),
        }
      })

      check_starts_soon(captions)
      check_starts_soon(captions.sorted_by(area => area.x))
      check_starts_soon(captions.sorted_by(area => area.y))
    }
  }
}

// The limit is many times what it should take, so that a busy machine passes.
fn check_starts_soon(captions: [Rect]) {
  (slide_size, start) = (Extent { width: 1920, height: 1080 }, Clock.monotonic())
  _ = Compositor(Settings {
    slide_size,
    signer_size: Extent { width: 640, height: 720 },
    min_height: 450,
    preferred_height: 900,
    min_hold_frames: 90,
    captions,
  })

  time = Clock.monotonic() - start
  if time > 10s { fail Mismatch { slide_size, what: "{time} to start" } }
}

fn main() {
  check_many_captions()
  compare_talk()
  compare_templates(Extent { width: 1921, height: 1080 })
  check_quarter_beside_caption()

  var rng = random.new(1)
  slide_size = Extent { width: 3840, height: 2160 }
  signer_size = Extent { width: 961, height: 1080 }
  settings = Settings {
    slide_size,
    signer_size,
    min_height: 811,
    min_hold_frames: 90,
    captions: [scene.caption_area(slide_size)],
  }

  compare(settings, scene.slide(:chart_on_right, slide_size), scene.signer(0, signer_size), false)
  compare(settings, rng.bytes(slide_size.byte_count()), rng.bytes(signer_size.byte_count()), true)

  // Noise has an outline of every color and opacity, so each gray picks out hands of its own.
  noise = rng.bytes(signer_size.byte_count())
  var uncaptioned = Settings { ..settings, captions: [] }
  for level in [u8(20), 120, 200, 240] {
    uncaptioned.hand_colors = [Color { red: level, green: level, blue: level }]
    compare_backing(uncaptioned, noise)
  }

  // The longest sides that there can be.
  for size in [Extent { width: 65_535, height: 40 }, Extent { width: 40, height: 65_535 }] {
    thin = Settings {
      slide_size: size,
      signer_size: size,
      min_height: size.height / 2,
      min_hold_frames: 0,
    }

    compare(thin, rng.bytes(size.byte_count()), rng.bytes(size.byte_count()), true)
    compare_pins(thin)
    compare_templates(size)
  }
}
