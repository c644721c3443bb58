// Checks the rules on whole presentations, by looking only at what a caller gets back.

import interpreter {
  Backing, Color, Compositor, Corner, Extent, Frame, Placement, Rect, Settings, Side, Template,
}
import random { Rng }
import ./helpers { show }
import ./plain { Image, Panel, Pixel }
import ./samples { flat, gray, painted, transparent }

fn any_settings(edit rng: Rng) -> Settings {
  slide_size = Extent { width: 24 + rng.below(24), height: 16 + rng.below(24) }
  Settings {
    slide_size,
    signer_size: Extent { width: 6 + rng.below(12), height: 10 + rng.below(12) },
    min_height: 2 + rng.below(5),
    preferred_height: 1 + rng.below(14),
    min_hold_frames: rng.below(5),
    captions: List.filled_by(rng.below(3), _ => samples.any_area(edit rng, slide_size)),
    color_tolerance: u8(rng.below(20)),
    free_per_mille: rng.below(200),
    min_contrast: u8(rng.below(90)),
    hand_colors: List.filled_by([0, 1, 12][rng.below(3)], _ => samples.any_color(edit rng)),
    min_shrunk_width: [none, Side.of(1), Side.of(1 + rng.below(slide_size.width))][rng.below(3)],
  }
}

// A grainy picture with a few flat shapes on it.
fn any_picture(edit rng: Rng, size: Extent) -> Image {
  base = samples.any_pixel(edit rng)
  var picture = samples.grainy(edit rng, size, base, 3)
  for _ in 0..rng.below(4) {
    picture = painted(picture, samples.any_area(edit rng, size), samples.any_pixel(edit rng))
  }

  picture
}

data Shot { slide: Image, signer: Image, frame: Frame }

// Pins any corner or releases the pin. A refusal has to leave the earlier pin.
fn Compositor.pin_any(edit self, edit rng: Rng) {
  earlier = @pinned
  if Corner.all.get(rng.below(5)) is some(corner) {
    @pin(corner) catch refusal {
      expect refusal.corner == corner and refusal.width < refusal.least_width
      expect @pinned == earlier
    }
  } else {
    @release_pin()
  }
}

// Returns no shots if the settings leave no room.
fn any_presentation(edit rng: Rng, settings: Settings, has_pins: Bool) -> List<Shot> {
  var compositor = Compositor(settings) catch :no_room { return [] }
  var slide = any_picture(edit rng, settings.slide_size), shots = List<Shot>()
  for _ in 0..12 {
    if rng.chance(0.4) { slide = any_picture(edit rng, settings.slide_size) }
    if has_pins and rng.chance(0.3) { compositor.pin_any(edit rng) }
    signer = any_picture(edit rng, settings.signer_size)
    shots.push(Shot { slide, signer, frame: compositor.compose(slide.bytes(), signer.bytes()) })
  }

  shots
}

test "every frame is the plain version's, and has a clear backing if there is one" (seed: u32) {
  var rng = random.new(seed)
  settings = any_settings(edit rng)
  shots = any_presentation(edit rng, settings, has_pins: each(false, true))
  for i, shot in shots {
    placement = shot.frame.placement
    area = placement.signer_area
    signer = plain.resized(plain.premultiplied(shot.signer), Extent {
      width: area.width,
      height: area.height,
    })

    canvas = if placement.shrunk_slide is some(place) {
      plain.with_slide_shrunk(shot.slide, place, gray(32), settings.captions)
    } else {
      shot.slide
    }

    expect shot.frame.pixels
      == plain.with_signer(canvas, signer, area, Panel(placement.backing)).bytes()

    clear = Backing.all.filter(backing => {
      gaps = plain.outline_contrasts(signer, canvas, area, Panel(backing), settings.hand_colors)
      50 * gaps.count(gap => gap < settings.min_contrast) <= gaps.size
    })

    expect clear.is_empty() or clear.has(placement.backing)

    if placement.shrunk_slide is none {
      tolerance = settings.color_tolerance
      background = plain.background(shot.slide, tolerance, settings.captions)
      expect placement.hidden_pixels
        == plain.content_count(shot.slide, shots[max(i - 1, 0)].slide, area, background, tolerance)
    }
  }
}

test "captions stay uncovered, and the interpreter stays large enough and still" (seed: u32) {
  var rng = random.new(seed)
  settings = any_settings(edit rng)
  shots = any_presentation(edit rng, settings, has_pins: each(false, true))
  var last_move = 0
  for i, shot in shots {
    slide = plain.opaque(shot.slide).bytes()
    for area in settings.captions {
      for y in area.y..area.y + area.height {
        start = 4 * (y * settings.slide_size.width + area.x)
        expect shot.frame.pixels[start..start + 4 * area.width]
          == slide[start..start + 4 * area.width]
      }
    }

    now = shot.frame.placement
    before = shots[max(i - 1, 0)].frame.placement
    expect now.frame == i and now.signer_area.height >= settings.min_height
    if now.signer_area != before.signer_area or now.shrunk_slide != before.shrunk_slide {
      expect i - last_move >= settings.min_hold_frames
      last_move = i
    }
  }
}

test "a shrunk slide is never narrower than the least width" (seed: u32) {
  var rng = random.new(seed)
  settings = Settings { ..any_settings(edit rng), preferred_height: 1 + rng.below(40) }
  least = settings.min_shrunk_width else settings.slide_size.width.ceil_div(3)
  for shot in any_presentation(edit rng, settings, has_pins: each(false, true)) {
    if shot.frame.placement.shrunk_slide is some(slide) { expect slide.width >= least }
  }
}

test "a refusal for lack of room names each setting that could be eased to make room" (seed: u32) {
  var rng = random.new(seed)
  settings = Settings { ..any_settings(edit rng), min_height: 1 + rng.below(20) }
  refusal = refusal_of(settings) else return
  for (name, eased) in [
    ("captions", Settings { ..settings, captions: [] }),
    ("min_height", Settings { ..settings, min_height: 1 }),
    ("min_shrunk_width", Settings { ..settings, min_shrunk_width: 1 }),
  ] {
    if refusal_of(eased) is none { expect refusal.contains(name) }
  }
}

fn refusal_of(settings: Settings) -> Text? {
  _ = Compositor(settings) catch refusal { return "{refusal}" }
  none
}

// The first frame's position is the best for its slide, so nothing should ever move.
test "one odd frame in a still slide moves nothing, during the hold or after it" (seed: u32) {
  var rng = random.new(seed)
  settings = any_settings(edit rng)
  var compositor = Compositor(settings) catch :no_room { return }
  if rng.chance(0.3) { compositor.pin_any(edit rng) }
  (still, odd) =
    (any_picture(edit rng, settings.slide_size), any_picture(edit rng, settings.slide_size))
  (signer, odd_at) = (any_picture(edit rng, settings.signer_size).bytes(), rng.between(1, 7))
  for frame in 0..12 {
    slide = if frame == odd_at { odd } else { still }
    expect compositor.compose(slide.bytes(), signer).placement.frames_held == frame + 1
  }
}

// Two compositors see the same talk, apart from what's in the caption areas.
test "what the slides show inside caption areas never changes a placement" (seed: u32) {
  var rng = random.new(seed)
  var settings = any_settings(edit rng)
  size = settings.slide_size
  settings.captions.push(samples.any_area(edit rng, size))
  pages = List.filled_by(3, _ => any_picture(edit rng, size))
  settings.templates = pages[..rng.below(3)].map(page => Template { picture: page.bytes() })
  var plain_talk = Compositor(settings) catch :no_room { return }
  var captioned_talk = Compositor(settings), slide = pages[0]
  for _ in 0..8 {
    if rng.chance(0.4) {
      slide = painted(pages[rng.below(3)], samples.any_area(edit rng, size), gray(0))
    }

    var captioned = slide
    for area in settings.captions {
      captioned = painted(captioned, area, pages[rng.below(3)].at(area.x, area.y))
    }

    signer = any_picture(edit rng, settings.signer_size).bytes()
    expect plain_talk.compose(slide.bytes(), signer).placement
      == captioned_talk.compose(captioned.bytes(), signer).placement
  }
}

const screen = Extent { width: 64, height: 36 }

// Top left, top right, bottom left and bottom right.
fn corners_of(area: Rect) -> List<Rect> {
  (right, bottom) = (area.x + area.width - 1, area.y + area.height - 1)
  [(area.x, area.y), (right, area.y), (area.x, bottom), (right, bottom)].map(((x, y)) => Rect {
    x,
    y,
    width: 1,
    height: 1,
  })
}

test "each corner of the interpreter's picture shows, in its own corner" {
  corner = each(Corner.all)
  height = each(5, 12, 17)

  // The four corners are opaque and differ in brightness, and the slide behind them is black.
  signer_size = Extent { width: 9, height: 12 }
  var signer = flat(signer_size, transparent)
  for i, dot in corners_of(Rect { x: 0, y: 0, width: 9, height: 12 }) {
    signer = painted(signer, dot, gray(240 - 60 * i))
  }

  // Content in the other three corners sends the interpreter to this one.
  var slide = flat(screen, gray(0))
  for i, dot in corners_of(Rect { x: 0, y: 0, width: 64, height: 36 }) {
    if [Corner.top_left, :top_right, :bottom_left, :bottom_right][i] != corner {
      slide = painted(slide, dot, gray(255))
    }
  }

  var compositor = Compositor(Settings {
    slide_size: screen,
    signer_size,
    min_height: height,
    min_hold_frames: 1,
    min_contrast: 0,
  })

  frame = compositor.compose(slide.bytes(), signer.bytes())
  levels =
    corners_of(frame.placement.signer_area).map(dot => frame.pixels[4 * (64 * dot.y + dot.x)])
  expect frame.placement.corner == corner
  expect levels[0] > levels[1] > levels[2] > levels[3] > 0
}

test "the first frame hides the least that any corner would, or else shrinks the slide" (
  seed: u32,
) {
  var rng = random.new(seed)
  slide = any_picture(edit rng, screen)
  signer = flat(Extent { width: 20, height: 15 }, gray(0))
  var compositor = Compositor(Settings {
    slide_size: screen,
    signer_size: signer.size,
    min_height: 15,
    min_hold_frames: 9,
    free_per_mille: 100,
  })

  placement = show(edit compositor, slide, signer)

  background = plain.background(slide, 10)
  least = [(0, 0), (44, 0), (0, 21), (44, 21)]
      .map(((x, y)) => {
        plain.content_count(slide, slide, Rect { x, y, width: 20, height: 15 }, background, 10)
      })
      .min()
    else panic("there are four corners")

  expect (placement.shrunk_slide is not none) == (least > 30)
  expect placement.hidden_pixels == if least > 30 { 0 } else { least }
}

// Specks come and go in the corners, around the free limit. A limit of 0 leaves only blank ones
// free.
test "the interpreter only leaves a corner that isn't free, for the one that hides the least" (
  seed: u32,
) {
  var rng = random.new(seed)
  (size, limit) = (Extent { width: 30, height: 20 }, rng.below(5))
  signer = flat(Extent { width: 10, height: 10 }, transparent)
  var compositor = Compositor(Settings {
    slide_size: size,
    signer_size: signer.size,
    min_height: 10,
    min_hold_frames: rng.below(4),
    free_per_mille: 10 * limit,
  })

  areas = [(20, 10), (0, 10), (20, 0), (0, 0)].map(((x, y)) => Rect { x, y, width: 10, height: 10 })
  var slide = flat(size, gray(255))
  for i in 0..30 {
    before = slide
    if rng.chance(0.3) {
      slide = flat(size, gray(255))
      for area in areas {
        if Side.of(rng.below(7)) is some(width) {
          slide = painted(slide, Rect { ..area, width, height: 1 }, gray(0))
        }
      }
    }

    hidden = areas.map(area => {
      plain.content_count(slide, if i == 0 { slide } else { before }, area, gray(255), 10)
    })

    latest = compositor.latest
    now = show(edit compositor, slide, signer)
    if latest is some(last) and hidden[Int(last.corner)] <= limit {
      expect now.corner == last.corner
      if now.frames_held == 1 { expect now.shrunk_slide is none }
    } else if now.frames_held == 1 {
      expect (now.shrunk_slide is not none) == hidden.all(count => count > limit)
      if now.shrunk_slide is none { expect hidden.min() == hidden[Int(now.corner)] }
    }
  }
}

fn brightness(red: Int, green: Int, blue: Int) -> Int {
  (54 * red + 183 * green + 19 * blue + 128) / 256
}

// This looks at the finished picture, and knows nothing of outlines.
test "a hand stands out from what's around it, whatever the interpreter wears" (seed: u32) {
  var rng = random.new(seed)
  (size, skin) = (Extent { width: 24, height: 24 }, samples.any_color(edit rng))
  hand = samples.opaque(skin)
  var signer = painted(flat(size, transparent), Rect { x: 20, y: 1, width: 3, height: 3 }, hand)
  for _ in 0..6 {
    clothes = samples.opaque(samples.any_color(edit rng))
    if (clothes.green - hand.green).abs() > 40 {
      signer = painted(signer, samples.any_area(edit rng, Extent { ..size, width: 18 }), clothes)
    }
  }

  var compositor = Compositor(Settings {
    slide_size: screen,
    signer_size: size,
    min_height: 24,
    min_hold_frames: 3,
    hand_colors: [skin],
  })

  for _ in 0..3 {
    frame = compositor.compose(flat(screen, gray(rng.below(256))).bytes(), signer.bytes())
    area = frame.placement.signer_area
    [beside, on_hand] = [19, 20].map(x => {
      pixel = frame.pixels.chunk((area.y + 2) * screen.width + area.x + x, 4)
      brightness(pixel[0], pixel[1], pixel[2])
    }) else panic("there are two")

    expect (on_hand - beside).abs() >= 48
  }
}

// The hand and the slide are flat grays that swing among a few levels, and a chart comes and goes.
test "the backing goes by which ones are steady, and starts afresh in each position" (seed: u32) {
  var rng = random.new(seed)
  (size, hold) = (Extent { width: 16, height: 9 }, rng.below(5))
  var compositor = Compositor(Settings {
    slide_size: size,
    signer_size: Extent { width: 4, height: 4 },
    min_height: 4,
    min_hold_frames: hold,
    min_contrast: 40,
  })

  (hands, pages) = (List.filled_by(3, _ => rng.below(256)), List.filled_by(2, _ => rng.below(256)))
  var hand = hands[0], page = pages[0], chart_x = 0, clear_lists = List<List<Backing>>()
  for _ in 0..40 {
    if rng.chance(0.5) { hand = hands[rng.below(3)] }
    if rng.chance(0.1) { page = pages[rng.below(2)] }
    if rng.chance(0.1) { chart_x = 12 - chart_x }
    chart = Rect { x: chart_x, y: 0, width: 4, height: 9 }
    slide = painted(flat(size, gray(page)), chart, gray((page + 128) % 256))
    fist = Rect { x: 1, y: 1, width: 2, height: 2 }
    signer = painted(flat(compositor.settings.signer_size, transparent), fist, gray(hand))
    last = compositor.latest?.backing else :off
    placement = show(edit compositor, slide, signer)

    canvas = if placement.shrunk_slide is some(place) {
      plain.with_slide_shrunk(slide, place, gray(32), [])
    } else {
      slide
    }

    clear = Backing.all.filter(backing => {
      plain.outline_contrasts(signer, canvas, placement.signer_area, Panel(backing))
        .all(gap => gap >= 40)
    })

    if placement.frames_held == 1 { clear_lists.clear() }
    clear_lists.push(clear)
    steady =
      clear.filter(backing => clear_lists.last_items(hold + 1).all(list => list.has(backing)))
    expected = if placement.frames_held > 1 and clear.has(last) {
      steady.filter(backing => backing.strength < last.strength) + [last]
    } else {
      steady + clear
    }

    // Each list has the weakest first, and a dark backing before a light one.
    expect placement.backing == expected[0]
  }
}
