// Decks that have templates, as a caller sees them.

import interpreter { Compositor, Corner, Extent, Rect, Settings, SettingsError, Template }
import random { Rng }
import ./helpers {
  blank, block, busy_bottom_right, first_placement, logged_frames, play, show, usual, white,
  white_with,
}
import ./plain { Image, Pixel }
import ./samples { flat, gray, painted, transparent }

fn color(red: Int, green: Int, blue: Int) -> Pixel { Pixel { red, green, blue, alpha: 255 } }

// A header bar and a footer rule.
fn deck() -> Image {
  blue = color(20, 60, 140)
  painted(painted(white(), block(160, 6, 0, 0), blue), block(160, 2, 0, 84), blue)
}

fn template_of(image: Image) -> Template { Template { picture: image.bytes() } }

fn using(templates: [Template]) -> Settings { Settings { ..usual, templates } }

const outside = Rect { x: 159, y: 0, width: 2, height: 1 }

test "a template of the wrong size is refused, before a lack of room is" {
  size = each(0, 57_599, 57_601)
  settings = using([template_of(deck()), Template { picture: List.filled(size, 0) }])
  expect Compositor(Settings { ..settings, min_height: each(40, 91) }) fails :bad_template(
    1,
    :wrong_size(57_600, size),
  )
}

test "the first template that's wrong is refused, but after a caption area" {
  (good, short) = (template_of(deck()), Template { picture: List.filled(57_599, 0) })
  whole = block(160, 90, 0, 0)
  ignoring = using([Template { ..good, ignored: [outside] }, short])
  protecting = using([Template { ..good, protected: [whole, outside] }, short])
  expect Compositor(ignoring) fails :bad_template(0, :ignored_area_outside(0))
  expect Compositor(protecting) fails :bad_template(0, :protected_area_outside(1))
  expect Compositor(Settings { ..ignoring, captions: [outside] }) fails :caption_outside_slide(0)
  expect Compositor(Settings { ..protecting, captions: [outside] }) fails :caption_outside_slide(0)
  expect Compositor(using([Template { ..good, ignored: [whole], protected: [whole] }])) succeeds
}

test "a template's size is reported before its areas, and ignored areas before protected ones" {
  both = Template { ..template_of(deck()), ignored: [block(1, 2, 0, 89)], protected: [outside] }
  expect Compositor(using([both])) fails :bad_template(0, :ignored_area_outside(0))
  expect Compositor(using([Template { ..both, picture: [] }])) fails :bad_template(
    0,
    :wrong_size(57_600, 0),
  )
}

test "a refusal names the template, and says what's wrong with it" {
  expect "{SettingsError.bad_template(1, :wrong_size(57_600, 57_599))}"
    == "template 1: its picture has 57599 bytes, and should have 57600"
  expect "{SettingsError.bad_template(0, :ignored_area_outside(2))}"
    == "template 0: ignored area 2 isn't inside the slide"
  expect "{SettingsError.bad_template(3, :protected_area_outside(0))}"
    == "template 3: protected area 0 isn't inside the slide"
}

fn chart(width: Int) -> Image {
  painted(white(), block(width, 90, 160 - width, 0), color(220, 90, 40))
}

test "a template is in use if a quarter of the slide matches it" {
  settings = using([template_of(white())])
  expect "{first_placement(settings, chart(120))}"
    == "frame 0: bottom_left 40x40+0+50, backing off, 0 pixels hidden, template 0"
  expect first_placement(settings, painted(chart(120), block(1, 1, 0, 0), gray(0))).template is none
  expect "{first_placement(settings, chart(121))}"
    == "frame 0: bottom_right 40x40+120+50, backing off, 0 pixels hidden"
}

test "a placement's text ends with the template in use" {
  expect "{first_placement(using([template_of(deck()), template_of(white())]), white())}"
    == "frame 0: bottom_right 40x40+120+50, backing off, 0 pixels hidden, template 1"
}

test "a pixel matches up to the tolerance, and no further" {
  settings = using([template_of(white())])
  expect first_placement(settings, flat(usual.slide_size, color(255, 245, 255))).template == 0
  expect first_placement(settings, flat(usual.slide_size, color(255, 244, 255))).template is none
}

test "ignored and protected areas count in choosing the template, unless they're in a caption area" {
  dot = block(1, 1, 80, 45)
  dotted = painted(white(), dot, gray(0))
  templates = [white(), dotted].map(image => Template {
    picture: image.bytes(),
    ignored: [dot],
    protected: [dot],
  })

  settings = Settings { ..using(templates), captions: [dot], min_shrunk_width: 1 }
  expect first_placement(using(templates), dotted).template == 1
  expect first_placement(settings, dotted).template == 0
}

// The pictures are so alike that ties are common, and so are counts near a quarter.
test "the template in use is the plain version's" (seed: u32) {
  var rng = random.new(seed)
  size = Extent { width: 2 + rng.below(40), height: 2 + rng.below(3) }
  pictures = List.filled_by(5, _ => samples.grainy(edit rng, size, gray(100), 2))
  tolerance = u8(rng.below(5))
  settings = Settings {
    slide_size: size,
    signer_size: Extent { width: 1, height: 1 },
    min_height: 1,
    min_hold_frames: 0,
    color_tolerance: tolerance,
    templates: pictures[1..].map(template_of),
  }

  expect first_placement(settings, pictures[0]).template
    == plain.template_in_use(pictures[0], pictures[1..], tolerance)

  // These leave enough rows for a shrunk slide that's one pixel wide.
  above = Extent { ..size, height: size.height - size.height.ceil_div(size.width) }
  captions = List.filled_by(1 + rng.below(3), _ => samples.any_area(edit rng, above))
  expect first_placement(
    Settings { ..settings, captions, min_shrunk_width: 1 },
    pictures[0],
  ).template == plain.template_in_use(pictures[0], pictures[1..], tolerance, captions)
}

test "a deck's decorations aren't content, whatever its template's alpha" {
  (picture, alpha) = (deck(), each(255, 0))
  template = template_of(plain.image(picture.size, (x, y) => Pixel { ..picture.at(x, y), alpha }))
  with_block = painted(deck(), block(20, 10, 130, 60), gray(0))
  expect "{first_placement(using([template]), deck())}"
    == "frame 0: bottom_right 40x40+120+50, backing off, 0 pixels hidden, template 0"
  expect "{first_placement(using([template]), with_block)}"
    == "frame 0: bottom_left 40x40+0+50, backing off, 0 pixels hidden, template 0"
  expect [deck(), with_block].all(slide => first_placement(usual, slide).shrunk_slide is not none)
}

test "a change of template is content for one frame, and adds nothing to the log" {
  with_logo = painted(deck(), block(10, 4, 145, 70), color(200, 0, 0))
  var compositor = Compositor(using([deck(), with_logo, with_logo].map(template_of)))
  for frame, placement in play(edit compositor, deck(), 10) + play(edit compositor, with_logo, 10) {
    expect placement.corner == :bottom_right and placement.shrunk_slide is none
    expect placement.template == frame / 10
    expect placement.hidden_pixels == if frame == 10 { 40 } else { 0 }
  }

  expect logged_frames(edit compositor) == [0]
}

// README.md has its reader check a template in this way.
test "pinning each corner in turn finds a flaw in a template that isn't in the emptiest" {
  settings = Settings { ..using([template_of(white())]), free_per_mille: 1000, min_hold_frames: 1 }
  slide = white_with([block(10, 4, 145, 70)])
  unpinned = first_placement(settings, slide)
  expect unpinned.corner == :bottom_left and unpinned.hidden_pixels == 0

  var compositor = Compositor(settings)
  for corner in [Corner.bottom_right, :bottom_left, :top_right, :top_left] {
    compositor.pin(corner)
    placement = show(edit compositor, slide)
    expect placement.corner == corner and placement.shrunk_slide is none
    expect placement.hidden_pixels == if corner is :bottom_right { 40 } else { 0 }
  }
}

test "the backing goes by what's behind the hands, even if that's the template" {
  slide = painted(white(), block(40, 40, 120, 50), gray(0))
  signer = painted(flat(usual.signer_size, transparent), block(20, 20, 10, 10), gray(20))
  expect "{first_placement(using([template_of(slide)]), slide, signer)}"
    == "frame 0: bottom_right 40x40+120+50, backing light_50, 0 pixels hidden, template 0"
  placement = first_placement(usual, slide, signer)
  expect placement.corner == :bottom_left and placement.shrunk_slide is none
}

const clock = Rect { x: 148, y: 76, width: 10, height: 6 }

// Ten frames of the deck, with a block that's black and red in turn.
fn blinking(area: Rect) -> List<Image> {
  List.filled_by(10, frame => painted(deck(), area, color(200 * (frame % 2), 0, 0)))
}

test "an ignored area is never content, even as it changes, but the pixels beside it are" {
  settings = using([Template { ..template_of(deck()), ignored: [clock] }])
  var compositor = Compositor(settings)
  for placement in blinking(clock).map(slide => show(edit compositor, slide)) {
    expect placement.corner == :bottom_right and placement.shrunk_slide is none
    expect placement.hidden_pixels == 0
  }

  placement = first_placement(settings, blinking(block(11, 6, 147, 76))[0])
  expect placement.corner == :bottom_left and placement.shrunk_slide is none
}

test "only the areas of the template in use apply" {
  unused = Template { ..template_of(white()), ignored: [clock], protected: [block(9, 9, 0, 60)] }
  expect "{first_placement(using([unused, template_of(deck())]), blinking(clock)[0])}"
    == "frame 0: bottom_left 40x40+0+50, backing off, 0 pixels hidden, template 1"
  expect "{first_placement(using([unused]), painted(blank(90), clock, gray(0)))}"
    == "frame 0: bottom_left 40x40+0+50, backing off, 0 pixels hidden"
}

test "what one template ignored has just changed, if it's gone when another comes into use" {
  ruled = white_with([block(160, 6, 0, 42)])
  ignoring = Template { ..template_of(white()), ignored: [block(20, 10, 130, 60)] }
  var compositor = Compositor(using([ignoring, template_of(ruled)]))
  placements = play(edit compositor, busy_bottom_right(), 10) + play(edit compositor, ruled, 10)
  for frame, placement in placements {
    expect placement.corner == :bottom_right and placement.shrunk_slide is none
    expect placement.template == frame / 10
    expect placement.hidden_pixels == if frame == 10 { 200 } else { 0 }
  }
}

test "a protected area that appears under the interpreter is hidden until the hold is over" {
  night = flat(usual.slide_size, color(15, 20, 40))
  sponsored = Template { ..template_of(night), protected: [block(10, 10, 145, 75)] }
  var compositor =
    Compositor(Settings { ..using([template_of(deck()), sponsored]), min_hold_frames: 10 })
  placements = play(edit compositor, deck(), 3) + play(edit compositor, night, 17)
  expect placements.map(placement => placement.hidden_pixels)
    == [0, 0, 0, 1600] + List.filled(6, 100) + List.filled(10, 0)
  for frame, placement in placements {
    expect placement.corner == if frame < 10 { :bottom_right } else { :bottom_left }
    expect placement.shrunk_slide is none
  }
}

fn speckled_deck() -> Image {
  var slide = deck()
  for (x, y) in [(10, 60), (10, 20), (140, 20)] {
    slide = painted(slide, block(2, 1, x, y), gray(0))
  }

  slide
}

test "one protected pixel rules a corner out, even if it's ignored and any content is allowed" {
  dot = block(1, 1, 159, 89)
  template = Template { ..template_of(deck()), protected: [dot] }
  lenient = Settings { ..using([Template { ..template, ignored: [dot] }]), free_per_mille: 1000 }
  for settings in [using([template]), lenient] {
    expect "{first_placement(settings, speckled_deck())}"
      == "frame 0: bottom_left 40x40+0+50, backing off, 2 pixels hidden, template 0"
  }
}

test "a protected area that only touches a corner leaves it free" {
  template = Template {
    ..template_of(deck()),
    protected: [block(80, 90, 40, 0), block(160, 10, 0, 40)],
  }

  placement = first_placement(using([template]), deck())
  expect placement.corner == :bottom_right and placement.shrunk_slide is none
}

test "the slide shrinks if every corner has a protected area" {
  template = Template {
    ..template_of(deck()),
    protected: [block(160, 1, 0, 0), block(160, 1, 0, 89)],
  }

  settings = Settings { ..using([template]), free_per_mille: each(2, 1000) }
  expect first_placement(settings, speckled_deck()).shrunk_slide is not none
}

fn few_areas(edit rng: Rng, size: Extent) -> List<Rect> {
  List.filled_by(rng.below(4), _ => Rect {
    ..samples.any_area(edit rng, Extent { width: 4, height: 4 }),
    x: rng.below(size.width - 3),
    y: rng.below(size.height - 3),
  })
}

// The talk goes among two templates and a page that's neither, with specks that come and go.
test "a talk's templates, counts and positions keep the rules" (seed: u32) {
  var rng = random.new(seed)
  (size, limit, hold) =
    (Extent { width: 24, height: 20 }, [0, 3, 9, 100][rng.below(4)], rng.below(4))
  pages = [255, 250, 90].map(
    level => painted(flat(size, gray(level)), samples.any_area(edit rng, size), gray(0))
  )
  templates = pages[..2].map(page => Template {
    picture: page.bytes(),
    ignored: few_areas(edit rng, size),
    protected: few_areas(edit rng, size),
  })

  var compositor = Compositor(Settings {
    slide_size: size,
    signer_size: Extent { width: 10, height: 10 },
    min_height: 10,
    min_hold_frames: hold,
    free_per_mille: 10 * limit,
    templates,
  })

  areas = [(14, 10), (0, 10), (14, 0), (0, 0)].map(((x, y)) => block(10, 10, x, y))
  var slide = pages[0]
  for frame in 0..16 {
    last_slide = slide
    if rng.chance(0.4) {
      slide = pages[rng.below(3)]
      for speck in few_areas(edit rng, size) { slide = painted(slide, speck, gray(160)) }
    }

    before = if frame == 0 { slide } else { last_slide }
    in_use = plain.template_in_use(slide, pages[..2], 10)
    protected: [Rect] = if in_use is some(number) { templates[number].protected } else { [] }
    hidden = if in_use is some(number) {
      ignored = templates[number].ignored
      areas.map(
        area => plain.content_count_over(slide, before, area, pages[number], ignored, protected, 10)
      )
    } else {
      background = plain.background(slide, 10)
      areas.map(area => plain.content_count(slide, before, area, background, 10))
    }

    free = Corner.all.filter(
      corner => hidden[Int(corner)] <= limit and areas[Int(corner)].avoids(protected)
    )
    last = compositor.latest
    now = show(edit compositor, slide)
    expect now.template == in_use
    if now.shrunk_slide is none { expect now.hidden_pixels == hidden[Int(now.corner)] }
    if last is some(previous) and free.has(previous.corner) {
      expect now.corner == previous.corner
      if now.frames_held == 1 { expect now.shrunk_slide is none }
    } else if now.frames_held == 1 {
      expect (now.shrunk_slide is not none) == free.is_empty()
      if now.shrunk_slide is none {
        expect now.corner == free.min_by(corner => hidden[Int(corner)])
      }
    }
  }
}
