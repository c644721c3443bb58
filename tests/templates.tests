// Decks that have templates, as a caller sees them.

import interpreter { Compositor, Extent, Rect, Settings, SettingsError, Template }
import ./plain { Image, Pixel }
import ./samples { flat, gray, painted }

const usual = Settings {
  slide_size: Extent { width: 160, height: 90 },
  signer_size: Extent { width: 40, height: 40 },
  min_height: 40,
  min_hold_frames: 3,
}

fn block(width: Int, height: Int, x: Int, y: Int) -> Rect { Rect { x, y, width, height } }
fn color(red: Int, green: Int, blue: Int) -> Pixel { Pixel { red, green, blue, alpha: 255 } }

fn white() -> Image { flat(usual.slide_size, gray(255)) }

// A header bar and a footer rule.
fn deck() -> Image {
  blue = color(20, 60, 140)
  painted(painted(white(), block(160, 6, 0, 0), blue), block(160, 2, 0, 84), blue)
}

fn template_of(image: Image) -> Template { Template { picture: image.bytes() } }

fn using(templates: [Template]) -> Settings { Settings { ..usual, templates } }

const outside = Rect { x: 159, y: 0, width: 2, height: 1 }

test "a template of the wrong size is refused, before a lack of room is" {
  size = each(0, 57_599, 57_601)
  settings = using([template_of(deck()), Template { picture: List.filled(size, 0) }])
  expect Compositor(Settings { ..settings, min_height: each(40, 91) }) fails :bad_template(
    1,
    :wrong_size(57_600, size),
  )
}

test "the first template that's wrong is refused, but after a caption area" {
  (good, short) = (template_of(deck()), Template { picture: List.filled(57_599, 0) })
  whole = block(160, 90, 0, 0)
  ignoring = using([Template { ..good, ignored: [outside] }, short])
  protecting = using([Template { ..good, protected: [whole, outside] }, short])
  expect Compositor(ignoring) fails :bad_template(0, :ignored_area_outside(0))
  expect Compositor(protecting) fails :bad_template(0, :protected_area_outside(1))
  expect Compositor(Settings { ..ignoring, captions: [outside] }) fails :caption_outside_slide(0)
  expect Compositor(Settings { ..protecting, captions: [outside] }) fails :caption_outside_slide(0)
  expect Compositor(using([Template { ..good, ignored: [whole], protected: [whole] }])) succeeds
}

test "a template's size is reported before its areas, and ignored areas before protected ones" {
  both = Template { ..template_of(deck()), ignored: [block(1, 2, 0, 89)], protected: [outside] }
  expect Compositor(using([both])) fails :bad_template(0, :ignored_area_outside(0))
  expect Compositor(using([Template { ..both, picture: [] }])) fails :bad_template(
    0,
    :wrong_size(57_600, 0),
  )
}

test "a refusal names the template, and says what's wrong with it" {
  expect "{SettingsError.bad_template(1, :wrong_size(57_600, 57_599))}"
    == "template 1: its picture has 57599 bytes, and should have 57600"
  expect "{SettingsError.bad_template(0, :ignored_area_outside(2))}"
    == "template 0: ignored area 2 isn't inside the slide"
  expect "{SettingsError.bad_template(3, :protected_area_outside(0))}"
    == "template 3: protected area 0 isn't inside the slide"
}
