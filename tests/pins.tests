// Pinning the interpreter to a corner, as a caller sees it.

import interpreter {
  Compositor, Corner, Extent, Placement, Rect, Settings, SlideTooNarrow, Template, WrongSize,
}
import random
import ./helpers { blank, block, busy_bottom_right, logged_frames, play, show, usual, white }
import ./samples { flat, gray, painted }

test "a placement's text ends with the pin, after any template" {
  var bare = Compositor(usual)
  var templated =
    Compositor(Settings { ..usual, templates: [Template { picture: white().bytes() }] })
  bare.pin(:top_left)
  templated.pin(:top_left)
  expect "{show(edit bare, white())}"
    == "frame 0: top_left 40x40+0+0, backing off, 0 pixels hidden, pinned to top_left"
  expect "{show(edit templated, white())}"
    == "frame 0: top_left 40x40+0+0, backing off, 0 pixels hidden, template 0, pinned to top_left"
}

test "a pin moves the interpreter on the next frame, and a release leaves them there" {
  corner = each(Corner.bottom_left, :bottom_right)
  var compositor = Compositor(usual), placements = play(edit compositor, white(), 10)
  compositor.pin(corner)
  placements += play(edit compositor, white(), 5)
  compositor.release_pin()
  placements += play(edit compositor, white(), 5)
  for frame, placement in placements {
    expect placement.corner == if frame < 10 { :bottom_right } else { corner }
    expect placement.pinned == if 10 <= frame <= 14 { some(corner) } else { none }
  }

  if corner is :bottom_left {
    expect logged_frames(edit compositor) == [0, 10]
  } else {
    expect logged_frames(edit compositor) == [0] and placements[10].frames_held == 11
  }
}

// Of 30 frames, 10 to 19 have a block at the bottom right.
fn play_passing_block(edit compositor: Compositor) -> List<Placement> {
  play(edit compositor, white(), 10)
    + play(edit compositor, busy_bottom_right(), 10)
    + play(edit compositor, white(), 10)
}

test "the slide shrinks while the pinned corner isn't free, however empty the others are" {
  var pinned = Compositor(usual), unpinned = Compositor(usual)
  pinned.pin(:bottom_right)
  for frame, placement in play_passing_block(edit pinned) {
    expect placement.corner == :bottom_right
    expect placement.hidden_pixels == if 10 <= frame <= 11 { 200 } else { 0 }
    expect placement.shrunk_slide
      == if 12 <= frame <= 22 { some(block(120, 68, 0, 11)) } else { none }
  }

  for frame, placement in play_passing_block(edit unpinned) {
    expect placement.corner == if frame < 12 { :bottom_right } else { :bottom_left }
    expect placement.hidden_pixels == if 10 <= frame <= 11 { 200 } else { 0 }
  }
}

test "a move to a pinned corner has no wait, even on the frame that content appears" {
  var compositor = Compositor(usual)
  _ = play(edit compositor, white(), 10)
  compositor.pin(:top_left)
  placement = show(edit compositor, busy_bottom_right())
  expect placement.corner == :top_left and placement.shrunk_slide is none
}

test "after a release, a better corner waits for two frames" {
  var compositor = Compositor(usual)
  compositor.pin(:bottom_right)
  _ = play(edit compositor, white(), 10) + play(edit compositor, busy_bottom_right(), 10)
  compositor.release_pin()
  shrunk = some(block(120, 68, 0, 11))
  expect play(edit compositor, busy_bottom_right(), 3).map(each => (each.corner, each.shrunk_slide))
    == [(:bottom_right, shrunk), (:bottom_right, shrunk), (:bottom_left, none)]
}

test "the interpreter arrives with a shrunk slide if the corner has content, or is protected" {
  logo = Template { picture: white().bytes(), protected: [block(1, 1, 0, 89)] }
  (slide, settings) = if each(false, true) {
    (white(), Settings { ..usual, templates: [logo] })
  } else {
    (painted(white(), block(20, 10, 10, 60), gray(0)), usual)
  }

  var compositor = Compositor(settings)
  expect play(edit compositor, slide, 10).all(each => each.corner == :bottom_right)
  compositor.pin(:bottom_left)
  placement = show(edit compositor, slide)
  expect placement.corner == :bottom_left and placement.hidden_pixels == 0
  expect placement.shrunk_slide == block(120, 68, 40, 11)
}

test "a new pin replaces the old, and outlasts a frame that's refused" {
  var compositor = Compositor(usual)
  _ = play(edit compositor, white(), 10)
  compositor.pin(:top_left)
  compositor.pin(:top_right)
  if each(false, true) {
    expect compositor.compose([], []) fails WrongSize { kind: :slide, .. }
  }

  placement = show(edit compositor, white())
  expect placement.frame == 10 and placement.corner == :top_right and placement.pinned == :top_right
}

test "a pin that no frame sees changes nothing, and nor does a release with no pin" {
  var compositor = Compositor(usual), placements = play(edit compositor, white(), 10)
  if each(false, true) { compositor.pin(:top_left) }
  compositor.release_pin()
  placements += play(edit compositor, white(), 10)
  expect placements.all(each => each.corner == :bottom_right and each.pinned is none)
  expect logged_frames(edit compositor) == [0]
}

test "a pin that comes during the hold is named at once, and obeyed as the hold ends" {
  var compositor = Compositor(usual)
  _ = show(edit compositor, white())
  compositor.pin(:top_left)
  placements = play(edit compositor, white(), 3)
  expect placements.map(each => each.corner) == [:bottom_right, :bottom_right, :top_left]
  expect placements.all(each => each.pinned == :top_left)
  expect logged_frames(edit compositor) == [0, 3]
}

test "pinning the interpreter's own corner just as the hold ends shrinks the slide on time" {
  var compositor = Compositor(usual)
  _ = play(edit compositor, white(), 1) + play(edit compositor, busy_bottom_right(), 2)
  compositor.pin(:bottom_right)
  expect show(edit compositor, busy_bottom_right()).shrunk_slide == block(120, 68, 0, 11)
}

test "pinning their own corner again, in place of a waiting pin, shrinks the slide on time" {
  var compositor = Compositor(usual)
  compositor.pin(:bottom_right)
  _ = play(edit compositor, white(), 1) + play(edit compositor, busy_bottom_right(), 1)
  compositor.pin(:top_left)
  _ = show(edit compositor, busy_bottom_right())
  compositor.pin(:bottom_right)
  expect show(edit compositor, busy_bottom_right()).shrunk_slide == block(120, 68, 0, 11)
}

test "a pin of their own corner makes the others wait two frames from its release, even in the hold" {
  // A pin that's released before frame 0 is as good as none.
  (released_at, moved_at) = each((0, 3), (2, 4), (3, 5))
  var compositor = Compositor(usual)
  compositor.pin(:bottom_right)
  for frame in 0..10 {
    if frame == released_at { compositor.release_pin() }
    placement = show(edit compositor, if frame == 0 { white() } else { busy_bottom_right() })
    expect placement.corner == if frame < moved_at { :bottom_right } else { :bottom_left }
    expect placement.shrunk_slide is none
  }
}

test "a pin on the very frame of a cut shrinks a blank slide, and one a frame later doesn't" {
  (delay, black) = (each(0, 1), blank(0))
  var compositor = Compositor(usual)
  _ = play(edit compositor, white(), 10) + play(edit compositor, black, delay)
  compositor.pin(:top_left)
  for placement in play(edit compositor, black, 3) {
    expect placement.corner == :top_left and (placement.shrunk_slide is none) == (delay == 1)
  }
}

test "a corner keeps its name when captions push its place into the other half" {
  captions = [block(100, 17, 0, 8), block(100, 17, 0, 60)]
  var compositor = Compositor(Settings { ..usual, captions })
  compositor.pin(:bottom_left)
  placement = show(edit compositor, white())
  expect placement.corner == :bottom_left and placement.signer_area == block(40, 40, 100, 50)
}

// An interpreter at the bottom right leaves 100 columns between them and the caption area.
fn pinned_beside_a_caption(min_shrunk_width: Int) -> Compositor {
  var compositor =
    Compositor(Settings { ..usual, captions: [block(20, 10, 0, 40)], min_shrunk_width })
  compositor.pin(:bottom_left)
  expect play(edit compositor, white(), 10).all(each => each.corner == :bottom_left)
  compositor
}

const too_narrow = SlideTooNarrow { corner: :bottom_right, width: 100, least_width: 101 }

test "a pin is refused if its corner's shrunk slide is too narrow, and the earlier pin stays" {
  var compositor = pinned_beside_a_caption(101)
  expect compositor.pin(:bottom_right) fails too_narrow
  placement = show(edit compositor, white())
  expect placement.corner == :bottom_left and placement.pinned == :bottom_left
}

test "a pin whose corner leaves just the least width is accepted" {
  var compositor = pinned_beside_a_caption(100)
  compositor.pin(:bottom_right)
  placement = show(edit compositor, white())
  expect placement.corner == :bottom_right and placement.shrunk_slide is none
}

test "a refusal names the corner, and gives both widths" {
  expect "{too_narrow}" == "a pin at bottom_right would leave a slide 100 wide, where 101 is needed"
}

// Protected dots come and go in the corners, by a template for each of the 16 ways that they can.
// So the test knows which corners are free, while pins are changed at any time.
test "a pinned interpreter goes by the hold and by that corner alone" (seed: u32) {
  var rng = random.new(seed)
  (size, hold) = (Extent { width: 16, height: 9 }, rng.below(5))
  dots = [(15, 8), (0, 8), (15, 0), (0, 0)].map(((x, y)) => block(1, 1, x, y))
  slides = List.filled_by(16, number => flat(size, gray(number)))
  var compositor = Compositor(Settings {
    slide_size: size,
    signer_size: Extent { width: 4, height: 4 },
    min_height: 4,
    min_hold_frames: hold,
    color_tolerance: 0,
    free_per_mille: 1000,
    templates: List.filled_by(16, number => Template {
      picture: slides[number].bytes(),
      protected: Corner.all.filter(corner => is_taken(corner, number)).map(each => dots[Int(each)]),
    }),
  })

  var number = 0, pinned: Corner? = none, earlier = List<Placement>()
  for _ in 0..60 {
    if rng.chance(0.5) { number = rng.below(16) }
    if rng.chance(0.2) { pinned = Corner.all.get(rng.below(5)) }
    if pinned is some(corner) { compositor.pin(corner) } else { compositor.release_pin() }
    latest = compositor.latest
    now = show(edit compositor, slides[number])
    expect now.pinned == pinned and now.template == number
    last_two = copy earlier.last_items(2)
    earlier.push(now)

    corner = pinned else continue
    (is_shrunk, should_shrink) = (now.shrunk_slide is not none, is_taken(corner, number))
    if latest is some(last) and last.frames_held < hold {
      expect now.corner == last.corner and now.shrunk_slide == last.shrunk_slide
    } else if latest is some(last) and last.corner == corner {
      expect now.corner == corner

      // On a pin's first two frames, a wait that began before it may end. The director's tests have
      // that.
      if last_two.all(each => each.pinned == pinned) {
        has_waited = last_two.all(each => {
          each.template is some(shown) and should_shrink == is_taken(corner, shown)
        })

        expect is_shrunk == if has_waited { should_shrink } else { last.shrunk_slide is not none }
      }
    } else {
      expect now.corner == corner and is_shrunk == should_shrink
    }
  }
}

fn is_taken(corner: Corner, slide_number: Int) -> Bool { ((slide_number >> Int(corner)) & 1) == 1 }
