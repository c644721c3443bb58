// Laws about whole frames, and about several in a row. This file is only here for its proofs.

import ./core/model
import ./interpreter { Backing, Compositor, Corner, Extent, Placement, Rect, Settings }
import ./tests/plain { Image, Panel, Pixel }

pub data Input { slide: List<u8>, signer: List<u8> }

// Whatever a viewer is shown after a move, nothing moves again for the rest of the hold. Unlike the
// claims on `compose`, this counts the frames for itself.
pub fn stays_still_after_a_move(edit compositor: Compositor, first: Input, rest: [Input]) -> Bool {
  require rest.size < compositor.settings.min_hold_frames
  claim if succeeds { result }

  last = compositor.latest
  moved = compositor.compose(first.slide, first.signer).placement
  if last is some(before) and looks_the_same(before, moved) { return true }
  for at, input in rest {
    invariant compositor.latest is some(now)
      and now.frames_held == at + 1
      and looks_the_same(now, moved)

    if not looks_the_same(compositor.compose(input.slide, input.signer).placement, moved) {
      return false
    }
  }

  true
}

fn looks_the_same(a: Placement, b: Placement) -> Bool {
  a.signer_area == b.signer_area and a.shrunk_slide == b.shrunk_slide
}

// Once the hold is over, the interpreter is in the best position on one of the next three frames.
pub fn is_best_within_three_frames(
  edit compositor: Compositor,
  first: Input,
  second: Input,
  third: Input,
) -> ProofOnly<Bool> {
  require compositor.latest is some(last)
    and last.frames_held >= compositor.settings.min_hold_frames
  claim if succeeds { result }

  on_first = compositor.compose(first.slide, first.signer).placement
  spec after_first = compositor
  on_second = compositor.compose(second.slide, second.signer).placement
  spec after_second = compositor
  on_third = compositor.compose(third.slide, third.signer).placement
  proof_only(
    (old compositor).is_best(first.slide, on_first)
      or after_first.is_best(second.slide, on_second)
      or after_second.is_best(third.slide, on_third)
  )
}

// If the position was the best for one frame, the next two move nobody, whatever they show. So nor
// does a cut between slides, even with a blended frame in it.
pub fn stays_for_two_frames(
  edit compositor: Compositor,
  first: Input,
  second: Input,
  third: Input,
) -> ProofOnly<Bool> {
  claim if succeeds { result }

  on_first = compositor.compose(first.slide, first.signer).placement
  on_second = compositor.compose(second.slide, second.signer).placement
  on_third = compositor.compose(third.slide, third.signer).placement
  proof_only(
    not (old compositor).is_best(first.slide, on_first)
      or (looks_the_same(on_first, on_second) and looks_the_same(on_first, on_third))
  )
}

// If the position is the best for a still slide, one frame of it may be replaced by any picture,
// and nothing moves, then or later.
pub fn stays_through_an_odd_frame(
  edit compositor: Compositor,
  still: Input,
  odd_slide: [u8],
  odd_at: Size,
  signers: [List<u8>],
) -> ProofOnly<Bool> {
  claim if succeeds { result }

  _ = compositor.compose(still.slide, still.signer)
  spec before = compositor
  first = compositor.compose(still.slide, still.signer).placement
  spec is_best = before.is_best(still.slide, first)
  for at, signer in signers {
    invariant compositor.latest is some(now)
      and looks_the_same(now, first)
      and (not is_best or now.corner == first.corner)
    invariant at == odd_at + 1 or compositor.last_slide() == still.slide

    // Only the odd frame and the one after it can be worse than the best.
    invariant not is_best
      or compositor.frames_worse() <= if odd_at < at <= odd_at + 2 { at - odd_at } else { 0 }

    prove if is_best and at != odd_at + 1 { compositor.is_best(still.slide, first) }

    slide = if at == odd_at { odd_slide } else { still.slide[..] }
    if not looks_the_same(compositor.compose(slide, signer).placement, first) {
      return proof_only(not is_best)
    }
  }

  proof_only(true)
}

// The interpreter is never taken out of a corner that's free, whatever the other corners hold,
// unless one of those is pinned.
pub fn stays_in_a_free_corner(edit compositor: Compositor, input: Input) -> ProofOnly<Bool> {
  claim if succeeds { result }

  last = compositor.latest else return proof_only(true)
  next = compositor.compose(input.slide, input.signer).placement
  spec may_stay = (old compositor).is_free(input.slide, last.corner)
    and (old compositor).allows_corner(last.corner)
  proof_only(not may_stay or next.signer_area == last.signer_area)
}

// Once the interpreter is in the pinned corner, no run of frames takes them out of it.
pub fn stays_in_the_pinned_corner(edit compositor: Compositor, inputs: [Input]) -> Bool {
  claim if succeeds { result }

  last = compositor.latest else return true
  if compositor.pinned != last.corner { return true }
  for input in inputs {
    invariant compositor.latest is some(now)
      and now.corner == last.corner
      and now.signer_area == last.signer_area

    next = compositor.compose(input.slide, input.signer).placement
    if next.corner != last.corner or next.signer_area != last.signer_area { return false }
  }

  true
}

// A pin that's accepted is obeyed on the very next frame, unless that's within the hold. Then
// nothing moves. The interpreter arrives with a full-size slide just if the corner is free.
pub fn goes_to_a_pinned_corner(
  edit compositor: Compositor,
  corner: Corner,
  input: Input,
) -> ProofOnly<Bool> {
  claim if succeeds { result }

  latest = compositor.latest
  compositor.pin(corner)
  spec is_free = compositor.is_free(input.slide, corner)
  next = compositor.compose(input.slide, input.signer).placement
  if latest is some(last) and last.frames_held < compositor.settings.min_hold_frames {
    return proof_only(looks_the_same(last, next))
  }

  proof_only(
    next.corner == corner and (latest?.corner == corner or (next.shrunk_slide is none) == is_free)
  )
}

// If nothing is ever pinned, no frame is composed with a pin or names one, even after a release.
pub fn has_no_pin_unasked(settings: Settings, inputs: [Input], release_at: Int) -> Bool {
  claim if succeeds { result }

  var compositor = Compositor(settings)
  for at, input in inputs {
    if at == release_at { compositor.release_pin() }
    if compositor.compose(input.slide, input.signer).placement.pinned is not none { return false }
  }

  compositor.pinned is none
}

// With a full-size slide, no position begins with any pixel of the interpreter on a protected area
// of the template that the placement names.
pub fn keeps_off_protected_areas(
  edit compositor: Compositor,
  input: Input,
  x: Int,
  y: Int,
) -> ProofOnly<Bool> {
  claim if succeeds { result }

  next = compositor.compose(input.slide, input.signer).placement
  number = next.template else return proof_only(true)
  spec is_protected = any area in compositor.settings.templates[number].protected {
    area.has_pixel(x, y)
  }

  spec is_covered = next.shrunk_slide is none and next.signer_area.has_pixel(x, y)
  proof_only(not (next.frames_held == 1 and is_protected and is_covered))
}

// A corner that shows only the template in use, with nothing protected and nothing just changed, is
// free. So the slide doesn't start to shrink, unless another corner is pinned.
pub fn frees_a_bare_corner(
  edit compositor: Compositor,
  input: Input,
  corner: Corner,
) -> ProofOnly<Bool> {
  claim if succeeds { result }

  spec before = compositor
  next = compositor.compose(input.slide, input.signer).placement
  number = next.template else return proof_only(true)
  spec (settings, area) = (before.settings, before.place_at(corner))
  spec (template, tolerance) = (settings.templates[number], settings.color_tolerance)
  spec slide = settings.scene(input.slide, input.signer, next).canvas.slide
  spec look = model.look_at(slide, before.last_slide(), :template(template), tolerance)
  spec is_bare = area.avoids(template.protected) and every x: Int, y: Int {
    if area.has_pixel(x, y) {
      model.matches(slide, template, tolerance, x, y)
        and not model.differ(
          model.color_at(slide, x, y),
          model.color_at(look.last else slide, x, y),
          tolerance,
        )
    }
  }

  proof if is_bare { model.bare_area_has_no_content(look, area) }
  spec has_shrunk = next.frames_held == 1 and next.shrunk_slide is not none
  spec is_passed_over = has_shrunk and before.allows_corner(corner)
  proof_only(not is_bare or (before.is_free(input.slide, corner) and not is_passed_over))
}

// What the caption areas show, on the next slide or the last, makes no difference to the template
// in use, to the content in any corner, or to whether that's free.
pub proof fn captions_are_ignored(
  a: Compositor,
  b: Compositor,
  a_slide: [u8],
  b_slide: [u8],
  corner: Corner,
) {
  spec settings = a.settings
  spec (size, captions, tolerance) =
    (settings.slide_size, settings.captions, settings.color_tolerance)

  require b.settings == settings, b.place_at(corner) == a.place_at(corner)
  require differ_only_in_captions(settings, a_slide, b_slide)
  require (a.last_slide().is_empty() and b.last_slide().is_empty())
    or differ_only_in_captions(settings, a.last_slide(), b.last_slide())

  claim settings.template_for(a_slide) == settings.template_for(b_slide)
  claim a.content_at(a_slide, corner) == b.content_at(b_slide, corner)
  claim a.is_free(a_slide, corner) == b.is_free(b_slide, corner)

  if model.picture_of(a_slide, size) is some(first)
      and model.picture_of(b_slide, size) is some(second) {
    model.captions_leave_the_blank(first, second, settings.templates, captions, tolerance)
    blank = model.blank_of(first, settings.templates, captions, tolerance)
    prove identical(blank, model.blank_of(second, settings.templates, captions, tolerance))
    model.captions_leave_the_content(
      model.look_at(first, a.last_slide(), blank, tolerance),
      model.look_at(second, b.last_slide(), blank, tolerance),
      captions,
      a.place_at(corner),
    )
  }
}

spec fn differ_only_in_captions(settings: Settings, a: [u8], b: [u8]) -> Bool {
  model.picture_of(a, settings.slide_size) is some(first)
    and model.picture_of(b, settings.slide_size) is some(second)
    and model.are_same_outside(settings.captions, first, second)
}

// Without templates, none is named, and a corner is free by the background's count alone.
pub fn goes_by_the_background(
  edit compositor: Compositor,
  input: Input,
  corner: Corner,
) -> ProofOnly<Bool> {
  require compositor.settings.templates.is_empty()
  claim if succeeds { result }

  spec before = compositor
  next = compositor.compose(input.slide, input.signer).placement
  spec (settings, area) = (before.settings, before.place_at(corner))
  spec slide = settings.scene(input.slide, input.signer, next).canvas.slide
  spec background =
    model.background(model.samples(slide, settings.captions), settings.color_tolerance)
  spec count = model.look_at(
    slide,
    before.last_slide(),
    :background(background),
    settings.color_tolerance,
  ).content_in(area)
  spec is_free = 1000 * count <= settings.free_per_mille * area.width * area.height
  spec is_there = next.corner == corner and next.shrunk_slide is none
  proof_only(
    next.template is none
      and before.is_free(input.slide, corner) == is_free
      and (not is_there or next.hidden_pixels == count)
  )
}

// While one backing has been clear throughout a position, the backing never changes to one that was
// unclear on this frame of it, or on any of the hold's worth before.
pub fn never_flashes(
  edit compositor: Compositor,
  input: Input,
  always_clear: Backing,
) -> ProofOnly<Bool> {
  claim if succeeds { result }

  last = compositor.latest
  next = compositor.compose(input.slide, input.signer).placement
  spec (frames, hold) = (compositor.history(), compositor.settings.min_hold_frames)
  spec has_changed =
    last is some(before) and next.frames_held > 1 and next.backing != before.backing
  spec was_avoidable = every frame in frames { frame.is_clear_with(always_clear) }
  spec was_unclear = any at in 0..frames.size {
    frames.size - 1 - at <= hold and not frames[at].is_clear_with(next.backing)
  }

  proof_only(not (has_changed and was_avoidable and was_unclear))
}

// The fast code gives exactly the plain version's pixels, whatever frames came before.
pub fn has_the_plain_pixels(edit compositor: Compositor, slide: Image, signer: Image) -> Bool {
  require slide.size == compositor.settings.slide_size,
    signer.size == compositor.settings.signer_size
  claim if succeeds { result }

  (slide_bytes, signer_bytes) = (slide.bytes(), signer.bytes())
  frame = compositor.compose(slide_bytes, signer_bytes)
  (placement, surround) = (frame.placement, compositor.settings.surround)
  spec scene = compositor.settings.scene(slide_bytes, signer_bytes, placement)
  proof plain.bytes_stand_for(slide, scene.canvas.slide)
  expected = plain.composed(
    slide,
    signer,
    placement.signer_area,
    Panel(placement.backing),
    placement.shrunk_slide,
    Pixel { red: surround.red, green: surround.green, blue: surround.blue, alpha: 255 },
    compositor.settings.captions,
  )

  prove expected.is_frame(scene, placement.backing)
  expected_bytes = expected.bytes()
  prove every i in 0..expected_bytes.size {
    expected_bytes[i] == scene.byte(placement.backing, i)
  } by {
    plain.frame_has_bytes(expected, scene, placement.backing, i)
  }

  frame.pixels == expected_bytes
}

// The next two laws don't mention the formulas, so they'd catch a mistake that the fast code, the
// plain version and the formulas all shared. Each holds for any pixel, and for red, green or blue.

pub type Channel = Int where 0 <= it < 3

spec fn level_at(pixels: [u8], size: Extent, x: Int, y: Int, channel: Int) -> Int {
  pixels.get(4 * (y * size.width + x) + channel) else 0
}

// A caption area shows the slide's own pixels, whatever else is in the frame.
pub fn keeps_a_caption(
  edit compositor: Compositor,
  input: Input,
  x: Int,
  y: Int,
  channel: Channel,
) -> ProofOnly<Bool> {
  claim if succeeds { result }

  frame = compositor.compose(input.slide, input.signer)
  spec (size, placement) = (compositor.settings.slide_size, frame.placement)
  spec is_in_caption = any area in compositor.settings.captions { area.has_pixel(x, y) }
  spec scene = compositor.settings.scene(input.slide, input.signer, placement)
  proof if is_in_caption {
    model.level_is_drawn(scene, placement.backing, frame.pixels, x, y, channel)

    // The interpreter isn't there, and the canvas has the slide's pixel even if the slide is
    // shrunk.
    prove not placement.signer_area.has_pixel(x, y)
    prove scene.level(placement.backing, x, y, channel)
      == level_at(input.slide, size, x, y, channel)
  }

  proof_only(
    not is_in_caption
      or level_at(frame.pixels, size, x, y, channel) == level_at(input.slide, size, x, y, channel)
  )
}

// The interpreter is neither cropped, mirrored nor dimmed. Take any opaque patch of one level in
// the interpreter's frame, and stretch that frame's corners to the corners of `signer_area`. Pixel
// (x, y) of that area then has exactly that level, if it lies within the patch.
pub fn shows_a_patch(
  edit compositor: Compositor,
  input: Input,
  patch: Rect,
  level: u8,
  x: Int,
  y: Int,
  channel: Channel,
) -> ProofOnly<Bool> {
  claim if succeeds { result }

  frame = compositor.compose(input.slide, input.signer)
  spec (from, area) = (compositor.settings.signer_size, frame.placement.signer_area)
  spec is_flat = every column in patch.x..patch.x + patch.width, row in patch.y
      ..patch.y + patch.height {
    level_at(input.signer, from, column, row, channel) == level
      and level_at(input.signer, from, column, row, 3) == 255
  }

  spec is_within = 0 <= x < area.width
    and 0 <= y < area.height
    and patch.x * area.width <= x * from.width
    and (x + 1) * from.width <= (patch.x + patch.width) * area.width
    and patch.y * area.height <= y * from.height
    and (y + 1) * from.height <= (patch.y + patch.height) * area.height
  proof if is_flat and is_within {
    scene = compositor.settings.scene(input.slide, input.signer, frame.placement)
    model.flat_patch_is_kept(
      scene.signer,
      :straight,
      model.size_of(area),
      patch,
      x,
      y,
      channel,
      level,
    )
    model.flat_patch_is_kept(scene.signer, :straight, model.size_of(area), patch, x, y, 3, 255)
    model.level_is_drawn(
      scene,
      frame.placement.backing,
      frame.pixels,
      area.x + x,
      area.y + y,
      channel,
    )

    // The patch is opaque, so nothing behind it shows through.
    prove scene.level(frame.placement.backing, area.x + x, area.y + y, channel) == level
  }

  spec shown =
    level_at(frame.pixels, compositor.settings.slide_size, area.x + x, area.y + y, channel)
  proof_only(not (is_flat and is_within) or shown == level)
}
