// Laws about whole frames, and about several in a row. This file is only here for its proofs.

import ./interpreter { Compositor, Placement }
import ./tests/plain { Image, Panel, Pixel }

pub data Input { slide: List<u8>, signer: List<u8> }

// Whatever a viewer is shown after a move, nothing moves again for the rest of the hold. Unlike the
// claims on `compose`, this counts the frames for itself.
pub fn stays_still_after_a_move(edit compositor: Compositor, first: Input, rest: [Input]) -> Bool {
  require rest.size < compositor.settings.min_hold_frames
  claim if succeeds { result }

  last = compositor.latest
  moved = compositor.compose(first.slide, first.signer).placement
  if last is some(before) and looks_the_same(before, moved) { return true }
  for at, input in rest {
    invariant compositor.latest is some(now)
      and now.frames_held == at + 1
      and looks_the_same(now, moved)

    if not looks_the_same(compositor.compose(input.slide, input.signer).placement, moved) {
      return false
    }
  }

  true
}

fn looks_the_same(a: Placement, b: Placement) -> Bool {
  a.signer_area == b.signer_area and a.shrunk_slide == b.shrunk_slide
}

// Once the hold is over, the interpreter is in the best position on one of the next two frames.
pub fn is_best_within_two_frames(
  edit compositor: Compositor,
  first: Input,
  second: Input,
) -> ProofOnly<Bool> {
  require compositor.latest is some(last)
    and last.frames_held >= compositor.settings.min_hold_frames
  claim if succeeds { result }

  on_first = compositor.compose(first.slide, first.signer).placement
  spec between = compositor
  on_second = compositor.compose(second.slide, second.signer).placement
  proof_only(
    (old compositor).is_best(first.slide, on_first) or between.is_best(second.slide, on_second)
  )
}

// The fast code gives exactly the plain version's pixels, whatever frames came before.
pub fn has_the_plain_pixels(edit compositor: Compositor, slide: Image, signer: Image) -> Bool {
  require slide.size == compositor.settings.slide_size,
    signer.size == compositor.settings.signer_size
  claim if succeeds { result }

  (slide_bytes, signer_bytes) = (slide.bytes(), signer.bytes())
  frame = compositor.compose(slide_bytes, signer_bytes)
  (placement, surround) = (frame.placement, compositor.settings.surround)
  spec scene = compositor.settings.scene(slide_bytes, signer_bytes, placement)
  proof plain.bytes_stand_for(slide, scene.canvas.slide)
  proof plain.bytes_stand_for(signer, scene.signer)
  expected = plain.composed(
    slide,
    signer,
    placement.signer_area,
    Panel { level: placement.backing.level, strength: placement.backing.strength },
    placement.shrunk_slide,
    Pixel { red: surround.red, green: surround.green, blue: surround.blue, alpha: 255 },
    compositor.settings.captions,
  )

  prove expected.is_frame(scene, placement.backing)
  expected_bytes = expected.bytes()
  prove every i in 0..expected_bytes.size {
    expected_bytes[i] == scene.byte(placement.backing, i)
  } by {
    plain.frame_has_bytes(expected, scene, placement.backing, i)
  }

  frame.pixels == expected_bytes
}
