// Times `compose_into` on the demo's pictures, at the sizes of real video.

import interpreter { Compositor, Extent, Settings }
import ../demo/scene { Slide }

const frame_count = 300

// Returns the mean time for a frame.
fn time_frames(slide_size: Extent, which: Slide) -> Duration {
  signer_size = Extent { width: slide_size.width / 2, height: slide_size.height }
  var compositor = Compositor(Settings {
    slide_size,
    signer_size,
    min_height: slide_size.height * 3 / 8,
    min_hold_frames: 90,
    captions: [scene.caption_area(slide_size)],
  })

  // Several buffers take turns, as they would in a video, so that they aren't all in the cache.
  slides = List.filled(4, scene.slide(which, slide_size))
  signers = List.filled_by(4, frame => scene.signer(frame, signer_size))
  var out = List.filled(slide_size.byte_count(), u8(0))
  start = Clock.monotonic()
  for frame in 0..frame_count {
    _ = compositor.compose_into(slides[frame % 4], signers[frame % 4], edit out)
  }

  elapsed = Clock.monotonic() - start
  if (compositor.latest?.shrunk_slide is none) == (which is :full_page) {
    panic("timed the wrong layout")
  }

  elapsed / frame_count
}

fn main() {
  for height in [720, 1080, 2160, 4320] {
    size = Extent { width: height * 16 / 9, height }
    in_corner = time_frames(size, :chart_on_right)
    shrunk = time_frames(size, :full_page)
    Console.print("{size.width}x{height}: {in_corner} in a corner, {shrunk} with the slide shrunk")
  }
}
