// Times a recorded talk: five minutes at 1920 × 1080, and then one at 3840 × 2160. Only the
// package's calls are timed, and not the decoding.
//
// It calls `compose_into`, or `compose` if it's given that word. Given `check`, it also prints a
// checksum of every pixel and placement, to compare two builds by. Given `templates`, the deck has
// eight.

import interpreter { Compositor, Settings }
import ./recording { Recording }

fn play(
  scale: Int,
  frame_count: Int,
  should_allocate: Bool,
  should_check: Bool,
  has_templates: Bool,
) {
  var recording = Recording(scale)
  var compositor = Compositor(Settings {
    ..recording.settings(),
    templates: if has_templates { recording.templates() } else { [] },
  })

  var out = List.filled(recording.slide().size, u8(0)), checksum: u64 = 0
  var in_corner = Tally {}, shrunk = Tally {}
  for _ in 0..frame_count {
    recording.advance()
    start = Clock.monotonic()
    placement = if should_allocate {
      frame = compositor.compose(recording.slide(), recording.signer())
      out = take frame.pixels
      frame.placement
    } else {
      compositor.compose_into(recording.slide(), recording.signer(), edit out)
    }

    edit tally = if placement.shrunk_slide is none { in_corner } else { shrunk }
    tally.time += Clock.monotonic() - start
    tally.frames += 1
    if should_check {
      checksum = hashed(hashed(checksum, out), "{placement}        ")
    }
  }

  size = compositor.settings.slide_size
  Console.print(
    "{size.width}x{size.height}: {in_corner.time + shrunk.time} with {compositor.take_log().size} log lines; in a corner {in_corner}; shrunk {shrunk}"
  )
  if should_check { Console.print("checksum {checksum.hex(16)}") }
}

type Tally { frames: Int = 0, time: Duration = 0s }

Tally is Shown {
  fn text(self) -> Text { "{@frames} frames of {@time / max(@frames, 1)}" }
}

fn hashed(start: u64, bytes: [u8]) -> u64 {
  var hash = start
  for i in 0..bytes.size / 8 {
    hash = (hash.rotate_left(23) ^ bytes.load_le64(8 * i)) *% 0x9e37_79b9_7f4a_7c15
  }

  hash
}

fn main() {
  should_allocate = Env.args().any(word => word == "compose")
  should_check = Env.args().any(word => word == "check")
  has_templates = Env.args().any(word => word == "templates")
  play(1, 9000, should_allocate, should_check, has_templates)
  play(2, 1800, should_allocate, should_check, has_templates)
}
