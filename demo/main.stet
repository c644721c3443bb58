// Composes a short talk of four slides. It prints the placement log, and saves the last frame of
// each slide as a picture in tmp/demo/.

import interpreter { Compositor, Extent, Settings }
import io
import ./scene { Slide }

const slide_size = Extent { width: 960, height: 540 }
const signer_size = Extent { width: 320, height: 360 }
const frames_per_slide = 6

fn main() {
  var compositor = Compositor(Settings {
    slide_size,
    signer_size,
    min_height: 180,
    preferred_height: 200,
    min_hold_frames: 8,
    captions: [scene.caption_area(slide_size)],
  })

  io.make_folders("tmp/demo")
  for number, which in Slide.all {
    slide = scene.slide(which, slide_size)
    for i in 1..=frames_per_slide {
      frame = compositor.compose(slide, scene.signer(number * frames_per_slide + i, signer_size))
      if i == frames_per_slide {
        io.save(
          "tmp/demo/{which.name}.bmp",
          bmp(scene.with_caption(frame.pixels, slide_size), slide_size),
        )
      }
    }
  }

  for placement in compositor.take_log() { Console.print("{placement}") }
}

fn bmp(pixels: [u8], size: Extent) -> List<u8> {
  header_size = 54
  var file = copy "BM".bytes
  for field in [header_size + pixels.size, 0, header_size, 40, size.width, size.height] {
    file.put_le32(u32(field))
  }

  file.put_le16(1)   // Planes.
  file.put_le16(32)  // Bits per pixel.
  file.grow_to(header_size, 0)
  for y in reverse 0..size.height {
    for pixel in pixels.chunk(y, 4 * size.width).chunks(4) {
      file.extend([pixel[2], pixel[1], pixel[0], pixel[3]])
    }
  }

  file
}
