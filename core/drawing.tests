import random
import ./backing { Contrast, no_outline }
import ./geometry { Extent }
import ../tests/plain { Image, Panel, Pixel }
import ../tests/samples { flat, gray, transparent }

const longest_side = 72

// Draws the frame in bands of 32 rows, and returns it with the counts for the whole outline.
fn drawn(backdrop: Backdrop, signer: Image, place: Rect, backing: Backing) -> (List<u8>, Contrast) {
  (bytes, scaler) = (signer.bytes(), Scaler(signer.size, place.size()))
  overlay = Overlay {
    signer: Picture { pixels: bytes, size: signer.size },
    scaler,
    place,
    backing,
    hand_colors: [],
  }

  size = backdrop.slide.size
  var out = List.filled(size.byte_count(), u8(7)), contrast = no_outline
  for band in 0..size.height.ceil_div(32) {
    var pen = Pen()
    for y in 32 * band..min(32 * (band + 1), size.height) {
      pen.draw_row(backdrop, overlay, y, edit out.chunk(y, 4 * size.width))
    }

    contrast.add(pen.outline.contrast(48))
  }

  (out, contrast)
}

fn with_signer(
  canvas: Image,
  signer: Image,
  place: Rect,
  backing: Backing,
) -> (List<u8>, Contrast) {
  bytes = canvas.bytes()
  drawn(
    Backdrop { slide: Picture { pixels: bytes, size: canvas.size }, shrinking: none },
    signer,
    place,
    backing,
  )
}

test "the backing shows where the signer doesn't, and only in the signer's place" {
  signer = Image {
    size: Extent { width: 3, height: 1 },
    pixels: [gray(20), Pixel { ..gray(20), alpha: 128 }, transparent],
  }

  slide = flat(Extent { width: 4, height: 1 }, gray(200))
  expect with_signer(slide, signer, Rect { x: 1, y: 0, width: 3, height: 1 }, :dark_50).0
    == Image { ..slide, pixels: [gray(200), gray(20), gray(60), gray(100)] }.bytes()
}

test "a blended signer and its outline are the plain version's" (seed: u32, backing: Backing) {
  var rng = random.new(seed)
  slide = samples.noise(edit rng, samples.any_size(edit rng, longest_side))
  signer = samples.noise(edit rng, samples.any_size(edit rng, 30))
  place = samples.any_area(edit rng, slide.size)
  shown =
    plain.resized(plain.premultiplied(signer), Extent { width: place.width, height: place.height })
  panel = Panel(backing)
  (pixels, contrast) = with_signer(slide, signer, place, backing)
  expect pixels == plain.with_signer(slide, shown, place, panel).bytes()

  gaps = plain.outline_contrasts(shown, slide, place, panel)
  expect contrast.outline == gaps.size
  expect contrast.unclear_with(backing) == gaps.count(gap => gap < 48)
}

test "a shrunk slide is the plain version's" (seed: u32, surround: Color) {
  var rng = random.new(seed)
  size = samples.any_size(edit rng, longest_side)
  slide = if seed % 2 == 0 {
    samples.noise(edit rng, size)
  } else {
    samples.streaked(edit rng, size)
  }

  place = samples.any_area(edit rng, slide.size)
  captions = List.filled_by(rng.below(3), _ => samples.any_area(edit rng, slide.size))
  scaler = Scaler(slide.size, Extent { width: place.width, height: place.height })
  bytes = slide.bytes()
  backdrop = Backdrop {
    slide: Picture { pixels: bytes, size: slide.size },
    shrinking: Shrinking { scaler, place, surround, captions },
  }

  dot = Rect { x: 0, y: 0, width: 1, height: 1 }
  (out, _) = drawn(backdrop, flat(dot.size(), transparent), dot, :off)
  pixel = Pixel { red: surround.red, green: surround.green, blue: surround.blue, alpha: 255 }
  expect out == plain.with_slide_shrunk(slide, place, pixel, captions).bytes()
}
