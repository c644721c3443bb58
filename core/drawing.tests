import random
import ../tests/plain { Image, Panel, Pixel }
import ../tests/samples { flat, gray, transparent }

// Tall enough for several bands.
const longest_side = 2 * band_rows + 8

fn with_signer(canvas: Image, signer: Image, place: Rect, backing: Backing) -> List<u8> {
  size = Extent { width: place.width, height: place.height }
  var shown = List.filled(4 * size.width * size.height, u8(7))
  var out = List.filled(4 * canvas.pixels.size, u8(7))
  resize_signer(
    Picture { pixels: signer.bytes(), size: signer.size },
    Scaler(signer.size, size),
    edit shown,
  )
  draw_slide(Picture { pixels: canvas.bytes(), size: canvas.size }, edit out)
  draw_signer(Picture { pixels: shown, size }, backing, place, canvas.size, edit out)
  out
}

test "the backing shows where the signer doesn't, and only in the signer's place" {
  signer = Image {
    size: Extent { width: 3, height: 1 },
    pixels: [gray(20), Pixel { ..gray(20), alpha: 128 }, transparent],
  }

  slide = flat(Extent { width: 4, height: 1 }, gray(200))
  expect with_signer(slide, signer, Rect { x: 1, y: 0, width: 3, height: 1 }, :dark_50)
    == Image { ..slide, pixels: [gray(200), gray(20), gray(60), gray(100)] }.bytes()
}

test "a blended signer is the plain version's" (seed: u32, backing: Backing) {
  var rng = random.new(seed)
  slide = samples.noise(edit rng, samples.any_size(edit rng, longest_side))
  signer = samples.noise(edit rng, samples.any_size(edit rng, 30))
  place = samples.any_area(edit rng, slide.size)
  shown =
    plain.resized(plain.premultiplied(signer), Extent { width: place.width, height: place.height })
  panel = Panel { level: backing.level, strength: backing.strength }
  expect with_signer(slide, signer, place, backing)
    == plain.with_signer(slide, shown, place, panel).bytes()
}

test "a shrunk slide is the plain version's" (seed: u32, surround: Color) {
  var rng = random.new(seed)
  slide = samples.noise(edit rng, samples.any_size(edit rng, longest_side))
  place = samples.any_area(edit rng, slide.size)
  captions = List.filled_by(rng.below(3), _ => samples.any_area(edit rng, slide.size))
  scaler = Scaler(slide.size, Extent { width: place.width, height: place.height })
  var out = List.filled(4 * slide.pixels.size, u8(7))
  draw_shrunk_slide(
    Picture { pixels: slide.bytes(), size: slide.size },
    scaler,
    place,
    surround,
    captions,
    edit out,
  )
  pixel = Pixel { red: surround.red, green: surround.green, blue: surround.blue, alpha: 255 }
  expect out == plain.with_slide_shrunk(slide, place, pixel, captions).bytes()
}
