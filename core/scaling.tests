import random
import ../tests/plain { Image, Pixel }
import ../tests/samples { gray }

fn resized(source: Image, alpha: Alpha, to: Extent) -> List<u8> {
  scaler = Scaler(source.size, to)
  bytes = source.bytes()
  var scratch = List<u8>(), out = List.filled(4 * to.width * to.height, u8(0))
  for y in 0..to.height {
    scaler.draw_row(
      Picture { pixels: bytes, size: source.size },
      alpha,
      y,
      edit scratch,
      edit out.chunk(y, 4 * to.width),
    )
  }

  out
}

fn line(pixels: [Pixel]) -> Image {
  Image { size: Extent { width: pixels.size, height: 1 }, pixels }
}

test "a new pixel is the mean of those that it lies over" {
  expect resized(line([gray(0), gray(90), gray(240)]), :ignored, Extent { width: 2, height: 1 })
    == line([gray(30), gray(190)]).bytes()
}

test "a picture at its own size is unchanged" (seed: u32) {
  var rng = random.new(seed)
  source = plain.opaque(samples.noise(edit rng, samples.any_size(edit rng, 20)))
  expect resized(source, each(:ignored, :straight), source.size) == source.bytes()
}

test "a green screen doesn't tint the edge of a hand" {
  screen = Pixel { red: 0, green: 255, blue: 0, alpha: 0 }
  expect resized(line([gray(200), screen]), :straight, Extent { width: 1, height: 1 })
    == [100, 100, 100, 128]
}

test "resized pixels are the plain version's" (seed: u32) {
  var rng = random.new(seed)
  source = samples.noise(edit rng, samples.any_size(edit rng, 40))
  to = samples.any_size(edit rng, if seed % 2 == 0 { 40 } else { 6 })
  expect resized(source, :ignored, to) == plain.resized(plain.opaque(source), to).bytes()
  expect resized(source, :straight, to) == plain.resized(plain.premultiplied(source), to).bytes()
}

test "a cut-out that's several blocks wide is resized as in the plain version" (seed: u32) {
  var rng = random.new(seed)
  source =
    samples.cut_out(edit rng, Extent { width: 1 + rng.below(150), height: 1 + rng.below(10) })
  to = Extent { width: 1 + rng.below(100), height: 1 + rng.below(4) }
  expect resized(source, :straight, to) == plain.resized(plain.premultiplied(source), to).bytes()
}

test "the longest and shortest sides resize to each other" {
  var rng = random.new(1)
  (from, to) = each((65_535, 1), (1, 65_535), (65_535, 3))
  is_wide = each(true, false)
  source = samples.noise(
    edit rng,
    if is_wide { Extent { width: from, height: 1 } } else { Extent { width: 1, height: from } },
  )
  size = if is_wide { Extent { width: to, height: 1 } } else { Extent { width: 1, height: to } }
  expect resized(source, :straight, size)
    == plain.resized(plain.premultiplied(source), size).bytes()
}
