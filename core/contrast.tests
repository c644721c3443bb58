import random
import ./geometry { Extent, Rect }
import ./picture { Picture }
import ../tests/plain { Image, Panel, Pixel }
import ../tests/samples { flat, gray, painted, transparent }

fn measured(
  signer: Image,
  canvas: Image,
  area: Rect,
  min_contrast: u8,
  hand_colors: [Color] = [],
) -> Contrast {
  (front, back, stride) = (signer.bytes(), canvas.bytes(), 4 * area.width)
  var outline = Outline()
  for y in 0..area.height {
    outline.add_row(
      front.chunk(max(y - 1, 0), stride),
      front.chunk(y, stride),
      front.chunk(min(y + 1, area.height - 1), stride),
      Picture { pixels: back, size: canvas.size }.row_of(area, y),
      hand_colors,
    )
  }

  outline.contrast(min_contrast)
}

const size = Extent { width: 20, height: 8 }
const whole = Rect { x: 0, y: 0, width: 20, height: 8 }

test "a pale hand on a white slide needs half of the light shut out" {
  hand = painted(flat(size, transparent), Rect { x: 5, y: 2, width: 10, height: 4 }, gray(220))
  expect measured(hand, flat(size, gray(255)), whole, 48)
    == Contrast { outline: 24, unclear: [24, 24, 24, 0, 24, 0, 24, 0, 24] }
}

test "a picture that's all solid or all transparent has no outline" {
  signer = flat(size, each(gray(220), transparent))
  expect measured(signer, flat(size, gray(220)), whole, 48)
    == Contrast { outline: 0, unclear: [0; 9] }
}

test "the counts are the plain version's" (seed: u32, min_contrast: u8) {
  var rng = random.new(seed)
  canvas = samples.noise(edit rng, samples.any_size(edit rng, 50))
  area = samples.any_area(edit rng, canvas.size)
  shown = Extent { width: area.width, height: area.height }
  signer = plain.premultiplied(
    if seed % 2 == 0 { samples.noise(edit rng, shown) } else { samples.cut_out(edit rng, shown) }
  )
  for hand_colors in [[], List.filled_by(rng.between(1, 9), _ => samples.any_color(edit rng))] {
    contrast = measured(signer, canvas, area, min_contrast, hand_colors)
    for backing in Backing.all {
      expected = plain.outline_contrasts(signer, canvas, area, Panel(backing), hand_colors)
      expect contrast.outline == expected.size
      expect contrast.unclear_with(backing) == expected.count(gap => gap < min_contrast)
    }
  }
}

fn counts_as_hand(pixel: Pixel, hand_colors: [Color]) -> Bool {
  dot = painted(flat(size, transparent), Rect { x: 5, y: 2, width: 1, height: 1 }, pixel)
  measured(plain.premultiplied(dot), flat(size, gray(0)), whole, 48, hand_colors).outline == 1
}

const tan = Color { red: 200, green: 150, blue: 100 }

test "a hand is within 40 of a hand color, in each of red, green and blue" {
  (by, hand) = (each(-41, -40, 40, 41), samples.opaque(tan))
  pixel = each(
    Pixel { ..hand, red: hand.red + by },
    Pixel { ..hand, green: hand.green + by },
    Pixel { ..hand, blue: hand.blue + by },
  )

  expect counts_as_hand(pixel, [tan]) == (by.abs() == 40)
}

test "a faded hand is known by its own color, down to half opacity" {
  alpha = each(127, 128, 200)
  expect counts_as_hand(Pixel { ..samples.opaque(tan), alpha }, [tan]) == (alpha >= 128)
}

test "a pixel can't take its red from one hand color and its blue from another" {
  expect not counts_as_hand(samples.opaque(tan), [
    Color { ..tan, red: 0 },
    Color { ..tan, blue: 0 },
  ])
}

test "an edge's own brightness is its brightness divided by its alpha" {
  for alpha in 128..=255 {
    for level in 0..=alpha {
      expect own_brightness(u32(level * 0x01_0101 + (alpha << 24))) == level * 255 / alpha
    }
  }
}
