// The plain version of all the pixel work: one pixel at a time, in whole Ints. It says what the
// fast code has to compute, so it must never call that code.
//
// The claims here tie it to the same formulas as the fast code, which is how proved.stet shows that
// the two agree. To see what it computes, skip them, or run `stet doc tests/plain.stet --code`.

part proofs/plain

import ../core/backing { Backing }
import ../core/geometry { Extent, Rect, Side }
import ../core/model { Canvas, Scene }
import ../core/picture { Color, Picture }
import ../core/scaling { Alpha }

pub data Pixel { red: Int, green: Int, blue: Int, alpha: Int }
pub data Image { size: Extent, pixels: List<Pixel> }

pub fn image(size: Extent, pixel_at: fn(Int, Int) -> Pixel) -> Image {
  claim result.size == size and result.pixels.size == size.width * size.height
  claim every y in 0..size.height, x in 0..size.width { result.pixel(x, y) == pixel_at(x, y) }

  var pixels = List<Pixel>()
  for y in 0..size.height {
    invariant pixels.size == y * size.width
    invariant every row in 0..y, column in 0..size.width {
      pixels[row * size.width + column] == pixel_at(column, row)
    }

    for x in 0..size.width { pixels.push(pixel_at(x, y)) }
  }

  Image { size, pixels }
}

pub fn Image.at(self, x: Int, y: Int) -> Pixel { @pixels[y * @size.width + x] }

pub fn Image.bytes(self) -> List<u8> {
  claim result.size == 4 * @pixels.size
    and every i in 0..result.size { result[i] == @pixels[i / 4].level(i % 4) }

  var bytes = List<u8>()
  for at, pixel in @pixels {
    invariant bytes.size == 4 * at
      and every i in 0..bytes.size { bytes[i] == @pixels[i / 4].level(i % 4) }

    bytes.extend([u8(pixel.red), u8(pixel.green), u8(pixel.blue), u8(pixel.alpha)])
  }

  bytes
}

fn differs(a: Pixel, b: Pixel, tolerance: Int) -> Bool {
  (a.red - b.red).abs() > tolerance
    or (a.green - b.green).abs() > tolerance
    or (a.blue - b.blue).abs() > tolerance
}

fn point_in_cell(cell: Int, seed: Int, side: Int) -> Int {
  (4091 * cell + (seed + 100).pow(3) % 4091) * side / (16 * 4091)
}

pub fn background(slide: Image, tolerance: Int, captions: [Rect] = []) -> Pixel {
  var samples = List<Pixel>()
  for row in 0..16 {
    for column in 0..16 {
      seed = 2 * (16 * row + column)
      x = point_in_cell(column, seed, slide.size.width)
      y = point_in_cell(row, seed + 1, slide.size.height)
      if not captions.any(area => is_inside(area, x, y)) { samples.push(slide.at(x, y)) }
    }
  }

  winner = samples.min_by(sample => samples.count(other => differs(sample, other, tolerance)))
    else return Pixel { red: 255, green: 255, blue: 255, alpha: 255 }
  voters = samples.filter(sample => not differs(sample, winner, tolerance))
  Pixel {
    red: median(voters.map(voter => voter.red)),
    green: median(voters.map(voter => voter.green)),
    blue: median(voters.map(voter => voter.blue)),
    alpha: 255,
  }
}

fn median(levels: [Int]) -> Int { levels.sorted()[(levels.size - 1) / 2] }

// Returns the number of the template that's in use, given each one's picture.
pub fn template_in_use(
  slide: Image,
  pictures: [Image],
  tolerance: Int,
  captions: [Rect] = [],
) -> Int? {
  var counted = List<(Int, Int)>()
  for y in 0..slide.size.height {
    for x in 0..slide.size.width {
      if not captions.any(area => is_inside(area, x, y)) { counted.push((x, y)) }
    }
  }

  var in_use: Int? = none, most = 0
  for number, picture in pictures {
    count = counted.count(((x, y)) => not differs(slide.at(x, y), picture.at(x, y), tolerance))
    if count > most { (in_use, most) = (number, count) }
  }

  if 4 * most < counted.size { none } else { in_use }
}

pub fn content_count(
  slide: Image,
  before: Image,
  area: Rect,
  background: Pixel,
  tolerance: Int,
) -> Int {
  var count = 0
  for y in area.y..area.y + area.height {
    for x in area.x..area.x + area.width {
      pixel = slide.at(x, y)
      if differs(pixel, background, tolerance) or differs(pixel, before.at(x, y), tolerance) {
        count += 1
      }
    }
  }

  count
}

// The same, while a template with this picture and these areas is in use.
pub fn content_count_over(
  slide: Image,
  before: Image,
  area: Rect,
  picture: Image,
  ignored: [Rect],
  protected: [Rect],
  tolerance: Int,
) -> Int {
  var count = 0
  for y in area.y..area.y + area.height {
    for x in area.x..area.x + area.width {
      pixel = slide.at(x, y)
      if protected.any(each => is_inside(each, x, y)) {
        count += 1
      } else if ignored.any(each => is_inside(each, x, y)) {
        continue
      } else if differs(pixel, picture.at(x, y), tolerance)
          or differs(pixel, before.at(x, y), tolerance) {
        count += 1
      }
    }
  }

  count
}

fn each_channel(a: Pixel, b: Pixel, f: fn(Int, Int) -> Int) -> Pixel {
  Pixel {
    red: f(a.red, b.red),
    green: f(a.green, b.green),
    blue: f(a.blue, b.blue),
    alpha: f(a.alpha, b.alpha),
  }
}

fn rounded(numerator: Int, denominator: Int) -> Int { (numerator + denominator / 2) / denominator }

pub fn opaque(source: Image) -> Image {
  claim result.size == source.size and result.is_whole()
  claim every y in 0..source.size.height, x in 0..source.size.width {
    result.pixel(x, y) == Pixel { ..source.pixel(x, y), alpha: 255 }
  }

  image(source.size, (x, y) => Pixel { ..source.at(x, y), alpha: 255 })
}

pub fn premultiplied(source: Image) -> Image {
  claim every picture: Picture {
    if source.stands_for(picture, :ignored) { result.stands_for(picture, :straight) }
  }

  image(source.size, (x, y) => {
    pixel = source.at(x, y)
    Pixel {
      ..each_channel(pixel, pixel, (level, _) => rounded(level * pixel.alpha, 255)),
      alpha: pixel.alpha,
    }
  })
}

// Pixel `i` of a line that's resized from `from` pixels to `to`.
fn mean(i: Int, from: Side, to: Side, pixel_at: fn(Int) -> Pixel) -> Pixel {
  claim every line: Line {
    if line.is_given_by(i, from, to, pixel_at) {
      result.level(line.channel) == model.rounded(line.sum(i, model.run_size(i, from, to)), 256)
    }
  }

  var sum = Pixel { red: 0, green: 0, blue: 0, alpha: 0 }
  for source in i * from / to..((i + 1) * from).ceil_div(to) {
    invariant every line: Line {
      if line.is_given_by(i, from, to, pixel_at) {
        sum.level(line.channel) == line.sum(i, source - model.run_start(i, from, to))
      }
    }

    // Where the source pixel starts and ends within the new one, in 256ths of that.
    start = rounded(256 * (source * to - i * from).clamp(0, from), from)
    end = rounded(256 * ((source + 1) * to - i * from).clamp(0, from), from)
    spec (tap, before) = (source - model.run_start(i, from, to), sum)
    prove end - start == model.weight(i, from, to, tap)
    pixel = pixel_at(source)
    sum = each_channel(sum, pixel, (total, level) => total + (end - start) * level)
    prove every channel in 0..4 {
      sum.level(channel)
        == before.level(channel) + model.weight(i, from, to, tap) * pixel.level(channel)
    }

    prove every line: Line {
      if line.is_given_by(i, from, to, pixel_at) { sum.level(line.channel) == line.sum(i, tap + 1) }
    } by {
      model.run_is_whole(i, from, to)
      prove pixel.level(line.channel) == line.level(source)
      line_has_one_more(line, i, from, to, tap)
    }
  }

  each_channel(sum, sum, (total, _) => rounded(total, 256))
}

fn mean_down(source: Image, height: Side, x: Int, y: Int) -> Pixel {
  claim every picture: Picture, alpha: Alpha, channel: Int {
    if source.stands_for(picture, alpha)
        and 0 <= x < source.size.width
        and 0 <= y < height
        and 0 <= channel < 4 {
      result.level(channel) == model.squat(picture, alpha, height, x, y, channel)
    }
  } by {
    line = Line { picture, alpha, to: Extent { width: 1, height }, is_down: true, at: x, channel }
    prove line.is_given_by(y, source.size.height, height, row => source.at(x, row))
  }

  mean(y, source.size.height, height, row => source.at(x, row))
}

fn mean_across(squat: Image, width: Side, x: Int, y: Int) -> Pixel {
  claim every picture: Picture, alpha: Alpha, channel: Int {
    to = Extent { width, height: squat.size.height }
    if squat.is_squat(picture, alpha)
        and 0 <= x < width
        and 0 <= y < to.height
        and 0 <= channel < (if alpha is :straight { 4 } else { 3 }) {
      result.level(channel) == model.resized(picture, alpha, to, x, y, channel)
    }
  } by {
    line = Line {
      picture,
      alpha,
      to: Extent { width, height: squat.size.height },
      is_down: false,
      at: y,
      channel,
    }

    prove line.is_given_by(x, squat.size.width, width, column => squat.at(column, y))
  }

  mean(x, squat.size.width, width, column => squat.at(column, y))
}

pub fn resized(source: Image, to: Extent) -> Image {
  claim result.size == to
  claim every picture: Picture, alpha: Alpha {
    if source.stands_for(picture, alpha) { result.is_resized(picture, alpha) }
  }

  squat = image(
    Extent { width: source.size.width, height: to.height },
    (x, y) => mean_down(source, to.height, x, y),
  )
  prove every picture: Picture, alpha: Alpha {
    if source.stands_for(picture, alpha) { squat.is_squat(picture, alpha) }
  }

  image(to, (x, y) => mean_across(squat, to.width, x, y))
}

// A flat panel of gray at `level`, whose opacity is `strength` in 255ths.
pub data Panel { level: Int, strength: Int }

pub fn Panel.new(backing: Backing) -> Panel {
  Panel { level: backing.level, strength: backing.strength }
}

fn Panel.over(self, behind: Int) -> Int {
  rounded(behind * (255 - @strength) + @level * @strength, 255)
}

fn luma(pixel: Pixel) -> Int {
  rounded(54 * pixel.red + 183 * pixel.green + 19 * pixel.blue, 256)
}

fn is_hand(pixel: Pixel, hand_colors: [Color]) -> Bool {
  own = each_channel(pixel, pixel, (level, _) => level * 255 / pixel.alpha)
  hand_colors.is_empty() or hand_colors.any(color => {
    not differs(own, Pixel { red: color.red, green: color.green, blue: color.blue, alpha: 255 }, 40)
  })
}

// Returns the difference in brightness from the backed canvas, for each pixel that counts on the
// outline of a premultiplied signer.
pub fn outline_contrasts(
  signer: Image,
  canvas: Image,
  area: Rect,
  panel: Panel,
  hand_colors: [Color] = [],
) -> List<Int> {
  var contrasts = List<Int>()
  for y in 0..area.height {
    for x in 0..area.width {
      pixel = signer.at(x, y)
      has_gap_beside = [(x - 1, y), (x + 1, y), (x, y - 1), (x, y + 1)].any(((column, row)) => {
        0 <= column < area.width and 0 <= row < area.height and signer.at(column, row).alpha < 128
      })

      if pixel.alpha >= 128 and has_gap_beside and is_hand(pixel, hand_colors) {
        behind = panel.over(luma(canvas.at(area.x + x, area.y + y)))
        contrasts.push((luma(pixel) * 255 / pixel.alpha - behind).abs())
      }
    }
  }

  contrasts
}

fn is_inside(area: Rect, x: Int, y: Int) -> Bool {
  area.x <= x < area.x + area.width and area.y <= y < area.y + area.height
}

pub fn with_slide_shrunk(slide: Image, place: Rect, surround: Pixel, captions: [Rect]) -> Image {
  claim every canvas: Canvas {
    if slide.stands_for(canvas.slide, :ignored)
        and is_shrunk_as(canvas, place, surround, captions) {
      result.shows(canvas)
    }
  }

  small = resized(slide, Extent { width: place.width, height: place.height })
  opaque(image(slide.size, (x, y) => shrunk_pixel(slide, small, place, surround, captions, x, y)))
}

fn shrunk_pixel(
  slide: Image,
  small: Image,
  place: Rect,
  surround: Pixel,
  captions: [Rect],
  x: Int,
  y: Int,
) -> Pixel {
  claim every canvas: Canvas, channel: Int {
    if slide.stands_for(canvas.slide, :ignored)
        and is_shrunk_as(canvas, place, surround, captions)
        and small.size == model.size_of(place)
        and small.is_resized(canvas.slide, :ignored)
        and slide.has(x, y)
        and 0 <= channel < 3 {
      result.level(channel) == canvas.level(x, y, channel)
    }
  }

  if captions.any(area => is_inside(area, x, y)) { return slide.at(x, y) }
  if is_inside(place, x, y) { small.at(x - place.x, y - place.y) } else { surround }
}

// The signer is premultiplied, and is the size of `place`.
pub fn with_signer(canvas: Image, signer: Image, place: Rect, panel: Panel) -> Image {
  claim every scene: Scene, backing: Backing {
    if are_parts_of(scene, canvas, signer, place) and panel.stands_for(backing) {
      result.is_frame(scene, backing)
    }
  }

  opaque(image(canvas.size, (x, y) => blended_pixel(canvas, signer, place, panel, x, y)))
}

fn blended_pixel(canvas: Image, signer: Image, place: Rect, panel: Panel, x: Int, y: Int) -> Pixel {
  claim every scene: Scene, backing: Backing, channel: Int {
    if are_parts_of(scene, canvas, signer, place)
        and panel.stands_for(backing)
        and canvas.has(x, y)
        and 0 <= channel < 3 {
      result.level(channel) == scene.level(backing, x, y, channel)
    }
  } by {
    prove canvas.pixel(x, y).level(channel) == scene.canvas.level(x, y, channel)
    if place.has_pixel(x, y) {
      prove signer.pixel(x - place.x, y - place.y).level(channel)
        == scene.front(x - place.x, y - place.y, channel)
      prove signer.pixel(x - place.x, y - place.y).level(3)
        == scene.front(x - place.x, y - place.y, 3)
    }
  }

  if not is_inside(place, x, y) { return canvas.at(x, y) }
  pixel = signer.at(x - place.x, y - place.y)
  each_channel(
    pixel,
    canvas.at(x, y),
    (front, back) => front + rounded(panel.over(back) * (255 - pixel.alpha), 255),
  )
}

// A whole frame, given where things go and which backing is behind the signer.
pub fn composed(
  slide: Image,
  signer: Image,
  place: Rect,
  panel: Panel,
  shrunk_slide: Rect?,
  surround: Pixel,
  captions: [Rect],
) -> Image {
  claim every scene: Scene, backing: Backing {
    has_same_canvas = slide.stands_for(scene.canvas.slide, :ignored)
      and if shrunk_slide is some(area) {
        is_shrunk_as(scene.canvas, area, surround, captions)
      } else {
        scene.canvas.shrunk is none
      }

    if has_same_canvas
        and signer.stands_for(scene.signer, :ignored)
        and place == scene.place
        and panel.stands_for(backing) {
      result.is_frame(scene, backing)
    }
  }

  canvas = if shrunk_slide is some(area) {
    with_slide_shrunk(slide, area, surround, captions)
  } else {
    slide
  }

  shown = resized(premultiplied(signer), Extent { width: place.width, height: place.height })
  with_signer(canvas, shown, place, panel)
}
