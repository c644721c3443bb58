// Draws the final picture, a row at a time, so that each step finds the last one's work in the
// cache.

part proofs/drawing

import ./backing { Backing }
import ./blocks { Block, Lanes, block_bytes, lane_count }
import ./contrast { Outline, Rows }
import ./geometry { Extent, Rect }
import ./model { Canvas, Scene, Shrunk }
import ./picture { Color, Picture, divide_by_255 }
import ./scaling { Repeats, Scaler }

// The slide as it's shown, at its full size or shrunk.
pub data Backdrop { slide: Picture, shrinking: Shrinking? }

// The slide goes in `place`, with the surround's color around it. Caption areas keep the pixels of
// the full-size slide.
pub data Shrinking { scaler: read Scaler, place: Rect, surround: Color, captions: [Rect] }

pub spec fn Backdrop.canvas(self) -> Canvas {
  shrinking = @shrinking else return Canvas { slide: @slide, shrunk: none }
  shrunk = Shrunk {
    place: shrinking.place,
    surround: shrinking.surround,
    captions: shrinking.captions,
  }

  Canvas { slide: @slide, shrunk }
}

pub spec fn Backdrop.is_valid(self) -> Bool {
  shrinking = @shrinking else return true
  shrinking.scaler.from == @slide.size
    and shrinking.scaler.to == model.size_of(shrinking.place)
    and shrinking.place.fits_in(@slide.size)
    and every area in shrinking.captions { area.fits_in(@slide.size) }
}

// The interpreter and the backing, which go over the backdrop in `place`.
pub data Overlay {
  signer: Picture,
  scaler: read Scaler,
  place: Rect,
  backing: Backing,
  hand_colors: [Color],
}

pub spec fn Overlay.over(self, backdrop: Backdrop) -> Scene {
  Scene { canvas: backdrop.canvas(), signer: @signer, place: @place, hand_colors: @hand_colors }
}

pub spec fn Overlay.is_valid_in(self, frame: Extent) -> Bool {
  @scaler.from == @signer.size and @scaler.to == model.size_of(@place) and @place.fits_in(frame)
}

// Draws a run of a frame's rows, in order, and collects the interpreter's outline in them.
pub type Pen {
  scratch: List<u8> = [],
  repeats: Repeats = Repeats(),
  resized: ResizedRows = ResizedRows {},
  pub readonly outline: Outline = Outline(),
}

// Whether it's fit to draw row `y`, as it is if it's new or has just drawn the row above.
pub spec fn Pen.is_ready(self, backdrop: Backdrop, overlay: Overlay, y: Int) -> Bool {
  backdrop.is_ready(@repeats, y) and overlay.is_ready(@resized, y)
}

pub fn Pen.new() -> Pen { Pen {} }

pub inline fn Pen.draw_row(
  edit self,
  backdrop: Backdrop,
  overlay: Overlay,
  y: Size,
  edit out: [u8],
) {
  spec size = backdrop.slide.size
  spec scene = overlay.over(backdrop)
  require y < backdrop.slide.size.height, out.size == 4 * backdrop.slide.size.width
  proved require backdrop.is_valid()
    and overlay.is_valid_in(size)
    and @is_ready(backdrop, overlay, y)
  claim every i in 0..out.size { out[i] == scene.level(overlay.backing, i / 4, y, i % 4) }
  claim @outline.edges()
    == (old @outline).edges() + scene.edges_in_row(y - scene.place.y, scene.place.width)
  claim @is_ready(backdrop, overlay, y + 1)

  backdrop.draw_row(y, edit @repeats, edit @scratch, edit out)
  overlay.draw_row(proof_only(scene), y, edit @resized, edit @scratch, edit @outline, edit out)
}

fn Backdrop.draw_row(self, y: Size, edit repeats: Repeats, edit scratch: List<u8>, edit out: [u8]) {
  require y < @slide.size.height, out.size == 4 * @slide.size.width
  proved require @is_valid() and @is_ready(repeats, y)
  claim every i in 0..out.size { out[i] == @canvas().level(i / 4, y, i % 4) }
  claim @is_ready(repeats, y + 1)

  source = @slide.pixels.chunk(y, out.size)
  shrinking = @shrinking else return copy_opaque(source, edit out)
  place = shrinking.place
  surround = shrinking.surround.pixel()
  if place.y <= y < place.bottom() {
    fill(surround, edit out[..4 * place.x])
    shrinking.scaler.draw_slide_row(
      @slide,
      y - place.y,
      edit repeats,
      edit scratch,
      edit out[4 * place.x..4 * place.right()],
    )
    fill(surround, edit out[4 * place.right()..])
  } else {
    fill(surround, edit out)
  }

  for at, area in shrinking.captions {
    invariant every i in 0..out.size {
      out[i]
        == if i % 4 == 3 {
          255
        } else if any done in shrinking.captions[..at] { done.has_pixel(i / 4, y) } {
          source[i]
        } else if place.has_pixel(i / 4, y) {
          model.resized(@slide, :ignored, shrinking.scaler.to, i / 4 - place.x, y - place.y, i % 4)
        } else {
          model.color_level(shrinking.surround, i % 4)
        }
    }

    if area.y <= y < area.bottom() {
      copy_opaque(source[4 * area.x..4 * area.right()], edit out[4 * area.x..4 * area.right()])
    }
  }
}

// The last three rows of the signer that were resized, since a row's outline depends on the rows
// above and below it. Row `y` is chunk `y % 3`, and `next` is the first that's still to do.
type ResizedRows { pixels: List<u8> = [], next: Size = 0 }

fn Overlay.draw_row(
  self,
  scene: ProofOnly<Scene>,
  frame_y: Size,
  edit resized: ResizedRows,
  edit scratch: List<u8>,
  edit outline: Outline,
  edit out: [u8],
) {
  proved require scene.signer == @signer
    and scene.place == @place
    and scene.hand_colors == @hand_colors
  proved require @is_valid_in(scene.canvas.slide.size) and @is_ready(resized, frame_y)
  proved require out.size == 4 * scene.canvas.slide.size.width
  proved require every i in 0..out.size { out[i] == scene.canvas.level(i / 4, frame_y, i % 4) }
  claim every i in 0..out.size { out[i] == scene.level(@backing, i / 4, frame_y, i % 4) }
  claim outline.edges()
    == (old outline).edges() + scene.edges_in_row(frame_y - @place.y, @place.width)
  claim @is_ready(resized, frame_y + 1)

  y = frame_y - @place.y
  if not (0 <= y < @place.height) { return }

  // A neighbor that's outside the picture doesn't make an outline, so the row stands in for it.
  (above, below, stride) = (max(y - 1, 0), min(y + 1, @place.height - 1), 4 * @place.width)
  resized.pixels.grow_to(3 * stride, 0)
  for missing in max(above, resized.next)..below + 1 {
    invariant every done in above..missing { @has_row(resized.pixels, done) }

    @scaler.draw_row(
      @signer,
      :straight,
      missing,
      edit scratch,
      edit resized.pixels.chunk(missing % 3, stride),
    )
  }

  resized.next = below + 1
  row = resized.pixels.chunk(y % 3, stride)
  edit behind = out[4 * @place.x..4 * @place.right()]
  (row_above, row_below) =
    (resized.pixels.chunk(above % 3, stride), resized.pixels.chunk(below % 3, stride))
  prove @has_row(resized.pixels, above)
    and @has_row(resized.pixels, y)
    and @has_row(resized.pixels, below)
  proof contrast.edges_are_the_models(
    Rows { above: row_above, row, below: row_below, behind, hand_colors: @hand_colors },
    scene,
    y,
    @place.width,
  )
  outline.add_row(row_above, row, row_below, behind, @hand_colors)
  prove scaling.is_resized_row(row, @signer, :straight, @scaler.to, y)
  prove every i in 0..stride { row[i] <= row[i / 4 * 4 + 3] } by {
    model.color_is_within_alpha(@signer, @scaler.to, i / 4, y, i % 4)
  }

  blend(row, @backing, edit behind)
}

simd fn fill(pixel: u32, edit out: [u8]) {
  claim every i in 0..out.size { out[i] == blocks.channel_of(pixel, i % 4) }

  var at: Size = 0
  while at + block_bytes <= out.size {
    invariant at % 4 == 0 and every i in 0..at { out[i] == blocks.channel_of(pixel, i % 4) }

    blocks.store(blocks.filled(pixel), edit out, at)
    at += block_bytes
  }

  blocks.store_part(blocks.filled(pixel), edit out[at..])
}

simd fn copy_opaque(pixels: [u8], edit out: [u8]) {
  require pixels.size == out.size
  claim every i in 0..out.size {
    out[i] == if i % 4 == 3 { 255 } else { pixels[i] }
  }

  var at: Size = 0
  while at + block_bytes <= out.size {
    invariant at % 4 == 0 and every i in 0..at {
      out[i] == if i % 4 == 3 { 255 } else { pixels[i] }
    }

    blocks.store(blocks.made_opaque(blocks.load(pixels, at)), edit out, at)
    at += block_bytes
  }

  blocks.store_part(blocks.made_opaque(blocks.load_part(pixels[at..])), edit out[at..])
}

simd fn blend(signer: [u8], backing: Backing, edit out: [u8]) {
  require signer.size == out.size
  proved require signer.size % 4 == 0 and is_premultiplied(signer)
  claim every i in 0..out.size { out[i] == over(signer, backing, old out, i) }

  var at: Size = 0
  while at + block_bytes <= out.size {
    invariant at % 4 == 0 and at <= out.size
    invariant every i in 0..out.size {
      out[i] == if i < at { over(signer, backing, old out, i) } else { (old out)[i] }
    }

    blocks.store(blended(blocks.load(signer, at), backing, blocks.load(out, at)), edit out, at)
    at += block_bytes
  }

  if at == out.size { return }
  last = blended(blocks.load_part(signer[at..]), backing, blocks.load_part(out[at..]))
  blocks.store_part(last, edit out[at..])
}

// The sum can't wrap: a premultiplied color is at most its alpha, and the rest at most 255 - alpha.
inline fn blended(front: Block, backing: Backing, back: Block) -> Block {
  proved require is_premultiplied(front)
  claim every k in 0..block_bytes { result[k] == over(front, backing, back, k) }

  var block = showing_through(back, backing, blocks.alphas_of(front))
  for k in 0..block_bytes { block[k] = block[k] +% front[k] }
  blocks.made_opaque(block)
}

inline fn showing_through(back: Block, backing: Backing, alphas: Lanes) -> Block {
  proved require every alpha in alphas { alpha <= 255 }
  claim every k in 0..block_bytes {
    result[k] == model.blended(0, alphas[k / 2], backing, back[k])
      and result[k] <= 255 - alphas[k / 2]
  }

  channels = blocks.channels_of(back)
  var pairs = [u16(0); lane_count]
  for k in 0..lane_count {
    red_blue = dimmed(u8(channels.red_blue[k]), backing, alphas[k])
    green_alpha = dimmed(u8(channels.green_alpha[k]), backing, alphas[k])
    pairs[k] = red_blue | (green_alpha << 8)
  }

  blocks.block_of_pairs(pairs)
}

inline fn dimmed(level: u8, backing: Backing, alpha: u16) -> u16 {
  require alpha <= 255
  claim result == model.blended(0, alpha, backing, level) and result <= 255 - alpha

  divide_by_255(u16(backing.over(level)) * (255 - alpha))
}
