// What a pen remembers between rows, and what blending does to a row's bytes.

part of drawing

spec fn Backdrop.is_ready(self, repeats: Repeats, y: Int) -> Bool {
  shrinking = @shrinking else return true
  y >= shrinking.place.bottom()
    or repeats.is_ready(@slide, shrinking.scaler.to, max(y - shrinking.place.y, 0))
}

spec fn Overlay.is_ready(self, resized: ResizedRows, frame_y: Int) -> Bool {
  y = frame_y - @place.y
  resized.pixels.size == (if resized.next == 0 { 0 } else { 12 * @place.width })
    and resized.next <= min(max(y + 1, 0), @place.height)
    and every row in max(y - 1, 0)..resized.next { @has_row(resized.pixels, row) }
}

spec fn Overlay.has_row(self, pixels: [u8], y: Int) -> Bool {
  stride = 4 * @place.width
  y >= 0
    and pixels.size == 3 * stride
    and scaling.is_resized_row(
      pixels[y % 3 * stride..(y % 3 + 1) * stride],
      @signer,
      :straight,
      @scaler.to,
      y,
    )
}

spec fn is_premultiplied(pixels: [u8]) -> Bool {
  every i in 0..pixels.size { pixels[i] <= (pixels.get(i / 4 * 4 + 3) else 0) }
}

spec fn over(front: [u8], backing: Backing, back: [u8], i: Int) -> Int {
  require 0 <= i < front.size, front.size == back.size, front.size % 4 == 0

  if i % 4 == 3 {
    255
  } else {
    model.blended(front[i], front[i / 4 * 4 + 3], backing, back[i])
  }
}
