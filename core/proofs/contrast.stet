// The outline in terms of the bytes that this module is given, and why that's the model's.

part of contrast

spec fn byte_of(pixels: [u8], x: Int, channel: Int) -> Int {
  claim 0 <= result <= 255

  pixels.get(4 * x + channel) else 0
}

spec fn is_gap(row: [u8], x: Int) -> Bool { 0 <= x < row.size / 4 and byte_of(row, x, 3) < 128 }

spec fn Rows.is_edge(self, x: Int) -> Bool {
  byte_of(@row, x, 3) >= 128
    and (is_gap(@row, x - 1) or is_gap(@row, x + 1) or is_gap(@above, x) or is_gap(@below, x))
}

spec fn Rows.is_hand(self, x: Int) -> Bool {
  (red, green, blue) = (byte_of(@row, x, 0), byte_of(@row, x, 1), byte_of(@row, x, 2))
  model.is_hand(red, green, blue, byte_of(@row, x, 3), @hand_colors)
}

spec fn luma_at(pixels: [u8], x: Int) -> Int {
  model.luma(byte_of(pixels, x, 0), byte_of(pixels, x, 1), byte_of(pixels, x, 2))
}

spec fn luma_of(pixel: u32) -> Int {
  model.luma(blocks.channel_of(pixel, 0), blocks.channel_of(pixel, 1), blocks.channel_of(pixel, 2))
}

spec fn undimmed(luma: Int, alpha: Int) -> Int {
  opaque

  if alpha <= 0 { 255 } else { min(luma * 255 / alpha, 255) }
}

spec fn edge_of(fronts: [u8], backs: [u8], x: Int) -> Edge {
  Edge { front: undimmed(luma_at(fronts, x), byte_of(fronts, x, 3)), behind: luma_at(backs, x) }
}

spec fn Outline.unclear_among(self, count: Int, backing: Backing, min_contrast: Int) -> Int {
  range_list(0, count).count(x => edge_of(@fronts, @backs, x).is_unclear(backing, min_contrast))
}

proof fn no_edges_between(rows: Rows, start: Int, from: Int, end: Int) {
  require start <= from <= end, every x in from..end { not rows.is_edge(x) }
  claim rows.edges(start, end) == rows.edges(start, from)
  decreases end - from

  if from < end { no_edges_between(rows, start, from, end - 1) }
}

proof fn edges_join(rows: Rows, middle: Int, end: Int) {
  require 0 <= middle <= end
  claim rows.edges(0, end) == rows.edges(0, middle) + rows.edges(middle, end)

  if middle < end { edges_join(rows, middle, end - 1) }
}

// Whether the bytes are row `y` of the interpreter, as shown.
spec fn is_front_row(row: [u8], scene: Scene, y: Int) -> Bool {
  row.size == 4 * scene.place.width
    and every i in 0..row.size { row[i] == scene.front(i / 4, y, i % 4) }
}

pub proof fn edges_are_the_models(rows: Rows, scene: Scene, y: Int, count: Int) {
  spec place = scene.place

  require 0 <= y < place.height, 0 <= count <= place.width, rows.hand_colors == scene.hand_colors
  require is_front_row(rows.above, scene, max(y - 1, 0)), is_front_row(rows.row, scene, y)
  require is_front_row(rows.below, scene, min(y + 1, place.height - 1)),
    rows.behind.size == 4 * place.width
  require every i in 0..rows.behind.size {
    rows.behind[i] == scene.canvas.level(place.x + i / 4, place.y + y, i % 4)
  }

  claim rows.edges(0, count) == scene.edges_in_row(y, count)

  if count > 0 {
    x = count - 1
    edges_are_the_models(rows, scene, y, x)
    prove every channel in 0..3 { scene.front(x, y, channel) <= scene.front(x, y, 3) } by {
      model.color_is_within_alpha(scene.signer, model.size_of(place), x, y, channel)
    }

    prove every channel in 0..4 {
      byte_of(rows.row, x, channel) == scene.front(x, y, channel)
        and byte_of(rows.behind, x, channel)
          == scene.canvas.level(place.x + x, place.y + y, channel)
    }

    prove luma_at(rows.row, x) <= byte_of(rows.row, x, 3)
    prove scene.edge_at(x, y)
      == if rows.is_edge(x) and rows.is_hand(x) { [edge_of(rows.row, rows.behind, x)] } else { [] }
  }
}
