// How the plain version's images relate to the formulas in core/model.stet.

part of plain

spec fn Pixel.level(self, channel: Int) -> Int {
  match channel {
    0 => @red
    1 => @green
    2 => @blue
    else => @alpha
  }
}

pub spec fn Image.is_whole(self) -> Bool { @pixels.size == @size.width * @size.height }

spec fn Image.has(self, x: Int, y: Int) -> Bool { 0 <= x < @size.width and 0 <= y < @size.height }

spec fn Image.pixel(self, x: Int, y: Int) -> Pixel {
  @pixels.get(y * @size.width + x) else Pixel { red: 0, green: 0, blue: 0, alpha: 0 }
}

pub spec fn Image.stands_for(self, picture: Picture, alpha: Alpha) -> Bool {
  @size == picture.size
    and @is_whole()
    and every y in 0..@size.height, x in 0..@size.width, channel in 0..4 {
      @pixel(x, y).level(channel) == model.source_level(picture, alpha, x, y, channel)
    }
}

spec fn Image.is_squat(self, picture: Picture, alpha: Alpha) -> Bool {
  @size.width == picture.size.width
    and @is_whole()
    and every y in 0..@size.height, x in 0..@size.width, channel in 0..4 {
      @pixel(x, y).level(channel) == model.squat(picture, alpha, @size.height, x, y, channel)
    }
}

// A slide's alpha is left out, since it's replaced later.
spec fn Image.is_resized(self, picture: Picture, alpha: Alpha) -> Bool {
  every y in 0..@size.height, x in 0..@size.width, channel in 0..4 {
    (alpha is :ignored and channel == 3)
      or @pixel(x, y).level(channel) == model.resized(picture, alpha, @size, x, y, channel)
  }
}

spec fn Image.shows(self, canvas: Canvas) -> Bool {
  @size == canvas.slide.size and every y in 0..@size.height, x in 0..@size.width, channel in 0..3 {
    @pixel(x, y).level(channel) == canvas.level(x, y, channel)
  }
}

pub spec fn Image.is_frame(self, scene: Scene, backing: Backing) -> Bool {
  @size == scene.canvas.slide.size
    and @is_whole()
    and every y in 0..@size.height, x in 0..@size.width, channel in 0..4 {
      @pixel(x, y).level(channel) == scene.level(backing, x, y, channel)
    }
}

spec fn are_parts_of(scene: Scene, canvas: Image, signer: Image, place: Rect) -> Bool {
  canvas.shows(scene.canvas)
    and signer.is_resized(scene.signer, :straight)
    and signer.size == model.size_of(place)
    and place == scene.place
}

spec fn Panel.stands_for(self, backing: Backing) -> Bool {
  @level == backing.level and @strength == backing.strength
}

spec fn is_shrunk_as(canvas: Canvas, place: Rect, surround: Pixel, captions: [Rect]) -> Bool {
  shrunk = canvas.shrunk else return false
  shrunk.place == place and shrunk.captions == captions and every channel in 0..3 {
    surround.level(channel) == model.color_level(shrunk.surround, channel)
  }
}

// One channel of a column of the picture, or of a row once the columns have been resized.
spec data Line { picture: Picture, alpha: Alpha, to: Extent, is_down: Bool, at: Int, channel: Int }

spec fn Line.is_given_by(self, i: Int, from: Side, to: Side, pixel_at: fn(Int) -> Pixel) -> Bool {
  0 <= i < to and 0 <= @channel < 4 and @is_resized(from, to) and every source: u16 {
    source >= from or pixel_at(source).level(@channel) == @level(source)
  }
}

spec fn Line.is_resized(self, from: Side, to: Side) -> Bool {
  if @is_down {
    from == @picture.size.height and to == @to.height
  } else {
    from == @picture.size.width and to == @to.width
  }
}

spec fn Line.level(self, source: Int) -> Int {
  if @is_down {
    model.source_level(@picture, @alpha, @at, source, @channel)
  } else {
    model.squat(@picture, @alpha, @to.height, source, @at, @channel)
  }
}

spec fn Line.sum(self, i: Int, taps: Int) -> Int {
  if @is_down {
    model.sum_down(@picture, @alpha, @to.height, @at, i, @channel, taps)
  } else {
    model.sum_across(@picture, @alpha, @to, i, @at, @channel, taps)
  }
}

proof fn line_has_one_more(line: Line, i: Int, from: Side, to: Side, tap: Int) {
  require 0 <= tap, line.is_resized(from, to)
  claim line.sum(i, tap + 1)
    == line.sum(i, tap)
      + model.weight(i, from, to, tap) * line.level(model.run_start(i, from, to) + tap)
}

pub proof fn bytes_stand_for(image: Image, picture: Picture) {
  require image.size == picture.size, image.is_whole()
  require every i in 0..picture.pixels.size {
    picture.pixels[i] == image.pixels[i / 4].level(i % 4)
  }

  claim image.stands_for(picture, :ignored)
}

pub proof fn frame_has_bytes(image: Image, scene: Scene, backing: Backing, i: Int) {
  require image.is_frame(scene, backing), 0 <= i < 4 * image.pixels.size
  claim image.pixels[i / 4].level(i % 4) == scene.byte(backing, i)

  (x, y) = (i / 4 % image.size.width, i / 4 / image.size.width)
  model.byte_in_row(scene, backing, y, 4 * x + i % 4)
  prove image.pixel(x, y).level(i % 4) == scene.level(backing, x, y, i % 4)
}
