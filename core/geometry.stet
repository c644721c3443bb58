// Sizes, rectangles and corners, in pixels. The origin is a frame's top left.

// A frame of this width and height already takes 16 GiB.
pub const max_side = 65_535

pub type Side = Int where 1 <= it <= max_side
pub type Offset = Int where 0 <= it <= max_side

pub data Extent { width: Side, height: Side }
pub data Rect { x: Offset, y: Offset, width: Side, height: Side }

Rect is Shown {
  fn text(self) -> Text { "{@width}x{@height}+{@x}+{@y}" }
}

// Corners that are otherwise equal are chosen in this order, which begins with the customary one.
pub table Corner | is_left: Bool | is_top: Bool {
  bottom_right   | false         | false
  bottom_left    | true          | false
  top_right      | false         | true
  top_left       | true          | true
}

// Each pixel takes four bytes.
pub fn Extent.byte_count(self) -> Size { 4 * @width * @height }

// Other claims use these three, so each has one of its own.
pub fn Rect.size(self) -> Extent {
  claim result.width == @width and result.height == @height

  Extent { width: @width, height: @height }
}

pub fn Rect.right(self) -> Int {
  claim @has_pixel(result - 1, @y) and not @has_pixel(result, @y)

  @x + @width
}

pub fn Rect.bottom(self) -> Int {
  claim @has_pixel(@x, result - 1) and not @has_pixel(@x, result)

  @y + @height
}

pub fn Rect.fits_in(self, frame: Extent) -> Bool {
  claim result == (@x + @width <= frame.width and @y + @height <= frame.height)

  @right() <= frame.width and @bottom() <= frame.height
}

// Whether the two share a pixel. Rectangles that only touch don't.
pub fn Rect.overlaps(self, other: Rect) -> Bool {
  claim result == any x: Int, y: Int { @has_pixel(x, y) and other.has_pixel(x, y) }

  spec first_x = max(@x, other.x)
  spec first_y = max(@y, other.y)
  overlaps =
    @x < other.right() and other.x < @right() and @y < other.bottom() and other.y < @bottom()
  prove overlaps == (@has_pixel(first_x, first_y) and other.has_pixel(first_x, first_y))
  overlaps
}

pub fn Rect.avoids(self, others: [Rect]) -> Bool {
  claim result == every other in others { not @overlaps(other) }

  others.all(other => not @overlaps(other))
}

pub spec fn Rect.has_pixel(self, x: Int, y: Int) -> Bool {
  @x <= x < @x + @width and @y <= y < @y + @height
}
