// Draws made-up slides and a cartoon interpreter, at any size, so that the demo needs no video.

import interpreter { Color, Extent, Rect }

pub type Slide = chart_on_right | chart_on_left | dark_diagram | full_page

const white = Color { red: 255, green: 255, blue: 255 }
const navy = Color { red: 22, green: 34, blue: 66 }
const gray = Color { red: 110, green: 118, blue: 130 }
const teal = Color { red: 20, green: 150, blue: 160 }
const orange = Color { red: 240, green: 140, blue: 40 }
const skin = Color { red: 248, green: 214, blue: 186 }
const hair = Color { red: 58, green: 40, blue: 32 }
const shirt = Color { red: 34, green: 40, blue: 60 }

pub fn caption_area(size: Extent) -> Rect {
  Rect {
    x: size.width / 4,
    y: size.height * 88 / 100,
    width: size.width * 5 / 9,
    height: size.height * 9 / 100,
  }
}

pub fn slide(which: Slide, size: Extent) -> List<u8> {
  var canvas = Canvas(size, if which is :dark_diagram { navy } else { white }, 255)
  match which {
    :chart_on_right => {
      canvas.text(6.0, 8.0, 46.0, 5, navy)
      canvas.chart(58.0, 80.0, 6)
    }
    :chart_on_left => {
      canvas.text(6.0, 8.0, 88.0, 2, navy)
      canvas.chart(6.0, 80.0, 9)
    }
    :dark_diagram => {
      canvas.text(6.0, 8.0, 50.0, 1, white)
      for i in 0..4 {
        canvas.stroke(
          12.0 + 19.0 * F64(i),
          50.0 + 24.0 * F64(i % 2),
          31.0 + 19.0 * F64(i),
          74.0 - 24.0 * F64(i % 2),
          0.5,
          white,
        )
      }

      for i in 0..5 {
        canvas.dot(
          12.0 + 19.0 * F64(i),
          50.0 + 24.0 * F64(i % 2),
          7.0,
          if i == 4 { orange } else { teal },
        )
      }
    }
    :full_page => {
      canvas.text(4.0, 8.0, 92.0, 2, navy)
      canvas.chart(4.0, 82.0, 15)
    }
  }

  canvas.pixels
}

// Stands in for whatever draws captions over the finished frame.
pub fn with_caption(take pixels: List<u8>, size: Extent) -> List<u8> {
  var canvas = Canvas { size, pixels }
  canvas.stroke(28.0, 92.5, 77.5, 92.5, 4.0, Color { red: 0, green: 0, blue: 0 })
  for i in 0..7 {
    canvas.stroke(29.0 + 7.0 * F64(i), 92.5, 34.0 + 7.0 * F64(i) - F64(i % 3), 92.5, 0.9, white)
  }

  canvas.pixels
}

// The interpreter, on a transparent green screen, with the hands where they are at this frame.
pub fn signer(frame: Int, size: Extent) -> List<u8> {
  var canvas = Canvas(size, Color { red: 0, green: 255, blue: 0 }, 0)
  canvas.stroke(50.0, 66.0, 50.0, 100.0, 19.0, shirt)
  canvas.stroke(50.0, 36.0, 50.0, 47.0, 4.5, skin)
  canvas.dot(50.0, 22.0, 14.0, hair)
  canvas.stroke(50.0, 26.0, 50.0, 30.0, 11.0, skin)
  canvas.stroke(47.0, 35.0, 53.0, 35.0, 0.7, hair)
  for side in [-1.0, 1.0] {
    swing = (F64(frame) / 3.0 + side).sin()
    (x, y) = (50.0 + side * (33.0 + 3.0 * swing), 52.0 + 10.0 * swing)
    canvas.dot(50.0 + side * 5.0, 27.0, 1.3, hair)
    canvas.stroke(50.0 + side * 16.0, 58.0, 50.0 + side * 30.0, 84.0, 5.5, shirt)
    canvas.stroke(50.0 + side * 30.0, 84.0, x, y + 6.0, 4.5, shirt)
    canvas.dot(x, y, 5.2, skin)
    for finger in 0..5 {
      angle = side * (0.36 * F64(finger) - 1.0)
      canvas.stroke(x, y, x + 12.0 * angle.sin(), y - 12.0 * angle.cos(), 1.2, skin)
    }
  }

  canvas.pixels
}

// An x is a percentage of the width. A y or a radius is a percentage of the height.
type Canvas { size: Extent, pixels: List<u8> }

fn Canvas.new(size: Extent, color: Color, alpha: u8) -> Canvas {
  pixel = [color.red, color.green, color.blue, alpha]
  Canvas { size, pixels: List.filled_by(size.byte_count(), k => pixel[k % 4]) }
}

// A title, with some lines under it.
fn Canvas.text(edit self, x: F64, y: F64, width: F64, lines: Int, title: Color) {
  @stroke(x, y, x + 0.7 * width, y, 2.2, title)
  for i in 1..=lines {
    line_y = y + 2.0 + 6.0 * F64(i)
    @stroke(x, line_y, x + width * (1.0 - 0.1 * F64((i - 1) % 3)), line_y, 0.8, gray)
  }
}

fn Canvas.chart(edit self, x: F64, base: F64, bars: Int) {
  for i in 0..bars {
    bar_x = x + 3.0 + 6.0 * F64(i)
    top = base - 16.0 - F64(i * 17 % 32)
    @stroke(bar_x, base - 4.0, bar_x, top, 3.0, if i == bars - 1 { orange } else { teal })
  }

  @stroke(x, base, x + 6.0 * F64(bars), base, 0.3, gray)
}

fn Canvas.dot(edit self, x: F64, y: F64, radius: F64, color: Color) {
  @stroke(x, y, x, y, radius, color)
}

// Draws a smooth line with round ends.
fn Canvas.stroke(edit self, x1: F64, y1: F64, x2: F64, y2: F64, radius: F64, color: Color) {
  (x_unit, y_unit) = (F64(@size.width) / 100.0, F64(@size.height) / 100.0)
  (from_x, from_y, reach) = (x1 * x_unit, y1 * y_unit, radius * y_unit + 0.5)
  (dx, dy) = ((x2 - x1) * x_unit, (y2 - y1) * y_unit)
  (left, right) = pixels_near(from_x, from_x + dx, reach, @size.width)
  (top, bottom) = pixels_near(from_y, from_y + dy, reach, @size.height)
  for y in top..bottom {
    for x in left..right {
      (px, py) = (F64(x) - from_x, F64(y) - from_y)
      along = ((px * dx + py * dy) / max(dx * dx + dy * dy, 1.0)).clamp(0.0, 1.0)
      distance = ((px - along * dx).powi(2) + (py - along * dy).powi(2)).sqrt()
      if distance < reach {
        @paint(x, y, color, ((reach - distance) * 255.0).to_int_clamped(1, 255))
      }
    }
  }
}

fn pixels_near(a: F64, b: F64, reach: F64, limit: Int) -> (Int, Int) {
  ((min(a, b) - reach).to_int_clamped(0, limit), (max(a, b) + reach + 1.0).to_int_clamped(0, limit))
}

fn Canvas.paint(edit self, x: Int, y: Int, color: Color, cover: Int) {
  edit pixel = @pixels.chunk(y * @size.width + x, 4)
  kept = Int(pixel[3]) * (255 - cover) / 255
  for k, level in [color.red, color.green, color.blue] {
    pixel[k] = u8((cover * level + kept * pixel[k]) / (cover + kept))
  }

  pixel[3] = u8(cover + kept)
}
