// Stands in for the decoder of a recorded talk. It has slides of text, charts and photographs, with
// a pointer, fades and a video, and an interpreter who moves in every frame.

import interpreter { Extent, Rect, Settings, Template }
import parallel
import ../demo/scene

const frames_per_slide = 450
const fade_frames = 15
const signer_frame_count = 30

// A slide is full if it has content in every corner.
type Page = text | chart | photograph | video | full_text | full_chart | full_photograph

const pages: List<Page> = [
  :text,
  :full_text,
  :chart,
  :photograph,
  :full_chart,
  :text,
  :chart,
  :full_photograph,
  :video,
  :video,
  :text,
  :full_text,
  :photograph,
  :chart,
  :full_chart,
  :text,
  :full_text,
  :photograph,
  :full_photograph,
  :chart,
]

const white: u32 = 0xffff_ffff
const ink: u32 = 0xff42_2216
const teal: u32 = 0xffa0_9614
const red: u32 = 0xff20_20e0

pub type Recording {
  scale: Int,
  still: Canvas,  // The current slide, with no pointer.
  previous: Canvas,
  shown: Canvas,
  signers: List<List<u8>>,
  pointer: Rect,
  frame: Int = -1,
}

// At a scale of 1 the slides are 1920 × 1080.
pub fn Recording.new(scale: Int) -> Recording {
  blank = Canvas { scale, pixels: List.filled(4 * 1920 * 1080 * scale * scale, 255) }
  size = Extent { width: 960 * scale, height: 1080 * scale }
  Recording {
    scale,
    still: blank,
    previous: blank,
    shown: blank,
    signers: parallel.filled_by(signer_frame_count, frame => filmed_signer(frame, size)),
    pointer: Rect { x: 0, y: 0, width: 16, height: 16 },
  }
}

pub fn Recording.settings(self) -> Settings {
  Settings {
    slide_size: Extent { width: 1920 * @scale, height: 1080 * @scale },
    signer_size: Extent { width: 960 * @scale, height: 1080 * @scale },
    min_height: 450 * @scale,
    min_hold_frames: 90,
    captions: [Rect { x: 0, y: 960 * @scale, width: 1920 * @scale, height: 120 * @scale }],
  }
}

// Eight white pages that differ only in a logo. The last has none, so it's the talk's own.
pub fn Recording.templates(self) -> List<Template> {
  scale = @scale
  List.filled_by(8, number => {
    var page = Canvas { scale, pixels: List.filled(@shown.pixels.size, 255) }
    if number < 7 {
      page.paint(Rect { x: 1400 + 60 * number, y: 20, width: 50, height: 30 }, (_, _) => teal)
    }

    Template {
      picture: page.pixels,
      ignored: [Rect { x: 1700 * scale, y: 860 * scale, width: 200 * scale, height: 80 * scale }],
      protected: [Rect { x: 20 * scale, y: 20 * scale, width: 60 * scale, height: 30 * scale }],
    }
  })
}

pub fn Recording.slide(self) -> [u8] { @shown.pixels }
pub fn Recording.signer(self) -> [u8] { @signers[@frame % signer_frame_count] }

// Decodes the next frame.
pub fn Recording.advance(edit self) {
  @frame += 1
  (number, age) = (@frame / frames_per_slide, @frame % frames_per_slide)
  page = pages[number % pages.size]
  if age == 0 {
    swap(edit @previous, edit @still)
    @still.draw(page, number)
  }

  has_fade = number % 4 == 2
  if has_fade and age < fade_frames {
    mix(@previous.pixels, @still.pixels, u8(256 * age / fade_frames), edit @shown.pixels)
  } else if age == 0 or (has_fade and age == fade_frames) {
    @shown.pixels.copy_from(@still.pixels)
  } else {
    @shown.restore(@still, @pointer)
  }

  if page is :video {
    @shown.photograph(Rect { x: 440, y: 220, width: 1040, height: 585 }, @frame)
  }

  @pointer = Rect {
    ..@pointer,
    x: (950.0 + 700.0 * (F64(@frame) / 47.0).sin()).to_int_clamped(0, 1900),
    y: (480.0 + 380.0 * (F64(@frame) / 31.0).sin()).to_int_clamped(0, 1060),
  }

  @shown.paint(@pointer, (_, _) => red)
}

simd fn mix(from: [u8], to: [u8], share: u8, edit out: [u8]) {
  require from.size == out.size, to.size == out.size

  for i in 0..out.size {
    out[i] = u8((u16(from[i]) * (256 - u16(share)) + u16(to[i]) * u16(share)) >> 8)
  }
}

// The demo's interpreter, with a camera's grain everywhere, and edges that are five pixels wide.
fn filmed_signer(frame: Int, size: Extent) -> List<u8> {
  sharp = scene.signer(frame, size)
  var pixels = copy sharp
  stride = 4 * size.width
  pixels.parallel_chunks(stride, (start, edit row) => {
    for x in 0..size.width {
      var alpha = 0
      for i in -2..=2 {
        alpha += sharp[start + 4 * (x + i).clamp(0, size.width - 1) + 3]
        alpha += sharp[(start + i * stride).clamp(0, sharp.size - stride) + 4 * x + 3]
      }

      color = (row.load_le32(4 * x) & 0xf8_f8f8) | (noise(x, start + frame) & 0x07_0707)
      row.store_le32(4 * x, color | (u32(alpha / 10) << 24))
    }
  })

  pixels
}

inline fn noise(x: Int, y: Int) -> u32 {
  mixed = (u32.wrap(x) *% 0x9e37_79b1) ^ (u32.wrap(y) *% 0x85eb_ca6b)
  ((mixed ^ (mixed >> 15)) *% 0x2c1b_3c6d) >> 8
}

// Its areas are given as they would be at a scale of 1.
type Canvas { scale: Int, pixels: List<u8> }

fn Canvas.draw(edit self, page: Page, number: Int) {
  @pixels.fill(255)
  @write(Rect { x: 100, y: 60, width: 1200, height: 80 }, 80, number)
  match page {
    :text => @write(Rect { x: 100, y: 220, width: 1300, height: 660 }, 60, number)
    :chart => @chart(Rect { x: 520, y: 240, width: 1300, height: 660 }, number)
    :photograph => @photograph(Rect { x: 100, y: 200, width: 1200, height: 700 }, number)
    :video => {}
    :full_text => @write(Rect { x: 60, y: 180, width: 1800, height: 760 }, 40, number)
    :full_chart => {
      @write(Rect { x: 60, y: 170, width: 1800, height: 80 }, 40, number)
      @chart(Rect { x: 60, y: 280, width: 1800, height: 640 }, number)
    }
    :full_photograph => @photograph(Rect { x: 0, y: 0, width: 1920, height: 1080 }, number)
  }
}

// Fills the area with lines of made-up letters.
fn Canvas.write(edit self, area: Rect, line_height: Int, seed: Int) {
  step = line_height / 2
  for y in area.y..=area.bottom() - line_height by line_height {
    for x in area.x..=area.right() - step by step {
      shape = noise(x, y + seed)
      if shape % 6 == 0 { continue }
      dot = @scale * step / 5
      @paint(Rect { x, y, width: step * 4 / 5, height: line_height * 3 / 5 }, (column, row) => {
        if (shape >> ((column / dot + 4 * (row / dot)) % 24)) & 1 == 1 { ink } else { white }
      })
    }
  }
}

fn Canvas.chart(edit self, area: Rect, seed: Int) {
  for x in area.x..=area.right() - 70 by 100 {
    height = area.height / 4 + Int(noise(x, seed)) % (area.height * 3 / 4)
    @paint(Rect { x, y: area.bottom() - height, width: 70, height }, (_, _) => teal)
  }

  @paint(Rect { ..area, y: area.bottom(), height: 3 }, (_, _) => ink)
}

fn Canvas.photograph(edit self, area: Rect, seed: Int) {
  @paint(area, (x, y) => {
    shade = u32.wrap(((x + 3 * seed) >> 3) * 0x01_0001 + ((y + seed) >> 2) * 0x100)
    (shade & 0xf0_f0f0) | (noise(x, y + 4096 * seed) & 0x0f_0f0f) | 0xff00_0000
  })
}

fn Canvas.restore(edit self, from: Canvas, area: Rect) {
  scale = @scale
  @paint(area, (x, y) => {
    from.pixels.load_le32(4 * ((area.y * scale + y) * 1920 * scale + area.x * scale + x))
  })
}

inline fn Canvas.paint(edit self, area: Rect, color_at: fn(Int, Int) -> u32) {
  for y in 0..area.height * @scale {
    start = 4 * ((area.y * @scale + y) * 1920 * @scale + area.x * @scale)
    edit row = @pixels[start..start + 4 * area.width * @scale]
    for x in 0..row.size / 4 { row.store_le32(4 * x, color_at(x, y)) }
  }
}
