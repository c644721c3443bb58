// Draws the final picture. Each step works on bands of rows, which the cores share.

import ./backing { Backing }
import ./geometry { Extent, Rect }
import ./picture { Color, Picture, alpha_mask, divide_by_255 }
import ./scaling { Scaler }

const band_rows = 32

pub fn draw_slide(slide: Picture, edit out: [u8]) {
  require out.size == slide.pixels.size

  out.parallel_chunks(band_rows * 4 * slide.size.width, (start, edit band) => {
    copy_opaque(slide.pixels[start..start + band.size], edit band)
  })
}

// Draws the slide into `place`, with the surround's color around it. Caption areas keep the pixels
// of the full-size slide.
pub fn draw_shrunk_slide(
  slide: Picture,
  scaler: Scaler,
  place: Rect,
  surround: Color,
  captions: [Rect],
  edit out: [u8],
) {
  require out.size == slide.pixels.size

  stride = 4 * slide.size.width
  pixel = [surround.red, surround.green, surround.blue, 255]
  blank_row = List.filled_by(stride, k => pixel[k % 4])
  out.parallel_chunks(band_rows * stride, (start, edit band) => {
    var scratch = scaler.new_scratch()
    for i in 0..band.size / stride {
      y = start / stride + i
      edit row = band.chunk(i, stride)
      row.copy_from(blank_row)
      if place.y <= y < place.bottom() {
        scaler.draw_row(
          slide,
          :ignored,
          y - place.y,
          edit scratch,
          edit row[4 * place.x..4 * place.right()],
        )
      }

      for area in captions {
        if area.y <= y < area.bottom() {
          copy_opaque(slide.row_of(area, y - area.y), edit row[4 * area.x..4 * area.right()])
        }
      }
    }
  })
}

// Resizes the signer, and multiplies its colors by its alpha.
pub fn resize_signer(signer: Picture, scaler: Scaler, edit out: [u8]) {
  require out.size == scaler.to.byte_count()

  stride = 4 * scaler.to.width
  out.parallel_chunks(band_rows * stride, (start, edit band) => {
    var scratch = scaler.new_scratch()
    for i in 0..band.size / stride {
      scaler.draw_row(
        signer,
        :straight,
        start / stride + i,
        edit scratch,
        edit band.chunk(i, stride),
      )
    }
  })
}

// Draws the backing and then a premultiplied signer, over `place` in an opaque frame.
pub fn draw_signer(signer: Picture, backing: Backing, place: Rect, frame: Extent, edit out: [u8]) {
  require signer.size.width == place.width, signer.size.height == place.height

  stride = 4 * frame.width
  whole = Rect { ..place, x: 0, y: 0 }
  out[place.y * stride..place.bottom() * stride].parallel_chunks(
    band_rows * stride,
    (start, edit band) => {
      for i in 0..band.size / stride {
        edit row = band.chunk(i, stride)
        blend(
          signer.row_of(whole, start / stride + i),
          backing,
          edit row[4 * place.x..4 * place.right()],
        )
      }
    },
  )
}

simd fn copy_opaque(pixels: [u8], edit out: [u8]) {
  require pixels.size == out.size

  for x in 0..pixels.size / 4 { out.store_le32(4 * x, pixels.load_le32(4 * x) | 0xff00_0000) }
}

simd fn blend(signer: [u8], backing: Backing, edit out: [u8]) {
  require signer.size == out.size

  var at: Size = 0
  while at + 32 <= out.size {
    blend_block<32>(signer, backing, at, edit out)
    at += 32
  }

  while at + 4 <= out.size {
    blend_block<4>(signer, backing, at, edit out)
    at += 4
  }
}

// The sum can't wrap: a premultiplied color is at most its alpha, and the rest at most 255 - alpha.
inline fn blend_block<n>(signer: [u8], backing: Backing, at: Size, edit out: [u8]) {
  require at + n <= out.size, signer.size == out.size

  var front = [u8(0); n], gaps = [u8(0); n], back = [u8(0); n]
  for k in 0..n { front[k] = signer[at + k] }
  for k in 0..n { gaps[k] = 255 - front[k | 3] }
  for k in 0..n {
    back[k] = u8(divide_by_255(u16(backing.over(out[at + k])) * u16(gaps[k])))
  }

  for k in 0..n { out[at + k] = (front[k] +% back[k]) | alpha_mask(k) }
}
