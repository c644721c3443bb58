// Draws the final picture. Each step works on bands of rows, which the cores share.

import ./backing { Backing }
import ./blocks { Block, block_bytes }
import ./geometry { Extent, Rect }
import ./picture { Color, Picture, divide_by_255 }
import ./scaling { Scaler }

const band_rows = 32

pub fn draw_slide(slide: Picture, edit out: [u8]) {
  require out.size == slide.pixels.size

  out.parallel_chunks(band_rows * 4 * slide.size.width, (start, edit band) => {
    copy_opaque(slide.pixels[start..start + band.size], edit band)
  })
}

// Draws the slide into `place`, with the surround's color around it. Caption areas keep the pixels
// of the full-size slide.
pub fn draw_shrunk_slide(
  slide: Picture,
  scaler: Scaler,
  place: Rect,
  surround: Color,
  captions: [Rect],
  edit out: [u8],
) {
  require out.size == slide.pixels.size

  stride = 4 * slide.size.width
  pixel = [surround.red, surround.green, surround.blue, 255]
  blank_row = List.filled_by(stride, k => pixel[k % 4])
  out.parallel_chunks(band_rows * stride, (start, edit band) => {
    var scratch = scaler.new_scratch()
    for i in 0..band.size / stride {
      y = start / stride + i
      edit row = band.chunk(i, stride)
      row.copy_from(blank_row)
      if place.y <= y < place.bottom() {
        scaler.draw_row(
          slide,
          :ignored,
          y - place.y,
          edit scratch,
          edit row[4 * place.x..4 * place.right()],
        )
      }

      for area in captions {
        if area.y <= y < area.bottom() {
          copy_opaque(slide.row_of(area, y - area.y), edit row[4 * area.x..4 * area.right()])
        }
      }
    }
  })
}

// Resizes the signer, and multiplies its colors by its alpha.
pub fn resize_signer(signer: Picture, scaler: Scaler, edit out: [u8]) {
  require out.size == scaler.to.byte_count()

  stride = 4 * scaler.to.width
  out.parallel_chunks(band_rows * stride, (start, edit band) => {
    var scratch = scaler.new_scratch()
    for i in 0..band.size / stride {
      scaler.draw_row(
        signer,
        :straight,
        start / stride + i,
        edit scratch,
        edit band.chunk(i, stride),
      )
    }
  })
}

// Draws the backing and then a premultiplied signer, over `place` in an opaque frame.
pub fn draw_signer(signer: Picture, backing: Backing, place: Rect, frame: Extent, edit out: [u8]) {
  require signer.size.width == place.width, signer.size.height == place.height

  stride = 4 * frame.width
  whole = Rect { ..place, x: 0, y: 0 }
  out[place.y * stride..place.bottom() * stride].parallel_chunks(
    band_rows * stride,
    (start, edit band) => {
      for i in 0..band.size / stride {
        edit row = band.chunk(i, stride)
        blend(
          signer.row_of(whole, start / stride + i),
          backing,
          edit row[4 * place.x..4 * place.right()],
        )
      }
    },
  )
}

simd fn copy_opaque(pixels: [u8], edit out: [u8]) {
  require pixels.size == out.size

  var at: Size = 0
  while at + block_bytes <= out.size {
    blocks.store(blocks.made_opaque(blocks.load(pixels, at)), edit out, at)
    at += block_bytes
  }

  blocks.store_part(blocks.made_opaque(blocks.load_part(pixels[at..])), edit out[at..])
}

simd fn blend(signer: [u8], backing: Backing, edit out: [u8]) {
  require signer.size == out.size

  var at: Size = 0
  while at + block_bytes <= out.size {
    blocks.store(blended(blocks.load(signer, at), backing, blocks.load(out, at)), edit out, at)
    at += block_bytes
  }

  if at == out.size { return }
  last = blended(blocks.load_part(signer[at..]), backing, blocks.load_part(out[at..]))
  blocks.store_part(last, edit out[at..])
}

// The sum can't wrap: a premultiplied color is at most its alpha, and the rest at most 255 - alpha.
inline fn blended(front: Block, backing: Backing, back: Block) -> Block {
  alphas = blocks.alphas_of(front)
  channels = blocks.channels_of(back)
  var pairs = [u16(0); 32]
  for k in 0..32 {
    red_blue = divide_by_255(u16(backing.over(u8(channels.red_blue[k]))) * (255 - alphas[k]))
    green_alpha = divide_by_255(u16(backing.over(u8(channels.green_alpha[k]))) * (255 - alphas[k]))
    pairs[k] = red_blue | (green_alpha << 8)
  }

  var block = blocks.block_of_pairs(pairs)
  for k in 0..block_bytes { block[k] = block[k] +% front[k] }
  blocks.made_opaque(block)
}
