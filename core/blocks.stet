// A block is 16 pixels: one vector with AVX-512, and two with AVX2. Reading its bytes as wider
// numbers costs no instructions.

part proofs/blocks

import masks
import ./picture { divide_by_255 }

pub const block_pixels = 16
pub const block_bytes = 4 * block_pixels

pub type Block = [u8; block_bytes]

// Each pixel as one number, with red in the lowest byte and alpha in the highest.
pub type Pixels = [u32; block_pixels]

pub const opaque: u32 = 0xff00_0000

// Two channels of each pixel, with room to multiply them.
pub const lane_count = 2 * block_pixels
pub type Lanes = [u16; lane_count]
pub data Channels { red_blue: Lanes, green_alpha: Lanes }

// Byte `k` of a block is channel `k % 4` of pixel `k / 4`.
pub spec fn Channels.at(self, k: Int) -> Int {
  require 0 <= k < block_bytes

  if k % 2 == 0 { @red_blue[k / 2] } else { @green_alpha[k / 2] }
}

// Red is channel 0, and alpha is channel 3.
pub spec fn channel_of(pixel: u32, channel: Int) -> Int {
  match channel {
    0 => pixel % 256
    1 => pixel / 0x100 % 256
    2 => pixel / 0x1_0000 % 256
    else => pixel / 0x100_0000
  }
}

pub inline fn load(bytes: [u8], at: Size) -> Block {
  require at + block_bytes <= bytes.size
  claim every k in 0..block_bytes { result[k] == bytes[at + k] }

  var block = [u8(0); block_bytes]
  for k in 0..block_bytes { block[k] = bytes[at + k] }
  block
}

pub inline fn store(block: Block, edit bytes: [u8], at: Size) {
  require at + block_bytes <= bytes.size
  claim every i in 0..bytes.size {
    bytes[i] == if at <= i < at + block_bytes { block[i - at] } else { (old bytes)[i] }
  }

  for k in 0..block_bytes { bytes[at + k] = block[k] }
}

// Returns the bytes as a block, padded with zeros.
pub inline fn load_part(bytes: [u8]) -> Block {
  require bytes.size <= block_bytes
  claim every k in 0..block_bytes {
    result[k] == if k < bytes.size { bytes[k] } else { 0 }
  }

  var block = [u8(0); block_bytes]
  block[..bytes.size].copy_from(bytes)
  block
}

// Stores as much of the block as there's room for.
pub inline fn store_part(block: Block, edit bytes: [u8]) {
  require bytes.size <= block_bytes
  claim every k in 0..bytes.size { bytes[k] == block[k] }

  var spilled = [u8(0); block_bytes]
  store(block, edit spilled, 0)
  bytes.copy_from(spilled[..bytes.size])
}

// Visits each block of a row, with its position and a mask of the pixels that are in the row.
pub inline fn each_block(row: [u8], visit: fn(Int, Block, u16)) {
  var at: Size = 0
  while at + block_bytes <= row.size {
    visit(at, load(row, at), 0xffff)
    at += block_bytes
  }

  if at < row.size {
    visit(at, load_part(row[at..]), first_lanes((row.size - at) / 4))
  }
}

pub inline fn pixels_of(block: Block) -> Pixels {
  claim every k in 0..block_bytes { block[k] == channel_of(result[k / 4], k % 4) }

  var pixels = [u32(0); block_pixels]
  for k in 0..block_pixels { pixels[k] = block.load_le32(4 * k) }
  pixels
}

pub inline fn block_of(pixel_at: fn(masks.Lane16) -> u32) -> Block {
  claim every k in 0..block_bytes { result[k] == channel_of(pixel_at(k / 4), k % 4) }

  var pixels = [u32(0); block_pixels], block = [u8(0); block_bytes]
  for k in 0..block_pixels { pixels[k] = pixel_at(k) }
  for k in 0..block_pixels { block.store_le32(4 * k, pixels[k]) }
  block
}

// Each lane has two channels, with the first in its low byte.
pub inline fn block_of_pairs(pairs: Lanes) -> Block {
  claim every k in 0..block_bytes {
    result[k] == if k % 2 == 0 { pairs[k / 2] % 256 } else { pairs[k / 2] / 256 }
  }

  var block = [u8(0); block_bytes]
  for k in 0..lane_count { block.store_le16(2 * k, pairs[k]) }
  block
}

pub inline fn filled(pixel: u32) -> Block {
  claim every k in 0..block_bytes { result[k] == channel_of(pixel, k % 4) }

  block_of(_ => pixel)
}

// A mask of a block's first pixels.
pub inline fn first_lanes(count: Int) -> u16 {
  require 0 <= count <= block_pixels
  claim every k in 0..block_pixels { has_bit(result, k) == (k < count) }

  u16((1 << count) - 1)
}

// Returns a bit for each pixel that passes the test.
pub inline fn mask_of(block: Block, test: fn(u32) -> Bool) -> u16 {
  pixels = pixels_of(block)
  masks.bitmask_x16(k => test(pixels[k]))
}

pub inline fn made_opaque(block: Block) -> Block {
  claim every k in 0..block_bytes {
    result[k] == if k % 4 == 3 { 255 } else { block[k] }
  }

  pixels = pixels_of(block)
  block_of(k => pixels[k] | opaque)
}

pub inline fn channels_of(block: Block) -> Channels {
  claim every k in 0..block_bytes { result.at(k) == block[k] }

  var pairs = [u16(0); lane_count]
  var red_blue = [u16(0); lane_count]
  var green_alpha = [u16(0); lane_count]
  for k in 0..lane_count { pairs[k] = block.load_le16(2 * k) }
  for k in 0..lane_count { red_blue[k] = pairs[k] & 255 }
  for k in 0..lane_count { green_alpha[k] = pairs[k] >> 8 }
  Channels { red_blue, green_alpha }
}

// Each pixel's alpha, in both of its lanes.
pub inline fn alphas_of(block: Block) -> Lanes {
  claim every k in 0..lane_count { result[k] == block[k / 2 * 4 + 3] }

  var bytes = [u8(0); block_bytes], alphas = [u16(0); lane_count]
  for k in 0..block_bytes { bytes[k] = block[k | 3] }
  for k in 0..lane_count { alphas[k] = bytes.load_le16(2 * k) >> 8 }
  alphas
}

// Multiplies each pixel's colors by its alpha.
pub inline fn premultiplied(block: Block) -> Channels {
  claim every k in 0..block_bytes {
    result.at(k)
      == if k % 4 == 3 { block[k] } else { (Int(block[k]) * block[k / 4 * 4 + 3] + 127) / 255 }
  }

  alphas = alphas_of(block)
  var channels = channels_of(made_opaque(block))
  for k in 0..lane_count {
    channels.red_blue[k] = divide_by_255(channels.red_blue[k] * alphas[k])
  }

  for k in 0..lane_count {
    channels.green_alpha[k] = divide_by_255(channels.green_alpha[k] * alphas[k])
  }

  channels
}
