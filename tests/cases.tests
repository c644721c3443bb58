// The settings and slides that most examples start from.

import interpreter { Extent, Rect, Settings }
import ./plain { Image }
import ./samples { flat, gray, painted }

pub const usual = Settings {
  slide_size: Extent { width: 160, height: 90 },
  signer_size: Extent { width: 40, height: 40 },
  min_height: 40,
  min_hold_frames: 3,
}

pub fn block(width: Int, height: Int, x: Int, y: Int) -> Rect { Rect { x, y, width, height } }

pub fn white() -> Image { flat(usual.slide_size, gray(255)) }
pub fn busy_bottom_right() -> Image { painted(white(), block(20, 10, 130, 60), gray(0)) }
