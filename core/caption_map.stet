// Which pixels are in caption areas. Those play no part in choosing a template.

import ./geometry { Extent, Offset, Rect }
import ./model
import ./pixel_maps

pub data CaptionMap {
  captions: ProofOnly<List<Rect>>,
  is_caption: List<Bool>,
  pixels_outside: Size,
}

pub spec fn CaptionMap.suits(self, size: Extent) -> Bool {
  @pixels_outside == model.pixels_outside(@captions, size)
    and @is_caption.size == pixel_maps.size_for(size)
    and every y in 0..size.height, x in 0..size.width {
      @is_caption[y * size.width + x] == model.is_in(@captions, x, y)
    }
}

pub fn CaptionMap.new(captions: [Rect], size: Extent) -> CaptionMap {
  proved require every area in captions { area.fits_in(size) }
  claim result.captions == captions and result.suits(size)

  var is_caption = List.filled(pixel_maps.size_for(size), false)
  pixel_maps.mark(captions, true, size, edit is_caption)
  rows: List<Offset> = List.filled_by(
    size.height,
    y => is_caption[y * size.width..][..size.width].count(is_inside => not is_inside),
  )
  CaptionMap { captions: proof_only(captions), pixels_outside: rows.sum(), is_caption }
}
