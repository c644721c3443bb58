// What each band remembers and has counted.

part of painter

spec fn Band.watches_over(self, layout: Layout, k: Int, tolerance: u8, last: Picture?) -> Bool {
  opaque

  @watches.size == 4 and every at in 0..4 {
    is_watch_for(@watches[at], layout.spot(Corner.all[at]).signer, k, tolerance)
      and (@watches[at] is not some(_) or (@watches[at] is some(watch) and watch.has_seen(last)))
  }
}

spec fn is_watch_for(watch: Watch?, area: Rect, k: Int, tolerance: u8) -> Bool {
  (top, bottom) = (max(area.y, k * band_rows), min(area.y + area.height, (k + 1) * band_rows))
  found = watch else return top >= bottom
  found.tolerance == tolerance
    and found.area.x == area.x
    and found.area.width == area.width
    and found.area.y == top
    and found.area.height == bottom - top
}

spec fn Painter.remembered(self, layout: Layout) -> Picture? {
  model.picture_of(@last_slide, layout.stage.frame)
}

// Whether band `k` has done all that the pass asks of it, apart from drawing.
spec fn Band.is_done(self, k: Int, slide: Picture, pass: Pass, context: Context) -> Bool {
  (layout, tolerance, last) = (context.layout, context.tolerance, context.last)
  :draft(baseline) = pass else return @watches_over(layout, k, tolerance, last)
  @watches_over(layout, k, tolerance, slide)
    and @has_counted(Look { slide, last, blank: baseline.blank(), tolerance }, layout, k)
}

spec fn Pass.suits(self, size: Extent) -> Bool {
  if self is :draft(baseline) { baseline.suits(size) } else { true }
}

spec data Context { layout: Layout, tolerance: u8, last: Picture? }

spec fn Band.has_measured(self, scene: Scene, k: Int, min_contrast: Int) -> Bool {
  opaque

  bottom = min((k + 1) * band_rows, scene.canvas.slide.size.height)
  @contrast.counts(scene.edges_between(k * band_rows, bottom), min_contrast)
}

spec fn Band.has_counted(self, look: Look, layout: Layout, k: Int) -> Bool {
  bottom = min((k + 1) * band_rows, look.slide.size.height)
  every at in 0..4 {
    @hidden[at] == look.content_between(layout.spot(Corner.all[at]).signer, k * band_rows, bottom)
  }
}

spec fn Band.has_counted_to(self, y: Int, look: Look, layout: Layout, k: Int) -> Bool {
  @watches.size == 4 and every at in 0..4 {
    is_counted_to(y, @watches[at], @hidden[at], look, layout.spot(Corner.all[at]).signer, k)
  }
}

// Whether the band's rows above `y` have been counted, for one corner's area.
spec fn is_counted_to(y: Int, watch: Watch?, count: Int, look: Look, area: Rect, k: Int) -> Bool {
  is_watch_for(watch, area, k, look.tolerance)
    and count == look.content_between(area, k * band_rows, y)
    and if watch is some(found) { found.has_reached(y, look.slide, look.last) } else { true }
}

proof fn one_more_row(watch: Watch?, look: Look, area: Rect, k: Int, y: Int) {
  require is_watch_for(watch, area, k, look.tolerance), k * band_rows <= y < (k + 1) * band_rows
  claim look.content_between(area, k * band_rows, y + 1)
    == look.content_between(area, k * band_rows, y)
      + if watch is some(found) { look.content_in_row(found.area, y) } else { 0 }
}
