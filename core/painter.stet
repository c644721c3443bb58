// Turns a position into a finished frame.
//
// Most of a frame's time goes on fetching its pixels from memory, so they're only visited once. The
// position and the backing can't be chosen until the whole frame has been measured, but they seldom
// change. So a frame is drawn with the last one's as it's measured, and again if they did change.

part proofs/painter

import parallel
import ./backing { Backing, Contrast, Dimmer, no_outline }
import ./baseline { Baseline }
import ./content { Watch }
import ./director { Position }
import ./drawing { Backdrop, Overlay, Pen, Shrinking }
import ./geometry { Corner, Extent, Rect, max_side }
import ./layout { Layout }
import ./model { Canvas, Look, Scene, Shrunk }
import ./picture { Color, Picture }
import ./scaling { Scaler }

// The cores share out bands of this many rows. Each resizes two of the signer's rows that aren't
// its own, so thinner ones repeat more work, but 32 rows measured slower at 4K.
const band_rows = 16

type BandNumber = Int where 0 <= it <= max_side / band_rows

type Band {
  watches: List<Watch?>,  // For the part of each corner that's in the band, if any is.
  hidden: [Size; 4] = [0; 4],
  contrast: Contrast = no_outline,
}

pub data Sources { slide: Picture, signer: Picture }

pub type Painter {
  pub readonly surround: Color,
  pub readonly tolerance: u8,
  pub readonly min_contrast: u8,
  pub readonly hand_colors: List<Color>,
  pub readonly dimmer: Dimmer,
  signer_scaler: Scaler,
  slide_scaler: Scaler? = none,  // This is made when the slide first shrinks.
  bands: List<Band>,

  // The slide that the watches remember. It's empty before the first.
  pub readonly last_slide: ProofOnly<List<u8>> = proof_only([]),

  // These are what was last drawn.
  pub readonly position: Position = Position { corner: :bottom_right, is_slide_shrunk: false },
  pub readonly backing: Backing = :off,
}

// Whether the painter was made for this layout.
pub spec fn Painter.suits(self, layout: Layout) -> Bool {
  frame = layout.stage.frame
  (every area in layout.stage.captions { area.fits_in(frame) })
    and @bands.size == frame.height.ceil_div(band_rows)
    and (every k, band in @bands {
      band.watches_over(layout, k, @tolerance, @remembered(layout))
    })
    and @signer_scaler.from == layout.stage.signer
    and @signer_scaler.to == layout.shown_size()
    and (@slide_scaler is none or @slide_scaler?.from == frame)
    and (not @position.is_slide_shrunk
      or @slide_scaler?.to == layout.spot(@position.corner).shrunk_slide.size())
}

// The frame that's being drawn.
pub spec fn Painter.scene(self, layout: Layout, sources: Sources) -> Scene {
  spot = layout.spot(@position.corner)
  shrunk = Shrunk { place: spot.shrunk_slide, surround: @surround, captions: layout.stage.captions }
  Scene {
    canvas: Canvas {
      slide: sources.slide,
      shrunk: if @position.is_slide_shrunk { some(shrunk) } else { none },
    },
    signer: sources.signer,
    place: spot.signer,
    hand_colors: @hand_colors,
  }
}

pub spec fn Sources.suit(self, layout: Layout) -> Bool {
  @slide.size == layout.stage.frame and @signer.size == layout.stage.signer
}

pub fn Painter.new(
  layout: Layout,
  surround: Color,
  tolerance: u8,
  min_contrast: u8,
  hand_colors: [Color],
  hold_frames: Size,
) -> Painter {
  proved require every area in layout.stage.captions { area.fits_in(layout.stage.frame) }
  claim result.suits(layout) and result.surround == surround
  claim result.tolerance == tolerance and result.last_slide.is_empty()
  claim result.min_contrast == min_contrast
    and result.hand_colors == hand_colors
    and result.dimmer.hold_frames == hold_frames
    and result.dimmer.current is none

  Painter {
    surround,
    tolerance,
    min_contrast,
    hand_colors,
    dimmer: Dimmer(hold_frames),
    signer_scaler: Scaler(layout.stage.signer, layout.shown_size()),
    bands: List.filled_by(layout.stage.frame.height.ceil_div(band_rows), k => Band {
      watches: Corner.all.map(corner => watch_in_band(layout.spot(corner).signer, k, tolerance)),
    }),
  }
}

fn watch_in_band(area: Rect, band: BandNumber, tolerance: u8) -> Watch? {
  Watch(try part_in_band(area, band), tolerance)
}

fn part_in_band(area: Rect, band: BandNumber) -> Rect? {
  (top, bottom) = (max(area.y, band * band_rows), min(area.bottom(), (band + 1) * band_rows))
  if top < bottom { Rect { ..area, y: top, height: bottom - top } } else { none }
}

// Starts the next frame. Returns how much content the interpreter would hide in each corner.
pub fn Painter.draft(
  edit self,
  layout: Layout,
  sources: Sources,
  baseline: Baseline,
  edit out: [u8],
) -> [Size; 4] {
  proved require @suits(layout) and sources.suit(layout) and out.size == sources.slide.pixels.size
  proved require baseline.suits(sources.slide.size)
  claim @suits(layout) and @scene(layout, sources).is_drawn(@backing, out)
  claim @has_measured(@scene(layout, sources))
  claim @last_slide == sources.slide.pixels
  claim every corner: Corner {
    result[Int(corner)]
      == model.look_at(sources.slide, old @last_slide, baseline.blank(), @tolerance)
        .content_in(layout.spot(corner).signer)
  }

  spec look = model.look_at(sources.slide, @last_slide, baseline.blank(), @tolerance)
  @paint(layout, sources, :draft(baseline), edit out)
  var hidden: [Size; 4] = [0; 4]
  for k, band in @bands {
    invariant every at in 0..4 {
      hidden[at] == look.content_between(
        layout.spot(Corner.all[at]).signer,
        0,
        min(k * band_rows, sources.slide.size.height),
      )
    }

    for at in 0..4 { hidden[at] += band.hidden[at] }
  }

  hidden
}

// Corrects the draft that's in `out`, and returns the backing. That's chosen last, against what's
// really behind the signer.
pub fn Painter.finish(
  edit self,
  layout: Layout,
  position: Position,
  sources: Sources,
  edit out: [u8],
) -> Backing {
  proved require @suits(layout) and sources.suit(layout) and out.size == sources.slide.pixels.size
  proved require @scene(layout, sources).is_drawn(@backing, out)
  proved require @has_measured(@scene(layout, sources))

  // The backing on the frame before, unless this one starts a new position.
  spec last_backing = if position == old @position { old @dimmer.current } else { none }

  // The frame is drawn with this position and backing, and the next draft starts from them.
  claim @scene(layout, sources).is_drawn(result, out)
  claim @suits(layout) and @position == position and @backing == result
  claim @dimmer.current == result and @dimmer.hold_frames == old @dimmer.hold_frames
  claim @last_slide == old @last_slide

  // The backing is clear if any is, and a position starts with the best.
  claim @scene(layout, sources).is_served_by(result, @min_contrast)
  claim if last_backing is none { @scene(layout, sources).is_best(result, @min_contrast) }

  // Within a position, it goes by which ones are steady.
  claim if last_backing is some(last) { @dimmer.is_steady_step(last, result) }

  // A change to one that isn't steady is to the best, and waits until the last no longer serves, or
  // has been bettered for the hold.
  claim if last_backing is some(last) and result != last and not @dimmer.is_steady(result) {
    @scene(layout, sources).is_best(result, @min_contrast)
      and (not @scene(layout, sources).is_served_by(last, @min_contrast)
        or old @dimmer.frames_bettered == @dimmer.hold_frames)
  }

  // One that isn't clear only gives way to one that's clearer.
  claim if last_backing is some(last) and result != last {
    @scene(layout, sources).is_worth_changing(last, result, @min_contrast)
  }

  // `frames_bettered` counts truly, and only a backing that's clear is bettered for longer than the
  // hold.
  claim @dimmer.frames_bettered <= old @dimmer.frames_bettered + 1
  claim if last_backing != result or @scene(layout, sources).is_best(result, @min_contrast) {
    @dimmer.frames_bettered == 0
  }

  claim if old @dimmer.current == result
      and not @scene(layout, sources).is_best(result, @min_contrast) {
    @dimmer.frames_bettered == old @dimmer.frames_bettered + 1
      or (@dimmer.frames_bettered == @dimmer.hold_frames
        and @scene(layout, sources).is_clear_with(result, @min_contrast))
  }

  // The history has the true counts for each frame of the position.
  claim @dimmer.history.last() is some(latest)
    and latest.counts(@scene(layout, sources).outline(), @min_contrast)
    and @dimmer.history
      == if position == old @position { old @dimmer.history + [latest] } else { [latest] }

  if position != @position {
    @position = position
    @dimmer.reset()
    size = layout.spot(position.corner).shrunk_slide.size()
    if position.is_slide_shrunk and @slide_scaler?.to != size {
      @slide_scaler = Scaler(layout.stage.frame, size)
    }

    @paint(layout, sources, :every_band, edit out)
  }

  scene: ProofOnly<Scene> = proof_only(@scene(layout, sources))
  contrast = @whole_contrast(scene)
  chosen = @dimmer.advance(contrast)
  if chosen != @backing {
    @backing = chosen
    @paint(layout, sources, :signer_bands, edit out)
  }

  chosen
}

fn Painter.whole_contrast(self, scene: ProofOnly<Scene>) -> Contrast {
  spec height = scene.canvas.slide.size.height
  proved require @bands.size == height.ceil_div(band_rows) and @has_measured(scene)
  claim result.counts(scene.outline(), @min_contrast)

  var contrast = no_outline
  for k, band in @bands {
    invariant contrast.counts(scene.edges_between(0, min(k * band_rows, height)), @min_contrast)

    spec (top, bottom) = (k * band_rows, min((k + 1) * band_rows, height))
    proof backing.counts_are_within_a_frame(
      band.contrast,
      scene.edges_between(top, bottom),
      @min_contrast,
    )
    contrast.add(band.contrast)
    proof model.edges_join(scene, 0, top, bottom)
  }

  contrast
}

// Only a draft counts the content, so it needs the baseline.
type Pass = draft(Baseline) | every_band | signer_bands

fn Painter.paint(edit self, layout: Layout, sources: Sources, pass: Pass, edit out: [u8]) {
  proved require @suits(layout) and sources.suit(layout) and out.size == sources.slide.pixels.size
  proved require pass.suits(sources.slide.size)
  proved require if pass is :signer_bands {
    any drafted: Backing { @scene(layout, sources).is_drawn(drafted, out) }
  }

  claim @suits(layout) and @scene(layout, sources).is_drawn(@backing, out)
  claim pass is :signer_bands or @has_measured(@scene(layout, sources))
  claim @last_slide == if pass is :draft(_) { sources.slide.pixels } else { old @last_slide }
  claim if pass is :draft(baseline) {
    look = Look {
      slide: sources.slide,
      last: (old self).remembered(layout),
      blank: baseline.blank(),
      tolerance: @tolerance,
    }

    every k, band in @bands { band.has_counted(look, layout, k) }
  }

  spec scene = @scene(layout, sources)
  spot = layout.spot(@position.corner)
  backdrop = Backdrop {
    slide: sources.slide,
    shrinking: if @position.is_slide_shrunk and @slide_scaler is some(scaler) {
      Shrinking {
        scaler,
        place: spot.shrunk_slide,
        surround: @surround,
        captions: layout.stage.captions,
      }
    } else {
      none
    },
  }

  overlay = Overlay {
    signer: sources.signer,
    scaler: @signer_scaler,
    place: spot.signer,
    backing: @backing,
    hand_colors: @hand_colors,
  }

  prove overlay.over(backdrop) == scene
  context: ProofOnly<Context> =
    proof_only(Context { layout, tolerance: @tolerance, last: @remembered(layout) })
  paint_bands(edit @bands, backdrop, overlay, pass, @min_contrast, edit out, context)
  if pass is :draft(_) { @last_slide = proof_only(sources.slide.pixels) }
}

fn paint_bands(
  edit bands: [Band],
  backdrop: Backdrop,
  overlay: Overlay,
  pass: Pass,
  min_contrast: u8,
  edit out: [u8],
  context: ProofOnly<Context>,
) {
  spec size = backdrop.slide.size
  spec scene = overlay.over(backdrop)
  proved require backdrop.is_valid()
    and overlay.is_valid_in(size)
    and context.layout.stage.frame == size
  proved require bands.size == size.height.ceil_div(band_rows)
    and out.size == 4 * size.width * size.height
  proved require every k in 0..bands.size {
    bands[k].watches_over(context.layout, k, context.tolerance, context.last)
  }

  proved require pass.suits(size)
  proved require if pass is :signer_bands {
    any drafted: Backing { scene.is_drawn(drafted, out) }
  }

  claim scene.is_drawn(overlay.backing, out)
  claim every k in 0..bands.size { bands[k].is_done(k, backdrop.slide, pass, context) }
  claim pass is :signer_bands
    or every k in 0..bands.size { bands[k].has_measured(scene, k, min_contrast) }

  band_bytes = band_rows * 4 * backdrop.slide.size.width
  parallel.each_index(bands.size, k => {
    invariant every i in 0..out.size {
      out[i] == if i < k * band_bytes { scene.byte(overlay.backing, i) } else { (old out)[i] }
    }

    invariant every j in k..bands.size { identical(bands[j], (old bands)[j]) }
    invariant every j in 0..k { bands[j].is_done(j, backdrop.slide, pass, context) }
    invariant pass is :signer_bands
      or every j in 0..k { bands[j].has_measured(scene, j, min_contrast) }

    if pass is :signer_bands and part_in_band(overlay.place, k) is none {
      prove every i in k * band_bytes..min((k + 1) * band_bytes, out.size) {
        (old out)[i] == scene.byte(overlay.backing, i)
      } by {
        prove k * band_rows <= i / (4 * size.width) < (k + 1) * band_rows
        model.backing_stays_in_its_rows(scene, overlay.backing, i)
      }

      return
    }

    bands[k].paint(
      backdrop,
      overlay,
      k,
      pass,
      min_contrast,
      edit out.chunk_up_to(k, band_bytes),
      context,
    )
  })
}

pub spec fn Painter.has_measured(self, scene: Scene) -> Bool {
  every k, band in @bands { band.has_measured(scene, k, @min_contrast) }
}

// Draws band `k` into `out`, and measures it.
inline fn Band.paint(
  edit self,
  backdrop: Backdrop,
  overlay: Overlay,
  k: Size,
  pass: Pass,
  min_contrast: u8,
  edit out: [u8],
  context: ProofOnly<Context>,
) {
  spec size = backdrop.slide.size
  spec layout = context.layout
  spec tolerance = context.tolerance
  spec last = context.last
  spec bottom = min((k + 1) * band_rows, size.height)
  proved require backdrop.is_valid() and overlay.is_valid_in(size) and layout.stage.frame == size
  proved require k * band_rows < size.height
    and out.size == (bottom - k * band_rows) * 4 * size.width
  proved require @watches_over(layout, k, tolerance, last) and pass.suits(size)
  claim every at in 0..out.size {
    out[at] == overlay.over(backdrop).byte(overlay.backing, k * band_rows * 4 * size.width + at)
  }

  claim @is_done(k, backdrop.slide, pass, context)
  claim @has_measured(overlay.over(backdrop), k, min_contrast)

  spec scene = overlay.over(backdrop)
  (top, stride) = (k * band_rows, 4 * backdrop.slide.size.width)
  var pen = Pen()
  @hidden = [0; 4]
  for y in top..min(top + band_rows, backdrop.slide.size.height) {
    invariant pen.is_ready(backdrop, overlay, y)
      and pen.outline.edges() == scene.edges_between(top, y)
    invariant every at in 0..(y - top) * stride {
      out[at] == scene.byte(overlay.backing, top * stride + at)
    }

    invariant if pass is :draft(baseline) {
      @has_counted_to(
        y,
        Look { slide: backdrop.slide, last, blank: baseline.blank(), tolerance },
        layout,
        k,
      )
    } else {
      identical(@watches, old @watches)
    }

    pen.draw_row(backdrop, overlay, y, edit out.chunk(y - top, stride))
    prove every at in (y - top) * stride..(y - top + 1) * stride {
      out[at] == scene.byte(overlay.backing, top * stride + at)
    } by {
      model.byte_in_row(scene, overlay.backing, y, at - (y - top) * stride)
    }

    if pass is :draft(baseline) { @count_row(backdrop.slide, y, baseline, k, context) }
  }

  @contrast = pen.outline.contrast(min_contrast)
}

inline fn Band.count_row(
  edit self,
  slide: Picture,
  y: Size,
  baseline: Baseline,
  k: Size,
  context: ProofOnly<Context>,
) {
  spec look = Look {
    slide,
    last: context.last,
    blank: baseline.blank(),
    tolerance: context.tolerance,
  }

  spec layout = context.layout
  proved require layout.stage.frame == slide.size and k * band_rows <= y < (k + 1) * band_rows
  proved require @has_counted_to(y, look, layout, k) and baseline.suits(slide.size)
  claim @has_counted_to(y + 1, look, layout, k)

  for at in 0..4 {
    invariant @watches.size == 4 and every other in 0..4 {
      is_counted_to(
        if other < at { y + 1 } else { y },
        @watches[other],
        @hidden[other],
        look,
        layout.spot(Corner.all[other]).signer,
        k,
      )
    }

    proof one_more_row(@watches[at], look, layout.spot(Corner.all[at]).signer, k, y)
    if edit @watches[at] is some(watch) {
      @hidden[at] += watch.count_content(slide, y, baseline, proof_only(look.last))
    }
  }
}
