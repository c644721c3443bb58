// Turns a position into a finished frame.
//
// Most of a frame's time goes on fetching its pixels from memory, so they're only visited once. The
// position and the backing can't be chosen until the whole frame has been measured, but they seldom
// change. So a frame is drawn with the last one's as it's measured, and again if they did change.

import parallel
import ./backing { Backing, Contrast, Dimmer, no_outline }
import ./content { Watch }
import ./director { Position }
import ./drawing { Backdrop, Overlay, Shrinking }
import ./geometry { Corner, Rect }
import ./layout { Layout }
import ./model { Canvas, Scene, Shrunk }
import ./picture { Color, Picture }
import ./scaling { Scaler }

// The cores share out bands of this many rows. Each resizes two of the signer's rows that aren't
// its own, so thinner ones repeat more work, but 32 rows measured slower at 4K.
const band_rows = 16

type Band {
  watches: List<(Corner, Watch)>,  // For the part of each corner that's in the band.
  hidden: [Size; 4] = [0; 4],
  contrast: Contrast = no_outline,
}

pub data Sources { slide: Picture, signer: Picture }

pub type Painter {
  pub readonly surround: Color,
  tolerance: u8,
  min_contrast: u8,
  dimmer: Dimmer,
  signer_scaler: Scaler,
  slide_scaler: Scaler? = none,  // This is made when the slide first shrinks.
  bands: List<Band>,

  // These are what was last drawn.
  pub readonly position: Position = Position { corner: :bottom_right, is_slide_shrunk: false },
  pub readonly backing: Backing = :off,
}

// Whether the painter was made for this layout.
pub spec fn Painter.suits(self, layout: Layout) -> Bool {
  frame = layout.stage.frame
  (every area in layout.stage.captions { area.fits_in(frame) })
    and @bands.size == frame.height.ceil_div(band_rows)
    and @signer_scaler.from == layout.stage.signer
    and @signer_scaler.to == layout.shown_size()
    and (@slide_scaler is none or @slide_scaler?.from == frame)
    and (not @position.is_slide_shrunk
      or @slide_scaler?.to == layout.spot(@position.corner).shrunk_slide.size())
}

// The frame that's being drawn.
pub spec fn Painter.scene(self, layout: Layout, sources: Sources) -> Scene {
  spot = layout.spot(@position.corner)
  shrunk = Shrunk { place: spot.shrunk_slide, surround: @surround, captions: layout.stage.captions }
  Scene {
    canvas: Canvas {
      slide: sources.slide,
      shrunk: if @position.is_slide_shrunk { some(shrunk) } else { none },
    },
    signer: sources.signer,
    place: spot.signer,
  }
}

pub spec fn Sources.suit(self, layout: Layout) -> Bool {
  @slide.size == layout.stage.frame and @signer.size == layout.stage.signer
}

pub fn Painter.new(
  layout: Layout,
  surround: Color,
  tolerance: u8,
  min_contrast: u8,
  hold_frames: Size,
) -> Painter {
  proved require every area in layout.stage.captions { area.fits_in(layout.stage.frame) }
  claim result.suits(layout) and result.surround == surround

  Painter {
    surround,
    tolerance,
    min_contrast,
    dimmer: Dimmer(hold_frames),
    signer_scaler: Scaler(layout.stage.signer, layout.shown_size()),
    bands: List.filled_by(layout.stage.frame.height.ceil_div(band_rows), k => Band {
      watches: Corner.all.filter_map(corner => {
        (corner, Watch(try part_in_band(layout.spot(corner).signer, k), tolerance))
      }),
    }),
  }
}

fn part_in_band(area: Rect, band: Int) -> Rect? {
  (top, bottom) = (max(area.y, band * band_rows), min(area.bottom(), (band + 1) * band_rows))
  if top < bottom { Rect { ..area, y: top, height: bottom - top } } else { none }
}

// Starts the next frame. Returns how much content the interpreter would hide in each corner.
pub fn Painter.draft(edit self, layout: Layout, sources: Sources, edit out: [u8]) -> [Size; 4] {
  proved require @suits(layout) and sources.suit(layout) and out.size == sources.slide.pixels.size
  claim @suits(layout) and @scene(layout, sources).is_drawn(@backing, out)

  @paint(layout, sources, :draft(content.background_of(sources.slide, @tolerance)), edit out)
  var hidden: [Size; 4] = [0; 4]
  for band in @bands {
    for at in 0..4 { hidden[at] += band.hidden[at] }
  }

  hidden
}

// Corrects the draft that's in `out`, and returns the backing. That's chosen last, against what's
// really behind the signer.
pub fn Painter.finish(
  edit self,
  layout: Layout,
  position: Position,
  sources: Sources,
  edit out: [u8],
) -> Backing {
  proved require @suits(layout) and sources.suit(layout) and out.size == sources.slide.pixels.size
  proved require @scene(layout, sources).is_drawn(@backing, out)
  claim @suits(layout) and @position == position and @backing == result
  claim @scene(layout, sources).is_drawn(result, out)

  if position != @position {
    @position = position
    @dimmer.reset()
    size = layout.spot(position.corner).shrunk_slide.size()
    if position.is_slide_shrunk and @slide_scaler?.to != size {
      @slide_scaler = Scaler(layout.stage.frame, size)
    }

    @paint(layout, sources, :every_band, edit out)
  }

  var contrast = no_outline
  for band in @bands { contrast.add(band.contrast) }
  chosen = @dimmer.advance(contrast)
  if chosen != @backing {
    @backing = chosen
    @paint(layout, sources, :signer_bands, edit out)
  }

  chosen
}

// Only a draft counts the content, so it needs the slide's background.
type Pass = draft(Color) | every_band | signer_bands

fn Painter.paint(edit self, layout: Layout, sources: Sources, pass: Pass, edit out: [u8]) {
  proved require @suits(layout) and sources.suit(layout) and out.size == sources.slide.pixels.size
  proved require if pass is :signer_bands {
    any drafted: Backing { @scene(layout, sources).is_drawn(drafted, out) }
  }

  claim @suits(layout) and @scene(layout, sources).is_drawn(@backing, out)

  spec scene = @scene(layout, sources)
  spot = layout.spot(@position.corner)
  backdrop = Backdrop {
    slide: sources.slide,
    shrinking: if @position.is_slide_shrunk and @slide_scaler is some(scaler) {
      Shrinking {
        scaler,
        place: spot.shrunk_slide,
        surround: @surround,
        captions: layout.stage.captions,
      }
    } else {
      none
    },
  }

  overlay = Overlay {
    signer: sources.signer,
    scaler: @signer_scaler,
    place: spot.signer,
    backing: @backing,
  }

  prove overlay.over(backdrop) == scene
  min_contrast = @min_contrast
  band_bytes = band_rows * 4 * sources.slide.size.width
  edit bands = @bands[..]
  parallel.each_index(bands.size, k => {
    invariant every i in 0..out.size {
      out[i] == if i < k * band_bytes { scene.byte(overlay.backing, i) } else { (old out)[i] }
    }

    if pass is :signer_bands and part_in_band(spot.signer, k) is none {
      prove every i in k * band_bytes..min((k + 1) * band_bytes, out.size) {
        (old out)[i] == scene.byte(overlay.backing, i)
      } by {
        prove k * band_rows <= i / (4 * sources.slide.size.width) < (k + 1) * band_rows
        model.backing_stays_in_its_rows(scene, overlay.backing, i)
      }

      return
    }

    edit band = bands[k]
    edit pixels = out.chunk_up_to(k, band_bytes)
    var hidden: [Size; 4] = [0; 4]
    outline = drawing.draw_rows(backdrop, overlay, k * band_rows, edit pixels, y => {
      :draft(background) = pass else return
      for edit watch in band.watches {
        hidden[Int(watch.0)] += watch.1.count_content(sources.slide, y, background)
      }
    })

    (band.hidden, band.contrast) = (hidden, outline.contrast(min_contrast))
  })
}
