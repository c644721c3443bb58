// Turns a position into a finished frame.

import ./backing { Backing, Dimmer }
import ./contrast
import ./director { Position }
import ./drawing
import ./geometry { Corner }
import ./layout { Layout }
import ./picture { Color, Picture }
import ./scaling { Scaler }

pub type Painter {
  surround: Color,
  min_contrast: u8,
  dimmer: Dimmer,
  slide_scalers: List<Scaler>,  // One for each corner.
  signer_scaler: Scaler,
  resized_signer: List<u8>,
  last_position: Position? = none,
}

pub fn Painter.new(
  layout: Layout,
  surround: Color,
  min_contrast: u8,
  hold_frames: Size,
) -> Painter {
  Painter {
    surround,
    min_contrast,
    dimmer: Dimmer(hold_frames),
    slide_scalers: Corner.all.map(
      corner => Scaler(layout.stage.frame, layout.spot(corner).shrunk_slide.size())
    ),
    signer_scaler: Scaler(layout.stage.signer, layout.shown_size()),
    resized_signer: List.filled(layout.shown_size().byte_count(), 0),
  }
}

// Returns the backing that it drew. That's chosen last, against what's really behind the signer.
pub fn Painter.paint(
  edit self,
  layout: Layout,
  position: Position,
  slide: Picture,
  signer: Picture,
  edit out: [u8],
) -> Backing {
  spot = layout.spot(position.corner)
  if position.is_slide_shrunk {
    scaler = @slide_scalers[Int(position.corner)]
    drawing.draw_shrunk_slide(
      slide,
      scaler,
      spot.shrunk_slide,
      @surround,
      layout.stage.captions,
      edit out,
    )
  } else {
    drawing.draw_slide(slide, edit out)
  }

  if position != @last_position { @dimmer.reset() }
  @last_position = position

  drawing.resize_signer(signer, @signer_scaler, edit @resized_signer)
  resized = Picture { pixels: @resized_signer, size: @signer_scaler.to }
  canvas = Picture { pixels: out, size: slide.size }
  chosen = @dimmer.advance(contrast.measure(resized, canvas, spot.signer, @min_contrast))
  drawing.draw_signer(resized, chosen, spot.signer, slide.size, edit out)
  chosen
}
