import random { Rng }
import ./background
import ./geometry { Extent }
import ./layout { Stage }
import ../tests/plain { Image, Panel }
import ../tests/samples { gray }

fn plain_contrast(signer: Image, canvas: Image, area: Rect) -> Contrast {
  var contrast = no_outline
  for at, backing in Backing.all {
    gaps = plain.outline_contrasts(signer, canvas, area, Panel(backing))
    (contrast.outline, contrast.unclear[at]) = (gaps.size, gaps.count(gap => gap < 48))
  }

  contrast
}

fn any_position(edit rng: Rng) -> Position {
  Position { corner: Corner.all[rng.below(4)], is_slide_shrunk: rng.chance(0.5) }
}

test "whatever was drafted, the counts, backing and pixels are the plain version's" (seed: u32) {
  var rng = random.new(seed)
  frame = Extent { width: 40 + rng.below(20), height: 2 * band_rows + rng.below(band_rows) }
  stage = Stage {
    frame,
    signer: Extent { width: 20, height: 20 },
    min_height: 10,
    min_shrunk_width: 1,
    captions: [],
  }

  layout = Layout.find(stage, 10 + rng.below(16)) else panic("there's room")
  var painter = Painter(layout, Color { red: 9, green: 9, blue: 9 }, 10, 48, [], 1)
  var dimmer = Dimmer(1)
  var slide = samples.flat(frame, samples.any_pixel(edit rng)), position = any_position(edit rng)
  for i in 0..6 {
    before = slide
    slide = samples.painted(slide, samples.any_area(edit rng, frame), samples.any_pixel(edit rng))
    signer = samples.cut_out(edit rng, stage.signer)
    (slide_bytes, signer_bytes) = (slide.bytes(), signer.bytes())
    sources = Sources {
      slide: Picture { pixels: slide_bytes, size: frame },
      signer: Picture { pixels: signer_bytes, size: stage.signer },
    }

    var out = rng.bytes(frame.byte_count())
    hidden = painter.draft(
      layout,
      sources,
      :background(
        background.background_of(sources.slide, background.points_outside([], frame), 10)
      ),
      edit out,
    )
    page = plain.background(slide, 10)
    for at, corner in Corner.all {
      area = layout.spot(corner).signer
      expect hidden[at]
        == plain.content_count(slide, if i == 0 { slide } else { before }, area, page, 10)
    }

    next = if rng.chance(0.3) { any_position(edit rng) } else { position }
    if next != position { dimmer.reset() }
    position = next
    chosen = painter.finish(layout, position, sources, edit out)

    spot = layout.spot(position.corner)
    shown = plain.resized(plain.premultiplied(signer), layout.shown_size())
    canvas = if position.is_slide_shrunk {
      plain.with_slide_shrunk(slide, spot.shrunk_slide, gray(9), [])
    } else {
      slide
    }

    expect chosen == dimmer.advance(plain_contrast(shown, canvas, spot.signer))
    expect out == plain.with_signer(canvas, shown, spot.signer, Panel(chosen)).bytes()
  }
}
