// Places a sign language interpreter over a presentation, where the least content is hidden, and
// adds a backing that keeps the hands clear.
//
// A frame is raw bytes: red, green, blue and alpha for each pixel, in rows from the top with no
// padding. The interpreter's alpha is straight, and not premultiplied. A slide's alpha is ignored,
// and the result is opaque.

pub module

// A panic would stop a live presentation, so every index and sum in the package has to be proved.
must only panic explicitly

import ./core/backing { Contrast }
import ./core/baseline { BaselineFinder }
import ./core/director { Director, Survey, wait_frames }
import ./core/geometry
import ./core/layout { Layout, Stage }
import ./core/model { Canvas, Scene, Shrunk }
import ./core/painter { Painter, Sources }
import ./core/picture { Picture }
import ./core/templates

// README.md describes these.
pub type Backing = backing.Backing
pub type Color = picture.Color
pub type Corner = geometry.Corner
pub type Extent = geometry.Extent
pub type Offset = geometry.Offset
pub type Rect = geometry.Rect
pub type Side = geometry.Side
pub type Template = templates.Template
pub type TemplateFault = templates.TemplateFault

pub data Settings {
  slide_size: Extent,   // The result has this size too.
  signer_size: Extent,  // The size of the interpreter's own frames.

  // The interpreter is shown at the preferred height, or as near to it as the captions and
  // `min_shrunk_width` allow, but never below the minimum. The width follows from the height.
  min_height: Side,
  preferred_height: Side? = none,

  // Each position lasts for at least this many frames.
  min_hold_frames: Size,

  // These areas always show the slide's own pixels, and what they show never changes a placement.
  captions: List<Rect> = [],

  // Two colors differ if red, green or blue is more than this apart.
  color_tolerance: u8 = 10,

  // A corner is free if content is at most this many thousandths of it, and none is protected.
  free_per_mille: Int where 0 <= it <= 1000 = 2,

  // How far, out of 255, the interpreter's outline should be in brightness from what's behind it.
  min_contrast: u8 = 48,

  // The color around a shrunk slide.
  surround: Color = Color { red: 32, green: 32, blue: 32 },

  // If there are any, only the pixels of the outline that are near one of these colors count, in
  // every rule about the backing. Near means within 40 in each of red, green and blue.
  hand_colors: List<Color> = [],

  // A shrunk slide is at least this wide, and the interpreter gives up height for it. None means a
  // third of the frame's width, rounded up.
  min_shrunk_width: Side? = none,

  // The deck's blank slides. What matches the one that's in use isn't content.
  templates: List<Template> = [],
}

fn Settings.stage(self) -> Stage {
  claim result.frame == @slide_size and result.signer == @signer_size
  claim result.min_height == @min_height and result.captions == @captions
  claim result.min_shrunk_width == (@min_shrunk_width else (@slide_size.width + 2) / 3)

  Stage {
    frame: @slide_size,
    signer: @signer_size,
    min_height: @min_height,
    min_shrunk_width: @min_shrunk_width else @slide_size.width.ceil_div(3),
    captions: @captions,
  }
}

pub type SettingsError = caption_outside_slide(Int) | bad_template(Int, TemplateFault) | no_room

SettingsError is Shown {
  fn text(self) -> Text {
    match self {
      :caption_outside_slide(index) => "caption area {index} isn't inside the slide"
      :bad_template(index, fault) => "template {index}: {fault}"
      :no_room =>
        "the captions, an interpreter of min_height and a slide of min_shrunk_width don't all fit"
    }
  }
}

pub type FrameKind = slide | signer | output

// A frame didn't have the number of bytes that the settings call for.
pub data WrongSize { kind: FrameKind, expected: Size, actual: Size }

WrongSize is Shown {
  fn text(self) -> Text {
    "the {@kind.name} frame has {@actual} bytes, and should have {@expected}"
  }
}

// A pin was refused, since the shrunk slide for its corner would be under `min_shrunk_width`.
pub data SlideTooNarrow { corner: Corner, width: Side, least_width: Side }

SlideTooNarrow is Shown {
  fn text(self) -> Text {
    "a pin at {@corner.name} would leave a slide {@width} wide, where {@least_width} is needed"
  }
}

// What was done for one frame.
pub data Placement {
  frame: Int,  // The first is 0.
  corner: Corner,
  signer_area: Rect,    // The backing fills this too.
  shrunk_slide: Rect?,  // This is none while the slide has its full size.
  frames_held: Int,     // How many frames in a row have had this position, including this one.
  backing: Backing,
  hidden_pixels: Size,    // How much content is inside `signer_area`.
  template: Int? = none,  // The number of the one that was in use, if any was.

  // The corner that was pinned, if any was. It only differs from `corner` until the hold is over.
  pinned: Corner? = none,
}

Placement is Shown {
  fn text(self) -> Text {
    slide = if @shrunk_slide is some(area) { ", slide shrunk to {area}" } else { "" }
    template = if @template is some(number) { ", template {number}" } else { "" }
    pin = if @pinned is some(corner) { ", pinned to {corner.name}" } else { "" }
    "frame {@frame}: {@corner.name} {@signer_area}{slide}, backing {@backing.name}, {@hidden_pixels} pixels hidden{template}{pin}"
  }
}

pub data Frame { pixels: List<u8>, placement: Placement }

// Composes one presentation. Give it the frames in order.
pub type Compositor {
  pub readonly settings: Settings,
  layout: Layout,
  director: Director,
  painter: Painter,
  baselines: BaselineFinder,

  // The last frame's placement.
  pub readonly latest: Placement? = none,

  // The corner that's pinned for the next frame.
  pub readonly pinned: Corner? = none,
  frame_count: Size = 0,
  log: List<Placement> = [],
}
  claim @layout.stage == @settings.stage()
    and @director.min_hold_frames == @settings.min_hold_frames
  claim @layout.stage.is_tall_enough(
    @layout.shown_size().height,
    @settings.preferred_height else @settings.min_height,
  )
  claim every template in @settings.templates { template.suits(@settings.slide_size) }
  claim @baselines.suits(@settings.templates, @settings.captions, @settings.slide_size)
  claim @painter.suits(@layout)
    and @painter.surround == @settings.surround
    and @painter.tolerance == @settings.color_tolerance
  claim @painter.min_contrast == @settings.min_contrast
    and @painter.hand_colors == @settings.hand_colors
    and @painter.dimmer.hold_frames == @settings.min_hold_frames
  claim @painter.dimmer.current == @latest?.backing and @painter.position == @director.position
  claim if @director.position.is_slide_shrunk {
    @layout.spot(@director.position.corner).shrunk_slide.width >= @layout.stage.min_shrunk_width
  }

  claim if @pinned is some(corner) {
    @layout.spot(corner).shrunk_slide.width >= @layout.stage.min_shrunk_width
  }

  claim if @latest is some(last) {
    spot = @layout.spot(@director.position.corner)
    last.frame + 1 == @frame_count
      and last.frames_held == @director.frames_held
      and last.frames_held > 0
      and last.corner == @director.position.corner
      and last.signer_area == spot.signer
      and last.shrunk_slide
        == if @director.position.is_slide_shrunk { some(spot.shrunk_slide) } else { none }
  } else {
    @frame_count == 0 and @director.frames_held == 0
  }

pub fn Compositor.new(take settings: Settings) -> Compositor fails SettingsError {
  claim if succeeds { result.settings == old settings and result.latest is none }
  claim terminates
  claim never panics
  claim if fails :caption_outside_slide(index) {
    0 <= index < settings.captions.size
      and not settings.captions[index].fits_in(settings.slide_size)
  }

  claim if fails :bad_template(index, fault) {
    0 <= index < settings.templates.size
      and settings.templates[index].has_fault(fault, settings.slide_size)
      and (every at in 0..index { settings.templates[at].suits(settings.slide_size) })
      and every area in settings.captions { area.fits_in(settings.slide_size) }
  }

  claim if succeeds or fails :no_room {
    every template in old settings.templates { template.suits(old settings.slide_size) }
  }

  claim if fails :no_room { not settings.stage().has_room(settings.min_height) }
  claim if fails :no_room and settings.preferred_height is some(height) {
    height < settings.min_height or not settings.stage().has_room(height)
  }

  claim if succeeds {
    result.unread_log().is_empty() and result.last_slide().is_empty() and result.pinned is none
  }

  if settings.captions.find_where(area => not area.fits_in(settings.slide_size)) is some(index) {
    fail :caption_outside_slide(index)
  }

  for index, template in settings.templates {
    if template.fault(settings.slide_size) is some(fault) { fail :bad_template(index, fault) }
  }

  found = Layout.find(settings.stage(), settings.preferred_height else settings.min_height)
    else fail :no_room
  Compositor {
    director: Director(settings.min_hold_frames),
    painter: Painter(
      found, settings.surround, settings.color_tolerance, settings.min_contrast,
      settings.hand_colors, settings.min_hold_frames,
    ),
    baselines: BaselineFinder(settings.templates, settings.captions, settings.slide_size),
    layout: found,
    settings,
  }
}

// Composes the next frame. A failure changes nothing.
pub fn Compositor.compose(edit self, slide: [u8], signer: [u8]) -> Frame fails WrongSize {
  claim succeeds
    == (is_frame_of(slide, @settings.slide_size) and is_frame_of(signer, @settings.signer_size))
  claim @settings == old @settings and @pinned == old @pinned
  claim if succeeds {
    @latest == result.placement and @settings.allow(old @latest, result.placement)
  }

  claim if succeeds {
    @settings.scene(slide, signer, result.placement)
      .is_drawn(result.placement.backing, result.pixels)
  }

  // The content, and the position that follows from it.
  claim if succeeds { result.placement.template == @settings.template_for(slide) }
  claim if succeeds { (old self).is_hidden_count_true(slide, result.placement) }
  claim if succeeds { (old self).moves_only_to_the_best(slide, result.placement) }
  claim if succeeds { @keeps_the_wait(old self, slide, result.placement) }
  claim if succeeds { (old self).is_pin_obeyed(result.placement) }

  // The backing.
  claim if succeeds { @settings.keep_hands_clear(slide, signer, result.placement) }
  claim if succeeds {
    @changes_backing_when_due(old self, slide, signer, result.placement)
  }

  claim if succeeds {
    @counts_frames_bettered(old self, slide, signer, result.placement)
  }

  claim if succeeds {
    @records_the_contrast(old self, slide, signer, result.placement)
  }

  // What's kept for later calls.
  claim if succeeds { @last_slide() == slide and identical(@layout, old @layout) }
  claim if succeeds { @unread_log() == (old self).log_with(result.placement) }
  claim if fails { identical(self, old self) }

  claim terminates
  claim never panics except [Compositor.compose_into, Director.advance]

  var pixels = List.filled(@settings.slide_size.byte_count(), u8(0))
  placement = @compose_into(slide, signer, edit pixels)
  Frame { pixels, placement }
}

// Like `compose`, but overwrites `out`, which has the slide's size. That saves allocating a frame.
pub fn Compositor.compose_into(edit self, slide: [u8], signer: [u8], edit out: [u8]) -> Placement
    fails WrongSize {
  claim succeeds
    == (is_frame_of(slide, @settings.slide_size)
      and is_frame_of(signer, @settings.signer_size)
      and is_frame_of(old out, @settings.slide_size))
  claim @settings == old @settings and @pinned == old @pinned
  claim if succeeds { @latest == result and @settings.allow(old @latest, result) }
  claim if succeeds {
    @settings.scene(slide, signer, result).is_drawn(result.backing, out)
  }

  // The content, and the position that follows from it.
  claim if succeeds { result.template == @settings.template_for(slide) }
  claim if succeeds { (old self).is_hidden_count_true(slide, result) }
  claim if succeeds { (old self).moves_only_to_the_best(slide, result) }
  claim if succeeds { @keeps_the_wait(old self, slide, result) }
  claim if succeeds { (old self).is_pin_obeyed(result) }

  // The backing.
  claim if succeeds { @settings.keep_hands_clear(slide, signer, result) }
  claim if succeeds { @changes_backing_when_due(old self, slide, signer, result) }
  claim if succeeds { @counts_frames_bettered(old self, slide, signer, result) }
  claim if succeeds { @records_the_contrast(old self, slide, signer, result) }

  // What's kept for later calls.
  claim if succeeds { @last_slide() == slide and identical(@layout, old @layout) }
  claim if succeeds { @unread_log() == (old self).log_with(result) }
  claim if fails { identical(self, old self) and out == old out }

  claim terminates

  // All that can panic in these two is a count of frames, as the `must` line above shows.
  claim never panics except [Compositor.compose_into, Director.advance]

  check_size(:slide, slide, @settings.slide_size)
  check_size(:signer, signer, @settings.signer_size)
  check_size(:output, out, @settings.slide_size)

  sources = Sources {
    slide: Picture { pixels: slide, size: @settings.slide_size },
    signer: Picture { pixels: signer, size: @settings.signer_size },
  }

  baseline = @baselines.find(
    sources.slide,
    @settings.templates,
    @settings.color_tolerance,
    proof_only(@settings.captions),
  )
  survey = @survey(@painter.draft(@layout, sources, baseline, edit out), baseline.protected())
  prove every corner: Corner {
    survey.hidden_at(corner) == (old self).content_at(slide, corner)
      and survey.is_free(corner) == (old self).is_free(slide, corner)
      and survey.shrunk_widths[Int(corner)] == @layout.spot(corner).shrunk_slide.width
  }

  position = @director.advance(survey, @pinned)
  chosen_backing = @painter.finish(@layout, position, sources, edit out)

  spot = @layout.spot(position.corner)
  placement = Placement {
    frame: @frame_count,
    corner: position.corner,
    signer_area: spot.signer,
    shrunk_slide: if position.is_slide_shrunk { spot.shrunk_slide } else { none },
    frames_held: @director.frames_held,
    backing: chosen_backing,
    hidden_pixels: if position.is_slide_shrunk { 0 } else { survey.hidden_at(position.corner) },
    template: baseline.template_number(),
    pinned: @pinned,
  }

  if placement.frames_held == 1 or placement.backing != @latest?.backing { @log.push(placement) }
  @latest = placement
  @frame_count += 1
  placement
}

// Sends the interpreter to a corner, and keeps them there, in place of any earlier pin. They go on
// the next frame, or if their position hasn't had `min_hold_frames` yet, as soon as it has. A
// failure changes nothing.
pub fn Compositor.pin(edit self, corner: Corner) fails SlideTooNarrow {
  spec shrunk = old @layout.spot(corner).shrunk_slide
  spec least = old @settings.min_shrunk_width else (old @settings.slide_size.width + 2) / 3

  claim fails == (shrunk.width < least)
  claim if fails SlideTooNarrow(refusal) {
    refusal.corner == corner and refusal.width == shrunk.width and refusal.least_width == least
  }

  claim identical(self, if succeeds { Compositor { ..old self, pinned: corner } } else { old self })
  claim never panics

  width = @layout.spot(corner).shrunk_slide.width
  least_width = @layout.stage.min_shrunk_width
  if width < least_width { fail SlideTooNarrow { corner, width, least_width } }
  @pinned = corner
}

// Lets the slides decide the corner again. It does nothing if no corner is pinned.
pub fn Compositor.release_pin(edit self) {
  claim identical(self, Compositor { ..old self, pinned: none })

  @pinned = none
}

// Returns the log since the last call. It has the first frame's placement, and each one whose
// position or backing differs from the frame's before.
pub fn Compositor.take_log(edit self) -> List<Placement> {
  claim result == (old self).unread_log()
  claim identical(self, Compositor { ..old self, log: [] })

  replace(edit @log, [])
}

fn check_size(kind: FrameKind, pixels: [u8], size: Extent) fails WrongSize {
  if pixels.size != size.byte_count() {
    fail WrongSize { kind, expected: size.byte_count(), actual: pixels.size }
  }
}

fn Compositor.survey(self, hidden: [Size; 4], protected: [Rect]) -> Survey {
  var shrunk_widths: [Size; 4] = [0; 4], is_protected = [false; 4]
  for at, corner in Corner.all {
    spot = @layout.spot(corner)
    shrunk_widths[at] = spot.shrunk_slide.width
    is_protected[at] = not spot.signer.avoids(protected)
  }

  shown = @layout.shown_size()
  Survey {
    hidden,
    free_limit: shown.width * shown.height * @settings.free_per_mille / 1000,
    shrunk_widths,
    is_protected,
  }
}

// The claims above are written in these terms.

spec fn is_frame_of(pixels: [u8], size: Extent) -> Bool {
  pixels.size == 4 * size.width * size.height
}

// The picture that a placement calls for. core/model.stet says what its pixels are.
internal spec fn Settings.scene(self, slide: [u8], signer: [u8], placement: Placement) -> Scene {
  require is_frame_of(slide, @slide_size), is_frame_of(signer, @signer_size)

  Scene {
    canvas: Canvas {
      slide: Picture { pixels: slide, size: @slide_size },
      shrunk: if placement.shrunk_slide is some(place) {
        some(Shrunk { place, surround: @surround, captions: @captions })
      } else {
        none
      },
    },
    signer: Picture { pixels: signer, size: @signer_size },
    place: placement.signer_area,
    hand_colors: @hand_colors,
  }
}

internal spec fn Settings.template_for(self, slide: [u8]) -> Int? {
  picture = model.picture_of(slide, @slide_size) else return none
  model.template_in_use(picture, @templates, @captions, @color_tolerance)
}

// The protected areas of the template in use.
spec fn Settings.protected_on(self, slide: [u8]) -> [Rect] {
  number = @template_for(slide) else return []
  @templates[number].protected
}

// The slide that the next one is compared with. It's empty before the first.
internal spec fn Compositor.last_slide(self) -> [u8] { @painter.last_slide }

// Where the interpreter stands for a corner.
internal spec fn Compositor.place_at(self, corner: Corner) -> Rect { @layout.spot(corner).signer }

// How much of the next slide's content the interpreter would hide in a corner.
internal spec fn Compositor.content_at(self, slide: [u8], corner: Corner) -> Int {
  picture = model.picture_of(slide, @settings.slide_size) else return 0
  blank =
    model.blank_of(picture, @settings.templates, @settings.captions, @settings.color_tolerance)
  model.look_at(picture, @last_slide(), blank, @settings.color_tolerance)
    .content_in(@layout.spot(corner).signer)
}

internal spec fn Compositor.is_free(self, slide: [u8], corner: Corner) -> Bool {
  area = @layout.spot(corner).signer
  1000 * @content_at(slide, corner) <= @settings.free_per_mille * area.width * area.height
    and area.avoids(@settings.protected_on(slide))
}

// Whether the placement is the best for the next slide. If a corner is pinned, that's the corner,
// with a full-size slide just if it's free. With no pin, if the interpreter's corner is free, it's
// the same corner with a full-size slide. Otherwise it's the free corner that hides the least, or
// if none is free, the one that leaves the widest shrunk slide.
pub spec fn Compositor.is_best(self, slide: [u8], placement: Placement) -> Bool {
  corner = placement.corner
  if placement.signer_area != @layout.spot(corner).signer { return false }
  if @pinned is some(pinned) {
    return corner == pinned and (placement.shrunk_slide is none) == @is_free(slide, pinned)
  }

  if @latest is some(last) and @is_free(slide, last.corner) {
    return corner == last.corner and placement.shrunk_slide is none
  }

  every other: Corner {
    if placement.shrunk_slide is some(shrunk) {
      not @is_free(slide, other) and shrunk.width >= @layout.spot(other).shrunk_slide.width
    } else {
      @is_free(slide, corner)
        and (not @is_free(slide, other) or @content_at(slide, corner) <= @content_at(slide, other))
    }
  }
}

spec fn Compositor.is_hidden_count_true(self, slide: [u8], next: Placement) -> Bool {
  next.hidden_pixels == if next.shrunk_slide is none { @content_at(slide, next.corner) } else { 0 }
}

// The first position is the best, and every move is from one that isn't the best to one that is.
spec fn Compositor.moves_only_to_the_best(self, slide: [u8], next: Placement) -> Bool {
  last = @latest else return @is_best(slide, next)
  is_same_position(last, next) or (@is_best(slide, next) and not @is_best(slide, last))
}

// A move is put off for `wait_frames`, unless it's to a pinned corner from another, and once the
// hold is over, for no longer. That goes by `frames_worse`, which counts truly unless a pin is
// waiting.
spec fn Compositor.keeps_the_wait(self, before: Compositor, slide: [u8], next: Placement) -> Bool {
  is_best = before.is_best(slide, next)
  frames_worse = if is_best { 0 } else { min(before.frames_worse() + 1, wait_frames) }
  if before.allows_corner(next.corner) and @frames_worse() != frames_worse { return false }
  last = before.latest else return true
  if is_same_position(last, next) {
    is_best or not before.director.is_overdue()
  } else {
    before.frames_worse() == wait_frames or not before.allows_corner(last.corner)
  }
}

// On how many of the latest frames in a row the position wasn't the best, up to `wait_frames`.
internal spec fn Compositor.frames_worse(self) -> Int { @director.frames_worse() }

// Whether no other corner is pinned.
internal spec fn Compositor.allows_corner(self, corner: Corner) -> Bool {
  @pinned is none or @pinned == corner
}

// The next placement names the pin, and only the hold keeps the interpreter from that corner.
spec fn Compositor.is_pin_obeyed(self, next: Placement) -> Bool {
  is_held = @latest is some(last)
    and last.frames_held < @settings.min_hold_frames
    and is_same_position(last, next)
  next.pinned == @pinned and (@allows_corner(next.corner) or is_held)
}

// The last placement, unless the next one starts a new position.
spec fn Compositor.latest_in_position_of(self, next: Placement) -> Placement? {
  last = @latest else return none
  if is_same_position(last, next) { some(last) } else { none }
}

// The backing is clear if any is, and is otherwise within 2% of the clearest.
spec fn Settings.keep_hands_clear(self, slide: [u8], signer: [u8], placement: Placement) -> Bool {
  require is_frame_of(slide, @slide_size), is_frame_of(signer, @signer_size)

  @scene(slide, signer, placement).is_served_by(placement.backing, @min_contrast)
}

// A position starts with the best backing, and from then on goes by which ones are steady. A change
// to one that isn't steady is to the best, and waits until the last no longer serves, or has been
// bettered for the hold. One that isn't clear only gives way to one that's clearer.
spec fn Compositor.changes_backing_when_due(
  self,
  before: Compositor,
  slide: [u8],
  signer: [u8],
  next: Placement,
) -> Bool {
  require is_frame_of(slide, @settings.slide_size), is_frame_of(signer, @settings.signer_size)

  (scene, min_contrast) = (@settings.scene(slide, signer, next), @settings.min_contrast)
  is_best = scene.is_best(next.backing, min_contrast)
  last = before.latest_in_position_of(next) else return is_best
  if not @painter.dimmer.is_steady_step(last.backing, next.backing) { return false }
  if last.backing == next.backing { return true }
  is_due = before.frames_bettered() == @settings.min_hold_frames
    or not scene.is_served_by(last.backing, min_contrast)
  scene.is_worth_changing(last.backing, next.backing, min_contrast)
    and (@painter.dimmer.is_steady(next.backing) or (is_best and is_due))
}

// `frames_bettered` counts truly, and never passes the hold. So only a backing that's clear can
// stay once it has been bettered for that long.
spec fn Compositor.counts_frames_bettered(
  self,
  before: Compositor,
  slide: [u8],
  signer: [u8],
  next: Placement,
) -> Bool {
  require is_frame_of(slide, @settings.slide_size), is_frame_of(signer, @settings.signer_size)

  (scene, min_contrast) = (@settings.scene(slide, signer, next), @settings.min_contrast)
  is_kept = before.latest_in_position_of(next)?.backing == next.backing
  if not is_kept or scene.is_best(next.backing, min_contrast) { return @frames_bettered() == 0 }
  (one_more, hold) = (before.frames_bettered() + 1, @settings.min_hold_frames)
  @frames_bettered() == min(one_more, hold)
    and (one_more <= hold or scene.is_clear_with(next.backing, min_contrast))
}

// On how many of the latest frames in a row the backing was kept, though it wasn't the best.
spec fn Compositor.frames_bettered(self) -> Int { @painter.dimmer.frames_bettered }

// The history, which says which backings are steady, has the true counts for each frame of the
// position.
spec fn Compositor.records_the_contrast(
  self,
  before: Compositor,
  slide: [u8],
  signer: [u8],
  next: Placement,
) -> Bool {
  require is_frame_of(slide, @settings.slide_size), is_frame_of(signer, @settings.signer_size)

  latest = @history().last() else return false
  is_new_position = before.latest_in_position_of(next) is none
  latest.counts(@settings.scene(slide, signer, next).outline(), @settings.min_contrast)
    and @history() == if is_new_position { [latest] } else { before.history() + [latest] }
}

// How clear each backing was, on each frame of the position so far.
internal spec fn Compositor.history(self) -> [Contrast] { @painter.dimmer.history }

// What `take_log` would return.
pub spec fn Compositor.unread_log(self) -> [Placement] { @log }

// What the log has to be once the next frame has had this placement.
spec fn Compositor.log_with(self, next: Placement) -> [Placement] {
  if @latest_in_position_of(next)?.backing == next.backing { @log } else { @log + [next] }
}

spec fn is_same_position(a: Placement, b: Placement) -> Bool {
  a.corner == b.corner and a.signer_area == b.signer_area and a.shrunk_slide == b.shrunk_slide
}

// Whether a placement keeps every rule, given the one for the frame before.
pub spec fn Settings.allow(self, last: Placement?, next: Placement) -> Bool {
  @show_whole_signer(next)
    and @leave_uncovered(next)
    and @keep_slide_wide(next)
    and @hold_still(last, next)
}

spec fn Settings.show_whole_signer(self, placement: Placement) -> Bool {
  area = placement.signer_area
  area.fits_in(@slide_size)
    and area.height >= @min_height
    and layout.has_shape_of(area, @signer_size)
}

// No pixel of a caption is under the interpreter or a shrunk slide, and all of a shrunk slide
// shows.
spec fn Settings.leave_uncovered(self, placement: Placement) -> Bool {
  placement.signer_area.avoids(@captions)
    and if placement.shrunk_slide is some(slide) {
      slide.avoids(@captions)
        and slide.fits_in(@slide_size)
        and not slide.overlaps(placement.signer_area)
    } else {
      true
    }
}

spec fn Settings.keep_slide_wide(self, placement: Placement) -> Bool {
  slide = placement.shrunk_slide else return true
  if @min_shrunk_width is some(least) {
    slide.width >= least
  } else {
    3 * slide.width >= @slide_size.width
  }
}

// Nothing moves until a position has had its frames, and `frame` and `frames_held` count truly.
spec fn Settings.hold_still(self, last: Placement?, next: Placement) -> Bool {
  before = last else return next.frame == 0 and next.frames_held == 1
  if next.frame != before.frame + 1 { return false }
  if is_same_position(before, next) {
    next.frames_held == before.frames_held + 1
  } else {
    before.frames_held >= @min_hold_frames and next.frames_held == 1
  }
}
