// Decides, frame by frame, which corner the interpreter is in and whether the slide is shrunk.

import ./geometry { Corner }

pub data Position { corner: Corner, is_slide_shrunk: Bool }

// What one frame offers. Each array has an item for each corner.
pub data Survey {
  hidden: [Size; 4],  // The pixels of content that the interpreter would hide.
  free_limit: Size,   // A free corner hides no more than this.
  shrunk_widths: [Size; 4],
  is_protected: [Bool; 4] = [false; 4],  // Whether they'd be on any of a protected area.
  pinned: Corner? = none,                // If there is one, it's the only corner on offer.
}

pub fn Survey.hidden_at(self, corner: Corner) -> Size { @hidden[Int(corner)] }

pub fn Survey.is_free(self, corner: Corner) -> Bool {
  @hidden_at(corner) <= @free_limit and not @is_protected[Int(corner)]
}

// Whether a corner other than this one is pinned.
pub fn Survey.calls_away_from(self, corner: Corner) -> Bool {
  @pinned is some(pinned) and pinned != corner
}

// Whether no position would serve this frame better. That's the pinned corner if there is one, or
// else the interpreter's current corner, if it's free. Otherwise it's the free corner that hides
// the least, or if none is free, the one that shrinks the slide the least.
pub spec fn Survey.is_best(self, position: Position, current: Corner?) -> Bool {
  at = Int(position.corner)
  if @pinned is some(corner) {
    position.corner == corner and position.is_slide_shrunk != @is_free(corner)
  } else if current is some(corner) and @is_free(corner) {
    position.corner == corner and not position.is_slide_shrunk
  } else if position.is_slide_shrunk {
    every other: Corner {
      not @is_free(other) and @shrunk_widths[at] >= @shrunk_widths[Int(other)]
    }
  } else {
    @is_free(position.corner)
      and every other: Corner { not @is_free(other) or @hidden[at] <= @hidden[Int(other)] }
  }
}

// A tie goes to the current corner, so that nobody is moved for nothing.
fn Survey.best(self, current: Corner?) -> Position {
  claim @is_best(result, current)
  claim if current is some(corner) and @is_best(Position { ..result, corner }, current) {
    result.corner == corner
  }

  if @pinned is some(corner) {
    return Position { corner, is_slide_shrunk: not @is_free(corner) }
  }

  if current is some(corner) and @is_free(corner) {
    return Position { corner, is_slide_shrunk: false }
  }

  var emptiest = current else customary_position.corner, roomiest = emptiest
  for corner in Corner.all {
    is_emptier = not @is_free(emptiest) or @hidden_at(corner) < @hidden_at(emptiest)
    if @is_free(corner) and is_emptier { emptiest = corner }
    if @shrunk_widths[Int(corner)] > @shrunk_widths[Int(roomiest)] { roomiest = corner }
  }

  is_slide_shrunk = not @is_free(emptiest)
  Position { corner: if is_slide_shrunk { roomiest } else { emptiest }, is_slide_shrunk }
}

const customary_position = Position { corner: :bottom_right, is_slide_shrunk: false }
const blank_survey = Survey { hidden: [0; 4], free_limit: 0, shrunk_widths: [0; 4] }

pub type Director {
  pub readonly min_hold_frames: Size,
  pub readonly position: Position = customary_position,

  // How many frames in a row have had this position. It's only 0 before the first frame.
  pub readonly frames_held: Size = 0,

  // What the last two frames offered, with the latest last. A pin that was waiting for the hold may
  // yet be withdrawn, so its frames have the pin that it replaced.
  recent: [Survey; 2] = [blank_survey; 2],
}

pub fn Director.new(min_hold_frames: Size) -> Director {
  claim result.min_hold_frames == min_hold_frames and result.frames_held == 0

  Director { min_hold_frames }
}

// The interpreter isn't anywhere until the first frame.
pub fn Director.corner(self) -> Corner? {
  if @frames_held == 0 { none } else { @position.corner }
}

// On how many of the latest frames in a row the position wasn't the best, counting up to two.
pub spec fn Director.frames_worse(self) -> Int {
  if @recent[1].is_best(@position, @corner()) { return 0 }
  if @recent[0].is_best(@position, @corner()) { 1 } else { 2 }
}

// Whether the position has been worse than the best for two frames since the hold ended.
pub spec fn Director.is_overdue(self) -> Bool {
  @frames_worse() == 2 and @frames_held >= @min_hold_frames + 2
}

// Returns the position for the next frame.
pub fn Director.advance(edit self, survey: Survey) -> Position {
  spec has_moved = old @frames_held > 0 and result != old @position
  spec current = (old self).corner()

  claim result == @position and @min_hold_frames == old @min_hold_frames
  claim @frames_held == if has_moved { 1 } else { old @frames_held + 1 }
  claim if has_moved {
    old @frames_held >= @min_hold_frames and not survey.is_best(old @position, current)
  }

  claim if has_moved or old @frames_held == 0 or (old self).is_overdue() {
    survey.is_best(result, current)
  }

  claim if survey.calls_away_from(result.corner) {
    0 < old @frames_held < @min_hold_frames
  } else {
    @frames_worse()
      == if survey.is_best(result, current) { 0 } else { min((old self).frames_worse() + 1, 2) }
  }

  claim if (old self).frames_worse() < 2 and not survey.calls_away_from(old @position.corner) {
    not has_moved
  }

  best = survey.best(@corner())
  if best != @position and @may_move_to(best, survey) { (@position, @frames_held) = (best, 0) }

  @frames_held += 1
  pinned = if survey.calls_away_from(@position.corner) { @recent[1].pinned } else { survey.pinned }
  @recent = [@recent[1], Survey { ..survey, pinned }]
  @position
}

// On the frame where one slide replaces another, everything has just changed and no corner looks
// free. One odd frame does that twice, as it comes and as it goes. So a new choice waits for two
// frames. It never waits for more, or a video whose best corner keeps changing could leave the
// interpreter over its content for good. A move to a pinned corner is the operator's choice, so it
// only waits for the hold.
fn Director.may_move_to(self, best: Position, survey: Survey) -> Bool {
  if @frames_held == 0 { return true }
  if @frames_held < @min_hold_frames { return false }
  if survey.calls_away_from(@position.corner) { return true }

  // A pin of their own corner restarts no wait, so it's taken to have been there all along.
  has_waited = @recent.all(past => {
    Survey { ..past, pinned: survey.pinned else past.pinned }.best(@corner()) == best
  })

  is_overdue =
    @frames_held - @min_hold_frames >= 2 and @recent.all(past => past.best(@corner()) != @position)
  has_waited or is_overdue
}
