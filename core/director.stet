// Decides, frame by frame, which corner the interpreter is in and whether the slide is shrunk.

import ./geometry { Corner }

// A newly best position waits for this many frames. On the frame where one slide replaces another,
// everything has just changed and no corner looks free. One odd frame does that twice, as it comes
// and as it goes. The laws in proved.stet count the frames for themselves.
pub const wait_frames = 2

pub data Position { corner: Corner, is_slide_shrunk: Bool }

// What one frame offers. Each array has an item for each corner.
pub data Survey {
  hidden: [Size; 4],  // The pixels of content that the interpreter would hide.
  free_limit: Size,   // A free corner hides no more than this.
  shrunk_widths: [Size; 4],
  is_protected: [Bool; 4] = [false; 4],  // Whether they'd be on any of a protected area.
}

pub fn Survey.hidden_at(self, corner: Corner) -> Size { @hidden[Int(corner)] }

pub fn Survey.is_free(self, corner: Corner) -> Bool {
  @hidden_at(corner) <= @free_limit and not @is_protected[Int(corner)]
}

// Whether some other corner is pinned.
fn calls_away(pinned: Corner?, from: Corner) -> Bool { pinned is some(corner) and corner != from }

// Whether no position would serve this frame better. That's the pinned corner if there is one, or
// else the interpreter's current corner, if it's free. Otherwise it's the free corner that hides
// the least, or if none is free, the one that shrinks the slide the least.
pub spec fn Survey.is_best(self, position: Position, current: Corner?, pinned: Corner?) -> Bool {
  at = Int(position.corner)
  if pinned is some(corner) {
    position.corner == corner and position.is_slide_shrunk != @is_free(corner)
  } else if current is some(corner) and @is_free(corner) {
    position.corner == corner and not position.is_slide_shrunk
  } else if position.is_slide_shrunk {
    every other: Corner {
      not @is_free(other) and @shrunk_widths[at] >= @shrunk_widths[Int(other)]
    }
  } else {
    @is_free(position.corner)
      and every other: Corner { not @is_free(other) or @hidden[at] <= @hidden[Int(other)] }
  }
}

// A tie goes to the current corner, so that nobody is moved for nothing.
fn Survey.best(self, current: Corner?, pinned: Corner?) -> Position {
  claim @is_best(result, current, pinned)
  claim if current is some(corner) and @is_best(Position { ..result, corner }, current, pinned) {
    result.corner == corner
  }

  if pinned is some(corner) {
    return Position { corner, is_slide_shrunk: not @is_free(corner) }
  }

  if current is some(corner) and @is_free(corner) {
    return Position { corner, is_slide_shrunk: false }
  }

  var emptiest = current else customary_position.corner, roomiest = emptiest
  for corner in Corner.all {
    is_emptier = not @is_free(emptiest) or @hidden_at(corner) < @hidden_at(emptiest)
    if @is_free(corner) and is_emptier { emptiest = corner }
    if @shrunk_widths[Int(corner)] > @shrunk_widths[Int(roomiest)] { roomiest = corner }
  }

  is_slide_shrunk = not @is_free(emptiest)
  Position { corner: if is_slide_shrunk { roomiest } else { emptiest }, is_slide_shrunk }
}

const customary_position = Position { corner: :bottom_right, is_slide_shrunk: false }

// A pin is obeyed once the interpreter is in its corner. One that's still waiting for the hold may
// yet be withdrawn, and then mustn't have disturbed a wait. So until it's obeyed, `obeyed_pin`
// stays as it was on the frame before.
data PastFrame { survey: Survey, obeyed_pin: Corner? }

const blank_frame = PastFrame {
  survey: Survey { hidden: [0; 4], free_limit: 0, shrunk_widths: [0; 4] },
  obeyed_pin: none,
}

pub type Director {
  pub readonly min_hold_frames: Size,
  pub readonly position: Position = customary_position,

  // How many frames in a row have had this position. It's only 0 before the first frame.
  pub readonly frames_held: Size = 0,

  // The latest is first.
  recent: [PastFrame; wait_frames] = [blank_frame; wait_frames],
}

pub fn Director.new(min_hold_frames: Size) -> Director {
  claim result.min_hold_frames == min_hold_frames and result.frames_held == 0

  Director { min_hold_frames }
}

// The interpreter isn't anywhere until the first frame.
pub fn Director.corner(self) -> Corner? {
  if @frames_held == 0 { none } else { @position.corner }
}

// On how many of the latest frames in a row the position wasn't the best, up to `wait_frames`.
pub spec fn Director.frames_worse(self) -> Int {
  @recent.find_where(past => past.survey.is_best(@position, @corner(), past.obeyed_pin))
    else wait_frames
}

// Whether the position has been worse than the best for a whole wait since the hold ended.
pub spec fn Director.is_overdue(self) -> Bool {
  @frames_worse() == wait_frames and @frames_held >= @min_hold_frames + wait_frames
}

// Returns the position for the next frame. A pinned corner is the only one on offer.
pub fn Director.advance(edit self, survey: Survey, pinned: Corner?) -> Position {
  spec has_moved = old @frames_held > 0 and result != old @position
  spec current = (old self).corner()
  spec is_best = survey.is_best(result, current, pinned)

  claim result == @position and @min_hold_frames == old @min_hold_frames
  claim @frames_held == if has_moved { 1 } else { old @frames_held + 1 }
  claim if has_moved {
    old @frames_held >= @min_hold_frames and not survey.is_best(old @position, current, pinned)
  }

  claim if has_moved or old @frames_held == 0 or (old self).is_overdue() { is_best }
  claim if calls_away(pinned, from: result.corner) {
    0 < old @frames_held < @min_hold_frames
  } else {
    @frames_worse() == if is_best { 0 } else { min((old self).frames_worse() + 1, wait_frames) }
  }

  claim if (old self).frames_worse() < wait_frames
      and not calls_away(pinned, from: old @position.corner) {
    not has_moved
  }

  best = survey.best(@corner(), pinned)
  if best != @position and @may_move_to(best, pinned) { (@position, @frames_held) = (best, 0) }

  @frames_held += 1
  obeyed_pin = if calls_away(pinned, from: @position.corner) {
    @recent[0].obeyed_pin
  } else {
    pinned
  }

  for at in reverse 1..wait_frames { @recent[at] = @recent[at - 1] }
  @recent[0] = PastFrame { survey, obeyed_pin }
  @position
}

fn Director.may_move_to(self, best: Position, pinned: Corner?) -> Bool {
  if @frames_held == 0 { return true }
  if @frames_held < @min_hold_frames { return false }

  // A move to a pinned corner is the operator's choice, so it only waits for the hold.
  calls_away(pinned, from: @position.corner)
    or @has_waited_for(best, pinned)
    or @has_waited_too_long()
}

// Whether this position was the best throughout the wait. That asks what the past frames say of
// the present choice, so if the interpreter's own corner is pinned now, they count under that pin.
// Otherwise pinning it would restart a wait. With no pin now, each counts under the one that it
// obeyed, so a corner that a pin ruled out waits from the release.
fn Director.has_waited_for(self, best: Position, own_pin: Corner?) -> Bool {
  @recent.all(past => past.survey.best(@corner(), own_pin else past.obeyed_pin) == best)
}

// Whether the current position was worse than the best throughout a wait that came after the hold.
// Without this, a video whose best corner keeps changing could leave the interpreter over its
// content for good. It asks what viewers have already put up with, which a later pin can't undo, so
// each frame only counts under the pin that it obeyed.
fn Director.has_waited_too_long(self) -> Bool {
  @frames_held - @min_hold_frames >= wait_frames
    and @recent.all(past => past.survey.best(@corner(), past.obeyed_pin) != @position)
}
