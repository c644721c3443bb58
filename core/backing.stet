// Chooses the panel that goes between the slide and the interpreter.

part proofs/backing

import ./geometry { max_side }
import ./model { Edge }
import ./picture { divide_by_255 }

// A black or a white panel. A name gives its opacity in percent, and `strength` in 255ths.
pub table Backing | level: u8 | strength: u8 {
  off             | 0         | 0
  dark_25         | 0         | 64
  light_25        | 255       | 64
  dark_50         | 0         | 128
  light_50        | 255       | 128
  dark_75         | 0         | 191
  light_75        | 255       | 191
  dark_100        | 0         | 255
  light_100       | 255       | 255
}

pub const backing_count = 9

// Returns what one of the slide's bytes looks like through the backing.
pub inline fn Backing.over(self, slide: u8) -> u8 {
  claim result == model.backed(self, slide)

  u8(divide_by_255(u16(slide) * u16(255 - @strength) + u16(@level) * u16(@strength)))
}

// How many pixels the interpreter's outline has, and how many each backing would leave unclear.
pub data Contrast { outline: Size, unclear: [Size; backing_count] }

// Whether these are the counts for the edges.
pub spec fn Contrast.counts(self, edges: [Edge], min_contrast: Int) -> Bool {
  opaque

  @outline == edges.size and every backing: Backing {
    @unclear[Int(backing)] == edges.count(edge => edge.is_unclear(backing, min_contrast))
  }
}

pub const no_outline = Contrast { outline: 0, unclear: [0; backing_count] }

spec fn Contrast.is_within_a_frame(self) -> Bool {
  @outline <= max_side * max_side and every count in @unclear { count <= @outline }
}

// Adds the counts for another part of the outline.
pub fn Contrast.add(edit self, part: Contrast) {
  proved require @is_within_a_frame() and part.is_within_a_frame()
  claim @outline == old @outline + part.outline
  claim every at in 0..backing_count { @unclear[at] == (old @unclear)[at] + part.unclear[at] }

  @outline += part.outline
  for at in 0..backing_count { @unclear[at] += part.unclear[at] }
}

pub fn Contrast.unclear_with(self, backing: Backing) -> Size { @unclear[Int(backing)] }

// A fiftieth of the outline may be unclear, since some stray hair or fringe matches any backing.
pub fn Contrast.allowance(self) -> Size { @outline / 50 }

// The claims about steady backings use this, so it has one of its own.
pub fn Contrast.is_clear_with(self, backing: Backing) -> Bool {
  claim result == (100 * @unclear[Int(backing)] <= 2 * @outline)

  @unclear_with(backing) <= @allowance()
}

// Whether the backing is clear if any is, and is otherwise within the allowance of the clearest.
pub spec fn Contrast.is_served_by(self, backing: Backing) -> Bool {
  every other in @unclear {
    @unclear[Int(backing)]
      <= if other <= @outline / 50 { @outline / 50 } else { other + @outline / 50 }
  }
}

// Whether it's the weakest backing that's clear, or if none is, the clearest.
pub spec fn Contrast.is_best(self, backing: Backing) -> Bool {
  every other: Backing {
    if 50 * @unclear[Int(other)] <= @outline {
      50 * @unclear[Int(backing)] <= @outline and backing.strength <= other.strength
    } else {
      @unclear[Int(backing)] <= @unclear[Int(other)]
    }
  }
}

// A tie goes to `current`, or else to the first in the table, which has the weakest first.
fn Contrast.best(self, current: Backing) -> Backing {
  claim @is_best(result)
  claim if @is_best(current) { result == current }

  var best = current
  for backing in Backing.all {
    if @rank(backing) < @rank(best) { best = backing }
  }

  best
}

// Strength only matters among those that are clear.
fn Contrast.rank(self, backing: Backing) -> (Size, u8) {
  if @is_clear_with(backing) { (0, backing.strength) } else { (@unclear_with(backing), 0) }
}

// A backing that followed every frame would flash as the hands moved. So this changes to one that's
// steady, which means that it has been clear for a whole hold, whenever there is one.
pub type Dimmer {
  pub readonly hold_frames: Size,
  pub readonly current: Backing? = none,
  pub readonly frames_bettered: Size = 0,

  // For each backing, how many more frames it would be unsteady on, even if it were clear.
  waits: [Size; backing_count] = [0; backing_count],

  // Each frame of the position so far.
  pub readonly history: ProofOnly<List<Contrast>> = proof_only([]),
}
  claim @frames_bettered <= @hold_frames
  claim (@current is none) == @history.is_empty()
  claim every backing: Backing {
    is_wait_for(backing, @waits[Int(backing)], @history, @hold_frames)
  }

// Whether the backing was clear on the latest frame and on the hold's worth before it, going back
// no further than the position's first.
pub spec fn Dimmer.is_steady(self, backing: Backing) -> Bool {
  every at in max(@history.size - 1 - @hold_frames, 0)..@history.size {
    @history[at].is_clear_with(backing)
  }
}

// Whether the step from `last` to `next`, on the latest frame, was as the steady backings call for.
// A backing gives way to the weakest steady one, unless it's clear itself and no stronger. One
// that's clear gives way to nothing else.
pub spec fn Dimmer.is_steady_step(self, last: Backing, next: Backing) -> Bool {
  is_clear = @history.last() is some(latest) and latest.is_clear_with(last)
  if any other: Backing {
    @is_steady(other) and (not is_clear or other.strength < last.strength)
  } {
    @is_steady(next)
      and every other: Backing { not @is_steady(other) or next.strength <= other.strength }
  } else {
    not is_clear or next == last
  }
}

pub fn Dimmer.new(hold_frames: Size) -> Dimmer { Dimmer { hold_frames } }

// Has the next frame start afresh, as it should when the interpreter has moved.
pub fn Dimmer.reset(edit self) { self = Dimmer(@hold_frames) }

// Returns the backing for the next frame.
pub fn Dimmer.advance(edit self, contrast: Contrast) -> Backing {
  claim contrast.is_served_by(result)
  claim @current == result and @hold_frames == old @hold_frames
  claim @history == old @history + [contrast]
  claim if old @current is some(last) { @is_steady_step(last, result) }

  // Unless it's for a steady one, a backing is only dropped for the best, and if it still serves,
  // not until it has been bettered for the whole hold.
  claim if old @current is some(last) and result != last and not @is_steady(result) {
    contrast.is_best(result)
      and (not contrast.is_served_by(last) or old @frames_bettered == @hold_frames)
  }

  // A backing that isn't clear is only dropped for one that's clearer.
  claim if old @current is some(last) and result != last and not contrast.is_clear_with(last) {
    contrast.unclear_with(result) < contrast.unclear_with(last)
  }

  claim if old @current is none { contrast.is_best(result) }
  claim @frames_bettered <= old @frames_bettered + 1
  claim if old @current != result or contrast.is_best(result) { @frames_bettered == 0 }

  // Only a backing that's clear may be bettered for longer than the hold.
  claim if old @current == result and not contrast.is_best(result) {
    @frames_bettered == old @frames_bettered + 1
      or (@frames_bettered == @hold_frames and contrast.is_clear_with(result))
  }

  best = contrast.best(@current else :off)
  current = @current else best
  steady = @weakest_steady(contrast)
  next = if contrast.is_clear_with(current) {
    if steady is some(weaker) and weaker.strength < current.strength { weaker } else { current }
  } else {
    is_urgent = contrast.is_clear_with(best)
      or contrast.unclear_with(current) - contrast.unclear_with(best) > contrast.allowance()
    steady else if is_urgent or @frames_bettered == @hold_frames { best } else { current }
  }

  @frames_bettered = if next == current and best != current {
    min(@frames_bettered + 1, @hold_frames)
  } else {
    0
  }

  @current = next
  @history = proof_only(@history + [contrast])
  for at, backing in Backing.all {
    @waits[at] = if contrast.is_clear_with(backing) { max(@waits[at] - 1, 0) } else { @hold_frames }
  }

  next
}

// The table has the weakest first, and a dark backing before a light one.
fn Dimmer.weakest_steady(self, next: Contrast) -> Backing? {
  Backing.all.first_where(backing => next.is_clear_with(backing) and @waits[Int(backing)] == 0)
}
