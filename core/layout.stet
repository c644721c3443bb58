// Works out where the interpreter can stand. This only depends on the settings, so it's done once.

import ./geometry { Corner, Extent, Rect, Side, max_side }

// What a layout has to respect. `signer` is the size of the interpreter's own frames.
pub data Stage { frame: Extent, signer: Extent, min_height: Side, captions: List<Rect> }

// Where the interpreter stands for one corner, and where the slide goes if it has to make way.
pub data Spot { signer: Rect, shrunk_slide: Rect }

// A spot for each corner.
pub type Layout { pub readonly stage: Stage, spots: [Spot; 4] }
  claim every spot in @spots { @stage.allows(spot) }
  claim every spot in @spots { spot.signer.size() == @spots[0].signer.size() }

pub spec fn Stage.allows(self, spot: Spot) -> Bool {
  spot.signer.fits_in(@frame)
    and spot.signer.height >= @min_height
    and has_shape_of(spot.signer, @signer)
    and spot.signer.avoids(@captions)
    and spot.shrunk_slide.fits_in(@frame)
    and spot.shrunk_slide.avoids(@captions)
    and not spot.shrunk_slide.overlaps(spot.signer)
}

// Whether the area is as wide as its height calls for, rounded up to a whole pixel.
pub spec fn has_shape_of(area: Rect, picture: Extent) -> Bool {
  (area.width - 1) * picture.height < area.height * picture.width <= area.width * picture.height
}

// Lays the stage out with the interpreter at the preferred height, or else as near to it as there's
// room for. Returns none if there's no room even at the minimum height.
pub fn Layout.find(stage: Stage, preferred_height: Side) -> Layout? {
  claim if result is some(layout) { layout.stage == stage }

  var layout = try stage.layout_at(stage.min_height)
  var fitting = stage.min_height, too_tall = preferred_height + 1
  while too_tall - fitting > 1 {
    decreases too_tall - fitting

    height = (fitting + too_tall) / 2
    if stage.layout_at(height) is some(taller) {
      (layout, fitting) = (taller, height)
    } else {
      too_tall = height
    }
  }

  layout
}

pub fn Layout.spot(self, corner: Corner) -> Spot {
  claim @stage.allows(result) and result.signer.size() == @shown_size()

  @spots[Int(corner)]
}

// The interpreter has this size in every corner.
pub fn Layout.shown_size(self) -> Extent { @spots[0].signer.size() }

fn Stage.layout_at(self, height: Side) -> Layout? {
  proved require height >= @min_height
  claim if result is some(layout) { layout.stage == self }

  width = try Side.of((height * @signer.width).ceil_div(@signer.height))
  size = Extent { width, height }
  spots = [
    try @spot_near(:bottom_right, size),
    try @spot_near(:bottom_left, size),
    try @spot_near(:top_right, size),
    try @spot_near(:top_left, size),
  ]

  Layout { stage: self, spots }
}

fn Stage.spot_near(self, corner: Corner, size: Extent) -> Spot? {
  signer = try place_near(corner, size, @frame, @captions)
  Spot { signer, shrunk_slide: try room_for_slide(@frame, @captions + [signer]) }
}

// Returns the place that's nearest to the corner and covers no caption, or none if there's no such
// place in the frame. Of two that are as near, it takes the one that's closer to the frame's side.
fn place_near(corner: Corner, size: Extent, frame: Extent, captions: [Rect]) -> Rect? {
  claim if result is some(place) {
    place.width == size.width
      and place.height == size.height
      and place.fits_in(frame)
      and place.avoids(captions)
  }

  // On each axis, the nearest place rests against either the frame's edge or a caption's.
  side_gaps =
    edges(captions, area => if corner.is_left { area.right() } else { frame.width - area.x })
  end_gaps =
    edges(captions, area => if corner.is_top { area.bottom() } else { frame.height - area.y })

  var nearest: Rect? = none, least_distance = Int.max_value()
  for side_gap in side_gaps {
    for end_gap in end_gaps {
      if side_gap + end_gap >= least_distance { continue }
      place = inset(corner, side_gap, end_gap, size, frame) else continue
      if place.avoids(captions) { (nearest, least_distance) = (place, side_gap + end_gap) }
    }
  }

  nearest
}

// A distance from one side of the frame.
type Edge = Int where -2 * max_side <= it <= 2 * max_side

// Returns 0 and an edge of each area, in order. Captions mostly share their tops and bottoms, so
// dropping repeats keeps the searches quick when there are many.
fn edges(areas: [Rect], edge_of: fn(Rect) -> Edge) -> List<Edge> {
  var found = areas.map(edge_of) + [0]
  found.sort()
  found.dedup()
  found
}

// Returns the rectangle that leaves these gaps to the corner's two edges, if it's inside the frame.
fn inset(corner: Corner, side_gap: Int, end_gap: Int, size: Extent, frame: Extent) -> Rect? {
  spare_width = frame.width - size.width
  spare_height = frame.height - size.height
  if not (0 <= side_gap <= spare_width and 0 <= end_gap <= spare_height) { return none }

  Rect {
    x: if corner.is_left { side_gap } else { spare_width - side_gap },
    y: if corner.is_top { end_gap } else { spare_height - end_gap },
    width: size.width,
    height: size.height,
  }
}

// Returns the largest rectangle of the frame's shape that avoids all that's taken.
fn room_for_slide(frame: Extent, taken: [Rect]) -> Rect? {
  claim if result is some(room) { room.fits_in(frame) and room.avoids(taken) }

  // A rectangle can always be pushed up and left until it rests against something on both sides.
  lefts = edges(taken, area => area.right())
  tops = edges(taken, area => area.bottom())
  var largest: Rect? = none
  for x in lefts {
    for y in tops {
      room = widest_slide_at(x, y, frame, taken) else continue
      if room.width > (largest?.width else 0) { largest = room }
    }
  }

  centered_down(centered_across(try largest, frame, taken), frame, taken)
}

fn widest_slide_at(x: Int, y: Int, frame: Extent, taken: [Rect]) -> Rect? {
  claim if result is some(room) { room.fits_in(frame) and room.avoids(taken) }

  if not (0 <= x < frame.width and 0 <= y < frame.height) { return none }
  var width = min(frame.width - x, (frame.height - y) * frame.width / frame.height)
  for at, area in taken {
    invariant width < 1 or every passed in taken[..at] {
      passed.right() <= x
        or passed.bottom() <= y
        or x + width <= passed.x
        or width * frame.height <= (passed.y - y) * frame.width
    }

    if area.right() <= x or area.bottom() <= y { continue }

    // The slide has to end either to the left of this area, or above it.
    width = min(width, max(area.x - x, (area.y - y) * frame.width / frame.height))
  }

  if width < 1 { return none }
  Rect { x, y, width, height: (width * frame.height).ceil_div(frame.width) }
}

// Moves the rectangle half as far right as it could slide.
fn centered_across(room: Rect, frame: Extent, taken: [Rect]) -> Rect {
  proved require room.fits_in(frame) and room.avoids(taken)
  claim result.fits_in(frame) and result.avoids(taken)

  var wall = Int(frame.width)
  for at, area in taken {
    invariant room.right() <= wall <= frame.width
    invariant Rect { ..room, width: wall - room.x }.avoids(taken[..at])

    is_level = area.y < room.bottom() and room.y < area.bottom()
    if is_level and area.x >= room.right() { wall = min(wall, area.x) }
  }

  Rect { ..room, x: room.x + (wall - room.right()) / 2 }
}

// Moves the rectangle half as far down as it could slide.
fn centered_down(room: Rect, frame: Extent, taken: [Rect]) -> Rect {
  proved require room.fits_in(frame) and room.avoids(taken)
  claim result.fits_in(frame) and result.avoids(taken)

  var floor = Int(frame.height)
  for at, area in taken {
    invariant room.bottom() <= floor <= frame.height
    invariant Rect { ..room, height: floor - room.y }.avoids(taken[..at])

    is_in_line = area.x < room.right() and room.x < area.right()
    if is_in_line and area.y >= room.bottom() { floor = min(floor, area.y) }
  }

  Rect { ..room, y: room.y + (floor - room.bottom()) / 2 }
}
