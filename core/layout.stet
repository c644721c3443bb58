// Works out where the interpreter can stand. This only depends on the settings, so it's done once.

part proofs/layout

import ./geometry { Corner, Extent, Rect, Side, max_side }

// What a layout has to respect. `signer` is the size of the interpreter's own frames.
pub data Stage {
  frame: Extent,
  signer: Extent,
  min_height: Side,
  min_shrunk_width: Side,
  captions: List<Rect>,
}

// Where the interpreter stands for one corner, and where the slide goes if it has to make way.
pub data Spot { signer: Rect, shrunk_slide: Rect }

// A spot for each corner.
pub type Layout { pub readonly stage: Stage, spots: [Spot; 4] }
  claim every spot in @spots { @stage.allows(spot) }
  claim every spot in @spots { spot.signer.size() == @spots[0].signer.size() }
  claim every corner: Corner { @stage.is_best(@spots[Int(corner)], corner) }

  // One is enough, since the slide only ever shrinks for the corner that leaves it the widest.
  claim any spot in @spots { spot.shrunk_slide.width >= @stage.min_shrunk_width }

pub spec fn Stage.allows(self, spot: Spot) -> Bool {
  spot.signer.fits_in(@frame)
    and spot.signer.height >= @min_height
    and has_shape_of(spot.signer, @signer)
    and spot.signer.avoids(@captions)
    and spot.shrunk_slide.fits_in(@frame)
    and spot.shrunk_slide.avoids(@captions)
    and not spot.shrunk_slide.overlaps(spot.signer)
}

// Whether the interpreter could be no nearer to the corner, and the shrunk slide no larger.
pub spec fn Stage.is_best(self, spot: Spot, corner: Corner) -> Bool {
  opaque

  is_nearest(spot.signer, corner, @frame, @captions)
    and is_largest(spot.shrunk_slide, @frame, @captions + [spot.signer])
}

// Whether an interpreter of this height has a place, and in each corner leaves room for a shrunk
// slide, which in some corner has the least width.
pub spec fn Stage.has_room(self, height: Int) -> Bool {
  (any place: Rect { @is_signer_place(place, height) })
    and (every corner: Corner { @leaves_slide(corner, height, 1) })
    and any corner: Corner { @leaves_slide(corner, height, @min_shrunk_width) }
}

spec fn Stage.leaves_slide(self, corner: Corner, height: Int, width: Int) -> Bool {
  every place: Rect {
    if @is_signer_place(place, height) and is_nearest(place, corner, @frame, @captions) {
      any room: Rect {
        is_slide_place(room, @frame, @captions + [place]) and room.width >= width
      }
    }
  }
}

// Whether it's the preferred height, or else there's room neither for that nor for one more pixel.
pub spec fn Stage.is_tall_enough(self, height: Int, preferred_height: Int) -> Bool {
  height == max(preferred_height, @min_height)
    or (height < preferred_height and not @has_room(preferred_height) and not @has_room(height + 1))
}

spec fn Stage.is_signer_place(self, place: Rect, height: Int) -> Bool {
  place.height == height and has_shape_of(place, @signer) and is_open(place, @frame, @captions)
}

spec fn is_open(place: Rect, frame: Extent, taken: [Rect]) -> Bool {
  place.fits_in(frame) and every area in taken { not place.overlaps(area) }
}

spec fn is_nearest(place: Rect, corner: Corner, frame: Extent, captions: [Rect]) -> Bool {
  is_open(place, frame, captions) and every other: Rect {
    if other.size() == place.size() and is_open(other, frame, captions) {
      distance(place, corner, frame) <= distance(other, corner, frame)
    }
  }
}

spec fn distance(place: Rect, corner: Corner, frame: Extent) -> Int {
  side_gap_of(place, corner, frame) + end_gap_of(place, corner, frame)
}

spec fn side_gap_of(place: Rect, corner: Corner, frame: Extent) -> Int {
  if corner is :top_left | :bottom_left { place.x } else { frame.width - place.x - place.width }
}

spec fn end_gap_of(place: Rect, corner: Corner, frame: Extent) -> Int {
  if corner is :top_left | :top_right { place.y } else { frame.height - place.y - place.height }
}

// A shrunk slide is as tall as its width calls for, rounded up to a whole pixel.
spec fn is_slide_place(room: Rect, frame: Extent, taken: [Rect]) -> Bool {
  (room.height - 1) * frame.width < room.width * frame.height <= room.height * frame.width
    and is_open(room, frame, taken)
}

spec fn is_largest(room: Rect, frame: Extent, taken: [Rect]) -> Bool {
  is_slide_place(room, frame, taken) and every other: Rect {
    if is_slide_place(other, frame, taken) { other.width <= room.width }
  }
}

// Whether the area is as wide as its height calls for, rounded up to a whole pixel.
pub spec fn has_shape_of(area: Rect, picture: Extent) -> Bool {
  (area.width - 1) * picture.height < area.height * picture.width <= area.width * picture.height
}

// Lays the stage out with the interpreter at the preferred height, or else as near to it as there's
// room for. Returns none if there's room at neither that height nor the minimum.
pub fn Layout.find(stage: Stage, preferred_height: Side) -> Layout? {
  claim if result is some(layout) { layout.stage == stage }
  claim if stage.has_room(stage.min_height) { result is not none }
  claim if stage.has_room(max(preferred_height, stage.min_height)) { result is not none }
  claim if result is some(layout) {
    stage.is_tall_enough(layout.shown_size().height, preferred_height)
  }

  if preferred_height <= stage.min_height { return stage.layout_at(stage.min_height) }

  // This comes first, since a shorter interpreter may stand in the slide's only gap.
  if stage.layout_at(preferred_height) is some(preferred) { return preferred }
  var layout = try stage.layout_at(stage.min_height)
  var fitting = stage.min_height, too_tall = preferred_height
  while too_tall - fitting > 1 {
    decreases too_tall - fitting
    invariant layout.stage == stage and layout.shown_size().height == fitting
    invariant stage.min_height <= fitting < too_tall <= preferred_height
      and not stage.has_room(too_tall)

    height = (fitting + too_tall) / 2
    if stage.layout_at(height) is some(taller) {
      (layout, fitting) = (taller, height)
    } else {
      too_tall = height
    }
  }

  layout
}

pub fn Layout.spot(self, corner: Corner) -> Spot {
  claim @stage.allows(result) and result.signer.size() == @shown_size()

  @spots[Int(corner)]
}

// The interpreter has this size in every corner.
pub fn Layout.shown_size(self) -> Extent { @spots[0].signer.size() }

fn Stage.layout_at(self, height: Side) -> Layout? {
  proved require height >= @min_height
  claim if result is some(layout) {
    layout.stage == self and layout.shown_size().height == height
  }

  claim if @has_room(height) { result is not none }

  width = try Side.of((height * @signer.width).ceil_div(@signer.height))
  size = Extent { width, height }

  spots = [
    try @spot_near(:bottom_right, size),
    try @spot_near(:bottom_left, size),
    try @spot_near(:top_right, size),
    try @spot_near(:top_left, size),
  ]

  if spots.all(spot => spot.shrunk_slide.width < @min_shrunk_width) { return none }
  Layout { stage: self, spots }
}

fn Stage.spot_near(self, corner: Corner, size: Extent) -> Spot? {
  proved require has_shape_of(Rect { x: 0, y: 0, width: size.width, height: size.height }, @signer)
    and size.height >= @min_height
  claim if result is some(spot) {
    spot.signer.size() == size and @allows(spot) and @is_best(spot, corner)
  }

  claim if @has_room(size.height) { result is not none }
  claim if result is some(spot) and @leaves_slide(corner, size.height, @min_shrunk_width) {
    spot.shrunk_slide.width >= @min_shrunk_width
  }

  signer = try place_near(corner, size, @frame, @captions)
  Spot { signer, shrunk_slide: try room_for_slide(@frame, @captions + [signer]) }
}

// Returns the place that's nearest to the corner and covers no caption, or none if there's no such
// place in the frame. Of two that are as near, it takes the one that's closer to the frame's side.
fn place_near(corner: Corner, size: Extent, frame: Extent, captions: [Rect]) -> Rect? {
  claim if result is some(place) {
    place.width == size.width
      and place.height == size.height
      and place.fits_in(frame)
      and place.avoids(captions)
  }

  claim every other: Rect {
    if other.size() == size and is_open(other, frame, captions) {
      result is some(place) and distance(place, corner, frame) <= distance(other, corner, frame)
    }
  }

  claim terminates

  // The nearest place rests against either the frame's side or a caption's.
  side_gaps =
    edges(captions, area => if corner.is_left { area.right() } else { frame.width - area.x })

  var nearest: Rect? = none, least_distance = Int.max_value()
  for i, side_gap in side_gaps {
    invariant every side in side_gaps[..i], end: Edge {
      is_no_nearer(side, end, least_distance, corner, size, frame, captions)
    }

    var end_gap: Edge = 0
    while side_gap + end_gap < least_distance
        and inset(corner, side_gap, end_gap, size, frame) is some(place) {
      decreases frame.height - end_gap
      invariant end_gap >= 0 and is_found(nearest, least_distance, corner, size, frame, captions)

      invariant every end in 0..end_gap {
        is_no_nearer(side_gap, end, least_distance, corner, size, frame, captions)
      }

      next_gap = edge_past(place, captions, area => {
        if corner.is_top { area.bottom() } else { frame.height - area.y }
      })

      end_gap = next_gap else {
        (nearest, least_distance) = (place, side_gap + end_gap)
        break
      }
    }
  }

  prove every other: Rect {
    if other.size() == size and is_open(other, frame, captions) {
      least_distance <= distance(other, corner, frame)
    }
  } by {
    side = resting_edge(side_gaps, side_gap_of(other, corner, frame))
    prove is_no_nearer(
      side,
      end_gap_of(other, corner, frame),
      least_distance,
      corner,
      size,
      frame,
      captions,
    )
  }

  nearest
}

// A distance from one side of the frame.
type Edge = Int where -2 * max_side <= it <= 2 * max_side

// Returns 0 and an edge of each area, in order. Captions often share their edges, so dropping
// repeats shortens the searches.
fn edges(areas: [Rect], edge_of: fn(Rect) -> Edge) -> List<Edge> {
  claim result.has(0) and every area in areas { result.has(edge_of(area)) }

  var found = areas.map(edge_of) + [0]
  found.sort()
  found.dedup()
  found
}

// Returns the farthest edge of the areas that are in a place's way, or none if the place is open.
// A search can skip straight to it, which keeps it quick when there are many areas.
inline fn edge_past(place: Rect, areas: [Rect], edge_of: fn(Rect) -> Edge) -> Edge? {
  claim if result is some(edge) {
    any area in areas { place.overlaps(area) and edge == edge_of(area) }
  } else {
    place.avoids(areas)
  }

  areas.filter(area => place.overlaps(area)).map(edge_of).max()
}

// Returns the rectangle that leaves these gaps to the corner's two edges, if it's inside the frame.
fn inset(corner: Corner, side_gap: Int, end_gap: Int, size: Extent, frame: Extent) -> Rect? {
  spare_width = frame.width - size.width
  spare_height = frame.height - size.height
  if not (0 <= side_gap <= spare_width and 0 <= end_gap <= spare_height) { return none }

  Rect {
    x: if corner.is_left { side_gap } else { spare_width - side_gap },
    y: if corner.is_top { end_gap } else { spare_height - end_gap },
    width: size.width,
    height: size.height,
  }
}

// Returns the largest rectangle of the frame's shape that avoids all that's taken.
fn room_for_slide(frame: Extent, taken: [Rect]) -> Rect? {
  claim if result is some(room) { is_slide_place(room, frame, taken) }
  claim every other: Rect {
    if is_slide_place(other, frame, taken) { result is some(room) and other.width <= room.width }
  }

  claim terminates

  // A rectangle can always be pushed left until it rests against something. Going down each such
  // edge, this tries a slide that's a pixel wider than the largest so far.
  lefts = edges(taken, area => area.right())
  var largest: Rect? = none
  for i, x in lefts {
    invariant if largest is some(room) { is_slide_place(room, frame, taken) }

    var y: Size = 0
    while slide_at(x, y, (largest?.width else 0) + 1, frame) is some(wider) {
      decreases frame.height - y + frame.width - (largest?.width else 0)
      invariant every other: Rect {
        if lefts[..i].has(other.x) or (other.x == x and other.y < y) {
          is_no_wider(other, largest, frame, taken)
        }
      }

      if edge_past(wider, taken, area => area.bottom()) is some(below) {
        y = below
      } else {
        largest = wider
      }
    }
  }

  prove every other: Rect { is_no_wider(other, largest, frame, taken) } by {
    pushed = Rect { ..other, x: resting_edge(lefts, other.x) }
    prove is_no_wider(pushed, largest, frame, taken)
  }

  centered_down(centered_across(try largest, frame, taken), frame, taken)
}

// Returns the rectangle of the frame's shape that has this top left and width, if it's inside the
// frame.
fn slide_at(x: Edge, y: Size, width: Int, frame: Extent) -> Rect? {
  proved require width >= 1
  claim if result is some(room) {
    room.x == x and room.y == y and room.width == width and is_slide_place(room, frame, [])
  }

  claim every other: Rect {
    if other.x == x and other.y >= y and other.width >= width and is_slide_place(other, frame, []) {
      result is some(room) and room.height <= other.height
    }
  }

  if not (0 <= x <= frame.width - width) { return none }
  height = (width * frame.height).ceil_div(frame.width)
  if y > frame.height - height { return none }
  Rect { x, y, width, height }
}

// Moves the rectangle half as far right as it could slide.
fn centered_across(room: Rect, frame: Extent, taken: [Rect]) -> Rect {
  proved require room.fits_in(frame) and room.avoids(taken)
  claim result.fits_in(frame) and result.avoids(taken) and result.size() == room.size()

  var wall = Int(frame.width)
  for at, area in taken {
    invariant room.right() <= wall <= frame.width
    invariant Rect { ..room, width: wall - room.x }.avoids(taken[..at])

    is_level = area.y < room.bottom() and room.y < area.bottom()
    if is_level and area.x >= room.right() { wall = min(wall, area.x) }
  }

  Rect { ..room, x: room.x + (wall - room.right()) / 2 }
}

// Moves the rectangle half as far down as it could slide.
fn centered_down(room: Rect, frame: Extent, taken: [Rect]) -> Rect {
  proved require room.fits_in(frame) and room.avoids(taken)
  claim result.fits_in(frame) and result.avoids(taken) and result.size() == room.size()

  var floor = Int(frame.height)
  for at, area in taken {
    invariant room.bottom() <= floor <= frame.height
    invariant Rect { ..room, height: floor - room.y }.avoids(taken[..at])

    is_in_line = area.x < room.right() and room.x < area.right()
    if is_in_line and area.y >= room.bottom() { floor = min(floor, area.y) }
  }

  Rect { ..room, y: room.y + (floor - room.bottom()) / 2 }
}
