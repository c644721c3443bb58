// Works out where the interpreter can stand. This only depends on the settings, so it's done once.

import ./geometry { Corner, Extent, Rect }

// Returns the place that's nearest to the corner and covers no caption, or none if there's no such
// place in the frame. Of two that are as near, it takes the one that's closer to the frame's side.
pub fn place_near(corner: Corner, size: Extent, frame: Extent, captions: [Rect]) -> Rect? {
  claim if result is some(place) {
    place.width == size.width
      and place.height == size.height
      and place.fits_in(frame)
      and place.avoids(captions)
  }

  // On each axis, the nearest place rests against either the frame's edge or a caption's.
  var side_gaps =
    captions.map(area => if corner.is_left { area.right() } else { frame.width - area.x })
  var end_gaps =
    captions.map(area => if corner.is_top { area.bottom() } else { frame.height - area.y })
  side_gaps.push(0)
  end_gaps.push(0)
  side_gaps.sort()

  var nearest: Rect? = none, least_distance = Int.max_value()
  for side_gap in side_gaps {
    for end_gap in end_gaps {
      if side_gap + end_gap >= least_distance { continue }
      place = inset(corner, side_gap, end_gap, size, frame) else continue
      if place.avoids(captions) { (nearest, least_distance) = (place, side_gap + end_gap) }
    }
  }

  nearest
}

// Returns the rectangle that leaves these gaps to the corner's two edges, if it's inside the frame.
fn inset(corner: Corner, side_gap: Int, end_gap: Int, size: Extent, frame: Extent) -> Rect? {
  spare_width = frame.width - size.width
  spare_height = frame.height - size.height
  if not (0 <= side_gap <= spare_width and 0 <= end_gap <= spare_height) { return none }

  Rect {
    x: if corner.is_left { side_gap } else { spare_width - side_gap },
    y: if corner.is_top { end_gap } else { spare_height - end_gap },
    width: size.width,
    height: size.height,
  }
}
