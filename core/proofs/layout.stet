// Terms for the layout's two searches, which only try places that rest against edges.

part of layout

// The edge that something at `from` comes to first, as it's pushed toward 0.
spec fn resting_edge(edges: [Edge], from: Int) -> Int {
  claim 0 <= result <= max(from, 0) and (result == 0 or any edge in edges { edge == result })
  claim every edge in edges { edge > from or edge <= result }

  last = edges.last() else return 0
  others = resting_edge(edges[..edges.size - 1], from)
  if others < last <= from { last } else { others }
}

spec fn is_found(
  nearest: Rect?,
  least_distance: Int,
  corner: Corner,
  size: Extent,
  frame: Extent,
  captions: [Rect],
) -> Bool {
  place = nearest else return least_distance == Int.max_value()
  place.size() == size
    and is_open(place, frame, captions)
    and distance(place, corner, frame) == least_distance
}

spec fn is_no_nearer(
  side_gap: Edge,
  end_gap: Edge,
  least_distance: Int,
  corner: Corner,
  size: Extent,
  frame: Extent,
  captions: [Rect],
) -> Bool {
  place = inset(corner, side_gap, end_gap, size, frame) else return true
  least_distance <= side_gap + end_gap or not is_open(place, frame, captions)
}

spec fn is_no_wider(other: Rect, largest: Rect?, frame: Extent, taken: [Rect]) -> Bool {
  not is_slide_place(other, frame, taken) or (largest is some(room) and other.width <= room.width)
}
