const full_hd = Extent { width: 1920, height: 1080 }
const caption_band = Rect { x: 160, y: 930, width: 1600, height: 120 }

test "with no captions, the interpreter stands right in the corner" {
  size = Extent { width: 400, height: 450 }
  places = Corner.all.filter_map(corner => place_near(corner, size, full_hd, []))
  expect places.map(place => (place.x, place.y)) == [(1520, 630), (0, 630), (1520, 0), (0, 0)]
}

test "a caption band lifts the bottom corners" {
  size = Extent { width: 400, height: 450 }
  places = Corner.all.filter_map(corner => place_near(corner, size, full_hd, [caption_band]))
  expect places.map(place => (place.x, place.y)) == [(1520, 480), (0, 480), (1520, 0), (0, 0)]
}

// A world that's small enough to search pixel by pixel.
const small_frame = Extent { width: 12, height: 9 }

data Sketch { x: u8, y: u8, width: u8, height: u8 }
type Sketches = List<Sketch> where it.size <= 4

fn Sketch.rect(self) -> Rect {
  x = Int(@x) % small_frame.width
  y = Int(@y) % small_frame.height
  width = 1 + Int(@width) % (small_frame.width - x)
  Rect { x, y, width, height: 1 + Int(@height) % (small_frame.height - y) }
}

fn is_open(place: Rect, taken: [Rect]) -> Bool {
  for y in place.y..place.y + place.height {
    for x in place.x..place.x + place.width {
      if x >= small_frame.width or y >= small_frame.height { return false }
      if taken.any(area => 0 <= x - area.x < area.width and 0 <= y - area.y < area.height) {
        return false
      }
    }
  }

  true
}

fn open_places(size: Extent, taken: [Rect]) -> List<Rect> {
  var places = List<Rect>()
  for y in 0..small_frame.height {
    for x in 0..small_frame.width {
      places.push(Rect { x, y, width: size.width, height: size.height })
    }
  }

  places.filter(place => is_open(place, taken))
}

test "no open place is nearer to the corner" (corner: Corner, shape: Sketch, sketches: Sketches) {
  captions = sketches.map(sketch => sketch.rect())
  size = Extent { width: shape.rect().width, height: shape.rect().height }
  nearest = open_places(size, captions).min_by(place => {
    side_gap = if corner.is_left { place.x } else { small_frame.width - place.x - place.width }
    end_gap = if corner.is_top { place.y } else { small_frame.height - place.y - place.height }
    (side_gap + end_gap, side_gap)
  })

  expect place_near(corner, size, small_frame, captions) == nearest
}

test "no larger slide would fit in what's left" (sketches: Sketches) {
  taken = sketches.map(sketch => sketch.rect())
  sizes = List.filled_by(small_frame.width, i => Extent {
    width: i + 1,
    height: ((i + 1) * 3).ceil_div(4),
  })

  largest = sizes.last_where(size => not open_places(size, taken).is_empty())
  room = room_for_slide(small_frame, taken)
  expect room.map(rect => Extent { width: rect.width, height: rect.height }) == largest
  if room is some(rect) { expect is_open(rect, taken) }
}

fn stage_with(min_height: Side, captions: [Rect]) -> Stage {
  Stage {
    frame: full_hd,
    signer: Extent { width: 640, height: 720 },
    min_height,
    min_shrunk_width: 1,
    captions,
  }
}

test "the shrunk slide sits beside the interpreter, midway between the top and the captions" {
  layout = Layout.find(stage_with(300, [caption_band]), 450) else panic("there's room")
  expect layout.spot(:bottom_left) == Spot {
    signer: Rect { x: 0, y: 480, width: 400, height: 450 },
    shrunk_slide: Rect { x: 400, y: 37, width: 1520, height: 855 },
  }
}

test "a shrunk slide that has width to spare is centered in it" {
  captions = [Rect { x: 0, y: 540, width: 1920, height: 540 }]
  layout = Layout.find(stage_with(450, captions), 450) else panic("there's room")
  expect layout.spot(:top_left).shrunk_slide == Rect { x: 680, y: 0, width: 960, height: 540 }
}

test "the interpreter gives up height for captions, but only down to the minimum" {
  captions = [Rect { x: 0, y: 400, width: 1920, height: 680 }]
  expect Layout.find(stage_with(300, captions), 450)?.spot(:top_left).signer.height == 400
  expect Layout.find(stage_with(400, captions), 450)?.spot(:top_left).signer.height == 400
  expect Layout.find(stage_with(401, captions), 450) is none
}

test "an interpreter who would fill the frame leaves no room for the slide" {
  stage = Stage {
    frame: full_hd,
    signer: full_hd,
    min_height: 1080,
    min_shrunk_width: 1,
    captions: [],
  }

  expect Layout.find(stage, 1080) is none
}

test "an area for each of many caption lines is the same as the band that they fill" {
  lines = List.filled_by(201, i => Rect {
    x: 160 + 4 * (i / 2),
    y: 930 + 60 * (i % 2),
    width: 1600 - 8 * (i / 2),
    height: 60,
  })

  expect Layout.find(stage_with(450, lines), 450)?.spots
    == Layout.find(stage_with(450, [caption_band]), 450)?.spots
}

test "the preferred height is used if it fits, even though a lesser one doesn't" {
  // At a height of 2, the interpreter stands in the only column that has room for a shrunk slide.
  captions = [
    Rect { x: 1, y: 14, width: 1, height: 4 },
    Rect { x: 0, y: 21, width: 1, height: 3 },
    Rect { x: 0, y: 2, width: 1, height: 15 },
  ]

  stage = Stage {
    frame: Extent { width: 2, height: 25 },
    signer: Extent { width: 2, height: 3 },
    min_height: 1,
    min_shrunk_width: 1,
    captions,
  }

  expect stage.layout_at(2) is none
  expect Layout.find(stage, 3)?.shown_size().height == 3
  expect Layout.find(Stage { ..stage, min_height: 2 }, 3)?.shown_size().height == 3
}
