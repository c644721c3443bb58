// A slide's baseline is what it's compared with to find its content, besides the slide before.
// That's the template in use, or if none is, the background.

import ./background { Point }
import ./geometry { Extent, Rect }
import ./model { Blank }
import ./picture { Color, Picture }
import ./templates { Deck, Template, Zone }

pub type Baseline =
  | background(Color)
  | template(number: Int, template: read Template, zones: [Zone])

pub fn Baseline.template_number(self) -> Int? {
  if self is :template(number, _, _) { number } else { none }
}

pub fn Baseline.protected(self) -> [Rect] {
  if self is :template(_, template, _) { template.protected } else { [] }
}

pub spec fn Baseline.blank(self) -> Blank {
  match self {
    :background(color) => :background(color)
    :template(_, template, _) => :template(template)
  }
}

pub spec fn Baseline.suits(self, size: Extent) -> Bool {
  match self {
    :background(_) => true
    :template(_, template, zones) =>
      template.suits(size) and templates.are_zones_of(zones, template, size)
  }
}

// What's worked out at the start, to find each slide's baseline by. The templates' pictures are
// large, so it's lent them for each slide, and keeps no copy.
pub type BaselineFinder {
  points: List<Point>,  // Those that count toward the background.
  deck: Deck?,          // A talk with no templates has no deck.
}

// Whether it was made for these.
pub spec fn BaselineFinder.suits(
  self,
  templates: [Template],
  captions: [Rect],
  size: Extent,
) -> Bool {
  @points == model.points_outside(captions, size)
    and if @deck is some(deck) {
      deck.suits(templates, captions, size)
    } else {
      templates.is_empty()
    }
}

pub fn BaselineFinder.new(templates: [Template], captions: [Rect], size: Extent) -> BaselineFinder {
  proved require every template in templates { template.suits(size) }
  proved require every area in captions { area.fits_in(size) }
  claim result.suits(templates, captions, size)

  BaselineFinder {
    points: background.points_outside(captions, size),
    deck: if templates.is_empty() { none } else { Deck(templates, captions, size) },
  }
}

pub fn BaselineFinder.find(
  self,
  slide: Picture,
  templates: [Template],
  tolerance: u8,
  captions: ProofOnly<[Rect]>,
) -> Baseline {
  proved require @suits(templates, captions, slide.size)
  claim result.suits(slide.size)
  claim result.template_number() == model.template_in_use(slide, templates, captions, tolerance)
  claim identical(result.blank(), model.blank_of(slide, templates, captions, tolerance))

  if @deck is some(deck) and deck.template_in_use(templates, slide, tolerance) is some(number) {
    return :template(number, templates[number], deck.zones[number])
  }

  :background(background.background_of(slide, @points, tolerance))
}
