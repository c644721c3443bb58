// A template is one of a deck's blank slides, with the areas that its pixels can't speak for.

import parallel
import ./blocks { block_pixels }
import ./caption_map { CaptionMap }
import ./compare { color_in, unlike }
import ./geometry { Extent, Offset, Rect }
import ./model
import ./picture { Picture }
import ./pixel_maps { lanes_with }

pub data Template {
  picture: List<u8>,           // A frame of the slide's size. Its alpha doesn't matter.
  ignored: List<Rect> = [],    // These may be covered, whatever they show.
  protected: List<Rect> = [],  // These have to stay in sight, even if they're ignored too.
}

// An area is named by its index in its own list.
pub type TemplateFault =
  | wrong_size(expected: Size, actual: Size)
  | ignored_area_outside(Int)
  | protected_area_outside(Int)

TemplateFault is Shown {
  fn text(self) -> Text {
    match self {
      :wrong_size(expected, actual) => "its picture has {actual} bytes, and should have {expected}"
      :ignored_area_outside(index) => "ignored area {index} isn't inside the slide"
      :protected_area_outside(index) => "protected area {index} isn't inside the slide"
    }
  }
}

pub spec fn Template.suits(self, size: Extent) -> Bool {
  @picture.size == 4 * size.width * size.height
    and (every area in @ignored { area.fits_in(size) })
    and every area in @protected { area.fits_in(size) }
}

pub spec fn Template.has_fault(self, fault: TemplateFault, size: Extent) -> Bool {
  match fault {
    :wrong_size(expected, actual) =>
      expected == 4 * size.width * size.height and actual == @picture.size and actual != expected
    :ignored_area_outside(index) => @ignored.get(index) is some(area) and not area.fits_in(size)
    :protected_area_outside(index) => @protected.get(index) is some(area) and not area.fits_in(size)
  }
}

// Returns the first thing that's wrong with it, for slides of this size.
pub fn Template.fault(self, size: Extent) -> TemplateFault? {
  claim (result is none) == @suits(size)
  claim if result is some(fault) { @has_fault(fault, size) }

  if @picture.size != size.byte_count() { return :wrong_size(size.byte_count(), @picture.size) }
  if @ignored.find_where(area => not area.fits_in(size)) is some(index) {
    return :ignored_area_outside(index)
  }

  :protected_area_outside(try @protected.find_where(area => not area.fits_in(size)))
}

// What's worked out at the start for a list of templates, to choose among them and count content.
pub type Deck {
  caption_map: CaptionMap,
  pub readonly zones: List<List<Zone>>,  // For each template.
}

// Whether it was made for these.
pub spec fn Deck.suits(self, templates: [Template], captions: [Rect], size: Extent) -> Bool {
  @caption_map.captions == captions
    and @caption_map.suits(size)
    and @zones.size == templates.size
    and every at, template in templates {
      template.suits(size) and are_zones_of(@zones[at], template, size)
    }
}

pub fn Deck.new(templates: [Template], captions: [Rect], size: Extent) -> Deck {
  proved require every template in templates { template.suits(size) }
  proved require every area in captions { area.fits_in(size) }
  claim result.suits(templates, captions, size)

  Deck {
    caption_map: CaptionMap(captions, size),
    zones: templates.map(template => zones_of(template, size)),
  }
}

// Returns the number of the first template that the most pixels outside the caption areas match, if
// a quarter of them do. A template's ignored and protected areas count like the rest of it.
pub fn Deck.template_in_use(self, templates: [Template], slide: Picture, tolerance: u8) -> Int? {
  spec captions = @caption_map.captions
  proved require @suits(templates, captions, slide.size)
  claim result == model.template_in_use(slide, templates, captions, tolerance)

  counts = match_counts(templates, slide, @caption_map, tolerance)
  best = try counts.find_max_by(count => count)
  if 4 * counts[best] < @caption_map.pixels_outside { none } else { best }
}

fn match_counts(
  templates: [Template],
  slide: Picture,
  map: CaptionMap,
  tolerance: u8,
) -> List<Size> {
  proved require map.suits(slide.size)
    and every template in templates { template.suits(slide.size) }
  claim result.size == templates.size and every number, template in templates {
    result[number] == model.match_count(slide, template, map.captions, tolerance)
  }

  // Each row is compared with every template in turn, so that the slide is only fetched once.
  rows = parallel.filled_by(slide.size.height, y => row_counts(templates, slide, map, tolerance, y))
  List.filled_by(templates.size, number => rows.sum(counts => counts[number]))
}

fn row_counts(
  templates: [Template],
  slide: Picture,
  map: CaptionMap,
  tolerance: u8,
  y: Size,
) -> List<Offset> {
  require y < slide.size.height
  proved require map.suits(slide.size)
    and every template in templates { template.suits(slide.size) }
  claim result.size == templates.size and every number, template in templates {
    result[number] == model.matches_in_row(slide, template, map.captions, tolerance, y)
  }

  is_caption = map.is_caption[y * slide.size.width..]
  templates.map(template => matches_in_row(slide, template, is_caption, tolerance, y, map.captions))
}

// Returns how many pixels in row `y` of the slide match the template, outside the caption areas.
simd fn matches_in_row(
  slide: Picture,
  template: Template,
  is_caption: [Bool],
  tolerance: u8,
  y: Size,
  captions: ProofOnly<List<Rect>>,
) -> Offset {
  require template.picture.size == slide.pixels.size, y < slide.size.height
  require slide.size.width + block_pixels <= is_caption.size
  proved require every x in 0..slide.size.width { is_caption[x] == model.is_in(captions, x, y) }

  claim result == model.matches_in_row(slide, template, captions, tolerance, y)

  whole = Rect { x: 0, y: 0, width: slide.size.width, height: slide.size.height }
  picture = Picture { pixels: template.picture, size: slide.size }
  (row, blank_row) = (slide.row_of(whole, y), picture.row_of(whole, y))
  proof compare.row_has_colors(row, slide, whole, y)
  spec var done = 0
  var count: Size = 0
  blocks.each_block(row, (at, now, lanes) => {
    invariant at == 4 * done and done <= whole.width
    invariant count == range_list(0, done)
      .count(x => model.is_counted_match(slide, template, captions, tolerance, x, y))

    spec size = min(block_pixels, whole.width - done)
    prove lanes.count_ones() == size
    blank = blocks.load_part(blank_row[at..][..4 * lanes.count_ones()])
    prove every k in 0..size { color_in(now, k) == model.color_at(slide, done + k, y) }
    prove every k in 0..size { color_in(blank, k) == model.color_at(picture, done + k, y) }
    in_captions = lanes_with(is_caption[at / 4..], true, lanes)
    matching = lanes & ~in_captions & ~unlike(now, blank, tolerance, lanes)
    proof blocks.count_bits(
      matching,
      done,
      size,
      x => model.is_counted_match(slide, template, captions, tolerance, x, y),
    )
    count += matching.count_ones()
    spec done += size
  })

  count
}

// Which kind of the template's own areas a pixel is in. That only matters in counting content.
pub type Zone = ordinary | ignored | protected

pub spec fn zone_at(template: Template, x: Int, y: Int) -> Zone {
  if model.is_in(template.protected, x, y) { return :protected }
  if model.is_in(template.ignored, x, y) { :ignored } else { :ordinary }
}

pub spec fn are_zones_of(zones: [Zone], template: Template, size: Extent) -> Bool {
  zones.size == pixel_maps.size_for(size) and every y in 0..size.height, x in 0..size.width {
    zones[y * size.width + x] == zone_at(template, x, y)
  }
}

// Returns a map of each pixel's zone.
pub fn zones_of(template: Template, size: Extent) -> List<Zone> {
  proved require template.suits(size)
  claim are_zones_of(result, template, size)

  var zones = List.filled(pixel_maps.size_for(size), Zone.ordinary)
  pixel_maps.mark(template.ignored, Zone.ignored, size, edit zones)
  pixel_maps.mark(template.protected, Zone.protected, size, edit zones)
  zones
}
