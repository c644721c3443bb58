// What a watch's memory stands for, and why the counts that it reuses are right.

part of content

spec fn packed_color(colors: [u8], x: Int) -> Color { compare.color_from(colors, 3 * x) }

// Whether these are the colors and the zones of the template in use, along the area's row `y`.
spec fn is_template_row(colors: [u8], zones: [Zone], look: Look, area: Rect, y: Int) -> Bool {
  :template(template) = look.blank else return false
  picture = model.picture_of(template.picture, look.slide.size) else return false
  compare.has_colors(colors, picture, area, y)
    and area.width <= zones.size
    and every x in 0..area.width {
      zones[x] == templates.zone_at(template, area.x + x, area.y + y)
    }
}

spec fn Watch.remembers(self, y: Int, picture: Picture?) -> Bool {
  seen = @rows.get(y) else return false
  slide = picture else return seen is :nothing
  match seen {
    :nothing => false
    :flat(color) => every x in 0..@area.width {
      model.color_at(slide, @area.x + x, @area.y + y) == color_of(color)
    }
    :varied(tally) => (every x in 0..@area.width {
      model.color_at(slide, @area.x + x, @area.y + y) == packed_color(@colors, @area.width * y + x)
    })
      and (tally is not some(_)
        or (tally is some(kept)
          and kept.count
            == Look {
              slide,
              last: none,
              blank: :background(color_of(kept.background)),
              tolerance: @tolerance,
            }.content_in_row(@area, @area.y + y)))
  }
}

// Whether the bytes are the area's row `y`, and that's the next one that the watch has to count.
spec fn Watch.is_next(self, row: [u8], y: Int, look: Look) -> Bool {
  0 <= y < @area.height
    and row.size == 4 * @area.width
    and look.tolerance == @tolerance
    and compare.has_colors(row, look.slide, @area, y)
    and @has_reached(@area.y + y, look.slide, look.last)
}

// Changing what's kept of one row leaves the others as they were.
proof fn others_are_kept(before: Watch, after: Watch, y: Int, look: Look) {
  spec area = before.area

  require after.area == area, after.tolerance == before.tolerance, 0 <= y < area.height
  require every other in 0..area.height { other == y or after.rows[other] == before.rows[other] }
  require every i in 0..before.colors.size {
    3 * area.width * y <= i < 3 * area.width * (y + 1) or after.colors.get(i) == before.colors[i]
  }

  require before.has_reached(area.y + y, look.slide, look.last), after.remembers(y, look.slide)

  claim after.has_reached(area.y + y + 1, look.slide, look.last)
}

proof fn count_of_flat_row(look: Look, area: Rect, y: Int, is_content: Bool) {
  require area.y <= y < area.y + area.height
  require every x in 0..area.width { look.is_content(area.x + x, y) == is_content }
  claim look.content_in_row(area, y) == if is_content { area.width } else { 0 }
}

proof fn count_of_still_row(look: Look, area: Rect, y: Int) {
  spec last = look.last else look.slide

  require look.blank is :background(_)
  require every x in 0..area.width {
    model.color_at(look.slide, area.x + x, y) == model.color_at(last, area.x + x, y)
  }

  claim look.content_in_row(area, y)
    == Look { ..look, slide: last, last: none }.content_in_row(area, y)
  claim look.content_in_row(area, y) == Look { ..look, last: none }.content_in_row(area, y)
}
