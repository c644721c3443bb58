// Finds a slide's background, which is the commonest color among some points scattered over it.

import masks
import ./blocks
import ./geometry { Extent, Rect, Side }
import ./model
import ./picture { Color, Picture, difference }

const grid_side = 16
const sample_count = grid_side * grid_side

// The number of a cell in the grid, which has one point.
pub type Point = Int where 0 <= it < sample_count

// Returns the points that count toward the background.
pub fn points_outside(captions: [Rect], size: Extent) -> List<Point> {
  claim result == model.points_outside(captions, size) and result.size <= sample_count

  var points = List<Point>()
  for point in 0..sample_count {
    invariant points == range_list(0, point).filter(
      each => not model.is_in(captions, model.point_x(each, size), model.point_y(each, size))
    )

    (x, y) = place_of(point, size)
    if not captions.any(area => area.x <= x < area.right() and area.y <= y < area.bottom()) {
      points.push(point)
    }
  }

  points
}

// Samples the slide, and finds the sample that the most others are like. Counting exact matches
// instead would let a flat chart outvote a background with compression noise. The winner may be off
// to one side of the page's own color, so the background is the median of those that are like it.
pub simd fn background_of(slide: Picture, points: [Point], tolerance: u8) -> Color {
  spec colors = points.map(point => model.sample(slide, point))
  require points.size <= sample_count
  claim result == model.background(colors, tolerance)
  claim every color: Color {
    if model.has_majority(colors, color) { result == color }
  } by {
    model.majority_wins(colors, tolerance, color)
  }

  if points.is_empty() { return Color { red: 255, green: 255, blue: 255 } }
  samples = Samples(slide, points)
  winner = samples.leader(tolerance, proof_only(colors))
  Color {
    red: samples.median(winner, tolerance, 0, proof_only(colors)),
    green: samples.median(winner, tolerance, 1, proof_only(colors)),
    blue: samples.median(winner, tolerance, 2, proof_only(colors)),
  }
}

// The red, green and blue at each of `count` points.
data Samples { levels: [[u8; sample_count]; 3], count: Int where 1 <= it <= sample_count }

type SampleNumber = Int where 0 <= it < sample_count
type Channel = Int where 0 <= it < 3

inline fn Samples.new(slide: Picture, points: [Point]) -> Samples {
  require 1 <= points.size <= sample_count
  claim result.are(points.map(point => model.sample(slide, point)))

  var samples = Samples { levels: [[0; sample_count]; 3], count: points.size }
  for i, point in points {
    invariant samples.count == points.size
      and every done in 0..i { samples.color(done) == model.sample(slide, points[done]) }

    (x, y) = place_of(point, slide.size)
    color = slide.color_at(x, y)
    samples.levels[0][i] = color.red
    samples.levels[1][i] = color.green
    samples.levels[2][i] = color.blue
  }

  samples
}

inline fn Samples.color(self, i: SampleNumber) -> Color {
  Color { red: @levels[0][i], green: @levels[1][i], blue: @levels[2][i] }
}

// Returns the first sample that has the most votes.
inline fn Samples.leader(self, tolerance: u8, colors: ProofOnly<[Color]>) -> Color {
  proved require @are(colors)
  claim result == model.leader(colors, tolerance, colors.size)

  var winner = @color(0), most_votes = @votes(winner, tolerance, colors)
  for i in 1..@count {
    invariant winner == model.leader(colors, tolerance, i)
      and most_votes == model.votes(colors, tolerance, winner)

    // The winner's own color would get the same votes again.
    if @color(i) == winner { continue }
    votes = @votes(@color(i), tolerance, colors)
    if votes > most_votes { (winner, most_votes) = (@color(i), votes) }
  }

  winner
}

// Returns the median, in one channel, of the samples that are like the color.
inline fn Samples.median(
  self,
  color: Color,
  tolerance: u8,
  channel: Channel,
  colors: ProofOnly<[Color]>,
) -> u8 {
  spec lowest = u8(model.color_level(color, channel)).saturating_sub(tolerance)
  proved require @are(colors)
  claim result == model.median(colors, tolerance, color, channel, lowest)

  votes = @votes(color, tolerance, colors)
  var level = [color.red, color.green, color.blue][channel].saturating_sub(tolerance)
  while level < 255 and 2 * @votes_up_to(color, tolerance, channel, level, colors) < votes {
    decreases 255 - level

    level += 1
  }

  level
}

inline fn Samples.votes(self, color: Color, tolerance: u8, colors: ProofOnly<[Color]>) -> Size {
  proved require @are(colors)
  claim result == model.votes(colors, tolerance, color)

  @votes_up_to(color, tolerance, 0, 255, colors)
}

// Counts the samples that are like the color, and are at most `top` in one channel.
inline fn Samples.votes_up_to(
  self,
  color: Color,
  tolerance: u8,
  channel: Channel,
  top: u8,
  colors: ProofOnly<[Color]>,
) -> Size {
  proved require @are(colors)
  claim result == model.votes_up_to(colors, tolerance, color, channel, top)
    and result <= sample_count

  var votes: Size = 0
  for part in 0..sample_count / 64 {
    invariant votes <= 64 * part
      and votes == range_list(0, min(64 * part, @count))
        .count(i => model.is_vote_up_to(colors, tolerance, color, channel, top, i))

    at = 64 * part
    if at >= @count { continue }
    alike = masks.bitmask_x64(k => {
      gap = max(
        difference(@levels[0][at + k], color.red),
        difference(@levels[1][at + k], color.green),
      )
      max(gap, difference(@levels[2][at + k], color.blue)) <= tolerance
    })

    size = min(@count - at, 64)
    voters = alike
      & masks.bitmask_x64(k => @levels[channel][at + k] <= top)
      & masks.bitmask_x64(k => k < size)
    proof blocks.count_bits(
      voters,
      at,
      size,
      i => model.is_vote_up_to(colors, tolerance, color, channel, top, i),
    )
    votes += voters.count_ones()
  }

  votes
}

inline fn place_of(point: Point, size: Extent) -> (Int, Int) {
  (
    point_in_cell(point % grid_side, 2 * point, size.width),
    point_in_cell(point / grid_side, 2 * point + 1, size.height),
  )
}

// Evenly spaced samples could all land on a chart's bars or gridlines. So each has its own place in
// its cell, scattered by taking a cube modulo this prime.
const cell_steps = 4091

inline fn point_in_cell(cell: Int, seed: Int, side: Side) -> Int {
  require 0 <= cell < grid_side, 0 <= seed < 2 * sample_count
  claim result == model.point_in_cell(cell, seed, side) and 0 <= result < side

  base = seed + 100
  (cell_steps * cell + base * base * base % cell_steps) * side / (grid_side * cell_steps)
}

spec fn Samples.are(self, colors: [Color]) -> Bool {
  @count == colors.size and every i in 0..@count { model.nth(colors, i) == @color(i) }
}
