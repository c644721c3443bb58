import random { Rng }

// What the director is given for one frame.
data Input { survey: Survey, pinned: Corner? = none }

fn hiding(hidden: [Size; 4]) -> Input {
  Input { survey: Survey { hidden, free_limit: 10, shrunk_widths: [100; 4] } }
}

const all_free = hiding([0, 0, 0, 0])
const all_busy = hiding([50, 40, 30, 20])
const only_bottom_left = hiding([50, 0, 50, 50])
const only_top_left = hiding([50, 50, 50, 0])

// Names each frame's position by its corner's number, with an s if the slide is shrunk.
fn positions(min_hold_frames: Size, inputs: [Input]) -> Text {
  var director = Director(min_hold_frames), names = List<Text>()
  for input in inputs {
    position = director.advance(input.survey, input.pinned)
    names.push("{Int(position.corner)}{if position.is_slide_shrunk { "s" } else { "" }}")
  }

  names.join(" ")
}

test "the first frame gets the corner that hides the least" {
  expect positions(9, [all_free]) == "0"
  expect positions(9, [hiding([9, 4, 3, 3])]) == "2"
}

test "a free corner is kept, and one that isn't is left for the emptiest" {
  (specks, chart) = (hiding([10, 4, 0, 3]), hiding([11, 4, 0, 3]))
  expect positions(1, [all_free, specks, specks, specks, chart, chart, chart]) == "0 0 0 0 0 0 2"
  expect positions(1, [all_busy, specks, specks, specks]) == "0s 0s 0s 0"
  expect positions(1, [all_busy, chart, chart, chart]) == "0s 0s 0s 2"
}

test "the slide shrinks only when every corner is over the limit" {
  expect positions(9, [hiding([11, 11, 10, 11])]) == "2"
  expect positions(9, [hiding([11, 11, 11, 11])]) == "0s"
}

test "a protected corner isn't free, however little it hides" {
  var guarded = hiding([1, 5, 4, 4])
  guarded.survey.is_protected[0] = true
  expect positions(9, [guarded]) == "2"
  expect positions(1, [all_free, guarded, guarded, guarded]) == "0 0 0 2"
  expect positions(1, [all_busy, guarded, guarded, guarded]) == "0s 0s 0s 2"

  guarded.survey.hidden = [1, 11, 11, 11]
  expect positions(9, [guarded]) == "0s"
}

test "the slide shrinks as little as it can, and around the interpreter if that's as good" {
  uneven = Survey { ..all_busy.survey, shrunk_widths: [80, 90, 100, 90] }
  expect positions(1, [Input { survey: uneven }]) == "2s"
  expect positions(1, [only_top_left] + List.filled(3, all_busy) + List.filled(3, all_free))
    == "3 3 3 3s 3s 3s 3"
}

test "a move comes as soon as the hold is over, and no sooner" {
  expect positions(3, [all_free] + List.filled(4, only_top_left)) == "0 0 0 3 3"
}

test "two frames of a slide change move nobody, even just as the hold ends" {
  expect positions(each(0..5), [all_free, all_free, all_busy, all_busy, all_free]) == "0 0 0 0 0"
  expect positions(2, [all_free, only_top_left, all_busy, all_busy, only_bottom_left])
    == "0 0 0 0 1"
}

test "two corners that take turns at being best don't keep the interpreter over content" {
  expect positions(1, [all_free, only_bottom_left, only_top_left, only_bottom_left]) == "0 0 0 1"
}

fn Input.pinning(self, corner: Corner) -> Input { Input { ..self, pinned: corner } }

test "a pinned corner is taken at once, with a shrunk slide if it isn't free" {
  expect positions(9, [all_free.pinning(:top_left)]) == "3"
  expect positions(1, [all_free, all_free.pinning(:top_left)]) == "0 3"
  expect positions(1, [all_free, only_top_left.pinning(:top_right)]) == "0 2s"
}

test "in a pinned corner, the slide shrinks and is restored after two frames' wait" {
  (free, busy) = (all_free.pinning(:bottom_left), only_top_left.pinning(:bottom_left))
  expect positions(1, [
    free,
    busy,
    busy,
    free,
    busy,
    busy,
    busy,
    free,
    free,
    busy,
    free,
    free,
    free,
  ]) == "1 1 1 1 1 1 1s 1s 1s 1s 1s 1s 1"
  expect positions(3, [free, busy, busy, busy, free, free, free]) == "1 1 1 1s 1s 1s 1"
}

test "a pin waits for the hold, and no longer" {
  pinned = all_free.pinning(:top_left)
  expect positions(3, [all_free, pinned, pinned, pinned]) == "0 0 0 3"
  expect positions(3, [all_free, all_free, pinned, only_bottom_left.pinning(:top_left)])
    == "0 0 0 3s"
}

test "a pin that's released while it waits leaves no trace" {
  corner = each(Corner.bottom_left, :top_right, :top_left)
  (free, busy) = (all_free.pinning(corner), only_bottom_left.pinning(corner))
  expect positions(3, [all_free, free, free, only_bottom_left, all_free]) == "0 0 0 0 0"
  expect positions(3, [all_free, busy, busy, only_bottom_left]) == "0 0 0 1"
}

test "a corner that a pin ruled out is newly best on its release, even if another pin came between" {
  (own, other) = (only_top_left.pinning(:bottom_right), only_top_left.pinning(:top_right))
  between = each(own, other)
  expect positions(
    3,
    [all_free.pinning(:bottom_right), between, between] + List.filled(3, only_top_left),
  ) == "0 0 0 0 0 3"
}

test "pinning the interpreter's own corner doesn't restart a wait" {
  pinned = only_top_left.pinning(:bottom_right)
  expect positions(1, [all_free, only_top_left, each(only_top_left, pinned), pinned]) == "0 0 0 0s"
}

test "a pin of the interpreter's own corner doesn't excuse the frames that were worse before it" {
  // The slide could have been restored at the top left for two frames, though not in their corner.
  worse = [all_busy, only_top_left, only_top_left]
  expect positions(1, worse + [all_free.pinning(:bottom_right)]) == "0s 0s 0s 0"

  // Frames in the hold aren't late, so here it waits for their own corner to have been free.
  expect positions(3, worse + List.filled(3, all_free.pinning(:bottom_right))) == "0s 0s 0s 0s 0s 0"
}

// Each corner is blank or busy, and mostly stays as it was.
fn any_talk(edit rng: Rng, frame_count: Size) -> List<Input> {
  var input = all_free
  List.filled_by(frame_count, _ => {
    if rng.chance(0.3) {
      for edit count in input.survey.hidden { count = 50 * rng.below(2) }
    }

    if rng.chance(0.2) { input.pinned = Corner.all.get(rng.below(8)) }
    input
  })
}

test "a pin that has moved nobody might as well never have been given" (seed: u32) {
  var rng = random.new(seed)
  hold = rng.below(7)
  var interrupted = Director(hold), undisturbed = Director(hold), pinned: Corner? = none
  for input in any_talk(edit rng, 200) {
    // The extra pin only comes on frames where it can't be obeyed, and where the real one stays.
    other = Corner.all[rng.below(4)]
    is_held = 0 < interrupted.frames_held < hold
    has_extra = is_held and other != interrupted.position.corner and input.pinned == pinned
    pinned = input.pinned
    disturbed = if has_extra and rng.chance(0.5) { some(other) } else { pinned }
    expect interrupted.advance(input.survey, disturbed) == undisturbed.advance(input.survey, pinned)
  }
}

test "a pin of the interpreter's own corner counts the frames before it toward the wait" (
  seed: u32,
) {
  var rng = random.new(seed)
  hold = rng.below(7)
  var director = Director(hold), frames_wrong = 0
  for talk_frame in any_talk(edit rng, 200) {
    (before, is_hold_over) = (director.position, director.frames_held >= max(hold, 1))
    input = if rng.chance(0.2) { talk_frame.pinning(before.corner) } else { talk_frame }
    is_wrong = before.is_slide_shrunk == input.survey.is_free(before.corner)
    frames_wrong = if is_wrong { frames_wrong + 1 } else { 0 }
    now = director.advance(input.survey, input.pinned)
    if is_hold_over and frames_wrong >= 3 and input.pinned == before.corner {
      expect now == Position { ..before, is_slide_shrunk: not before.is_slide_shrunk }
    }

    if director.frames_held == 1 { frames_wrong = 0 }
  }
}
