// An outline of 1,000 pixels, of which 20 may be unclear.
fn clear_with(backings: [Backing]) -> Contrast {
  var unclear: [Size; backing_count] = [21; backing_count]
  for backing in backings { unclear[Int(backing)] = 20 }
  Contrast { outline: 1000, unclear }
}

fn backings(hold_frames: Size, frames: [Contrast]) -> List<Backing> {
  var dimmer = Dimmer(hold_frames)
  frames.map(contrast => dimmer.advance(contrast))
}

const easy = clear_with(Backing.all)
const hard = clear_with([:light_100, :dark_75, :light_50])

expect Backing.all.size == backing_count

// The formulas and the plain version read this table too, so no proof would notice a slip in it.
test "each backing has the tone and the opacity that its name gives" {
  backing = each(Backing.all)
  (tone, percent) = backing.name.cut('_')
  opacity = (percent else "0").to_int() else panic("a name ends with a number")
  expect backing.level == if tone == "light" { 255 } else { 0 }
  expect backing.strength == (255 * opacity + 50) / 100
}

expect Backing.dark_50.over(255) == 127
  and Backing.light_25.over(0) == 64
  and Backing.off.over(9) == 9

test "the backing is the weakest that's clear" {
  expect backings(9, [easy]) == [:off]
  expect backings(9, [hard]) == [:light_50]
}

test "it strengthens at once, and weakens only after a whole hold without the need" {
  expect backings(2, [easy, hard, easy, easy, hard, easy, easy, easy])
    == [:off, :light_50, :light_50, :light_50, :light_50, :light_50, :light_50, :off]
}

test "it doesn't swap tones for nothing" {
  expect backings(0, [hard, clear_with([:dark_50, :light_50])]) == [:light_50, :light_50]
}

test "a clear backing stays while the weaker ones take turns" {
  turns = [clear_with([:dark_25, :dark_75]), clear_with([:light_25, :dark_75])]
  expect backings(1, [clear_with([:dark_75])] + turns + turns) == List.filled(5, Backing.dark_75)
}

test "it gives way to the weakest that's steady, and not to one that has only just become clear" {
  frames = [clear_with([:dark_75]), hard, clear_with([:off, :light_50, :dark_75])]
  expect backings(1, frames) == [:dark_75, :dark_75, :light_50]
}

test "if none is steady it takes the weakest that's clear, at once" {
  expect backings(9, [clear_with([:off]), hard]) == [:off, :light_50]
}

test "if none is clear it takes the clearest, and ignores small changes" {
  first = Contrast { outline: 1000, unclear: [900, 800, 700, 100, 500, 400, 300, 200, 110] }
  near = Contrast { ..first, unclear: [900, 800, 700, 130, 500, 400, 300, 200, 110] }
  far = Contrast { ..first, unclear: [900, 800, 700, 131, 500, 400, 300, 200, 110] }
  expect backings(9, [first, near, far]) == [:dark_50, :dark_50, :light_100]
  expect backings(1, [first, near, near]) == [:dark_50, :dark_50, :light_100]
}

test "a frame on which it ties for the clearest ends a run of being bettered" {
  first = Contrast { outline: 1000, unclear: [900, 800, 700, 100, 500, 400, 300, 200, 110] }
  tied = Contrast { ..first, unclear: [100; backing_count] }
  near = Contrast { ..first, unclear: [900, 90, 90, 100, 90, 400, 300, 200, 110] }
  expect backings(1, [first, near, tied, near, near])
    == [:dark_50, :dark_50, :dark_50, :dark_50, :dark_25]
  expect backings(1, [tied]) == [:off]
}

test "after a reset it doesn't linger" {
  var dimmer = Dimmer(9)
  expect dimmer.advance(hard) == :light_50
  dimmer.reset()
  expect dimmer.advance(easy) == :off
}
