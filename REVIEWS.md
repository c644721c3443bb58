# Reviews

## 2027-01-09, of e6df8cb

Two small bugs, each of which makes the slide shrink one frame late. Nothing was found against SPEC.md's rules on cropping, size, captions, the hold or the pixels.

Unless a case says otherwise, slides are 160 × 90 and white, the interpreter's frames are 40 × 40 and transparent, the minimum height is 40, the hold is 3, and the other settings have their defaults. Frames count from 0. Blocks and areas are width × height at (x, y), and a block is opaque black unless it has a color.

### Bugs

In both, frame 0 is blank, and every later slide has a block, 20 × 10 at (130, 60).

**1. Pinning the interpreter's own corner just as the hold ends restarts the frame's wait.**
- Input: pin the bottom right before frame 3.
- Right answer: the slide is shrunk on frame 3. The wait began on frame 1, and NOTES.md says that pinning their own corner "restarts neither the hold nor a frame's wait that has begun". It does shrink on frame 3 if the pin comes before frame 0 or 2, and with no pin they move on frame 3.
- What it did: frame 3 has a full-size slide and 200 pixels hidden. The slide shrinks on frame 4.

**2. A pin that's replaced while it waits for the hold can leave a trace.**
- Input: pin the bottom right before frame 0, the top left before frame 2, and the bottom right again before frame 3.
- Right answer: the slide is shrunk on frame 3, as it is with the first pin alone. NOTES.md says that a pin that's "released or replaced before it has moved anyone" leaves no other trace.
- What it did: frame 3 has a full-size slide and 200 pixels hidden. The slide shrinks on frame 4.

### For the owner to decide

Each of these follows from the rules as they're written, but could hurt a viewer. All were tried, and the worst come first.

1. **Should a small flat chart be able to pass for the background?** You accepted that for a chart that fills over half of the slide, but it only has to be the commonest color. Row y of a page is (255 − 2y, 255 − 2y, 255), and a chart of (220, 90, 40), 56 × 45 at (104, 45), fills 18% of it. The interpreter stands wholly on the chart, with "0 pixels hidden".
2. **Should a placement say when no hand was found?** A hand of (240, 215, 200), 20 × 20 at (10, 10), has that color listed. Give it a rim one pixel wide of (190, 225, 160) at alpha 200, as a green screen can leave. On white it gets `off`, since only the rim is on the outline. The same goes for a hand with no rim if the listed color is 41 away, or if its alpha is 127. Nothing tells these from hands that need no backing.
3. **Should contrast go by what the viewer sees?** It goes by a pixel's own color. A hand of gray 205 at alpha 128 counts as clear on white with no backing, but it's drawn as 230. That's 25 from the page, where `min_contrast` is 48.
4. **Should there be a limit on flashing?** With a `min_contrast` of 100, a hold of 90 and a slide of gray 20, a hand that alternates between gray 70 and 190 gets `light_75` and `off` on alternate frames. That's 15 flashes a second, at 30 frames a second.
5. **Should a protected area outlast its template?** A white template has a protected logo, 2 × 1 at (150, 80). If the slides are black, and show that logo from frame 1, no template is in use and the interpreter stays on it. They also start on a protected logo if a second template, which shows it but doesn't list it, matches better.
6. **Should a pin cut the hold short?** This is NOTES.md's open question. A pin before frame 1 is obeyed on frame 3, though the ticket says "on the next frame".
7. **Should one frame of a cut be able to shrink a blank slide for a whole hold?** With white slides and then black ones, it does if a pin to another corner arrives on the frame of the cut. With no pin, it does if the frame before the cut was a gray blend, or had new content under the interpreter, since the wait is then used up.
8. **Should a caption area show the full-size slide while the slide is shrunk?** You accepted this. A chart that runs into the area then shows twice: shrunk, and as a full-size strip behind the captions.

The other limits that were tried are as README.md gives them: a 4:3 slide is always shrunk, and an ignored area lets the interpreter stand on a chart that's inside it.

### What was tried, and found right

- A caller in a fresh project, by `stet add`: pins on each side of the hold's end, releases, cuts, pins at 1080p with four kinds of caption area, one buffer as both slide and output, a hold of 2^56, slides of 1 × 1 and 2 × 1, and empty frames.
- 41,364 random frames with captions, templates, hand colors and pins, built with and without AVX-512. The pixels, the template, the hidden count and a clear backing all agreed with the plain version, and no move came during a hold.
- Frames of 65,535 × 17,000, which is over 4 GiB, took half a second each. Three million small frames took 13 MB.
- Many caption areas slow a shrunk frame, though it still kept up with 30 a second. 3,000 overlapping lines take 6.5 ms at 1080p and 23 ms at 4K, against 0.4 and 1.6 ms for the one area that covers them. 20,000 words take 4 s and 9 s to lay out.

### What's called proved

No claim ties `Layout.spot` to the corner that it's asked for, and the claims about positions and pins use it too. In a scratch copy where it returned the opposite corner's place, all 368 claims were still proved, and 32 tests failed. So that part is only tested.

## 2027-01-09, a second review, of f2877f5

The code is the same as in the review above, so its two bugs and eight questions stand. This one looked elsewhere, and found two more bugs. Cases have the same defaults as above. In a *1080p* case, slides are 1920 × 1080, the interpreter's frames are 640 × 720, the minimum height is 450 and the hold is 90.

### Bugs

**1. One odd frame shrinks the slide for a whole hold, or moves the interpreter for good.**
- Input: the hold is 90, and every slide is blank white except frame 100, which is black, as when a capture device drops a frame.
- Right answer: nothing moves. README.md says, under what's proved, "Nothing moves while the position is the best. One odd frame after that moves nothing either". Nothing does move if the slides stay black from frame 100.
- What it did: the blank slide is shrunk on frames 101 to 190, which is three seconds. It's the same with a white template, or with the bottom right pinned.
- If frame 100 is white with a block, 20 × 10 at (130, 60), the interpreter crosses to the bottom left on frame 101, when the block has already gone, and stays there.
- The law `stays_for_one_odd_frame` is true, but it only speaks of the odd frame itself, and these moves come on the next. If they're wanted, README.md's sentence is what's wrong.

**2. When no backing is clear, a tie doesn't keep the current one.** This is a small one.
- Input: on frames 0 to 9, the interpreter is a block of gray 220, 10 × 10 at (2, 10), which gets `dark_50`. From frame 10 they're three such blocks, of gray 40, 130 and 220, at (2, 10), (15, 10) and (28, 10). Each of the nine backings then leaves 36 of the outline's 108 pixels unclear.
- Right answer: `dark_50` stays. NOTES.md says that "a tie between backings keeps the current one", and only has a weaker one better it when both are clear.
- What it did: the backing goes `off` on frame 13, with a line in the log, though that's no clearer. If the weaker should win such a tie, NOTES.md's line is what's wrong.

### For the owner to decide

1. **Should captions that are in the slide frames be able to move the interpreter?** Their pixels count toward the background. A 1080p slide is white, with a black panel, 880 × 1080 at (1040, 0), and there's a caption area, 1600 × 120 at (160, 930). A black caption box fills that area for 120 frames, is gone for 120, and so on. The interpreter crosses the screen each time that it comes or goes, though the slide never changes.
2. **Should README.md's way to check a template look at all four corners?** It only shows the corner that hides the least. A 1080p template is white with a black header bar, 1920 × 72, and the talk's bar is gray 16, as another color range would make it. The check passes, with "template 0" and "0 pixels hidden". But then a slide with a line, 1720 × 4 at (100, 900), is shrunk, where a template that matched leaves it its size.
3. **Should a pin be accepted if captions push its place to the other side?** In 1080p with a minimum height of 540, the caption areas are 1200 × 200 at (0, 100) and at (0, 780). A pin of the bottom left is accepted, and the interpreter stands at (1200, 540), wholly in the right half. The placement still says `bottom_left`.

### What was tried, and found right

All but the last of these went through a caller that was made by `stet add` and `stet release`.

- 6,000 random layouts, against a separate search. The height, each corner's own place, ties between places, the shrunk slide's width and centering, and every refusal of settings or of a pin agreed.
- README.md's limits on room and on height. In 5,504 likely caption layouts at 1080p, that search found none where they'd cost the interpreter height or have the settings refused. It tried every 20th height, and other places at four of those.
- 120,000 frames with many ties, with pins, refused frames and copies of the compositor in mid-talk, against a second version of the rules for the position, the backing and the log. That version shares the code's timing as a hold ends, and its preference for a weaker backing, and otherwise nothing differed.
- 1,752 frames gave the same pixels and placements in a release, on one core, without AVX-512, with `--min`, with `--dev`, as Wasm and as JavaScript. A build for ARM couldn't be made here.
- Valgrind found no bad read or write. It does report uses of uninitialized bytes, all from one place in `Compositor.new`. That looks like the compiler's test of a fill value's unused bytes, and no answer changed.
- Mean times for a 1080p frame: 6 ms with 10,000 hand colors, 9 ms with an 8K interpreter, and 28 ms with 60 templates. 20,000 ignored areas that each nearly fill the slide take 1.2 s to start.
- Eight compositors at once, in a parallel loop and in tasks, gave the same pixels as each alone.
