# Reviews

## 2027-01-09, of e6df8cb

Two small bugs, each of which makes the slide shrink one frame late. Nothing was found against SPEC.md's rules on cropping, size, captions, the hold or the pixels.

Unless a case says otherwise, slides are 160 × 90 and white, the interpreter's frames are 40 × 40 and transparent, the minimum height is 40, the hold is 3, and the other settings have their defaults. Frames count from 0. Blocks and areas are width × height at (x, y), and a block is opaque black unless it has a color.

### Bugs

In both, frame 0 is blank, and every later slide has a block, 20 × 10 at (130, 60).

**1. Pinning the interpreter's own corner just as the hold ends restarts the frame's wait.**
- Input: pin the bottom right before frame 3.
- Right answer: the slide is shrunk on frame 3. The wait began on frame 1, and NOTES.md says that pinning their own corner "restarts neither the hold nor a frame's wait that has begun". It does shrink on frame 3 if the pin comes before frame 0 or 2, and with no pin they move on frame 3.
- What it did: frame 3 has a full-size slide and 200 pixels hidden. The slide shrinks on frame 4.

**2. A pin that's replaced while it waits for the hold can leave a trace.**
- Input: pin the bottom right before frame 0, the top left before frame 2, and the bottom right again before frame 3.
- Right answer: the slide is shrunk on frame 3, as it is with the first pin alone. NOTES.md says that a pin that's "released or replaced before it has moved anyone" leaves no other trace.
- What it did: frame 3 has a full-size slide and 200 pixels hidden. The slide shrinks on frame 4.

### For the owner to decide

Each of these follows from the rules as they're written, but could hurt a viewer. All were tried, and the worst come first.

1. **Should a small flat chart be able to pass for the background?** You accepted that for a chart that fills over half of the slide, but it only has to be the commonest color. Row y of a page is (255 − 2y, 255 − 2y, 255), and a chart of (220, 90, 40), 56 × 45 at (104, 45), fills 18% of it. The interpreter stands wholly on the chart, with "0 pixels hidden".
2. **Should a placement say when no hand was found?** A hand of (240, 215, 200), 20 × 20 at (10, 10), has that color listed. Give it a rim one pixel wide of (190, 225, 160) at alpha 200, as a green screen can leave. On white it gets `off`, since only the rim is on the outline. The same goes for a hand with no rim if the listed color is 41 away, or if its alpha is 127. Nothing tells these from hands that need no backing.
3. **Should contrast go by what the viewer sees?** It goes by a pixel's own color. A hand of gray 205 at alpha 128 counts as clear on white with no backing, but it's drawn as 230. That's 25 from the page, where `min_contrast` is 48.
4. **Should there be a limit on flashing?** With a `min_contrast` of 100, a hold of 90 and a slide of gray 20, a hand that alternates between gray 70 and 190 gets `light_75` and `off` on alternate frames. That's 15 flashes a second, at 30 frames a second.
5. **Should a protected area outlast its template?** A white template has a protected logo, 2 × 1 at (150, 80). If the slides are black, and show that logo from frame 1, no template is in use and the interpreter stays on it. They also start on a protected logo if a second template, which shows it but doesn't list it, matches better.
6. **Should a pin cut the hold short?** This is NOTES.md's open question. A pin before frame 1 is obeyed on frame 3, though the ticket says "on the next frame".
7. **Should one frame of a cut be able to shrink a blank slide for a whole hold?** With white slides and then black ones, it does if a pin to another corner arrives on the frame of the cut. With no pin, it does if the frame before the cut was a gray blend, or had new content under the interpreter, since the wait is then used up.
8. **Should a caption area show the full-size slide while the slide is shrunk?** You accepted this. A chart that runs into the area then shows twice: shrunk, and as a full-size strip behind the captions.

The other limits that were tried are as README.md gives them: a 4:3 slide is always shrunk, and an ignored area lets the interpreter stand on a chart that's inside it.

### What was tried, and found right

- A caller in a fresh project, by `stet add`: pins on each side of the hold's end, releases, cuts, pins at 1080p with four kinds of caption area, one buffer as both slide and output, a hold of 2^56, slides of 1 × 1 and 2 × 1, and empty frames.
- 41,364 random frames with captions, templates, hand colors and pins, built with and without AVX-512. The pixels, the template, the hidden count and a clear backing all agreed with the plain version, and no move came during a hold.
- Frames of 65,535 × 17,000, which is over 4 GiB, took half a second each. Three million small frames took 13 MB.
- Many caption areas slow a shrunk frame, though it still kept up with 30 a second. 3,000 overlapping lines take 6.5 ms at 1080p and 23 ms at 4K, against 0.4 and 1.6 ms for the one area that covers them. 20,000 words take 4 s and 9 s to lay out.

### What's called proved

No claim ties `Layout.spot` to the corner that it's asked for, and the claims about positions and pins use it too. In a scratch copy where it returned the opposite corner's place, all 368 claims were still proved, and 32 tests failed. So that part is only tested.
