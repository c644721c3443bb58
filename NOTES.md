# Notes

## Rules that must always hold
1. I see all of the interpreter, the right way round: never cropped, and never mirrored.
2. The interpreter is never smaller than the minimum size, and a shrunk slide is never narrower than the least width.
3. Nothing covers a caption area: not the interpreter, the backing or the shrunk slide. What the slides show inside one never changes any placement.
4. The interpreter stays put for at least the minimum number of frames, even if another corner is pinned. Once they're in the pinned corner, they stay in it until the pin is changed or released.
5. While nothing is pinned, the interpreter stays in a corner while it's free, and otherwise goes to the free corner where the least content is hidden. If no corner is free, the slide shrinks so that no content is hidden.
6. With a full-size slide, the interpreter never starts or takes up a position on a protected area of the template in use. A corner that shows only that template, with nothing protected and nothing just changed, is free.
7. While the position is the best for a still slide, one odd frame in the middle of it moves nothing, then or later.
8. If some backing would keep the hands that I described clear, I get one that does. While one has been clear throughout a position, the backing never changes to one that was unclear within the last `min_hold_frames` frames of that position. While none is clear, it changes within a position only for one that's clearer.
9. The fast code gives exactly the plain version's pixels.

## Other rules
- The interpreter has one size for the whole presentation. A preferred height below the minimum is ignored.
- A tie between corners keeps the current one, so a slide that shrinks only moves the interpreter if that leaves it larger. Otherwise the order is bottom right, bottom left, top right, top left.
- If a pin is released or replaced before it has taken the interpreter to its corner, its frames count toward a wait as if the pin before it, if any, had stayed.
- The frames before a pin of the interpreter's own corner count toward a wait as if it had been pinned on them too. That pin rules out the other corners, so they wait two frames from its release, even if that comes during the hold.
- While no backing is clear, the backing changes at once for one that clears over 2% more of the outline, and otherwise when it has been bettered for `min_hold_frames` frames in a row. That run includes frames since it was chosen on which it was clear, and so was a weaker one.
- A tie between backings keeps the current one. Otherwise the weaker comes first, and then dark before light.
- The outline is the pixels that are at least half opaque and are beside one that isn't. An interpreter's frame with no transparency has none, and needs no backing.
- A faded pixel's own color is its scaled, premultiplied color divided by its alpha, rounded down. So it can be one level below the color in the interpreter's frame.
- Of one template's faults, its size is reported first, then its first ignored area that's outside, and then its first protected one.
- A line of the log names the template and the pin of its own frame.
- "Just changed" compares a slide with the one before, whichever template was in use on that one, and even where it had an ignored area.
