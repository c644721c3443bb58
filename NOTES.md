# Notes

## Open questions about the spec
- Should a pin of the interpreter's own corner leave no trace if it's released during the hold? It has moved nobody, but it did rule out the other corners, and after a release those are newly best. So for now they wait two frames from the release, and content can stay hidden for up to two frames after the hold.

## Rules that must always hold
1. I see all of the interpreter, the right way round: never cropped, and never mirrored.
2. The interpreter is never smaller than the minimum size.
3. Nothing covers a caption area: not the interpreter, the backing or the shrunk slide.
4. The interpreter stays put for at least the minimum number of frames, even if another corner is pinned.
5. While nothing is pinned, the interpreter stays in a corner while it's free, and otherwise goes to the free corner where the least content is hidden. If no corner is free, the slide shrinks so that no content is hidden.
6. If some backing would keep the hands that I described clear, I get one that does.
7. The fast code gives exactly the plain version's pixels.
8. While one backing has been clear throughout a position, the backing never changes to one that was unclear within the last `min_hold_frames` frames of that position.
9. A shrunk slide is never narrower than the least width.
10. With a full-size slide, the interpreter never starts or takes up a position on a protected area of the template in use.
11. A corner that shows only the template in use, with nothing protected and nothing just changed, is free.
12. Without templates, content goes by the slide's commonest color outside the caption areas and the frame before, nothing is protected or ignored, and no placement names a template.
13. Once the interpreter is in the pinned corner, they stay in it until the pin is changed or released.
14. If nothing is ever pinned, pins play no part in any answer, and no placement names one.
15. While the position is the best for a still slide, one odd frame in the middle of it moves nothing, then or later.
16. What the slides show inside caption areas never changes any placement.
17. While no backing is clear, the backing changes within a position only for one that's clearer.

## Other rules
- The interpreter has one size for the whole presentation. A preferred height below the minimum is ignored.
- Shrinking the slide and restoring it are changes of position, so they wait for the hold too. Until then, the interpreter may hide content, and the placement says how much.
- A newly best position waits two frames, so that a cut between slides or one odd frame moves nobody. Once the hold is over, the position is never worse than the best for three frames in a row, even if the best keeps changing. A move to a pinned corner only waits for the hold.
- While a pin waits for the hold, placements already name it. If it's released or replaced before it has moved anyone, it leaves no other trace: its frames count toward a wait as if the pin before it, if any, had stayed.
- Pinning the interpreter's own corner restarts neither the hold nor a wait that has begun. The frames before it count as if it had been pinned on them too. After a release, a position that the pin had ruled out is newly best.
- A tie keeps the current corner. Otherwise the order is bottom right, bottom left, top right, top left.
- When the slide shrinks and nothing is pinned, the interpreter changes corner only if that leaves a larger slide.
- If the backing isn't clear and none is steady, it changes at once to the weakest that's clear. If none is clear, it changes at once for one that clears over 2% more of the outline, and otherwise when it has been bettered for `min_hold_frames` frames in a row. When none is clear, only one that leaves fewer pixels unclear betters it. The run includes frames since it was chosen on which it was clear, and so was a weaker one.
- A tie between backings keeps the current one. Otherwise the weaker comes first, and then dark before light.
- The outline is the pixels that are at least half opaque and are beside one that isn't. An interpreter's frame with no transparency has none, and needs no backing.
- A faded pixel's own color is its scaled, premultiplied color divided by its alpha, rounded down. So it can be one level below the color in the interpreter's frame.
- Settings are refused for a caption area first, then for the first template that's wrong, and then for `:no_room`. Within a template, its size is reported first, then its first ignored area that's outside, and then its first protected one.
- A change of template alone adds nothing to the log. A line of the log names the template and the pin of its own frame.
- "Just changed" compares a slide with the one before, whichever template was in use on that one, and even where it had an ignored area.
