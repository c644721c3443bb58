# Notes

## Open questions about the spec
- **Can caption areas move during a presentation?** Here they can't: they're given once, at the start. If one could appear under the interpreter, then either it would be covered or the interpreter would move early, and the spec forbids both. Reserve every area that captions may use.
- **Are the captions already in the slide frames, or drawn later?** Both work, because a caption area always shows the full-size slide's own pixels, even while the slide is shrunk. Captions that are already there then also appear, smaller, in the shrunk slide.
- **Should a fade between slides shrink the slide?** Here its changing pixels are content, so a quick fade from a light slide to a dark one shrinks it for a whole hold, even if both are blank. The alternative is to wait longer before a move, and hide new content for that long.
- **Is the commonest color always the background?** Here it is. So a chart of one flat color that fills over half of the slide counts as blank, and the interpreter may stand on it. The black bars beside a 4:3 slide count as content, so it's always shrunk. The alternative is for callers to give the color.

## Rules that must always hold
1. I see all of the interpreter, the right way round: never cropped, and never mirrored.
2. The interpreter is never smaller than the minimum size.
3. Nothing covers a caption area: not the interpreter, the backing or the shrunk slide.
4. The interpreter stays put for at least the minimum number of frames.
5. The interpreter stays in a corner while it's free, and otherwise goes where the least content is hidden. If no corner is free, the slide shrinks so that none is.
6. If some backing would keep the hands that I described clear, I get one that does.
7. The fast code gives exactly the plain version's pixels.
8. While one backing has been clear throughout a position, the backing never changes to one that was unclear within the last `min_hold_frames` frames of that position.
9. A shrunk slide is never narrower than the least width.

## Other rules
- The interpreter has one size for the whole presentation. A preferred height below the minimum is ignored.
- Shrinking the slide and restoring it are changes of position, so they wait for the hold too. Until then, the interpreter may hide content, and the placement says how much.
- A newly best position waits one frame, so that the one frame of a cut between slides moves nobody.
- A tie keeps the current corner. Otherwise the order is bottom right, bottom left, top right, top left.
- When the slide shrinks, the interpreter changes corner only if that leaves a larger slide.
- If the backing isn't clear and none is steady, it changes at once to the weakest that's clear. If none is clear, it changes at once for one that clears over 2% more of the outline, and otherwise when it has been bettered for `min_hold_frames` frames in a row. Those include frames since it was chosen on which it was clear, and so was a weaker one.
- A tie between backings keeps the current one. Otherwise dark comes before light.
- The outline is the pixels that are at least half opaque and are beside one that isn't. An interpreter's frame with no transparency has none, and needs no backing.
- A faded pixel's own color is its scaled, premultiplied color divided by its alpha, rounded down. So it can be one level below the color in the interpreter's frame.
