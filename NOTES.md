# Notes

## Open questions about the spec
- **Can caption areas move during a presentation?** Here they can't: they're given once, at the start. If one could appear under the interpreter, then either it would be covered or the interpreter would move early, and the spec forbids both. Reserve every area that captions may use.
- **Are the captions already in the slide frames, or drawn later?** Both work, because a caption area always shows the full-size slide's own pixels, even while the slide is shrunk. Captions that are already there then also appear, smaller, in the shrunk slide.

## Rules that must always hold
1. I see all of the interpreter, the right way round: never cropped, and never mirrored.
2. The interpreter is never smaller than the minimum size.
3. Nothing covers a caption area: not the interpreter, the backing or the shrunk slide.
4. The interpreter stays put for at least the minimum number of frames.
5. The interpreter goes where the least content is hidden, and if no corner is free, the slide shrinks so that none is.
6. If some backing would keep the hands clear, I get one that does.
7. The fast code gives exactly the plain version's pixels.
