# Notes

## Open questions
None so far.

## Rules that must always hold
1. **The fill is right.** On a small picture, every channel of every pixel is within a quarter of a
   level (of 255) of what plain relaxation settles to, before it's rounded.
2. **Colour never leaks.** Before blurring, what's inside a closed curve doesn't depend on any
   colour outside it, nor the other way round.
3. **My colours stay where I put them.** Before blurring, a pixel beside a curve has that side's
   colour.
4. **The same drawing at the same size gives the same pixels,** on any number of threads.
5. **The other flank matches.** A mirrored design is the same artwork facing the other way, and
   mirroring it again gives back the design.
6. **I never lose my work.** A mistake in a drawing is reported with its line, and a run neither
   overwrites its own drawing nor leaves half a file.
7. **A whole tank takes seconds.** Hundreds of curves at several megapixels render in seconds, in
   memory that's proportional to the number of pixels.
