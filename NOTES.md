# Notes

## Open questions
None.

## Rules that must always hold
1. **The fill is right.** On a small picture, every channel of every pixel is within a quarter of a
   level (of 255) of what plain relaxation settles to, before it's rounded. In a layer, that holds
   for opacity, and for colour times opacity.
2. **Colour never leaks.** Before blurring, what's inside a closed curve doesn't depend on any
   colour outside it, nor the other way round, whatever touches it, on the canvas or beyond it. Within
   each layer, the same goes for opacity.
3. **My colours stay where I put them.** Before blurring, a pixel beside a curve has that side's
   colour, even at a tip.
4. **The same drawing at the same size gives the same pixels,** on any number of threads, and from
   one version to the next unless the owner asks for a change. That fixes the solver at eight cycles.
5. **The other flank matches.** A mirrored design is the same artwork facing the other way, pixel for
   pixel, with layers or without. Mirroring it again gives back the design.
6. **I never lose my work.** A mistake in a drawing is reported with its line, and a run neither
   overwrites its own drawing nor leaves half a file.
7. **A whole tank takes seconds.** Hundreds of curves at several megapixels render in seconds, in
   memory that's proportional to the number of pixels, and to the crossings of any one curve. For a
   tall, narrow picture, memory matters more than time. Time may grow in proportion to the number of
   layers, but memory mustn't, however many are within others.
8. **A layer never changes what it doesn't cover.** Wherever it's clear, the picture is exactly what
   it would be without that layer and any that are within it. No curve crosses, touches, blurs or
   shifts another layer's.
9. **No overspray.** If a layer is within another, then wherever the other's own pixels are clear, the
   picture is exactly what it would be without the layer that's within it.
10. **The tank outline only trims, and a tape's colours play no part.** The outline has no colour, and
    doesn't stop colour from spreading.

The only exceptions are README.md's limit on tips, for rule 3, and those under "Leaning" below.

## Other rules
- **Ties and touches.** A pixel takes its colour from the nearest crossing in its row or its column, so a
  curve that enters a closed one paints inside it, and that isn't a leak. In a tie, a closed curve's inside
  beats another's outside, and the later of two open curves wins, unless they're a tip's arms. README.md
  ranks the rest, and its "smaller" and "larger" go by area. A curve within README's margin of a closed one
  ties with it, unless it gets clear on that pixel's side within a pixel and a half. So a stroke that runs
  that near is hidden, and one that crosses by more paints both sides. Along a shared stretch of a cubic,
  the smaller of two closed curves follows the larger's pixels, but two open ones needn't tie, and each may
  colour some pixels.
- **Tips.** Any corner of an open curve is a tip, however blunt, and so is a tight bend in a cubic, or the
  place where a curve ends at its own start. Two ends are shared only if they're written at just the same
  point. A tip's arms count as crossing if they swap sides, as written, by over 1/256 of a pixel each way,
  before they're a quarter of a pixel apart. If they swap by less, the side that opens wider is the inside.
- **Leaning.** A pixel whose centre is right on a curve counts as being to the right of it, or below a level
  one. In a base or a layer that leans right, it counts as being to the left. README.md says how they lean,
  and a cubic's control points count as points. A layer leans as a tape just as it does when it's painted,
  and the tank's edge is rounded by the tank's own lean, whatever is painted on it. There are two exceptions
  to the rules above, both for a base or a layer with every point on the centre line. README's limit on
  leaning is the one to rule 10. The one to rule 5 is a design, base or layer that's its own mirror image,
  which it can't be with a tank off that line. It's the same picture, or the same tape, on both flanks. At
  an odd width its curves are half a pixel left of the centre, and its halves can differ by 10 levels or more.
- **Curves that cross themselves.** A closed curve or a tank outline that does follows the even-odd rule, and
  so does its area. That area is measured to about a thousandth of a pixel along the outline. Any other is
  exact.
- **Fine detail.** A curve that passes between no two pixel centres isn't drawn, and a stripe that's thinner
  than a pixel can break up. `preview` avoids most of that, by painting at 800 pixels or more and shrinking.
- **Open ends.** The shading around an open curve's end depends on which pixels that end falls between.
  Moving it by less than a pixel, or changing the size, can shift a wide area by 10 levels or more.
- **The picture's edge** has no colour of its own. A curve on it, or up to half a pixel beyond it, colours
  the pixels beside it. Any other pixel on the edge looks straight outward, along its row or its column, or
  both at a corner. It's held at the inside colour and softness of the nearest crossing of a closed curve
  that it's inside, with the usual ties, and is free if there's none. Open curves that are further out, and
  closed ones that the pixel is outside, colour nothing. A base with no curve in the picture or around it is
  grey (#808080).
- **Softness** spreads as colour does, and is 0 on a curve with no `soft`. So a very soft curve can blur a
  hard one that's within about three times its softness.
- **Colours** blend as their sRGB numbers. Before a side's first stop and after its last, the colour stays
  the same, even on a closed curve.
- **Rounding.** A layer's own colour and opacity are rounded to levels, as any picture's are, before it goes
  on. Its `opacity N` and candy's tint aren't rounded. Half a level rounds up. A thumbnail's pixel that
  rounds to no opacity is all zeros with `--only`, and can keep a colour without it.
- **A drawing's text.** A line ends in LF, CR LF or CR, and a mistake after `within` or `opacity` is reported
  on the line of the word that follows. Layers' names are case-sensitive, there and after `--only`.
- **Numbers** are rounded to a millionth. A canvas's sides are from 1 to 1,000,000, a point is at most 10
  canvases outside it, and softness is at most its longer side.
- **Replacing files.** `-o` replaces any file but the drawing without asking, even another drawing. When the
  drawing comes through a pipe, `render` and `preview` won't replace any file that begins as a drawing.
  `mirror` won't replace one with just the bytes that were piped, so it can replace a drawing that was
  changed on its way down the pipe. Nothing checks where the shell's `>` or `>>` leads.
