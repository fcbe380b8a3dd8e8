# Reviews

## 2027-01-07, of 0cc9c56

Two bugs. Both need a drawing with no tank, and a coat that begins with a stroke on the centre line.

### Bugs

**1. Colours outside a closed curve change what's inside it.**

    canvas 400 200
    curve M 200,0 L 200,30 left #f00 right #00f
    curve M 40,50 L 360,50 L 360,190 L 40,190 Z inside #000 outside #888
    curve M 100,80 L 180,160 left #fff right #f00

Render it with `--no-blur`. Then swap the first stroke's colours, to `left #00f right #f00`, and render it
again. That stroke is 20 units outside the box.

- Right answer: no pixel in the box changes. SPEC.md says that colour never leaks across a closed curve,
  and NOTES.md's rule 2 that what's inside one "doesn't depend on any colour outside it".
- What it did: 32,819 of the box's 44,800 pixels changed, 1,726 of them by 10 levels or more. Pixel 179,159
  went from #ff0000 to #ffffff. Without `--no-blur`, 1,646 changed by 10 levels or more.

**2. A tape's colours change what it lets through.**

    canvas 400 200
    layer tape opacity 0
    curve M 200,0 L 200,30 left #f00 right #00f
    curve M 100,80 L 180,160 left #fff right clear
    layer ghost within tape
    curve M -20,-20 L 420,-20 L 420,220 L -20,220 Z inside #f00 outside #f00

Render it, swap the first stroke's colours as before, and render it again. Both colours are opaque, and
the tape isn't seen.

- Right answer: the same picture. The ticket and README.md both say that the tape's colours "play no part".
  NOTES.md lets a tape lean "even by its colours", but the ticket makes no such exception.
- What it did: 79,782 of the 80,000 pixels changed, 2,520 of them by 10 levels or more. Pixel 179,160 went
  from #a85858 to #808080. With `--no-blur`, pixel 179,159 went from #808080 to #ff0000.

### For the owner to decide

README.md or NOTES.md admits each of these. I tried them, and each could hurt a user.

- **Work can be lost without warning.** `sample -o mine.txt` and `render a.txt -o mine.txt` replace the
  drawing in mine.txt. `mirror a.txt | mirror - -o a.txt` replaces a.txt without its comments.
- **A small picture can have colours that a large one lacks.** On a canvas of 400 by 200, put a red stroke at
  x = -1 and a blue one at x = 401. At a width of 198 they fill the picture, and at 202 it's plain grey.
- **Shading shifts with the size.** With only `curve M 150,80 L 250,120 left #fff right #000` on that canvas,
  the bottom right corner is 151 at a width of 396, and 136 at 398.
- **A pinstripe can vanish.** A white one from y = 100.1 to 100.4 is missing at a width of 400.
- **A design that's its own mirror image is lopsided at an odd width.** A layer with only
  `curve M 200,50 L 200,150 left #000 clear right #000 clear` differs from its flip by 6 levels at 401.
- **Memory isn't always in proportion to the pixels.** One zigzag of 20,000 strokes took 962 MB at 2 megapixels.

### Noticed, but not counted as bugs

- Where a lick's tip is under a pixel thick, curves that share the tip can change a pixel or two of it. One
  such pixel, inside the lick, took its outside colour. NOTES.md says that so thin a stripe can break up.
- `render --help` says that `--no-blur` leaves "every edge hard", but the tank's edge is still antialiased.

### Tried, with nothing else found

- 4,400 random drawings with tapes and candy, at odd sizes and with points up to 10 canvases out. None
  panicked, the flanks matched, and laying, taping and `--only` agreed with a model of README.md's formulas.
- Over 7,000 drawings of strokes and patches that touch a closed curve or share its tip, looking for leaks.
- Straight fades and single specks on pictures up to 65,536 long, against their exact answers.
- 600 curves that coincide, share an edge or meet at a point, 50,000 flakes, and outlines of 200,000 points.
  Each took under 4 seconds at 4.5 megapixels. 60 layers took 389 MB where 4 took 383 MB. README.md's flame
  rendered at 250 million pixels. One to four cores gave the same file.
- Writing over the drawing by links, `< FILE` and pipes, a full disk, and a write that's cut short.
- Odd numbers, colours and layer names, a byte order mark, wrong words after `within`, and 120 samples.
