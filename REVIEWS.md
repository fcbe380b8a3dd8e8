# Reviews

## 2027-01-07, second review, of fb88374

One new bug. The code hasn't changed since the review below, so its two bugs are still open.

### Bug

**An open curve's sharp tip puts one side's colour on the other side, where it spreads as a glow.**

    canvas 400 200
    tank M 0,0 L 400,0 L 400,200 L 0,200 Z
    curve M 260,200 L 200,51 L 140,200 left #fff right #000

Render it with `--width 1000 --no-blur`. It's a white spike on black. Both ends are on the picture's edge,
so no colour can get around them, and the curve doesn't cross itself.

- Right answer: every pixel outside the spike is #000000. NOTES.md's rule 3 says that "a pixel beside a curve
  has that side's colour". The program gives just that at widths of 998 and 1002. It does at 1000 too if the
  same spike is written from its other end, as `M 140,200 L 200,51 L 260,200 left #000 right #fff`.
- What it did: pixel 499,127, which is outside the spike and beside its tip, is #ffffff. Pixel 500,100, well
  above the tip, is #202020. Of the 500,000 pixels, 433,335 are wrong, and 50,114 by 10 levels or more. It's the
  same without `--no-blur`.
- With the tip at `200,50.5`, it happens with no options at all: 27,373 of 80,000 pixels by 10 levels or more.
- As a tape, with `right clear`, the spike lets paint through on its clear side, over some 50,000 pixels.
- It isn't rare. I drew 2,000 random licks, each as one open curve of two cubics with whole-number points, at
  widths of 400, 600, 800, 1000 and 1200. It spoiled 183, all at 600 or 1000, and some that point each way.
  This flame lick, in place of the spike, has 194,014 pixels wrong by 10 levels or more at 1000:
  `curve M 0,140 C 72,141 184,106 253,91 C 184,106 141,35 0,60 left #fff right #000`.

### For the owner to decide

- **Two strokes that meet at a tip glow in the same way.** Draw the spike as `M 140,200 L 200,51` and
  `M 200,51 L 260,200`, each with `left #000 right #fff`. It's clean at a width of 998. At 1000, in either
  order, 7,869 pixels are off by 10 levels or more. NOTES.md allows it, since the later of two open curves wins
  a tie, but a painter would see the same fault as above.

### Noticed, but not counted as a bug

- One closed curve that crosses itself very often is slow, and README.md admits only the memory. A rosette of
  2,401 canvas-wide cubics over a background took 39 seconds at 8 megapixels, and under 3 without its `Z`.
  With 1,201 it took 13 seconds, and with 601 it took 4.

### Tried, with nothing else found

- The picture's edge against a model of NOTES.md's rule, on 1,500 drawings of overhanging polygons.
- The tank's opacity against its area, on 300 outlines that overhang or cross themselves. The worst pixel was
  28 levels off. On 300 soft drawings, adding a tank changed no colour inside it.
- The blur's standard deviation, for `soft` from 0.25 to 20, on stretched pictures up to 60,000 wide. It's
  within 4% from 2.5 pixels up. At one pixel it's 1.23, and at half a pixel there's no blur.
- Mirroring twice, on 500 drawings with long decimals, repeated stops and layers named like keywords.
- 2,000 more samples, each rendered and mirrored twice, and the largest and smallest seeds.
- 600 closed curves that are concentric, rotated or blended, down to far under a pixel apart. Each took under 4
  seconds at 4.5 megapixels. A spirograph of 100,000 points took 9 at 8 megapixels.
- Writing to a named pipe, a device, a folder, a dangling link, a loop of links and a private file. Names that
  are very long or aren't UTF-8. Reading a drawing that's cut short, doubled or in UTF-16, and a PNG.

## 2027-01-07, of 0cc9c56

Two bugs. Both need a drawing with no tank, and a coat that begins with a stroke on the centre line.

### Bugs

**1. Colours outside a closed curve change what's inside it.**

    canvas 400 200
    curve M 200,0 L 200,30 left #f00 right #00f
    curve M 40,50 L 360,50 L 360,190 L 40,190 Z inside #000 outside #888
    curve M 100,80 L 180,160 left #fff right #f00

Render it with `--no-blur`. Then swap the first stroke's colours, to `left #00f right #f00`, and render it
again. That stroke is 20 units outside the box.

- Right answer: no pixel in the box changes. SPEC.md says that colour never leaks across a closed curve,
  and NOTES.md's rule 2 that what's inside one "doesn't depend on any colour outside it".
- What it did: 32,819 of the box's 44,800 pixels changed, 1,726 of them by 10 levels or more. Pixel 179,159
  went from #ff0000 to #ffffff. Without `--no-blur`, 1,646 changed by 10 levels or more.

**2. A tape's colours change what it lets through.**

    canvas 400 200
    layer tape opacity 0
    curve M 200,0 L 200,30 left #f00 right #00f
    curve M 100,80 L 180,160 left #fff right clear
    layer ghost within tape
    curve M -20,-20 L 420,-20 L 420,220 L -20,220 Z inside #f00 outside #f00

Render it, swap the first stroke's colours as before, and render it again. Both colours are opaque, and
the tape isn't seen.

- Right answer: the same picture. The ticket and README.md both say that the tape's colours "play no part".
  NOTES.md lets a tape lean "even by its colours", but the ticket makes no such exception.
- What it did: 79,782 of the 80,000 pixels changed, 2,520 of them by 10 levels or more. Pixel 179,160 went
  from #a85858 to #808080. With `--no-blur`, pixel 179,159 went from #808080 to #ff0000.

### For the owner to decide

README.md or NOTES.md admits each of these. I tried them, and each could hurt a user.

- **Work can be lost without warning.** `sample -o mine.txt` and `render a.txt -o mine.txt` replace the
  drawing in mine.txt. `mirror a.txt | mirror - -o a.txt` replaces a.txt without its comments.
- **A small picture can have colours that a large one lacks.** On a canvas of 400 by 200, put a red stroke at
  x = -1 and a blue one at x = 401. At a width of 198 they fill the picture, and at 202 it's plain grey.
- **Shading shifts with the size.** With only `curve M 150,80 L 250,120 left #fff right #000` on that canvas,
  the bottom right corner is 151 at a width of 396, and 136 at 398.
- **A pinstripe can vanish.** A white one from y = 100.1 to 100.4 is missing at a width of 400.
- **A design that's its own mirror image is lopsided at an odd width.** A layer with only
  `curve M 200,50 L 200,150 left #000 clear right #000 clear` differs from its flip by 6 levels at 401.
- **Memory isn't always in proportion to the pixels.** One zigzag of 20,000 strokes took 962 MB at 2 megapixels.

### Noticed, but not counted as bugs

- Where a lick's tip is under a pixel thick, curves that share the tip can change a pixel or two of it. One
  such pixel, inside the lick, took its outside colour. NOTES.md says that so thin a stripe can break up.
- `render --help` says that `--no-blur` leaves "every edge hard", but the tank's edge is still antialiased.

### Tried, with nothing else found

- 4,400 random drawings with tapes and candy, at odd sizes and with points up to 10 canvases out. None
  panicked, the flanks matched, and laying, taping and `--only` agreed with a model of README.md's formulas.
- Over 7,000 drawings of strokes and patches that touch a closed curve or share its tip, looking for leaks.
- Straight fades and single specks on pictures up to 65,536 long, against their exact answers.
- 600 curves that coincide, share an edge or meet at a point, 50,000 flakes, and outlines of 200,000 points.
  Each took under 4 seconds at 4.5 megapixels. 60 layers took 389 MB where 4 took 383 MB. README.md's flame
  rendered at 250 million pixels. One to four cores gave the same file.
- Writing over the drawing by links, `< FILE` and pipes, a full disk, and a write that's cut short.
- Odd numbers, colours and layer names, a byte order mark, wrong words after `within`, and 120 samples.
