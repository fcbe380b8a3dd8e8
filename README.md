# Brushless Airbrush Studio

This command paints artwork for motorcycle tanks, at any size. You describe curves in a text file, with
colours along each side, and it fills in everything between them by solving Laplace's equation. It then
blurs the soft edges, trims the picture to the tank and writes a PNG.

Some steps of a render are proved, and the rest are only tested. "What's proved" and "What's tested",
below, say which.

## Painting a tank

Run this from the top of the project. It builds the command, writes a drawing of a flame, and paints
that for both flanks of the tank, as tmp/left.png and tmp/right.png.

```sh
stet build -o tmp/airbrush && cd tmp

cat > flame.txt <<'END'
canvas 400 200
tank M 20,110 C 20,-20 250,20 385,150 C 380,190 20,230 20,110 Z

curve M 0,20 C 130,10 270,30 400,110 left #79b8ff right #79b8ff
curve M 0,190 L 400,190 left #012 right #012

layer flame
curve M 60,120 C 54,62 144,92 224,74 C 199,98 164,100 159,108
      C 214,104 254,132 330,142 C 214,164 64,168 60,120 Z
  inside #ffd #e20 #fa0 #d10 #ffd  outside clear
END

./airbrush render flame.txt -o left.png --width 4000
./airbrush mirror flame.txt | ./airbrush render - -o right.png --width 4000
```

From the same folder, you can also preview a drawing, paint one coat of it, or have one invented.

```sh
./airbrush preview flame.txt                            # show it in a 24-bit colour terminal
./airbrush preview flame.txt -o thumbnail.png           # --size sets the longer side
./airbrush render flame.txt -o decal.png --only flame   # paint one coat, over nothing
./airbrush sample --seed 2 -o flames.txt                # invent a design
./airbrush sample --style chrome -o chrome.txt
```

`render` takes `--width`, `--height` or both. One keeps the canvas's proportions, and both stretch the
artwork to fit. With neither, a unit of the canvas is one pixel. `--no-blur` shows the fill as the solver
left it, though the tank's edge is still antialiased. `mirror` writes the drawing afresh, without its
comments.

The exit code is 1 for a mistake in the drawing, and 3 if the output can't be written. It's 2 for a wrong
option, an unknown layer, too large a picture, a file that can't be read or an output that would overwrite
the drawing.

## Drawings

    canvas 400 200    // x runs to the right, and y runs down

    // Everything outside this outline is transparent. It's optional.
    tank M 20,110 C 20,-20 250,20 385,150 C 380,190 20,230 20,110 Z

    // An open curve has a left and a right, as you travel along it.
    curve M 50,75 C 90,30 190,40 290,100
      left  #301040 #9040c0 #200830
      right #502070@0 #ffffff@30 #401860@100
      soft  4 1 4

    // A closed curve ends with Z, and has an inside and an outside.
    curve M 60,130 C 60,80 190,140 340,145 C 200,170 60,180 60,130 Z
      inside  #ffe@0 #e20@50 #ffe@100
      outside #102

- A path is `M x,y` and then any number of `L x,y` (a line) and `C x,y x,y x,y` (a cubic Bézier), as
  in SVG. Spaces, commas and line breaks all separate words.
- A side's colours are spread evenly along the curve, unless each has a percentage after an `@`.
- `soft` is optional, and takes stops in the same way. It's the blur's standard deviation, in units
  of the canvas.
- A closed curve can overhang the canvas, or go right around it as a background. The picture's edge
  takes that curve's inside colours from straight outward.
- A curve can touch a closed one anywhere, at a point or along a stretch, and paints nothing beyond it.
  Where they run together, the closed one's colours win, and between two closed ones, the smaller's
  inside and the larger's outside.
- A pixel beside a tip has the colour of the side that it's on, however sharp the tip, whether that's in
  one open curve or between two that share an end. "Limits" has the exceptions.

## Layers

Curves can be grouped in layers, which are painted over the base. This is a flame with dark red tips, a
soft shadow and a fading highlight, over a shaded base.

    canvas 400 200
    tank M 20,110 C 20,-20 250,20 385,150 C 380,190 20,230 20,110 Z

    // The base is lit from above.
    curve M 0,20 C 130,10 270,30 400,110 left #79b8ff right #79b8ff
    curve M 0,190 L 400,190 left #012 right #012

    layer shadow opacity 70
    curve M 66,128 C 60,70 150,100 230,82 C 205,106 170,108 165,116
          C 220,112 260,140 336,150 C 220,172 70,176 66,128 Z
      inside #000  outside clear  soft 4

    layer flame
    curve M 60,120 C 54,62 144,92 224,74 C 199,98 164,100 159,108
          C 214,104 254,132 330,142 C 214,164 64,168 60,120 Z
      inside #ffd@0 #e20@25 #fa0@36 #d10@62 #ffd@100  outside clear

    // The tips are sprayed loosely, with the flame as their tape. Candy only tints, so this
    // purple turns the flame's red and orange to dark red.
    layer tips candy within flame
    curve M 130,0 L 130,200 left clear right clear
    curve M 225,0 C 215,90 260,110 300,200 left #80f right #80f

    layer highlight
    curve M 45,80 C 70,35 160,35 260,85 C 170,52 90,48 45,80 Z
      inside #fffe clear #fffe  outside clear  soft 1.5

- `layer NAME` has the curves up to the next layer, and those before the first are the base. `opacity N`,
  from 0 to 100, `candy` and `within OTHER` can follow the name, once each and in any order. The tank can
  stand anywhere, and trims everything.
- A name is an ASCII letter and then any letters, digits and hyphens. It's unique, and isn't `base`,
  `candy`, `curve`, `layer`, `opacity` or `tank`.
- In a layer, a colour can be `#rgba`, `#rrggbbaa` or `clear`. The base's colours have to be opaque.
  Opacity spreads as colour does, and colours count by it, so `#f00 clear` fades without darkening.
- The base and each layer are painted alone, so one's curves never affect another's. A layer with no
  curve in the picture or around it is clear.
- `within OTHER` uses an earlier layer as tape. That one can't itself be within another, but several can
  share it. Once a layer is filled and softened, each pixel's opacity is multiplied by OTHER's, both as
  levels out of 255, and rounded to the nearest level. Its colour stays the same.
- The tape is the opacity of OTHER's own finished pixels, before the tank trims them. So a soft flame
  gives a soft edge, and an empty layer lets nothing through. OTHER's colours, `opacity N` and `candy`
  play no part, so `layer tape opacity 0` is a stencil that isn't seen itself, for ghost flames.
- Layers go on in the file's order. With A as a pixel's opacity times its layer's, each channel becomes
  below × (1 − A) + colour × A. Candy tints what's below it, with colour × below / 255 as its colour.
- `--only NAME` or `--only base` makes `render` or `preview` paint that coat over nothing, candy or not.
  Each pixel has its full colour, and its opacity is A times the tank's. A layer that's within another is
  kept within it, without the other's paint.

## Limits

**Size.** A picture's sides can each be up to 65,536 pixels, and it can have up to 250 million pixels.

**Time.** These figures are for four cores with AVX-512.
- A tank of 600 curves at 7200 by 3600 takes about 2.5 seconds, and a chrome sample 1.6. The largest
  picture takes about 25.
- A layer is filled twice, for opacity and for colour, so it takes about twice as long as a drawing of its
  curves would. One that's within another needs a third fill, for its tape. That's done afresh for each
  layer that shares a tape, so that memory doesn't grow with the number of tapes.
- A picture that's under 384 pixels wide and many thousands high goes through the plain solver, to save
  memory. That takes up to twice as long.
- Where hundreds of closed curves crowd within a pixel or two of each other, settling their touches adds a
  few seconds.
- An open curve that turns back a thousand times within one pixel adds a few seconds too, and a flat spiral
  of 3,000 such strokes takes 20.
- A closed curve that crosses itself very often is slow. At 4000 wide, a rosette of 2,401 canvas-wide cubics
  takes from about 19 to 45 seconds, depending on its shape. As an open curve it takes 1 or 2.

**Memory.** A render needs about 30 bytes for each pixel, and about 60 where curves are crowded.
- At 7200 by 3600, the tank of 600 curves takes 1.2 GB, and the chrome sample 0.8 GB. The largest picture
  takes 9.5 GB.
- A tall, narrow picture can take 80 bytes a pixel, and 50 MB besides, or up to 75 MB in all if it's only a
  few pixels wide. Huge overhanging curves can take it past that: 600 of them at 2 by 20,000 take 130 MB.
- Memory also grows with the crossings of any one curve. A zigzag of 20,000 strokes across 2 megapixels
  takes 960 MB.
- Layers need 8 more bytes for each pixel, however many there are, and one more if any is within another.
  Over the first dozen or so, the allocator also comes to hold up to about 50 MB more.

**Touches.** The margin for a touch is 3/32 of a pixel, between the straight segments that curves are drawn
with. Those follow a cubic to 1/16 of a pixel, so a crossing that's a quarter of a pixel deep always counts
as one.

**Tips.** A tip that's thinner than a pixel may break up. Where open curves cross or run together as written,
or more than two ends meet, a pixel can take the colour of either side, and that spreads as a glow. A third
curve that ends on a tip counts as such a meeting.

**Leaning.** A pixel that's right on a curve has to go one way or the other, and at a curve's end that can
shade a wide area. So that the flanks match, the base and each layer *lean* to the side of the first point of
their own curves that's off the canvas's centre line, whatever their colours and whatever the tank. A base or
a layer with every point on that line leans by the tank's points, or failing those by its open curves'
colours. Only then can a tank do more than trim, or a tape's colours matter.

## What's proved

The proofs cover single steps of a render. **That colour never leaks, and that the fill is accurate, are
only tested.** So is how the steps are joined up, and reading and writing files. No proof rules out a panic.

A curve is drawn as short straight segments. The pixels on either side are *pinned*: they're held at its
colours while the solver fills in the rest.

- **A curve has no gaps.** Wherever a segment passes between two pixels, both are pinned, even where curves
  touch. No segment can slip between pixels unnoticed. That the segments follow the curve, that each pin has
  the right colour, and which other pixels are pinned are only tested.
- **A pinned pixel keeps its colour** through the solver. Antialiasing and blurring come later, and can
  change it.
- **A layer changes only what it covers.** Given its finished pixels, the picture stays as it was wherever
  they're clear, and the tank's outline never changes. Inside the tank, each channel becomes the nearest level
  to the formula under "Layers", and candy never lightens one. Painting the layer's own pixels, the order of
  layers and `--only` are only tested.
- **A layer is clear wherever its tape is.** The step that applies the tape gives each opacity the nearest
  level to the product, and changes no colour. That the tape has the named layer's own opacities, and so
  that the finished picture has no overspray, is only tested.
- **The flanks match.** Without layers, a design and its mirror image render as the same picture, flipped.
  With layers, that's proved of the base and of each layer alone, before any tape. It leaves out a design,
  base or layer that is its own mirror image. The flip itself, previews and the finished layered picture
  are only tested.
- **Colours and the tank don't change the lean** of a base or a layer that has a point off the centre
  line. That they change nothing else in the picture that they shouldn't is only tested.
- **Mirroring twice gives back the design,** though not the file's comments or layout. Mirroring keeps each
  layer's name, opacity, candy and tape, and never moves a point out of range. That each point goes to the
  right place is only tested.
- **The limit on size.** If both sides are given, a picture is refused just when it's over 250 million
  pixels. Working out a side that isn't given is only tested.

Three more proofs are about the solvers' insides. Most pictures that are 128 pixels wide or more use the
wide solver, and the rest use the plain one.

- **One cell of a coarse grid links no two regions,** if the finer grid and the cells around it link none.
  That's proved of the plain solver alone. Whole grids, and the wide solver's cells, are only tested.
- **A picture holds every pixel,** each in a place of its own.
- **The wide solver's sums fit in floats.** With its numbers in their stated ranges, each kind of sum is
  exact, or so large that it's capped anyway (src/wide/exactness.stet). That the code makes just those sums,
  and rounds its quotients rightly, is only tested.

## What's tested

- **Accuracy.** On small pictures, the fill is within **a quarter of a level** (of 255) of plain
  relaxation that's run until it settles. Each solver is compared with it directly. On pictures of up to
  8 megapixels, a single speck gives every pixel exactly its colour.
- **Eight cycles are enough.** test/cycles.stet tries every set of pins up to 4 by 4, every speck up to 16
  by 16, and a thousand sparse layouts up to 128 by 128. It allows an eighth of a level, and the worst
  is off by 0.07. Nothing proves that there's no slower layout.
- **No leaks.** Before blurring, changing the colours on one side of a closed curve changes no bit on
  the other. That's tried in each solver on generated curves, including ones that touch or cross
  themselves. Generated straight curves that share edges and corners, at any slant, leave each region
  its own colour, even if the canvas shows only a part of them. Generated curves that end on a cubic,
  are tangent to it or share a stretch of it change no pixel beyond it.
- **Shapes.** A cubic has the same segments whichever way it runs, and keeping curves from crossing
  moves none by a hundredth of a pixel.
- **Pinned colours.** A pixel beside a curve has that side's colour. On generated spikes, combs, hooks,
  cusps and hairpins, written as one open curve or several, every pixel has its own side's.
- **The fast renderer.** Its pixels are exactly the plain renderer's, on generated drawings up to 90 rows
  high. The two share the code for segments, areas, touches, tips and leaning. Its solver's values are the plain
  solver's to the last bit, on generated pictures up to 1200 by 500, and its float arithmetic matches
  integers at the ends of their ranges. Large renders are checked against recorded digests.
- **Layers.** On generated drawings, removing a layer changes no pixel where it's clear, an opaque one is
  exactly the drawing of its curves, the flanks match, and the whole picture and a lone coat are the plain
  renderer's. Within a layer, nothing leaks across a closed curve, and opacity and colour times opacity
  are within a quarter of a level of plain relaxation.
- **Tape.** On generated drawings, removing a layer changes no pixel where its tape is clear, the flanks
  match, and the whole picture and a lone coat are the plain renderer's.
- **Leaning.** On generated drawings, many of which begin on the centre line, colours outside a box change
  nothing in it, a tape's colours change nothing, and a tank changes no colour that it shows.
- **Threads.** The pixels are the same on 1, 2, 3 and 8, with layers or without.
- **Mirroring.** Generated designs, and ones with curves right through pixel centres, give exactly the
  flipped picture.
- **Files.** `-o` never overwrites the drawing, whether that's named, read by `< FILE` or piped as it is.
  An output is whole or absent after a crash. Python's zlib reads the PNGs.
- **Size.** test/large.py checks the time and memory of full-size renders, and of crowded, tall ones.
  test/largest.sh paints 250 million pixels, and needs 10 GB of memory. test/layers.py checks layered
  tanks, and that memory doesn't grow with their layers or tapes. slow/largest-layered.sh is run by hand.

## What's checked at run time

Indexes and arithmetic that the compiler can't prove safe panic if they go wrong. So does a coarse
coefficient that's out of range, or a size of over 250 million pixels that wasn't refused. The proofs
rely on a few such checks too: that a sheet has the right number of blocks, that a field's values and
pins have the same layout, and that a pin only replaces one for the same pixel.

## How it works

| Step | In src/ |
|-|-|
| Read and write drawings | drawing, parser, printer, mirror |
| Work out the picture's size | sizing |
| Stack the coats, or choose one | render |
| Paint one coat, as the flank that leans left | coats, leaning |
| Gather a coat's pins by the next four steps, and fill between them | filling |
| Pin both pixels wherever a curve passes between two | junctions, polyline, crossings, sightings, area, pins, paint |
| Hold the picture's edge where a closed curve goes beyond it | outlines, backdrop |
| Settle the ties where a curve touches a closed one | area, outlines, touches |
| Give a pixel beside an open curve's tip the colour of its own side | arcs, chains, folds, tips |
| Solve for colour and softness, with 12 bits below a level, in eight W-cycles | multigrid, field, level, stencil, grid |
| Derive each coarse grid from the finer one's equations, so that none links two regions | coarsening |
| Get the same numbers in vectors, for a picture that's 128 pixels wide or more | wide/ |
| Antialias, blur, trim and save | picture, blur, trim, preview, png, zlib |
| Fill a layer's opacity, keep it within its tape, and lay it over the picture or cut it out alone | opacity, layers |
| Invent artwork | sample, flames, chrome, tank, sketch |

src/main.tests tries the command line, and src/command/ runs it on each kind of drawing, and checks that
files are safe. src/helpers/ has what the tests share, and test/measuring.py what the scripts do.

src/plain/ keeps the plain renderer, for the tests. A change to the solver's numbers has to be made
both in the plain solver and in wide/.

| Step | In src/wide/ |
|-|-|
| Lay out cells in blocks of sixteen | block, sheet |
| Run the cycles, with several sweeps in each pass over memory | multigrid, wavefront |
| Relax the full-size grid | field |
| Derive the coarse grids, and store only the equations that curves disturb | level, coarsening |
| Relax them, in integers away from the curves and in exact floats near them | system, relaxing, textbook, general |
| Carry residuals down and corrections up | transfer |
| Solve the smallest grids, with a thread for each of colour's and softness's lanes | deep |
| State that pins hold, and bound the floats, for the proofs | pinning, exactness |
