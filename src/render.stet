// The steps from a drawing to its pixels.
import parallel
import ./area
import ./backdrop
import ./blur
import ./drawing { Canvas, Curve, Drawing, Extent, unit }
import ./grid { Side, max_side }
import ./junctions
import ./mirror
import ./outlines { Outlines }
import ./paint
import ./picture { Edge, Picture, Primed }
import ./pins { Pin }
import ./png { Image, bytes_per_pixel }
import ./polyline { Frame }
import ./stencil { Cell }
import ./touches
import ./trim { Outline, Span }
import ./wide/field { Fixed }

pub const max_pixels = 250_000_000

pub data Dimensions { width: Side, height: Side } where width * height <= max_pixels

// A size that has too many pixels, or too long a side.
pub data TooLarge { width: Int, height: Int }

// A side that isn't given keeps the canvas's proportions. If neither is, a unit of the canvas is
// one pixel.
pub fn dimensions(canvas: Canvas, width: Side?, height: Side?) -> Dimensions {
  claim if succeeds and width is some(asked) { result.width == asked }
  claim if succeeds and height is some(asked) { result.height == asked }
  claim if width is some(across) and height is some(down) {
    succeeds == (across * down <= 250_000_000)
  }

  (pixels, length) = if width is some(across) {
    (across, canvas.width)
  } else if height is some(down) {
    (down, canvas.height)
  } else {
    (1, unit)
  }

  columns: Int = width else scaled(canvas.width, pixels, length)
  rows: Int = height else scaled(canvas.height, pixels, length)
  if max(columns, rows) > max_side or columns * rows > max_pixels {
    fail TooLarge { width: columns, height: rows }
  }

  Dimensions { width: columns, height: rows }
}

// The size that keeps the canvas's proportions, and has the given longer side.
pub fn fitted(canvas: Canvas, longer_side: Side) -> Dimensions {
  if canvas.width >= canvas.height {
    dimensions(canvas, longer_side, none)
  } else {
    dimensions(canvas, none, longer_side)
  }
}

// How many pixels `extent` takes, if `length` takes `pixels`. However thin it is, it takes one.
fn scaled(extent: Extent, pixels: Side, length: Extent) -> Int {
  max((extent * pixels + length / 2) / length, 1)
}

// `unblurred` leaves every edge as the solver did, with no antialiasing or softness.
pub type Finish = blurred | unblurred

// A tie, such as a curve right through a pixel's centre, has to go one way or the other, and at a
// curve's end that shades the whole picture. So both flanks are painted as the one that leans left.
pub fn render(drawing: Drawing, size: Dimensions, finish: Finish) -> Image {
  if mirror.lean(drawing) > 0 {
    render_as_drawn(mirror.mirrored(drawing), size, finish).flipped()
  } else {
    render_as_drawn(drawing, size, finish)
  }
}

// One flank is exactly the other flipped, unless they're the very same design.
pub proof fn the_flanks_match(drawing: Drawing, size: Dimensions, finish: Finish) {
  claim if mirror.mirrored(drawing) returns other
      and other != drawing
      and render(drawing, size, finish) returns near
      and render(other, size, finish) returns far {
    far == near.flipped() or near == far.flipped()
  }

  mirror.mirroring_twice_changes_nothing(drawing)
  mirror.flanks_lean_opposite_ways(drawing)
}

fn render_as_drawn(drawing: Drawing, size: Dimensions, finish: Finish) -> Image {
  frame = Frame { canvas: drawing.canvas, width: size.width, height: size.height }
  painted = fill(drawing.curves, frame, finish)
  outline = drawing.tank.map(shape => Outline.of(shape, frame))
  shown = outline?.shown() else List.filled(size.height, Span { start: 0, end: size.width })
  var bytes = List.filled(size.width * size.height * bytes_per_pixel, u8(0))
  if finish is :blurred and drawing.curves.any(curve => curve.is_soft()) {
    blur.soften(painted, drawing.canvas, shown, edit bytes, (x, cells, edit row) => {
      write_pixels(x, cells, edit row)
    })
  } else {
    bytes.parallel_chunks(size.width * bytes_per_pixel, (start, edit row) => {
      span = shown[start / row.size]
      write_pixels(span.start, painted.row(start / row.size)[span.start..span.end], edit row)
    })
  }

  var image = Image { width: size.width, height: size.height, bytes }
  if outline is some(tank) { tank.trim(edit image) }
  image
}

fn write_pixels(x: Int, cells: [Cell], edit row: [u8]) {
  paint.round(cells, edit row[x * bytes_per_pixel..][..cells.size * bytes_per_pixel])
}

// The solver's memory is freed when this returns, before the blur needs its own.
pub fn fill(curves: [Curve], frame: Frame, finish: Finish) -> Picture {
  (primed, edges) = prime(curves, frame)
  var painted = primed.solve()
  if finish is :blurred { painted.smooth_edges(edges) }
  painted
}

// The pins' memory is freed when this returns, before the solver needs its own.
fn prime(curves: [Curve], frame: Frame) -> (Primed, List<List<Edge>>) {
  rows = pin_rows(curves, frame)
  primed = Primed.new(frame.width, frame.height, y => {
    rows[y].map(pin => Fixed { x: pin.x, value: pin.paint(curves, frame.canvas) })
  })

  (primed, parallel.map(rows, row => picture.edges_of(row)))
}

// Returns each row's pins.
fn pin_rows(curves: [Curve], frame: Frame) -> List<List<Pin>> {
  joined = junctions.joined(curves, frame)
  var rows = pins.pin_curves(joined, frame)
  outlines = Outlines.of(joined, area.ranks(curves, frame), frame)
  rows.parallel_each((y, edit row) => {
    row.append(backdrop.pins_for(row, y, outlines, frame))
    touches.settle(edit row, y, outlines)
  })

  rows
}
