// The steps from a drawing to its pixels.
import ./blur
import ./drawing { Canvas, Curve, Drawing, Extent, unit }
import ./grid { Side }
import ./multigrid
import ./picture { Picture }
import ./pins
import ./png { Image }
import ./polyline { Frame }
import ./trim

pub data Dimensions { width: Side, height: Side }

// A side that isn't given keeps the canvas's proportions. If neither is, a unit of the canvas is
// one pixel. Returns none if a side comes out too long.
pub fn dimensions(canvas: Canvas, width: Side?, height: Side?) -> Dimensions? {
  claim if result is some(size) and width is some(asked) { size.width == asked }
  claim if result is some(size) and height is some(asked) { size.height == asked }

  (pixels, length) = if width is some(across) {
    (across, canvas.width)
  } else if height is some(down) {
    (down, canvas.height)
  } else {
    (1, unit)
  }

  Dimensions {
    width: try (width else scaled(canvas.width, pixels, length)),
    height: try (height else scaled(canvas.height, pixels, length)),
  }
}

// The size that keeps the canvas's proportions, and has the given longer side.
pub fn fitted(canvas: Canvas, longer_side: Side) -> Dimensions {
  size = if canvas.width >= canvas.height {
    dimensions(canvas, longer_side, none)
  } else {
    dimensions(canvas, none, longer_side)
  }

  size else panic("the shorter side is no longer than the longer")
}

// How many pixels `extent` takes, if `length` takes `pixels`. However thin it is, it takes one.
fn scaled(extent: Extent, pixels: Side, length: Extent) -> Side? {
  Side.of(max((extent * pixels + length / 2) / length, 1))
}

// `unblurred` leaves every edge as the solver did, with no antialiasing or softness.
pub type Finish = blurred | unblurred

pub fn render(drawing: Drawing, size: Dimensions, finish: Finish) -> Image {
  frame = Frame { canvas: drawing.canvas, width: size.width, height: size.height }
  var picture = fill(drawing.curves, frame, finish)
  if finish is :blurred and drawing.curves.any(curve => curve.is_soft()) {
    blur.soften(edit picture, drawing.canvas)
  }

  var image = picture.to_image()
  if drawing.tank is some(outline) { trim.trim(edit image, outline, drawing.canvas) }
  image
}

// The solver's memory is freed when this returns, before the blur needs its own.
fn fill(curves: [Curve], frame: Frame, finish: Finish) -> Picture {
  var pinned = pins.pin_curves(curves, frame)
  multigrid.solve(edit pinned.field)
  var picture = Picture.of(pinned.field.values)
  if finish is :blurred { picture.smooth_edges(pinned.field.values, pinned.pins) }
  picture
}
