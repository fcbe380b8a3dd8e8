// The steps from a drawing to its pixels.
import ./drawing { Canvas, Drawing, Extent, unit }
import ./grid { Side }
import ./multigrid
import ./picture { Picture }
import ./pins
import ./png { Image }
import ./polyline { Frame }

pub data Dimensions { width: Side, height: Side }

// A side that isn't given keeps the canvas's proportions. If neither is, a unit of the canvas is
// one pixel. Returns none if a side comes out too long.
pub fn dimensions(canvas: Canvas, width: Side?, height: Side?) -> Dimensions? {
  claim if result is some(size) and width is some(asked) { size.width == asked }
  claim if result is some(size) and height is some(asked) { size.height == asked }

  (pixels, length) = if width is some(across) {
    (across, canvas.width)
  } else if height is some(down) {
    (down, canvas.height)
  } else {
    (1, unit)
  }

  Dimensions {
    width: try (width else scaled(canvas.width, pixels, length)),
    height: try (height else scaled(canvas.height, pixels, length)),
  }
}

// How many pixels `extent` takes, if `length` takes `pixels`. However thin it is, it takes one.
fn scaled(extent: Extent, pixels: Side, length: Extent) -> Side? {
  Side.of(max((extent * pixels + length / 2) / length, 1))
}

pub fn render(drawing: Drawing, size: Dimensions) -> Image {
  frame = Frame { canvas: drawing.canvas, width: size.width, height: size.height }
  var pinned = pins.pin_curves(drawing.curves, frame)
  multigrid.solve(edit pinned.field)
  Picture.of(pinned.field.values).to_image()
}
