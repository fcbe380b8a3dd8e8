// Works out how many pixels a picture has, and refuses one that's too large.
import ./drawing { Canvas, Extent, unit }
import ./grid { Side, max_side }

pub const max_pixels = 250_000_000

pub data Dimensions { width: Side, height: Side } where width * height <= max_pixels

// A size that has too many pixels, or too long a side.
pub data TooLarge { width: Int, height: Int }

// A side that isn't given keeps the canvas's proportions. If neither is, a unit of the canvas is
// one pixel.
pub fn dimensions(canvas: Canvas, width: Side?, height: Side?) -> Dimensions {
  claim if succeeds and width is some(asked) { result.width == asked }
  claim if succeeds and height is some(asked) { result.height == asked }
  claim if width is some(across) and height is some(down) {
    succeeds == (across * down <= 250_000_000)
  }

  (pixels, length) = if width is some(across) {
    (across, canvas.width)
  } else if height is some(down) {
    (down, canvas.height)
  } else {
    (1, unit)
  }

  columns: Int = width else scaled(canvas.width, pixels, length)
  rows: Int = height else scaled(canvas.height, pixels, length)
  if max(columns, rows) > max_side or columns * rows > max_pixels {
    fail TooLarge { width: columns, height: rows }
  }

  Dimensions { width: columns, height: rows }
}

// The size that keeps the canvas's proportions, and has the given longer side.
pub fn fitted(canvas: Canvas, longer_side: Side) -> Dimensions {
  if canvas.width >= canvas.height {
    dimensions(canvas, longer_side, none)
  } else {
    dimensions(canvas, none, longer_side)
  }
}

// How many pixels `extent` takes, if `length` takes `pixels`. However thin it is, it takes one.
fn scaled(extent: Extent, pixels: Side, length: Extent) -> Int {
  max((extent * pixels + length / 2) / length, 1)
}
