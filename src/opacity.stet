// A cell has no lane for opacity, so a layer is filled twice: first with its opacities as greys,
// and then with its colours times their opacities. Dividing one by the other gives each pixel's
// colour.
import ./drawing { Colour, Curve, Ramp, Stop, clear, opaque }
import ./paint { level }
import ./png { bytes_per_pixel }
import ./stencil { Cell, Value }

// The same curve, in greys that are as light as its colours are opaque.
pub fn as_greys(curve: Curve) -> Curve {
  Curve { ..curve, sides: (greys(curve.sides.0), greys(curve.sides.1)) }
}

fn greys(colours: Ramp<Colour>) -> Ramp<Colour> {
  colours.map(stop => {
    grey = stop.value[3]
    Stop<Colour> { position: stop.position, value: [grey, grey, grey, opaque] }
  })
}

// Keeps each grey, unrounded, in the four bytes of its pixel until `divide_out` needs it.
pub fn keep(cells: [Cell], edit pixels: [u8]) {
  for x, cell in cells { pixels.store_le32(x * bytes_per_pixel, u32.wrap(cell[0])) }
}

// Replaces each opacity that was kept with a finished pixel.
pub fn divide_out(cells: [Cell], edit pixels: [u8]) {
  for x, cell in cells {
    opacity = Value(i32.wrap(pixels.load_le32(x * bytes_per_pixel)))
    pixels.chunk(x, bytes_per_pixel).copy_from(colour_of(cell, opacity))
  }
}

fn colour_of(cell: Cell, opacity: Value) -> Colour {
  rounded = level(opacity)
  if rounded == 0 { return clear }

  // The solver's last error mustn't make an opaque pixel differ from what the base would have.
  if rounded == opaque {
    return [level(cell[0]), level(cell[1]), level(cell[2]), opaque]
  }

  [divided(cell[0], opacity), divided(cell[1], opacity), divided(cell[2], opacity), rounded]
}

// As in `level`, the solver's last error can leave a value just outside the range.
fn divided(value: Value, opacity: Value) -> u8 {
  u8(((Int(value) * opaque + opacity / 2) / opacity).clamp(0, 255))
}
