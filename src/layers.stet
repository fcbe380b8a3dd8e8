// Puts a layer's finished pixels, its overlay, on a picture.
import ./drawing { Layer, Opacity, full_opacity }
import ./png { Image, bytes_per_pixel }

// A pixel's opacity times its layer's, where both are opaque.
const solid = 255 * full_opacity

// A thread takes this many bytes at a time.
const task_bytes = 4096 * bytes_per_pixel

// The picture keeps its own opacity, which is the tank's.
pub fn lay(edit picture: Image, overlay: Image, layer: Layer) {
  require overlay.bytes.size == picture.bytes.size

  // A layer never changes what it doesn't cover, nor the tank's outline.
  claim picture.bytes.size == (old picture).bytes.size
  claim every at in 0..picture.bytes.size {
    if is_spared(at, overlay.bytes, layer.opacity) { picture.bytes[at] == (old picture).bytes[at] }
  }

  // Each channel that the tank shows is laid by the rule.
  claim every at in 0..picture.bytes.size {
    picture.bytes[at]
      == byte_after(at, (old picture).bytes, overlay.bytes, layer.opacity, layer.is_candy)
  }

  spec below = picture.bytes
  picture.bytes.parallel_chunks(task_bytes, (start, edit part) => {
    invariant every at in 0..picture.bytes.size {
      picture.bytes[at]
        == if at < start {
          byte_after(at, below, overlay.bytes, layer.opacity, layer.is_candy)
        } else {
          below[at]
        }
    }

    lay_pixels(edit part, overlay.bytes[start..][..part.size], layer.opacity, layer.is_candy)
  })
}

// Where the opacity is of the pixel that has this byte.
spec fn opacity_at(at: Int) -> Int { at - at % 4 + 3 }

spec fn is_spared(at: Int, overlay: [u8], opacity: Opacity) -> Bool {
  at == opacity_at(at) or opacity == 0 or overlay.get(opacity_at(at)) == 0
}

spec fn byte_after(at: Int, below: [u8], overlay: [u8], opacity: Opacity, is_candy: Bool) -> u8 {
  (before, colour) = (below.get(at) else 0, overlay.get(at) else 0)
  if at == opacity_at(at) or below.get(opacity_at(at)) == 0 { return before }
  laid(before, colour, overlay.get(opacity_at(at)) else 0, opacity, is_candy)
}

fn lay_pixels(edit bytes: [u8], overlay: [u8], opacity: Opacity, is_candy: Bool) {
  require overlay.size == bytes.size, bytes.size % bytes_per_pixel == 0
  claim every i in 0..bytes.size {
    bytes[i] == byte_after(i, old bytes, overlay, opacity, is_candy)
  }

  for pixel in 0..bytes.size / bytes_per_pixel {
    invariant every i in 0..bytes.size {
      bytes[i]
        == if i < 4 * pixel {
          byte_after(i, old bytes, overlay, opacity, is_candy)
        } else {
          (old bytes)[i]
        }
    }

    // What's trimmed away stays blank.
    at = pixel * bytes_per_pixel
    if bytes[at + 3] == 0 { continue }
    for k in 0..3 {
      bytes[at + k] = laid(bytes[at + k], overlay[at + k], overlay[at + 3], opacity, is_candy)
    }
  }
}

// One channel of a pixel, after a layer has gone over it.
fn laid(below: u8, colour: u8, overlay_opacity: u8, opacity: Opacity, is_candy: Bool) -> u8 {
  // It's within half a level of below + (colour - below) * A, where candy's colour is a tint.
  spec a = Int(overlay_opacity) * opacity
  spec whole = 255 * 100_000_000
  spec target_255ths = if is_candy { Int(colour) * below } else { Int(colour) * 255 }
  claim -255 * whole
    < 2 * (255 * whole * (Int(result) - below) - (target_255ths - 255 * Int(below)) * a)
    <= 255 * whole

  // Clear paint changes nothing, solid paint hides what's below it, and candy never lightens it.
  claim if overlay_opacity == 0 or opacity == 0 { result == below }
  claim if a == whole and not is_candy { result == colour }
  claim if is_candy { result <= below }

  cover = Int(overlay_opacity) * opacity
  lit = Int(colour) * if is_candy { below } else { 255 }
  u8((Int(below) * 255 * (solid - cover) + lit * cover + 255 * solid / 2) / (255 * solid))
}

// Multiplies each pixel's opacity by the tape's, which has one byte for each pixel.
pub fn keep_within(edit overlay: Image, tape: [u8]) {
  require overlay.bytes.size == tape.size * bytes_per_pixel

  // No overspray: wherever the tape is clear, so is the layer, and `lay` spares the picture.
  claim overlay.bytes.size == (old overlay).bytes.size
  claim every pixel in 0..tape.size {
    if tape[pixel] == 0 { overlay.bytes[4 * pixel + 3] == 0 }
  }

  // Each opacity is kept by the rule, and no colour changes.
  claim every at in 0..overlay.bytes.size {
    overlay.bytes[at] == byte_within(at, (old overlay).bytes, tape)
  }

  for pixel, let_through in tape {
    invariant overlay.bytes.size == (old overlay).bytes.size

    at = pixel * bytes_per_pixel + 3
    overlay.bytes[at] = kept(overlay.bytes[at], let_through)
  }
}

spec fn byte_within(at: Int, overlay: [u8], tape: [u8]) -> u8 {
  before = overlay.get(at) else 0
  if at == opacity_at(at) { kept(before, tape.get(at / 4) else 0) } else { before }
}

fn kept(opacity: u8, tape: u8) -> u8 {
  // It's the nearest level to the product.
  claim 2 * (255 * Int(result) - Int(opacity) * tape).abs() < 255

  // Tape never adds paint, and solid tape takes none away.
  claim result <= min(opacity, tape)
  claim if tape == 255 { result == opacity }

  u8((Int(opacity) * tape + 127) / 255)
}

// Replaces a picture with a layer's pixels, which take on the picture's opacity as well as the
// layer's.
pub fn cut_out(edit picture: Image, overlay: Image, opacity: Opacity) {
  picture.bytes.parallel_chunks(task_bytes, (start, edit part) => {
    for at in 0..part.size by bytes_per_pixel {
      cut_out_pixel(
        edit part[at..][..bytes_per_pixel],
        overlay.bytes[start + at..][..bytes_per_pixel],
        opacity,
      )
    }
  })
}

fn cut_out_pixel(edit pixel: [u8], overlay: [u8], opacity: Opacity) {
  pixel[3] = u8((Int(overlay[3]) * opacity * pixel[3] + solid / 2) / solid)
  for k in 0..3 {
    pixel[k] = if pixel[3] == 0 { 0 } else { overlay[k] }
  }
}
