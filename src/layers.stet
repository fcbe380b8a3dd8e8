// Puts a layer's finished pixels on a picture.
import ./drawing { Layer, Opacity, full_opacity }
import ./png { Image, bytes_per_pixel }

// A pixel's opacity times its layer's, where both are opaque.
const solid = 255 * full_opacity

// The picture keeps its own opacity, which is the tank's.
pub fn lay(edit picture: Image, coat: Image, layer: Layer) {
  row_size = picture.width * bytes_per_pixel
  picture.bytes.parallel_chunks(row_size, (start, edit row) => {
    lay_row(edit row, coat.bytes[start..][..row_size], layer.opacity, layer.is_candy)
  })
}

fn lay_row(edit row: [u8], coat: [u8], opacity: Opacity, is_candy: Bool) {
  for at in 0..row.size by bytes_per_pixel {
    // What's trimmed away stays blank.
    if row[at + 3] == 0 { continue }
    for k in 0..3 {
      row[at + k] = laid(row[at + k], coat[at + k], coat[at + 3], opacity, is_candy)
    }
  }
}

// One channel of a pixel, after a layer has gone over it.
fn laid(below: u8, colour: u8, coat_opacity: u8, opacity: Opacity, is_candy: Bool) -> u8 {
  cover = Int(coat_opacity) * opacity
  lit = Int(colour) * if is_candy { below } else { 255 }
  u8((Int(below) * 255 * (solid - cover) + lit * cover + 255 * solid / 2) / (255 * solid))
}

// Replaces a picture with one coat, which takes on the picture's opacity as well as its layer's.
pub fn cut_out(edit picture: Image, coat: Image, opacity: Opacity) {
  row_size = picture.width * bytes_per_pixel
  picture.bytes.parallel_chunks(row_size, (start, edit row) => {
    for at in 0..row_size by bytes_per_pixel {
      cut_out_pixel(
        edit row[at..][..bytes_per_pixel],
        coat.bytes[start + at..][..bytes_per_pixel],
        opacity,
      )
    }
  })
}

fn cut_out_pixel(edit pixel: [u8], coat: [u8], opacity: Opacity) {
  pixel[3] = u8((Int(coat[3]) * opacity * pixel[3] + solid / 2) / solid)
  for k in 0..3 {
    pixel[k] = if pixel[3] == 0 { 0 } else { coat[k] }
  }
}
