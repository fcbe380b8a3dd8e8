// Makes small, quick pictures, and shows them in a terminal.
import ./drawing { Drawing }
import ./grid { Side }
import ./png { Image, bytes_per_pixel }
import ./render { Selection }
import ./sizing { Dimensions }

// A preview is painted at about this size and then shrunk, so that pinstripes which are thinner
// than its pixels fade evenly, and don't break into dashes.
const painted_side = 800

pub fn thumbnail(drawing: Drawing, longer_side: Side, selection: Selection = :all) -> Image {
  size = sizing.fitted(drawing.canvas, longer_side)
  factor = painted_side.ceil_div(longer_side)
  large = Dimensions { width: size.width * factor, height: size.height * factor }
  painted = render.render(drawing, large, :blurred, selection)
  var bytes = List<u8>()
  for y in 0..size.height {
    for x in 0..size.width {
      pixel = mean(painted, x * factor, y * factor, factor)

      // A lone coat never has colour without opacity. A whole picture can keep the unseen colour of
      // a sliver of tank, since wiping it would break the rule that a drawing keeps its pixels.
      bytes.extend(
        if selection is not :all and pixel[3] == 0 { [0; bytes_per_pixel] } else { pixel }
      )
    }
  }

  Image { width: size.width, height: size.height, bytes }
}

// The mean of a square of pixels. Colours count by their opacity, so the tank's edge doesn't
// darken.
fn mean(image: Image, left: Int, top: Int, side: Int) -> [u8; bytes_per_pixel] {
  var sums = [0; 3], opacity = 0
  for y in top..top + side {
    for x in left..left + side {
      pixel = image.pixel(x, y)
      for k in 0..3 { sums[k] += Int(pixel[k]) * pixel[3] }
      opacity += pixel[3]
    }
  }

  if opacity == 0 { return [0; bytes_per_pixel] }
  [
    rounded(sums[0], opacity),
    rounded(sums[1], opacity),
    rounded(sums[2], opacity),
    rounded(opacity, side * side),
  ]
}

fn rounded(sum: Int, count: Int) -> u8 { u8((sum + count / 2) / count) }

// Each character shows two pixels, one above the other, in 24-bit colour. The terminal's own
// background shows where a pixel is mostly transparent.
pub fn for_terminal(image: Image) -> Text {
  var out = ""
  for y in 0..image.height by 2 {
    for x in 0..image.width {
      lower = if y + 1 < image.height { colour_code(image.pixel(x, y + 1)) } else { none }
      out.add(match (colour_code(image.pixel(x, y)), lower) {
        (some(above), some(below)) => "\u{1b}[38;2;{above};48;2;{below}m▀"
        (some(above), none) => "\u{1b}[0;38;2;{above}m▀"
        (none, some(below)) => "\u{1b}[0;38;2;{below}m▄"
        (none, none) => "\u{1b}[0m "
      })
    }

    out.add("\u{1b}[0m\n")
  }

  out
}

fn colour_code(pixel: [u8]) -> Text? {
  if pixel[3] < 128 { none } else { "{pixel[0]};{pixel[1]};{pixel[2]}" }
}
