// Paints the base or one layer, as if no other were there.
import ./blur
import ./drawing { Coat }
import ./filling { Finish }
import ./leaning
import ./mirror
import ./opacity
import ./paint
import ./picture { Picture }
import ./png { Image, bytes_per_pixel }
import ./polyline { Frame }
import ./sizing { Dimensions }
import ./stencil { Cell }
import ./trim { Outline, Span }

// The picture that's wanted of a coat.
pub type Output =
  | trimmed             // opaque, and trimmed to the tank
  | see_through         // with its curves' opacities, and not trimmed
  | opacities_as_greys  // just those opacities, which spares the fill for its colours

// Both flanks are painted as the one that leans left, so that their ties match.
pub fn painted(coat: Coat, output: Output, size: Dimensions, finish: Finish) -> Image {
  if leaning.lean(coat) > 0 {
    paint_as_drawn(mirror.mirrored_coat(coat), output, size, finish).flipped()
  } else {
    paint_as_drawn(coat, output, size, finish)
  }
}

// A coat on one flank is exactly that on the other flipped, unless it's its own mirror image.
pub proof fn each_coat_matches(coat: Coat, output: Output, size: Dimensions, finish: Finish) {
  claim if mirror.mirrored_coat(coat) returns other
      and painted(coat, output, size, finish) returns near
      and painted(other, output, size, finish) returns far {
    other == coat or far == near.flipped() or near == far.flipped()
  }

  mirror.mirroring_a_coat_twice_changes_nothing(coat)
  leaning.flanks_lean_opposite_ways(coat)
}

fn paint_as_drawn(coat: Coat, output: Output, size: Dimensions, finish: Finish) -> Image {
  frame = Frame { canvas: coat.canvas, width: size.width, height: size.height }
  match output {
    :trimmed => paint_trimmed(coat, frame, finish)
    :see_through => paint_see_through(coat, frame, finish)
    :opacities_as_greys => paint_greys(coat, frame, finish)
  }
}

fn paint_trimmed(coat: Coat, frame: Frame, finish: Finish) -> Image {
  colours = filling.fill(coat.curves, frame, finish)
  outline = outline_of(coat, frame)
  shown = shown_by(outline, frame)
  var image = blank_image(frame)
  write_shown(colours, coat, finish, shown, edit image.bytes, paint.round)
  if outline is some(tank) { tank.trim(edit image) }
  image
}

fn paint_see_through(coat: Coat, frame: Frame, finish: Finish) -> Image {
  greys = fill_opacities(coat, frame, finish) else return blank_image(frame)
  shown = shown_by(outline_of(coat, frame), frame)
  var image = blank_image(frame)
  write_shown(greys, coat, finish, shown, edit image.bytes, opacity.keep)

  // The pins are found again, since keeping them would take memory from the solver.
  colours = filling.fill(coat.curves, frame, finish)
  write_shown(colours, coat, finish, shown, edit image.bytes, opacity.divide_out)
  image
}

fn paint_greys(coat: Coat, frame: Frame, finish: Finish) -> Image {
  greys = fill_opacities(coat, frame, finish) else return blank_image(frame)
  shown = shown_by(outline_of(coat, frame), frame)
  var image = blank_image(frame)
  write_shown(greys, coat, finish, shown, edit image.bytes, paint.round)
  image
}

// Fills a coat with its opacities as greys. Returns none if it pins no pixel, and so is clear.
fn fill_opacities(coat: Coat, frame: Frame, finish: Finish) -> Picture? {
  rows = filling.pin_rows(coat.curves, frame)
  if rows.all(row => row.is_empty()) { return none }
  filling.fill_from(rows, coat.curves.map(curve => opacity.as_greys(curve)), frame, finish)
}

fn outline_of(coat: Coat, frame: Frame) -> Outline? {
  coat.tank.map(tank => Outline.of(tank, frame))
}

fn shown_by(outline: Outline?, frame: Frame) -> List<Span> {
  outline?.shown() else List.filled(frame.height, Span { start: 0, end: frame.width })
}

fn blank_image(frame: Frame) -> Image {
  (width, height) = (frame.width, frame.height)
  Image { width, height, bytes: List.filled(width * height * bytes_per_pixel, u8(0)) }
}

// Softens a coat's fill, and calls `write` with the cells that are shown of each row, and their
// pixels.
fn write_shown(
  take filled: Picture,
  coat: Coat,
  finish: Finish,
  shown: [Span],
  edit bytes: [u8],
  write: pure fn([Cell], edit [u8]),
) {
  if finish is :blurred and coat.curves.any(curve => curve.is_soft()) {
    blur.soften(filled, coat.canvas, shown, edit bytes, (x, cells, edit row) => {
      write(cells, edit row[x * bytes_per_pixel..][..cells.size * bytes_per_pixel])
    })
  } else {
    bytes.parallel_chunks(filled.width * bytes_per_pixel, (start, edit row) => {
      span = shown[start / row.size]
      write(
        filled.row(start / row.size)[span.start..span.end],
        edit row[span.start * bytes_per_pixel..span.end * bytes_per_pixel],
      )
    })
  }
}
