// The steps from a drawing to its pixels.
import ./blur
import ./drawing { Coat, Drawing, Layer }
import ./filling { Finish }
import ./layers
import ./leaning
import ./mirror
import ./opacity
import ./paint
import ./picture { Picture }
import ./png { Image, bytes_per_pixel }
import ./polyline { Frame }
import ./sizing { Dimensions }
import ./stencil { Cell }
import ./trim { Outline, Span }

// Each layer is dropped once it's on, and so is its tape, so memory doesn't grow with their number.
pub fn render(drawing: Drawing, size: Dimensions, finish: Finish) -> Image {
  var image = render_coat(drawing.base(), :base, size, finish)
  for layer in drawing.layers {
    layers.lay(edit image, render_layer(drawing, layer, size, finish), layer)
  }

  image
}

// One coat of a drawing.
pub type Only = base | layer(Layer)

// Paints one coat over nothing.
pub fn render_only(drawing: Drawing, only: Only, size: Dimensions, finish: Finish) -> Image {
  :layer(layer) = only else return render_coat(drawing.base(), :base, size, finish)

  // A base with no curves gives the tank's opacity.
  var image = render_coat(drawing.coat([]), :base, size, finish)
  layers.cut_out(edit image, render_layer(drawing, layer, size, finish), layer.opacity)
  image
}

// A layer's pixels, as they're kept within its tape if it has one.
fn render_layer(drawing: Drawing, layer: Layer, size: Dimensions, finish: Finish) -> Image {
  // No overspray: wherever its tape is clear, so is the layer.
  claim if layer.within is some(other)
      and render_tape(drawing.coat(drawing.layers[other].curves), size, finish) returns own {
    every pixel in 0..own.size {
      if own[pixel] == 0 { result.bytes[4 * pixel + 3] == 0 }
    }
  }

  tape = layer.within.map(at => render_tape(drawing.coat(drawing.layers[at].curves), size, finish))
  var image = render_coat(drawing.coat(layer.curves), :layer, size, finish)
  if tape is some(opacities) { layers.keep_within(edit image, opacities) }
  image
}

// The opacity of each of a layer's own pixels.
fn render_tape(coat: Coat, size: Dimensions, finish: Finish) -> List<u8> {
  greys = render_coat(coat, :tape, size, finish)
  List.filled_by(size.width * size.height, pixel => greys.bytes[pixel * bytes_per_pixel])
}

// The base is opaque, and trimmed to the tank. A layer has its own opacity, and isn't trimmed. A
// tape is a layer's opacities as greys, which spares the fill for its colours.
type Kind = base | layer | tape

// Both flanks are painted as the one that leans left, so that their ties match.
fn render_coat(coat: Coat, kind: Kind, size: Dimensions, finish: Finish) -> Image {
  if leaning.lean(coat) > 0 {
    render_as_drawn(mirror.mirrored_coat(coat), kind, size, finish).flipped()
  } else {
    render_as_drawn(coat, kind, size, finish)
  }
}

// A coat on one flank is exactly that on the other flipped, unless it's its own mirror image.
pub proof fn each_coat_matches(coat: Coat, kind: Kind, size: Dimensions, finish: Finish) {
  claim if mirror.mirrored_coat(coat) returns other
      and render_coat(coat, kind, size, finish) returns near
      and render_coat(other, kind, size, finish) returns far {
    other == coat or far == near.flipped() or near == far.flipped()
  }

  mirror.mirroring_a_coat_twice_changes_nothing(coat)
  leaning.flanks_lean_opposite_ways(coat)
}

// Without layers, one flank is exactly the other flipped, unless they're the very same design.
pub proof fn the_flanks_match(drawing: Drawing, size: Dimensions, finish: Finish) {
  claim if drawing.layers.is_empty()
      and mirror.mirrored(drawing) returns other
      and other != drawing
      and render(drawing, size, finish) returns near
      and render(other, size, finish) returns far {
    far == near.flipped() or near == far.flipped()
  }

  mirror.mirroring_a_coat_twice_changes_nothing(drawing.base())
  leaning.flanks_lean_opposite_ways(drawing.base())
}

fn render_as_drawn(coat: Coat, kind: Kind, size: Dimensions, finish: Finish) -> Image {
  frame = Frame { canvas: coat.canvas, width: size.width, height: size.height }
  match kind {
    :base => paint_base(coat, frame, finish)
    :layer | :tape => paint_layer(coat, kind, frame, finish)
  }
}

fn paint_base(coat: Coat, frame: Frame, finish: Finish) -> Image {
  painted = filling.fill(coat.curves, frame, finish)
  outline = coat.tank.map(shape => Outline.of(shape, frame))
  shown = shown_by(outline, frame)
  var image = blank_image(frame)
  write_shown(painted, coat, finish, shown, edit image.bytes, paint.round)
  if outline is some(tank) { tank.trim(edit image) }
  image
}

fn paint_layer(coat: Coat, kind: Kind, frame: Frame, finish: Finish) -> Image {
  rows = filling.pin_rows(coat.curves, frame)
  if rows.all(row => row.is_empty()) { return blank_image(frame) }
  greys = filling.fill_from(rows, coat.curves.map(curve => opacity.as_greys(curve)), frame, finish)
  shown = shown_by(coat.tank.map(shape => Outline.of(shape, frame)), frame)
  var image = blank_image(frame)
  if kind is :tape {
    write_shown(greys, coat, finish, shown, edit image.bytes, paint.round)
    return image
  }

  write_shown(greys, coat, finish, shown, edit image.bytes, opacity.keep)

  // The pins are found again, since keeping them would take memory from the solver.
  colours = filling.fill(coat.curves, frame, finish)
  write_shown(colours, coat, finish, shown, edit image.bytes, opacity.divide_out)
  image
}

fn shown_by(outline: Outline?, frame: Frame) -> List<Span> {
  outline?.shown() else List.filled(frame.height, Span { start: 0, end: frame.width })
}

fn blank_image(frame: Frame) -> Image {
  (width, height) = (frame.width, frame.height)
  Image { width, height, bytes: List.filled(width * height * bytes_per_pixel, u8(0)) }
}

// Softens a coat's fill, and calls `write` with the cells that are shown of each row, and their
// pixels.
fn write_shown(
  take painted: Picture,
  coat: Coat,
  finish: Finish,
  shown: [Span],
  edit bytes: [u8],
  write: pure fn([Cell], edit [u8]),
) {
  if finish is :blurred and coat.curves.any(curve => curve.is_soft()) {
    blur.soften(painted, coat.canvas, shown, edit bytes, (x, cells, edit row) => {
      write(cells, edit row[x * bytes_per_pixel..][..cells.size * bytes_per_pixel])
    })
  } else {
    bytes.parallel_chunks(painted.width * bytes_per_pixel, (start, edit row) => {
      span = shown[start / row.size]
      write(
        painted.row(start / row.size)[span.start..span.end],
        edit row[span.start * bytes_per_pixel..span.end * bytes_per_pixel],
      )
    })
  }
}
