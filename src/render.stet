// Stacks a drawing's coats into its picture.
import ./coats
import ./drawing { Coat, Drawing, Layer }
import ./filling { Finish }
import ./layers
import ./leaning
import ./mirror
import ./png { Image, bytes_per_pixel }
import ./sizing { Dimensions }

// What a picture shows: all of a drawing's coats, or one of them over nothing.
pub type Selection = all | base | layer(Layer)

pub fn render(
  drawing: Drawing,
  size: Dimensions,
  finish: Finish,
  selection: Selection = :all,
) -> Image {
  match selection {
    :all => render_stack(drawing, size, finish)
    :base => render_base(drawing, size, finish)
    :layer(layer) => render_cut_out(drawing, layer, size, finish)
  }
}

// Each layer is dropped once it's on, and so is its tape, so memory doesn't grow with their number.
fn render_stack(drawing: Drawing, size: Dimensions, finish: Finish) -> Image {
  var image = render_base(drawing, size, finish)
  for layer in drawing.layers {
    layers.lay(edit image, render_layer(drawing, layer, size, finish), layer)
  }

  image
}

fn render_cut_out(drawing: Drawing, layer: Layer, size: Dimensions, finish: Finish) -> Image {
  // A base with no curves gives the tank's opacity.
  var image = coats.painted(drawing.coat([]), :trimmed, size, finish)
  layers.cut_out(edit image, render_layer(drawing, layer, size, finish), layer.opacity)
  image
}

fn render_base(drawing: Drawing, size: Dimensions, finish: Finish) -> Image {
  coats.painted(drawing.base(), :trimmed, size, finish)
}

// A layer's pixels, as they're kept within its tape if it has one.
fn render_layer(drawing: Drawing, layer: Layer, size: Dimensions, finish: Finish) -> Image {
  // No overspray: wherever its tape is clear, so is the layer.
  claim if layer.within is some(other)
      and render_tape(drawing.coat(drawing.layers[other].curves), size, finish) returns own {
    every pixel in 0..own.size {
      if own[pixel] == 0 { result.bytes[4 * pixel + 3] == 0 }
    }
  }

  tape = layer.within.map(at => render_tape(drawing.coat(drawing.layers[at].curves), size, finish))
  var image = coats.painted(drawing.coat(layer.curves), :see_through, size, finish)
  if tape is some(opacities) { layers.keep_within(edit image, opacities) }
  image
}

// The opacity of each of a layer's own pixels.
fn render_tape(coat: Coat, size: Dimensions, finish: Finish) -> List<u8> {
  greys = coats.painted(coat, :opacities_as_greys, size, finish)
  List.filled_by(size.width * size.height, pixel => greys.bytes[pixel * bytes_per_pixel])
}

// Without layers, one flank is exactly the other flipped, unless they're the very same design.
pub proof fn the_flanks_match(drawing: Drawing, size: Dimensions, finish: Finish) {
  claim if drawing.layers.is_empty()
      and mirror.mirrored(drawing) returns other
      and other != drawing
      and render(drawing, size, finish) returns near
      and render(other, size, finish) returns far {
    far == near.flipped() or near == far.flipped()
  }

  mirror.mirroring_a_coat_twice_changes_nothing(drawing.base())
  leaning.flanks_lean_opposite_ways(drawing.base())
}
