// The renderer with no tuning. The real one has to give the same pixels.
import ../drawing { Drawing }
import ../mirror
import ../multigrid
import ../png { Image }
import ../polyline { Frame }
import ../render as tuned { Dimensions, Finish }
import ./blur
import ./picture { Picture }
import ./pins
import ./trim

pub fn render(drawing: Drawing, size: Dimensions, finish: Finish) -> Image {
  if mirror.lean(drawing.coat(drawing.curves)) <= 0 {
    return render_as_drawn(drawing, size, finish)
  }

  flipped(render_as_drawn(mirror.mirrored(drawing), size, finish))
}

pub fn flipped(image: Image) -> Image {
  var bytes = List<u8>()
  for y in 0..image.height {
    for x in reverse 0..image.width { bytes.extend(image.pixel(x, y)) }
  }

  Image { width: image.width, height: image.height, bytes }
}

fn render_as_drawn(drawing: Drawing, size: Dimensions, finish: Finish) -> Image {
  frame = Frame { canvas: drawing.canvas, width: size.width, height: size.height }
  var pinned = pins.pin_curves(drawing.curves, frame)
  multigrid.solve(edit pinned.field)
  var painted = Picture.of(pinned.field.values)
  if finish is :blurred {
    painted.smooth_edges(pinned.field.values, pinned.pins)
    if drawing.curves.any(curve => curve.is_soft()) { blur.soften(edit painted, drawing.canvas) }
  }

  var image = painted.to_image()
  if drawing.tank is some(outline) { trim.trim(edit image, outline, drawing.canvas) }
  image
}
