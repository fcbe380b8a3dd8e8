// The renderer as it was before it was tuned. The real one has to give the same pixels.
import ../drawing { Drawing }
import ../multigrid
import ../png { Image }
import ../polyline { Frame }
import ../render as tuned { Dimensions, Finish }
import ./blur
import ./picture { Picture }
import ./pins
import ./trim

pub fn render(drawing: Drawing, size: Dimensions, finish: Finish) -> Image {
  frame = Frame { canvas: drawing.canvas, width: size.width, height: size.height }
  var pinned = pins.pin_curves(drawing.curves, frame)
  multigrid.solve(edit pinned.field)
  var painted = Picture.of(pinned.field.values)
  if finish is :blurred {
    painted.smooth_edges(pinned.field.values, pinned.pins)
    if drawing.curves.any(curve => curve.is_soft()) { blur.soften(edit painted, drawing.canvas) }
  }

  var image = painted.to_image()
  if drawing.tank is some(outline) { trim.trim(edit image, outline, drawing.canvas) }
  image
}
