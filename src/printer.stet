// Writes a drawing as text that the parser reads back exactly.
import ./drawing {
  Colour, Curve, Drawing, Point, Ramp, Shape, clear, even_ramp, full_opacity, hard_edge, opaque,
}

type Millionths = Decimal(6)

pub fn text_of(drawing: Drawing) -> Text {
  var out = "canvas {number(drawing.canvas.width)} {number(drawing.canvas.height)}\n"
  if drawing.tank is some(outline) { out.add("\ntank {shape_text(outline)}\n") }
  out.add(curves_text(drawing.curves))
  for layer in drawing.layers {
    out.add("\nlayer {layer.name}")
    if layer.opacity != full_opacity { out.add(" opacity {number(layer.opacity)}") }
    if layer.is_candy { out.add(" candy") }
    if layer.within is some(tape) { out.add(" within {drawing.layers[tape].name}") }
    out.add("\n{curves_text(layer.curves)}")
  }

  out
}

fn curves_text(curves: [Curve]) -> Text {
  var out = ""
  for curve in curves {
    (first, second) = curve.shape.side_names()
    out.add("\ncurve {shape_text(curve.shape)}\n")
    out.add("  {first} {ramp_text(curve.sides.0, value => colour_text(value))}\n")
    out.add("  {second} {ramp_text(curve.sides.1, value => colour_text(value))}\n")
    if curve.softness != hard_edge() {
      out.add("  soft {ramp_text(curve.softness, value => number(value))}\n")
    }
  }

  out
}

fn shape_text(shape: Shape) -> Text {
  pieces = shape.pieces.map(piece => match piece {
    :line(end) => "L {point_text(end)}"
    :cubic(first, second, end) => "C {point_text(first)} {point_text(second)} {point_text(end)}"
  })

  "M {point_text(shape.start)} {pieces.join("\n    ")}{if shape.is_closed { " Z" } else { "" }}"
}

fn ramp_text<T: Plain + Equal>(ramp: Ramp<T>, value_text: fn(T) -> Text) -> Text {
  is_even = ramp == even_ramp(ramp.map(stop => stop.value))
  ramp
    .map(stop => {
      if is_even {
        value_text(stop.value)
      } else {
        "{value_text(stop.value)}@{number(stop.position)}"
      }
    })
    .join(" ")
}

fn point_text(point: Point) -> Text { "{number(point.x)},{number(point.y)}" }

fn colour_text(colour: Colour) -> Text {
  if colour == clear { return "clear" }
  rgb = "#{colour[0].hex(2)}{colour[1].hex(2)}{colour[2].hex(2)}"
  if colour[3] == opaque { rgb } else { "{rgb}{colour[3].hex(2)}" }
}

fn number(millionths: Int) -> Text { Millionths.units(millionths).text().without_trailing_zeros() }
