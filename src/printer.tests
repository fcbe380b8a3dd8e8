import ./drawing { Canvas, Curve, Extent, Layer, Piece, Position, Stop }
import ./parser

test "a drawing is written as a painter would" {
  text = """
    canvas 20 10.5

    tank M 0,0 L 20,0
        L -0.25,10 Z

    curve M 1,2 C 3,4 5,6 7,8
      left #ff0000 #00ff00 #0000ff
      right #010203@0.000001
      soft 0@10 2.5@90

    layer Flame-2 opacity 37.5 candy

    curve M 1,2 L 3,4 Z
      inside #ff880088@0 clear@40
      outside #000000 #00000001

    layer spare

    layer tips opacity 5 candy within Flame-2

    """
  expect text_of(parser.parse(text)) == text
}

// Folds any point into those that the canvas reaches.
fn reachable(point: Point, canvas: Canvas) -> Point {
  Point {
    x: point.x.floor_mod(21 * canvas.width + 1) - 10 * canvas.width,
    y: point.y.floor_mod(21 * canvas.height + 1) - 10 * canvas.height,
  }
}

fn valid_shape(shape: Shape, canvas: Canvas) -> Shape {
  pieces: List<Piece> = (shape.pieces + [:line(shape.start)]).map(piece => match piece {
    :line(end) => Piece.line(reachable(end, canvas))
    :cubic(a, b, end) =>
      Piece.cubic(reachable(a, canvas), reachable(b, canvas), reachable(end, canvas))
  })

  Shape { start: reachable(shape.start, canvas), pieces, is_closed: shape.is_closed }
}

fn in_order<T: Plain>(ramp: Ramp<T>) -> Ramp<T> { ramp.sorted_by(stop => stop.position) }

fn valid_colours(ramp: Ramp<Colour>, in_base: Bool) -> Ramp<Colour> {
  in_order(ramp).map(stop => {
    var value = stop.value
    if in_base { value[3] = opaque }
    Stop { ..stop, value: if value[3] == 0 { clear } else { value } }
  })
}

fn valid_curves(curves: [Curve], canvas: Canvas, in_base: Bool) -> List<Curve> {
  curves.map(curve => Curve {
    shape: valid_shape(curve.shape, canvas),
    sides: (valid_colours(curve.sides.0, in_base), valid_colours(curve.sides.1, in_base)),
    softness: in_order(curve.softness)
      .map(stop => Stop { ..stop, value: stop.value.floor_mod(canvas.longer_side() + 1) }),
  })
}

// Folds any index into the earlier layers, and keeps it if that one has no tape of its own.
fn valid_tape(layers: [Layer], index: Int) -> Size? {
  if index == 0 { return none }
  tape = (try layers[index].within) % index
  if valid_tape(layers, tape) is none { tape } else { none }
}

test "any drawing reads back exactly" (wild: Drawing) {
  canvas = wild.canvas
  valid = Drawing {
    canvas,
    tank: wild.tank.map(outline => Shape { ..valid_shape(outline, canvas), is_closed: true }),
    curves: valid_curves(wild.curves, canvas, in_base: true),
    layers: List.filled_by(wild.layers.size, i => Layer {
      ..wild.layers[i],
      name: "coat-{i}",
      within: valid_tape(wild.layers, i),
      curves: valid_curves(wild.layers[i].curves, canvas, in_base: false),
    }),
  }

  expect parser.parse(text_of(valid)) == valid
}
