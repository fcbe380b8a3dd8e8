// Turns a design to face the other way, for the tank's opposite flank.
import ./drawing { Canvas, Coat, Curve, Drawing, Layer, Piece, Point, Shape }

pub fn mirrored(drawing: Drawing) -> Drawing {
  Coat { canvas, tank, curves } = mirrored_coat(drawing.base())
  layers =
    drawing.layers.map(layer => Layer { ..layer, curves: mirrored_curves(layer.curves, canvas) })

  Drawing { canvas, tank, curves, layers }
}

pub proof fn mirroring_twice_changes_nothing(drawing: Drawing) {
  claim mirrored(mirrored(drawing)) == drawing
}

pub fn mirrored_coat(coat: Coat) -> Coat {
  canvas = coat.canvas
  Coat {
    canvas,
    tank: coat.tank.map(outline => mirrored_shape(outline, canvas)),
    curves: mirrored_curves(coat.curves, canvas),
  }
}

pub proof fn mirroring_a_coat_twice_changes_nothing(coat: Coat) {
  claim mirrored_coat(mirrored_coat(coat)) == coat
}

// Each coat of the far flank is the mirror image of the near flank's, and goes on in the same way.
pub proof fn mirroring_keeps_every_coat(drawing: Drawing) {
  claim mirrored(drawing).base() == mirrored_coat(drawing.base())
  claim mirrored(drawing).layers.size == drawing.layers.size
  claim every i, near in drawing.layers {
    far = mirrored(drawing).layers[i]
    Layer { ..far, curves: near.curves } == near
      and mirrored(drawing).coat(far.curves) == mirrored_coat(drawing.coat(near.curves))
  }
}

fn mirrored_curves(curves: [Curve], canvas: Canvas) -> List<Curve> {
  curves.map(curve => mirrored_curve(curve, canvas))
}

// A mirror swaps left and right, but not inside and outside.
pub fn mirrored_curve(curve: Curve, canvas: Canvas) -> Curve {
  Curve {
    shape: mirrored_shape(curve.shape, canvas),
    sides: if curve.shape.is_closed { curve.sides } else { (curve.sides.1, curve.sides.0) },
    softness: curve.softness,
  }
}

pub fn mirrored_shape(shape: Shape, canvas: Canvas) -> Shape {
  Shape {
    start: mirrored_point(shape.start, canvas),
    pieces: shape.pieces.map(piece => mirrored_piece(piece, canvas)),
    is_closed: shape.is_closed,
  }
}

fn mirrored_piece(piece: Piece, canvas: Canvas) -> Piece {
  match piece {
    :line(end) => :line(mirrored_point(end, canvas))
    :cubic(first, second, end) => {
      :cubic(
        mirrored_point(first, canvas),
        mirrored_point(second, canvas),
        mirrored_point(end, canvas),
      )
    }
  }
}

fn mirrored_point(point: Point, canvas: Canvas) -> Point {
  // Mirroring never moves a point to where the parser would refuse it.
  claim canvas.reaches(result) == canvas.reaches(point)

  Point { x: canvas.width - point.x, y: point.y }
}
