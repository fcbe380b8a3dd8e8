// Turns a design to face the other way, for the tank's opposite flank.
import ./drawing { Canvas, Curve, Drawing, Piece, Point, Shape }

pub fn mirrored(drawing: Drawing) -> Drawing {
  canvas = drawing.canvas
  Drawing {
    canvas,
    tank: drawing.tank.map(outline => mirrored_shape(outline, canvas)),
    curves: drawing.curves.map(curve => mirrored_curve(curve, canvas)),
  }
}

pub proof fn mirroring_twice_changes_nothing(drawing: Drawing) {
  claim mirrored(mirrored(drawing)) == drawing
}

// A mirror swaps left and right, but not inside and outside.
fn mirrored_curve(curve: Curve, canvas: Canvas) -> Curve {
  Curve {
    shape: mirrored_shape(curve.shape, canvas),
    sides: if curve.shape.is_closed { curve.sides } else { (curve.sides.1, curve.sides.0) },
    softness: curve.softness,
  }
}

fn mirrored_shape(shape: Shape, canvas: Canvas) -> Shape {
  Shape {
    start: mirrored_point(shape.start, canvas),
    pieces: shape.pieces.map(piece => mirrored_piece(piece, canvas)),
    is_closed: shape.is_closed,
  }
}

fn mirrored_piece(piece: Piece, canvas: Canvas) -> Piece {
  match piece {
    :line(end) => :line(mirrored_point(end, canvas))
    :cubic(first, second, end) => {
      :cubic(
        mirrored_point(first, canvas),
        mirrored_point(second, canvas),
        mirrored_point(end, canvas),
      )
    }
  }
}

fn mirrored_point(point: Point, canvas: Canvas) -> Point {
  // Mirroring never moves a point to where the parser would refuse it.
  claim canvas.reaches(result) == canvas.reaches(point)

  Point { x: canvas.width - point.x, y: point.y }
}
