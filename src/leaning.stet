// Tells a coat from its mirror image, by the way that it leans.
//
// A tie, such as a curve right through a pixel's centre, has to go one way or the other, and at a
// curve's end that shades the whole picture. The flanks only match if they break ties in opposite
// ways, so a coat that leans right is painted as its mirror image, and then flipped.
import ./drawing { Canvas, Coat, Colour, Curve, Piece, Point, Ramp, Shape, Stop }
import ./mirror { mirrored_coat, mirrored_curve, mirrored_shape }

// This is negative if the first of a coat's curves' points that's off the centre line is to the
// left of it, and positive if that's to the right. With no such point, it goes by the tank's
// points, and failing those, by its colours.
pub fn lean(coat: Coat) -> Int {
  canvas = coat.canvas
  by_shapes = first_lean(coat.curves.map(curve => shape_lean(curve.shape, canvas)))
  by_tank = coat.tank.map(outline => shape_lean(outline, canvas)) else 0
  by_colours = first_lean(coat.curves.map(curve => sides_lean(curve)))
  either(by_shapes, either(by_tank, by_colours))
}

// Of two flanks that differ, just one leans to the right.
pub proof fn flanks_lean_opposite_ways(coat: Coat) {
  claim lean(mirrored_coat(coat)) == -lean(coat)
  claim if lean(coat) == 0 { mirrored_coat(coat) == coat }

  spec canvas = coat.canvas
  if not (mirrored_coat(coat) returns _) { return }
  spec other = mirrored_coat(coat)
  if coat.tank is some(outline) { shapes_lean_opposite_ways(outline, canvas) }
  prove every i, curve in coat.curves {
    shape_lean(other.curves[i].shape, canvas) == -shape_lean(curve.shape, canvas)
      and sides_lean(other.curves[i]) == -sides_lean(curve)
  } by {
    // Its points change sides, and so do an open curve's colours.
    curves_lean_opposite_ways(curve, canvas)
  }

  first_leans_are_opposite(
    coat.curves.map(curve => shape_lean(curve.shape, canvas)),
    other.curves.map(curve => shape_lean(curve.shape, canvas)),
  )

  first_leans_are_opposite(
    coat.curves.map(curve => sides_lean(curve)),
    other.curves.map(curve => sides_lean(curve)),
  )
}

// If any of its curves' points is off the centre line, neither a coat's colours nor the tank have a
// say in the way that it leans.
pub proof fn only_its_own_shapes_lean_a_coat(coat: Coat, other: Coat) {
  require other.canvas == coat.canvas, other.curves.size == coat.curves.size
  require every i, curve in coat.curves { other.curves[i].shape == curve.shape }
  require any curve in coat.curves { leaves_centre_line(curve.shape, coat.canvas) }
  claim lean(other) == lean(coat)
}

spec fn leaves_centre_line(shape: Shape, canvas: Canvas) -> Bool {
  2 * shape.start.x != canvas.width or any piece in shape.pieces {
    match piece {
      :line(end) => 2 * end.x != canvas.width
      :cubic(first, second, end) => any point in [first, second, end] {
        2 * point.x != canvas.width
      }
    }
  }
}

// An open curve that lies along the centre line only has its colours to tell it from its image.
fn sides_lean(curve: Curve) -> Int {
  if curve.shape.is_closed { 0 } else { colour_lean(curve.sides.0, curve.sides.1) }
}

fn colour_lean(left: Ramp<Colour>, right: Ramp<Colour>) -> Int {
  if left.size != right.size { return left.size - right.size }
  first_lean(differences(left, right))
}

fn differences(left: Ramp<Colour>, right: Ramp<Colour>) -> List<Int> {
  require left.size == right.size

  List.filled_by(left.size, i => rank(left[i]) - rank(right[i]))
}

// A different number for each stop.
fn rank(stop: Stop<Colour>) -> Int {
  [red, green, blue, opacity] = stop.value
  (((stop.position * 256 + red) * 256 + green) * 256 + blue) * 256 + opacity
}

pub fn shape_lean(shape: Shape, canvas: Canvas) -> Int {
  either(
    point_lean(shape.start, canvas),
    first_lean(shape.pieces.map(piece => piece_lean(piece, canvas))),
  )
}

fn piece_lean(piece: Piece, canvas: Canvas) -> Int {
  match piece {
    :line(end) => point_lean(end, canvas)
    :cubic(first, second, end) =>
      either(point_lean(first, canvas), either(point_lean(second, canvas), point_lean(end, canvas)))
  }
}

fn point_lean(point: Point, canvas: Canvas) -> Int {
  Int(point.x > canvas.width / 2) - Int(point.x < canvas.width.ceil_div(2))
}

fn either(first: Int, second: Int) -> Int {
  if first != 0 { first } else { second }
}

fn first_lean(leans: [Int]) -> Int { leans.first_where(each => each != 0) else 0 }

proof fn curves_lean_opposite_ways(curve: Curve, canvas: Canvas) {
  claim shape_lean(mirrored_curve(curve, canvas).shape, canvas) == -shape_lean(curve.shape, canvas)
  claim sides_lean(mirrored_curve(curve, canvas)) == -sides_lean(curve)

  shapes_lean_opposite_ways(curve.shape, canvas)

  // Swapping an open curve's sides negates each difference between their colours.
  (left, right) = curve.sides
  if left.size == right.size {
    first_leans_are_opposite(differences(left, right), differences(right, left))
  }
}

proof fn shapes_lean_opposite_ways(shape: Shape, canvas: Canvas) {
  claim shape_lean(mirrored_shape(shape, canvas), canvas) == -shape_lean(shape, canvas)
}

proof fn first_leans_are_opposite(leans: [Int], others: [Int]) {
  require leans.size == others.size, every i in 0..leans.size { others[i] == -leans[i] }
  claim first_lean(others) == -first_lean(leans)
}
