// Keeps straight lines that touch from crossing, once their ends are rounded to subpixels.
//
// Rounding can take the end of one piece across another that it was on, or very near. Colour would
// leak there, so the line is bent to pass through that end, as a taut string would be by a peg.
import parallel
import ./drawing { Curve, Piece, Point, Shape }
import ./polyline { Coordinate, Frame }

// An end of a piece, as it was written and as it's rounded.
type Node { point: Point, x: Coordinate, y: Coordinate }

fn Node.of(point: Point, frame: Frame) -> Node {
  (x, y) = frame.place(point)
  Node { point, x, y }
}

// The same curves in the same order, with a bend in each line wherever it needs one.
pub fn joined(curves: [Curve], frame: Frame) -> List<Curve> {
  var nodes = curves.flat_map(curve => ends_of(curve.shape)).map(point => Node.of(point, frame))
  nodes.sort_by(node => (node.point.x, node.point.y))
  nodes.dedup()
  parallel.map(curves, curve => Curve { ..curve, shape: joined_shape(curve.shape, nodes, frame) })
}

pub fn ends_of(shape: Shape) -> List<Point> {
  [shape.start] + shape.pieces.map(piece => match piece {
    :line(end) | :cubic(_, _, end) => end
  })
}

fn joined_shape(shape: Shape, nodes: [Node], frame: Frame) -> Shape {
  ends = ends_of(shape).map(point => Node.of(point, frame))
  var pieces = List<Piece>()
  for i, piece in shape.pieces {
    if piece is :line(_) { pieces.append(bends(ends[i], ends[i + 1], nodes)) }
    pieces.push(piece)
  }

  if shape.is_closed { pieces.append(bends(ends[ends.size - 1], ends[0], nodes)) }
  Shape { ..shape, pieces }
}

// The lines that lead from a line's start to each of its bends in turn. `nodes` are in order of x.
fn bends(start: Node, end: Node, nodes: [Node]) -> List<Piece> {
  var found = List<Piece>()

  // Rounding keeps coordinates in order, so nothing can cross a level or an upright line.
  if start.point.x == end.point.x or start.point.y == end.point.y { return found }
  route = [start] + nodes_along(start, end, nodes) + [end]

  // The line has got as far as `at`, and still has to pass through each of `ahead`, last first.
  var at = 0, ahead: List<Int> = [route.size - 1]
  while ahead.last() is some(next) {
    strays = route[at..next].map(node => stray(node, (start, end), (route[at], route[next])))
    if strays.find_max_by(distance => distance) is some(worst) and strays[worst] > 0 {
      ahead.push(at + worst)
    } else {
      at = next
      ahead.truncate(ahead.size - 1)
      if not ahead.is_empty() { found.push(:line(route[at].point)) }
    }
  }

  found
}

// The nodes within a subpixel or two of a line, from its start to its end.
fn nodes_along(start: Node, end: Node, nodes: [Node]) -> List<Node> {
  (dx, dy) = (end.x - start.x, end.y - start.y)
  first = nodes.partition_point(node => node.x < min(start.x, end.x))
  last = nodes.partition_point(node => node.x <= max(start.x, end.x))
  nodes[first..last]
    .filter(node => rounded_turn(start, end, node).abs() <= 2 * (dx.abs() + dy.abs()))
    .sorted_by(node => node.x * dx + node.y * dy)
}

// How far a node is on the wrong side of a stretch of a rounded line, times that stretch's length.
// It's 0 if it's on the same side as it is of the line that was written.
fn stray(node: Node, line: (Node, Node), stretch: (Node, Node)) -> Int {
  (from, to) = stretch
  if not (is_between(node.x, from.x, to.x) and is_between(node.y, from.y, to.y)) { return 0 }
  turn = rounded_turn(from, to, node)
  if turn.sign() == written_turn(line.0.point, line.1.point, node.point).sign() {
    0
  } else {
    turn.abs()
  }
}

fn is_between(value: Int, one: Int, other: Int) -> Bool {
  min(one, other) <= value <= max(one, other)
}

// These are positive for a point on the right of a line, and negative for one on its left.
fn rounded_turn(from: Node, to: Node, node: Node) -> Int {
  (to.x - from.x) * (node.y - from.y) - (to.y - from.y) * (node.x - from.x)
}

fn written_turn(from: Point, to: Point, point: Point) -> i128 {
  i128(to.x - from.x) * (point.y - from.y) - i128(to.y - from.y) * (point.x - from.x)
}
