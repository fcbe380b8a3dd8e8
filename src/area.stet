// Measures what a closed curve encloses, by the even-odd rule.
//
// Of two nested curves, the inner one has to come out smaller. The shoelace formula won't do, since
// it cancels the lobes of a figure of eight, and counts twice what a curve winds around twice.
import parallel
import ./drawing { Curve, Point, Shape }
import ./polyline { Frame, Vertex, tolerance }

// Each closed curve's place in order of its area as written, smallest first. An open one has none.
pub fn ranks(curves: [Curve], frame: Frame) -> List<Int?> {
  var closed = List.filled_by(curves.size, index => index)
  closed.retain(index => curves[index].shape.is_closed)
  if closed.size > 1 {
    areas = parallel.map(curves, curve => {
      if curve.shape.is_closed { as_written(curve.shape, frame) } else { 0.0 }
    })

    closed.sort_by(index => areas[index])
  }

  var found = List<Int?>.filled(curves.size, none)
  for rank, index in closed { found[index] = rank }
  found
}

// Segments that stray by this many subpixels, on a picture that's at least this many pixels each
// way.
const fine_error = 0.25
const fine_side = 256

// Twice the area, in square millionths of a unit. A polyline's own won't do, as it can put a curve
// after one that's just around it. So this takes the exact shoelace sum, and only measures what
// that gets wrong, which is nothing unless the shape crosses itself.
fn as_written(shape: Shape, frame: Frame) -> F64 {
  fine = Frame { ..frame, width: max(frame.width, fine_side), height: max(frame.height, fine_side) }
  vertices = polyline.flatten_within(shape, fine, fine_error)
  var shoelace: i128 = 0
  for i in 1..vertices.size {
    shoelace += vertices[i - 1].x * vertices[i].y - vertices[i - 1].y * vertices[i].x
  }

  scale = fine.scale()
  F64(swept(shape).abs()) / 10.0 + F64(doubled(vertices) - shoelace.abs()) / (scale.x * scale.y)
}

// Ten times the shoelace sum of a closed shape, which Green's theorem gives for a cubic.
fn swept(shape: Shape) -> i128 {
  var sum: i128 = 0, at = shape.start
  for piece in shape.pieces + [:line(shape.start)] {
    (part, end) = match piece {
      :line(d) => (10 * cross(at, d), d)
      :cubic(b, c, d) => {
        inner = cross(at, c) + cross(b, c) + cross(b, d)
        (6 * (cross(at, b) + cross(c, d)) + 3 * inner + cross(at, d), d)
      }
    }

    sum += part
    at = end
  }

  sum
}

fn cross(a: Point, b: Point) -> i128 { i128(a.x) * b.y - i128(a.y) * b.x }

// A segment that isn't level.
type Slope { top: Vertex, bottom: Vertex }

fn Slope.x_at(self, y: F64) -> F64 {
  F64(@top.x) + F64(@bottom.x - @top.x) * (y - F64(@top.y)) / F64(@bottom.y - @top.y)
}

// Twice the area, in square subpixels.
pub fn doubled(vertices: [Vertex]) -> Int {
  var slopes = List<Slope>()
  for i in 1..vertices.size {
    (from, to) = (vertices[i - 1], vertices[i])
    if from.y < to.y { slopes.push(Slope { top: from, bottom: to }) }
    if to.y < from.y { slopes.push(Slope { top: to, bottom: from }) }
  }

  slopes.sort_by(slope => -slope.top.y)
  var levels = vertices.map(vertex => vertex.y).sorted()
  levels.dedup()

  // No slope starts or ends within a strip.
  var in_strip = List<Slope>(), area = 0.0
  for i in 1..levels.size {
    top = levels[i - 1]
    in_strip.retain(slope => slope.bottom.y > top)
    while slopes.last()?.top.y == top and slopes.pop() is some(slope) { in_strip.push(slope) }
    area += strip_area(edit in_strip, F64(top), F64(levels[i]))
  }

  (2.0 * area).round().to_int() else panic("an area is finite")
}

// Each pair of slopes bounds a trapezoid, unless some of them cross. Then the strip is halved,
// until it's as thin as the polyline is accurate.
fn strip_area(edit slopes: [Slope], top: F64, bottom: F64) -> F64 {
  middle = (top + bottom) / 2.0
  slopes.sort_by(slope => slope.x_at(middle))
  if bottom - top > tolerance and not (are_in_order(slopes, top) and are_in_order(slopes, bottom)) {
    return strip_area(edit slopes, top, middle) + strip_area(edit slopes, middle, bottom)
  }

  var width = 0.0
  for pair in slopes.chunks(2) { width += pair[1].x_at(middle) - pair[0].x_at(middle) }
  width * (bottom - top)
}

// Slopes that lie along each other can differ by this much, from rounding alone.
const noise = 0.001

fn are_in_order(slopes: [Slope], y: F64) -> Bool {
  every i in 1..slopes.size { slopes[i - 1].x_at(y) <= slopes[i].x_at(y) + noise }
}
