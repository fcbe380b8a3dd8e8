// Measures what a closed polyline encloses, by the even-odd rule.
//
// Of two nested curves, the inner one has to come out smaller. The shoelace formula won't do, since
// it cancels the lobes of a figure of eight, and counts twice what a curve winds around twice.
import ./polyline { Vertex, tolerance }

// A segment that isn't level.
type Slope { top: Vertex, bottom: Vertex }

fn Slope.x_at(self, y: F64) -> F64 {
  F64(@top.x) + F64(@bottom.x - @top.x) * (y - F64(@top.y)) / F64(@bottom.y - @top.y)
}

// Twice the area, in square subpixels.
pub fn doubled(vertices: [Vertex]) -> Int {
  var slopes = List<Slope>()
  for i in 1..vertices.size {
    (from, to) = (vertices[i - 1], vertices[i])
    if from.y < to.y { slopes.push(Slope { top: from, bottom: to }) }
    if to.y < from.y { slopes.push(Slope { top: to, bottom: from }) }
  }

  slopes.sort_by(slope => -slope.top.y)
  var levels = vertices.map(vertex => vertex.y).sorted()
  levels.dedup()

  // No slope starts or ends within a strip.
  var in_strip = List<Slope>(), area = 0.0
  for i in 1..levels.size {
    top = levels[i - 1]
    in_strip.retain(slope => slope.bottom.y > top)
    while slopes.last()?.top.y == top and slopes.pop() is some(slope) { in_strip.push(slope) }
    area += strip_area(edit in_strip, F64(top), F64(levels[i]))
  }

  (2.0 * area).round().to_int() else panic("an area is finite")
}

// Each pair of slopes bounds a trapezoid, unless some of them cross. Then the strip is halved,
// until it's as thin as the polyline is accurate.
fn strip_area(edit slopes: [Slope], top: F64, bottom: F64) -> F64 {
  middle = (top + bottom) / 2.0
  slopes.sort_by(slope => slope.x_at(middle))
  if bottom - top > tolerance and not (are_in_order(slopes, top) and are_in_order(slopes, bottom)) {
    return strip_area(edit slopes, top, middle) + strip_area(edit slopes, middle, bottom)
  }

  var width = 0.0
  for pair in slopes.chunks(2) { width += pair[1].x_at(middle) - pair[0].x_at(middle) }
  width * (bottom - top)
}

// Slopes that lie along each other can differ by this much, from rounding alone.
const noise = 0.001

fn are_in_order(slopes: [Slope], y: F64) -> Bool {
  every i in 1..slopes.size { slopes[i - 1].x_at(y) <= slopes[i].x_at(y) + noise }
}
