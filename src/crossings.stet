// Finds where a polyline passes between the centres of neighbouring pixels.
//
// The arithmetic is exact. A centre that's right on a segment is taken to be a hair to the right of
// where it is, and far less than a hair below. Rows and columns then agree about the side that
// every centre is on, which is what makes a closed curve watertight.
import ./polyline { Coordinate, Vertex, subpixels }

pub type Axis = rows | columns

pub data Crossing {
  line: Int,           // The number of the row or column.
  position: Int,       // The first subpixel along that line that's past the curve.
  along: F64,          // As in a Vertex.
  enters_right: Bool,  // Whether going past the curve leads to its right side.
}

// The first pixel along the line that's past the curve. It may be outside the picture.
pub fn Crossing.next_pixel(self) -> Int { @position.ceil_div(subpixels) }

// Returns the crossings of the first `line_count` rows or columns, by line and then by position.
pub fn find(vertices: [Vertex], axis: Axis, line_count: Int) -> List<Crossing> {
  var found = List<Crossing>()
  for i in 1..vertices.size {
    (from, to) = (vertices[i - 1], vertices[i])
    (start, end) = match axis {
      :rows => (from.y, to.y)
      :columns => (from.x, to.x)
    }

    first = max(min(start, end).ceil_div(subpixels), 0)
    for line in first..min(max(start, end).ceil_div(subpixels), line_count) {
      level = Coordinate(line * subpixels)
      along = from.along + (to.along - from.along) * F64(level - start) / F64(end - start)
      found.push(match axis {
        :rows => Crossing {
          line,
          position: first_past_in_row(from, to, level),
          along,
          enters_right: end < start,
        }
        :columns => Crossing {
          line,
          position: first_past_in_column(from, to, level),
          along,
          enters_right: end > start,
        }
      })
    }
  }

  found.sort_by(crossing => (crossing.line, crossing.position))
  found
}

fn first_past_in_row(from: Vertex, to: Vertex, y: Coordinate) -> Int {
  require from.y != to.y
  claim every x: Int {
    (x >= result) == (is_on_right(from, to, x, y) == (to.y < from.y))
  }

  (top, bottom) = if from.y < to.y { (from, to) } else { (to, from) }
  top.x + ((bottom.x - top.x) * (y - top.y)).ceil_div(bottom.y - top.y)
}

fn first_past_in_column(from: Vertex, to: Vertex, x: Coordinate) -> Int {
  require from.x != to.x
  claim every y: Int {
    (y >= result) == (is_on_right(from, to, x, y) == (to.x > from.x))
  }

  (left, right) = if from.x < to.x { (from, to) } else { (to, from) }

  // A hair to the right, a segment that slopes down has dropped below a centre that it met.
  nudge = Int(right.y > left.y)
  left.y + ((right.y - left.y) * (x - left.x) + nudge).ceil_div(right.x - left.x)
}

// Which side of a segment's line a point is on, for someone who travels along it.
spec fn is_on_right(from: Vertex, to: Vertex, x: Int, y: Int) -> Bool {
  turn = (to.x - from.x) * (y - from.y) - (to.y - from.y) * (x - from.x)
  if turn != 0 { turn > 0 } else if to.y != from.y { to.y < from.y } else { to.x > from.x }
}

spec fn cuts_row(from: Vertex, to: Vertex, y: Int, left: Int, right: Int) -> Bool {
  (from.y <= y) != (to.y <= y) and is_on_right(from, to, left, y) != is_on_right(from, to, right, y)
}

spec fn cuts_column(from: Vertex, to: Vertex, x: Int, top: Int, bottom: Int) -> Bool {
  (from.x <= x) != (to.x <= x) and is_on_right(from, to, x, top) != is_on_right(from, to, x, bottom)
}

// A segment can't slip into or out of the square between four centres without cutting a side of it.
// It cuts an odd number of sides just when one of its ends is in the square and the other isn't.
pub proof fn no_segment_slips_through(from: Vertex, to: Vertex, x: Coordinate, y: Coordinate) {
  claim ((cuts_row(from, to, y, x, x + subpixels)
        != cuts_row(from, to, y + subpixels, x, x + subpixels))
      != (cuts_column(from, to, x, y, y + subpixels)
        != cuts_column(from, to, x + subpixels, y, y + subpixels)))
    == (is_in_square(from, x, y) != is_in_square(to, x, y))
}

spec fn is_in_square(vertex: Vertex, x: Int, y: Int) -> Bool {
  x < vertex.x <= x + subpixels and y < vertex.y <= y + subpixels
}
