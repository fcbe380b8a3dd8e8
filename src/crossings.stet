// Finds where a polyline passes between the centres of neighbouring pixels.
//
// The arithmetic is exact. A centre that's right on a segment is taken to be a hair to the right of
// where it is, and far less than a hair below. Rows and columns then agree about the side that
// every centre is on, which is what makes a closed curve watertight.
import ./grid { max_side }
import ./polyline { Coordinate, Vertex, subpixels }

pub type Axis = rows | columns

pub data Crossing {
  line: Int,           // The number of the row or column.
  position: Int,       // The first subpixel along that line that's past the curve.
  along: F64,          // As in a Vertex.
  enters_right: Bool,  // Whether going past the curve leads to its right side.
}

// The first pixel along the line that's past the curve. It may be outside the picture.
pub fn Crossing.next_pixel(self) -> Int { @position.ceil_div(subpixels) }

// How many subpixels lie between a crossing and the centre of a pixel on its line.
pub fn Crossing.distance_from(self, pixel: Int) -> Int {
  offset = pixel * subpixels - @position
  if offset >= 0 { offset } else { -1 - offset }
}

// Where a segment crosses one row or column, if it does.
pub fn on_line(from: Vertex, to: Vertex, axis: Axis, line: Int) -> Crossing? {
  (start, end) = ends(from, to, axis)
  if (start <= line * subpixels) == (end <= line * subpixels) { return none }
  crossing_of(from, to, axis, line)
}

// Whether a segment passes straight to the left of a point, or for columns, straight above it. The
// point needn't be a pixel's centre.
pub inline fn is_before(from: Vertex, to: Vertex, axis: Axis, x: Int, y: Int) -> Bool {
  match axis {
    :rows => (from.y <= y) != (to.y <= y) and first_past_in_row(from, to, y) <= x
    :columns => (from.x <= x) != (to.x <= x) and first_past_in_column(from, to, x) <= y
  }
}

// Returns the crossings of the first `line_count` rows or columns, by line and then by position.
pub fn find(vertices: [Vertex], axis: Axis, line_count: Int) -> List<Crossing> {
  // A crossing is listed between two pixels just when the polyline passes between them.
  claim every line in 0..line_count {
    every pixel in 0..=max_side {
      has_crossing(result, line, pixel) == passes_before(vertices, axis, line, pixel)
    }
  }

  claim every i in 1..result.size {
    (result[i - 1].line, result[i - 1].position) <= (result[i].line, result[i].position)
  }

  var found = List<Crossing>()
  for i in 1..vertices.size {
    invariant every line in 0..line_count {
      every pixel in 0..=max_side {
        has_crossing(found, line, pixel)
          == any j in 1..i { cuts(vertices[j - 1], vertices[j], axis, line, pixel) }
      }
    }

    add_crossings(vertices[i - 1], vertices[i], axis, line_count, edit found)
  }

  found.sort_by(crossing => (crossing.line, crossing.position))
  found
}

fn add_crossings(
  from: Vertex,
  to: Vertex,
  axis: Axis,
  line_count: Int,
  edit found: List<Crossing>,
) {
  claim every line in 0..line_count {
    every pixel in 0..=max_side {
      has_crossing(found, line, pixel)
        == (has_crossing(old found, line, pixel) or cuts(from, to, axis, line, pixel))
    }
  }

  (start, end) = ends(from, to, axis)
  first = max(min(start, end).ceil_div(subpixels), 0)
  for next in first..min(max(start, end).ceil_div(subpixels), line_count) {
    invariant every line in 0..line_count {
      every pixel in 0..=max_side {
        has_crossing(found, line, pixel)
          == (has_crossing(old found, line, pixel)
            or (line < next and cuts(from, to, axis, line, pixel)))
      }
    }

    found.push(crossing_of(from, to, axis, next))
  }
}

// Where a segment starts and ends, across the lines.
inline fn ends(from: Vertex, to: Vertex, axis: Axis) -> (Coordinate, Coordinate) {
  match axis {
    :rows => (from.y, to.y)
    :columns => (from.x, to.x)
  }
}

inline fn crossing_of(from: Vertex, to: Vertex, axis: Axis, line: Int) -> Crossing {
  claim result.line == line
  claim every pixel in -1..=max_side {
    (pixel >= result.next_pixel())
      == (has_on_right(from, to, axis, line, pixel) == result.enters_right)
  }

  (start, end) = ends(from, to, axis)
  level = Coordinate(line * subpixels)
  along = from.along + (to.along - from.along) * F64(level - start) / F64(end - start)
  match axis {
    :rows => Crossing {
      line,
      position: first_past_in_row(from, to, level),
      along,
      enters_right: end < start,
    }
    :columns => Crossing {
      line,
      position: first_past_in_column(from, to, level),
      along,
      enters_right: end > start,
    }
  }
}

fn first_past_in_row(from: Vertex, to: Vertex, y: Coordinate) -> Int {
  require from.y != to.y
  claim every x: Int {
    (x >= result) == (is_on_right(from, to, x, y) == (to.y < from.y))
  }

  (top, bottom) = if from.y < to.y { (from, to) } else { (to, from) }
  top.x + ((bottom.x - top.x) * (y - top.y)).ceil_div(bottom.y - top.y)
}

fn first_past_in_column(from: Vertex, to: Vertex, x: Coordinate) -> Int {
  require from.x != to.x
  claim every y: Int {
    (y >= result) == (is_on_right(from, to, x, y) == (to.x > from.x))
  }

  (left, right) = if from.x < to.x { (from, to) } else { (to, from) }

  // A hair to the right, a segment that slopes down has dropped below a centre that it met.
  nudge = Int(right.y > left.y)
  left.y + ((right.y - left.y) * (x - left.x) + nudge).ceil_div(right.x - left.x)
}

// Which side of a segment's line a point is on, for someone who travels along it.
spec fn is_on_right(from: Vertex, to: Vertex, x: Int, y: Int) -> Bool {
  turn = (to.x - from.x) * (y - from.y) - (to.y - from.y) * (x - from.x)
  if turn != 0 { turn > 0 } else if to.y != from.y { to.y < from.y } else { to.x > from.x }
}

spec fn cuts_row(from: Vertex, to: Vertex, y: Int, left: Int, right: Int) -> Bool {
  (from.y <= y) != (to.y <= y) and is_on_right(from, to, left, y) != is_on_right(from, to, right, y)
}

spec fn cuts_column(from: Vertex, to: Vertex, x: Int, top: Int, bottom: Int) -> Bool {
  (from.x <= x) != (to.x <= x) and is_on_right(from, to, x, top) != is_on_right(from, to, x, bottom)
}

spec fn has_on_right(from: Vertex, to: Vertex, axis: Axis, line: Int, pixel: Int) -> Bool {
  opaque

  match axis {
    :rows => is_on_right(from, to, pixel * subpixels, line * subpixels)
    :columns => is_on_right(from, to, line * subpixels, pixel * subpixels)
  }
}

// Whether a segment passes between a pixel and the one before it on its line.
spec fn cuts(from: Vertex, to: Vertex, axis: Axis, line: Int, pixel: Int) -> Bool {
  match axis {
    :rows => cuts_row(from, to, line * subpixels, (pixel - 1) * subpixels, pixel * subpixels)
    :columns => cuts_column(from, to, line * subpixels, (pixel - 1) * subpixels, pixel * subpixels)
  }
}

pub spec fn passes_before(vertices: [Vertex], axis: Axis, line: Int, pixel: Int) -> Bool {
  any i in 1..vertices.size { cuts(vertices[i - 1], vertices[i], axis, line, pixel) }
}

pub spec fn has_crossing(found: [Crossing], line: Int, pixel: Int) -> Bool {
  any crossing in found { crossing.line == line and crossing.next_pixel() == pixel }
}

// A segment can't slip into or out of the square between four centres without cutting a side of it.
// It cuts an odd number of sides just when one of its ends is in the square and the other isn't.
pub proof fn no_segment_slips_through(from: Vertex, to: Vertex, x: Coordinate, y: Coordinate) {
  claim ((cuts_row(from, to, y, x, x + subpixels)
        != cuts_row(from, to, y + subpixels, x, x + subpixels))
      != (cuts_column(from, to, x, y, y + subpixels)
        != cuts_column(from, to, x + subpixels, y, y + subpixels)))
    == (is_in_square(from, x, y) != is_in_square(to, x, y))
}

spec fn is_in_square(vertex: Vertex, x: Int, y: Int) -> Bool {
  x < vertex.x <= x + subpixels and y < vertex.y <= y + subpixels
}
