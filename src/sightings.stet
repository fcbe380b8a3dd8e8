// What a pixel sees of a curve, when it looks along its row or its column.
import ./crossings { Axis }
import ./polyline { Vertex }

pub table Direction | dx: Int | dy: Int {
  west              | -1      | 0
  east              | 1       | 0
  north             | 0       | -1
  south             | 0       | 1
}

// A crossing of a curve, as seen from a pixel. Its distance is in subpixels.
pub data Sighting { curve: u32, direction: Direction, distance: Int, along: F64 }

// A crossing, and the side of its curve that gives the pixel its colour. The first side is an open
// curve's left, or a closed one's inside.
pub data Face { sighting: Sighting, is_first_side: Bool }

// A crossing of a lone segment, and which side of that segment the pixel is on.
pub data Hit { distance: Int, along: F64, is_on_right: Bool }

// Where a segment crosses a pixel's row or column, if that's in the given direction from it.
pub inline fn hit(from: Vertex, to: Vertex, x: Int, y: Int, direction: Direction) -> Hit? {
  (axis, line, pixel) = if direction.dy == 0 { (Axis.rows, y, x) } else { (Axis.columns, x, y) }
  crossing = try crossings.on_line(from, to, axis, line)
  is_past = pixel >= crossing.next_pixel()
  if is_past != (direction is :west | :north) { return none }
  Hit {
    distance: crossing.distance_from(pixel),
    along: crossing.along,
    is_on_right: is_past == crossing.enters_right,
  }
}
