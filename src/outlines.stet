// Sorts the closed curves' segments into tiles, to find those near a point quickly.
import parallel
import ./area
import ./crossings { Axis }
import ./drawing { Curve }
import ./pins { Direction, Sighting }
import ./polyline { Frame, Vertex, subpixels }

const tile_pixels = 16
const tile_side = tile_pixels * subpixels

// A tile lists each segment that comes within this many subpixels of it.
const reach = subpixels

// The segment that ends at a curve's vertex `end`.
type Segment { curve: u32, end: u32 }

pub type Outlines {
  lines: List<List<Vertex>>,
  ranks: List<Int?>,
  // By row and then by column, with their segments in the order of the drawing. The tiles around
  // the picture's edge reach outward without end.
  tiles: List<List<List<Segment>>>,
}

pub fn Outlines.of(curves: [Curve], frame: Frame) -> Outlines {
  closed =
    List.filled_by(curves.size, index => index).filter(index => curves[index].shape.is_closed)
  var ranks = List<Int?>.filled(curves.size, none)
  for rank, index in smallest_first(closed, curves, frame) { ranks[index] = rank }

  row = List.filled(frame.width.ceil_div(tile_pixels), List<Segment>())
  var outlines = Outlines {
    lines: parallel.map(curves, curve => polyline.flatten(curve.shape, frame)),
    ranks,
    tiles: List.filled(frame.height.ceil_div(tile_pixels), row),
  }

  for index in closed {
    for end in 1..outlines.lines[index].size {
      outlines.add(Segment { curve: u32(index), end: u32(end) })
    }
  }

  outlines
}

fn smallest_first(closed: [Int], curves: [Curve], frame: Frame) -> List<Int> {
  if closed.size < 2 { return closed }
  sized = parallel.map(closed, index => {
    (area.doubled(polyline.flatten(curves[index].shape, frame)), index)
  })

  sized.sorted().map(((_, index)) => index)
}

// A closed curve's place in order of area, smallest first.
pub fn Outlines.rank(self, curve: Int) -> Int { @ranks[curve] else panic("the curve is closed") }

fn Outlines.add(edit self, segment: Segment) {
  (from, to) = @ends(segment)
  (top, bottom) = if from.y < to.y { (from, to) } else { (to, from) }
  (first, last) = (@row_at(top.y - reach), @row_at(bottom.y + reach))
  for row in first..=last {
    above = if row == first { top.x } else { x_at(top, bottom, row * tile_side - reach) }
    below = if row == last { bottom.x } else { x_at(top, bottom, (row + 1) * tile_side + reach) }
    for column in @column_at(min(above, below) - reach)..=@column_at(max(above, below) + reach) {
      @tiles[row][column].push(segment)
    }
  }
}

// Above or below a segment, this is the x of its nearer end.
fn x_at(top: Vertex, bottom: Vertex, y: Int) -> Int {
  if y <= top.y { return top.x }
  if y >= bottom.y { return bottom.x }
  top.x + (bottom.x - top.x) * (y - top.y) / (bottom.y - top.y)
}

fn Outlines.row_at(self, y: Int) -> Int { (y / tile_side).clamp(0, @tiles.size - 1) }

fn Outlines.column_at(self, x: Int) -> Int { (x / tile_side).clamp(0, @tiles[0].size - 1) }

fn Outlines.tile_at(self, x: Int, y: Int) -> [Segment] { @tiles[@row_at(y)][@column_at(x)] }

fn Outlines.ends(self, segment: Segment) -> (Vertex, Vertex) {
  (@lines[segment.curve][segment.end - 1], @lines[segment.curve][segment.end])
}

// The crossings of closed curves in one direction from a pixel, by curve. It has all of those that
// are before the next pixel, or beyond the edge that the pixel is on, and may have others.
pub fn Outlines.seen_from(self, x: Int, y: Int, direction: Direction) -> List<Sighting> {
  (axis, line, pixel) = if direction.dy == 0 { (Axis.rows, y, x) } else { (Axis.columns, x, y) }
  is_past = direction.dx + direction.dy < 0
  var seen = List<Sighting>()
  for segment in @tile_at(x * subpixels, y * subpixels) {
    (from, to) = @ends(segment)
    crossing = crossings.on_line(from, to, axis, line) else continue
    if (pixel >= crossing.next_pixel()) != is_past { continue }
    distance = crossing.distance_from(pixel)
    seen.push(Sighting { curve: segment.curve, direction, distance, along: crossing.along })
  }

  // Of a curve's crossings at one place, the nearest to a pixel that's past them is the last.
  if is_past { seen.reverse() }
  seen
}
