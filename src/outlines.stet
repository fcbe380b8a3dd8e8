// Sorts the closed curves' segments into tiles, to find those near a point quickly.
import parallel
import vectors { Vec2, vec2 }
import ./area
import ./crossings { Axis }
import ./drawing { Curve }
import ./pins { Direction, Sighting }
import ./polyline { Frame, Vertex, subpixels }

const tile_pixels = 8
const tile_side = tile_pixels * subpixels

// A tile lists each segment that comes within this many subpixels of it.
const reach = subpixels

// The segment that ends at a curve's vertex `end`.
type Segment { curve: u32, end: u32 }

// A point, in subpixels.
pub data Place { x: Int, y: Int }

pub fn Place.of_pixel(x: Int, y: Int) -> Place { Place { x: x * subpixels, y: y * subpixels } }

pub fn Place.moved(self, direction: Direction, distance: Int) -> Place {
  Place { x: @x + direction.dx * distance, y: @y + direction.dy * distance }
}

// A point on a curve. `along` is as in a Vertex.
pub data Spot { curve: u32, place: Place, along: F64 }

pub fn Spot.of(sighting: Sighting, seen_from: Place) -> Spot {
  place = seen_from.moved(sighting.direction, sighting.distance)
  Spot { curve: sighting.curve, place, along: sighting.along }
}

// An open curve has no rank.
type Line { vertices: List<Vertex>, is_straight: Bool, rank: Int? = none }

// A band lists the segments of a row of tiles. Both kinds of list are in the order of the drawing.
// The tiles around the picture's edge reach outward without end.
pub type Outlines {
  frame: Frame,
  lines: List<Line>,
  bands: List<List<Segment>>,
  tiles: List<List<List<Segment>>>,
}

pub fn Outlines.of(curves: [Curve], frame: Frame) -> Outlines {
  closed =
    List.filled_by(curves.size, index => index).filter(index => curves[index].shape.is_closed)
  var lines = parallel.map(curves, curve => Line {
    vertices: polyline.flatten(curve.shape, frame),
    is_straight: curve.shape.pieces.all(piece => piece is :line(_)),
  })

  for rank, index in smallest_first(closed, curves, frame) { lines[index].rank = rank }
  (across, down) = (frame.width.ceil_div(tile_pixels), frame.height.ceil_div(tile_pixels))
  var outlines = Outlines {
    frame,
    lines,
    bands: List.filled(down, List<Segment>()),
    tiles: List.filled(down, List.filled(across, List<Segment>())),
  }

  for index in closed {
    for end in 1..outlines.lines[index].vertices.size {
      outlines.add(Segment { curve: u32(index), end: u32(end) })
    }
  }

  outlines
}

// The usual segments cut off enough of a cubic to put a curve after one that's just around it. So
// areas are measured with finer ones, on a picture that's at least this many pixels each way.
const measured_side = 256
const measured_error = 0.25

fn smallest_first(closed: [Int], curves: [Curve], frame: Frame) -> List<Int> {
  if closed.size < 2 { return closed }

  // Whole multiples of the sides keep exact points exact, so that equal areas stay equal.
  (width, height) = (measured_side.round_up(frame.width), measured_side.round_up(frame.height))
  enlarged = Frame { ..frame, width, height }
  sized = parallel.map(closed, index => {
    (area.doubled(polyline.flatten_within(curves[index].shape, enlarged, measured_error)), index)
  })

  sized.sorted().map(((_, index)) => index)
}

pub fn Outlines.is_closed(self, curve: Int) -> Bool { @lines[curve].rank is not none }

pub fn Outlines.is_straight(self, curve: Int) -> Bool { @lines[curve].is_straight }

// A closed curve's place in order of area, smallest first.
pub fn Outlines.rank(self, curve: Int) -> Int {
  @lines[curve].rank else panic("the curve is closed")
}

fn Outlines.add(edit self, segment: Segment) {
  (from, to) = @ends(segment)
  (top, bottom) = if from.y < to.y { (from, to) } else { (to, from) }
  (first, last) = (@row_at(top.y - reach), @row_at(bottom.y + reach))
  for row in first..=last {
    @bands[row].push(segment)
    above = if row == first { top.x } else { x_at(top, bottom, row * tile_side - reach) }
    below = if row == last { bottom.x } else { x_at(top, bottom, (row + 1) * tile_side + reach) }
    for column in @column_at(min(above, below) - reach)..=@column_at(max(above, below) + reach) {
      @tiles[row][column].push(segment)
    }
  }
}

// Above or below a segment, this is the x of its nearer end.
fn x_at(top: Vertex, bottom: Vertex, y: Int) -> Int {
  if y <= top.y { return top.x }
  if y >= bottom.y { return bottom.x }
  top.x + (bottom.x - top.x) * (y - top.y) / (bottom.y - top.y)
}

fn Outlines.row_at(self, y: Int) -> Int { (y / tile_side).clamp(0, @tiles.size - 1) }

fn Outlines.column_at(self, x: Int) -> Int { (x / tile_side).clamp(0, @tiles[0].size - 1) }

fn Outlines.tile_at(self, place: Place) -> [Segment] {
  @tiles[@row_at(place.y)][@column_at(place.x)]
}

fn segments_of(curve: u32, all: [Segment]) -> [Segment] {
  first = all.partition_point(segment => segment.curve < curve)
  all[first..all.partition_point(segment => segment.curve <= curve)]
}

fn Outlines.ends(self, segment: Segment) -> (Vertex, Vertex) {
  vertices = @lines[segment.curve].vertices
  (vertices[segment.end - 1], vertices[segment.end])
}

// The crossings of closed curves in one direction from a pixel, by curve. It has all of those that
// are before the next pixel, or beyond the edge that the pixel is on, and may have others.
pub fn Outlines.seen_from(self, x: Int, y: Int, direction: Direction) -> List<Sighting> {
  (axis, line, pixel) = if direction.dy == 0 { (Axis.rows, y, x) } else { (Axis.columns, x, y) }
  is_past = direction.dx + direction.dy < 0
  var seen = List<Sighting>()
  for segment in @tile_at(Place.of_pixel(x, y)) {
    (from, to) = @ends(segment)
    crossing = crossings.on_line(from, to, axis, line) else continue
    if (pixel >= crossing.next_pixel()) != is_past { continue }
    distance = crossing.distance_from(pixel)
    seen.push(Sighting { curve: segment.curve, direction, distance, along: crossing.along })
  }

  // Of a curve's crossings at one place, the nearest to a pixel that's past them is the last.
  if is_past { seen.reverse() }
  seen
}

// The crossings of closed curves between a pixel and the four next to it.
pub fn Outlines.beside(self, x: Int, y: Int) -> List<Sighting> {
  Direction.all.flat_map(way => @seen_from(x, y, way)).filter(seen => seen.distance < subpixels)
}

// Whether a pixel is in the picture, and no closed curve passes beside it.
pub fn Outlines.is_open_ground(self, x: Int, y: Int) -> Bool {
  @frame.has(x, y) and @beside(x, y).is_empty()
}

// This goes by the even-odd rule, and agrees with the pins about every pixel's centre.
pub fn Outlines.encloses(self, curve: u32, place: Place) -> Bool {
  passed = segments_of(curve, @bands[@row_at(place.y)]).count(segment => {
    (from, to) = @ends(segment)
    crossings.is_left_of(from, to, place.x, place.y)
  })

  passed % 2 == 1
}

// The nearest spot of each closed curve that comes within some subpixels of a place.
pub fn Outlines.near(self, place: Place, within: Int, except: u32? = none) -> List<Spot> {
  require within < reach

  var found = List<Spot>(), nearest = 0.0
  for segment in @tile_at(place) {
    if segment.curve == except { continue }
    (spot, distance) = @approach(segment, place, within) else continue
    if found.last()?.curve == segment.curve {
      if distance >= nearest { continue }
      found.truncate(found.size - 1)
    }

    found.push(spot)
    nearest = distance
  }

  found
}

pub fn Outlines.is_near(self, curve: u32, place: Place, within: Int) -> Bool {
  require within < reach

  segments_of(curve, @tile_at(place)).any(segment => @approach(segment, place, within) is not none)
}

// A segment's nearest spot to a place, and its distance, unless that's more than `within`.
inline fn Outlines.approach(self, segment: Segment, place: Place, within: Int) -> (Spot, F64)? {
  (from, to) = @ends(segment)

  // Most segments are ruled out by their whole line, which is quicker.
  (dx, dy) = (to.x - from.x, to.y - from.y)
  turn = dx * (place.y - from.y) - dy * (place.x - from.x)
  if turn.abs() > within * (dx.abs() + dy.abs()) { return none }

  (start, step, point) = (vector(from.x, from.y), vector(dx, dy), vector(place.x, place.y))
  share = ((point - start).dot(step) / max(step.length_squared(), 1.0)).clamp(0.0, 1.0)
  foot = start + step.scale(share)
  distance = (foot - point).length()
  if distance > F64(within) { return none }
  along = from.along + (to.along - from.along) * share
  (Spot { curve: segment.curve, place: place_of(foot), along }, distance)
}

// A curve that crosses a row or a column is followed this far, which is across any pixel.
const lookout = 1.5 * F64(subpixels)
const stride = F64(subpixels / 8)

// Places along a spot's curve, open or closed, a little way in each direction.
pub fn Outlines.places_around(self, spot: Spot) -> List<Place> {
  vertices = @lines[spot.curve].vertices
  after = vertices.partition_point(vertex => vertex.along <= spot.along)
  var places = List<Place>()
  for (first, way) in [(after, 1), (after - 1, -1)] {
    var at = vector(spot.place.x, spot.place.y), next = first, travelled = 0.0
    while travelled < lookout and vertices.get(next) is some(vertex) {
      ahead = vector(vertex.x, vertex.y) - at
      length = ahead.length()
      if length <= stride { next += way }
      at = at + ahead.scale(stride / max(length, stride))
      travelled += min(length, stride)
      places.push(place_of(at))
    }
  }

  places
}

fn vector(x: Int, y: Int) -> Vec2<F64> { vec2(F64(x), F64(y)) }

fn place_of(point: Vec2<F64>) -> Place { Place { x: whole(point.x), y: whole(point.y) } }

fn whole(value: F64) -> Int { value.round().to_int() else panic("a place is finite") }
