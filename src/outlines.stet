// Sorts the closed curves' segments into tiles, to find those near a point quickly.
import parallel
import vectors { Vec2, vec2 }
import ./crossings { Axis }
import ./drawing { Curve }
import ./grid { Side }
import ./polyline { Frame, Vertex, subpixels }
import ./sightings { Direction, Sighting }

// Tiles grow with a long picture, so that a curve is never listed in very many.
const min_tile_pixels = 8
const max_tiles = 512

// A tile's width or height in subpixels, and how many tiles there are that way.
type Spacing { length: Int, count: Int }

fn Spacing.of(pixels: Side) -> Spacing {
  in_tile = max(pixels.ceil_div(max_tiles), min_tile_pixels)
  Spacing { length: in_tile * subpixels, count: pixels.ceil_div(in_tile) }
}

// The tiles around the picture's edge reach outward without end.
fn Spacing.tile_at(self, position: Int) -> Int { (position / @length).clamp(0, @count - 1) }

// A tile lists each segment that comes within this many subpixels of it.
const reach = subpixels

// The segment that ends at a curve's vertex `end`.
type Segment { curve: u32, end: u32 }

// A point, in subpixels.
pub data Place { x: Int, y: Int }

pub fn Place.of_pixel(x: Int, y: Int) -> Place { Place { x: x * subpixels, y: y * subpixels } }

pub fn Place.vector(self) -> Vec2<F64> { vec2(F64(@x), F64(@y)) }

pub fn Place.moved(self, direction: Direction, distance: Int) -> Place {
  Place { x: @x + direction.dx * distance, y: @y + direction.dy * distance }
}

// A point on a curve. `along` is as in a Vertex.
pub data Spot { curve: u32, place: Place, along: F64 }

pub fn Spot.of(sighting: Sighting, seen_from: Place) -> Spot {
  place = seen_from.moved(sighting.direction, sighting.distance)
  Spot { curve: sighting.curve, place, along: sighting.along }
}

// An open curve has no rank.
type Line { vertices: List<Vertex>, is_straight: Bool, rank: Int? }

// A strip is a row of tiles, or a column if those are shorter. Tiles and strips list their segments
// in the order of the drawing.
pub type Outlines {
  frame: Frame,
  lines: List<Line>,
  across: Spacing,
  down: Spacing,
  tiles: List<List<Segment>>,
  strips: List<List<Segment>>,
}

// `ranks` are as area.ranks gives them.
pub fn Outlines.of(curves: [Curve], ranks: [Int?], frame: Frame) -> Outlines {
  lines = parallel.filled_by(curves.size, index => Line {
    vertices: polyline.flatten(curves[index].shape, frame),
    is_straight: curves[index].shape.pieces.all(piece => piece is :line(_)),
    rank: ranks[index],
  })

  (across, down) = (Spacing.of(frame.width), Spacing.of(frame.height))
  var outlines = Outlines {
    frame,
    lines,
    across,
    down,
    tiles: List.filled(across.count * down.count, List<Segment>()),
    strips: List.filled(max(across.count, down.count), List<Segment>()),
  }

  for index, curve in curves {
    if not curve.shape.is_closed { continue }
    for end in 1..outlines.lines[index].vertices.size {
      outlines.add(Segment { curve: u32(index), end: u32(end) })
    }
  }

  outlines
}

pub fn Outlines.is_closed(self, curve: Int) -> Bool { @lines[curve].rank is not none }

pub fn Outlines.is_straight(self, curve: Int) -> Bool { @lines[curve].is_straight }

// A closed curve's place in order of area, smallest first.
pub fn Outlines.rank(self, curve: Int) -> Int {
  @lines[curve].rank else panic("the curve is closed")
}

fn Outlines.add(edit self, segment: Segment) {
  (from, to) = @ends(segment)
  (top, bottom) = if from.y < to.y { (from, to) } else { (to, from) }
  (first, last) = (@down.tile_at(top.y - reach), @down.tile_at(bottom.y + reach))
  for row in first..=last {
    above = if row == first { top.x } else { x_at(top, bottom, row * @down.length - reach) }
    below = if row == last { bottom.x } else { x_at(top, bottom, (row + 1) * @down.length + reach) }
    (left, right) = (min(above, below) - reach, max(above, below) + reach)
    for column in @across.tile_at(left)..=@across.tile_at(right) {
      @tiles[row * @across.count + column].push(segment)
    }
  }

  (one, other) = (@strip_at(from.x, from.y), @strip_at(to.x, to.y))
  for strip in min(one, other)..=max(one, other) { @strips[strip].push(segment) }
}

// Above or below a segment, this is the x of its nearer end.
fn x_at(top: Vertex, bottom: Vertex, y: Int) -> Int {
  if y <= top.y { return top.x }
  if y >= bottom.y { return bottom.x }
  top.x + (bottom.x - top.x) * (y - top.y) / (bottom.y - top.y)
}

fn Outlines.tile_at(self, place: Place) -> [Segment] {
  @tiles[@down.tile_at(place.y) * @across.count + @across.tile_at(place.x)]
}

fn Outlines.strip_axis(self) -> Axis {
  if @across.count <= @down.count { :rows } else { :columns }
}

fn Outlines.strip_at(self, x: Int, y: Int) -> Int {
  if @strip_axis() is :rows { @down.tile_at(y) } else { @across.tile_at(x) }
}

fn segments_of(curve: u32, all: [Segment]) -> [Segment] {
  first = all.partition_point(segment => segment.curve < curve)
  all[first..all.partition_point(segment => segment.curve <= curve)]
}

fn Outlines.ends(self, segment: Segment) -> (Vertex, Vertex) {
  vertices = @lines[segment.curve].vertices
  (vertices[segment.end - 1], vertices[segment.end])
}

// The crossings of closed curves straight outward from a pixel on the picture's edge, by curve.
pub fn Outlines.beyond(self, x: Int, y: Int, outward: Direction) -> List<Sighting> {
  @seen_from(x, y, outward, @tile_at(Place.of_pixel(x, y)))
}

// A closed curve's nearest crossing between a pixel and the four next to it.
pub fn Outlines.beside(self, curve: u32, x: Int, y: Int) -> Sighting? {
  segments = segments_of(curve, @tile_at(Place.of_pixel(x, y)))
  seen = Direction.all.flat_map(way => @seen_from(x, y, way, segments))
  nearest = try seen.min_by(each => each.distance)
  if nearest.distance < subpixels { nearest } else { none }
}

// Whether a pixel is in the picture, and no closed curve passes beside it.
pub fn Outlines.is_open_ground(self, x: Int, y: Int) -> Bool {
  @frame.has(x, y) and not @tile_at(Place.of_pixel(x, y)).any(segment => {
    Direction.all.any(way => @sight(segment, x, y, way) is some(seen) and seen.distance < subpixels)
  })
}

fn Outlines.seen_from(self, x: Int, y: Int, way: Direction, segments: [Segment]) -> List<Sighting> {
  var seen = segments.filter_map(segment => @sight(segment, x, y, way))

  // Of a curve's crossings at one place, the nearest to a pixel that's past them is the last.
  if way is :west | :north { seen.reverse() }
  seen
}

inline fn Outlines.sight(
  self,
  segment: Segment,
  x: Int,
  y: Int,
  direction: Direction,
) -> Sighting? {
  (from, to) = @ends(segment)
  hit = try sightings.hit(from, to, x, y, direction)
  Sighting { curve: segment.curve, direction, distance: hit.distance, along: hit.along }
}

// This goes by the even-odd rule, and agrees with the pins about every pixel's centre.
pub fn Outlines.encloses(self, curve: u32, place: Place) -> Bool {
  passed = segments_of(curve, @strips[@strip_at(place.x, place.y)]).count(segment => {
    (from, to) = @ends(segment)
    crossings.is_before(from, to, @strip_axis(), place.x, place.y)
  })

  passed % 2 == 1
}

// The nearest spot of each closed curve that comes within some subpixels of a place.
pub fn Outlines.near(self, place: Place, within: Int, except: u32? = none) -> List<Spot> {
  require within < reach

  var found = List<Spot>(), nearest = 0.0
  for segment in @tile_at(place) {
    if segment.curve == except { continue }
    (spot, distance) = @spot_near(segment, place, within) else continue
    if found.last()?.curve == segment.curve {
      if distance >= nearest { continue }
      found.truncate(found.size - 1)
    }

    found.push(spot)
    nearest = distance
  }

  found
}

pub fn Outlines.is_near(self, curve: u32, place: Place, within: Int) -> Bool {
  require within < reach

  segments_of(curve, @tile_at(place)).any(segment => @spot_near(segment, place, within) is not none)
}

// A segment's nearest spot to a place, and its distance, unless that's more than `within`.
inline fn Outlines.spot_near(self, segment: Segment, place: Place, within: Int) -> (Spot, F64)? {
  (from, to) = @ends(segment)

  // Most segments are ruled out by their whole line, which is quicker.
  (dx, dy) = (to.x - from.x, to.y - from.y)
  turn = dx * (place.y - from.y) - dy * (place.x - from.x)
  if turn.abs() > within * (dx.abs() + dy.abs()) { return none }

  // The distance is measured from the foot, which rounds differently from polyline.distance. That
  // decides a place that's exactly `within` away, so using the other would change some pixels.
  share = polyline.nearest_share(from, to, place.vector())
  foot = from.place() + (to.place() - from.place()).scale(share)
  distance = (foot - place.vector()).length()
  if distance > F64(within) { return none }
  along = polyline.along_at(from, to, share)
  (Spot { curve: segment.curve, place: place_of(foot), along }, distance)
}

// A curve that crosses a row or a column is followed this far, which is across any pixel.
const lookout = 1.5 * F64(subpixels)
const stride = F64(subpixels / 8)

// Places along a spot's curve, open or closed, a little way in each direction.
pub fn Outlines.places_around(self, spot: Spot) -> List<Place> {
  vertices = @lines[spot.curve].vertices
  after = vertices.partition_point(vertex => vertex.along <= spot.along)
  var places = List<Place>()
  for (first, way) in [(after, 1), (after - 1, -1)] {
    var at = spot.place.vector(), next = first, travelled = 0.0
    while travelled < lookout and vertices.get(next) is some(vertex) {
      ahead = vertex.place() - at
      length = ahead.length()
      if length <= stride { next += way }
      at = at + ahead.scale(stride / max(length, stride))
      travelled += min(length, stride)
      places.push(place_of(at))
    }
  }

  places
}

fn place_of(point: Vec2<F64>) -> Place { Place { x: whole(point.x), y: whole(point.y) } }

fn whole(value: F64) -> Int { value.round().to_int() else panic("a place is finite") }
