// Turns a shape into straight segments, on a picture of a given size.
import vectors { Vec2, vec2 }
import ./drawing { Canvas, Point, Shape }
import ./grid { Side }

// The centre of pixel (x, y) is at (x * subpixels, y * subpixels).
pub const subpixels = 256

// This has room for a point that's as far outside the largest picture as a drawing allows.
const max_coordinate = 1 << 28

pub type Coordinate = Int where -max_coordinate <= it <= max_coordinate

// How far a segment may stray from its curve, in subpixels.
pub const tolerance = 16.0

// A canvas, and the pixels that it's stretched over.
pub data Frame { canvas: Canvas, width: Side, height: Side }

pub fn Frame.has(self, x: Int, y: Int) -> Bool { 0 <= x < @width and 0 <= y < @height }

// `along` runs from 0 to 1 with the distance travelled on the canvas.
pub data Vertex { x: Coordinate, y: Coordinate, along: F64 }

pub fn Vertex.place(self) -> Vec2<F64> { vec2(F64(@x), F64(@y)) }

// The share of the way along a segment that's nearest to a point.
pub inline fn nearest_share(from: Vertex, to: Vertex, point: Vec2<F64>) -> F64 {
  step = to.place() - from.place()
  ((point - from.place()).dot(step) / max(step.length_squared(), 1.0)).clamp(0.0, 1.0)
}

// How far a point is from a segment.
pub fn distance(from: Vertex, to: Vertex, point: Vec2<F64>) -> F64 {
  (offset, step) = (point - from.place(), to.place() - from.place())
  (offset - step.scale(nearest_share(from, to, point))).length()
}

// The `along` that's a share of the way along a segment.
pub fn along_at(from: Vertex, to: Vertex, share: F64) -> F64 {
  from.along + (to.along - from.along) * share
}

// A closed shape's last vertex is at exactly the same place as its first.
pub fn flatten(shape: Shape, frame: Frame) -> List<Vertex> {
  flatten_within(shape, frame, tolerance)
}

// The same, with segments that stray by at most `error` subpixels.
pub fn flatten_within(shape: Shape, frame: Frame, error: F64) -> List<Vertex> {
  points = trace_shape(shape, frame.scale(), error)
  var distances: List<F64> = [0.0]
  for i in 1..points.size {
    distances.push(distances[i - 1] + (points[i] - points[i - 1]).length())
  }

  length = distances[points.size - 1]
  List.filled_by(points.size, i => {
    (x, y) = frame.snap(points[i])
    Vertex { x, y, along: if length > 0.0 { distances[i] / length } else { 0.0 } }
  })
}

// Where `flatten` puts a point that a shape passes through.
pub fn Frame.place(self, point: Point) -> (Coordinate, Coordinate) { @snap(vector(point)) }

fn Frame.snap(self, on_canvas: Vec2<F64>) -> (Coordinate, Coordinate) {
  from_corner = on_canvas * @scale()
  (snapped(from_corner.x), snapped(from_corner.y))
}

// The subpixels in a millionth of the canvas's unit, each way.
pub fn Frame.scale(self) -> Vec2<F64> {
  vec2(F64(@width * subpixels) / F64(@canvas.width), F64(@height * subpixels) / F64(@canvas.height))
}

fn snapped(from_edge: F64) -> Coordinate {
  Coordinate((from_edge.round().to_int() else panic("a point is near its canvas")) - subpixels / 2)
}

// The points are on the canvas. `scale` has the subpixels in one of its units, each way.
fn trace_shape(shape: Shape, scale: Vec2<F64>, error: F64) -> List<Vec2<F64>> {
  var points: List<Vec2<F64>> = [vector(shape.start)]
  for piece in shape.pieces {
    match piece {
      :line(end) => points.push(vector(end))
      :cubic(first, second, end) => {
        controls = [points[points.size - 1], vector(first), vector(second), vector(end)]
        trace_cubic(controls, scale, error, edit points)
      }
    }
  }

  if shape.is_closed { points.push(vector(shape.start)) }
  points
}

fn trace_cubic(
  controls: [Vec2<F64>; 4],
  scale: Vec2<F64>,
  error: F64,
  edit points: List<Vec2<F64>>,
) {
  [a, b, c, d] = controls
  steps = step_count(controls, scale, error)

  // Both ends are treated alike, down to the order of the sums. So a curve that runs back along
  // this one is rounded to the same vertices, and doesn't cross it.
  for step in 1..steps {
    (t, u) = (F64(step) / F64(steps), F64(steps - step) / F64(steps))
    from_ends = a.scale(u * u * u) + d.scale(t * t * t)
    from_handles = b.scale(3.0 * u * u * t) + c.scale(3.0 * t * t * u)
    points.push(from_ends + from_handles)
  }

  points.push(d)
}

// Wang's formula gives the number of equal steps that's enough for a cubic.
pub fn step_count(controls: [Vec2<F64>; 4], scale: Vec2<F64>, error: F64) -> Int {
  [a, b, c, d] = controls
  bend = max(((a - b - b + c) * scale).length(), ((b - c - c + d) * scale).length())
  max((0.75 * bend / error).sqrt().ceil().to_int() else panic("a point is near its canvas"), 1)
}

pub fn vector(point: Point) -> Vec2<F64> { vec2(F64(point.x), F64(point.y)) }
