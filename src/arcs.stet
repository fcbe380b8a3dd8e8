// The stretch of a curve, just as it was written, that each of its segments stands for.
import vectors { Vec2, vec2 }
import ./drawing { Point, Shape }
import ./polyline { Frame, subpixels, tolerance, vector }

// A cubic from t = `from` to t = `to`. It's in subpixels, but isn't rounded to them.
pub type Arc { controls: [Vec2<F64>; 4], from: F64, to: F64 }

// One arc for each segment of `joined`, which is an open shape with junctions' bends in its lines.
// All the segments of a bent line stand for that whole line.
pub fn of(written: Shape, joined: Shape, frame: Frame) -> List<Arc> {
  var arcs = List<Arc>(), start = written.start, next = 0
  for bent in joined.pieces {
    piece = written.pieces[next]
    (points, steps, end) = match piece {
      :line(end) => (along_line(start, end), 1, end)
      :cubic(first, second, end) => {
        points = [vector(start), vector(first), vector(second), vector(end)]
        (points, polyline.step_count(points, frame.scale(), tolerance), end)
      }
    }

    centring = vec2(F64(subpixels / 2), F64(subpixels / 2))
    var controls = points
    for edit point in controls { point = point * frame.scale() - centring }
    for step in 0..steps {
      arcs.push(Arc { controls, from: F64(step) / F64(steps), to: F64(step + 1) / F64(steps) })
    }

    if bent == piece { (start, next) = (end, next + 1) }
  }

  arcs
}

fn along_line(start: Point, end: Point) -> [Vec2<F64>; 4] {
  (from, to) = (vector(start), vector(end))
  [from, from.mix(to, 1.0 / 3.0), from.mix(to, 2.0 / 3.0), to]
}

pub fn Arc.reversed(self) -> Arc { Arc { ..self, from: @to, to: @from } }

pub fn Arc.chord(self) -> Vec2<F64> { @at(@to).0 - @at(@from).0 }

// How far an arc's point that's nearest to a place is to the right of another arc. It's none unless
// they pass each other there, running opposite ways.
pub fn Arc.gap(self, other: Arc, place: Vec2<F64>) -> F64? {
  (point, heading) = @at(@foot(place).0)
  (low, high) = other.foot(point)
  (abreast, oncoming) = other.at(low)
  if low == other.from or high == other.to or heading.dot(oncoming) >= 0.0 { return none }
  (try oncoming.normalize()).cross(point - abreast)
}

// This many halvings find a place along the longest line to within a subpixel.
const halvings = 30

// Two values of t, all but the same, between which the arc passes a place.
fn Arc.foot(self, place: Vec2<F64>) -> (F64, F64) {
  var low = @from, high = @to
  for _ in 0..halvings {
    middle = (low + high) / 2.0
    (point, heading) = @at(middle)
    if (place - point).dot(heading) > 0.0 { low = middle } else { high = middle }
  }

  (low, high)
}

// A point, and the way that the arc runs there.
fn Arc.at(self, t: F64) -> (Vec2<F64>, Vec2<F64>) {
  [a, b, c, d] = @controls
  (e, f, g) = (a.mix(b, t), b.mix(c, t), c.mix(d, t))
  (behind, ahead) = (e.mix(f, t), f.mix(g, t))
  (behind.mix(ahead, t), (ahead - behind).scale(@to - @from))
}
