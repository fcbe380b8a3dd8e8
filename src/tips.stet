// Keeps the inside of an open curve's tip from colouring the pixels outside it.
//
// Where a tip's arms tie or are drawn in the wrong order, a pixel outside it can be nearest to the
// inside of the far arm. That pixel keeps its pin, but takes the near arm's colour.
import parallel
import vectors { Vec2 }
import ./chains { Stroke }
import ./drawing { Curve }
import ./folds { Fold, Leg }
import ./outlines { Outlines, Place, Spot }
import ./pins { Pin }
import ./polyline { Frame, Vertex }
import ./sightings { Face, Hit, Sighting }
import ./touches

// Says that a curve has a tip's inside on one of its sides, between two values of `along`.
type Mark { from: F64, to: F64, is_first_side: Bool, tip: u32, arm: u8 }

// Each curve has its marks in order. They're for whole segments, so two overlap fully or not at
// all.
pub type Tips { all: List<Fold>, marks: List<List<Mark>> }

// `joined` are the curves as junctions.joined gives them.
pub fn Tips.of(written: [Curve], joined: [Curve], frame: Frame) -> Tips {
  found = parallel.map(chains.of(written), chain => {
    folds.find(chain.links(written, joined, frame), chain.is_ring)
  })

  all = found.flatten()
  var marks = List.filled(written.size, List<Mark>())
  for index, tip in all {
    for arm, legs in tip.arms {
      for leg in legs {
        marks[leg.stroke.curve].push(Mark {
          from: min(leg.from.along, leg.to.along),
          to: max(leg.from.along, leg.to.along),
          is_first_side: tip.is_inside_on_right == leg.stroke.is_reversed,
          tip: u32(index),
          arm: u8(arm),
        })
      }
    }
  }

  for edit of_curve in marks { of_curve.sort_by(mark => mark.from) }
  Tips { all, marks }
}

pub fn Tips.settle(self, edit row: [Pin], y: Int, outlines: Outlines) {
  // No pixel gains or loses a pin.
  claim every i in 0..row.size { row[i].x == (old row)[i].x }

  for edit pin in row {
    face = @overrule(pin.x, y, pin.face()) else continue

    // The other arm may only touch a closed curve from beyond it.
    pin = touches.settled(Pin.of(pin.x, y, face, is_closed: false), y, outlines)
  }
}

// Returns none if the face that a pixel sees first is the right one. Any other is given at the same
// direction and distance, so that the pixel is antialiased as it would have been.
pub fn Tips.overrule(self, x: Int, y: Int, nearest: Face) -> Face? {
  var (face, tip) = try @in_front(x, y, nearest, Set())

  // In a zigzag, the outside of one tip is the inside of the next.
  var passed = Set.of([tip])
  while @in_front(x, y, face, passed) is some((nearer, next)) {
    face = nearer
    passed.add(next)
  }

  face
}

// Two ways to work out the same `along` differ by less than this.
const along_error = 1e-12

// If a face is inside a tip and the pixel isn't, the face that should hide it, and that tip.
fn Tips.in_front(self, x: Int, y: Int, face: Face, except: Set<u32>) -> (Face, u32)? {
  (marks, along) = (@marks[face.sighting.curve], face.sighting.along)
  for mark in marks[marks.partition_point(each => each.to < along - along_error)..] {
    if mark.from > along + along_error { break }
    if mark.is_first_side != face.is_first_side or except.has(mark.tip) { continue }
    if outside_for(@all[mark.tip], x, y, face, mark.arm) is some(outside) {
      return (outside, mark.tip)
    }
  }

  none
}

// The outside of the other arm, if a pixel that's outside a tip sees `inner`, which is on `arm`.
fn outside_for(tip: Fold, x: Int, y: Int, inner: Face, arm: Int) -> Face? {
  (own, other, seen) = (tip.arms[arm], tip.arms[1 - arm], inner.sighting)
  (on_own, on_other) = (hits(own, x, y, seen), hits(other, x, y, seen))
  is_on_own = on_own.any(((hit, stroke)) => {
    is_same(face_of(stroke, hit.along, hit.is_on_right, seen), inner)
  })

  if not is_on_own { return none }
  on_joins = [(own, other), (other, own)].filter_map(((one, next)) => {
    hit_ahead(one[one.size - 1].to, next[0].from, x, y, seen)
  })

  // From outside, as many of the faces ahead are outer ones as inner ones, in whatever order they
  // were drawn. If the first outer one is a join, the pixel really is looking in.
  all = on_joins + (on_own + on_other).map(((hit, _)) => hit)
  outer = all.filter(hit => hit.is_on_right != tip.is_inside_on_right)
  if 2 * outer.size != all.size { return none }
  first = try outer.min_by(hit => hit.distance)
  if on_joins.has(first) { return none }
  if on_other.first_where(((hit, _)) => hit == first) is some((_, stroke)) {
    return face_of(stroke, first.along, first.is_on_right, seen)
  }

  // The pixel's row or column only clips the far arm, where that bulges through the near one.
  (leg, along) = nearest_on(other, Spot.of(seen, Place.of_pixel(x, y)).place.vector())
  face_of(leg.stroke, along, not tip.is_inside_on_right, seen)
}

// One side of a stroke, as if it were at the crossing that's `seen`.
fn face_of(stroke: Stroke, along: F64, is_right: Bool, seen: Sighting) -> Face {
  Face {
    sighting: Sighting { ..seen, curve: stroke.curve, along },
    is_first_side: is_right == stroke.is_reversed,
  }
}

fn is_same(one: Face, other: Face) -> Bool {
  (one.sighting.curve, one.is_first_side) == (other.sighting.curve, other.is_first_side)
    and (one.sighting.along - other.sighting.along).abs() <= along_error
}

// A segment's crossing, if it's the same way from a pixel as the one that's `seen`, and no nearer.
fn hit_ahead(from: Vertex, to: Vertex, x: Int, y: Int, seen: Sighting) -> Hit? {
  hit = try sightings.hit(from, to, x, y, seen.direction)
  if hit.distance < seen.distance { none } else { hit }
}

fn hits(legs: [Leg], x: Int, y: Int, seen: Sighting) -> List<(Hit, Stroke)> {
  legs.filter_map(leg => hit_ahead(leg.from, leg.to, x, y, seen).map(hit => (hit, leg.stroke)))
}

// The leg that's nearest to a point, and how far along its curve that is.
fn nearest_on(legs: [Leg], point: Vec2<F64>) -> (Leg, F64) {
  leg = legs.min_by(each => polyline.distance(each.from, each.to, point))
    else panic("an arm has a leg")
  (leg, polyline.along_at(leg.from, leg.to, polyline.nearest_share(leg.from, leg.to, point)))
}
