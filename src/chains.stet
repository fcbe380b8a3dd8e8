// Joins open curves end to end, so that a tip is the same whether it's in one curve or between two.
import ./arcs { Arc }
import ./drawing { Curve }
import ./junctions
import ./polyline { Frame, Vertex }

// An open curve, which a chain may follow from its end to its start.
pub data Stroke { curve: u32, is_reversed: Bool }

// Each stroke starts where the one before it ends. In a ring, the first follows the last.
pub data Chain { strokes: List<Stroke>, is_ring: Bool }

// Every open curve is in one chain. Two ends are joined if they were written at the same point, and
// no other end was.
pub fn of(curves: [Curve]) -> List<Chain> {
  var leaving = Map<(Int, Int), List<Stroke>>()
  for index, curve in curves {
    if curve.shape.is_closed { continue }
    ends = junctions.ends_of(curve.shape)
    for (end, is_reversed) in [(ends[0], false), (ends[ends.size - 1], true)] {
      leaving.get_or_insert((end.x, end.y), []).push(Stroke { curve: u32(index), is_reversed })
    }
  }

  var after = Map<Stroke, Stroke>(), loose = List<Stroke>(), joined = List<Stroke>()
  for _, strokes in leaving {
    if strokes is [one, other] {
      after[one.reversed()] = other
      after[other.reversed()] = one
      joined.push(one)
    } else {
      loose.extend(strokes)
    }
  }

  // Once every loose end has been followed, only rings are left.
  var chains = List<Chain>(), used = Set<u32>()
  for first in loose + joined {
    var strokes = List<Stroke>(), next: Stroke? = first
    while next is some(stroke) and not used.has(stroke.curve) {
      used.add(stroke.curve)
      strokes.push(stroke)
      next = after.get(stroke)
    }

    if not strokes.is_empty() { chains.push(Chain { strokes, is_ring: next is not none }) }
  }

  chains
}

fn Stroke.reversed(self) -> Stroke { Stroke { ..self, is_reversed: not @is_reversed } }

// A segment of a stroke, running the way that its chain does.
pub data Link { stroke: Stroke, from: Vertex, to: Vertex, arc: Arc }

// A chain's segments in order, without those that round to a point. `joined` are the curves as
// junctions.joined gives them.
pub fn Chain.links(self, written: [Curve], joined: [Curve], frame: Frame) -> List<Link> {
  @strokes.flat_map(stroke => {
    shape = joined[stroke.curve].shape
    vertices = polyline.flatten(shape, frame)
    var links = List<Link>()
    for i, arc in arcs.of(written[stroke.curve].shape, shape, frame) {
      (from, to) = (vertices[i], vertices[i + 1])
      if (from.x, from.y) == (to.x, to.y) { continue }
      links.push(
        if stroke.is_reversed {
          Link { stroke, from: to, to: from, arc: arc.reversed() }
        } else {
          Link { stroke, from, to, arc }
        }
      )
    }

    if stroke.is_reversed { links.reverse() }
    links
  })
}
