// Finds a chain's tips, and which of its sides is inside each of them.
//
// Near a sharp tip the two arms can round to the same place, or their segments can cross. So that's
// decided from the curves as they were written.
import vectors { Vec2 }
import ./chains { Link, Stroke }
import ./polyline { Vertex, subpixels }

// The legs that lead toward a tip and those that lead away beside them, each in the chain's order.
// Lines that join the two arms' ends would make it a closed outline.
pub data Fold { arms: [List<Leg>; 2], is_inside_on_right: Bool }

// A link without its arc, which takes most of its memory.
pub data Leg { stroke: Stroke, from: Vertex, to: Vertex }

// All of these are in subpixels. Arms that are this far apart can't be drawn in the wrong order, as
// it's over twice polyline.tolerance and some rounding.
const clearance = 64.0

// Arms that overlap by less than this, as written, only touch.
const graze = 1.0

// Arms that run together can seem this far apart, from the rounding of floats.
const noise = 1e-7

pub fn find(links: [Link], is_ring: Bool) -> List<Fold> {
  var found = List<Fold>(), followed = Set<Pair>(), way = (0, 0)
  track = Track { links, is_ring }

  // A row or a column can only meet both arms if the chain turns back in y or in x between them. A
  // ring is followed twice, to know which way it's going when it gets back to its start.
  start = if is_ring { -links.size } else { 0 }
  for at in start..links.size {
    link = track.link(at)
    (dx, dy) = ((link.to.x - link.from.x).sign(), (link.to.y - link.from.y).sign())
    if at >= 0 and (dx * way.0 < 0 or dy * way.1 < 0) {
      tip = Pair { inward: at - 1, outward: at }
      if track.corner(tip) is some(corner) { found.push(corner) }
      found.append(track.slivers(tip, edit followed))
    }

    way = (if dx == 0 { way.0 } else { dx }, if dy == 0 { way.1 } else { dy })
  }

  found
}

// A chain's links. A ring's are counted on past either end.
type Track { links: [Link], is_ring: Bool }

fn Track.link(self, at: Int) -> read Link { @links[at.floor_mod(@links.size)] }

// An arm is followed away from its tip, so the inward one is followed against the chain.
table Arm | way: Int {
  inward  | -1
  outward | 1
}

fn Arm.other(self) -> Arm {
  if self is :inward { :outward } else { :inward }
}

// A link of each arm.
type Pair { inward: Int, outward: Int }

fn Pair.on(self, arm: Arm) -> Int {
  if arm is :inward { @inward } else { @outward }
}

fn Pair.advanced(self, arm: Arm) -> Pair {
  match arm {
    :inward => Pair { ..self, inward: @inward - 1 }
    :outward => Pair { ..self, outward: @outward + 1 }
  }
}

fn Track.has(self, pair: Pair) -> Bool {
  if @is_ring { return pair.outward - pair.inward < @links.size }
  pair.inward >= 0 and pair.outward < @links.size
}

// Where an arm's link leads to.
fn Track.end(self, pair: Pair, arm: Arm) -> Vertex {
  link = @link(pair.on(arm))
  if arm is :inward { link.from } else { link.to }
}

// This is as it was written, since rounding can turn a very short link any way.
fn Track.heading(self, pair: Pair, arm: Arm) -> Vec2<F64> {
  @link(pair.on(arm)).arc.chord().scale(F64(arm.way))
}

// This is positive if the arms are heading the same way.
fn Track.agreement(self, pair: Pair) -> F64 {
  @heading(pair, :inward).dot(@heading(pair, :outward))
}

fn Track.fold(self, near: Pair, far: Pair, is_inside_on_right: Bool) -> Fold {
  Fold {
    arms: [@legs(far.inward, near.inward), @legs(near.outward, far.outward)],
    is_inside_on_right,
  }
}

fn Track.legs(self, first: Int, last: Int) -> List<Leg> {
  List.filled_by(last + 1 - first, i => {
    link = @link(first + i)
    Leg { stroke: link.stroke, from: link.from, to: link.to }
  })
}

// Arms that are at least 45 degrees apart only tie at the tip itself, if that's right on a row or a
// column. Their segments show which side is inside. A sharper tip is left to `slivers`.
fn Track.corner(self, tip: Pair) -> Fold? {
  point = @link(tip.outward).from
  if point.x % subpixels != 0 and point.y % subpixels != 0 { return none }
  (before, after) = (step(@end(tip, :inward), point), step(point, @end(tip, :outward)))
  is_sharp = @agreement(tip) > 0.0 and before.cross(after).abs() < -before.dot(after)
  if is_sharp { none } else { @fold(tip, tip, before.cross(after) > 0.0) }
}

// Where a sharp tip's arms lie close beside each other. There's more than one such stretch if they
// part and meet again, because one of them turns back. Several tips can lead to the same one, so
// `followed` has the start of each that's been found.
fn Track.slivers(self, tip: Pair, edit followed: Set<Pair>) -> List<Fold> {
  var found = List<Fold>(), start = tip, passed = @link(tip.outward).from
  while not followed.has(start) {
    followed.add(start)
    (sliver, turning) = @follow(start, passed)
    if sliver is some(fold) { found.push(fold) }
    (pair, arm) = turning else break
    start = @past_bend(pair, arm) else @past_barb(pair, arm, tip) else break
    passed = @end(pair, arm)
  }

  found
}

// Follows both arms from a place, a vertex at a time, until they're clear of each other, one ends
// or one turns back. It returns the stretch that they shared, unless they cross in it as written,
// and the links where an arm turned back.
fn Track.follow(self, start: Pair, from: Vertex) -> (Fold?, (Pair, Arm)?) {
  var pair = start, passed = from, widest = 0.0, is_abreast = false
  var furthest: Pair? = none, turning: (Pair, Arm)? = none
  while @has(pair) {
    if @agreement(pair) > 0.0 {
      is_abreast = true
      gaps = @gaps(pair)
      if not gaps.is_empty() and gaps.all(gap => gap.abs() < noise) { break }
      for gap in gaps {
        if gap * widest < 0.0 and min(gap.abs(), widest.abs()) > graze { return (none, none) }
        if gap.abs() > widest.abs() { widest = gap }
        furthest = pair
      }
    }

    arm = Arm.all.min_by(each => step(passed, @end(pair, each)).length())
      else panic("there are two")
    (next, other) = (@end(pair, arm), @link(pair.on(arm.other())))
    if distance(next, other.from, other.to) > clearance { break }
    ahead = pair.advanced(arm)
    if is_abreast and @has(ahead) and @agreement(ahead) < 0.0 {
      turning = (pair, arm)
      break
    }

    (pair, passed) = (ahead, next)
  }

  (furthest.map(far => @fold(start, far, widest > 0.0)), turning)
}

// How far each link of a pair is to the right of the other, as written. That's measured at its ends
// and its middle, wherever those are abreast of the other.
fn Track.gaps(self, pair: Pair) -> List<F64> {
  Arm.all.flat_map(arm => {
    (own, other) = (@link(pair.on(arm)), @link(pair.on(arm.other())))
    places = [0.0, 0.5, 1.0].map(share => own.from.place().mix(own.to.place(), share))
    places.filter_map(place => own.arc.gap(other.arc, place))
  })
}

// The links after a sharp bend that both arms go round together, one inside the other.
fn Track.past_bend(self, pair: Pair, arm: Arm) -> Pair? {
  var ahead = pair.advanced(arm)
  while @agreement(ahead) <= 0.0 {
    if step(@end(pair, arm), @end(ahead, arm.other())).length() > clearance { return none }
    ahead = ahead.advanced(arm.other())
    if not @has(ahead) { return none }
  }

  turns = Arm.all.map(each => @heading(pair, each).cross(@heading(ahead, each)))
  if turns[0] * turns[1] > 0.0 { ahead } else { none }
}

// The links where an arm that turned back gets past that place again, unless it wanders off first.
fn Track.past_barb(self, pair: Pair, arm: Arm, tip: Pair) -> Pair? {
  (point, barb, onward) = (@link(tip.outward).from, @end(pair, arm), @heading(pair, arm.other()))
  var bow = 0.0
  for at in pair.inward + 1..=pair.outward { bow = max(bow, distance(@link(at).from, point, barb)) }

  var ahead = pair.advanced(arm)
  while @has(ahead) {
    if step(barb, @end(ahead, arm)).dot(onward) > 0.0 { return ahead }
    if distance(@end(ahead, arm), point, barb) > bow + clearance { break }
    ahead = ahead.advanced(arm)
  }

  none
}

fn distance(vertex: Vertex, from: Vertex, to: Vertex) -> F64 {
  polyline.distance(from, to, vertex.place())
}

fn step(from: Vertex, to: Vertex) -> Vec2<F64> { to.place() - from.place() }
