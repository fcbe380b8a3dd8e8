// Builds smooth curves through points, for the sample artwork.
import vectors { Vec2, Vec3, vec2, vec3 }
import ./drawing {
  Colour, Curve, Piece, Point, Position, Ramp, Shape, Stop, even_ramp, opaque, unit,
}

pub type Spot = Vec2<F64>

// Red, green and blue, from 0 to 255.
pub type Tint = Vec3<F64>

// A point that a curve goes through, with the colours of its two sides there, as in a Curve.
pub data Knot { spot: Spot, sides: (Tint, Tint), is_corner: Bool = false }

pub fn tint(rgb: Int) -> Tint { vec3(F64(rgb >> 16), F64((rgb >> 8) & 255), F64(rgb & 255)) }

pub fn blend(from: Tint, to: Tint, share: F64) -> Tint { from + (to - from).scale(share) }

// The colour at t in an even gradient from 0 to 1, which keeps its end colours beyond those.
pub fn gradient(colours: [Int], t: F64) -> Tint {
  require colours.size >= 2

  place = t.clamp(0.0, 1.0) * F64(colours.size - 1)
  index = place.floor().to_int_clamped(0, colours.size - 2)
  blend(tint(colours[index]), tint(colours[index + 1]), place - F64(index))
}

pub fn open_curve(knots: [Knot], softness: [F64]) -> Curve { curve(knots, false, softness) }

pub fn closed_curve(knots: [Knot], softness: [F64]) -> Curve { curve(knots, true, softness) }

fn curve(knots: [Knot], is_closed: Bool, softness: [F64]) -> Curve {
  route = route_of(knots, is_closed)
  var distances: List<F64> = [0.0]
  for i in 1..route.size {
    distances.push(distances[i - 1] + (route[i].spot - route[i - 1].spot).length())
  }

  positions =
    distances.map(distance => Position(length(100.0 * distance / distances[route.size - 1])))
  Curve {
    shape: shape(knots, is_closed),
    sides: (
      ramp(positions, route.map(knot => knot.sides.0)),
      ramp(positions, route.map(knot => knot.sides.1)),
    ),
    softness: even_ramp(softness.map(soft => length(soft))),
  }
}

// The knots in the order that they're reached, which for a closed curve ends with the first again.
fn route_of(knots: [Knot], is_closed: Bool) -> List<Knot> {
  knots + knots.first_items(Int(is_closed))
}

pub fn shape(knots: [Knot], is_closed: Bool) -> Shape {
  require knots.size >= 2

  route = route_of(knots, is_closed)
  pieces = List.filled_by(route.size - 1, i => {
    (from, to) = (route[i].spot, route[i + 1].spot)
    handle = (to - from).length() / 3.0
    Piece.cubic(
      point(from + heading(knots, i, is_closed).scale(handle)),
      point(to - heading(knots, (i + 1) % knots.size, is_closed).scale(handle)),
      point(to),
    )
  })

  Shape { start: point(knots[0].spot), pieces, is_closed }
}

// Moves the knots of a closed, clockwise curve outward. Its corners are taken to be sharp points,
// which go further.
pub fn widened(knots: [Knot], distance: F64) -> List<Knot> {
  List.filled_by(knots.size, i => {
    (arriving, leaving) = directions_at(knots, i)
    ahead = heading(knots, i, true)
    outward = if knots[i].is_corner {
      (arriving - leaving).scale(2.0)
    } else {
      vec2(ahead.y, -ahead.x)
    }

    Knot { ..knots[i], spot: knots[i].spot + outward.scale(distance) }
  })
}

// The direction in which the curve passes a knot. At a corner or an end, it has none of its own.
fn heading(knots: [Knot], i: Int, is_closed: Bool) -> Spot {
  if knots[i].is_corner or (not is_closed and (i == 0 or i == knots.size - 1)) {
    return Spot.zero()
  }

  (arriving, leaving) = directions_at(knots, i)
  (arriving + leaving).normalize_or_zero()
}

fn directions_at(knots: [Knot], i: Int) -> (Spot, Spot) {
  (before, after) = (knots[(i - 1).floor_mod(knots.size)], knots[(i + 1) % knots.size])
  (
    (knots[i].spot - before.spot).normalize_or_zero(),
    (after.spot - knots[i].spot).normalize_or_zero(),
  )
}

fn ramp(positions: [Position], tints: [Tint]) -> Ramp<Colour> {
  List.filled_by(tints.size, i => Stop { position: positions[i], value: colour(tints[i]) })
}

fn colour(of: Tint) -> Colour { [level(of.x), level(of.y), level(of.z), opaque] }

fn level(channel: F64) -> u8 { u8(channel.round().to_int_clamped(0, 255)) }

fn point(spot: Spot) -> Point { Point { x: length(spot.x), y: length(spot.y) } }

// Rounds to a hundredth, to keep a sample's text short.
fn length(value: F64) -> Int {
  ((100.0 * value).round().to_int() else panic("a sample is finite")) * (unit / 100)
}
