// Invents hot rod flames: a pinstripe, the flame inside it, and a hotter core inside that.
import math { pi, tau }
import random { Rng }
import ./drawing { Curve }
import ./sketch { Knot, Spot, Tint, blend, closed_curve, gradient, tint }
import ./tank { Shades }

// `fire` runs from the hottest colour to that of the tips.
type Scheme { base: Shades, fire: [Int; 5], pinstripe: Int }

const schemes = [
  Scheme {
    base: [0x020208, 0x0a1030, 0x16307a, 0x4a7ae0],
    fire: [0xfffbe0, 0xffe030, 0xff9410, 0xf03808, 0xa00818],
    pinstripe: 0x70d8ff,
  },
  Scheme {
    base: [0x080002, 0x38020c, 0x900a1c, 0xf04048],
    fire: [0xffffff, 0xfff4a0, 0xffd030, 0xff9818, 0xf86010],
    pinstripe: 0x200004,
  },
  Scheme {
    base: [0x020203, 0x0c0c12, 0x24262e, 0x666c7c],
    fire: [0xffffff, 0xb0f4ff, 0x30b8ff, 0x2058f0, 0x6018c0],
    pinstripe: 0xf0f4ff,
  },
  Scheme {
    base: [0x05010a, 0x1e0838, 0x501888, 0xa858e8],
    fire: [0xffffe8, 0xf0ff70, 0x90f030, 0x18c060, 0x087868],
    pinstripe: 0xffa020,
  },
]

// Each tongue keeps to its own lane, and one wave bends them all, so they never cross. `roots` has
// the depth of the notch above each tongue, and of the one below the last. All are measured in u.
type Fire { tongues: List<Tongue>, roots: List<F64>, phase: F64, waves: F64 }
type Tongue { tip: F64, curl: F64 }

// A point on the flank, before the wave bends it.
type Place { u: F64, v: F64, is_tip: Bool = false }

// The lanes cover the flank from `top` to `bottom` in v, and the outer ones begin at `head` in u.
const head = 0.14
const top = -0.52
const bottom = 0.72

// Where knots go on the way from a notch to a tip. They're closer together around the notch.
const stations = [0.0, 0.012, 0.045, 0.11, 0.2, 0.3, 0.4, 0.5, 0.6, 0.7, 0.8, 0.88, 0.95, 1.0]

const stripe_width = 2.6

pub fn invent(edit rng: Rng) -> List<Curve> {
  scheme = schemes[rng.below(schemes.size)]
  fire = Fire.invent(edit rng)
  stripe = tint(scheme.pinstripe)
  body = fire.knots(0.0, 1.0, u => (gradient(scheme.fire, 0.2 + u), stripe))
  core = fire.knots(
    0.05,
    0.72,
    u => (gradient(scheme.fire, 1.1 * u - 0.1), gradient(scheme.fire, 0.06 + u)),
  )
  edging = sketch.widened(body, stripe_width).map(knot => {
    shadow = tank.shade(scheme.base, knot.spot).scale(0.7)
    Knot { ..knot, sides: (stripe, blend(shadow, tint(scheme.fire[4]), 0.12)) }
  })

  tank.base_coat(scheme.base)
    + [closed_curve(edging, [0.0]), closed_curve(body, [0.0]), closed_curve(core, [2.0])]
}

fn Fire.invent(edit rng: Rng) -> Fire {
  (count, stagger) = (rng.between(4, 6), rng.below(2))
  tongues = List.filled_by(count, i => {
    length = if i % 2 == stagger { 0.8 } else { 0.58 }
    Tongue { tip: length + 0.14 * rng.float(), curl: if rng.chance(0.5) { 0.6 } else { -0.6 } }
  })

  roots =
    List.filled_by(count + 1, i => if i % count == 0 { head } else { 0.18 + 0.2 * rng.float() })
  Fire { tongues, roots, phase: tau * rng.float(), waves: 2.2 + 0.8 * rng.float() }
}

// The outline of the fire, clockwise, narrowed by `inset` in v, and with its tongues cut to `reach`
// of their length. `sides_at` is given each knot's u.
fn Fire.knots(self, inset: F64, reach: F64, sides_at: fn(F64) -> (Tint, Tint)) -> List<Knot> {
  var places = List<Place>()
  for lane in 0..@tongues.size {
    places.append(@tongue_side(lane, lane, inset, reach))
    places.append(@tongue_side(lane, lane + 1, inset, reach)[1..stations.size - 1].reversed())
  }

  // The fire's head is half an ellipse, from the last notch round to the first.
  for step in 0..6 {
    angle = pi * F64(step) / 6.0
    places.push(Place {
      u: head - (0.115 - 0.4 * inset) * angle.sin(),
      v: (top + bottom) / 2.0 + ((bottom - top) / 2.0 - inset) * angle.cos(),
    })
  }

  places.map(place => {
    sway = 0.3 * (place.u - head).clamp(0.0, 0.45)
      * (tau * @waves * place.u + @phase + 1.6 * place.v).sin()
    Knot {
      spot: tank.on_flank(place.u, place.v + sway),
      sides: sides_at(place.u),
      is_corner: place.is_tip,
    }
  })
}

// One side of a tongue, from the notch above or below it to its tip.
fn Fire.tongue_side(self, lane: Int, notch: Int, inset: F64, reach: F64) -> List<Place> {
  tongue = @tongues[lane]
  half = (bottom - top) / F64(2 * @tongues.size)
  (middle, side) = (top + half * F64(2 * lane + 1), if notch == lane { -1.0 } else { 1.0 })
  is_outer = notch % @tongues.size == 0
  root = @roots[notch] - if is_outer { 0.0 } else { 0.25 * inset }
  stations.map(t => {
    u = root + (tongue.tip * reach - root) * t
    rounding = (1.0 - (1.0 - min(t / 0.11, 1.0)).powi(2)).sqrt()
    width = if is_outer {
      half * (1.0 - 0.4 * t) - inset
    } else {
      half - (0.36 * half + inset) * rounding
    }

    curl = tongue.curl * half * (u / tongue.tip).powi(6) * t
    Place { u, v: middle + curl + side * width * (1.0 - t.powi(3)), is_tip: t == 1.0 }
  })
}
