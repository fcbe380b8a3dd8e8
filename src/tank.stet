// The tank that the samples are painted on, and its glossy base coat. Its nose is on the left.
import math { pi }
import vectors { vec2 }
import ./drawing { Canvas, Curve, Drawing, unit }
import ./sketch { Knot, Spot, Tint, blend, closed_curve, gradient, open_curve }

const canvas = Canvas { width: 1200 * unit, height: 600 * unit }

const outline = [
  (60.0, 340.0),
  (105.0, 175.0),
  (270.0, 68.0),
  (510.0, 62.0),
  (790.0, 150.0),
  (1030.0, 290.0),
  (1140.0, 410.0),
  (1120.0, 480.0),
  (1040.0, 510.0),
  (850.0, 532.0),
  (500.0, 548.0),
  (220.0, 535.0),
  (95.0, 470.0),
]

// A paint's shades, from its deepest shadow to its brightest.
pub type Shades = [Int; 4]

pub fn drawing_of(take curves: List<Curve>) -> Drawing {
  Drawing { canvas, tank: sketch.shape(rim_knots(0.0, _ => Tint.zero()), true), curves }
}

// A point on the flank. u runs from 0 at the nose to 1 at the tail, and v from about -1 at the top
// to 1 at the bottom.
pub fn on_flank(u: F64, v: F64) -> Spot {
  top = 60.0 + 900.0 * (u - 0.28) * (u - 0.28) * if u < 0.28 { 1.3 } else { 0.68 }
  bottom = 548.0 - 110.0 * (u - 0.36) * (u - 0.36)
  vec2(60.0 + 1085.0 * u, top + (bottom - top) * (v + 1.0) / 2.0)
}

// A paint's colour at a point, under a light that's above the front of the tank.
pub fn shade(shades: Shades, spot: Spot) -> Tint {
  gradient(shades, 0.95 - vec2((spot.x - 400.0) / 1350.0, (spot.y - 150.0) / 520.0).length())
}

// A curve just outside the outline, which darkens the tank where it turns away.
pub fn rim(colour_at: fn(Spot) -> Tint) -> Curve { closed_curve(rim_knots(0.01, colour_at), [0.0]) }

fn rim_knots(growth: F64, colour_at: fn(Spot) -> Tint) -> List<Knot> {
  outline.map(((x, y)) => {
    spot = vec2(x + (x - 600.0) * growth, y + (y - 350.0) * growth)
    Knot { spot, sides: (colour_at(spot), colour_at(spot)) }
  })
}

// A line along the flank. `knot_at` is given how far along it is, from 0 to 1.
pub fn stroke(softness: [F64], knot_at: fn(F64) -> Knot) -> Curve {
  open_curve(List.filled_by(13, i => knot_at(F64(i) / 12.0)), softness)
}

// A reflection that's pointed at both ends, and is `girth` thick at the middle.
pub data Glint { from: F64, to: F64, v: F64, girth: F64, softness: F64 }

pub fn Glint.curve(self, around: fn(Spot) -> Tint) -> Curve {
  white = sketch.tint(0xffffff)
  knots = List.filled_by(16, i => {
    (t, is_upper) = (F64(min(i, 16 - i)) / 8.0, i < 8)
    swell = (pi * t.pow(0.7)).sin()
    spot =
      on_flank(@from + (@to - @from) * t, @v + @girth * swell * if is_upper { -0.5 } else { 0.5 })
    under = around(spot)
    inside = blend(under, white, 0.2 + swell * if is_upper { 0.8 } else { 0.45 })
    Knot { spot, sides: (inside, blend(under, white, 0.16 * swell)), is_corner: i % 8 == 0 }
  })

  closed_curve(knots, [@softness])
}

// The rim, a sheen on the shoulder, a reflected window, and light that bounces up from the road.
pub fn base_coat(shades: Shades) -> List<Curve> {
  [
    rim(spot => shade(shades, spot).scale(0.3)),
    stroke([0.0], t => {
      spot = on_flank(0.1 + 0.8 * t, -0.88)
      lit = shade(shades, spot).scale(0.5 + 0.5 * (pi * t).sin())
      Knot { spot, sides: (lit, lit) }
    }),
    Glint { from: 0.12, to: 0.5, v: -0.72, girth: 0.13, softness: 1.5 }.curve(
      spot => shade(shades, spot)
    ),
    Glint { from: 0.54, to: 0.78, v: -0.72, girth: 0.07, softness: 1.5 }.curve(
      spot => shade(shades, spot)
    ),
    stroke([5.0, 2.0, 5.0], t => {
      spot = on_flank(0.16 + 0.76 * t, 0.88)
      dark = shade(shades, spot).scale(0.5)
      Knot { spot, sides: (dark, blend(dark, sketch.tint(shades[3]), 0.55 * (pi * t).sin())) }
    }),
  ]
}
