// Invents polished chrome, which reflects a sky, a range of hills and the road below them.
import math { pi, tau }
import random { Rng }
import ./drawing { Curve }
import ./sketch { Knot, Spot, Tint, blend, closed_curve, gradient, tint }
import ./tank { Glint }

// `sky` runs from the zenith to the horizon, and `land` from the horizon to the road.
type Scene { sky: [Int; 4], land: [Int; 4] }

const scenes = [
  Scene {
    sky: [0x0c2c78, 0x3878d8, 0xa8d4f8, 0xffffff],
    land: [0x0c0806, 0x54341c, 0xc09460, 0xf8ecd4],
  },
  Scene {
    sky: [0x1c1450, 0x7848a8, 0xf89880, 0xfff4d0],
    land: [0x0a0410, 0x381c40, 0x986878, 0xe8d0d0],
  },
  Scene {
    sky: [0x20262e, 0x687484, 0xc8d2dc, 0xffffff],
    land: [0x040506, 0x282c34, 0x808894, 0xe4eaf0],
  },
]

// The horizon is a sum of these, each of which goes up and down `cycles` times along the tank.
type Ripple { cycles: F64, height: F64, phase: F64 }

const horizon_knots = 48
const road_knots = 16

pub fn invent(edit rng: Rng) -> List<Curve> {
  scene = scenes[rng.below(scenes.size)]
  ripples = [(1.3, 0.09), (3.1, 0.05), (6.7, 0.03), (12.0, 0.014)].map(((cycles, height)) => {
    Ripple { cycles: cycles * (0.8 + 0.4 * rng.float()), height, phase: tau * rng.float() }
  })

  var curves: List<Curve> = [
    tank.rim(
      spot => blend(tint(scene.sky[0]), tint(scene.land[1]), (spot.y / 550.0).powi(2)).scale(0.6)
    ),
    tank.stroke([0.0], t => {
      lit = gradient(scene.sky, 0.25 * (pi * t).sin())
      Knot { spot: tank.on_flank(0.1 + 0.8 * t, -0.88), sides: (lit, lit) }
    }),
    scene.land_curve(ripples),
    Glint { from: 0.12, to: 0.4 + 0.15 * rng.float(), v: -0.7, girth: 0.14, softness: 1.0 }.curve(
      _ => gradient(scene.sky, 0.33)
    ),
    Glint { from: 0.6, to: 0.82, v: -0.7, girth: 0.08, softness: 1.0 }.curve(
      _ => gradient(scene.sky, 0.33)
    ),
  ]

  for (v, height) in [(-0.46, 0.52), (-0.33, 0.66)] {
    from = 0.1 + 0.4 * rng.float()
    cloud = Glint { from, to: from + 0.36, v, girth: 0.06, softness: 4.0 }
    curves.push(cloud.curve(_ => gradient(scene.sky, height)))
  }

  from = 0.2 + 0.2 * rng.float()
  curves.push(
    Glint { from, to: from + 0.38, v: 0.56, girth: 0.05, softness: 1.0 }.curve(
      _ => gradient(scene.land, 0.66)
    )
  )
  curves
}

// The land is a closed shape, since on a rounded tank the horizon bends down to meet the road.
fn Scene.land_curve(self, ripples: [Ripple]) -> Curve {
  horizon = List.filled_by(horizon_knots + 1, i => {
    t = (1.0 - (pi * F64(i) / F64(horizon_knots)).cos()) / 2.0
    hills = ripples.sum(ripple => ripple.height * (tau * ripple.cycles * t + ripple.phase).sin())
    Knot {
      spot: tank.on_flank(0.03 + 0.93 * t, 0.25 + (0.7 * hills - 0.22) * fullness(t)),
      sides: (tint(@land[0]), gradient(@sky, 0.55 + 0.45 * fullness(t))),
    }
  })

  road = List.filled_by(road_knots - 1, i => {
    t = (1.0 + (pi * F64(i + 1) / F64(road_knots)).cos()) / 2.0
    Knot {
      spot: tank.on_flank(0.03 + 0.93 * t, 0.25 + 0.63 * fullness(t)),
      sides: (
        gradient(@land, fullness(t).pow(1.3)),
        blend(gradient(@sky, 0.55), tint(@land[0]), 0.6 * fullness(t)),
      ),
    }
  })

  closed_curve(horizon + road, [0.5, 0.5, 1.5, 2.5, 0.5])
}

// The height of a half circle, which is 0 at t = 0 and at t = 1.
fn fullness(t: F64) -> F64 { 2.0 * (t * (1.0 - t)).sqrt() }
