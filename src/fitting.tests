// Curves that are fitted against a cubic, on either side, paint nothing beyond it.
import random { Rng }
import vectors { Vec2, vec2 }
import ./parser
import ./png { Image }
import ./render
import ./sizing { Dimensions }

type Cubic = [Vec2<F64>; 4]

// This is the cubic's point at t if u and v are t too.
fn blossom(cubic: Cubic, t: F64, u: F64, v: F64) -> Vec2<F64> {
  [a, b, c, d] = cubic
  (e, f, g) = (a.mix(b, t), b.mix(c, t), c.mix(d, t))
  e.mix(f, u).mix(f.mix(g, u), v)
}

fn stretch_of(cubic: Cubic, from: F64, to: F64) -> Cubic {
  [
    blossom(cubic, from, from, from),
    blossom(cubic, from, from, to),
    blossom(cubic, from, to, to),
    blossom(cubic, to, to, to),
  ]
}

// Moves each point of a cubic down by depth * (t - at)², so that it only meets the original at
// `at`.
fn bowed(cubic: Cubic, at: F64, depth: F64) -> Cubic {
  (p, q) = (-at, 1.0 - at)
  drops = [p * p, (p * p + 2.0 * p * q) / 3.0, (q * q + 2.0 * p * q) / 3.0, q * q]
  var moved = cubic
  for k, drop in drops { moved[k].y += depth * drop }
  moved
}

// A canvas of 400 by 400 has a large closed curve, whose top is `edge`. That runs from left to
// right, between 20 and 240 down. If `is_turned`, x and y are swapped in the drawing.
type Scene { edge: Cubic, is_turned: Bool, size: Dimensions }

fn any_scene(edit rng: Rng) -> Scene {
  var edge = [vec2(0.0, 0.0); 4]
  for k, x in [40, rng.between(40, 360), rng.between(40, 360), 360] {
    edge[k] = vec2(F64(x), F64(10 * rng.between(2, 24)))
  }

  Scene {
    edge,
    is_turned: rng.chance(0.5),
    size: Dimensions { width: rng.between(3, 50), height: rng.between(3, 50) },
  }
}

fn Scene.drawn(self, point: Vec2<F64>) -> Vec2<F64> {
  if @is_turned { vec2(point.y, point.x) } else { point }
}

// A path along a cubic, and then straight to each of `corners`.
fn Scene.path(self, cubic: Cubic, corners: [Vec2<F64>]) -> Text {
  points = (cubic.list() + corners).map(point => @drawn(point))
  words = points.map(point => "{point.x.to_fixed(6)},{point.y.to_fixed(6)}")
  "M {words[0]} C {words[1..4].join(" ")} {words[4..].map(word => "L {word}").join(" ")}"
}

// The closed curve is red inside and green outside. It comes first, or after the other curves.
fn Scene.painted(self, others: [Text], edit rng: Rng) -> Image {
  outline = @path(@edge, [vec2(@edge[3].x, 900.0), vec2(@edge[0].x, 900.0)])
  var curves = others + ["curve {outline} Z inside #f00 outside #0f0"]
  rng.shuffle(edit curves)

  // The speck paints nothing. It fixes the way the design leans, which decides a centre on a curve.
  speck = "curve M -900,-900 L -900,-900 left #000 right #000"
  render.render(parser.parse("canvas 400 400 {speck} {curves.join(" ")}"), @size, :unblurred)
}

// A stretch of the edge, in either direction.
fn Scene.any_stretch(self, edit rng: Rng) -> Cubic {
  from = rng.below(12)
  to = (from + rng.between(1, 12)) % 13
  stretch_of(@edge, F64(from) / 12.0, F64(to) / 12.0)
}

// A curve that touches the edge from one side, and has that side's colour wherever it should show.
fn Scene.any_hidden_curve(self, edit rng: Rng) -> Text {
  (colour, level, depth) = if rng.chance(0.5) { ("#f00", 380.0, 1.0) } else { ("#0f0", 5.0, -1.0) }
  stretch = @any_stretch(edit rng)
  tangent = bowed(stretch, rng.float(), depth * 15.0 * rng.float())
  (end, away) = (stretch[3], vec2(stretch[3].x, level))
  back = [away, vec2(stretch[0].x, level)]
  (open, closed) = ("left {colour} right {colour}", "Z inside {colour} outside {colour}")
  match rng.below(6) {
    0 => "curve {@path(stretch, [])} left #ff0 right #0ff"
    1 => "curve {@path(stretch, [away])} {open}"
    2 => "curve {@path([end; 4], [away])} {open}"
    3 => "curve {@path(stretch, back)} {closed}"
    4 => "curve {@path(tangent, [])} {open}"
    else => "curve {@path(tangent, back)} {closed}"
  }
}

test "curves that touch a cubic, at a point or along a stretch, change no pixel beyond it" (
  seed: u16,
) {
  set_time_limit(120s)
  var rng = random.new(seed)
  for _ in 0..10 {
    scene = any_scene(edit rng)
    others = List.filled_by(rng.between(1, 4), _ => scene.any_hidden_curve(edit rng))
    expect scene.painted(others, edit rng) == scene.painted([], edit rng)
  }
}

// The scene is moved to put their tip on a pixel's centre, where it ties both ways.
test "two strokes that make a tip on a cubic, with one on each side, change no pixel" (seed: u16) {
  set_time_limit(120s)
  var rng = random.new(seed)
  for _ in 0..10 {
    var scene = any_scene(edit rng)
    at = F64(rng.between(1, 11)) / 12.0
    pixel = scene.drawn(vec2(400.0 / F64(scene.size.width), 400.0 / F64(scene.size.height)))
    point = blossom(scene.edge, at, at, at)
    tip = point.over(pixel).map(each => each.floor() + 0.5) * pixel
    for edit control in scene.edge { control = control + tip - point }
    strokes = [("#f00", 1.0), ("#0f0", -1.0)].map(((colour, way)) => {
      path = if rng.chance(0.3) {
        scene.path([tip; 4], [tip + vec2(0.0, 100.0 * way)])
      } else {
        stretch = stretch_of(scene.edge, at, [0.05, 0.95][rng.below(2)])
        scene.path(bowed(stretch, 0.0, 300.0 * way * rng.float()), [])
      }

      "curve {path} left {colour} right {colour}"
    })

    expect scene.painted(strokes, edit rng) == scene.painted([], edit rng)
  }
}

// The inner curve has the same edge in other pieces, and lacks only a small corner.
test "the inner of two curves doesn't paint outside the outer, however alike they are" (seed: u16) {
  set_time_limit(120s)
  var rng = random.new(seed)
  for _ in 0..10 {
    scene = any_scene(edit rng)
    (joint, notch) = (rng.float(), F64(rng.between(1, 12)) / F64(rng.between(1, 10)))
    corners = [vec2(360.0, 900.0 - notch), vec2(360.0 - notch, 900.0), vec2(40.0, 900.0)]
    rest = scene.path(stretch_of(scene.edge, joint, 1.0), corners)
    path = scene.path(stretch_of(scene.edge, 0.0, joint), [])
      + rest[(rest.find('C') else panic("it has a cubic"))..]
    inner = "curve {path} Z inside #f00 outside #ff0"
    expect scene.painted([inner], edit rng) == scene.painted([], edit rng)
  }
}

const red: [u8; 3] = [255, 0, 0]
const green: [u8; 3] = [0, 255, 0]
const blue: [u8; 3] = [0, 0, 255]

// Whether a pixel's centre is in a box that's grown by `spare` of a pixel on each side.
fn Scene.is_in_box(self, x: Int, y: Int, corners: [Vec2<F64>; 2], spare: F64) -> Bool {
  pixel = vec2(400.0 / F64(@size.width), 400.0 / F64(@size.height))
  (a, b) = (@drawn(corners[0]), @drawn(corners[1]))
  (low, high) = (a.over(pixel).min(b.over(pixel)), a.over(pixel).max(b.over(pixel)))
  low.x - spare < F64(x) + 0.5 < high.x + spare and low.y - spare < F64(y) + 0.5 < high.y + spare
}

test "a closed curve along a stretch of a cubic fills right up to it, and no further" (seed: u16) {
  set_time_limit(120s)
  var rng = random.new(seed)
  for _ in 0..10 {
    scene = any_scene(edit rng)
    stretch = scene.any_stretch(edit rng)
    (name, around, level, past) = if rng.chance(0.5) {
      ("#f00", red, 380.0, -900.0)
    } else {
      ("#0f0", green, 5.0, 900.0)
    }

    path = scene.path(stretch, [vec2(stretch[3].x, level), vec2(stretch[0].x, level)])
    alone = scene.painted([], edit rng)
    both = scene.painted(["curve {path} Z inside #00f outside {name}"], edit rng)

    // The blue curve has all of this box that's on its side of the edge.
    box = [vec2(stretch[0].x, level), vec2(stretch[3].x, past)]
    for y in 0..both.height {
      for x in 0..both.width {
        (was, now) = (alone.pixel(x, y)[..3], both.pixel(x, y)[..3])
        expect if now == blue {
          was == around and scene.is_in_box(x, y, box, 0.25)
        } else {
          now == was and not (was == around and scene.is_in_box(x, y, box, -0.25))
        }
      }
    }
  }
}
