// A pixel beside a tip has the colour of the side that it's on. In these drawings a white lick runs
// off a black picture, so no colour can get around it, and only a wrong pin can make a grey.
import random { Rng }
import vectors { Vec2, vec2 }
import ./helpers/painting { painted }
import ./png { Image }
import ./sizing { Dimensions }

fn grey_pixels(image: Image) -> Int {
  image.bytes.chunks(4).list().count(pixel => 0 < pixel[0] < 255)
}

test "a spike whose tip is right on a row of centres doesn't glow, as one curve or as two" {
  set_time_limit(120s)
  curves = each(
    "curve M 160,200 L 100,51 L 40,200 left #fff right #000",
    "curve M 40,200 L 100,51 left #000 right #fff curve M 100,51 L 160,200 left #000 right #fff",
  )
  image = painted("canvas 400 200 {curves}", 1000, 500)
  expect [image.pixel(249, 127)[0], image.pixel(250, 100)[0], image.pixel(250, 200)[0]]
    == [0, 0, 255]
  expect grey_pixels(image) == 0
}

test "a lick whose cubics meet in a cusp doesn't glow" {
  set_time_limit(120s)
  lick = "curve M 0,140 C 72,141 184,106 253,91 C 184,106 141,35 0,60 left #fff right #000"
  expect grey_pixels(painted("canvas 400 200 {lick}", 1000, 500)) == 0
}

// The generated test below found each of these.
test "licks with barbs, sharp bends, or arms that only one column sees cross don't glow" {
  (width, height, path) = each(
    (
      23,
      20,
      "M 81.23,27.002568 L 21.23,27 L 33.23,26.997432 L 23.23,26.994864 L 25.23,26.992296"
        + " L 23.48,26.990049 L 23.23,26.989728 L 33.23,26.98716 L 23.23,26.984592 L 81.23,26.982023",
    ),
    (
      19,
      6,
      "M -31.596439,-9.713388 L 18.742165,32.971797 L 11.578947,32.14215"
        + " L 18.702637,32.958574 L -31.60645,-9.701581",
    ),
    (
      11,
      19,
      "M 50.668413,56.989073 L 6.26272,13.720905 L 9.090909,13.684211 L 6.266149,13.721999"
        + " L 50.669537,56.987921",
    ),
    (
      4,
      18,
      "M 2.562959,-24.24683 C 9.501032,-22.762269 13.838361,-19.416037 16.420492,-15.028618"
        + " C 24.166886,-1.866361 16.116505,20.666575 15.099135,30.417095"
        + " C 14.90535,32.274337 14.966731,33.667818 15.441048,34.444444"
        + " C 11.646513,28.231433 34.279865,-17.460266 15.822544,-27.916236",
    ),
    (
      21,
      3,
      "M 30.238095,80 C 12.238095,51 36.238095,21 35.238095,20"
        + " C 35.988095,20.75 22.675595,37.8125 23.610384,58.53125"
        + " C 23.92198,65.4375 25.816609,72.75 30.34278,80",
    ),
  )
  sides = "left #000 right #fff"
  expect grey_pixels(painted("canvas 40 40 curve {path} {sides}", width, height)) == 0
}

// The next test draws on a canvas of 40 by 40. A path is a list of pieces, each of which has its
// start, any handles and its end. Each has its tip at 0,0 and its ends at x = `reach`, crosses
// itself nowhere, and has the lick on its right.
type Piece = List<Vec2<F64>>

const reach = 60.0

// De Casteljau's construction.
fn halves(piece: Piece, t: F64) -> [Piece; 2] {
  var level = copy piece, first = Piece(), second = Piece()
  while not level.is_empty() {
    first.push(level[0])
    second.insert(0, level[level.size - 1])
    level = List.filled_by(level.size - 1, i => level[i].mix(level[i + 1], t))
  }

  [first, second]
}

fn lines_through(points: [Vec2<F64>]) -> List<Piece> {
  List.filled_by(points.size - 1, i => copy points[i..i + 2])
}

// From a thousandth of the limit up to it.
fn any_width(edit rng: Rng, limit: F64) -> F64 { limit * (0.001).pow(rng.float()) }

// Two straight arms, from a hair's breadth apart to nearly opposite.
fn any_corner(edit rng: Rng) -> List<Piece> {
  (low, high) = (any_width(edit rng, 200.0), -any_width(edit rng, 200.0))
  lines_through([vec2(reach, low), vec2(0.0, 0.0), vec2(reach, high)])
}

// Several tips side by side, with notches between them.
fn any_comb(edit rng: Rng) -> List<Piece> {
  pitch = any_width(edit rng, 0.5)
  teeth = List.filled_by(2 * rng.between(1, 3) + 1, i => {
    vec2(F64(if i % 2 == 0 { rng.below(3) } else { rng.between(4, 12) }), -pitch * F64(i))
  })

  tip = teeth.min_by(tooth => tooth.x) else panic("it has teeth")
  ends = [pitch, -pitch * F64(teeth.size)].map(y => vec2(reach, y - tip.y))
  lines_through([ends[0]] + teeth.map(tooth => tooth - tip) + [ends[1]])
}

// A thin spike that bends back on itself, as a hook does.
fn any_hook(edit rng: Rng) -> List<Piece> {
  (bend, width) = (vec2(-F64(rng.between(2, 12)), F64(rng.between(1, 4))), any_width(edit rng, 0.3))
  end = vec2(reach, bend.y)
  inner = [bend + bend.scale(-width / bend.y), end - vec2(0.0, width)]
  lines_through([end, bend, vec2(0.0, 0.0), inner[0] + vec2(width, 0.0), inner[1]])
}

// Two cubics that curl together. They meet in a cusp, at an angle, or at a flat that's barely
// there.
fn any_curl(edit rng: Rng) -> List<Piece> {
  handles =
    [rng.between(0, 30), rng.between(30, 50)].map(x => vec2(F64(x), F64(rng.between(-x, x))))
  low = [vec2(0.0, 0.0)] + handles + [vec2(reach, F64(rng.between(-30, 30)))]
  (flat, opens_at) = ([0.0, 0.0, any_width(edit rng, 0.05)][rng.below(3)], rng.between(1, 3))
  width = any_width(edit rng, 20.0)
  high = List.filled_by(4, k => low[k] - vec2(0.0, flat + if k >= opens_at { width } else { 0.0 }))
  [low.reversed(), [low[0], high[0]], high]
}

// One cubic that turns back on itself, in a cusp or a very tight bend.
fn any_hairpin(edit rng: Rng) -> List<Piece> {
  (width, round) = (any_width(edit rng, 20.0), F64(rng.below(2)) * any_width(edit rng, 0.5))
  (end, handle) = (width + round, round / 3.0 - width)
  [[vec2(reach, end), vec2(-reach / 3.0, handle), vec2(-reach / 3.0, -handle), vec2(reach, -end)]]
}

// A lick that points any way, and whose tip is often on a row or a column of centres.
fn any_lick(edit rng: Rng, size: Dimensions) -> List<Piece> {
  var pieces = match rng.below(7) {
    0 => any_corner(edit rng)
    1 => any_comb(edit rng)
    2 => any_hairpin(edit rng)
    3 => any_hook(edit rng)
    else => any_curl(edit rng)
  }

  for _ in 0..rng.below(3) {
    at = rng.below(pieces.size)
    [first, second] = halves(pieces[at], F64(rng.between(1, 7)) / 8.0)
    pieces[at] = second
    pieces.insert(at, first)
  }

  tip = [size.width, size.height].map(side => {
    (F64(rng.between(1, side - 2)) + if rng.chance(0.6) { 0.5 } else { rng.float() }) * 40.0
      / F64(side)
  })

  angle =
    (if rng.chance(0.4) { 90.0 * F64(rng.below(4)) } else { 360.0 * rng.float() }).to_radians()
  pieces.map(
    piece => piece.map(point => point.rotate(vec2(angle.cos(), angle.sin())) + vec2(tip[0], tip[1]))
  )
}

fn words_of(points: [Vec2<F64>]) -> Text {
  points.map(point => "{point.x.to_fixed(6)},{point.y.to_fixed(6)}").join(" ")
}

// As one curve or several, in any order, and each in either direction.
fn any_writing(lick: [Piece], edit rng: Rng) -> Text {
  var strokes = List<List<Piece>>()
  for piece in lick {
    if piece.all(point => words_of([point]) == words_of(piece[..1])) { continue }
    if strokes.is_empty() or rng.chance(0.3) { strokes.push([]) }
    strokes[strokes.size - 1].push(piece)
  }

  rng.shuffle(edit strokes)
  strokes
    .map(stroke => {
      (pieces, sides) = if rng.chance(0.5) {
        (copy stroke, "left #000 right #fff")
      } else {
        (stroke.reversed().map(piece => piece.reversed()), "left #fff right #000")
      }

      rest = pieces.map(piece => "{if piece.size == 2 { "L" } else { "C" }} {words_of(piece[1..])}")
      "curve M {words_of(pieces[0][..1])} {rest.join(" ")} {sides}"
    })
    .join(" ")
}

// Whether a point is in a polygon, unless it's within a tenth of a pixel of its outline.
fn is_inside(point: Vec2<F64>, corners: [Vec2<F64>]) -> Bool? {
  var is_in = false
  for i, from in corners {
    step = corners[(i + 1) % corners.size] - from
    share = ((point - from).dot(step) / max(step.length_squared(), 1e-20)).clamp(0.0, 1.0)
    if (from + step.scale(share) - point).length() < 0.1 { return none }
    if (from.y < point.y) != (corners[(i + 1) % corners.size].y < point.y)
        and from.x + step.x * (point.y - from.y) / step.y < point.x {
      is_in = not is_in
    }
  }

  is_in
}

test "every pixel has its own side's colour, however a lick is shaped, placed and written" (
  seed: u16,
) {
  set_time_limit(120s)
  var rng = random.new(seed)
  for _ in 0..10 {
    size = Dimensions { width: rng.between(3, 24), height: rng.between(3, 24) }
    lick = any_lick(edit rng, size)
    curves = any_writing(lick, edit rng)
    image = painted("canvas 40 40 {curves}", size.width, size.height)
    Log.line("at {size.width} by {size.height}: {curves}")
    expect grey_pixels(image) == 0

    scale = vec2(F64(size.width), F64(size.height)).scale(1.0 / 40.0)
    corners = lick.flat_map(piece => {
      steps = if piece.size == 2 { 1 } else { 64 }
      List.filled_by(steps + 1, i => halves(piece, F64(i) / F64(steps))[1][0] * scale)
    })

    for y in 0..size.height {
      for x in 0..size.width {
        is_white = is_inside(vec2(F64(x) + 0.5, F64(y) + 0.5), corners) else continue
        expect image.pixel(x, y)[0] == if is_white { 255 } else { 0 }
      }
    }
  }
}
