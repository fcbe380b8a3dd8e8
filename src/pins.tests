import ./helpers/framed { Framed }
import ./helpers/polygons { Corner, is_in_polygon, path_through, point_text }
import ./picture { Picture }
import ./plain as relaxation

fn sketch(width: Int, height: Int, curves: Str) -> Text {
  framed = Framed(width, height, curves)
  framed.sketch(pin_curves(framed.curves, framed.frame))
}

test "left and right are those of someone who travels along the curve" {
  expect sketch(4, 2, "curve M 2 0 L 2 2 left #100 right #200") == ".21. .21."
  expect sketch(4, 2, "curve M 2 2 L 2 0 left #100 right #200") == ".12. .12."
  expect sketch(2, 4, "curve M 0 2 L 2 2 left #100 right #200") == ".. 11 22 .."
  expect sketch(2, 4, "curve M 2 2 L 0 2 left #100 right #200") == ".. 22 11 .."
}

test "a closed curve's inside doesn't depend on the way that it runs" {
  path = each("M 1 1 L 4 1 L 4 4 L 1 4 Z", "M 1 1 L 1 4 L 4 4 L 4 1 Z")
  expect sketch(5, 5, "curve {path} inside #100 outside #200") == ".222. 21112 21.12 21112 .222."
}

test "colours change along a curve" {
  expect sketch(4, 2, "curve M 0 1 L 4 1 left #000 #800 right #f00 #700") == "1357 eca8"
}

test "a curve on the canvas's edge pins the pixels beside it, and one beyond doesn't" {
  expect sketch(3, 1, "curve M 0 0 L 0 1 left #100 right #200") == "1.."
  expect sketch(3, 1, "curve M 3 0 L 3 1 left #100 right #200") == "..2"
  expect sketch(3, 1, "curve M 4 0 L 4 1 left #100 right #200") == "..."
}

test "the nearest curve wins a pixel, and the later of two open ones wins a tie" {
  first = "curve M 1 0 L 1 1 left #100 right #200"
  expect sketch(3, 1, "{first} curve M 1.9 0 L 1.9 1 left #300 right #400") == "243"
  expect sketch(3, 1, "{first} curve M 2.1 0 L 2.1 1 left #300 right #400") == "213"
  expect sketch(3, 1, "{first} curve M 1 0 L 1 1 left #300 right #400") == "43."
}

test "curves that lie along a closed one don't paint through it" {
  small = "curve M 2 -1 L 4 -1 L 4 2 L 2 2 Z inside #100 outside #200"
  for (other, expected) in [
    ("curve M 2 -1 L 2 2 left #300 right #400", ".2112."),
    ("curve M 2 -2 L 9 -2 L 9 3 L 2 3 Z inside #300 outside #400", ".4112."),
    ("curve M 2 -1 L -5 -1 L -5 2 L 2 2 Z inside #300 outside #400", ".3112."),
  ] {
    expect sketch(6, 1, "{small} {other}") == expected
    expect sketch(6, 1, "{other} {small}") == expected
  }
}

// Corners are in quarter pixels.
const quarters = 4

type Quarter = Int where -8 <= it <= 72

fn corners_of(start: (Quarter, Quarter), rest: [(Quarter, Quarter)]) -> List<Corner> {
  ([start] + rest).map(((x, y)) => (Int(x), Int(y)))
}

// The path comes back to its start.
fn path_of(start: (Quarter, Quarter), rest: [(Quarter, Quarter)]) -> Text {
  path_through(corners_of(start, rest + [start]), quarters)
}

fn solved(curves: Str) -> Picture { Framed(16, 15, curves).filled() }

test "no colour leaks across a closed curve, however it twists" (
  start: (Quarter, Quarter),
  rest: List<(Quarter, Quarter)>,
  strokes: List<((Quarter, Quarter), (Quarter, Quarter))>,
) {
  // The strokes go anywhere, and have no red or green. So red can only come from the inside, and
  // green from the outside. A stroke's own pins are the same in both pictures.
  others = strokes.first_items(3)
    .map(((from, to)) => "curve {path_of(from, [to])} left #00f right #008")
    .join(" ")
  path = "curve {path_of(start, rest)} Z"
  plain = solved("{others} {path} inside #000 outside #000")
  painted = solved("{others} {path} inside #f00 #800 outside #0f0 #080")
  for y in 0..15 {
    for x in 0..16 {
      other_side = if is_in_polygon(corners_of(start, rest), quarters, x, y) { 1 } else { 0 }
      expect painted.at(x, y)[other_side] == plain.at(x, y)[other_side]
    }
  }
}

// The other curves stay on their own side of the box's right edge, but often touch it.
test "repainting the curves beyond a closed one changes no bit inside it" (
  edge: Quarter,
  corners: [(Quarter, Quarter); 3],
  is_closed: Bool,
) {
  box =
    "curve {path_of((-8, 6), [(edge, 6), (edge, 50), (-8, 50)])} Z inside #123 #abc outside #000"
  beyond = corners.map(((x, y)) => (Quarter(max(x, edge)), y))
  sides = if is_closed { "Z inside COLOUR outside COLOUR" } else { "left COLOUR right COLOUR" }
  other = "curve {path_of(beyond[0], beyond[1..])} {sides}"
  dark = solved("{box} {other.replace("COLOUR", "#000")}")
  light = solved("{box} {other.replace("COLOUR", "#fff")}")
  for y in 1..12 {
    for x in 0..16 {
      if 4 * x + 2 < edge { expect dark.at(x, y) == light.at(x, y) }
    }
  }
}

test "drawn curves are filled to within a quarter of a level of plain relaxation" (
  cubics: [[(Quarter, Quarter); 4]; 2],
) {
  curves = cubics
    .map(controls => {
      points = controls.map(((x, y)) => point_text((x, y), quarters))
      "curve M {points[0]} C {points[1..].join(" ")} left #f00 #800 right #000 #300"
    })
    .join(" ")

  fixed = Framed(16, 15, curves).pinned_levels(0)
  filled = solved(curves)
  for at, expected in relaxation.settle(fixed, 16, 128.0) {
    expect (F64(filled.at(at % 16, at / 16)[0]) / 4096.0).is_near(expected, 0.25)
  }
}
