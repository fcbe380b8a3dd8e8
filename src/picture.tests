// The rules of the fill, on pictures that go through the wide solver, as real artwork does. None of
// these tests relies on the plain solver.
import random
import ./helpers/framed { Framed }
import ./helpers/polygons { Corner, is_in_polygon, path_through, point_text }
import ./plain as relaxation

type Width = Int where min_wide <= it <= 200
type Height = Int where 21 <= it <= 100
type LowHeight = Int where 1 <= it <= 40

// Corners are in half pixels.
const halves = 2

fn any_corners(edit rng: random.Rng, count: Int, width: Int, height: Int) -> List<Corner> {
  List.filled_by(count, _ => (rng.between(-9, 2 * width + 9), rng.between(-9, 2 * height + 9)))
}

fn filled(width: Side, height: Side, curves: Str) -> Picture {
  expect suits_wide_solver(width, height)
  Framed(width, height, curves).filled()
}

test "a picture that's narrow, or fairly narrow and very tall, goes through the plain solver" {
  expect suits_wide_solver(128, 1) and not suits_wide_solver(127, 1)
  expect suits_wide_solver(129, 5882) and not suits_wide_solver(129, 5883)
  expect suits_wide_solver(257, 11811) and not suits_wide_solver(257, 11812)
  expect suits_wide_solver(384, 65536)
}

test "no colour leaks across a closed curve in a wide picture" (
  width: Width,
  height: Height,
  seed: u16,
) {
  set_time_limit(120s)
  var rng = random.new(seed)
  corners = any_corners(edit rng, 3 + seed % 5, width, height)

  // The strokes have no red or green. So red can only come from the inside, and green from outside.
  strokes = List.filled_by(seed % 3, _ => {
    "curve {path_through(any_corners(edit rng, 2, width, height), halves)} left #00f right #008"
  })

  curves = "{strokes.join(" ")} curve {path_through(corners, halves)} Z"
  dark = filled(width, height, "{curves} inside #000 outside #000")
  painted = filled(width, height, "{curves} inside #f00 #800 outside #0f0 #080")
  for y in 0..height {
    for x in 0..width {
      other_side = Int(is_in_polygon(corners, halves, x, y))
      expect painted.at(x, y)[other_side] == dark.at(x, y)[other_side]
    }
  }
}

test "each side of a closed curve is filled with its own colour" (
  width: Width,
  height: Height,
  seed: u16,
) {
  set_time_limit(120s)

  // The first corners make sure that the curve passes between some pixels.
  var rng = random.new(seed)
  corners = [(4, 4), (30, 9)].list() + any_corners(edit rng, 1 + seed % 6, width, height)
  picture =
    filled(width, height, "curve {path_through(corners, halves)} Z inside #f00 outside #000")
  for y in 0..height {
    for x in 0..width {
      expected = if is_in_polygon(corners, halves, x, y) { 255.0 } else { 0.0 }
      expect (F64(picture.at(x, y)[0]) / 4096.0).is_near(expected, 0.25)
    }
  }
}

fn expect_agreement(width: Side, height: Side, curves: Str, lane: Int) {
  fixed = Framed(width, height, curves).pinned_levels(lane)
  picture = filled(width, height, curves)
  for at, expected in relaxation.settle_sooner(fixed, width, F64(paint.primer[lane]) / 4096.0) {
    found = F64(picture.at(at % width, at / width)[lane]) / 4096.0
    expect found.is_near(expected, if fixed[at] is none { 0.25 } else { 0.0 })
  }
}

test "a wide picture is within a quarter of a level of plain relaxation" (
  width: Width,
  height: LowHeight,
  seed: u16,
) {
  set_time_limit(120s)
  var rng = random.new(seed)
  curves = List.filled_by(1 + seed % 3, _ => {
    points = any_corners(edit rng, 4, width, height).map(corner => point_text(corner, halves))
    "curve M {points[0]} C {points[1..].join(" ")} left #f0f #8f0 right #0f8 #300 soft 0 {width}"
  })

  expect_agreement(width, height, curves.join(" "), seed % 4)
}

test "a picture with textbook equations and several bands agrees with plain relaxation" {
  set_time_limit(120s)
  expect_agreement(300, 70, "curve M 20,9 C 60,0 10,50 70,40 left #fff #888 right #000", 0)
}
