// No colour leaks between curves that touch, or share an edge, without crossing.
import random
import ./helpers/painting { painted }

// In these drawings each region has one primary colour all around it, so only a leak can mix two.
fn is_primary(pixel: [u8]) -> Bool { pixel[..3].sorted() == [0, 0, 255] }

fn mixed_pixels(drawing: Str, width: Int, height: Int) -> Int {
  painted(drawing, width, height).bytes.chunks(4).list().count(pixel => not is_primary(pixel))
}

test "a box along the edge of a bow tie stays inside it" {
  bow_tie = """
    canvas 40 20
    curve M 4,2 L 36,18 L 36,2 L 4,18 Z inside #f00 outside #0f0
    curve M 4,7 L 10,7 L 10,13 L 4,13 Z inside #00f outside #f00
    """
  expect mixed_pixels(bow_tie, 40, 20) == 0
}

test "a triangle along a wedge's slanted edge stays inside it" {
  wedge = """
    canvas 400 200
    curve M 20,20 L 380,140 L 20,180 Z inside #f00 outside #0f0
    curve M 110,50 L 260,100 L 100,120 Z inside #00f outside #f00
    """
  expect mixed_pixels(wedge, 107, 54) == 0
}

test "a shape that runs back along an arch stays inside it" {
  arch = """
    canvas 400 200
    curve M 40,180 C 130,30 320,0 360,180 Z inside #f00 outside #0f0
    curve M 360,180 C 320,0 130,30 40,180 L 200,140 Z inside #00f outside #f00
    """
  expect mixed_pixels(arch, 200, 100) == 0
}

test "a stroke that runs along half of an arch, or ends on its top, stays inside it" {
  (stroke, width) = each(("M 40,180 C 40,80 120,30 200,30", 1000), ("M 200,120 L 200,30", 299))
  arch = """
    canvas 400 200
    curve M 40,180 C 40,-20 360,-20 360,180 Z inside #f00 outside #00f
    curve {stroke} left #f00 right #f00
    """
  expect mixed_pixels(arch, width, width.ceil_div(2)) == 0
}

test "a shape that's all but the whole of an arch stays inside it" {
  arch = """
    canvas 400 200
    curve M 40,180 C 40,-20 360,-20 360,180 Z inside #f00 outside #0f0
    curve M 40,180 C 40,130 60,92.5 90,67.5 C 180,-7.5 360,30 360,180 L 200,179.8 Z
      inside #00f outside #f00
    """
  width = each(10..40)
  expect painted(arch, width, width / 2).pixel(0, 0)[..3] == green
}

test "a shape that's within a thousandth of a pixel of the curve around it stays inside it" {
  lenses = """
    canvas 400 200
    curve M 349,179 C 348.643806,163.897296 346.709619,150.389648 343.401506,138.410222 Z
      inside #f00 outside #0f0
    curve M 348.997697,178.903284 C 348.988922,178.538298 348.979225,178.174244 348.968609,177.811121
      C 348.541067,163.187502 346.622573,150.074434 343.401506,138.410222 Z inside #00f outside #f00
    """
  expect painted(lenses, 32, 36).pixel(0, 0)[..3] == green
}

// The next tests draw on a lattice of 4 by 4 tiles, so that curves keep running along each other.
const tiles = 4
const tile_side = 10

type Knot = (Int, Int)

// How far each tile is to the right of the one above it, and below the one to its left. The canvas
// leaves out `before` units at the top and the left, and `after` at the bottom and the right.
type Lattice { skew_x: Int, skew_y: Int, before: Int = 0, after: Int = 0 }

const red: [u8; 3] = [255, 0, 0]
const green: [u8; 3] = [0, 255, 0]
const blue: [u8; 3] = [0, 0, 255]
const grey: [u8; 3] = [128, 128, 128]

fn Lattice.path(self, knots: [Knot]) -> Text {
  points = knots.map(((u, v)) => {
    "{tile_side * u + @skew_x * v - @before},{tile_side * v + @skew_y * u - @before}"
  })

  "M {points.join(" L ")}"
}

// A point that's all but on a border may belong to the tile on either side.
fn Lattice.tiles_at(self, canvas_x: F64, canvas_y: F64) -> List<Knot> {
  (x, y) = (canvas_x + F64(@before), canvas_y + F64(@before))
  (side, skew_x, skew_y) = (F64(tile_side), F64(@skew_x), F64(@skew_y))
  area = side * side - skew_x * skew_y
  (u, v) = ((side * x - skew_x * y) / area, (side * y - skew_y * x) / area)
  [(-0.003, -0.003), (-0.003, 0.003), (0.003, -0.003), (0.003, 0.003)].map(
    ((du, dv)) => ((u + du).floor().to_int_clamped(), (v + dv).floor().to_int_clamped())
  )
}

// A closed walk along the lattice, which can cross, retrace and wind around itself.
fn any_walk(edit rng: random.Rng) -> List<Knot> {
  turns = List.filled_by(rng.between(2, 6), _ => (rng.between(0, tiles), rng.between(0, tiles)))
  List
    .filled_by(turns.size, i => [turns[i], (turns[(i + 1) % turns.size].0, turns[i].1)].list())
    .flatten()
}

// The even-odd rule.
fn encloses(walk: [Knot], tile: Knot) -> Bool {
  var is_in = false
  for i, from in walk {
    to = walk[(i + 1) % walk.size]
    if from.0 <= tile.0 and (from.1 <= tile.1) != (to.1 <= tile.1) { is_in = not is_in }
  }

  is_in
}

// The walk is red inside and green outside. One tile is blue, and another has a stroke from corner
// to corner. Both have the colour of their own side of the walk around them.
fn expect_tiles_to_keep_their_colours(lattice: Lattice, edit rng: random.Rng) {
  walk = any_walk(edit rng)
  all = List.filled_by(tiles * tiles, at => (at % tiles, at / tiles))
  var shuffled = copy all
  rng.shuffle(edit shuffled)
  (box, struck) = (shuffled[0], shuffled[1])

  // If the walk encloses just the box, neither is inside the other.
  if all.all(tile => encloses(walk, tile) == (tile == box)) { return }
  around = [box, struck].map(tile => if encloses(walk, tile) { "#f00" } else { "#0f0" })
  var ends = corners_of(struck)
  rng.shuffle(edit ends)
  var curves = [
    "curve {lattice.path(walk)} Z inside #f00 outside #0f0",
    "curve {lattice.path(corners_of(box))} Z inside #00f outside {around[0]}",
    "curve {lattice.path(ends[..2])} left {around[1]} right {around[1]}",
  ].list()
  rng.shuffle(edit curves)

  (width, height) = (rng.between(12, 40), rng.between(12, 40))
  left_out = lattice.before + lattice.after
  (across, down) = (
    tiles * (tile_side + lattice.skew_x) - left_out,
    tiles * (tile_side + lattice.skew_y) - left_out,
  )

  image = painted("canvas {across} {down} {curves.join(" ")}", width, height)

  // If the canvas is outside both closed curves, it may be that nothing colours it.
  is_bare = left_out > 0 and image.bytes.chunks(4).list().all(pixel => pixel[..3] == grey)
  outside = if is_bare { grey } else { green }
  for y in 0..height {
    for x in 0..width {
      centre = (F64(across) * (F64(x) + 0.5) / F64(width), F64(down) * (F64(y) + 0.5) / F64(height))
      expect any tile in lattice.tiles_at(centre.0, centre.1) {
        image.pixel(x, y)[..3]
          == if tile == box { blue } else if encloses(walk, tile) { red } else { outside }
      }
    }
  }
}

fn corners_of(tile: Knot) -> List<Knot> {
  (u, v) = tile
  [(u, v), (u + 1, v), (u + 1, v + 1), (u, v + 1)]
}

test "each region keeps its own colour, whatever touches its border" (seed: u16) {
  set_time_limit(120s)
  var rng = random.new(seed)
  for _ in 0..20 {
    slanted = Lattice { skew_x: rng.between(0, 5), skew_y: rng.between(0, 5) }
    expect_tiles_to_keep_their_colours(Lattice { skew_x: 0, skew_y: 0 }, edit rng)
    expect_tiles_to_keep_their_colours(slanted, edit rng)
  }
}

test "each region keeps its own colour when the canvas shows only a part of it" (seed: u16) {
  set_time_limit(120s)
  var rng = random.new(seed)
  for _ in 0..20 {
    (skew_x, skew_y) = (rng.between(0, 5), rng.between(0, 5))
    (side, before) = (rng.between(4, 15), rng.between(0, 25))
    lattice = Lattice { skew_x, skew_y, before, after: tiles * tile_side - side - before }
    expect_tiles_to_keep_their_colours(lattice, edit rng)
  }
}

// The tip is on the arch, and on a pixel's centre that's just outside the arch's segments.
test "two strokes that make a tip on a closed curve each stay on their own side of it" {
  arch = "canvas 400 200 curve M 40,180 C 40,-20 360,-20 360,180 Z inside #f00 outside #00f"
  strokes = [
    "curve M 90,67.5 L 20,110 left #00f right #00f",
    "curve M 90,67.5 L 90,150 left #f00 right #f00",
  ]
  (first, width) = (each(0, 1), each(20, 60, 100))
  expect mixed_pixels("{arch} {strokes[first]} {strokes[1 - first]}", width, 40) == 0
}
