// The way that a coat leans decides its ties, and so can shade the whole picture. Only its own
// curves' points may have a say in that.
import random { Rng }
import ./filling { Finish }
import ./helpers/painting { all_around, painted_on }
import ./parser

test "whichever way a design leans, its left is painted on the left" {
  (x, sign) = each((1, -1), (2, 1), (3, 1))
  edge = "curve M {x},0 L {x},1 left #f00 right #000"
  expect lean(parser.parse("canvas 4 1 {edge}").base()).sign() == sign
  expect painted_on(4, 1, edge).bytes.chunks(4).map(pixel => Int(pixel[0]))
    == List.filled_by(4, at => if at < x { 0 } else { 255 })
}

test "a coat leans by its curves' points, or else by the tank's, or else by its colours" {
  (stroke, tank) = ("curve M 2,0 L 2,1 left #000 right #fff", "tank M 2,0 L 4,0 L 0,1 Z")
  for (rest, sign) in [
    ("", -1),
    (tank, 1),
    ("{tank} curve M 2,0 C 2,1 1,1 3,1 left #fff right #000", -1),
    ("curve M 2,0 L 3,1 left #000 right #fff", 1),
  ] {
    read = parser.parse("canvas 4 1 {stroke} {rest}")
    expect lean(read.base()).sign() == sign
  }
}

const centre_strokes = [
  "curve M 200,0 L 200,30 left #f00 right #00f",
  "curve M 200,0 L 200,30 left #00f right #f00",
]

test "a stroke on the centre line doesn't change what's inside a box below it" {
  box = """
    curve M 40,50 L 360,50 L 360,190 L 40,190 Z inside #000 outside #888
    curve M 100,80 L 180,160 left #fff right #f00
    """
  images = centre_strokes.map(stroke => painted_on(400, 200, "{stroke} {box}"))
  var changed = 0
  for y in 50..190 {
    for x in 40..360 {
      changed += Int(images[0].pixel(x, y) != images[1].pixel(x, y))
    }
  }

  expect changed == 0
}

test "the colours of a stroke on the centre line don't change what its tape lets through" {
  set_time_limit(120s)
  rest = """
    curve M 100,80 L 180,160 left #fff right clear
    layer ghost within tape
    curve {all_around} inside #f00 outside #f00
    """
  images =
    centre_strokes.map(stroke => painted_on(400, 200, "layer tape opacity 0 {stroke} {rest}"))
  expect images[0].pixel(179, 160) == images[1].pixel(179, 160)
  expect images[0] == images[1]
}

test "a tank that trims nothing changes nothing, wherever it begins" {
  stroke = "curve M 120,40 L 240,160 left #fff right #000"
  tank = each("M 400,0 L 400,200 L 0,200 L 0,0 Z", "M 0,0 L 400,0 L 400,200 L 0,200 Z")
  image = painted_on(400, 200, "tank {tank} {stroke}")
  expect image.pixel(20, 10) == [0x3f, 0x3f, 0x3f, 255]
  expect image == painted_on(400, 200, stroke)
}

// The rest draw on a canvas of 21 by 16. Their points are on pixel centres, or between them, and
// half of their curves lie along the centre line.
fn any_path(edit rng: Rng, top: Int, bottom: Int, is_central: Bool) -> Text {
  points = List.filled_by(5, _ => {
    x = if is_central { 10.5 } else { F64(rng.between(4, 38)) / 2.0 }
    "{x},{F64(rng.between(2 * top, 2 * bottom)) / 2.0}"
  })

  "M {points[0]} L {points[1]} {if rng.chance(0.5) { "C {points[2..].join(" ")}" } else { "" }}"
}

// Each ? stands for a colour. The last curve has a point that's off the centre line.
fn any_curves(edit rng: Rng, top: Int, bottom: Int) -> Text {
  curves = List.filled_by(rng.between(1, 3), _ => {
    path = any_path(edit rng, top, bottom, rng.chance(0.5))
    sides = ["left ? right ?", "left ?8 ? right ? soft 1", "Z inside ? outside ?4"][rng.below(3)]
    "curve {path} {sides}"
  })

  "{curves.join(" ")} curve M {rng.between(2, 19)},{top} L 10.5,{bottom} left ? right ?0"
}

// The digit after a ? is an opacity, which the base goes without.
fn coloured(curves: Str, is_layer: Bool, edit rng: Rng) -> Text {
  curves.words()
    .map(word => {
      opacity = word.strip_prefix("?") else return "{word}"
      "#{rng.below(1 << 12).hex(3)}{if is_layer { opacity } else { "" }}"
    })
    .join(" ")
}

test "a closed curve's inside never depends on a colour outside it" (is_layer: Bool, seed: u16) {
  var rng = random.new(seed)
  above = any_curves(edit rng, 0, 3)
  box = "curve M 1,5 L 20,5 L 20,16 L 1,16 Z inside #123 outside ?"
  within = coloured(any_curves(edit rng, 6, 15), is_layer, edit rng)
  images = List.filled_by(2, _ => {
    around = coloured("{above} {box}", is_layer, edit rng)
    painted_on(21, 16, "{if is_layer { "layer top" } else { "" }} {around} {within}")
  })

  for y in 5..16 {
    for x in 1..20 { expect images[0].pixel(x, y) == images[1].pixel(x, y) }
  }
}

test "a tape's colours play no part" (finish: Finish, seed: u16) {
  var rng = random.new(seed)
  tape = any_curves(edit rng, 0, 16)
  ghost = "layer ghost within tape curve M -9,-9 L 29,-9 L 29,29 L -9,29 Z inside #f00 outside #f00"
  images = List.filled_by(2, _ => {
    painted_on(21, 16, "layer tape opacity 0 {coloured(tape, true, edit rng)} {ghost}", finish)
  })

  expect images[0] == images[1]
}

test "the tank only trims, and its edge is the same whatever is painted" (
  finish: Finish,
  seed: u16,
) {
  var rng = random.new(seed)
  coats = ["", "layer tape opacity 50", "layer top within tape"].map(heading => {
    "{heading} {coloured(any_curves(edit rng, 0, 16), heading != "", edit rng)}"
  })

  tank = "tank {any_path(edit rng, -8, 8, false)} L {rng.between(-9, 30)},20 Z"
  (whole, bare) = (painted_on(21, 16, coats.join(" "), finish), painted_on(21, 16, tank, finish))
  for at, pixel in painted_on(21, 16, "{tank} {coats.join(" ")}", finish).bytes.chunks(4).list() {
    expect pixel[3] == bare.bytes[4 * at + 3]
    if pixel[3] > 0 { expect pixel[..3] == whole.bytes.chunk(at, 4)[..3] }
  }
}
