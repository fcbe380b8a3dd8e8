// The rules for layers, on whole drawings.
import random
import ./drawing { Drawing }
import ./mirror
import ./parser
import ./plain/render as plain
import ./render { Dimensions, Finish }

fn any_path(edit rng: random.Rng) -> Text {
  points =
    List.filled_by(5, _ => "{F64(rng.between(-20, 140)) / 2.0} {F64(rng.between(-10, 50)) / 2.0}")
  "M {points[0]} C {points[1]} {points[2]} {points[3]} L {points[4]}"
}

fn any_colour(edit rng: random.Rng, is_opaque: Bool) -> Text {
  opacity = if is_opaque { 255 } else { [0, 0, 255, rng.below(256)][rng.below(4)] }
  "#{rng.below(1 << 24).hex(6)}{opacity.hex(2)}"
}

fn any_curves(edit rng: random.Rng, is_opaque: Bool) -> Text {
  var text = ""
  for _ in 0..rng.below(4) {
    sides = List.filled_by(
      2,
      _ => List.filled_by(rng.between(1, 2), _ => any_colour(edit rng, is_opaque)).join(" "),
    )
    (first, second) = if rng.below(2) == 0 { ("Z inside", "outside") } else { ("left", "right") }
    text.add(" curve {any_path(edit rng)} {first} {sides[0]} {second} {sides[1]}")
    if rng.below(3) == 0 { text.add(" soft {rng.below(3)} {rng.below(5)}") }
  }

  text
}

// Half have no tank, so that their coats can lean different ways.
fn any_base(edit rng: random.Rng) -> Text {
  tank = if rng.below(2) == 0 { "tank {any_path(edit rng)} Z" } else { "" }
  "canvas 60 20 {tank} {any_curves(edit rng, true)}"
}

fn any_drawing(seed: Int) -> Drawing {
  var rng = random.new(seed)
  var text = any_base(edit rng)
  for i in 0..rng.between(1, 3) {
    opacity = [100, 50, rng.below(101)][rng.below(3)]
    text.add(" layer coat-{i} opacity {opacity} {if rng.below(3) == 0 { "candy" } else { "" }}")
    text.add(any_curves(edit rng, false))
  }

  parser.parse(text)
}

// At these sizes, points often land right on pixel centres. The last goes through the wide solver.
fn any_size(seed: Int) -> Dimensions {
  (width, height) = [(1, 1), (15, 20), (30, 10), (60, 20), (135, 5)][seed % 5]
  Dimensions { width, height }
}

test "a layered drawing has the plain renderer's pixels" (finish: Finish, seed: u16) {
  set_time_limit(120s)
  (design, size) = (any_drawing(seed), any_size(seed))
  expect render.render(design, size, finish) == plain.render(design, size, finish)
}

test "so has one of its layers alone" (finish: Finish, seed: u16) {
  set_time_limit(120s)
  (design, size) = (any_drawing(seed), any_size(seed))
  expect render.render_only(design, :layer(design.layers[0]), size, finish)
    == plain.render_only(design, design.layers[0], size, finish)
}

test "wherever a layer is clear, the picture is what it would be without it" (
  finish: Finish,
  seed: u16,
) {
  set_time_limit(120s)
  (design, size) = (any_drawing(seed), any_size(seed))
  var fewer = copy design
  removed = fewer.layers.remove(seed / 5 % design.layers.size)
  (whole, without) = (render.render(design, size, finish), render.render(fewer, size, finish))
  tank = render.render_only(design, :base, size, finish)
  for at, pixel in render.render_only(design, :layer(removed), size, finish).bytes
      .chunks(4)
      .list() {
    // On the tank's rim, paint can be there and yet round to no opacity.
    if pixel[3] == 0 and tank.bytes[4 * at + 3] is 0 | 255 {
      expect whole.bytes.chunk(at, 4) == without.bytes.chunk(at, 4)
    }

    expect whole.bytes[4 * at + 3] == tank.bytes[4 * at + 3]
  }
}

test "an opaque layer is exactly the drawing of its own curves, whatever is below it" (
  finish: Finish,
  seed: u16,
) {
  set_time_limit(120s)
  var rng = random.new(seed)
  (base, size) = (any_base(edit rng), any_size(seed))
  around = "curve M -99 -99 L 199 -99 L 199 99 L -99 99 Z inside #f80 #08f outside #000"
  design = parser.parse("{base} layer top {any_curves(edit rng, true)} {around}")
  alone = Drawing { ..design, curves: design.layers[0].curves, layers: [] }
  expect render.render(design, size, finish) == render.render(alone, size, finish)
}

test "a layer with no curve in the picture or around it is clear" {
  curves = each(
    "",
    "curve M -9 0 L -9 9 left #f00 right #f00",
    "curve M 1.1 1.1 L 1.2 1.2 left #f00 right #f00",
  )
  design = parser.parse("canvas 4 2 layer top {curves}")
  expect render.render(design, Dimensions { width: 4, height: 2 }, :blurred).bytes
    == List.filled(8, [u8(128), 128, 128, 255].list()).flatten()
}

test "a layered drawing's other flank is its picture, flipped" (finish: Finish, seed: u16) {
  set_time_limit(120s)
  (design, size) = (any_drawing(seed), any_size(seed))
  expect render.render(mirror.mirrored(design), size, finish)
    == plain.flipped(render.render(design, size, finish))
}

test "so it is where only an opacity tells a layer from its image, or only the tank does" {
  rest = each("#fff8 #000", "#fff #000 tank M 0,0 L 9,1 L 9,7 L 0,7 Z")
  design =
    parser.parse("canvas 9 7 layer top curve M 4.5,1.5 L 4.5,4.5 left #fff #000 right {rest}")
  size = Dimensions { width: 9, height: 7 }
  expect render.render(mirror.mirrored(design), size, :blurred)
    == plain.flipped(render.render(design, size, :blurred))
}

test "a layer that is its own image is painted alike on both flanks, whichever way the base leans" {
  own = "curve M 4.5,1.5 L 4.5,4.5 left #fff #000 right #fff #000"
  design = parser.parse("canvas 9 7 curve M 1,1 L 2,5 left #f00 right #00f layer top {own}")
  size = Dimensions { width: 9, height: 7 }
  alone = render.render(parser.parse("canvas 9 7 {own}"), size, :blurred)
  expect alone != plain.flipped(alone)
  expect render.render(each(design, mirror.mirrored(design)), size, :blurred) == alone
}

test "a layer's opacity and candy's tint aren't rounded, and half a level rounds up" {
  expect laid(0, 255, 255, full_opacity / 2, false) == 128
  expect laid(0, 255, 255, full_opacity / 2 - 1, false) == 127
  expect laid(255, 0, 255, full_opacity / 2, false) == 128

  // The tint is 50.6, which would give 76 if it were rounded first.
  expect laid(100, 129, 255, full_opacity / 2, true) == 75
}
