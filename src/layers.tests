// The rules for layers, on whole drawings.
import random
import ./drawing { Drawing }
import ./filling { Finish }
import ./helpers/scribbles { any_curves, any_path }
import ./mirror
import ./parser
import ./plain/render as plain
import ./render
import ./sizing { Dimensions }

fn any_base(edit rng: random.Rng) -> Text {
  tank = if rng.below(2) == 0 { "tank {any_path(edit rng, :opaque)} Z" } else { "" }
  "canvas 60 20 {tank} {any_curves(edit rng, :opaque)}"
}

fn any_drawing(seed: Int) -> Drawing {
  var rng = random.new(seed)
  var text = any_base(edit rng)
  for i in 0..rng.between(1, 3) {
    opacity = [100, 50, rng.below(101)][rng.below(3)]
    text.add(" layer coat-{i} opacity {opacity} {if rng.below(3) == 0 { "candy" } else { "" }}")
    text.add(any_curves(edit rng, :see_through))
  }

  parser.parse(text)
}

// The last layer is within another, and so are some of the rest.
fn any_taped_drawing(seed: Int) -> Drawing {
  var design = any_drawing(seed), rng = random.new(seed)
  design.layers.extend(any_drawing(seed + (1 << 16)).layers.first_items(2))
  var tapes: List<Size> = [0]
  for i in 1..design.layers.size {
    if i == design.layers.size - 1 or rng.below(2) == 0 {
      design.layers[i].within = tapes[rng.below(tapes.size)]
    } else {
      tapes.push(i)
    }
  }

  design
}

// At these sizes, points often land right on pixel centres. The last goes through the wide solver.
fn any_size(seed: Int) -> Dimensions {
  (width, height) = [(1, 1), (15, 20), (30, 10), (60, 20), (135, 5)][seed % 5]
  Dimensions { width, height }
}

test "a layered drawing has the plain renderer's pixels" (finish: Finish, seed: u16) {
  set_time_limit(120s)
  (design, size) = (any_drawing(seed), any_size(seed))
  expect render.render(design, size, finish) == plain.render(design, size, finish)
}

test "a layer alone has the plain renderer's pixels" (finish: Finish, seed: u16) {
  set_time_limit(120s)
  (design, size) = (any_drawing(seed), any_size(seed))
  expect render.render(design, size, finish, :layer(design.layers[0]))
    == plain.render_only(design, design.layers[0], size, finish)
}

test "wherever a layer is clear, the picture is what it would be without it" (
  finish: Finish,
  seed: u16,
) {
  set_time_limit(120s)
  (design, size) = (any_drawing(seed), any_size(seed))
  var fewer = copy design
  removed = fewer.layers.remove(seed / 5 % design.layers.size)
  (whole, without) = (render.render(design, size, finish), render.render(fewer, size, finish))
  tank = render.render(design, size, finish, :base)
  for at, pixel in render.render(design, size, finish, :layer(removed)).bytes.chunks(4).list() {
    // On the tank's rim, paint can be there and yet round to no opacity.
    if pixel[3] == 0 and tank.bytes[4 * at + 3] is 0 | 255 {
      expect whole.bytes.chunk(at, 4) == without.bytes.chunk(at, 4)
    }

    expect whole.bytes[4 * at + 3] == tank.bytes[4 * at + 3]
  }
}

test "an opaque layer is exactly the drawing of its own curves, whatever is below it" (
  finish: Finish,
  seed: u16,
) {
  set_time_limit(120s)
  var rng = random.new(seed)
  (base, size) = (any_base(edit rng), any_size(seed))
  around = "curve M -99 -99 L 199 -99 L 199 99 L -99 99 Z inside #f80 #08f outside #000"
  design = parser.parse("{base} layer top {any_curves(edit rng, :opaque)} {around}")
  alone = Drawing { ..design, curves: design.layers[0].curves, layers: [] }
  expect render.render(design, size, finish) == render.render(alone, size, finish)
}

test "a layer with no curve in the picture or around it is clear" {
  curves = each(
    "",
    "curve M -9 0 L -9 9 left #f00 right #f00",
    "curve M 1.1 1.1 L 1.2 1.2 left #f00 right #f00",
  )
  design = parser.parse("canvas 4 2 layer top {curves}")
  expect render.render(design, Dimensions { width: 4, height: 2 }, :blurred).bytes
    == List.filled(8, [u8(128), 128, 128, 255].list()).flatten()
}

test "a layered drawing's other flank is its picture, flipped" (finish: Finish, seed: u16) {
  set_time_limit(120s)
  (design, size) = (any_drawing(seed), any_size(seed))
  expect render.render(mirror.mirrored(design), size, finish)
    == plain.flipped(render.render(design, size, finish))
}

test "the flanks match where only an opacity, or only the tank, tells a layer from its image" {
  rest = each("#fff8 #000", "#fff #000 tank M 0,0 L 9,1 L 9,7 L 0,7 Z")
  design =
    parser.parse("canvas 9 7 layer top curve M 4.5,1.5 L 4.5,4.5 left #fff #000 right {rest}")
  size = Dimensions { width: 9, height: 7 }
  expect render.render(mirror.mirrored(design), size, :blurred)
    == plain.flipped(render.render(design, size, :blurred))
}

test "a layer that is its own image is painted alike on both flanks, whichever way the base leans" {
  own = "curve M 4.5,1.5 L 4.5,4.5 left #fff #000 right #fff #000"
  design = parser.parse("canvas 9 7 curve M 1,1 L 2,5 left #f00 right #00f layer top {own}")
  size = Dimensions { width: 9, height: 7 }
  alone = render.render(parser.parse("canvas 9 7 {own}"), size, :blurred)
  expect alone != plain.flipped(alone)
  expect render.render(each(design, mirror.mirrored(design)), size, :blurred) == alone
}

test "a layer's opacity and candy's tint aren't rounded, and half a level rounds up" {
  expect laid(0, 255, 255, full_opacity / 2, false) == 128
  expect laid(0, 255, 255, full_opacity / 2 - 1, false) == 127
  expect laid(255, 0, 255, full_opacity / 2, false) == 128

  // The tint is 50.6, which would give 76 if it were rounded first.
  expect laid(100, 129, 255, full_opacity / 2, true) == 75
}

test "a drawing with tape has the plain renderer's pixels" (finish: Finish, seed: u16) {
  set_time_limit(120s)
  (design, size) = (any_taped_drawing(seed), any_size(seed))
  expect render.render(design, size, finish) == plain.render(design, size, finish)
}

test "a layer that's within another has the plain renderer's pixels when it's alone" (
  finish: Finish,
  seed: u16,
) {
  set_time_limit(120s)
  (design, size) = (any_taped_drawing(seed), any_size(seed))
  last = design.layers[design.layers.size - 1]
  expect render.render(design, size, finish, :layer(last))
    == plain.render_only(design, last, size, finish)
}

test "wherever its tape is clear, the picture is what it would be without a layer" (
  finish: Finish,
  seed: u16,
) {
  set_time_limit(120s)
  (design, size) = (any_taped_drawing(seed), any_size(seed))
  at = design.layers.find_where(layer => layer.within is not none) else panic("the last is")
  var fewer = copy design
  other = fewer.layers.remove(at).within else panic("it was found by its tape")
  for edit layer in fewer.layers {
    if layer.within is some(index) and index > at { layer.within = index - 1 }
  }

  (whole, without) = (render.render(design, size, finish), render.render(fewer, size, finish))
  tape = plain.own_pixels(design, design.layers[other], size, finish)
  for i, pixel in tape.bytes.chunks(4).list() {
    if pixel[3] == 0 { expect whole.bytes.chunk(i, 4) == without.bytes.chunk(i, 4) }
  }
}

test "the other flank of a drawing with tape is its picture, flipped" (finish: Finish, seed: u16) {
  set_time_limit(120s)
  (design, size) = (any_taped_drawing(seed), any_size(seed))
  expect render.render(mirror.mirrored(design), size, finish)
    == plain.flipped(render.render(design, size, finish))
}

// Covers any small canvas in solid red.
const flood = "curve M -9 -9 L 29 -9 L 29 9 L -9 9 Z inside #f00 outside #f00"

fn opacities_alone(design: Drawing, layer: Int, size: Dimensions, finish: Finish) -> List<Int> {
  image = render.render(design, size, finish, :layer(design.layers[layer]))
  image.bytes.chunks(4).map(pixel => Int(pixel[3]))
}

test "a soft tape gives a soft edge, or a hard one unblurred, whatever its paint" {
  (heading, colour) = each(("", "#000"), ("opacity 0", "#fff"), ("opacity 40 candy", "#08f"))
  tape = "layer tape {heading} curve M 4,-1 L 4,2 left {colour} right clear soft 1"
  design = parser.parse("canvas 8 1 {tape} layer top within tape {flood}")
  size = Dimensions { width: 8, height: 1 }

  // Three box blurs that are two pixels wide turn a step into 1, 7, 22, 42, 57 and 63 64ths.
  expect opacities_alone(design, 1, size, :blurred) == [0, 4, 28, 88, 167, 227, 251, 255]
  expect opacities_alone(design, 1, size, :unblurred) == [0, 0, 0, 0, 255, 255, 255, 255]
}

test "the tank trims a layer once, and not again through its tape" {
  tank = "tank M 0,0 L 1.5,0 L 1.5,1 L 0,1 Z"
  design = parser.parse("canvas 3 1 {tank} layer tape {flood} layer top within tape {flood}")
  size = Dimensions { width: 3, height: 1 }
  expect opacities_alone(design, 1, size, :blurred) == [255, 128, 0]
  expect render.render(design, size, :blurred).bytes == [255, 0, 0, 255, 255, 0, 0, 128, 0, 0, 0, 0]
}

test "an opacity is rounded once it's within its tape, before `opacity N` counts" {
  // The tape leaves 0.502 of a level, and 60% of that would round to nothing.
  tape = "layer tape {flood.replace("#f00", "#00000080")}"
  top = "layer top within tape opacity 60 {flood.replace("#f00", "#ff000001")}"
  design = parser.parse("canvas 3 1 {tape} {top}")
  expect opacities_alone(design, 1, Dimensions { width: 3, height: 1 }, :blurred) == [1, 1, 1]
}

test "a tape is where it's painted, even if it leans by its colours or is its own image" {
  right = each("#000 clear", "#888 clear", "#fff clear")
  tape = "layer tape curve M 4.5,1.5 L 4.5,4.5 left #888 clear right {right}"
  near = parser.parse("canvas 9 7 {tape} layer top within tape {flood}")
  (design, size) = (each(near, mirror.mirrored(near)), Dimensions { width: 9, height: 7 })
  expect opacities_alone(design, 1, size, :blurred) == opacities_alone(design, 0, size, :blurred)
}
