// The rules of the fill, within one layer.
import random
import ./filling { Finish }
import ./helpers/framed { Framed }
import ./parser
import ./plain as relaxation
import ./png { Image }
import ./polyline { Frame }
import ./render
import ./sizing { Dimensions }

fn layer_alone(width: Int, height: Int, curves: Str, finish: Finish) -> Image {
  design = parser.parse("canvas {width} {height} layer top {curves}")
  render.render(design, Dimensions { width, height }, finish, :layer(design.layers[0]))
}

// One size for each solver.
const sizes: List<(Int, Int)> = [(24, 16), (130, 8)]

fn any_path(edit rng: random.Rng, count: Int, width: Int, height: Int) -> Text {
  "M " + List.filled_by(count, _ => "{rng.between(0, width)},{rng.between(0, height)}").join(" L ")
}

fn text_of(colour: Colour) -> Text { "#" + colour.map(byte => byte.hex(2)).join("") }

fn any_colour(edit rng: random.Rng) -> Text {
  "#{rng.below(1 << 24).hex(6)}{[0, 255, rng.below(256)][rng.below(3)].hex(2)}"
}

test "nothing on one side of a closed curve changes a bit on the other" (seed: u16) {
  set_time_limit(120s)
  var rng = random.new(seed)
  (width, height) = sizes[seed % 2]
  path = any_path(edit rng, 3 + seed % 5, width, height)
  ramps = List.filled_by(4, _ => "{any_colour(edit rng)} {any_colour(edit rng)}")
  pictures = [
    ("#fff", "clear"),
    (ramps[0], ramps[1]),
    (ramps[0], ramps[2]),
    (ramps[3], ramps[1]),
  ].map(((inside, outside)) => {
    layer_alone(width, height, "curve {path} Z inside {inside} outside {outside}", :unblurred)
  })

  for at, stencil in pictures[0].bytes.chunks(4).list() {
    expect stencil == [255; 4] or stencil == [0; 4]
    other_side_repainted = pictures[if stencil[3] == 255 { 2 } else { 3 }]
    expect other_side_repainted.bytes.chunk(at, 4) == pictures[1].bytes.chunk(at, 4)
  }
}

test "a colour keeps all its strength as it fades, along a curve, in the fill and in the blur" {
  (width, height) = sizes[each(0, 1)]
  curve = "curve M 3,2 C 9,0 12,9 20,6 left #f80 clear right clear soft {each(0, 2)}"
  pixels = layer_alone(width, height, curve, :blurred).bytes.chunks(4).map(pixel => copy pixel)
  expect Set.of(pixels.map(pixel => pixel[3])).size > 30
  for pixel in pixels { expect pixel == [0; 4] or pixel[..3] == [255, 136, 0] }
}

test "a flat colour comes out as it was written, however faint" (rgb: [u8; 3], opacity: u8) {
  written = [rgb[0], rgb[1], rgb[2], opacity]
  colour = text_of(written)
  image = layer_alone(9, 7, "curve M 1,1 L 4,3 left {colour} right {colour} soft 1", :blurred)
  for pixel in image.bytes.chunks(4) {
    expect pixel == if opacity == 0 { clear } else { written }
  }
}

// What plain relaxation makes of a stroke that has 1 on its left, and 0 on its right.
fn settled(path: Str, frame: Frame) -> List<F64> {
  levels = Framed(frame.width, frame.height, "curve {path} left #fff right #000").pinned_levels(0)
  fixed = levels.map(pinned => pinned.map(red => red / 255.0))
  relaxation.settle_sooner(fixed, frame.width, 0.0)
}

test "opacity, and colour times opacity, are within a quarter of a level of plain relaxation" (
  left: Colour,
  right: Colour,
  seed: u16,
) {
  set_time_limit(120s)
  var rng = random.new(seed)
  (width, height) = sizes[seed % 2]
  path = any_path(edit rng, 2, width, height) + " L 1,1 L 3,4"
  read = parser.parse(
    "canvas {width} {height} layer top curve {path} left {text_of(left)} right {text_of(right)}"
  )
  frame = Frame { canvas: read.canvas, width, height }
  colours = filling.fill(read.layers[0].curves, frame, :unblurred)
  opacities = filling.fill(read.layers[0].curves.map(curve => as_greys(curve)), frame, :unblurred)

  // Laplace's equation is linear, so each side has the same share of every channel.
  for at, share in settled(path, frame) {
    (x, y) = (at % width, at / width)
    (from_left, from_right) = (share * F64(left[3]), (1.0 - share) * F64(right[3]))
    expect (F64(opacities.at(x, y)[0]) / 4096.0).is_near(from_left + from_right, 0.25)
    for k in 0..3 {
      expected = (from_left * F64(left[k]) + from_right * F64(right[k])) / 255.0
      expect (F64(colours.at(x, y)[k]) / 4096.0).is_near(expected, 0.25)
    }
  }
}
