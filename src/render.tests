import random
import ./helpers/scribbles { any_curves, any_path }
import ./parser
import ./plain/render as plain
import ./sample

test "a drawing looks the same at five times the size" {
  design = parser.parse("""
    canvas 60 40
    curve M 0 10 C 20 0 40 20 60 10 left #fff #08f right #204 #f80 soft 2
    curve M 15 30 C 20 20 40 20 45 30 C 40 37 20 37 15 30 Z inside #ff0 #f00 #ff0 outside #036 soft 1
    """)
  small = render(design, Dimensions { width: 120, height: 80 }, :blurred)
  large = render(design, Dimensions { width: 600, height: 400 }, :blurred)
  differences = List.filled_by(120 * 80 * 3, at => {
    (x, y, k) = (at / 3 % 120, at / 3 / 120, at % 3)
    (Int(small.pixel(x, y)[k]) - large.pixel(5 * x + 2, 5 * y + 2)[k]).abs()
  })

  // Colours are held up to a pixel from their curve, so the smaller picture differs a little there.
  expect differences.sum() <= 2 * differences.size
}

fn any_drawing(seed: Int) -> Drawing {
  var rng = random.new(seed)
  tank = if seed % 3 > 0 { "tank {any_path(edit rng, :hazy)} Z" } else { "" }
  parser.parse("canvas 60 20 {tank} {any_curves(edit rng, :hazy)}")
}

type Width = Int where 1 <= it <= 200
type Height = Int where 1 <= it <= 20

test "a generated drawing has the plain renderer's pixels" (
  width: Width,
  height: Height,
  finish: Finish,
  seed: u16,
) {
  (drawing, size) = (any_drawing(seed), Dimensions { width, height })
  expect render(drawing, size, finish) == plain.render(drawing, size, finish)
}

type WideWidth = Int where 128 <= it <= 170
type TallHeight = Int where 21 <= it <= 90

test "a wide drawing that's several bands high has the plain renderer's pixels" (
  width: WideWidth,
  height: TallHeight,
  seed: u16,
) {
  set_time_limit(120s)
  (drawing, size) = (any_drawing(seed), Dimensions { width, height })
  expect render(drawing, size, :blurred) == plain.render(drawing, size, :blurred)
}

test "a sample has the plain renderer's pixels" {
  (drawing, size) =
    (sample.invent(each(sample.Style.all), 3), Dimensions { width: 150, height: 75 })
  expect render(drawing, size, :blurred) == plain.render(drawing, size, :blurred)
}

// At these sizes, corners and sides often land right on pixel centres.
test "a generated drawing's other flank is its picture, flipped" (finish: Finish, seed: u16) {
  (drawing, size) =
    (any_drawing(seed), Dimensions { width: [30, 45, 120, 135][seed % 4], height: 20 })
  expect render(mirror.mirrored(drawing), size, finish)
    == plain.flipped(render(drawing, size, finish))
}
