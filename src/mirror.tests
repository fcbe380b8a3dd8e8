import ./parser
import ./plain/render as plain
import ./render
import ./sizing { Dimensions }

const design = """
  canvas 48 30
  tank M 2 15 C 5 1 30 2 46 12 L 44 28 Z
  curve M 3.1 8.2 C 15 2 30 14 45.3 6.1 left #fff #08f right #200 #f80 soft 0 2
  curve M 10.3 20.1 C 15 12 22 22 38.2 15.4 L 20.2 26.1 Z inside #ff0 #f00 #ff0 outside #003
  """

fn expect_flanks_to_match(text: Str, width: Int, height: Int) {
  (original, size) = (parser.parse(text), Dimensions { width, height })
  expect render.render(mirrored(original), size, :blurred)
    == plain.flipped(render.render(original, size, :blurred))
}

test "the mirrored design paints the same picture, facing the other way" {
  (width, height) = each((48, 30), (77, 41))
  expect_flanks_to_match(design, width, height)
}

test "the flanks match where a curve passes right through pixel centres" {
  (width, height) = each((100, 50), (400, 200))
  expect_flanks_to_match("canvas 100 50 curve M 30,10 L 60,40 left #fff right #000", width, height)
}

test "the flanks match where only one thing tells a design from its image" {
  rest = each(
    "left #fff right #000",
    "left #000001 right #000",
    "left #fff #000 right #fff",
    "left #fff@0 #000@90 right #fff@0 #000@10",
    "L 6.5,6.5 left #fff #000 right #fff #000",
    "C 4.5,5 1,5 4.5,6 Z inside #fff outside #000",
    "left #f00 right #f00 curve M 1.5,1.5 L 3.5,3.5 left #fff right #000",
    "left #fff #000 right #fff #000 tank M 4.5,0 L 9,7 L 0,7 Z",
  )
  expect_flanks_to_match("canvas 9 7 curve M 4.5,1.5 L 4.5,4.5 {rest}", 9, 7)
}

// Both flanks get this one picture, so the proof that they match leaves it out. At an odd width its
// curve is on a column of centres, and is painted half a pixel to the left.
test "a design that is its own image is painted symmetrically, at an even width" {
  own = parser.parse("canvas 9 7 curve M 4.5,1.5 L 4.5,4.5 left #fff #000 right #fff #000")
  expect mirrored(own) == own
  image = render.render(own, Dimensions { width: each(18, 130), height: 21 }, :blurred)
  for at, byte in plain.flipped(image).bytes { expect (Int(byte) - image.bytes[at]).abs() <= 1 }
}

test "every layer is kept, and its curves are mirrored as the base's are" {
  near = "canvas 9 9 layer a candy opacity 5 curve M 1 2 L 3 4 left #111 right #222 layer b"
  far = "canvas 9 9 layer a candy opacity 5 curve M 8 2 L 6 4 left #222 right #111 layer b"
  expect mirrored(parser.parse(near)) == parser.parse(far)
}
