import ./parser

test "a side that isn't given follows the canvas" {
  canvas = Canvas { width: 300 * unit, height: 100 * unit + unit / 2 }
  expect dimensions(canvas, none, none) == Dimensions { width: 300, height: 101 }
  expect dimensions(canvas, 600, none) == Dimensions { width: 600, height: 201 }
  expect dimensions(canvas, none, 402) == Dimensions { width: 1200, height: 402 }
  expect dimensions(canvas, 7, 9) == Dimensions { width: 7, height: 9 }
  expect dimensions(canvas, 1, none) == Dimensions { width: 1, height: 1 }
  expect dimensions(canvas, none, 65536) is none
}

test "a drawing looks the same at five times the size" {
  design = parser.parse("""
    canvas 60 40
    curve M 0 10 C 20 0 40 20 60 10 left #fff #08f right #204 #f80 soft 2
    curve M 15 30 C 20 20 40 20 45 30 C 40 37 20 37 15 30 Z inside #ff0 #f00 #ff0 outside #036 soft 1
    """)
  small = render(design, Dimensions { width: 120, height: 80 }, :blurred)
  large = render(design, Dimensions { width: 600, height: 400 }, :blurred)
  differences = List.filled_by(120 * 80 * 3, at => {
    (x, y, k) = (at / 3 % 120, at / 3 / 120, at % 3)
    (Int(small.pixel(x, y)[k]) - large.pixel(5 * x + 2, 5 * y + 2)[k]).abs()
  })

  // Colours are held up to a pixel from their curve, so the smaller picture differs a little there.
  expect differences.sum() <= 2 * differences.size
}
