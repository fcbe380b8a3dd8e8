import ./parser
import ./render { Dimensions }

// No curve here passes right through a pixel's centre, where the side that it's on is a tie.
const design = """
  canvas 48 30
  tank M 2 15 C 5 1 30 2 46 12 L 44 28 Z
  curve M 3.1 8.2 C 15 2 30 14 45.3 6.1 left #fff #08f right #200 #f80 soft 0 2
  curve M 10.3 20.1 C 15 12 22 22 38.2 15.4 L 20.2 26.1 Z inside #ff0 #f00 #ff0 outside #003
  """

test "the mirrored design paints the same picture, facing the other way" {
  original = parser.parse(design)
  (width, height) = each((48, 30), (77, 41))
  near = render.render(original, Dimensions { width, height }, :blurred).bytes
  far = render.render(mirrored(original), Dimensions { width, height }, :blurred).bytes
  for at in 0..width * height {
    opposite = at - at % width + (width - 1 - at % width)
    for k in 0..4 {
      expect (Int(near[4 * at + k]) - far[4 * opposite + k]).abs() <= 2
    }
  }
}
