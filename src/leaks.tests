// No colour leaks between curves that touch, or share an edge, without crossing.
import ./parser
import ./png { Image }
import ./render { Dimensions }

fn unblurred(drawing: Str, width: Int, height: Int) -> Image {
  render.render(parser.parse(drawing), Dimensions { width, height }, :unblurred)
}

// In these drawings each region has one primary colour all around it, so only a leak can mix two.
fn is_primary(pixel: [u8]) -> Bool { pixel[..3].sorted() == [0, 0, 255] }

fn mixed_pixels(drawing: Str, width: Int, height: Int) -> Int {
  unblurred(drawing, width, height).bytes.chunks(4).list().count(pixel => not is_primary(pixel))
}

test "a box along the edge of a bow tie stays inside it" {
  bow_tie = """
    canvas 40 20
    curve M 4,2 L 36,18 L 36,2 L 4,18 Z inside #f00 outside #0f0
    curve M 4,7 L 10,7 L 10,13 L 4,13 Z inside #00f outside #f00
    """
  expect mixed_pixels(bow_tie, 40, 20) == 0
}
