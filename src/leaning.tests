// The way that a coat leans decides its ties, and so can shade the whole picture. Only its own
// curves' points may have a say in that.
import ./parser
import ./png { Image }
import ./render { Dimensions }

fn unblurred(curves: Str) -> Image {
  size = Dimensions { width: 400, height: 200 }
  render.render(parser.parse("canvas 400 200 {curves}"), size, :unblurred)
}

const centre_strokes = [
  "curve M 200,0 L 200,30 left #f00 right #00f",
  "curve M 200,0 L 200,30 left #00f right #f00",
]

test "a stroke on the centre line doesn't change what's inside a box below it" {
  box = """
    curve M 40,50 L 360,50 L 360,190 L 40,190 Z inside #000 outside #888
    curve M 100,80 L 180,160 left #fff right #f00
    """
  images = centre_strokes.map(stroke => unblurred("{stroke} {box}"))
  var changed = 0
  for y in 50..190 {
    for x in 40..360 {
      changed += Int(images[0].pixel(x, y) != images[1].pixel(x, y))
    }
  }

  expect changed == 0
}

test "nor do its colours change what a tape lets through" {
  set_time_limit(120s)
  rest = """
    curve M 100,80 L 180,160 left #fff right clear
    layer ghost within tape
    curve M -20,-20 L 420,-20 L 420,220 L -20,220 Z inside #f00 outside #f00
    """
  images = centre_strokes.map(stroke => unblurred("layer tape opacity 0 {stroke} {rest}"))
  expect images[0].pixel(179, 160) == images[1].pixel(179, 160)
  expect images[0] == images[1]
}

test "a tank that trims nothing changes nothing, wherever it begins" {
  stroke = "curve M 120,40 L 240,160 left #fff right #000"
  tank = each("M 400,0 L 400,200 L 0,200 L 0,0 Z", "M 0,0 L 400,0 L 400,200 L 0,200 Z")
  image = unblurred("tank {tank} {stroke}")
  expect image.pixel(20, 10) == [0x3f, 0x3f, 0x3f, 255]
  expect image == unblurred(stroke)
}
