// A pixel beside a tip has the colour of the side that it's on. In these drawings a white lick runs
// off a black picture, so no colour can get around it, and only a wrong pin can make a grey.
import ./parser
import ./png { Image }
import ./render { Dimensions }

fn unblurred(drawing: Str, width: Int, height: Int) -> Image {
  render.render(parser.parse(drawing), Dimensions { width, height }, :unblurred)
}

fn grey_pixels(image: Image) -> Int {
  image.bytes.chunks(4).list().count(pixel => 0 < pixel[0] < 255)
}

test "a spike whose tip is right on a row of centres doesn't glow, as one curve or as two" {
  set_time_limit(120s)
  curves = each(
    "curve M 160,200 L 100,51 L 40,200 left #fff right #000",
    "curve M 40,200 L 100,51 left #000 right #fff curve M 100,51 L 160,200 left #000 right #fff",
  )
  image = unblurred("canvas 400 200 {curves}", 1000, 500)
  expect [image.pixel(249, 127)[0], image.pixel(250, 100)[0], image.pixel(250, 200)[0]]
    == [0, 0, 255]
  expect grey_pixels(image) == 0
}

test "nor does a lick whose cubics meet in a cusp" {
  set_time_limit(120s)
  lick = "curve M 0,140 C 72,141 184,106 253,91 C 184,106 141,35 0,60 left #fff right #000"
  expect grey_pixels(unblurred("canvas 400 200 {lick}", 1000, 500)) == 0
}
