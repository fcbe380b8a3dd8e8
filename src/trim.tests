import ./parser

fn trimmed(width: Int, height: Int, path: Str) -> List<u8> {
  read = parser.parse("canvas {width} {height} tank {path}")
  outline =
    Outline.of(read.tank else panic("there's a tank"), Frame { canvas: read.canvas, width, height })
  var image = Image { width, height, bytes: List.filled(4 * width * height, u8(0)) }
  for y, span in outline.shown() {
    for x in span.start..span.end {
      image.bytes.chunk(y * width + x, 4).copy_from([9, 9, 9, 255])
    }
  }

  outline.trim(edit image)
  image.bytes
}

fn opacities(width: Int, height: Int, path: Str) -> List<Int> {
  trimmed(width, height, path).chunks(4).map(pixel => Int(pixel[3]))
}

test "colour is kept wherever any of the pixel is" {
  expect trimmed(3, 1, "M 1.5 0 L 3 0 L 3 1 L 1.5 1 Z") == [0, 0, 0, 0, 9, 9, 9, 128, 9, 9, 9, 255]
}

test "opacity is the share of a pixel that's inside" {
  expect opacities(2, 2, "M 0 0 L 2 0 L 2 2 Z") == [128, 255, 0, 128]
  expect opacities(2, 2, "M 0.5 0.75 L 1.25 0.75 L 1.25 2 L 0.5 2 Z") == [32, 16, 128, 64]
}

test "an outline can go beyond the canvas, or miss it" {
  expect opacities(2, 1, "M -5 -5 L 9 -5 L 9 9 L -5 9 Z") == [255, 255]
  expect opacities(2, 1, "M -5 0 L -0.25 0 L -0.25 1 L -5 1 Z") == [0, 0]
  expect opacities(2, 1, "M 2.25 0 L 5 0 L 5 1 L 2.25 1 Z") == [0, 0]
}

type Eighth = Int where 0 <= it <= 96

test "a triangle's opacities add up to its area" (corners: [(Eighth, Eighth); 3]) {
  [a, b, c] = corners
  path = corners.map(((x, y)) => "{F64(x) / 8.0} {F64(y) / 8.0}").join(" L ")
  area = F64(((b.0 - a.0) * (c.1 - a.1) - (c.0 - a.0) * (b.1 - a.1)).abs()) / 128.0
  expect (F64(opacities(12, 12, "M {path} Z").sum()) / 255.0).is_near(area, 0.1)
}

type Hundredth = Int where -100 <= it <= 600

test "an outline and its mirror image have the same edge, flipped" (
  corners: [(Hundredth, Hundredth); 4],
) {
  flanks = [corners.list(), corners.list().map(((x, y)) => (Hundredth(500 - x), y))].map(points => {
    path = points.map(((x, y)) => "{F64(x) / 100.0} {F64(y) / 100.0}").join(" L ")
    Image { width: 5, height: 5, bytes: trimmed(5, 5, "M {path} Z") }
  })

  expect flanks[1] == flanks[0].flipped()
}
