import random
import ./junctions
import ./parser

// Ends often lie on other curves' lines here, so that those are bent.
test "each segment has an arc, which passes through its ends before they're rounded" (seed: u16) {
  var rng = random.new(seed), text = "canvas 400 200"
  for _ in 0..6 {
    points = List.filled_by(6, _ => "{90 * rng.below(5)},{45 * rng.below(5)}")
    text.add(" curve M {points[0]} L {points[1]} C {points[2..5].join(" ")} L {points[5]}")
    text.add(" left #000 right #000")
  }

  read = parser.parse(text)
  frame = Frame { canvas: read.canvas, width: rng.between(1, 60), height: rng.between(1, 30) }
  for i, curve in junctions.joined(read.curves, frame) {
    found = of(read.curves[i].shape, curve.shape, frame)
    vertices =
      polyline.flatten(curve.shape, frame).map(vertex => vec2(F64(vertex.x), F64(vertex.y)))
    expect found.size == vertices.size - 1
    for k, arc in found {
      for (t, vertex) in [(arc.from, vertices[k]), (arc.to, vertices[k + 1])] {
        expect [t, arc.foot(vertex).0].any(each => (arc.at(each).0 - vertex).length() < 2.0)
      }
    }
  }
}

// These cubics are the parabola y = x * x / 9, and the same a thousandth lower. Its slope is 8 / 9
// at x = 4.
test "a gap is between the curves themselves, and not between their segments" {
  place = vec2(4.0 * 256.0 - 128.0, 16.0 / 9.0 * 256.0 - 128.0)
  both = ["0 0 C 3 0 6 3 9 9", "0 0.001 C 3 0.001 6 3.001 9 9.001"].map(path => {
    read = parser.parse("canvas 9 9 curve M {path} left #000 right #000")
    shape = read.curves[0].shape
    of(shape, shape, Frame { canvas: read.canvas, width: 9, height: 9 })
  })

  (upper, lower) = (both[0], both[1])
  at = upper.size * 4 / 9
  width = 0.256 * 9.0 / vec2(8.0, 9.0).length()
  expect lower[at].reversed().gap(upper[at], place) is some(right) and right.is_near(width, 1e-4)
  expect lower[at].gap(upper[at].reversed(), place) is some(left) and left.is_near(-width, 1e-4)
  expect lower[at].gap(upper[at], place) is none
  expect lower[at].reversed().gap(upper[at + 2], place) is none
}
