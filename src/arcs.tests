import random
import ./junctions
import ./parser

// Ends often lie on other curves' lines here, so that those are bent.
test "each segment has an arc, which passes through its ends before they're rounded" (seed: u16) {
  var rng = random.new(seed), text = "canvas 400 200"
  for _ in 0..6 {
    points = List.filled_by(6, _ => "{90 * rng.below(5)},{45 * rng.below(5)}")
    text.add(" curve M {points[0]} L {points[1]} C {points[2..5].join(" ")} L {points[5]}")
    text.add(" left #000 right #000")
  }

  read = parser.parse(text)
  frame = Frame { canvas: read.canvas, width: rng.between(1, 60), height: rng.between(1, 30) }
  for i, curve in junctions.joined(read.curves, frame) {
    found = of(read.curves[i].shape, curve.shape, frame)
    vertices =
      polyline.flatten(curve.shape, frame).map(vertex => vec2(F64(vertex.x), F64(vertex.y)))
    expect found.size == vertices.size - 1
    for k, arc in found {
      for (t, vertex) in [(arc.from, vertices[k]), (arc.to, vertices[k + 1])] {
        expect min((arc.at(t).0 - vertex).length(), (arc.nearest(vertex) - vertex).length()) < 2.0
      }
    }
  }
}

// This cubic is the parabola y = x * x / 9.
test "an offset is from the curve itself, and not from its segments" {
  read = parser.parse("canvas 9 9 curve M 0 0 C 3 0 6 3 9 9 left #000 right #000")
  shape = read.curves[0].shape
  found = of(shape, shape, Frame { canvas: read.canvas, width: 9, height: 9 })
  place = vec2(4.0 * 256.0 - 128.0, 16.0 / 9.0 * 256.0 - 128.0) + vec2(-8.0, 9.0).scale(1e-5)
  [arc] = found.filter(each => each.offset(place) is not none) else panic("one is abreast of it")
  distance = vec2(8.0, 9.0).length() * 1e-5
  expect arc.offset(place) is some(right) and right.is_near(distance, 1e-9)
  expect arc.reversed().offset(place) is some(left) and left.is_near(-distance, 1e-9)
}
