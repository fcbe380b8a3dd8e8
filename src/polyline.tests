import random
import ./parser

fn flattened(canvas: Str, path: Str, width: Side, height: Side) -> List<Vertex> {
  sides = if path.ends_with("Z") { "inside #000 outside #000" } else { "left #000 right #000" }
  read = parser.parse("canvas {canvas} curve {path} {sides}")
  flatten(read.curves[0].shape, Frame { canvas: read.canvas, width, height })
}

test "a closed shape is stretched over the pixels, and measured on the canvas" {
  vertices = flattened("4 4", "M 0 0 L 4 0 L 4 3 Z", 2, 8)
  expect vertices.map(vertex => (vertex.x, vertex.y))
    == [(-128, -128), (384, -128), (384, 1408), (-128, -128)]
  expect vertices.map(vertex => vertex.along) == [0.0, 4.0 / 12.0, 7.0 / 12.0, 1.0]
}

test "a shape with no length stays at its start" {
  expect flattened("4 4", "M 1 1 C 1 1 1 1 1 1", 4, 4)
    .all(vertex => vertex == Vertex { x: 128, y: 128, along: 0.0 })
}

// This cubic is the parabola y = x * x / 9.
test "segments stay within a sixteenth of a pixel of their curve, at any size" (side: Side) {
  vertices = flattened("9 9", "M 0 0 C 3 0 6 3 9 9", side, side)
  for i in 1..vertices.size {
    x = F64(vertices[i - 1].x + vertices[i].x) / 2.0 + 128.0
    y = F64(vertices[i - 1].y + vertices[i].y) / 2.0 + 128.0

    // Snapping each end to a subpixel adds up to 1.5.
    expect y.is_near(x * x / F64(side * 256), 17.5)
  }
}

test "the farthest points fit on the largest picture" {
  vertices = flattened("1 1", "M -10 -10 C 11 -10 -10 11 11 11", 65536, 65536)
  expect vertices[0].x == -10 * 65536 * 256 - 128
  expect vertices[vertices.size - 1].y == 11 * 65536 * 256 - 128
}

test "the number of segments goes by the picture, however far the canvas is squashed" {
  expect flattened("1 1000000", "M 0 0 C 0.5 1e7 0.5 -1e7 1 0", 65536, 1).size < 1000
}

// Round numbers often put a vertex exactly halfway between two subpixels.
test "a path has the same segments whichever way it runs" (seed: u16) {
  var rng = random.new(seed)
  for _ in 0..100 {
    points = List.filled_by(4, _ => "{10 * rng.below(40)},{10 * rng.below(20)}")
    side = 50 * rng.between(1, 20)
    ways = [points, points.reversed()].map(way => {
      flattened("400 200", "M {way[0]} C {way[1..].join(" ")}", 2 * side, side)
        .map(vertex => (vertex.x, vertex.y))
    })

    expect ways[0] == ways[1].reversed()
  }
}
