import random
import vectors { vec2 }
import ./drawing { unit }
import ./parser
import ./polyline { Vertex }

fn joined_lines(lines: [Text], width: Int, height: Int) -> List<List<Node>> {
  curves = lines.map(line => "curve {line} left #000 right #000")
  read = parser.parse("canvas 400 200 {curves.join(" ")}")
  frame = Frame { canvas: read.canvas, width, height }
  joined(read.curves, frame).map(curve => ends_of(curve.shape).map(point => Node.of(point, frame)))
}

test "a line is bent only where rounding would take a point off it, or across it" {
  for (y, width, bends_there) in [("50", 107, 1), ("50", 400, 0), ("50.1", 107, 0)] {
    lines = joined_lines(["M 20,20 L 380,140", "M 110,{y} L 100,120"], width, width.ceil_div(2))
    expect lines[0].map(node => node.point.x / unit) == [20] + List.filled(bends_there, 110) + [380]
    expect lines[1].size == 2
  }
}

fn do_cross(first: [Node], second: [Node]) -> Bool {
  any i in 1..first.size {
    any j in 1..second.size {
      (a, b, c, d) = (first[i - 1], first[i], second[j - 1], second[j])
      rounded_turn(a, b, c).sign() * rounded_turn(a, b, d).sign() < 0
        and rounded_turn(c, d, a).sign() * rounded_turn(c, d, b).sign() < 0
    }
  }
}

// The lines overlap, or are only a subpixel or so apart, and run either way.
test "parallel lines never cross, however near they are" (seed: u16) {
  var rng = random.new(seed)
  (dx, dy) = (rng.between(-9, 9), rng.between(-9, 9))
  lines = List.filled_by(12, _ => {
    (x, y) = (F64(rng.below(3)) / 4.0, F64(rng.below(3)) / 4.0)
    ends = [rng.below(40), rng.below(40)].map(k => "{x + F64(k * dx)},{y + F64(k * dy)}")
    "M {ends[0]} L {ends[1]}"
  })

  found = joined_lines(lines, rng.between(1, 9), rng.between(1, 9))
  for i, line in found {
    for other in found[..i] { expect not do_cross(line, other) }
  }
}

// How far the furthest vertex of one polyline is from the other, in subpixels.
fn departure(vertices: [Vertex], other: [Vertex]) -> F64 {
  points = [vertices, other].map(line => line.map(vertex => vec2(F64(vertex.x), F64(vertex.y))))
  var furthest = 0.0
  for point in points[0] {
    var nearest = (point - points[1][0]).length()
    for i in 1..other.size {
      (from, step) = (points[1][i - 1], points[1][i] - points[1][i - 1])
      share = ((point - from).dot(step) / max(step.length_squared(), 1.0)).clamp(0.0, 1.0)
      nearest = min(nearest, (from + step.scale(share) - point).length())
    }

    furthest = max(furthest, nearest)
  }

  furthest
}

// On so coarse a lattice, ends often lie on other curves' lines, and on their cubics' chords. Its
// step doesn't divide the canvas, so that they have to be rounded.
test "no curve is moved by more than rounding would move it" (seed: u16) {
  var rng = random.new(seed), text = "canvas 400 200"
  for _ in 0..6 {
    points = List.filled_by(6, _ => "{90 * rng.below(5)},{45 * rng.below(5)}")
    text.add(" curve M {points[0]} L {points[1]} C {points[2..5].join(" ")} L {points[5]}")
    text.add(
      if rng.below(2) == 0 { " Z inside #000 outside #000" } else { " left #000 right #000" }
    )
  }

  read = parser.parse(text)
  frame = Frame { canvas: read.canvas, width: rng.between(1, 60), height: rng.between(1, 30) }
  for i, curve in joined(read.curves, frame) {
    (written, bent) =
      (polyline.flatten(read.curves[i].shape, frame), polyline.flatten(curve.shape, frame))
    expect departure(bent, written) < 2.0 and departure(written, bent) < 2.0
  }
}
