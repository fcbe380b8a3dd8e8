import random
import ./drawing { unit }
import ./parser

fn joined_lines(lines: [Text], width: Int, height: Int) -> List<List<Node>> {
  curves = lines.map(line => "curve {line} left #000 right #000")
  read = parser.parse("canvas 400 200 {curves.join(" ")}")
  frame = Frame { canvas: read.canvas, width, height }
  joined(read.curves, frame).map(curve => ends_of(curve.shape).map(point => Node.of(point, frame)))
}

test "a line is bent only where rounding would take a point off it, or across it" {
  for (y, width, bends_there) in [("50", 107, 1), ("50", 400, 0), ("50.1", 107, 0)] {
    lines = joined_lines(["M 20,20 L 380,140", "M 110,{y} L 100,120"], width, width.ceil_div(2))
    expect lines[0].map(node => node.point.x / unit) == [20] + List.filled(bends_there, 110) + [380]
    expect lines[1].size == 2
  }
}

fn do_cross(first: [Node], second: [Node]) -> Bool {
  any i in 1..first.size {
    any j in 1..second.size {
      (a, b, c, d) = (first[i - 1], first[i], second[j - 1], second[j])
      rounded_turn(a, b, c).sign() * rounded_turn(a, b, d).sign() < 0
        and rounded_turn(c, d, a).sign() * rounded_turn(c, d, b).sign() < 0
    }
  }
}

// The lines overlap, or are only a subpixel or so apart, and run either way.
test "parallel lines never cross, however near they are" (seed: u16) {
  var rng = random.new(seed)
  (dx, dy) = (rng.between(-9, 9), rng.between(-9, 9))
  lines = List.filled_by(12, _ => {
    (x, y) = (F64(rng.below(3)) / 4.0, F64(rng.below(3)) / 4.0)
    ends = [rng.below(40), rng.below(40)].map(k => "{x + F64(k * dx)},{y + F64(k * dy)}")
    "M {ends[0]} L {ends[1]}"
  })

  found = joined_lines(lines, rng.between(1, 9), rng.between(1, 9))
  for i, line in found {
    for other in found[..i] { expect not do_cross(line, other) }
  }
}
