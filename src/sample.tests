import ./parser
import ./polyline { Frame, Vertex }
import ./printer

test "a sample can be read back, and differs from the next" (style: Style, seed: i32) {
  expect parser.parse(printer.text_of(invent(style, seed))) == invent(style, seed)
  expect invent(style, Int(seed) + 1) != invent(style, seed)
}

fn is_left_turn(a: Vertex, b: Vertex, c: Vertex) -> Bool {
  (b.x - a.x) * (c.y - a.y) < (b.y - a.y) * (c.x - a.x)
}

fn do_cross(first: [Vertex], second: [Vertex]) -> Bool {
  for i in 1..first.size {
    for j in 1..second.size {
      (a, b, c, d) = (first[i - 1], first[i], second[j - 1], second[j])
      if is_left_turn(a, b, c) != is_left_turn(a, b, d)
          and is_left_turn(c, d, a) != is_left_turn(c, d, b) {
        return true
      }
    }
  }

  false
}

// Where two curves cross, each lets the wrong colour bloom on the other's far side.
test "no two of a sample's curves cross" {
  made = invent(each(Style.all), each(0..40))
  frame = Frame { canvas: made.canvas, width: 1200, height: 600 }
  lines = made.curves.map(curve => polyline.flatten(curve.shape, frame))
  for i in 0..lines.size {
    for j in 0..i { expect not do_cross(lines[i], lines[j]) }
  }
}
