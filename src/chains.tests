import ./parser

fn curves_of(paths: [Text]) -> List<Curve> {
  curves = paths.map(path => {
    sides = if path.ends_with("Z") { "inside #000 outside #000" } else { "left #000 right #000" }
    "curve {path} {sides}"
  })

  parser.parse("canvas 9 9 {curves.join(" ")}").curves
}

// Shows each chain's curves, with ' after one that's reversed, and a ring in parentheses.
fn chained(paths: [Text]) -> List<Text> {
  of(curves_of(paths)).map(chain => {
    names = chain.strokes.map(stroke => "{stroke.curve}{if stroke.is_reversed { "'" } else { "" }}")
    if chain.is_ring { "({names.join(" ")})" } else { names.join(" ") }
  })
}

test "curves that share an end are joined, in either direction and any order" {
  expect chained(["M 1,1 L 2,2", "M 3,3 L 2,2", "M 0,0 L 1,1"]) == ["1 0' 2'"]
}

test "one curve or several can make a ring" {
  expect chained(["M 1,1 C 9,1 1,9 1,1", "M 2,2 L 3,3", "M 2,2 C 5,2 5,3 3,3"]) == ["(0)", "(1 2')"]
}

test "three ends at a point aren't joined, and nor are two that are a millionth apart" {
  expect chained(["M 1,1 L 2,2", "M 1,1 L 3,2", "M 1,1 L 4,2"]) == ["0", "1", "2"]
  expect chained(["M 1,1 L 2,2", "M 2,2.000001 L 3,2"]) == ["0", "1"]
}

test "a closed curve has no ends" {
  expect chained(["M 1,1 L 2,2", "M 2,2 L 5,5 L 2,5 Z", "M 2,2 L 3,1"]) == ["0 2"]
}

// So few places make ends meet often.
type Place = Int where 0 <= it <= 5

test "every curve is in one chain, and each link starts where the last one ended" (
  ends: List<(Place, Place)>,
) {
  curves = curves_of(ends.map(((from, to)) => "M {from},1 C 1,9 2,5 4,4 L 4,4 L {to},1"))
  frame = Frame { canvas: parser.parse("canvas 9 9").canvas, width: 2, height: 2 }
  found = of(curves)
  expect found.flat_map(chain => chain.strokes.map(stroke => Int(stroke.curve))).sorted()
    == List.filled_by(ends.size, index => index)
  for chain in found {
    links = chain.links(curves, curves, frame)
    for i in 1..links.size + Int(chain.is_ring) {
      (end, start) = (links[i - 1].to, links[i % links.size].from)
      expect (end.x, end.y) == (start.x, start.y)
    }
  }
}
