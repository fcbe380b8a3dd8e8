import ./parser
import ./polyline { Coordinate }

fn doubled_within(corners: [(Int, Int)]) -> Int {
  doubled((corners + [corners[0]]).map(((x, y)) => {
    Vertex { x: Coordinate(x), y: Coordinate(y), along: 0.0 }
  }))
}

test "a triangle's area is exact" (a: (i16, i16), b: (i16, i16), c: (i16, i16)) {
  corners = [a, b, c].map(((x, y)) => (Int(x), Int(y)))
  [(ax, ay), (bx, by), (cx, cy)] = corners else panic("there are three")
  expect doubled_within(corners) == ((bx - ax) * (cy - ay) - (by - ay) * (cx - ax)).abs()
}

test "both lobes of a bow tie count, whichever way it lies" {
  expect doubled_within([(0, 0), (512, 512), (512, 0), (0, 512)]) == 512 * 512
  expect doubled_within([(0, 0), (512, 512), (0, 512), (512, 0)]) == 512 * 512
}

test "what a curve winds around twice is outside it" {
  (outer, inner) = ([(0, 0), (90, 0), (90, 90), (0, 90)], [(30, 30), (60, 30), (60, 60), (30, 60)])
  expect doubled_within(outer + [outer[0]] + inner + [inner[0]]) == 2 * (90 * 90 - 30 * 30)
}

fn ranks_of(paths: [Str], side: Int) -> List<Int?> {
  curves = paths.map(path => {
    "curve {path} {if path.ends_with("Z") { "inside #000 outside" } else { "left #000 right" }} #000"
  })

  read = parser.parse("canvas 400 200 {curves.join(" ")}")
  ranks(read.curves, Frame { canvas: read.canvas, width: side, height: side })
}

// The arch's area is 38,400.
test "closed curves are ranked by their exact areas, and equal ones stay in order" {
  paths = [
    "M 0,0 L 384.00001,0 L 384.00001,100 L 0,100 Z",
    "M 360,180 C 360,80 280,30 200,30 C 120,30 40,80 40,180 Z",
    "M 0,0 L 400,200",
    "M 40,180 C 40,-20 360,-20 360,180 Z",
    "M 0,0 L 383.99999,0 L 383.99999,100 L 0,100 Z",
    "M 0,0 L 400,200 L 400,0 L 0,200 Z",
  ]
  expect ranks_of(paths, each(1, 77, 4000)) == [3, 1, none, 2, 0, 4]
}
