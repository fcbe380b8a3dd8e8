import ./polyline { Coordinate }

fn doubled_within(corners: [(Int, Int)]) -> Int {
  doubled((corners + [corners[0]]).map(((x, y)) => {
    Vertex { x: Coordinate(x), y: Coordinate(y), along: 0.0 }
  }))
}

test "a triangle's area is exact" (a: (i16, i16), b: (i16, i16), c: (i16, i16)) {
  corners = [a, b, c].map(((x, y)) => (Int(x), Int(y)))
  [(ax, ay), (bx, by), (cx, cy)] = corners else panic("there are three")
  expect doubled_within(corners) == ((bx - ax) * (cy - ay) - (by - ay) * (cx - ax)).abs()
}

test "both lobes of a bow tie count, whichever way it lies" {
  expect doubled_within([(0, 0), (512, 512), (512, 0), (0, 512)]) == 512 * 512
  expect doubled_within([(0, 0), (512, 512), (0, 512), (512, 0)]) == 512 * 512
}

test "what a curve winds around twice is outside it" {
  (outer, inner) = ([(0, 0), (90, 0), (90, 90), (0, 90)], [(30, 30), (60, 30), (60, 60), (30, 60)])
  expect doubled_within(outer + [outer[0]] + inner + [inner[0]]) == 2 * (90 * 90 - 30 * 30)
}
