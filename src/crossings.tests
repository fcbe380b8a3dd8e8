// Half pixels, so that vertices and segments often land right on rows, columns and centres.
type Half = Int where -3 <= it <= 14

const side = 6

fn closed(corners: [(Half, Half)]) -> List<Vertex> {
  (corners + corners.first_items(1)).map(((x, y)) => Vertex { x: 128 * x, y: 128 * y, along: 0.0 })
}

// How many times the polyline winds around a pixel, going by the crossings before it on its line.
fn winding(found: [Crossing], line: Int, pixel: Int) -> Int {
  found
    .filter(crossing => crossing.line == line and crossing.next_pixel() <= pixel)
    .sum(crossing => if crossing.enters_right { 1 } else { -1 })
}

test "rows and columns agree on how a closed curve winds around every pixel" (
  corners: List<(Half, Half)>,
) {
  (in_rows, in_columns) =
    (find(closed(corners), :rows, side), find(closed(corners), :columns, side))
  for y in 0..side {
    for x in 0..side { expect winding(in_rows, y, x) == winding(in_columns, x, y) }
  }
}

test "a square through pixel centres holds those on its top and left sides" {
  found = find(closed([(2, 2), (6, 2), (6, 6), (2, 6)]), :rows, side)
  for y in 0..side {
    for x in 0..side {
      expect winding(found, y, x) == Int(1 <= x < 3 and 1 <= y < 3)
    }
  }
}

test "a crossing says where it is on its line and on its curve" {
  segment = [Vertex { x: 0, y: -512, along: 0.0 }, Vertex { x: 102, y: 512, along: 1.0 }]
  expect find(segment, :rows, side) == [
    Crossing { line: 0, position: 51, along: 0.5, enters_right: false },
    Crossing { line: 1, position: 77, along: 0.75, enters_right: false },
  ]
}
