fn knot(x: F64, y: F64, rgb: Int) -> Knot { Knot { spot: vec2(x, y), sides: (tint(rgb), tint(0)) } }

test "a curve goes through its knots, with each colour at its knot's distance" {
  made = closed_curve(
    [knot(0.0, 0.0, 0x010203), knot(3.0, 0.0, 0xff0000), knot(3.0, 4.0, 0x00ff00)],
    [1.5],
  )
  ends = made.shape.pieces.map(piece => match piece {
    :line(end) | :cubic(_, _, end) => (end.x / unit, end.y / unit)
  })

  expect ends == [(3, 0), (3, 4), (0, 0)]
  expect made.sides.0.map(stop => stop.position) == [0, 25_000_000, 58_330_000, 100_000_000]
  expect made.sides.0.map(stop => stop.value)
    == [[1, 2, 3, 255], [255, 0, 0, 255], [0, 255, 0, 255], [1, 2, 3, 255]]
  expect made.softness[0].value == 1_500_000
}

test "a gradient blends between its colours, and stops at its ends" {
  for (t, red) in [(-1.0, 0.0), (0.25, 8.0), (0.5, 16.0), (0.75, 48.0), (1.0, 80.0), (2.0, 80.0)] {
    expect gradient([0x000000, 0x100000, 0x500000], t).x == red
  }
}
