import random
import ./area
import ./parser

// One closed curve, several tiles across, that goes well beyond the picture.
fn any_outlines(edit rng: random.Rng) -> Outlines {
  points = List.filled_by(6, _ => "{rng.between(-80, 160)},{rng.between(-60, 120)}")
  path = "M {points[0]} L {points[1]} C {points[2..5].join(" ")} L {points[5]} Z"
  read = parser.parse("canvas 80 60 curve {path} inside #000 outside #000")
  sides = List.filled_by(2, _ => rng.between(1, if rng.chance(0.1) { 9000 } else { 80 }))
  frame = Frame { canvas: read.canvas, width: sides[0], height: sides[1] }
  Outlines.of(read.curves, area.ranks(read.curves, frame), frame)
}

test "the tiles hide no segment that's near a place, in the picture or beyond it" (seed: u16) {
  var rng = random.new(seed)
  outlines = any_outlines(edit rng)
  vertices = outlines.lines[0].vertices
  for end in 1..vertices.size {
    (from, to) = (vertices[end - 1], vertices[end])
    for _ in 0..8 {
      on_it = place_of(from.place().mix(to.place(), rng.float()))
      place = Place { x: on_it.x + rng.between(-250, 250), y: on_it.y + rng.between(-250, 250) }
      expect outlines.tile_at(place).has(Segment { curve: 0, end: u32(end) })
    }
  }
}

test "a curve encloses just the pixels that are past an odd number of its crossings" (seed: u16) {
  var rng = random.new(seed)
  outlines = any_outlines(edit rng)
  (x, y) = (rng.below(outlines.frame.width), rng.below(outlines.frame.height))
  for (axis, line, pixel) in [(Axis.rows, y, x), (Axis.columns, x, y)] {
    passed = crossings.find(outlines.lines[0].vertices, axis, line + 1)
      .count(crossing => { crossing.line == line and crossing.next_pixel() <= pixel })

    expect outlines.encloses(0, Place.of_pixel(x, y)) == (passed % 2 == 1)
  }
}

// The place is exactly 24 subpixels from the first side, and polyline.distance finds a hair less.
test "a place that's right at the limit of nearness goes by its distance from the segment's foot" {
  read = parser.parse("canvas 8 6 curve M 2,2 L 3,2.75 L 3,0 Z inside #000 outside #000")
  frame = Frame { canvas: read.canvas, width: 8, height: 6 }
  outlines = Outlines.of(read.curves, area.ranks(read.curves, frame), frame)
  (place, vertices) = (Place { x: 548, y: 537 }, outlines.lines[0].vertices)
  expect polyline.distance(vertices[0], vertices[1], place.vector()) < 24.0
  expect not outlines.is_near(0, place, 24) and outlines.is_near(0, place, 25)
}
