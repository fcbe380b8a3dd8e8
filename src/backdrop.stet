// Lets a closed curve that goes beyond the picture colour what's inside it.
import ./outlines { Outlines }
import ./pins { Pin }
import ./polyline { Frame }
import ./sightings { Direction, Face, Sighting }

// The pins for those pixels of a row that are on the picture's edge, aren't beside a curve, and are
// inside a closed one. `row` has the pins of those that are beside a curve.
pub fn pins_for(row: [Pin], y: Int, outlines: Outlines, frame: Frame) -> List<Pin> {
  var is_free = List.filled(frame.width, true), held = List<Pin>()
  for pin in row { is_free[pin.x] = false }
  step = if y == 0 or y == frame.height - 1 { 1 } else { max(frame.width - 1, 1) }
  for x in 0..frame.width by step {
    if is_free[x] and nearest_around(x, y, outlines, frame) is some(sighting) {
      held.push(Pin.of(x, y, Face { sighting, is_first_side: true }, is_closed: true))
    }
  }

  held
}

// The nearest crossing, straight outward from a pixel, of a closed curve that the pixel is inside.
fn nearest_around(x: Int, y: Int, outlines: Outlines, frame: Frame) -> Sighting? {
  var around = List<Sighting>()
  for direction in Direction.all {
    if frame.has(x + direction.dx, y + direction.dy) { continue }
    for of_curve in outlines.beyond(x, y, direction).chunks_by(sighting => sighting.curve) {
      if of_curve.size % 2 == 1 { around.extend(of_curve) }
    }
  }

  around.min_by(sighting => (sighting.distance, outlines.rank(sighting.curve)))
}
