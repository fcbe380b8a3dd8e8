// Gathers the pins of a coat's curves, and solves for the pixels between them.
import parallel
import ./area
import ./backdrop
import ./drawing { Curve }
import ./junctions
import ./outlines { Outlines }
import ./picture { Edge, Picture, Primed }
import ./pins { Pin }
import ./polyline { Frame }
import ./tips { Tips }
import ./touches
import ./wide/field { Fixed }

// `unblurred` leaves every curve as the solver did, with no antialiasing or softness.
pub type Finish = blurred | unblurred

pub fn fill(curves: [Curve], frame: Frame, finish: Finish) -> Picture {
  fill_from(pin_rows(curves, frame), curves, frame, finish)
}

// The solver's memory is freed when this returns, before the blur needs its own.
pub fn fill_from(
  take rows: List<List<Pin>>,
  curves: [Curve],
  frame: Frame,
  finish: Finish,
) -> Picture {
  (primed, edges) = prime(rows, curves, frame)
  var painted = primed.solve()
  if finish is :blurred { painted.smooth_edges(edges) }
  painted
}

// The pins' memory is freed when this returns, before the solver needs its own.
fn prime(take rows: List<List<Pin>>, curves: [Curve], frame: Frame) -> (Primed, List<List<Edge>>) {
  primed = Primed.new(frame.width, frame.height, y => {
    rows[y].map(pin => Fixed { x: pin.x, value: pin.paint(curves, frame.canvas) })
  })

  (primed, parallel.map(rows, row => picture.edges_of(row)))
}

// Returns each row's pins.
pub fn pin_rows(curves: [Curve], frame: Frame) -> List<List<Pin>> {
  joined = junctions.joined(curves, frame)
  var rows = pins.pin_curves(joined, frame)
  outlines = Outlines.of(joined, area.ranks(curves, frame), frame)
  sharp = Tips.of(curves, joined, frame)
  rows.parallel_each((y, edit row) => {
    row.append(backdrop.pins_for(row, y, outlines, frame))
    touches.settle(edit row, y, outlines)
    sharp.settle(edit row, y, outlines)
  })

  rows
}
