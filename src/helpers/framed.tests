// Shows the steps before a picture is finished: what's pinned, and what the solver makes of that.
import ../drawing { Curve }
import ../filling
import ../paint
import ../parser
import ../picture { Picture }
import ../pins { Pin }
import ../polyline { Frame }
import ../stencil { Cell }

// A base's curves, on a canvas that has one pixel for each of its units.
pub data Framed { curves: List<Curve>, frame: Frame }

pub fn Framed.new(width: Int, height: Int, curves: Str) -> Framed {
  read = parser.parse("canvas {width} {height} {curves}")
  Framed { curves: read.curves, frame: Frame { canvas: read.canvas, width, height } }
}

// What some rows of pins hold each pixel at, by rows, with none for a free one.
pub fn Framed.held(self, rows: [List<Pin>]) -> List<Cell?> {
  var cells = List<Cell?>.filled(@frame.width * @frame.height, none)
  for y, row in rows {
    for pin in row {
      cells[y * @frame.width + pin.x] = pin.paint(@curves, @frame.canvas)
    }
  }

  cells
}

// Shows the first digit of each held pixel's red, and a dot for a free one.
pub fn Framed.sketch(self, rows: [List<Pin>]) -> Text {
  digits = @held(rows).map(cell => cell.map(lanes => (paint.level(lanes[0]) / 17).hex(1)) else ".")
  digits.chunks(@frame.width).map(row => row.join("")).join(" ")
}

// The pins that the solver is given.
pub fn Framed.final_pins(self) -> List<List<Pin>> { filling.pin_rows(@curves, @frame) }

// One lane of those pins in levels, as plain relaxation takes them.
pub fn Framed.pinned_levels(self, lane: Int) -> List<F64?> {
  @held(@final_pins()).map(cell => cell.map(lanes => F64(lanes[lane]) / 4096.0))
}

pub fn Framed.filled(self) -> Picture { filling.fill(@curves, @frame, :unblurred) }
