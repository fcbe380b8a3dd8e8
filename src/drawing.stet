// A design as the painter describes it, at no particular size.

// Numbers are exact, and are counted in millionths of what the painter wrote.
pub const unit = 1_000_000

pub const max_extent = 1_000_000 * unit

// A point can be this many canvases beyond each edge. That keeps its place in subpixels small
// enough to multiply, at any size.
pub const overhang = 10

pub type Extent = Int where unit <= it <= max_extent

pub data Canvas { width: Extent, height: Extent }

// x runs to the right, and y runs down.
pub data Point { x: Int, y: Int }

// Each piece starts where the one before it ended.
pub type Piece = line(Point) | cubic(Point, Point, Point)

// A closed shape also has a line from its last point back to its start.
pub data Shape { start: Point, pieces: List<Piece>, is_closed: Bool }

// Red, green, blue and opacity. The only colour with no opacity is `clear`.
pub type Colour = [u8; 4]

pub const opaque: u8 = 255
pub const clear: Colour = [0, 0, 0, 0]

// How far along a curve something is, as a percentage of its length.
pub const path_end = 100 * unit

pub type Position = Int where 0 <= it <= path_end

pub data Stop<T: Plain> { position: Position, value: T }

// A value that changes along a curve. Its stops are in order of position.
pub type Ramp<T: Plain> = List<Stop<T>> where it.size > 0

// `sides` are an open curve's left and right, as seen by someone who travels along it, or a closed
// curve's inside and outside. Softness is a length, which is at most the canvas's longer side.
pub data Curve { shape: Shape, sides: (Ramp<Colour>, Ramp<Colour>), softness: Ramp<Int> }

pub const full_opacity = 100 * unit

pub type Opacity = Int where 0 <= it <= full_opacity

// Candy tints what's below it, and other paint hides it. `within` is the index of the layer that's
// this one's tape, which is an earlier one that has no tape of its own.
pub data Layer { name: Text, opacity: Opacity, is_candy: Bool, within: Size?, curves: List<Curve> }

// `curves` are the base, and the layers go over it in order.
pub data Drawing { canvas: Canvas, tank: Shape?, curves: List<Curve>, layers: List<Layer> = [] }

// The base or one layer. Each is painted as if no other were there.
pub data Coat { canvas: Canvas, tank: Shape?, curves: List<Curve> }

// A coat of the given curves, on this drawing's canvas and tank.
pub fn Drawing.coat(self, take curves: List<Curve>) -> Coat {
  Coat { canvas: @canvas, tank: @tank, curves }
}

pub fn Drawing.base(self) -> Coat { @coat(@curves) }

pub fn Canvas.longer_side(self) -> Extent { max(@width, @height) }

// Whether a point is near enough to the canvas to be part of a drawing.
pub fn Canvas.reaches(self, point: Point) -> Bool {
  -overhang * @width <= point.x <= (overhang + 1) * @width
    and -overhang * @height <= point.y <= (overhang + 1) * @height
}

// What a drawing's text calls the two sides of a curve with this shape.
pub fn Shape.side_names(self) -> (Text, Text) {
  if @is_closed { ("inside", "outside") } else { ("left", "right") }
}

// Spreads values evenly from the start of a curve to its end.
pub fn even_ramp<T: Plain>(values: [T]) -> Ramp<T> {
  require values.size > 0

  List.filled_by(values.size, i => {
    Stop { position: Position(i * path_end / max(values.size - 1, 1)), value: values[i] }
  })
}

pub fn hard_edge() -> Ramp<Int> { even_ramp([0]) }

pub fn Curve.is_soft(self) -> Bool { @softness.any(stop => stop.value > 0) }
