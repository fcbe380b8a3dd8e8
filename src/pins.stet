// Rasterises the curves. Wherever one passes between two pixels, both are pinned to the colour of
// the side that faces them. So no two free pixels are ever neighbours across a curve.
import parallel
import ./crossings { Axis, Crossing }
import ./drawing { Canvas, Curve }
import ./paint
import ./polyline { Frame, Vertex, subpixels }
import ./stencil { Cell }

// The side of a curve that faces a pixel. When two are equally near, the earlier case wins, so that
// a curve which runs along a closed one can't paint through it.
type Facing = inside | outside | left_or_right

pub table Direction | dx: Int | dy: Int {
  west              | -1      | 0
  east              | 1       | 0
  north             | 0       | -1
  south             | 0       | 1
}

// The nearest crossing to a pinned pixel, with its distance in subpixels.
pub type Pin {
  pub readonly x: u16,
  y: u16,
  pub readonly distance: u8,
  pub readonly direction: Direction,
  facing: Facing,
  is_first_side: Bool,
  curve: u32,
  along: F64,
}

pub fn Pin.paint(self, curves: [Curve], canvas: Canvas) -> Cell {
  curve = curves[@curve]
  colours = if @is_first_side { curve.sides.0 } else { curve.sides.1 }
  paint.along_curve(colours, curve.softness, @along, canvas)
}

// A thread settles this many rows at a time.
const band_rows = 16

// Returns each row's pins, in no particular order.
pub fn pin_curves(curves: [Curve], frame: Frame) -> List<List<Pin>> {
  var rows = List.filled(frame.height, List<Pin>())
  for batch in batches(curves, frame) {
    offers = parallel.map(batch, index => offers_of(curves[index], u32(index), frame))
    rows.parallel_chunks(band_rows, (top, edit band) => settle(edit band, top, offers, frame.width))
  }

  rows
}

// Puts the curves in order, smallest first. Open ones count as having no area, and keep their
// order. They're taken a batch at a time, so that however many there are, the pins on offer take
// memory in proportion to the picture.
fn batches(curves: [Curve], frame: Frame) -> List<List<Int>> {
  sizes = parallel.map(curves, curve => {
    vertices = polyline.flatten(curve.shape, frame)
    (
      if curve.shape.is_closed { polyline.doubled_area(vertices) } else { 0 },
      pixels_along(vertices),
    )
  })

  var all = List<List<Int>>(), room = 0
  for index in List.filled_by(curves.size, index => index).sorted_by(index => sizes[index].0) {
    if room <= 0 {
      all.push([])
      room = frame.width * frame.height / 8 + 1
    }

    all[all.size - 1].push(index)
    room -= sizes[index].1
  }

  all
}

// About how many rows and columns a polyline crosses.
fn pixels_along(vertices: [Vertex]) -> Int {
  var steps = 0
  for i in 1..vertices.size {
    steps += (vertices[i].x - vertices[i - 1].x).abs() + (vertices[i].y - vertices[i - 1].y).abs()
  }

  steps / subpixels + 1
}

// The pins that one curve would make, in order, for each band of rows from `first_band` on.
type Offers { first_band: Int, bands: List<List<Pin>> }

// Gives each pixel of a band the best of its pins so far and those on offer.
fn settle(edit band: [List<Pin>], top: Int, offers: [Offers], width: Int) {
  // Where each pixel's pin is in its row, counting from 1.
  var places = List.filled(band.size * width, u32(0))
  for y, row in band {
    for at, pin in row { places[y * width + pin.x] = u32(at + 1) }
  }

  for from_curve in offers {
    offered = from_curve.bands.get(top / band_rows - from_curve.first_band) else continue
    for pin in offered {
      edit row = band[pin.y - top]
      edit place = places[(pin.y - top) * width + pin.x]
      if place == 0 {
        row.push(pin)
        place = u32(row.size)
      } else if pin.beats(row[place - 1]) {
        row[place - 1] = pin
      }
    }
  }
}

// Pins come from smaller closed curves first. Where nested ones touch, a pixel inside both belongs
// to the smaller, and a pixel outside both to the larger.
fn Pin.beats(self, earlier: Pin) -> Bool {
  if @distance != earlier.distance { return @distance < earlier.distance }
  if @facing != earlier.facing { return Int(@facing) < Int(earlier.facing) }
  @facing != :inside
}

fn offers_of(curve: Curve, index: u32, frame: Frame) -> Offers {
  vertices = polyline.flatten(curve.shape, frame)
  reached = vertices.map(vertex => (vertex.y / subpixels).clamp(0, frame.height - 1))
  first_band = max((reached.min() else 0) - 1, 0) / band_rows
  last_band = ((reached.max() else 0) + 1) / band_rows
  var offers = Offers { first_band, bands: List.filled(last_band + 1 - first_band, List<Pin>()) }
  for axis in Axis.all {
    found = crossings.find(vertices, axis, if axis is :rows { frame.height } else { frame.width })
    each_side(found, curve.shape.is_closed, (crossing, is_past, is_first_side) => {
      pixel = crossing.next_pixel() - Int(not is_past)
      (x, y) = if axis is :rows { (pixel, crossing.line) } else { (crossing.line, pixel) }
      if not (0 <= x < frame.width and 0 <= y < frame.height) { return }

      offset = pixel * subpixels - crossing.position
      offers.bands[y / band_rows - first_band].push(Pin {
        x: u16(x),
        y: u16(y),
        distance: u8(if is_past { offset } else { -1 - offset }),
        direction: toward_curve(axis, is_past),
        facing: facing(curve.shape.is_closed, is_first_side),
        is_first_side,
        curve: index,
        along: crossing.along,
      })
    })
  }

  offers
}

// Calls `visit(crossing, is_past, is_first_side)` for the pixels before and past the crossings.
inline fn each_side(found: [Crossing], is_closed: Bool, visit: fn(Crossing, Bool, Bool)) {
  // A closed curve's inside is found by counting crossings, and not from the way that it runs. That
  // holds even if it crosses itself, as the tip of a flame can once it's snapped to subpixels.
  var is_inside = false
  for gap in found.chunks_by(crossing => (crossing.line, crossing.next_pixel())) {
    was_inside = is_inside
    is_inside = was_inside != (gap.size % 2 == 1)

    // A pixel only sees the nearest of the crossings between it and the next.
    (first, last) = (gap[0], gap[gap.size - 1])
    visit(first, false, if is_closed { was_inside } else { first.enters_right })
    visit(last, true, if is_closed { is_inside } else { not last.enters_right })
  }
}

table toward_curve(axis: Axis, is_past: Bool) -> Direction {
  :rows    | true  => :west
  :rows    | false => :east
  :columns | true  => :north
  :columns | false => :south
}

table facing(is_closed: Bool, is_first_side: Bool) -> Facing {
  true  | true  => :inside
  true  | false => :outside
  false | _     => :left_or_right
}
