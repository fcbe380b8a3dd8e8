// Rasterises the curves. Wherever one passes between two pixels, both are pinned to the colour of
// the side that faces them. So no two free pixels are ever neighbours across a curve.
import parallel
import ./area
import ./crossings { Axis, Crossing, passes_before }
import ./drawing { Canvas, Curve }
import ./grid { max_side }
import ./paint
import ./polyline { Frame, Vertex, subpixels }
import ./sightings { Direction, Face, Sighting }
import ./stencil { Cell }

// The side of a curve that faces a pixel. When two are equally near, the earlier case wins, so that
// a curve which runs along a closed one can't paint through it.
type Facing = inside | outside | left_or_right

// The nearest crossing to a pinned pixel, with its distance in subpixels.
pub type Pin {
  pub readonly x: u16,
  y: u16,
  pub readonly distance: u32,
  pub readonly direction: Direction,
  facing: Facing,
  is_first_side: Bool,
  curve: u32,
  along: F64,
}

pub fn Pin.face(self) -> Face {
  sighting = Sighting { curve: @curve, direction: @direction, distance: @distance, along: @along }
  Face { sighting, is_first_side: @is_first_side }
}

pub fn Pin.of(x: Int, y: Int, face: Face, is_closed: Bool) -> Pin {
  claim result.x == x

  Sighting { curve, direction, distance, along } = face.sighting
  Pin {
    x: u16(x),
    y: u16(y),
    distance: u32(distance),
    direction,
    facing: facing(is_closed, face.is_first_side),
    is_first_side: face.is_first_side,
    curve,
    along,
  }
}

pub fn Pin.paint(self, curves: [Curve], canvas: Canvas) -> Cell {
  curve = curves[@curve]
  colours = if @is_first_side { curve.sides.0 } else { curve.sides.1 }
  paint.along_curve(colours, curve.softness, @along, canvas)
}

// A thread settles this many rows at a time.
const band_rows = 16

// Returns each row's pins, in no particular order.
pub fn pin_curves(curves: [Curve], frame: Frame) -> List<List<Pin>> {
  // Wherever a curve passes between two pixels, both are pinned.
  claim result.size == frame.height
  claim every curve in curves { is_pinned(curve, frame, result) }

  var rows = List.filled(frame.height, List<Pin>())
  all = batches(curves, frame)
  for done, batch in all {
    invariant every index, curve in curves {
      if has_index(all[..done], index) { is_pinned(curve, frame, rows) }
    }

    pin_batch(curves, batch, frame, edit rows)
  }

  rows
}

fn pin_batch(curves: [Curve], batch: [Int], frame: Frame, edit rows: [List<Pin>]) {
  claim keeps_pins(rows, old rows)
  claim every index, curve in curves {
    if batch.has(index) { is_pinned(curve, frame, rows) }
  }

  offers = parallel.map(batch, index => offers_of(curves[index], u32(index), frame))
  rows.parallel_chunks(band_rows, (top, edit band) => {
    invariant every y in 0..min(top, rows.size) {
      every each in offers { has_taken(rows[y], y, each) }
    }

    settle(edit band, top, offers, frame.width)
  })
}

spec fn is_pinned(curve: Curve, frame: Frame, rows: [List<Pin>]) -> Bool {
  every y in 0..min(frame.height, rows.size) {
    every x in 0..frame.width {
      if is_beside(curve, frame, x, y) { has_pin(rows[y], x) }
    }
  }
}

spec fn has_index(all: [List<Int>], index: Int) -> Bool {
  any batch in all { batch.has(index) }
}

spec fn keeps_pins(rows: [List<Pin>], before: [List<Pin>]) -> Bool {
  rows.size == before.size and every y in 0..rows.size {
    every x in 0..max_side {
      if has_pin(before[y], x) { has_pin(rows[y], x) }
    }
  }
}

spec fn has_taken(row: [Pin], y: Int, offers: Offers) -> Bool {
  every x in 0..max_side {
    if offers.has(x, y) { has_pin(row, x) }
  }
}

// Puts the curves in order, smallest first. Open ones count as having no area, and keep their
// order. They're taken a batch at a time, so that however many there are, the pins on offer take
// memory in proportion to the picture.
fn batches(curves: [Curve], frame: Frame) -> List<List<Int>> {
  claim every index in 0..curves.size { has_index(result, index) }

  sizes = parallel.map(curves, curve => {
    vertices = polyline.flatten(curve.shape, frame)
    (if curve.shape.is_closed { area.doubled(vertices) } else { 0 }, pixels_along(vertices))
  })

  var all = List<List<Int>>(), room = 0
  order = List.filled_by(curves.size, index => index).sorted_by(index => sizes[index].0)
  for done, index in order {
    invariant every i in 0..done { has_index(all, order[i]) }

    if room <= 0 {
      all.push([])
      room = frame.width * frame.height / 8 + 1
    }

    all[all.size - 1].push(index)
    room -= sizes[index].1
  }

  all
}

// About how many rows and columns a polyline crosses.
fn pixels_along(vertices: [Vertex]) -> Int {
  var steps = 0
  for i in 1..vertices.size {
    steps += (vertices[i].x - vertices[i - 1].x).abs() + (vertices[i].y - vertices[i - 1].y).abs()
  }

  steps / subpixels + 1
}

// The pins that one curve would make, in order, for each band of rows from `first_band` on.
type Offers { first_band: Int, bands: List<List<Pin>> }

// Gives each pixel of a band the best of its pins so far and those on offer.
fn settle(edit band: [List<Pin>], top: Int, offers: [Offers], width: Int) {
  require top >= 0, top % band_rows == 0, band.size <= band_rows
  claim keeps_pins(band, old band)
  claim every y in 0..band.size {
    every each in offers { has_taken(band[y], top + y, each) }
  }

  // Where each pixel's pin is in its row, counting from 1.
  var places = List.filled(band.size * width, u32(0))
  for y, row in band {
    for at, pin in row { places[y * width + pin.x] = u32(at + 1) }
  }

  for from_curve in offers {
    offered = from_curve.bands.get(top / band_rows - from_curve.first_band) else continue
    consider_all(offered, top, width, edit band, edit places)
  }
}

fn consider_all(offered: [Pin], top: Int, width: Int, edit band: [List<Pin>], edit places: [u32]) {
  claim keeps_pins(band, old band)
  claim every pin in offered { band.get(pin.y - top) is some(row) and has_pin(row, pin.x) }

  for pin in offered {
    consider(pin, edit band[pin.y - top], edit places[(pin.y - top) * width + pin.x])
  }
}

// Keeps the better of a pin and any that its pixel has. `place` is as in `settle`.
inline fn consider(pin: Pin, edit row: List<Pin>, edit place: u32) {
  require place == 0 or (place <= row.size and row[place - 1].x == pin.x)
  claim has_pin(row, pin.x)
  claim every x in 0..max_side {
    if has_pin(old row, x) { has_pin(row, x) }
  }

  if place == 0 {
    row.push(pin)
    place = u32(row.size)
  } else if pin.beats(row[place - 1]) {
    row[place - 1] = pin
  }
}

// Pins come from smaller closed curves first. Where nested ones touch, a pixel inside both belongs
// to the smaller, and a pixel outside both to the larger.
fn Pin.beats(self, earlier: Pin) -> Bool {
  if @distance != earlier.distance { return @distance < earlier.distance }
  if @facing != earlier.facing { return Int(@facing) < Int(earlier.facing) }
  @facing != :inside
}

fn offers_of(curve: Curve, index: u32, frame: Frame) -> Offers {
  claim every y in 0..frame.height {
    every x in 0..frame.width {
      if is_beside(curve, frame, x, y) { result.has(x, y) }
    }
  }

  vertices = polyline.flatten(curve.shape, frame)
  reached = vertices.map(vertex => (vertex.y / subpixels).clamp(0, frame.height - 1))
  first_band = max((reached.min() else 0) - 1, 0) / band_rows
  last_band = ((reached.max() else 0) + 1) / band_rows
  var offers = Offers { first_band, bands: List.filled(last_band + 1 - first_band, List<Pin>()) }
  offers.add_along(vertices, Scan {
    curve: index,
    is_closed: curve.shape.is_closed,
    axis: :rows,
    frame,
  })

  offers.add_along(vertices, Scan {
    curve: index,
    is_closed: curve.shape.is_closed,
    axis: :columns,
    frame,
  })

  offers
}

// One curve, as the rows or the columns see it.
type Scan { curve: u32, is_closed: Bool, axis: Axis, frame: Frame }

fn Scan.line_count(self) -> Int {
  if @axis is :rows { @frame.height } else { @frame.width }
}

fn Offers.add_along(edit self, vertices: [Vertex], scan: Scan) {
  claim @keeps(old self)
  claim every line in 0..scan.line_count() {
    every pixel in 0..=max_side {
      if passes_before(vertices, scan.axis, line, pixel) { @has_both(scan, line, pixel) }
    }
  }

  found = crossings.find(vertices, scan.axis, scan.line_count())

  // A closed curve's inside is found by counting crossings, and not from the way that it runs. That
  // holds even if it crosses itself, as the tip of a flame can once it's snapped to subpixels.
  for i, crossing in found {
    invariant every j in 0..i { @has_on_line(scan, found[j].line, found[j].next_pixel() - 1) }
    invariant every j in 0..i {
      @has_on_line(scan, found[j].line, found[j].next_pixel())
        or (i < found.size and share_a_gap(found[j], found[i]))
    }

    // A pixel only sees the nearest of the crossings between it and the next.
    leaves_first_side = if scan.is_closed { i % 2 == 1 } else { crossing.enters_right }
    if i == 0 or not share_a_gap(found[i - 1], crossing) {
      @add_beside(crossing, false, leaves_first_side, scan)
    }

    if i == found.size - 1 or not share_a_gap(crossing, found[i + 1]) {
      @add_beside(crossing, true, not leaves_first_side, scan)
    }
  }
}

// Whether two crossings are between the same two pixels.
fn share_a_gap(first: Crossing, second: Crossing) -> Bool {
  first.line == second.line and first.next_pixel() == second.next_pixel()
}

// Offers a pin for the pixel before a crossing, or the one past it.
fn Offers.add_beside(
  edit self,
  crossing: Crossing,
  is_past: Bool,
  is_first_side: Bool,
  scan: Scan,
) {
  claim @keeps(old self)
  claim @has_on_line(scan, crossing.line, crossing.next_pixel() - Int(not is_past))

  pixel = crossing.next_pixel() - Int(not is_past)
  (x, y) = if scan.axis is :rows { (pixel, crossing.line) } else { (crossing.line, pixel) }
  if not (0 <= x < scan.frame.width and 0 <= y < scan.frame.height) { return }

  @bands[y / band_rows - @first_band].push(Pin {
    x: u16(x),
    y: u16(y),
    distance: u32(crossing.distance_from(pixel)),
    direction: toward_curve(scan.axis, is_past),
    facing: facing(scan.is_closed, is_first_side),
    is_first_side,
    curve: scan.curve,
    along: crossing.along,
  })
}

table toward_curve(axis: Axis, is_past: Bool) -> Direction {
  :rows    | true  => :west
  :rows    | false => :east
  :columns | true  => :north
  :columns | false => :south
}

table facing(is_closed: Bool, is_first_side: Bool) -> Facing {
  true  | true  => :inside
  true  | false => :outside
  false | _     => :left_or_right
}

// Whether a curve's polyline passes between a pixel and one of the four next to it.
pub spec fn is_beside(curve: Curve, frame: Frame, x: Int, y: Int) -> Bool {
  opaque

  vertices = polyline.flatten(curve.shape, frame)
  passes_before(vertices, :rows, y, x)
    or passes_before(vertices, :rows, y, x + 1)
    or passes_before(vertices, :columns, x, y)
    or passes_before(vertices, :columns, x, y + 1)
}

pub spec fn has_pin(row: [Pin], x: Int) -> Bool {
  any pin in row { pin.x == x }
}

spec fn Offers.has(self, x: Int, y: Int) -> Bool {
  @bands.get(y / band_rows - @first_band) is some(band)
    and any pin in band { pin.x == x and pin.y == y }
}

spec fn Offers.keeps(self, before: Offers) -> Bool {
  every y in 0..max_side {
    every x in 0..max_side {
      if before.has(x, y) { @has(x, y) }
    }
  }
}

// Whether a pixel of a line is on offer, or else outside the picture.
spec fn Offers.has_on_line(self, scan: Scan, line: Int, pixel: Int) -> Bool {
  (x, y) = if scan.axis is :rows { (pixel, line) } else { (line, pixel) }
  not (0 <= x < scan.frame.width and 0 <= y < scan.frame.height) or @has(x, y)
}

spec fn Offers.has_both(self, scan: Scan, line: Int, pixel: Int) -> Bool {
  @has_on_line(scan, line, pixel - 1) and @has_on_line(scan, line, pixel)
}
