// The plain way to pin the curves, one at a time on a full-size grid.
import ../area
import ../crossings { Axis, Crossing }
import ../drawing { Canvas, Colour, Curve, Drawing, Position, Ramp, path_end }
import ../field { Field }
import ../grid { Grid }
import ../junctions
import ../outlines { Outlines }
import ../paint
import ../polyline { Frame, Vertex, subpixels }
import ../sightings { Direction, Face, Sighting }
import ../tips { Tips }
import ../touches

// The side of a curve that faces a pixel. When two are equally near, the earlier case wins, so that
// a curve which runs along a closed one can't paint through it.
type Facing = inside | outside | left_or_right

// The nearest crossing to a pinned pixel, with its distance in subpixels.
pub type Pin {
  pub readonly distance: Int,
  pub readonly direction: Direction,
  facing: Facing,
  curve: u32,
  along: F64,
  is_first_side: Bool = false,
}

fn Pin.sighting(self) -> Sighting {
  Sighting { curve: @curve, direction: @direction, distance: @distance, along: @along }
}

pub data Pinned { field: Field, pins: Grid<Pin?> }

pub fn pin_curves(written: [Curve], frame: Frame) -> Pinned {
  (curves, ranks) = (junctions.joined(written, frame), area.ranks(written, frame))
  var pinned = Pinned {
    field: Field.new(frame.width, frame.height, paint.primer),
    pins: Grid<Pin?>.filled(frame.width, frame.height, none),
  }

  for index in smallest_first(curves, frame) {
    vertices = polyline.flatten(curves[index].shape, frame)
    for axis in Axis.all {
      pinned.pin_along(axis, curves, index, vertices, frame.canvas)
    }
  }

  pinned.hold_edges(curves, ranks, frame)

  // This shares the rulings with the real renderer. The tests of touches, fitting and licks judge
  // them.
  (outlines, sharp) = (Outlines.of(curves, ranks, frame), Tips.of(written, curves, frame))
  for y in 0..frame.height {
    for x in 0..frame.width {
      pinned.settle_touch(x, y, outlines, curves, frame.canvas)
      if pinned.settle_tip(x, y, sharp, curves, frame.canvas) {
        pinned.settle_touch(x, y, outlines, curves, frame.canvas)
      }
    }
  }

  pinned
}

// Holds each free pixel on the picture's edge at the inside colour of the nearest crossing,
// straight outward, of a closed curve that it's inside.
fn Pinned.hold_edges(edit self, curves: [Curve], ranks: [Int?], frame: Frame) {
  var nearest = Map<(Int, Int), Pin>()
  for rank in 0..curves.size {
    curve = ranks.find(rank) else break
    vertices = polyline.flatten(curves[curve].shape, frame)
    for direction in Direction.all {
      (axis, line_count, length) = if direction.dy == 0 {
        (Axis.rows, frame.height, frame.width)
      } else {
        (Axis.columns, frame.width, frame.height)
      }

      is_back = direction.dx + direction.dy < 0
      pixel = if is_back { 0 } else { length - 1 }
      for on_line in crossings.find(vertices, axis, line_count).chunks_by(each => each.line) {
        passed = on_line.count(crossing => crossing.next_pixel() <= pixel)
        if passed % 2 == 0 { continue }
        crossing = on_line[passed - Int(is_back)]
        offset = pixel * subpixels - crossing.position
        distance = if is_back { offset } else { -1 - offset }
        at = if axis is :rows { (pixel, crossing.line) } else { (crossing.line, pixel) }
        if nearest.get(at) is some(earlier) and earlier.distance <= distance { continue }
        nearest[at] = Pin {
          distance,
          direction,
          facing: :inside,
          curve: u32(curve),
          along: crossing.along,
        }
      }
    }
  }

  for (x, y), pin in nearest {
    if @pins.at(x, y) is none { @set(x, y, pin, true, curves, frame.canvas) }
  }
}

fn Pinned.settle_touch(
  edit self,
  x: Int,
  y: Int,
  outlines: Outlines,
  curves: [Curve],
  canvas: Canvas,
) {
  nearest = @pins.at(x, y) else return
  ruling = touches.overrule(x, y, nearest.sighting(), outlines) else return
  won = ruling.sighting
  pin = Pin {
    distance: won.distance,
    direction: won.direction,
    facing: facing(true, ruling.is_first_side),
    curve: won.curve,
    along: won.along,
  }

  @set(x, y, pin, ruling.is_first_side, curves, canvas)
}

// Returns whether the pixel's pin changed.
fn Pinned.settle_tip(
  edit self,
  x: Int,
  y: Int,
  sharp: Tips,
  curves: [Curve],
  canvas: Canvas,
) -> Bool {
  pin = @pins.at(x, y) else return false
  seen = Face { sighting: pin.sighting(), is_first_side: pin.is_first_side }
  Face { sighting, is_first_side } = sharp.overrule(x, y, seen) else return false
  @set(
    x,
    y,
    Pin { ..pin, curve: sighting.curve, along: sighting.along },
    is_first_side,
    curves,
    canvas,
  )
  true
}

fn Pinned.set(
  edit self,
  x: Int,
  y: Int,
  pin: Pin,
  is_first_side: Bool,
  curves: [Curve],
  canvas: Canvas,
) {
  curve = curves[pin.curve]
  colours = if is_first_side { curve.sides.0 } else { curve.sides.1 }
  @pins.set(x, y, Pin { ..pin, is_first_side })
  @field.fix(x, y, paint.along_curve(colours, curve.softness, pin.along, canvas))
}

// Open curves count as having no area, and keep their order.
fn smallest_first(curves: [Curve], frame: Frame) -> List<Int> {
  areas = curves.map(curve => {
    if curve.shape.is_closed { area.doubled(polyline.flatten(curve.shape, frame)) } else { 0 }
  })

  List.filled_by(curves.size, index => index).sorted_by(index => areas[index])
}

// Pins come from smaller closed curves first. Where nested ones touch, a pixel inside both belongs
// to the smaller, and a pixel outside both to the larger.
fn Pin.beats(self, earlier: Pin) -> Bool {
  if @distance != earlier.distance { return @distance < earlier.distance }
  if @facing != earlier.facing { return Int(@facing) < Int(earlier.facing) }
  @facing != :inside
}

fn Pinned.pin_along(
  edit self,
  axis: Axis,
  curves: [Curve],
  index: Int,
  vertices: [Vertex],
  canvas: Canvas,
) {
  found = crossings.find(vertices, axis, if axis is :rows { @pins.height } else { @pins.width })

  // A closed curve's inside is found by counting crossings, and not from the way that it runs. That
  // holds even if it crosses itself, as the tip of a flame can once it's snapped to subpixels.
  var is_inside = false
  for gap in found.chunks_by(crossing => (crossing.line, crossing.next_pixel())) {
    was_inside = is_inside
    is_inside = was_inside != (gap.size % 2 == 1)

    // A pixel only sees the nearest of the crossings between it and the next.
    (first, last) = (gap[0], gap[gap.size - 1])
    is_closed = curves[index].shape.is_closed
    @pin_beside(
      first,
      axis,
      false,
      if is_closed { was_inside } else { first.enters_right },
      curves,
      index,
      canvas,
    )
    @pin_beside(
      last,
      axis,
      true,
      if is_closed { is_inside } else { not last.enters_right },
      curves,
      index,
      canvas,
    )
  }
}

// Pins the pixel before a crossing or past it, unless that has a better pin already.
fn Pinned.pin_beside(
  edit self,
  crossing: Crossing,
  axis: Axis,
  is_past: Bool,
  is_first_side: Bool,
  curves: [Curve],
  index: Int,
  canvas: Canvas,
) {
  pixel = crossing.next_pixel() - Int(not is_past)
  (x, y) = if axis is :rows { (pixel, crossing.line) } else { (crossing.line, pixel) }
  if not (0 <= x < @pins.width and 0 <= y < @pins.height) { return }

  offset = pixel * subpixels - crossing.position
  pin = Pin {
    distance: if is_past { offset } else { -1 - offset },
    direction: toward_curve(axis, is_past),
    facing: facing(curves[index].shape.is_closed, is_first_side),
    curve: u32(index),
    along: crossing.along,
  }

  if @pins.at(x, y) is some(earlier) and not pin.beats(earlier) { return }
  @set(x, y, pin, is_first_side, curves, canvas)
}

table toward_curve(axis: Axis, is_past: Bool) -> Direction {
  :rows    | true  => :west
  :rows    | false => :east
  :columns | true  => :north
  :columns | false => :south
}

table facing(is_closed: Bool, is_first_side: Bool) -> Facing {
  true  | true  => :inside
  true  | false => :outside
  false | _     => :left_or_right
}
