// What the solver's cells hold: red, green and blue, each times the opacity, and then softness.
import ./drawing { Canvas, Colour, Position, Ramp, opaque, path_end }
import ./stencil { Cell, Value, blank, full }

// One of a channel's 255 levels is 1 << level_bits.
pub const level_bits = 12

// This lane is `full` for a softness as long as the canvas's longer side.
pub const softness_lane = 3

// What the solver starts from. It only shows if no curve is in the picture.
pub const primer: Cell = [128 << level_bits, 128 << level_bits, 128 << level_bits, 0]

// The paint on one side of a curve. `along` runs from 0 to 1.
pub fn along_curve(colours: Ramp<Colour>, softness: Ramp<Int>, along: F64, canvas: Canvas) -> Cell {
  position = (along * F64(path_end)).round().to_int() else panic("a distance is a number")
  (colour, soft) = (span(colours, position), span(softness, position))
  var cell = blank
  for k in 0..3 {
    (from, to) = (weighted(colour.from[k], colour.from[3]), weighted(colour.to[k], colour.to[3]))
    cell[k] = Value(mix(from, to, colour.done, colour.length))
  }

  longer = canvas.longer_side()
  (from, to) = (soft.from * full / longer, soft.to * full / longer)
  cell[softness_lane] = Value(mix(from, to, soft.done, soft.length))
  cell
}

// A channel counts by its colour's opacity, so a colour that fades doesn't darken.
fn weighted(channel: u8, opacity: u8) -> Int { ((Int(channel) * opacity) << level_bits) / opaque }

// The stops on either side of a position, and how far it is from the first.
type Span<T: Plain> { from: T, to: T, done: Int, length: Int }

// A ramp keeps its first value before its first stop, and its last value after its last.
fn span<T: Plain>(ramp: Ramp<T>, position: Int) -> Span<T> {
  passed = ramp.partition_point(stop => stop.position <= position)
  (from, to) = (ramp[max(passed - 1, 0)], ramp[min(passed, ramp.size - 1)])
  if passed == 0 or passed == ramp.size {
    return Span { from: from.value, to: to.value, done: 0, length: 1 }
  }

  Span {
    from: from.value,
    to: to.value,
    done: position - from.position,
    length: to.position - from.position,
  }
}

fn mix(from: Int, to: Int, done: Int, length: Int) -> Int {
  require 0 <= done < length
  claim min(from, to) <= result <= max(from, to)
  claim if done == 0 { result == from }

  from + (to - from) * done / length
}

// Rounds to the nearest level. The solver's last error can leave a value just outside the range.
pub inline fn level(value: Value) -> u8 {
  u8(((value + (1 << (level_bits - 1))) >> level_bits).clamp(0, 255))
}

// Makes an opaque pixel of each cell, with 8 bits for each channel.
pub simd fn round(cells: [Cell], edit bytes: [u8]) {
  require bytes.size == 4 * cells.size

  for x, cell in cells {
    for k in 0..4 {
      bytes[4 * x + k] = if k == softness_lane { 255 } else { level(cell[k]) }
    }
  }
}
