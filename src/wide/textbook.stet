// The arithmetic of the textbook equation, which fits in 32-bit integers.
import ../grid { Parity }
import ../stencil { max_unmet, max_value, saturated }
import ./block { Block, Floats, Half, Halves, from_left, from_right, half_size, summed }
import ./level { Textbook, Units, max_units, step_bits }
import ./transfer { Pulls }

// A residual in its Textbook's units, before it saturates.
pub type Shortfalls = [Shortfall; half_size]
pub type Shortfall = i32 where -2 * max_units <= it <= 2 * max_units

// What a column of three cells adds to the residual of a cell beside it.
pub type Columns = [Column; half_size]
pub type Column = i32 where -16 * max_value <= it <= 16 * max_value

pub inline fn columns(
  book: Textbook,
  b: Int,
  parity: Parity,
  above: [Block],
  row: [Block],
  below: [Block],
) -> Columns {
  (ends, middles) = (summed(above[b].half(parity), below[b].half(parity)), row[b].half(parity))
  var out: Columns = [0; half_size]
  for k in 0..half_size { out[k] = book.corner * (ends[k] + middles[k]) + middles[k] }
  out
}

// The residuals of the `own` cells, whose neighbours above and below add up to `ends`. They lie
// between the cells of the other parity, whose `first` and `second` are from two blocks in a row.
pub inline fn unmet(
  book: Textbook,
  targets: [Units; half_size],
  parity: Parity,
  first: Columns,
  own: Half,
  ends: block.Pairs,
  second: Columns,
) -> Shortfalls {
  (left, right) = if parity is :even {
    (from_left(first, second), second)
  } else {
    (first, from_right(first, second))
  }

  (side, middle) = (book.corner + 1, 8 * book.corner + 4)
  var out: Shortfalls = [0; half_size]
  for k in 0..half_size {
    out[k] = targets[k] + left[k] + right[k] + side * ends[k] - middle * own[k]
  }

  out
}

pub inline fn residuals(
  book: Textbook,
  targets: Halves<[Units; half_size]>,
  b: Int,
  above: [Block],
  row: [Block],
  below: [Block],
) -> Halves<Shortfalls> {
  even = columns(book, b, :even, above, row, below)
  odd = columns(book, b, :odd, above, row, below)
  before = columns(book, b - 1, :odd, above, row, below)
  after = columns(book, b + 1, :even, above, row, below)
  ends = Halves {
    even: summed(above[b].even, below[b].even),
    odd: summed(above[b].odd, below[b].odd),
  }

  Halves {
    even: unmet(book, targets.even, :even, before, row[b].even, ends.even, odd),
    odd: unmet(book, targets.odd, :odd, even, row[b].odd, ends.odd, after),
  }
}

// The product would need more than 32 bits, so it's made in two pieces. If the residual saturates,
// so does the change.
pub inline fn changes(book: Textbook, short: Shortfalls) -> Half {
  claim every k in 0..half_size {
    exact = ((Int(short[k]) << book.unit_bits) * book.step + (1 << (step_bits - 1))) >> step_bits
    result[k] == min(max(exact, -max_value), max_value)
  }

  (shift, step) = (step_bits - book.unit_bits, book.step)
  (low_bits, half) = (i32((1 << shift) - 1), i32(1 << (shift - 1)))
  var out: Half = [0; half_size]
  for k in 0..half_size {
    out[k] =
      saturated((short[k] >> shift) * step + (((short[k] & low_bits) * step + half) >> shift))
  }

  out
}

// Saturates the first Textbook's residuals.
pub inline fn pulls(short: Shortfalls) -> Pulls {
  limit = i32(max_unmet >> Textbook.first.unit_bits)
  var out: Pulls = [0; half_size]
  for k in 0..half_size { out[k] = short[k].clamp(-limit, limit) }
  out
}

// `units(k)` is item k in the Textbook's units.
pub inline fn widened(book: Textbook, units: fn(Int) -> i32) -> Floats {
  unit = F64(1 << book.unit_bits)
  var out = [0.0; half_size]
  for k in 0..half_size { out[k] = F64(units(k)) * unit }
  out
}
