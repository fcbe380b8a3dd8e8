// Carries residuals down to a coarser grid, and its corrections back up.
import ../coarsening as plain { Weight, weight_bits }
import ../stencil { coefficient_bits, max_value, saturated }
import ./block { Block, Floats, Half, Halves, from_left, from_right, half_cells, half_size }
import ./coarsening { Weights, whole }
import ./level { BasisRow, Row, Units, max_units }
import ./pinning { Pinning, block_holds, spares }
import ./sheet { Sheet }
import ./wavefront { Stretch }

const half_weight = whole / 2

// Adds a level's corrections to a stretch of an even row of the finer grid, and of the row below.
pub simd fn correct(
  bases: [BasisRow],
  corrections: Sheet,
  part: Stretch,
  edit even_row: [Block],
  edit odd_row: [Block],
  pins: ProofOnly<Pinning>,
) {
  require part.y % 2 == 0
  spec is_spared = pins.is_spared(bases)
  claim if is_spared { pins.row_holds(part.y, even_row, old even_row) }
  claim if is_spared { pins.row_holds(part.y + 1, odd_row, old odd_row) }

  (y, first, count) = (part.y / 2, part.start / 2 + 1, (part.end + 1 - part.start) / 2)
  (upper, lower) =
    (corrections.row(y)[first..][..count + 1], corrections.row(y + 1)[first..][..count + 1])
  (upper_bases, lower_bases) = (bases[y + 1], bases[y + 2])
  edit evens = even_row[part.start..][..2 * count]
  edit odds = odd_row[part.start..][..2 * count]

  // These are for the next two rows.
  (later, later_bases) = (corrections.row(y + 2)[first..], bases[min(y + 3, bases.size - 1)])
  for i in 0..count {
    invariant if is_spared { pins.row_holds(part.y, even_row, old even_row) }
    invariant if is_spared { pins.row_holds(part.y + 1, odd_row, old odd_row) }

    later.prefetch(i)
    (above, below) = (in_pairs(upper[i], upper[i + 1]), in_pairs(lower[i], lower[i + 1]))
    for side in 0..2 {
      (at, b) = (2 * i + side, part.start + 2 * i + side)
      later_bases.fetch(b)
      var on_row = evens[at], between = odds[at]
      if upper_bases.is_bilinear(b) {
        spread_evenly(above[side], 0, edit on_row)
        spread_evenly(above[side], 1, edit between)
      } else {
        spread(above[side], upper_bases.at(b)[1], edit on_row)
        spread(above[side], upper_bases.at(b)[2], edit between)
      }

      if lower_bases.is_bilinear(b) {
        spread_evenly(below[side], 1, edit between)
      } else {
        spread(below[side], lower_bases.at(b)[0], edit between)
      }

      prove if is_spared and pins.free.size > 0 {
        pins.is_spared_by_row(y, upper_bases) and pins.is_spared_by_row(y + 1, lower_bases)
      }

      prove if is_spared { block_holds(on_row, evens[at], pins.of_block(part.y, b)) }
      prove if is_spared { block_holds(between, odds[at], pins.of_block(part.y + 1, b)) }
      evens[at] = on_row
      odds[at] = between
    }
  }
}

// The corrections that lie on a finer block's even cells, and those to the right of its odd cells.
type Pair { own: Half, next: Half }

inline fn in_pairs(own: Block, next: Block) -> [Pair; 2] {
  (first, second) = block.in_order(own)
  [
    Pair { own: first, next: from_right(first, second) },
    Pair { own: second, next: from_right(second, next.even) },
  ]
}

inline fn spread(from: Pair, weights: Weights, edit to: Block) {
  claim every free: Halves<u16> {
    if spares(weights, free) { block_holds(to, old to, free) }
  }

  (on, left) = (weighted(from.own, weights.on), weighted(from.own, weights.left))
  add_to(edit to, on, left, weighted(from.next, weights.right))
}

// Spreads by bilinear weights, to a row that's `distance` rows away.
inline fn spread_evenly(from: Pair, distance: Int, edit to: Block) {
  require 0 <= distance <= 1

  add_to(
    edit to,
    halved(from.own, distance),
    halved(from.own, distance + 1),
    halved(from.next, distance + 1),
  )
}

// A value times a weight.
type Parts = [Part; half_size]
type Part = i32 where -2 * max_value <= it <= 2 * max_value

inline fn add_to(edit to: Block, on: Parts, left: Parts, right: Parts) {
  var even = to.even, odd = to.odd
  for k in 0..half_size { even[k] = saturated(even[k] + on[k]) }
  for k in 0..half_size { odd[k] = saturated(odd[k] + left[k] + right[k]) }
  to.even = even
  to.odd = odd
}

// The product would need more than 32 bits, so each value is multiplied in two pieces.
inline fn weighted(values: Half, weights: [Weight; half_cells]) -> Parts {
  claim every k in 0..half_size {
    result[k] == (Int(values[k]) * weights[k % half_cells] + half_weight) >> weight_bits
  }

  var parts: Parts = [0; half_size]
  for k in 0..half_size {
    (high, low, weight) =
      (values[k] >> weight_bits, values[k] & (whole - 1), i32(weights[k % half_cells]))
    parts[k] = high * weight + ((low * weight + half_weight) >> weight_bits)
  }

  parts
}

inline fn halved(values: Half, times: Int) -> Parts {
  require 0 <= times <= 2

  var parts: Parts = [0; half_size]
  for k in 0..half_size { parts[k] = (values[k] + (i32(1 << times) >> 1)) >> times }
  parts
}

// The residuals of cells that have the textbook equation, in four times the coarser Textbook's
// unit.
pub const max_pull = 1 << 27

pub type Pulls = [Pull; half_size]
pub type Pull = i32 where -max_pull <= it <= max_pull

// The residuals of a stretch of one row. A block has either `pulls` or `floats`, and `is_small`
// says whether all of them are.
pub data Line { pulls: List<Halves<Pulls>>, floats: List<Halves<Floats>>, is_small: Bool }

// The residuals around a stretch of an even row: above it, on it and below it. An odd cell gives to
// the coarse cell on its right too, so each line starts with the block before the stretch.
pub type Residuals { part: Stretch?, pub readonly lines: [Line; 3] }

fn Line.new(size: Size) -> Line {
  Line {
    pulls: List.filled(size, Halves { even: [0; half_size], odd: [0; half_size] }),
    floats: List.filled(size, Halves { even: [0.0; half_size], odd: [0.0; half_size] }),
    is_small: true,
  }
}

pub fn Residuals.new(across: Size) -> Residuals {
  size = min(across, wavefront.strip_blocks) + 2
  Residuals { part: none, lines: [Line(size), Line(size), Line(size)] }
}

// `part` is in the middle one of five `rows`. `find` is given a stretch in the middle one of three,
// which starts with the line's first block. That can be the margin's, which it has to skip.
pub inline fn Residuals.move_to(
  edit self,
  part: Stretch,
  rows: [Block],
  find: fn(Stretch, [Block], edit Line),
) {
  is_next = @part == Stretch { ..part, y: part.y - 2 }
  if is_next { @lines.swap(0, 2) }
  @part = part
  stride = rows.size / 5
  for dy in Int(is_next)..3 {
    line_part = Stretch { y: part.y - 1 + dy, start: part.start - 1, end: part.end | 1 }
    find(line_part, rows[dy * stride..][..3 * stride], edit @lines[dy])
  }
}

// How large a finer grid's residuals are. Whole ones are Pulls, which count whole coefficients. The
// others are whole numbers, and small ones are below `max_small`.
pub type Scale = whole | small | large

// Nine of these, each times a weight, still add up exactly.
pub const max_small = 1 << 35

// Sets the targets of the coarse blocks that lie on a stretch. `floats` is given a line's number
// and a place in it. A textbook block's targets come from the lines' pulls, and saturate at
// `limit`.
pub inline fn restrict(
  part: Stretch,
  found: Residuals,
  bases: BasisRow,
  edit row: Row,
  limit: Units,
  scale: Scale,
  floats: fn(Int, Int) -> Halves<Floats>,
) {
  require limit >= 0

  (above, middle, below) =
    (found.lines[0].pulls[..], found.lines[1].pulls[..], found.lines[2].pulls[..])
  var start = part.start / 2 + 1
  while 2 * start <= part.end {
    is_textbook = row.slots[start].kind is :textbook
    var end = start + 1
    while 2 * end <= part.end and (row.slots[end].kind is :textbook) == is_textbook { end += 1 }

    // Each run of blocks starts with what the finer block before it spills over.
    before = 2 * start - 1 - part.start
    if is_textbook {
      var spilt = spills(above[before], middle[before], below[before])
      for b in start..end {
        at = 2 * b - part.start
        (first, between) = bilinear_sums(above[at], middle[at], below[at], spilt, limit)
        (second, odd) = bilinear_sums(above[at + 1], middle[at + 1], below[at + 1], between, limit)
        both = block.dealt(first, second)
        edit targets = row.textbook_targets[row.slots[b].targets]
        targets.even = both.even
        targets.odd = both.odd
        spilt = odd
      }
    } else {
      var spilt = Sum.zero(), first = [0.0; half_size]
      for at in before..2 * end - part.start {
        b = part.start - 1 + at
        var own = Sum.zero(), right = Sum.zero()
        for y in 0..3 {
          (both, weights) = (floats(y, at), bases.at(b)[y])
          (even, odd) = (split(both.even, scale), split(both.odd, scale))
          own = plus(plus(own, even, weights.on, scale), odd, weights.left, scale)
          right = plus(right, odd, weights.right, scale)
        }

        sums = unweighted(own, spilt, right, scale)
        if b % 2 == 0 and at > before {
          both = block.dealt(first, sums)
          edit targets = row.targets[row.slots[b / 2].targets]
          targets.even = both.even
          targets.odd = both.odd
        }

        first = sums
        spilt = right
      }
    }

    start = end
  }
}

inline fn spills(above: Halves<Pulls>, middle: Halves<Pulls>, below: Halves<Pulls>) -> Spills {
  var odd: Spills = [0; half_size]
  for k in 0..half_size { odd[k] = above.odd[k] + 2 * middle.odd[k] + below.odd[k] }
  odd
}

type Spills = [Spill; half_size]
type Spill = i32 where -4 * max_pull <= it <= 4 * max_pull

// `spilt` has what the odd cells of the last block gave to each side. This block's is returned too.
inline fn bilinear_sums(
  above: Halves<Pulls>,
  middle: Halves<Pulls>,
  below: Halves<Pulls>,
  spilt: Spills,
  limit: Units,
) -> ([Units; half_size], Spills) {
  require limit >= 0

  var sums: [Units; half_size] = [0; half_size]
  odd = spills(above, middle, below)
  before = from_left(spilt, odd)
  for k in 0..half_size {
    // The whole sum could be 2^31. One that's cut short here saturates anyway.
    most = min(2 * (above.even[k] + 2 * middle.even[k] + below.even[k]) + odd[k], 2 * max_units)
    sums[k] = (most + before[k]).clamp(-limit, limit)
  }

  (sums, odd)
}

// A large residual times a weight has too many bits for a float. So it's kept in two parts, of
// which `high` is a multiple of `whole`. A small one is all in `high`.
type Sum { high: Floats, low: Floats }

inline fn Sum.zero() -> Sum { Sum { high: [0.0; half_size], low: [0.0; half_size] } }

// Adding this rounds a residual to a multiple of `whole`.
pub const rounder = F64(3 << 51) * F64(whole)

inline fn split(residuals: Floats, scale: Scale) -> Sum {
  var high = [0.0; half_size], low = [0.0; half_size]
  for k in 0..half_size { high[k] = block.limited(residuals[k]) + rounder - rounder }
  for k in 0..half_size { low[k] = block.limited(residuals[k]) - high[k] }
  Sum { high: if scale is :large { high } else { residuals }, low }
}

inline fn plus(sum: Sum, residuals: Sum, weights: [Weight; half_cells], scale: Scale) -> Sum {
  var factors = [0.0; half_cells], high = [0.0; half_size], low = [0.0; half_size]
  for k in 0..half_cells { factors[k] = F64(weights[k]) }
  for k in 0..half_size {
    high[k] = residuals.high[k].mul_add(factors[k % half_cells], sum.high[k])
  }

  if scale is :large {
    for k in 0..half_size {
      low[k] = residuals.low[k].mul_add(factors[k % half_cells], sum.low[k])
    }
  }

  Sum { high, low }
}

// Adds what each coarse cell is given from its left, and rounds away the weights' fractions.
inline fn unweighted(own: Sum, spilt: Sum, right: Sum, scale: Scale) -> Floats {
  (high, low) = (from_left(spilt.high, right.high), from_left(spilt.low, right.low))
  var sums = [0.0; half_size]
  for k in 0..half_size {
    total = own.high[k] + high[k]
    sums[k] = match scale {
      :whole => block.limited(total * F64(1 << (coefficient_bits - weight_bits)))
      :small => total.mul_add(1.0 / F64(whole), 0.5).floor()
      :large => {
        rest = (own.low[k] + low[k]).mul_add(1.0 / F64(whole), 0.5).floor()
        block.limited(total.mul_add(1.0 / F64(whole), rest))
      }
    }
  }

  sums
}
