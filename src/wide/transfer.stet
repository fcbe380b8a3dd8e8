// Carries residuals down to a coarser grid, and its corrections back up.
import ../coarsening as plain { Weight, weight_bits }
import ../stencil { coefficient_bits, max_value, saturated }
import ./block { Block, Floats, Half, Halves, from_left, from_right, half_cells, half_size }
import ./coarsening { whole }
import ./level { BasisRow, Row, Units, max_units }
import ./sheet { Sheet }
import ./wavefront { Stretch }

const half_weight = whole / 2

// Adds a level's corrections to part of a row of the finer grid.
pub fn correct(bases: [BasisRow], corrections: Sheet, part: Stretch, edit row: [Block]) {
  y = part.y / 2
  if part.y % 2 == 0 {
    spread(bases[y + 1], corrections.row(y), 1, part, edit row)
  } else {
    spread(bases[y + 1], corrections.row(y), 2, part, edit row)
    spread(bases[y + 2], corrections.row(y + 1), 0, part, edit row)
  }
}

// Adds a row of corrections by one row of their bases.
simd fn spread(
  bases: BasisRow,
  corrections: [Block],
  basis_row: Int,
  part: Stretch,
  edit row: [Block],
) {
  require 0 <= basis_row < 3

  for b in part.start..part.end by 2 {
    (first, second) = block.in_order(corrections[b / 2 + 1])
    spread_block(bases, basis_row, b, first, from_right(first, second), edit row[b])
    beyond = from_right(second, corrections[b / 2 + 2].even)
    spread_block(bases, basis_row, b + 1, second, beyond, edit row[b + 1])
  }
}

inline fn spread_block(
  bases: BasisRow,
  basis_row: Int,
  b: Int,
  own: Half,
  next: Half,
  edit to: Block,
) {
  require 0 <= basis_row < 3

  if not bases.is_bilinear(b) {
    weights = bases.at(b)[basis_row]
    (on, left) = (weighted(own, weights.on), weighted(own, weights.left))
    add_to(edit to, on, left, weighted(next, weights.right))
  } else if basis_row == 1 {
    add_to(edit to, halved(own, 0), halved(own, 1), halved(next, 1))
  } else {
    add_to(edit to, halved(own, 1), halved(own, 2), halved(next, 2))
  }
}

// A value times a weight.
type Parts = [Part; half_size]
type Part = i32 where -2 * max_value <= it <= 2 * max_value

inline fn add_to(edit to: Block, on: Parts, left: Parts, right: Parts) {
  var even = to.even, odd = to.odd
  for k in 0..half_size { even[k] = saturated(even[k] + on[k]) }
  for k in 0..half_size { odd[k] = saturated(odd[k] + left[k] + right[k]) }
  to.even = even
  to.odd = odd
}

// The product would need more than 32 bits, so each value is multiplied in two pieces.
inline fn weighted(values: Half, weights: [Weight; half_cells]) -> Parts {
  var parts: Parts = [0; half_size]
  for k in 0..half_size {
    (high, low, weight) =
      (values[k] >> weight_bits, values[k] & (whole - 1), i32(weights[k % half_cells]))
    parts[k] = high * weight + ((low * weight + half_weight) >> weight_bits)
  }

  parts
}

inline fn halved(values: Half, times: Int) -> Parts {
  require 0 <= times <= 2

  var parts: Parts = [0; half_size]
  for k in 0..half_size { parts[k] = (values[k] + (i32(1 << times) >> 1)) >> times }
  parts
}

// The residuals of cells that have the textbook equation, in four times the coarser Textbook's
// unit.
pub const max_pull = 1 << 27

pub type Pulls = [Pull; half_size]
pub type Pull = i32 where -max_pull <= it <= max_pull

// How large a finer grid's residuals can be. Small ones are Pulls, which count whole coefficients.
// Large ones are whole numbers in the range of Unmet.
pub type Scale = small | large

// Sets a row's targets from the finer grid's residuals. Each function is given a finer row, as 0, 1
// or 2, and a block of it. `pulls` is only asked for those under a textbook block, whose targets
// saturate at `limit`.
pub inline fn restrict(
  bases: BasisRow,
  edit row: Row,
  limit: Units,
  scale: Scale,
  pulls: fn(Int, Int) -> Halves<Pulls>,
  residuals: fn(Int, Int) -> Halves<Floats>,
) {
  require limit >= 0

  // An odd cell gives to the coarse cell on its right too. So each run of blocks starts with the
  // finer block before it, for its last cell.
  var start = 1
  while start <= row.across {
    is_textbook = row.slots[start].kind is :textbook
    var end = start + 1
    while end <= row.across and (row.slots[end].kind is :textbook) == is_textbook { end += 1 }
    if is_textbook {
      var spilt: Spills = [0; half_size], first: [Units; half_size] = [0; half_size]
      for b in 2 * start - 2..2 * end - 1 {
        (sums, odd) = bilinear_sums(pulls(0, b), pulls(1, b), pulls(2, b), spilt, limit)
        if b % 2 == 0 and b >= 2 * start {
          both = block.dealt(first, sums)
          edit targets = row.textbook_targets[row.slots[b / 2].targets]
          targets.even = both.even
          targets.odd = both.odd
        }

        first = sums
        spilt = odd
      }
    } else {
      var spilt = no_sum, first = [0.0; half_size]
      for b in max(2 * start - 2, 1)..2 * end - 1 {
        var own = no_sum, right = no_sum
        for y in 0..3 {
          (both, weights) = (residuals(y, b), bases.at(b)[y])
          (even, odd) = (split(both.even, scale), split(both.odd, scale))
          own = plus(plus(own, even, weights.on, scale), odd, weights.left, scale)
          right = plus(right, odd, weights.right, scale)
        }

        sums = unweighted(own, spilt, right, scale)
        if b % 2 == 0 and b >= 2 * start {
          both = block.dealt(first, sums)
          edit targets = row.targets[row.slots[b / 2].targets]
          targets.even = both.even
          targets.odd = both.odd
        }

        first = sums
        spilt = right
      }
    }

    start = end
  }
}

type Spills = [Spill; half_size]
type Spill = i32 where -4 * max_pull <= it <= 4 * max_pull

// `spilt` has what the odd cells of the last block gave to each side. This block's is returned too.
inline fn bilinear_sums(
  above: Halves<Pulls>,
  middle: Halves<Pulls>,
  below: Halves<Pulls>,
  spilt: Spills,
  limit: Units,
) -> ([Units; half_size], Spills) {
  require limit >= 0

  var odd: Spills = [0; half_size], sums: [Units; half_size] = [0; half_size]
  for k in 0..half_size { odd[k] = above.odd[k] + 2 * middle.odd[k] + below.odd[k] }
  before = from_left(spilt, odd)
  for k in 0..half_size {
    // The whole sum could be 2^31. One that's cut short here saturates anyway.
    most = min(2 * (above.even[k] + 2 * middle.even[k] + below.even[k]) + odd[k], 2 * max_units)
    sums[k] = (most + before[k]).clamp(-limit, limit)
  }

  (sums, odd)
}

// A large residual times a weight has too many bits for a float. So it's kept in two parts, of
// which `high` is a multiple of `whole`. A small one is all in `high`.
type Sum { high: Floats, low: Floats }

const no_sum = Sum { high: [0.0; half_size], low: [0.0; half_size] }

// Adding this rounds a residual to a multiple of `whole`.
const rounder = F64(3 << 51) * F64(whole)

inline fn split(residuals: Floats, scale: Scale) -> Sum {
  var high = [0.0; half_size], low = [0.0; half_size]
  for k in 0..half_size { high[k] = residuals[k] + rounder - rounder }
  for k in 0..half_size { low[k] = residuals[k] - high[k] }
  Sum { high: if scale is :large { high } else { residuals }, low }
}

inline fn plus(sum: Sum, residuals: Sum, weights: [Weight; half_cells], scale: Scale) -> Sum {
  var factors = [0.0; half_cells], high = [0.0; half_size], low = [0.0; half_size]
  for k in 0..half_cells { factors[k] = F64(weights[k]) }
  for k in 0..half_size {
    high[k] = residuals.high[k].mul_add(factors[k % half_cells], sum.high[k])
  }

  if scale is :large {
    for k in 0..half_size {
      low[k] = residuals.low[k].mul_add(factors[k % half_cells], sum.low[k])
    }
  }

  Sum { high, low }
}

// Adds what each coarse cell is given from its left, and rounds away the weights' fractions.
inline fn unweighted(own: Sum, spilt: Sum, right: Sum, scale: Scale) -> Floats {
  (high, low) = (from_left(spilt.high, right.high), from_left(spilt.low, right.low))
  var sums = [0.0; half_size]
  for k in 0..half_size {
    sums[k] = block.limited(match scale {
      :small => (own.high[k] + high[k]) * F64(1 << (coefficient_bits - weight_bits))
      :large => {
        rest = (own.low[k] + low[k]).mul_add(1.0 / F64(whole), 0.5).floor()
        (own.high[k] + high[k]).mul_add(1.0 / F64(whole), rest)
      }
    })
  }

  sums
}
