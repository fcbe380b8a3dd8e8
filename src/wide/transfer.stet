// Carries residuals down to a coarser grid, and its corrections back up.
import ../coarsening as plain { Weight, weight_bits }
import ../stencil { Unmet, max_unmet, max_value, saturated }
import ./block { Block, Half, Halves, from_left, from_right, half_cells, half_size }
import ./coarsening { Weights, whole }
import ./level { BasisRow, Row, Units, max_units }
import ./sheet { Sheet }
import ./wavefront { Stretch }

const half_weight = whole / 2

// Adds a level's corrections to part of a row of the finer grid.
pub fn correct(bases: [BasisRow], corrections: Sheet, part: Stretch, edit row: [Block]) {
  y = part.y / 2
  if part.y % 2 == 0 {
    spread(bases[y + 1], corrections.row(y), 1, part, edit row)
  } else {
    spread(bases[y + 1], corrections.row(y), 2, part, edit row)
    spread(bases[y + 2], corrections.row(y + 1), 0, part, edit row)
  }
}

// Adds a row of corrections by one row of their bases.
simd fn spread(
  bases: BasisRow,
  corrections: [Block],
  basis_row: Int,
  part: Stretch,
  edit row: [Block],
) {
  require 0 <= basis_row < 3

  for b in part.start..part.end by 2 {
    (first, second) = block.in_order(corrections[b / 2 + 1])
    spread_block(bases, basis_row, b, first, from_right(first, second), edit row[b])
    beyond = from_right(second, corrections[b / 2 + 2].even)
    spread_block(bases, basis_row, b + 1, second, beyond, edit row[b + 1])
  }
}

inline fn spread_block(
  bases: BasisRow,
  basis_row: Int,
  b: Int,
  own: Half,
  next: Half,
  edit to: Block,
) {
  require 0 <= basis_row < 3

  if not bases.is_bilinear(b) {
    weights = bases.at(b)[basis_row]
    (on, left) = (weighted(own, weights.on), weighted(own, weights.left))
    add_to(edit to, on, left, weighted(next, weights.right))
  } else if basis_row == 1 {
    add_to(edit to, halved(own, 0), halved(own, 1), halved(next, 1))
  } else {
    add_to(edit to, halved(own, 1), halved(own, 2), halved(next, 2))
  }
}

// A value times a weight.
type Parts = [Part; half_size]
type Part = i32 where -2 * max_value <= it <= 2 * max_value

inline fn add_to(edit to: Block, on: Parts, left: Parts, right: Parts) {
  var even = to.even, odd = to.odd
  for k in 0..half_size { even[k] = saturated(even[k] + on[k]) }
  for k in 0..half_size { odd[k] = saturated(odd[k] + left[k] + right[k]) }
  to.even = even
  to.odd = odd
}

// The product would need more than 32 bits, so each value is multiplied in two pieces.
inline fn weighted(values: Half, weights: [Weight; half_cells]) -> Parts {
  var parts: Parts = [0; half_size]
  for k in 0..half_size {
    (high, low, weight) =
      (values[k] >> weight_bits, values[k] & (whole - 1), i32(weights[k % half_cells]))
    parts[k] = high * weight + ((low * weight + half_weight) >> weight_bits)
  }

  parts
}

inline fn halved(values: Half, times: Int) -> Parts {
  require 0 <= times <= 2

  var parts: Parts = [0; half_size]
  for k in 0..half_size { parts[k] = (values[k] + (i32(1 << times) >> 1)) >> times }
  parts
}

// The residuals of cells that have the textbook equation, in four times the coarser Textbook's
// unit.
pub const max_pull = 1 << 27

pub type Pulls = [Pull; half_size]
pub type Pull = i32 where -max_pull <= it <= max_pull
pub type Residuals = [Unmet; half_size]

// Sets a row's targets from the finer grid's residuals. Each function is given a finer row, as 0, 1
// or 2, and a block of it. `pulls` is only asked for those under a textbook block, whose targets
// saturate at `limit`. `residuals` count in units of 1 << `unit_bits`.
pub inline fn restrict(
  bases: BasisRow,
  edit row: Row,
  limit: Units,
  unit_bits: Int,
  pulls: fn(Int, Int) -> Halves<Pulls>,
  residuals: fn(Int, Int) -> Halves<Residuals>,
) {
  require limit >= 0, 0 <= unit_bits <= 20

  // An odd cell gives to the coarse cell on its right too. So each run of blocks starts with the
  // finer block before it, for its last cell.
  var start = 1
  while start <= row.across {
    is_textbook = row.slots[start].is_textbook
    var end = start + 1
    while end <= row.across and row.slots[end].is_textbook == is_textbook { end += 1 }
    if is_textbook {
      var spilt: Spills = [0; half_size], first: [Units; half_size] = [0; half_size]
      for b in 2 * start - 2..2 * end - 1 {
        sums = bilinear_sums(pulls(0, b), pulls(1, b), pulls(2, b), edit spilt, limit)
        if b % 2 == 1 {
          first = sums
        } else if b >= 2 * start {
          row.textbook_targets[row.slots[b / 2].targets] = block.dealt(first, sums)
        }
      }
    } else {
      var spilt: Sums = [0; half_size], first = [0.0; half_size]
      for b in max(2 * start - 2, 1)..2 * end - 1 {
        weights = bases.at(b)
        above = shares(residuals(0, b), weights[0])
        middle = shares(residuals(1, b), weights[1])
        sums =
          weighted_sums(above, middle, shares(residuals(2, b), weights[2]), edit spilt, unit_bits)
        if b % 2 == 1 {
          first = sums
        } else if b >= 2 * start {
          row.targets[row.slots[b / 2].targets] = block.dealt(first, sums)
        }
      }
    }

    start = end
  }
}

type Spills = [Spill; half_size]
type Spill = i32 where -4 * max_pull <= it <= 4 * max_pull

// `spilt` has what the odd cells of the last block gave to each side, and is given this one's.
inline fn bilinear_sums(
  above: Halves<Pulls>,
  middle: Halves<Pulls>,
  below: Halves<Pulls>,
  edit spilt: Spills,
  limit: Units,
) -> [Units; half_size] {
  require limit >= 0

  var odd: Spills = [0; half_size], sums: [Units; half_size] = [0; half_size]
  for k in 0..half_size { odd[k] = above.odd[k] + 2 * middle.odd[k] + below.odd[k] }
  before = from_left(spilt, odd)
  for k in 0..half_size {
    // The whole sum could be 2^31. One that's cut short here saturates anyway.
    most = min(2 * (above.even[k] + 2 * middle.even[k] + below.even[k]) + odd[k], 2 * max_units)
    sums[k] = (most + before[k]).clamp(-limit, limit)
  }

  spilt = odd
  sums
}

const max_share = max_unmet * whole

// What one finer row gives to the coarse cells on or left of its cells, and to those on the right.
type Shares { own: [TwoShares; half_size], right: [Share; half_size] }
type Share = Int where -max_share <= it <= max_share
type TwoShares = Int where -2 * max_share <= it <= 2 * max_share

type Sums = [Sum; half_size]
type Sum = Int where -3 * max_share <= it <= 3 * max_share

inline fn shares(residuals: Halves<Residuals>, weights: Weights) -> Shares {
  var out = Shares { own: [0; half_size], right: [0; half_size] }
  for k in 0..half_size {
    cell = k % half_cells
    out.own[k] =
      residuals.even[k] * Int(weights.on[cell]) + residuals.odd[k] * Int(weights.left[cell])
    out.right[k] = residuals.odd[k] * Int(weights.right[cell])
  }

  out
}

inline fn weighted_sums(
  above: Shares,
  middle: Shares,
  below: Shares,
  edit spilt: Sums,
  unit_bits: Int,
) -> [F64; half_size] {
  require 0 <= unit_bits <= 20

  var right: Sums = [0; half_size], sums = [0.0; half_size]
  for k in 0..half_size { right[k] = above.right[k] + middle.right[k] + below.right[k] }
  before = from_left(spilt, right)
  for k in 0..half_size {
    sum = (above.own[k] + middle.own[k] + below.own[k] + before[k]) << unit_bits
    sums[k] = F64(((sum + half_weight) >> weight_bits).clamp(-max_unmet, max_unmet))
  }

  spilt = right
  sums
}
