// Derives a coarser grid's weights and equations, eight cells at a time. ../coarsening.stet
// explains the method, and this gives exactly its numbers.
//
// The eight coarse cells lie on the even cells of one block of the finer grid. Some sums are made
// in floats, but only of whole numbers below 2^53, so nothing is rounded (./exactness.stet).
import masks
import ../coarsening { Weight, weight_bits }
import ../stencil { Coefficient, max_coefficient }
import ./level { BasisRow, Finer }
import ./block { from_left, from_right, half_cells }
import ./pinning { Pinned }

pub const whole = 1 << weight_bits

// Each coefficient of a Stencil, for eight cells.
pub type Stencils = [[Coefficients; 3]; 3]
pub type Coefficients = [Coefficient; half_cells]

pub const no_stencils: Stencils = [[[0; half_cells]; 3]; 3]

// Whether cell k has no equation.
pub spec fn is_absent(stencils: Stencils, k: Int) -> Bool {
  0 <= k < half_cells and every y in 0..3 {
    every x in 0..3 { stencils[y][x][k] == 0 }
  }
}

// How much one row of a finer block takes from one row of coarse cells. An even cell takes from the
// coarse cell in its column, and an odd cell from those on its left and its right.
pub data Weights {
  on: [Weight; half_cells],
  left: [Weight; half_cells],
  right: [Weight; half_cells],
}

// The weights for the finer rows above, on and below a row of coarse cells.
pub type Bases = [Weights; 3]

pub const no_bases: Bases = [even_weights(0); 3]
pub const bilinear: Bases = [even_weights(whole / 2), even_weights(whole), even_weights(whole / 2)]

fn even_weights(on: Weight) -> Weights {
  Weights { on: [on; half_cells], left: [on / 2; half_cells], right: [on / 2; half_cells] }
}

type Floats = [F64; half_cells]

// The bases of finer block b, for coarse row y.
pub simd fn bases_of<F: Finer + Pinned>(finer: F, y: Int, b: Int) -> Bases {
  claim finer.pinning().is_spared_by_block(y, b, result)

  on = on_weights(finer, y, b)
  on_next = on_weights(finer, y, b + 1)
  beyond = [
    from_right(on[0], on_next[0]),
    from_right(on[1], on_next[1]),
    from_right(on[2], on_next[2]),
  ]
  between = transposed(finer.stencils(2 * y, b, :odd))
  (left, right) = (line_weights(between, 0, on[1]), line_weights(between, 2, beyond[1]))

  var bases = no_bases
  bases[1] = Weights { on: narrowed(on[1]), left: narrowed(left), right: narrowed(right) }
  for side in 0..3 by 2 {
    corners = finer.stencils(2 * y - 1 + side, b, :odd)
    bases[side] = Weights {
      on: narrowed(on[side]),
      left: narrowed(corner_weights(corners, 2 - side, 0, on[1], on[side], left)),
      right: narrowed(corner_weights(corners, 2 - side, 2, beyond[1], beyond[side], right)),
    }
  }

  bases
}

inline fn on_weights<F: Finer>(finer: F, y: Int, b: Int) -> [Floats; 3] {
  middles = floats(finer.stencils(2 * y, b, :even)[1][1])
  var centre = [0.0; half_cells]
  for k in 0..half_cells {
    centre[k] = if middles[k] > 0.0 { F64(whole) } else { 0.0 }
  }

  [
    line_weights(finer.stencils(2 * y - 1, b, :even), 2, centre),
    centre,
    line_weights(finer.stencils(2 * y + 1, b, :even), 0, centre),
  ]
}

// The coarse cell is at (x, y) in the stencils. `centre` is its own weight, and `in_row` and
// `in_column` are the weights of the cells in between.
inline fn corner_weights(
  stencils: Stencils,
  y: Int,
  x: Int,
  centre: Floats,
  in_row: Floats,
  in_column: Floats,
) -> Floats {
  require 0 <= y < 3, 0 <= x < 3
  claim every k in 0..half_cells {
    if is_absent(stencils, k) { not result[k] > 0.0 }
  }

  var weights = centre
  for k in 0..half_cells {
    pull = F64(stencils[y][x][k]) * centre[k]
      + F64(stencils[y][1][k]) * in_column[k]
      + F64(stencils[1][x][k]) * in_row[k]
    weights[k] = share(-pull, F64(stencils[1][1][k]) * F64(whole))
  }

  weights
}

inline fn line_weights(stencils: Stencils, near: Int, centre: Floats) -> Floats {
  require near == 0 or near == 2
  claim every k in 0..half_cells {
    if is_absent(stencils, k) { result[k] == 0.0 }
  }

  (towards, level, away) = (totals(stencils[near]), totals(stencils[1]), totals(stencils[2 - near]))
  (near_link, far_link) = (floats(stencils[near][1]), floats(stencils[2 - near][1]))
  var weights = centre
  for k in 0..half_cells {
    grounding = towards[k] + level[k] + away[k]
    halved = (grounding * 0.5).trunc() - away[k]
    weight = share(-towards[k], (if far_link[k] == 0.0 { grounding } else { halved }) - towards[k])
    weights[k] = if (near_link[k] == 0.0) | (centre[k] == 0.0) { 0.0 } else { weight }
  }

  weights
}

// A ratio that isn't a tie is at least 2^-33 from one, so a float's error can't tip it.
inline fn share(part: F64, all: F64) -> F64 {
  rounded = (part * F64(whole) / all + 0.5).floor()
  if part <= 0.0 { 0.0 } else if part >= all { F64(whole) } else { rounded }
}

inline fn totals(row: [Coefficients; 3]) -> Floats {
  var sums = [0.0; half_cells]
  for k in 0..half_cells { sums[k] = F64(row[0][k]) + F64(row[1][k]) + F64(row[2][k]) }
  sums
}

pub inline fn floats(coefficients: Coefficients) -> Floats {
  var out = [0.0; half_cells]
  for k in 0..half_cells { out[k] = F64(coefficients[k]) }
  out
}

inline fn narrowed(weights: Floats) -> [Weight; half_cells] {
  claim every k in 0..half_cells { weights[k] > 0.0 or result[k] == 0 }

  var out: [Weight; half_cells] = [0; half_cells]
  for k in 0..half_cells { out[k] = Weight(weights[k].to_int_clamped(0, whole)) }
  out
}

inline fn transposed(stencils: Stencils) -> Stencils {
  var turned = stencils
  for y in 0..3 {
    for x in 0..3 { turned[x][y] = stencils[y][x] }
  }

  turned
}

// The Galerkin product, for the cells of coarse row y that lie on finer block b. `bases` has the
// rows above, on and below y.
pub simd fn stencils_of<F: Finer>(finer: F, y: Int, b: Int, bases: [BasisRow]) -> Stencils {
  is_plain = finer.is_plain()
  var reach = [[[0.0; half_cells]; 5]; 5]
  for dy in 0..3 {
    (before, own) = (bases[1].at(b - 1)[dy], bases[1].at(b)[dy])
    odd = finer.stencils(2 * y - 1 + dy, b, :odd)
    shifted = from_the_left(finer.stencils(2 * y - 1 + dy, b - 1, :odd), odd)
    add_reach(edit reach, dy, 0, from_left(before.right, own.right), shifted, is_plain)
    add_reach(edit reach, dy, 1, own.on, finer.stencils(2 * y - 1 + dy, b, :even), is_plain)
    add_reach(edit reach, dy, 2, own.left, odd, is_plain)
  }

  var exact = [[Product { units: [0.0; half_cells], fractions: [0.0; half_cells] }; 3]; 3]
  for coarse_y in 0..3 {
    near = bases[coarse_y]
    (before, own, after) = (near.at(b - 1), near.at(b), near.at(b + 1))
    for dy in max(1 - 2 * coarse_y, 0)..min(6 - 2 * coarse_y, 3) {
      row = reach[2 * coarse_y - 1 + dy]
      edit sums = exact[coarse_y]
      sums[0].add(row[0], from_left(before[dy].on, own[dy].on), is_plain)
      sums[0].add(row[1], from_left(before[dy].left, own[dy].left), is_plain)
      sums[1].add(row[1], from_left(before[dy].right, own[dy].right), is_plain)
      sums[1].add(row[2], own[dy].on, is_plain)
      sums[1].add(row[3], own[dy].left, is_plain)
      sums[2].add(row[3], own[dy].right, is_plain)
      sums[2].add(row[4], from_right(own[dy].on, after[dy].on), is_plain)
    }
  }

  rounded(exact)
}

inline fn from_the_left(before: Stencils, own: Stencils) -> Stencils {
  var moved = own
  for y in 0..3 {
    for x in 0..3 { moved[y][x] = from_left(before[y][x], own[y][x]) }
  }

  moved
}

inline fn add_reach(
  edit reach: [[Floats; 5]; 5],
  y: Int,
  x: Int,
  weights: [Weight; half_cells],
  stencils: Stencils,
  is_plain: Bool,
) {
  require 0 <= y < 3, 0 <= x < 3

  var factors = [0.0; half_cells]
  for k in 0..half_cells { factors[k] = F64(weights[k]) }
  for dy in 0..3 {
    for dx in 0..3 {
      if is_plain and dx != 1 and dy != 1 { continue }
      for k in 0..half_cells {
        reach[y + dy][x + dx][k] =
          factors[k].mul_add(F64(stencils[dy][dx][k]), reach[y + dy][x + dx][k])
      }
    }
  }
}

// A coefficient times two weights has too many bits for a float. So a sum of those is kept as whole
// coefficients and the fractions that are left. A plain grid's have few enough to stay in one
// piece.
type Product { units: Floats, fractions: Floats }

const per_two_weights = 1.0 / F64(whole * whole)

inline fn Product.add(edit self, reach: Floats, weights: [Weight; half_cells], is_plain: Bool) {
  var factors = [0.0; half_cells], scaled = [0.0; half_cells]
  for k in 0..half_cells { factors[k] = F64(weights[k]) }
  for k in 0..half_cells { scaled[k] = reach[k] * per_two_weights }
  if not is_plain {
    for k in 0..half_cells {
      units = scaled[k].floor()
      @units[k] = units.mul_add(factors[k], @units[k])
      scaled[k] -= units
    }
  }

  for k in 0..half_cells { @fractions[k] = scaled[k].mul_add(factors[k], @fractions[k]) }
}

// The middle coefficient absorbs the rounding of all nine.
inline fn rounded(exact: [[Product; 3]; 3]) -> Stencils {
  var whole_numbers = [[[0.0; half_cells]; 3]; 3], lost = [0.0; half_cells]
  for y in 0..3 {
    for x in 0..3 {
      for k in 0..half_cells {
        carried = (exact[y][x].fractions[k] + 0.5).floor()
        whole_numbers[y][x][k] = exact[y][x].units[k] + carried
        lost[k] += exact[y][x].fractions[k] - carried
      }
    }
  }

  for k in 0..half_cells { whole_numbers[1][1][k] += (lost[k] + 0.5).floor() }
  var coarse = no_stencils, largest = [0.0; half_cells]
  for y in 0..3 {
    for x in 0..3 {
      numbers = whole_numbers[y][x]
      for k in 0..half_cells { largest[k] = largest[k].max_ignoring_nan(numbers[k].abs()) }
      for k in 0..half_cells {
        coarse[y][x][k] = i32(numbers[k].to_int_clamped(-max_coefficient, max_coefficient))
      }
    }
  }

  if masks.bitmask_x16(k => largest[k % half_cells] > F64(max_coefficient)) != 0 {
    panic("a coefficient is in range")
  }

  coarse
}
