// Derives a coarser grid's weights and equations, eight cells at a time. ../coarsening.stet
// explains the method, and this gives exactly its numbers.
//
// The eight coarse cells lie on the even cells of one block of the finer grid. Some sums are made
// in floats, but only of whole numbers below 2^53, so nothing is rounded.
import ../coarsening { Weight, weight_bits }
import ../stencil { Coefficient }
import ./block { Halves, from_left, from_right, half_cells }

pub const whole = 1 << weight_bits

// Each coefficient of a Stencil, for eight cells.
pub type Stencils = [[Coefficients; 3]; 3]
pub type Coefficients = [Coefficient; half_cells]

pub const no_stencils: Stencils = [[[0; half_cells]; 3]; 3]

// How much one row of a finer block takes from one row of coarse cells. An even cell takes from the
// coarse cell in its column, and an odd cell from those on its left and its right.
pub data Weights {
  on: [Weight; half_cells],
  left: [Weight; half_cells],
  right: [Weight; half_cells],
}

// The weights for the finer rows above, on and below a row of coarse cells.
pub type Bases = [Weights; 3]

pub const no_bases: Bases = [even_weights(0); 3]
pub const bilinear: Bases = [even_weights(whole / 2), even_weights(whole), even_weights(whole / 2)]

fn even_weights(on: Weight) -> Weights {
  Weights { on: [on; half_cells], left: [on / 2; half_cells], right: [on / 2; half_cells] }
}

// A finer block's equations, in the rows above, on and below a row of coarse cells.
pub type Patch = [Halves<Stencils>; 3]

type Floats = [F64; half_cells]

pub simd fn bases_of(own: Patch, next: Patch) -> Bases {
  on = on_weights(own)
  on_next = on_weights(next)
  var beyond = copy on
  for y in 0..3 { beyond[y] = from_right(on[y], on_next[y]) }
  (left, right) = (odd_weights(own, on, 0), odd_weights(own, beyond, 2))

  var bases = no_bases
  for y in 0..3 {
    bases[y] = Weights { on: narrowed(on[y]), left: narrowed(left[y]), right: narrowed(right[y]) }
  }

  bases
}

inline fn on_weights(fine: Patch) -> [Floats; 3] {
  var weights = [[0.0; half_cells]; 3]
  for k in 0..half_cells {
    weights[1][k] = if fine[1].even[1][1][k] > 0 { F64(whole) } else { 0.0 }
  }

  weights[0] = line_weights(fine[0].even, 2, weights[1])
  weights[2] = line_weights(fine[2].even, 0, weights[1])
  weights
}

// What the odd cells take from the coarse cells in column `near` of their stencils, whose weights
// in that column are `on`.
inline fn odd_weights(fine: Patch, on: [Floats; 3], near: Int) -> [Floats; 3] {
  require near == 0 or near == 2

  var weights = on
  weights[1] = line_weights(transposed(fine[1].odd), near, on[1])
  weights[0] = corner_weights(fine[0].odd, 2, near, on[1], on[0], weights[1])
  weights[2] = corner_weights(fine[2].odd, 0, near, on[1], on[2], weights[1])
  weights
}

// The coarse cell is at (x, y) in the stencils. `centre` is its own weight, and `in_row` and
// `in_column` are the weights of the cells in between.
inline fn corner_weights(
  stencils: Stencils,
  y: Int,
  x: Int,
  centre: Floats,
  in_row: Floats,
  in_column: Floats,
) -> Floats {
  require 0 <= y < 3, 0 <= x < 3

  var weights = centre
  for k in 0..half_cells {
    pull = F64(stencils[y][x][k]) * centre[k]
      + F64(stencils[y][1][k]) * in_column[k]
      + F64(stencils[1][x][k]) * in_row[k]
    weights[k] = share(-pull, F64(stencils[1][1][k]) * F64(whole))
  }

  weights
}

inline fn line_weights(stencils: Stencils, near: Int, centre: Floats) -> Floats {
  require near == 0 or near == 2

  (towards, level, away) = (totals(stencils[near]), totals(stencils[1]), totals(stencils[2 - near]))
  (near_link, far_link) = (floats(stencils[near][1]), floats(stencils[2 - near][1]))
  var weights = centre
  for k in 0..half_cells {
    grounding = towards[k] + level[k] + away[k]
    halved = (grounding * 0.5).trunc() - away[k]
    weight = share(-towards[k], (if far_link[k] == 0.0 { grounding } else { halved }) - towards[k])
    weights[k] = if (near_link[k] == 0.0) | (centre[k] == 0.0) { 0.0 } else { weight }
  }

  weights
}

// A ratio that isn't a tie is at least 2^-33 from one, so a float's error can't tip it.
inline fn share(part: F64, all: F64) -> F64 {
  rounded = (part * F64(whole) / all + 0.5).floor()
  if part <= 0.0 { 0.0 } else if part >= all { F64(whole) } else { rounded }
}

inline fn totals(row: [Coefficients; 3]) -> Floats {
  var sums = [0.0; half_cells]
  for k in 0..half_cells { sums[k] = F64(row[0][k]) + F64(row[1][k]) + F64(row[2][k]) }
  sums
}

pub inline fn floats(coefficients: Coefficients) -> Floats {
  var out = [0.0; half_cells]
  for k in 0..half_cells { out[k] = F64(coefficients[k]) }
  out
}

inline fn narrowed(weights: Floats) -> [Weight; half_cells] {
  var out: [Weight; half_cells] = [0; half_cells]
  for k in 0..half_cells { out[k] = Weight(weights[k].to_int_clamped(0, whole)) }
  out
}

inline fn transposed(stencils: Stencils) -> Stencils {
  var turned = stencils
  for y in 0..3 {
    for x in 0..3 { turned[x][y] = stencils[y][x] }
  }

  turned
}

// A finer cell is in the stencils of nine that have a weight.
const max_reach = 9 * whole * (1 << 28)

// The Galerkin product. `bases[y][x]` are those of the coarse row y - 1 and the finer block x - 1,
// counting from these cells' own.
pub simd fn stencils_of(before: Patch, own: Patch, bases: [[read Bases; 3]; 3]) -> Stencils {
  var reach = [[[0.0; half_cells]; 5]; 5]
  for y in 0..3 {
    weights = bases[1][1][y]
    var shifted = own[y].odd
    for dy in 0..3 {
      for dx in 0..3 {
        shifted[dy][dx] = from_left(before[y].odd[dy][dx], own[y].odd[dy][dx])
      }
    }

    add_reach(edit reach, y, 0, from_left(bases[1][0][y].right, weights.right), shifted)
    add_reach(edit reach, y, 1, weights.on, own[y].even)
    add_reach(edit reach, y, 2, weights.left, own[y].odd)
  }

  var exact = [[[0; half_cells]; 3]; 3]
  for y in 0..3 {
    for basis_y in 0..3 {
      reach_y = 2 * y - 1 + basis_y
      if not 0 <= reach_y < 5 { continue }
      (last, this, next) = (bases[y][0][basis_y], bases[y][1][basis_y], bases[y][2][basis_y])
      row = reach[reach_y]
      add_overlap(edit exact[y][0], row[0], from_left(last.on, this.on))
      add_overlap(edit exact[y][0], row[1], from_left(last.left, this.left))
      add_overlap(edit exact[y][1], row[1], from_left(last.right, this.right))
      add_overlap(edit exact[y][1], row[2], this.on)
      add_overlap(edit exact[y][1], row[3], this.left)
      add_overlap(edit exact[y][2], row[3], this.right)
      add_overlap(edit exact[y][2], row[4], from_right(this.on, next.on))
    }
  }

  // The middle coefficient absorbs the rounding of the others.
  var coarse = no_stencils, exact_total = [0; half_cells], rounded_total = [0; half_cells]
  for y in 0..3 {
    for x in 0..3 {
      for k in 0..half_cells {
        coarse[y][x][k] = Coefficient(unweighted(exact[y][x][k]))
        exact_total[k] += exact[y][x][k]
        rounded_total[k] += coarse[y][x][k]
      }
    }
  }

  for k in 0..half_cells {
    coarse[1][1][k] = Coefficient(coarse[1][1][k] + unweighted(exact_total[k]) - rounded_total[k])
  }

  coarse
}

inline fn add_reach(
  edit reach: [[Floats; 5]; 5],
  y: Int,
  x: Int,
  weights: [Weight; half_cells],
  stencils: Stencils,
) {
  require 0 <= y < 3, 0 <= x < 3

  var factors = [0.0; half_cells]
  for k in 0..half_cells { factors[k] = F64(weights[k]) }
  for dy in 0..3 {
    for dx in 0..3 {
      for k in 0..half_cells {
        reach[y + dy][x + dx][k] =
          factors[k].mul_add(F64(stencils[dy][dx][k]), reach[y + dy][x + dx][k])
      }
    }
  }
}

inline fn add_overlap(edit sums: [Int; half_cells], reach: Floats, weights: [Weight; half_cells]) {
  for k in 0..half_cells {
    sums[k] += reach[k].to_int_clamped(-max_reach, max_reach) * Int(weights[k])
  }
}

inline fn unweighted(product: Int) -> Int {
  (product + (1 << (2 * weight_bits - 1))) >> (2 * weight_bits)
}
