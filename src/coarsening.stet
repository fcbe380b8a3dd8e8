// Derives the equations of a grid with half as many cells each way, as in Dendy's black box
// multigrid. Coarse cell (x, y) lies on fine cell (2x, 2y).
//
// A coarse cell only gives its value to fine cells that the fine equations link it to. Fixed pixels
// are linked to nothing, so regions that they separate stay apart on every grid, however thin the
// wall between them has become.
import ./stencil { Coefficient, Stencil, no_equation }

// A weight of 1 is 1 << weight_bits.
pub const weight_bits = 14
const whole = 1 << weight_bits

pub type Weight = u16 where it <= whole

// How much of a coarse cell's value goes to each of the 3 by 3 fine cells around it, by rows.
pub type Basis = [[Weight; 3]; 3]

pub const no_basis: Basis = [[0; 3]; 3]

// What's at and around a cell, by rows.
pub type Stencils = [[Stencil; 3]; 3]
pub type Bases = [[Basis; 3]; 3]

// Returns the basis of the coarse cell that lies on the middle one of these fine cells.
pub fn basis(fine: Stencils) -> Basis {
  // A cell with no equation, such as a fixed pixel, is given nothing.
  claim every y in 0..3 {
    every x in 0..3 {
      if fine[y][x] == no_equation { result[y][x] == 0 }
    }
  }

  // If no fine equation links two regions, no basis reaches from one into another.
  claim every regions: Regions {
    if equations_keep_to(regions, fine) { basis_keeps_to(regions, result, 3, 3) }
  }

  var weights = no_basis
  if fine[1][1][1][1] <= 0 { return weights }
  weights[1][1] = whole

  for side in [0, 2] {
    weights[1][side] = line_weight(transposed(fine[1][side]), 2 - side)
    weights[side][1] = line_weight(fine[side][1], 2 - side)
  }

  // A cell between four solves its equation from the cells around it.
  for y in [0, 2] {
    for x in [0, 2] {
      corner = fine[y][x]
      pull = Int(corner[2 - y][2 - x]) * whole
        + Int(corner[2 - y][1]) * weights[1][x]
        + Int(corner[1][2 - x]) * weights[y][1]
      weights[y][x] = share(-pull, Int(corner[1][1]) * whole)
    }
  }

  weights
}

// A cell between a coarse cell above and one below solves its equation as if nothing varied along a
// row. Returns what it takes from the one in row `near` of its stencil. Where it has no link to a
// coarse cell, it takes the rest of that cell's row to have its own value.
inline fn line_weight(stencil: Stencil, near: Int) -> Weight {
  require near == 0 or near == 2

  if stencil[near][1] == 0 { return 0 }
  far = stencil[2 - near]
  pull = -total(stencil[near])

  // This is the pull toward fixed pixels. Between two coarse cells it mostly comes from a curve
  // that runs alongside and pulls on them too, and counting half of it converges fastest.
  grounding = total(stencil[0]) + total(stencil[1]) + total(stencil[2])
  share(pull, pull + if far[1] == 0 { grounding } else { grounding / 2 - total(far) })
}

inline fn total(row: [Coefficient; 3]) -> Int { Int(row[0]) + row[1] + row[2] }

inline fn transposed(stencil: Stencil) -> Stencil {
  var turned = no_equation
  for y in 0..3 {
    for x in 0..3 { turned[x][y] = stencil[y][x] }
  }

  turned
}

// Returns part / all as a weight. Coarse equations can have coefficients of either sign, so the
// ratio can be outside 0 to 1. Any weights give valid coarse equations, and these keep them
// bounded.
fn share(part: Int, all: Int) -> Weight {
  if part <= 0 { return 0 }
  if part >= all { return whole }
  Weight((part * whole + all / 2) / all)
}

// Returns the equation of the middle one of these coarse cells. It's the Galerkin product: spread
// the cells' values by their bases, apply the fine equations, and add those up by the middle basis.
pub fn equation(fine: Stencils, bases: Bases) -> Stencil {
  // If no fine equation or basis links two regions, neither does this.
  claim every regions: Regions {
    if equations_keep_to(regions, fine) and bases_keep_to(regions, bases) {
      every y in 0..3 {
        every x in 0..3 {
          result[y][x] == 0 or regions[2 * y + 1][2 * x + 1] == regions[3][3]
        }
      }
    }
  }

  reach = reach_of(fine, bases[1][1])
  var coarse = no_equation, exact_total = 0, rounded_total = 0
  for y in 0..3 {
    for x in 0..3 {
      exact = overlap(reach, bases[y][x], 2 * x - 1, 2 * y - 1)
      coarse[y][x] = Coefficient(unweighted(exact))
      exact_total += exact
      rounded_total += coarse[y][x]
    }
  }

  // The total is 0 away from the curves. Any error in it would act as a pull toward 0, and grow
  // fourfold with each coarser grid, so the middle coefficient absorbs the rounding.
  coarse[1][1] = Coefficient(coarse[1][1] + unweighted(exact_total) - rounded_total)
  coarse
}

// What the weighted fine equations make of each of the 5 by 5 fine cells that they mention.
inline fn reach_of(fine: Stencils, weights: Basis) -> [[Int; 5]; 5] {
  claim every regions: Regions {
    if equations_keep_to(regions, fine) and basis_keeps_to(regions, weights, 3, 3) {
      reach_keeps_to(regions, result)
    }
  }

  var reach = [[0; 5]; 5]
  for y in 0..3 {
    for x in 0..3 {
      for dy in 0..3 {
        for dx in 0..3 {
          reach[y + dy][x + dx] += Int(weights[y][x]) * fine[y][x][dy][dx]
        }
      }
    }
  }

  reach
}

// Adds up `reach` by a basis whose corner is at (left, top) in it.
inline fn overlap(reach: [[Int; 5]; 5], weights: Basis, left: Int, top: Int) -> Int {
  claim every regions: Regions {
    if -1 <= left <= 3
        and -1 <= top <= 3
        and reach_keeps_to(regions, reach)
        and basis_keeps_to(regions, weights, left + 2, top + 2) {
      result == 0 or regions[top + 2][left + 2] == regions[3][3]
    }
  }

  var sum = 0
  for y in 0..3 {
    for x in 0..3 {
      if 0 <= top + y < 5 and 0 <= left + x < 5 { sum += reach[top + y][left + x] * weights[y][x] }
    }
  }

  sum
}

// Rounds away the fractions of two weights.
fn unweighted(product: Int) -> Int {
  (product + (1 << (2 * weight_bits - 1))) >> (2 * weight_bits)
}

// A number for the region of each of the 7 by 7 fine cells around a coarse cell, by rows. A coarse
// cell is in the region of the fine cell that it lies on.
type Regions = [[Int; 7]; 7]

// Whether the equation of each of the middle 3 by 3 fine cells mentions only its own region.
spec fn equations_keep_to(regions: Regions, fine: Stencils) -> Bool {
  every y in 0..3 {
    every x in 0..3 {
      every dy in 0..3 {
        every dx in 0..3 {
          fine[y][x][dy][dx] == 0 or regions[y + dy + 1][x + dx + 1] == regions[y + 2][x + 2]
        }
      }
    }
  }
}

// Whether the coarse cell that lies at (x, y) gives only to its own region.
spec fn basis_keeps_to(regions: Regions, weights: Basis, x: Int, y: Int) -> Bool {
  require 1 <= x <= 5, 1 <= y <= 5

  every dy in 0..3 {
    every dx in 0..3 {
      weights[dy][dx] == 0 or regions[y + dy - 1][x + dx - 1] == regions[y][x]
    }
  }
}

spec fn bases_keep_to(regions: Regions, bases: Bases) -> Bool {
  every y in 0..3 {
    every x in 0..3 { basis_keeps_to(regions, bases[y][x], 2 * x + 1, 2 * y + 1) }
  }
}

spec fn reach_keeps_to(regions: Regions, reach: [[Int; 5]; 5]) -> Bool {
  every y in 0..5 {
    every x in 0..5 { reach[y][x] == 0 or regions[y + 1][x + 1] == regions[3][3] }
  }
}
