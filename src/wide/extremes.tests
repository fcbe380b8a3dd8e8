// Numbers at the ends of their ranges, where a float would first lose a bit, and the integer
// arithmetic that the floats have to match.
import random
import ../stencil { max_unmet, max_value }
import ./block { half_cells }
import ./coarsening { Stencils }

// Half of these are within 3 of the limit, and the others are of any size. They're mostly positive,
// so that sums of them grow.
pub fn within(edit rng: random.Rng, limit: Int) -> Int {
  size = if rng.below(2) == 0 {
    limit - rng.below(4)
  } else {
    rng.between(0, limit >> rng.below(limit.bit_width()))
  }

  if rng.below(4) == 0 { -size } else { size }
}

// Nine numbers. Half of the time, all are near the limit.
pub fn nine_within(edit rng: random.Rng, limit: Int) -> List<Int> {
  if rng.below(2) == 0 { return List.filled_by(9, _ => within(edit rng, limit)) }
  List.filled_by(9, _ => limit - rng.below(4))
}

// A cell's equation, and the values around it, by rows.
pub data Case { coefficients: List<Int>, values: List<Int>, target: Int, step: Int }

// Half of these have four huge products that four others cancel, so that the residual doesn't
// saturate, and a bit that was lost on the way shows.
pub fn any_case(edit rng: random.Rng) -> Case {
  var coefficients = nine_within(edit rng, stencil.max_coefficient)
  if rng.below(2) == 0 {
    for i in 0..4 { coefficients[i] = -coefficients[i] }
    coefficients[4] = rng.below(9)
    rng.shuffle(edit coefficients)
  }

  Case {
    coefficients,
    values: nine_within(edit rng, max_value),
    target: within(edit rng, max_unmet),
    step: within(edit rng, 1 << 25).abs(),
  }
}

pub fn Case.residual(self) -> Int {
  products = List.filled_by(9, i => @coefficients[i] * @values[i])
  (@target - products.sum()).clamp(-max_unmet, max_unmet)
}

pub fn Case.change(self) -> Int {
  (((@residual() >> 8) * @step + (1 << 21)) >> 22).clamp(-max_value, max_value)
}

pub fn weighted_sum(residuals: [Int], weights: [Int]) -> Int {
  products = List.filled_by(residuals.size, i => i128(residuals[i]) * weights[i])
  Int((products.sum() + (1 << 13)) >> 14).clamp(-max_unmet, max_unmet)
}

pub fn Case.stencils(self) -> Stencils {
  var stencils = coarsening.no_stencils
  for i, coefficient in @coefficients {
    stencils[i / 3][i % 3] = [stencil.Coefficient(coefficient); half_cells]
  }

  stencils
}
