// Why the wide solver's floats hold its whole numbers exactly.
//
// Each lemma bounds the numbers that one kind of sum can reach, so widening a type or a constant
// too far breaks its proof. They don't read the float code, which the tests compare with integers.
import ../coarsening { Weight, weight_bits }
import ../level { dropped_bits }
import ../stencil {
  Coefficient, Unmet, Value, coefficient_bits, max_coefficient, max_unmet, max_value,
}
import ./coarsening as wide_coarsening { whole }
import ./level as wide_level { Step, step_bits }
import ./transfer { max_pull, max_small }

// Whether a float holds every whole number up to this one, times any power of two.
spec fn fits(number: Int) -> Bool { within(number, 1 << 53) }

spec fn within(number: Int, limit: Int) -> Bool { -limit <= number <= limit }

const max_product = max_coefficient * max_value

// A residual is a target less nine products, in any order. If the sum so far is too large to be
// exact, the products that are left can't bring it back to where it wouldn't saturate.
pub proof fn a_residual_is_exact_or_saturates(
  coefficient: Coefficient,
  value: Value,
  target: Unmet,
  done: Int,
  sum: Int,
  rest: Int,
) {
  require 0 <= done <= 9, within(sum, done * max_product), within(rest, (9 - done) * max_product)

  claim within(coefficient * value, max_product) and fits(3 * max_product)
  claim fits(target - sum) or not within(target - sum - rest, 2 * max_unmet)
}

// A balanced equation multiplies sums of eight values, but by smaller coefficients.
pub proof fn a_balanced_residual_is_exact(
  side: Coefficient,
  corner: Coefficient,
  target: Unmet,
  sides: Int,
  corners: Int,
) {
  require side <= 0, corner <= 0, -4 * (side + corner) <= max_coefficient
  require within(sides, 8 * max_value), within(corners, 8 * max_value)

  claim fits(target - side * sides) and fits(target - side * sides - corner * corners)
}

// A change is a residual times a step, raised by max_value and a half.
pub proof fn a_change_is_exact_or_saturates(residual: Int, step: Step) {
  spec one = 1 << (step_bits - dropped_bits)
  claim fits(residual * step + max_value * one + one / 2)
    or not within(residual * step, 2 * max_value * one)
}

// A coarse target is the sum of nine residuals, each times a weight. A large residual is split into
// a count of `whole`s and what's left, and both of those are small.
pub proof fn a_target_is_exact(small: Int, weight: Weight) {
  require within(small, max_small)

  claim fits(9 * small * weight + whole)
  claim max_pull <= max_small and max_unmet / whole + 1 <= max_small and whole <= max_small
}

// A coarse coefficient is the sum of nine reaches, each times a weight. A reach is the sum of nine
// coefficients, each times a weight, and is split into units and fractions unless the grid is
// plain.
pub proof fn a_coefficient_is_exact(coefficient: Coefficient, weight: Weight) {
  spec max_reach = 9 * max_coefficient * whole
  spec unit = 1 << (2 * weight_bits)
  claim within(9 * coefficient * weight, max_reach) and fits(max_reach)
  claim fits(9 * (max_reach / unit + 1) * whole) and fits(9 * unit * whole + unit)
  claim fits(9 * (max_reach >> coefficient_bits) * whole + unit)
}
