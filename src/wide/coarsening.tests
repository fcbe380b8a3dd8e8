import random
import ./extremes

// A line's divisor is a sum of up to nine coefficients, and a corner's is one times `whole`.
test "a share is rounded as in integers, on each side of a tie" (seed: u16, is_corner: Bool) {
  var rng = random.new(seed)
  for _ in 0..20 {
    size = max(extremes.within(edit rng, max_coefficient).abs(), 1)
    all = if is_corner { size * whole } else { 9 * size - rng.below(9) }
    tie = (2 * rng.below(whole) + 1) * all / (2 * whole)
    for part in tie - 1..=tie + 1 {
      expect share(F64(part), F64(all)) == F64(((part * whole + all / 2) / all).clamp(0, whole))
    }
  }
}

test "a product keeps every bit of the largest reaches and weights" (seed: u16) {
  var rng = random.new(seed), exact: i128 = 0
  var product = Product { units: [0.0; half_cells], fractions: [0.0; half_cells] }
  weights = extremes.nine_within(edit rng, whole).map(weight => Weight(weight.abs()))
  for i, reach in extremes.nine_within(edit rng, 9 * max_coefficient * whole) {
    product.add([F64(reach); half_cells], [weights[i]; half_cells], false)
    exact += i128(reach) * weights[i]
  }

  fractions = (product.fractions[0] * F64(whole * whole)).to_int_clamped()
  expect i128(product.units[0].to_int_clamped()) * whole * whole + fractions == exact
}
