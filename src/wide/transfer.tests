import random
import ../stencil { max_unmet }
import ./extremes

test "a coarse target is exact, up to the largest residuals of each scale" (
  seed: u16,
  scale: Scale,
) {
  var rng = random.new(seed)
  (limit, unit) = match scale {
    :whole => (max_pull, 1 << coefficient_bits)
    :small => (max_small, 1)
    :large => (max_unmet, 1)
  }

  for _ in 0..20 {
    residuals = extremes.nine_within(edit rng, limit).map(size => size * rng.between(-1, 1))
    weights = extremes.nine_within(edit rng, whole).map(weight => weight.abs())
    for signed in [residuals, residuals.map(residual => limit - residual.abs() % 4)] {
      var sum = Sum.zero()
      for i, residual in signed {
        sum = plus(
          sum,
          split([F64(residual); half_size], scale),
          [Weight(weights[i]); half_cells],
          scale,
        )
      }

      expected = extremes.weighted_sum(signed.map(residual => residual * unit), weights)
      expect unweighted(sum, Sum.zero(), Sum.zero(), scale) == [F64(expected); half_size]
    }
  }
}

// This product is 1 short of a tie, and a single float would round it up to that.
test "a large residual keeps the last bit that decides how it's rounded" {
  (residual, weight) = (max_unmet - whole + 1, whole / 2 - 1)
  sum = plus(
    Sum.zero(),
    split([F64(residual); half_size], :large),
    [Weight(weight); half_cells],
    :large,
  )
  expect unweighted(sum, Sum.zero(), Sum.zero(), :large)[0]
    == F64(extremes.weighted_sum([residual], [weight]))
}
