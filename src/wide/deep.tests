import random
import ../stencil { Value, max_unmet }
import ../coarsening as plain_coarsening { Weight }
import ./extremes

fn all(number: Int) -> Run { [F64(number); half_cells] }

// The first even cell of block 1 has the middle one of three values, between the others.
fn row_of(values: [Int]) -> List<Runs> {
  [
    Halves { even: all(0), odd: all(values[0]) },
    Halves { even: all(values[1]), odd: all(values[2]) },
    no_runs,
  ]
}

test "relaxing is exact, up to the largest coefficients and values" (seed: u16) {
  var rng = random.new(seed)
  for _ in 0..20 {
    case = extremes.any_case(edit rng)
    equation = Equation.of(Equations {
      stencils: case.stencils(),
      steps: [level.Step(case.step); half_cells],
    })

    (above, below) = (row_of(case.values[..3]), row_of(case.values[6..]))
    var row = row_of(case.values[3..6])
    expect unmet(equation, all(case.target), 1, :even, above, row, below)[0] == F64(case.residual())

    targets = [Halves { even: all(case.target), odd: all(0) }; 3]
    relax_runs(
      [Halves { even: equation, odd: equation }; 3],
      targets,
      :even,
      above,
      edit row,
      below,
    )
    expect row[1].even[0] == F64((case.values[4] + case.change()).clamp(-max_value, max_value))
  }
}

test "weighting the largest residuals is exact" (seed: u16) {
  var rng = random.new(seed), sum = Sum.zero()
  residuals = extremes.nine_within(edit rng, max_unmet)
  weights = extremes.nine_within(edit rng, whole).map(weight => weight.abs())
  var exact: i128 = 0
  for i, residual in residuals {
    sum = sum.plus(all(residual), [F64(weights[i]) / F64(whole); half_cells])
    exact += i128(residual) * weights[i]
  }

  expect i128(sum.high[0].to_int_clamped()) * whole + (sum.low[0] * F64(whole)).to_int_clamped()
    == exact
}

test "weighting a correction is exact" (value: Value, weight: Weight) {
  expect weighted(F64(value), F64(weight) / F64(whole))
    == F64(extremes.weighted_sum([value], [weight]))
}
