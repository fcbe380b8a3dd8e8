import random
import ../stencil { max_unmet }
import ./extremes
import ./level { Step, min_supple_step }

test "only a stiff equation's residual has to be limited" (step: Step, residual: Int) {
  steps: [Step; half_cells] = [Step(each(step, 0, min_supple_step)); half_cells]
  beyond = each(F64(residual % (1 << 52)), F64(max_unmet + 1), F64(-2 * max_unmet))
  residuals = [beyond; half_size]
  if not 0 < steps[0] < min_supple_step {
    expect changes(steps, residuals) == changes(steps, limited(residuals))
  }
}

fn column_of(values: [Int], x: Int) -> Column {
  Column {
    above: [F64(values[x]); half_size],
    middle: [F64(values[3 + x]); half_size],
    below: [F64(values[6 + x]); half_size],
  }
}

test "residuals and changes are exact, up to the largest coefficients and values" (
  seed: u16,
  parity: Parity,
) {
  var rng = random.new(seed)
  for _ in 0..20 {
    case = extremes.any_case(edit rng)
    (left, own, right) =
      (column_of(case.values, 0), column_of(case.values, 1), column_of(case.values, 2))
    found = limited(unmet(case.stencils(), [F64(case.target); half_size], parity, left, own, right))

    // Only this cell has one neighbour in each of the two blocks.
    seam = if parity is :even { 0 } else { half_cells - 1 }
    expect found[seam] == F64(case.residual())
    expect changes([Step(case.step); half_cells], found)[seam] == case.change()
  }
}

// Every odd cell of this row has `ends`, and every even one has `middle`.
fn row_of(ends: Int, middle: Int) -> [Block; 3] {
  [block.Halves { even: [Value(middle); half_size], odd: [Value(ends); half_size] }; 3]
}

test "a balanced residual is exact, where huge pulls from the sides and the corners cancel" (
  seed: u16,
) {
  var rng = random.new(seed)
  (side, corner) =
    (rng.below(4) - stencil.max_coefficient / 8, rng.below(4) - stencil.max_coefficient / 8)
  (high, low, own) = (max_value - rng.below(4), rng.below(4) - max_value, rng.between(-9, 9))
  case = extremes.Case {
    coefficients: [corner, side, corner, side, -4 * (side + corner), side, corner, side, corner],
    values: [low, high, low, high, own, high, low, high, low],
    target: extremes.within(edit rng, max_unmet),
    step: 0,
  }

  (outer, targets) = (row_of(low, high), [F64(case.target); half_size])
  found = balanced_unmet(case.stencils(), targets, 1, :even, outer, row_of(high, own), outer)
  expect limited(found) == [F64(case.residual()); half_size]
}
