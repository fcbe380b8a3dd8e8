import ../stencil { max_unmet }
import ./level { Step, min_supple_step }

test "only a stiff equation's residual has to be limited" (step: Step, residual: Int) {
  steps: [Step; half_cells] = [Step(each(step, 0, min_supple_step)); half_cells]
  beyond = each(F64(residual % (1 << 52)), F64(max_unmet + 1), F64(-2 * max_unmet))
  residuals = [beyond; half_size]
  if not 0 < steps[0] < min_supple_step {
    expect changes(steps, residuals) == changes(steps, limited(residuals))
  }
}
