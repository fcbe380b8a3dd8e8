import ../stencil { Value, max_unmet, max_value }
import ./block { Halves, blank_block, half_cells }
import ./coarsening { no_stencils }
import ./level { Equations }

fn filled(value: Value) -> Block { Halves { even: [value; half_size], odd: [value; half_size] } }

test "a stiff cell's residual saturates before its step is applied" {
  var stencils = no_stencils
  stencils[1][1] = [1 << 26; half_cells]
  half = Equations { stencils, steps: [16; half_cells] }
  targets = [F64(max_unmet); half_size]
  own = Row {
    across: 1,
    slots: List.filled(3, Slot { kind: :stiff, equations: 0, targets: 0 }),
    equations: [Halves { even: half, odd: half }],
    targets: [Halves { even: targets, odd: targets }],
    textbook_targets: [],
  }

  margin = [blank_block; 3]
  later = Later { sweep: 0, row: own, slots: own.slots, values: [] }
  near = Around { own, slots: own.slots, above: margin, below: margin, later }
  var row = List.filled(3, filled(-max_value))
  relax_evens(:second, near, edit row)
  relax_odds(:second, near, edit row)
  expect row[1] == filled(-max_value + (1 << 19))
}
