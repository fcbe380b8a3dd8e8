// The schedule of ../multigrid.stet, which this follows to the last bit.
//
// All that happens on a grid between two visits to the coarser one is done in one pass: it takes a
// correction, relaxes, and hands down its residuals.
import ../multigrid { cycles, sweeps }
import ./block { Block }
import ./deep { Deep }
import ./field { Field }
import ./level { BasisRow, Level, Row }
import ./sheet { Sheet }
import ./transfer { Residuals }
import ./wavefront { Ahead, Stretch }

// A grid's equations, with their right sides.
pub trait Relaxable {
  // As in a wavefront's pass.
  relax(self, part: Stretch, ahead: Ahead, above: [Block], edit row: [Block], below: [Block])

  // Finds the residuals of a stretch of the middle one of three `rows`.
  find_residuals(self, part: Stretch, rows: [Block], edit found: transfer.Line)

  // Sets the targets of the coarse blocks that lie on a stretch.
  restrict(self, part: Stretch, found: Residuals, bases: BasisRow, edit coarse: Row)
}

// A grid with no more cells than this is solved a lane at a time.
const deep_cells = 8192

// Sets the free pixels to the solution of Laplace's equation.
pub fn solve(edit field: Field, max_deep_cells: Int = deep_cells) {
  var levels: List<Level> = [Level.over(field.laplace, field.values, 0)]
  for finer in 0..(max(field.values.width, field.values.height) - 1).bit_width() - 1 {
    levels.push(Level.over(levels[finer].system, levels[finer].corrections, finer + 1))
  }

  last = levels.find_where(
    level => level.corrections.width * level.corrections.height <= max_deep_cells
  ) else panic("the last grid is a single cell")
  var deep = Deep.new(levels[last..])
  improve(field.laplace, edit field.values, :guess, cycles, edit levels[..=last], 1, edit deep)
}

// What a pass starts from.
type Start = guess | zero | correction

// Runs cycles on a grid. Each of them runs `coarser_cycles` on the first of `coarser`, and the last
// of those is the first that's `deep`.
fn improve<R: Relaxable>(
  equations: R,
  edit values: Sheet,
  start: Start,
  count: Int,
  edit coarser: [Level],
  coarser_cycles: Int,
  edit deep: Deep,
) {
  run_pass(equations, edit values, start, sweeps, edit coarser[0], true)
  for left in reverse 0..count {
    find_correction(edit coarser[0], edit coarser[1..], coarser_cycles, edit deep)
    has_next = left > 0
    pass_sweeps = if has_next { 2 * sweeps } else { sweeps }
    run_pass(equations, edit values, :correction, pass_sweeps, edit coarser[0], has_next)
  }
}

fn find_correction(edit level: Level, edit coarser: [Level], count: Int, edit deep: Deep) {
  if coarser.is_empty() {
    deep.correct(edit level, count)
  } else {
    improve(level.system, edit level.corrections, :zero, count, edit coarser, 2, edit deep)
  }
}

fn run_pass<R: Relaxable>(
  equations: R,
  edit values: Sheet,
  start: Start,
  count: Int,
  edit coarse: Level,
  hands_down: Bool,
) {
  (bases, corrections) = (coarse.bases[..], coarse.corrections)
  across = if hands_down { sheet.blocks_across(values.width) } else { 0 }
  wavefront.pass(
    edit values,
    count,
    edit coarse.system.rows,
    () => Residuals.new(across),
    (part, edit even_row, edit odd_row) => match start {
      :guess => {}
      :zero => {
        block.clear(edit even_row[part.start..part.end])
        block.clear(edit odd_row[part.start..part.end])
      }
      :correction => transfer.correct(bases, corrections, part, edit even_row, edit odd_row)
    },
    (part, ahead, above, edit row, below) => equations.relax(part, ahead, above, edit row, below),
    (part, rows, edit found, edit coarse_row) => {
      if not hands_down { return }
      found.move_to(part, rows, (line_part, near, edit line) => {
        equations.find_residuals(line_part, near, edit line)
      })

      equations.restrict(part, found, bases[part.y / 2 + 1], edit coarse_row)
    },
  )
}
