// The schedule of ../multigrid.stet, which this follows to the last bit.
//
// All that happens on a grid between two visits to the coarser one is done in one pass: it takes a
// correction, relaxes, and hands down its residuals.
import ../multigrid { cycles, sweeps }
import ./block { Block }
import ./deep { Deep }
import ./field { Field }
import ./level { BasisRow, Level, Row }
import ./pinning { Pinned, Pinning }
import ./sheet { Sheet }
import ./transfer { Residuals }
import ./wavefront { Ahead, Band, Stretch }

// A grid's equations, with their right sides.
pub trait Relaxable {
  // As in a wavefront's pass.
  relax(self, part: Stretch, ahead: Ahead, above: [Block], edit row: [Block], below: [Block])

  // Finds the residuals of a stretch of the middle one of three `rows`.
  find_residuals(self, part: Stretch, rows: [Block], edit found: transfer.Line)

  // Sets the targets of the coarse blocks that lie on a stretch.
  restrict(self, part: Stretch, found: Residuals, bases: BasisRow, edit coarse: Row)
}

// A grid with no more cells than this is solved a lane at a time.
const deep_cells = 8192

// Sets the free pixels to the solution of Laplace's equation.
pub fn solve(edit field: Field, max_deep_cells: Int = deep_cells) {
  require field.laplace.stride == field.values.stride()

  // A fixed pixel never changes.
  claim (old field.laplace).pinning().holds(field.values, old field.values)

  var levels: List<Level> = [Level.over(field.laplace, field.values, 0)]
  for finer in 0..(max(field.values.width, field.values.height) - 1).bit_width() - 1 {
    levels.push(Level.over(levels[finer].system, levels[finer].corrections, finer + 1))
  }

  last = levels.find_where(
    level => level.corrections.width * level.corrections.height <= max_deep_cells
  ) else panic("the last grid is a single cell")
  var deep = Deep.new(levels[last..])
  improve(field.laplace, edit field.values, :guess, cycles, edit levels[..=last], 1, edit deep)
}

// What a pass starts from.
type Start = guess | zero | correction

// Runs cycles on a grid. Each of them runs `coarser_cycles` on the first of `coarser`, and the last
// of those is the first that's `deep`.
fn improve<R: Relaxable + Pinned>(
  equations: R,
  edit values: Sheet,
  start: Start,
  count: Int,
  edit coarser: [Level],
  coarser_cycles: Int,
  edit deep: Deep,
) {
  require coarser.size > 0
  spec pins = equations.pinning()
  proved require pins.fits(values.stride()), is_safe_start(pins, start, coarser[0].bases)
  claim pins.holds(values, old values)

  run_pass(equations, edit values, start, sweeps, edit coarser[0], true)
  for left in reverse 0..count {
    // Relaxing skips the fixed pixels, and a correction gives them no weight.
    invariant pins.is_spared(coarser[0].bases) and pins.holds(values, old values)

    find_correction(edit coarser[0], edit coarser[1..], coarser_cycles, edit deep)
    has_next = left > 0
    pass_sweeps = if has_next { 2 * sweeps } else { sweeps }
    run_pass(equations, edit values, :correction, pass_sweeps, edit coarser[0], has_next)
  }
}

fn find_correction(edit level: Level, edit coarser: [Level], count: Int, edit deep: Deep) {
  if coarser.is_empty() {
    deep.correct(edit level, count)
  } else {
    improve(level.system, edit level.corrections, :zero, count, edit coarser, 2, edit deep)
  }
}

fn run_pass<R: Relaxable + Pinned>(
  equations: R,
  edit values: Sheet,
  start: Start,
  count: Int,
  edit coarse: Level,
  hands_down: Bool,
) {
  spec pins = equations.pinning()
  proved require pins.fits(values.stride()), is_safe_start(pins, start, coarse.bases)
  claim pins.holds(values, old values)

  (bases, corrections) = (coarse.bases[..], coarse.corrections)
  wavefront.pass(
    edit values,
    count,
    edit coarse.system.rows,
    (band, edit rows, edit coarse_rows) => {
      run_band(equations, band, edit rows, start, bases, corrections, edit coarse_rows, hands_down)
    },
  )
}

fn run_band<R: Relaxable + Pinned>(
  equations: R,
  band: Band,
  edit rows: [Block],
  start: Start,
  bases: [BasisRow],
  corrections: Sheet,
  edit coarse_rows: [Row],
  hands_down: Bool,
) {
  spec pins = equations.pinning()
  spec is_safe = pins.fits(band.stride) and is_safe_start(pins, start, bases)
  claim if is_safe { pins.row_holds(band.top, rows, old rows) }

  pinned: ProofOnly<Pinning> = proof_only(pins)
  var found = Residuals.new(if hands_down { band.across } else { 0 })
  band.run(
    edit rows,
    edit coarse_rows,
    (part, edit even_row, edit odd_row) => {
      invariant if is_safe { pins.row_holds(band.top, rows, old rows) }

      prepare(start, bases, corrections, part, edit even_row, edit odd_row, pinned)
    },
    (part, ahead, above, edit row, below) => {
      equations.relax(part, ahead, above, edit row, below)
    },
    (part, around, edit coarse_row) => {
      if not hands_down { return }
      found.move_to(part, around, (line_part, near, edit line) => {
        equations.find_residuals(line_part, near, edit line)
      })

      equations.restrict(part, found, bases[part.y / 2 + 1], edit coarse_row)
    },
  )
}

// Whether a pass can start in this way without changing a fixed pixel.
spec fn is_safe_start(pins: Pinning, start: Start, bases: [BasisRow]) -> Bool {
  pins.free.size == 0 or (start is not :zero and pins.is_spared(bases))
}

// Gives a stretch of two rows the values that a pass starts from.
fn prepare(
  start: Start,
  bases: [BasisRow],
  corrections: Sheet,
  part: Stretch,
  edit even_row: [Block],
  edit odd_row: [Block],
  pins: ProofOnly<Pinning>,
) {
  claim if is_safe_start(pins, start, bases) {
    pins.row_holds(part.y, even_row, old even_row)
      and pins.row_holds(part.y + 1, odd_row, old odd_row)
  }

  match start {
    :guess => {}
    :zero => {
      block.clear(edit even_row[part.start..part.end])
      block.clear(edit odd_row[part.start..part.end])
    }
    :correction => transfer.correct(bases, corrections, part, edit even_row, edit odd_row, pins)
  }
}
