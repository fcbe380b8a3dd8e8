// The schedule of the solver: W-cycles over ever coarser grids, down to a single cell.
import ./field { Field }
import ./level { Finer, Level }

// A cycle leaves about a tenth of the error, and 0.4 of it in the worst case that a search found.
// test/cycles.stet checks that these are enough.
//
// The count is fixed on purpose. If the solver stopped once nothing changed, the colours on one
// side of a closed curve would decide how often the other was relaxed, and so could change its
// pixels.
pub const cycles = 8

// How often a grid is relaxed before its correction, and again after.
pub const sweeps = 2

// Sets the free pixels to the solution of Laplace's equation.
pub fn solve(edit field: Field) {
  require field.degrees.has_size_of(field.values)

  // A fixed pixel never changes.
  claim every y in 0..field.values.height {
    every x in 0..field.values.width {
      if (old field.degrees).cell(x, y) == 0 {
        field.values.cell(x, y) == (old field.values).cell(x, y)
      }
    }
  }

  var levels = coarse_levels(field)
  for _ in 0..cycles {
    invariant field.values.holds(old field.values, field.degrees)

    // Relaxing skips the fixed pixels, and a correction gives them no weight.
    invariant levels.size > 0 and levels[0].spares(field.degrees)

    for _ in 0..sweeps { field.relax() }
    levels[0].take_residuals(field)
    improve(edit levels[0], edit levels[1..])
    levels[0].correct(edit field.values)
    for _ in 0..sweeps { field.relax() }
  }
}

fn coarse_levels(field: Field) -> List<Level> {
  claim result.size > 0 and result[0].spares(field.degrees)

  var levels: List<Level> = [Level.over(field)]
  for last in 0..(max(field.width(), field.height()) - 1).bit_width() - 1 {
    levels.push(Level.over(levels[last]))
  }

  levels
}

fn improve(edit level: Level, edit coarser: [Level]) {
  for _ in 0..sweeps { level.relax() }
  if not coarser.is_empty() {
    coarser[0].take_residuals(level)

    // One visit isn't enough. A coarse grid overrates a small curve, and that compounds from one
    // grid to the next.
    for _ in 0..2 { improve(edit coarser[0], edit coarser[1..]) }
    coarser[0].correct(edit level.corrections)
  }

  for _ in 0..sweeps { level.relax() }
}
