// A coarse grid, which solves for a correction to the next finer one.
import ./coarsening { Basis, Weight, no_basis, weight_bits }
import ./grid { Degree, Grid, Parity, Side, margin }
import ./stencil {
  Cell, Residual, Stencil, Unmet, Value, blank, lanes, max_unmet, max_value, no_equation,
  no_residual, saturated,
}

// `step` is 1 << step_bits over the stencil's middle coefficient, or 0 if there's no equation.
type Equation { stencil: Stencil, step: Step }
type Step = i32 where 0 <= it <= max_step

const half_weight = 1 << (weight_bits - 1)

const step_bits = 30
const max_step = 1 << 25

// A residual loses this many bits before it's multiplied by a step, so that the product fits.
pub const dropped_bits = 8
const shift = step_bits - dropped_bits

fn Equation.new(stencil: Stencil) -> Equation {
  middle = stencil[1][1]
  Equation {
    stencil,
    step: if middle > 0 { Step(min((1 << step_bits) / middle, max_step)) } else { 0 },
  }
}

pub type Level {
  bases: Grid<Basis>,
  equations: Grid<Equation>,
  targets: Grid<Residual>,  // The right sides of the equations.
  pub corrections: Grid<Cell>,
}

// A grid that a Level can be built over. Rows have the margins of a Grid's, and y can be in them.
pub trait Finer {
  width(self) -> Side
  height(self) -> Side
  stencils(self, y: Int) -> List<Stencil>
  residuals(self, y: Int) -> List<Residual>

  // Only the full-size grid has fixed pixels.
  spec pixel_degrees(self) -> Grid<Degree>?
}

pub fn Level.over<F: Finer>(finer: F) -> Level {
  claim if finer.pixel_degrees() is some(degrees) { result.spares(degrees) }

  (width, height) = (finer.width().ceil_div(2), finer.height().ceil_div(2))
  var bases = Grid.filled(width, height, no_basis)
  bases.edit_rows((y, edit row) => {
    invariant if finer.pixel_degrees() is some(degrees) { bases_spare(bases, degrees) }

    find_bases(finer, y, edit row)
  })

  var equations = Grid.filled(width, height, Equation(no_equation))
  equations.edit_rows((y, edit row) => {
    (above, middle, below) =
      (finer.stencils(2 * y - 1), finer.stencils(2 * y), finer.stencils(2 * y + 1))
    for x in 0..width {
      stencil = coarsening.equation(
        around(above, middle, below, 2 * x),
        around(bases.row(y - 1), bases.row(y), bases.row(y + 1), x),
      )
      row[x + margin] = Equation(stencil)
    }
  })

  Level {
    bases,
    equations,
    targets: Grid.filled(width, height, no_residual),
    corrections: Grid.filled(width, height, blank),
  }
}

fn find_bases<F: Finer>(finer: F, y: Int, edit row: [Basis]) {
  claim if finer.pixel_degrees() is some(degrees) {
    every i in 0..row.size {
      row[i] == (old row)[i] or basis_spares(row[i], i - margin, y, degrees)
    }
  }

  (above, middle, below) =
    (finer.stencils(2 * y - 1), finer.stencils(2 * y), finer.stencils(2 * y + 1))
  for x in 0..row.size - 2 * margin {
    row[x + margin] = coarsening.basis(around(above, middle, below, 2 * x))
  }
}

inline fn around<T: Plain>(above: [T], middle: [T], below: [T], x: Int) -> [[T; 3]; 3] {
  i = x + margin
  [
    [above[i - 1], above[i], above[i + 1]],
    [middle[i - 1], middle[i], middle[i + 1]],
    [below[i - 1], below[i], below[i + 1]],
  ]
}

pub Level is Finer {
  fn width(self) -> Side { @corrections.width }
  fn height(self) -> Side { @corrections.height }
  spec fn pixel_degrees(self) -> Grid<Degree>? { none }
  fn stencils(self, y: Int) -> List<Stencil> { @equations.row(y).map(equation => equation.stencil) }

  fn residuals(self, y: Int) -> List<Residual> {
    var out = List.filled(@corrections.stride(), no_residual)
    if 0 <= y < @height() {
      residual_row(
        @equations.row(y),
        @targets.row(y),
        @corrections.row(y - 1),
        @corrections.row(y),
        @corrections.row(y + 1),
        edit out,
      )
    }

    out
  }
}

simd fn residual_row(
  equations: [Equation],
  targets: [Residual],
  above: [Cell],
  row: [Cell],
  below: [Cell],
  edit out: [Residual],
) {
  require equations.size == row.size, targets.size == row.size, out.size == row.size
  require above.size == row.size, below.size == row.size

  for i in margin..row.size - margin {
    out[i] = residual(equations[i].stencil, targets[i], above, row, below, i)
  }
}

inline fn residual(
  stencil: Stencil,
  target: Residual,
  above: [Cell],
  row: [Cell],
  below: [Cell],
  i: Int,
) -> Residual {
  var sum = [0; lanes]
  for dx in 0..3 {
    for k in 0..lanes {
      sum[k] += Int(stencil[0][dx]) * above[i + dx - 1][k]
        + Int(stencil[1][dx]) * row[i + dx - 1][k]
        + Int(stencil[2][dx]) * below[i + dx - 1][k]
    }
  }

  var unmet = no_residual
  for k in 0..lanes { unmet[k] = limited(target[k] - sum[k]) }
  unmet
}

// A coarse grid only proposes a correction. If a residual saturates, that falls short, and the next
// cycle sees what's left.
inline fn limited(unmet: Int) -> Unmet { unmet.clamp(-max_unmet, max_unmet) }

// One Gauss-Seidel sweep.
pub fn Level.relax(edit self) {
  for parity in Parity.all {
    @corrections.edit_alternate_rows(parity, (y, above, edit row, below) => {
      relax_row(@equations.row(y), @targets.row(y), above, edit row, below)
    })
  }
}

simd fn relax_row(
  equations: [Equation],
  targets: [Residual],
  above: [Cell],
  edit row: [Cell],
  below: [Cell],
) {
  require equations.size == row.size, targets.size == row.size
  require above.size == row.size, below.size == row.size

  for first in 0..2 {
    for i in margin + first..row.size - margin by 2 {
      unmet = residual(equations[i].stencil, targets[i], above, row, below, i)
      step = Int(equations[i].step)
      var cell = row[i]
      for k in 0..lanes {
        change = ((unmet[k] >> dropped_bits) * step + (1 << (shift - 1))) >> shift
        cell[k] = saturated(cell[k] + i32(change.clamp(-max_value, max_value)))
      }

      row[i] = cell
    }
  }
}

// Starts again from no correction, to solve for what the finer grid still gets wrong.
pub fn Level.take_residuals<F: Finer>(edit self, finer: F) {
  @corrections.edit_rows((_, edit row) => row.fill(blank))
  @targets.edit_rows((y, edit row) => {
    restrict_row(
      @bases.row(y),
      finer.residuals(2 * y - 1),
      finer.residuals(2 * y),
      finer.residuals(2 * y + 1),
      edit row,
    )
  })
}

simd fn restrict_row(
  bases: [Basis],
  above: [Residual],
  middle: [Residual],
  below: [Residual],
  edit targets: [Residual],
) {
  for i in margin..targets.size - margin {
    basis = bases[i]
    var sum = [half_weight; lanes], target = no_residual
    for dx in 0..3 {
      at = 2 * i - margin + dx - 1
      (top, centre, bottom) = (above[at], middle[at], below[at])
      for k in 0..lanes {
        sum[k] += top[k] * basis[0][dx] + centre[k] * basis[1][dx] + bottom[k] * basis[2][dx]
      }
    }

    for k in 0..lanes { target[k] = limited(sum[k] >> weight_bits) }
    targets[i] = target
  }
}

// Adds the corrections to the finer grid's values.
pub fn Level.correct(self, edit finer: Grid<Cell>) {
  claim every degrees: Grid<Degree> {
    if @spares(degrees) and degrees.has_size_of(finer) { finer.holds(old finer, degrees) }
  }

  finer.edit_rows((y, edit row) => {
    invariant every degrees: Grid<Degree> {
      if @spares(degrees) and degrees.has_size_of(finer) { finer.holds(old finer, degrees) }
    }

    if y % 2 == 0 {
      @spread(y / 2, 1, edit row)
    } else {
      @spread(y / 2, 2, edit row)
      @spread(y / 2 + 1, 0, edit row)
    }
  })
}

// Adds coarse row y to the finer row above, on or below it.
fn Level.spread(self, y: Int, basis_row: Int, edit row: [Cell]) {
  require 0 <= basis_row < 3
  claim every degrees: Grid<Degree> {
    if @spares(degrees) {
      every i in 0..row.size {
        degrees.cell(i - margin, 2 * y - 1 + basis_row) != 0 or row[i] == (old row)[i]
      }
    }
  }

  bases = @bases.row(y)
  prove every i in 0..bases.size { @bases.cell(i - margin, y) == bases[i] }

  spread_row(bases, @corrections.row(y), basis_row, edit row)
}

// Adds a row of corrections to a finer row, by one row of their bases.
simd fn spread_row(bases: [Basis], corrections: [Cell], basis_row: Int, edit row: [Cell]) {
  require 0 <= basis_row < 3, bases.size == corrections.size
  claim every at in 0..row.size {
    if at < margin or gives_nothing(bases, basis_row, at - margin) { row[at] == (old row)[at] }
  }

  for i in margin..corrections.size - margin {
    at = 2 * i - margin
    (own, next) = (bases[i][basis_row], bases[i + 1][basis_row])
    var on = row[at], between = row[at + 1]
    (left, right) = (corrections[i], corrections[i + 1])
    for k in 0..lanes { on[k] = saturated(on[k] + weighted(left[k], own[1])) }
    for k in 0..lanes {
      between[k] = saturated(between[k] + weighted(left[k], own[2]) + weighted(right[k], next[0]))
    }

    row[at] = on
    row[at + 1] = between
  }
}

inline fn weighted(value: Value, weight: Weight) -> i32 {
  i32((Int(value) * Int(weight) + half_weight) >> weight_bits)
}

// Whether no fixed pixel takes any of a correction.
pub spec fn Level.spares(self, degrees: Grid<Degree>) -> Bool { bases_spare(@bases, degrees) }

spec fn bases_spare(bases: Grid<Basis>, degrees: Grid<Degree>) -> Bool {
  every y in -margin..bases.height + margin {
    every x in -margin..bases.width + margin {
      basis_spares(bases.cell(x, y) else no_basis, x, y, degrees)
    }
  }
}

spec fn basis_spares(basis: Basis, x: Int, y: Int, degrees: Grid<Degree>) -> Bool {
  every dy in 0..3 {
    every dx in 0..3 {
      degrees.cell(2 * x - 1 + dx, 2 * y - 1 + dy) != 0 or basis[dy][dx] == 0
    }
  }
}

// Whether a row of bases gives nothing to column x of the finer grid.
spec fn gives_nothing(bases: [Basis], basis_row: Int, x: Int) -> Bool {
  require 0 <= basis_row < 3

  own = (bases.get(x / 2 + margin) else no_basis)[basis_row]
  next = (bases.get(x / 2 + margin + 1) else no_basis)[basis_row]
  if x % 2 == 0 { own[1] == 0 } else { own[2] == 0 and next[0] == 0 }
}
