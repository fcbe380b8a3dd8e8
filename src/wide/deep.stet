// Solves the smallest grids, with the numbers of ../multigrid.stet.
//
// A W-cycle visits these thousands of times, and they're too small to share out by rows. But a
// cell's lanes never mix, so each has a thread of its own. Everything is a whole number in a float.
import masks
import ../level as plain { dropped_bits }
import ../grid { Parity }
import ../multigrid { sweeps }
import ../stencil { lanes, max_value }
import ./block { Halves, from_left, from_right, half_cells }
import ./coarsening { whole }
import ./level { Equations, Level, step_bits }
import ./sheet { Sheet }
import ./system { System }
import ./transfer { rounder }

// One lane of a half, and of a block.
type Run = [F64; half_cells]
type Runs = Halves<Run>

const no_runs: Runs = Halves { even: [0.0; half_cells], odd: [0.0; half_cells] }

// A step is scaled so that it turns a residual, less its dropped bits, into a change.
type Equation { stencil: [[Run; 3]; 3], steps: Run }

// As in ./coarsening.stet, but a whole weight is 1.
type Weights { on: Run, left: Run, right: Run }

// Each list has `stride` items for a row, which are numbered as in a Sheet. `bases` are for the
// finer grid's blocks, so its rows are twice as long.
type Grid {
  height: Size,
  across: Size,
  stride: Size,
  equations: List<Halves<Equation>>,
  bases: List<[Weights; 3]>,
}

// One lane of a grid. `values` and `residuals` start with a row for the margin.
type Lane { targets: List<Runs>, values: List<Runs>, residuals: List<Runs> }

// For each lane, there's an item for each grid.
pub type Deep { grids: List<Grid>, lanes: List<List<Lane>> }

pub fn Deep.new(levels: [Level]) -> Deep {
  grids = levels.map(level => Grid.of(level))
  one = grids.map(grid => {
    blank = List.filled((grid.height + 3) * grid.stride, no_runs)
    Lane { targets: blank, values: blank, residuals: blank }
  })

  Deep { grids, lanes: List.filled(lanes, one) }
}

fn Grid.of(level: Level) -> Grid {
  (height, stride) = (level.corrections.height, level.corrections.stride())
  Grid {
    height,
    across: sheet.blocks_across(level.corrections.width),
    stride,
    equations: List.filled_by(height * stride, at => {
      row = level.system.rows[at / stride + 1]
      both = row.equations[row.slots[at % stride].equations]
      Halves { even: Equation.of(both.even), odd: Equation.of(both.odd) }
    }),
    bases: List.filled_by(height * 2 * stride, at => {
      (row, b) = (level.bases[at / (2 * stride) + 1], at % (2 * stride))
      bases = row.at(if b < row.which.size { b } else { 0 })
      [Weights.of(bases[0]), Weights.of(bases[1]), Weights.of(bases[2])]
    }),
  }
}

fn Equation.of(equations: Equations) -> Equation {
  var stencil = [[[0.0; half_cells]; 3]; 3]
  for y in 0..3 {
    for x in 0..3 { stencil[y][x] = coarsening.floats(equations.stencils[y][x]) }
  }

  Equation {
    stencil,
    steps: run_of(k => F64(equations.steps[k]) / F64(1 << (step_bits - dropped_bits))),
  }
}

fn Weights.of(weights: coarsening.Weights) -> Weights {
  Weights {
    on: run_of(k => F64(weights.on[k]) / F64(whole)),
    left: run_of(k => F64(weights.left[k]) / F64(whole)),
    right: run_of(k => F64(weights.right[k]) / F64(whole)),
  }
}

type Place = Int where 0 <= it < half_cells

inline fn run_of(item: fn(Place) -> F64) -> Run {
  var run = [0.0; half_cells]
  for k in 0..half_cells { run[k] = item(k) }
  run
}

// Sets the corrections of the first level that this was made of, by `count` cycles.
pub fn Deep.correct(edit self, edit level: Level, count: Int) {
  (grids, rows) = (@grids[..], level.system)
  @lanes.parallel_each((lane, edit own) => {
    take_targets(rows, grids[0], lane, edit own[0].targets)
    solve(grids, edit own, count)
  })

  for lane, own in @lanes {
    give_values(grids[0], own[0].values, lane, edit level.corrections)
  }
}

simd fn take_targets(from: System, grid: Grid, lane: Int, edit targets: [Runs]) {
  require 0 <= lane < lanes

  for y in 0..grid.height {
    for b in 1..=grid.across {
      targets[y * grid.stride + b] = Halves {
        even: from.targets(y, b, :even, lane),
        odd: from.targets(y, b, :odd, lane),
      }
    }
  }
}

simd fn give_values(grid: Grid, values: [Runs], lane: Int, edit to: Sheet) {
  require 0 <= lane < lanes

  for y in 0..grid.height {
    edit row = to.row(y)
    for b in 1..=grid.across {
      for parity in Parity.all {
        run = values[(y + 1) * grid.stride + b].half(parity)
        edit cells = row[b].half(parity)[lane * half_cells..][..half_cells]
        for k in 0..half_cells { cells[k] = i32(run[k].to_int_clamped(-max_value, max_value)) }
      }
    }
  }
}

// Runs cycles on the first grid, from no correction.
simd fn solve(grids: [Grid], edit own: [Lane], count: Int) {
  grid = grids[0]
  for edit runs in own[0].values[grid.stride..(grid.height + 1) * grid.stride] { runs = no_runs }
  for cycle in 0..count {
    relax(grid, own[0].targets, edit own[0].values)
    if grids.size > 1 {
      find_residuals(grid, edit own[0])
      restrict(grid, own[0].residuals, grids[1], edit own[1].targets)
      solve(grids[1..], edit own[1..], 2)
      add_corrections(grids[1], own[1].values, grid, edit own[0].values)
    }

    relax(grid, own[0].targets, edit own[0].values)

    // If a whole cycle leaves a grid at zero, so will the next.
    if cycle == 0 and is_blank(grid, own[0].values) { return }
  }
}

inline fn is_blank(grid: Grid, values: [Runs]) -> Bool {
  values[grid.stride..(grid.height + 1) * grid.stride].all(runs => {
    masks.bitmask_x16(
      k => (if k < half_cells { runs.even[k] } else { runs.odd[k - half_cells] }) != 0.0
    ) == 0
  })
}

simd fn relax(grid: Grid, targets: [Runs], edit values: [Runs]) {
  for first in 0..2 * sweeps {
    // Rows of one parity don't depend on each other, so their work can overlap.
    for y in first % 2..grid.height by 2 { relax_row(grid, y, :even, targets, edit values) }
    for y in first % 2..grid.height by 2 { relax_row(grid, y, :odd, targets, edit values) }
  }
}

inline fn relax_row(grid: Grid, y: Int, parity: Parity, all_targets: [Runs], edit values: [Runs]) {
  (at, size) = (y * grid.stride, grid.across + 2)
  (equations, targets) = (grid.equations[at..][..size], all_targets[at..][..size])
  (row_at, below_at) = (at + grid.stride, at + 2 * grid.stride)
  relax_runs(
    equations,
    targets,
    parity,
    values[at..row_at],
    edit values[row_at..below_at],
    values[below_at..],
  )
}

inline fn relax_runs(
  equations: [Halves<Equation>],
  targets: [Runs],
  parity: Parity,
  above: [Runs],
  edit row: [Runs],
  below: [Runs],
) {
  require targets.size == equations.size,
    above.size >= targets.size,
    row.size >= targets.size,
    below.size >= targets.size

  for b in 1..targets.size - 1 {
    equation = equations[b].half(parity)
    short = unmet(equation, targets[b].half(parity), b, parity, above, row, below)
    kept = run_of(k => (short[k] * (1.0 / F64(1 << dropped_bits))).floor())
    change = run_of(k => saturated(kept[k].mul_add(equation.steps[k], 0.5).floor()))
    edit own = row[b].half(parity)
    own = run_of(k => saturated(own[k] + change[k]))
  }
}

inline fn saturated(value: F64) -> F64 {
  value.max_ignoring_nan(-F64(max_value)).min_ignoring_nan(F64(max_value))
}

inline fn unmet(
  equation: read Equation,
  targets: Run,
  b: Int,
  parity: Parity,
  above: [Runs],
  row: [Runs],
  below: [Runs],
) -> Run {
  (top, bottom) =
    (pull(equation.stencil[0], above, b, parity), pull(equation.stencil[2], below, b, parity))
  middle = pull(equation.stencil[1], row, b, parity)
  run_of(k => block.limited(targets[k] - top[k] - bottom[k] - middle[k]))
}

inline fn pull(stencil: [Run; 3], row: [Runs], b: Int, parity: Parity) -> Run {
  (left, own, right) = match parity {
    :even => (from_left(row[b - 1].odd, row[b].odd), row[b].even, row[b].odd)
    :odd => (row[b].even, row[b].odd, from_right(row[b].even, row[b + 1].even))
  }

  run_of(
    k => stencil[0][k].mul_add(left[k], stencil[2][k].mul_add(right[k], stencil[1][k] * own[k]))
  )
}

simd fn find_residuals(grid: Grid, edit own: Lane) {
  size = grid.across + 2
  for y in 0..grid.height {
    at = y * grid.stride
    (equations, targets) = (grid.equations[at..][..size], own.targets[at..][..size])
    (above, row) = (own.values[at..][..size], own.values[at + grid.stride..][..size])
    below = own.values[at + 2 * grid.stride..][..size]
    edit found = own.residuals[at + grid.stride..][..size]
    for b in 1..size - 1 {
      found[b].even = unmet(equations[b].even, targets[b].even, b, :even, above, row, below)
      found[b].odd = unmet(equations[b].odd, targets[b].odd, b, :odd, above, row, below)
    }
  }
}

// A residual times a weight has too many bits for a float. So it's kept in two parts, of which
// `high` comes to a whole number.
type Sum { high: Run, low: Run }

inline fn Sum.zero() -> Sum { Sum { high: [0.0; half_cells], low: [0.0; half_cells] } }

inline fn Sum.plus(self, residuals: Run, weights: Run) -> Sum {
  high = run_of(k => residuals[k] + rounder - rounder)
  Sum {
    high: run_of(k => high[k].mul_add(weights[k], @high[k])),
    low: run_of(k => (residuals[k] - high[k]).mul_add(weights[k], @low[k])),
  }
}

simd fn restrict(finer: Grid, residuals: [Runs], grid: Grid, edit targets: [Runs]) {
  for y in 0..grid.height {
    (near, bases) = (residuals[2 * y * finer.stride..], grid.bases[2 * y * grid.stride..])
    var spilt = Sum.zero(), first = [0.0; half_cells]
    for b in 1..=2 * grid.across {
      var own = Sum.zero(), right = Sum.zero()
      for dy in 0..3 {
        (both, weights) = (near[dy * finer.stride + b], bases[b][dy])
        own = own.plus(both.even, weights.on).plus(both.odd, weights.left)
        right = right.plus(both.odd, weights.right)
      }

      (high, low) = (from_left(spilt.high, right.high), from_left(spilt.low, right.low))
      sums = run_of(k => block.limited(own.high[k] + high[k] + (own.low[k] + low[k] + 0.5).floor()))
      if b % 2 == 0 { targets[y * grid.stride + b / 2] = block.dealt(first, sums) }
      first = sums
      spilt = right
    }
  }
}

// An odd row takes from the coarse row above it, and then from the one below.
simd fn add_corrections(grid: Grid, corrections: [Runs], finer: Grid, edit values: [Runs]) {
  for y in 0..grid.height {
    (row, bases) = (corrections[(y + 1) * grid.stride..], grid.bases[2 * y * grid.stride..])
    edit near = values[2 * y * finer.stride..]
    for b in 1..=grid.across {
      (first, second) = block.in_order(row[b])
      spread(
        first,
        from_right(first, second),
        bases[2 * b - 1],
        finer.stride,
        edit near[2 * b - 1..],
      )
      spread(
        second,
        from_right(second, row[b + 1].even),
        bases[2 * b],
        finer.stride,
        edit near[2 * b..],
      )
    }
  }
}

inline fn spread(own: Run, next: Run, bases: [Weights; 3], stride: Size, edit values: [Runs]) {
  for dy in 0..3 {
    weights = bases[dy]
    edit to = values[dy * stride]
    to.even = run_of(k => saturated(to.even[k] + weighted(own[k], weights.on[k])))
    to.odd = run_of(
      k => saturated(
        to.odd[k] + weighted(own[k], weights.left[k]) + weighted(next[k], weights.right[k])
      )
    )
  }
}

inline fn weighted(value: F64, weight: F64) -> F64 { value.mul_add(weight, 0.5).floor() }
