// Laplace's equation at full size. Each free pixel should be the mean of the pixels beside it, of
// which there are fewer at the picture's edge.
import ./level { Finer }
import ./grid { Degree, Grid, Parity, Side, margin }
import ./stencil {
  Cell, Residual, Stencil, blank, coefficient_bits, lanes, max_value, no_equation, no_residual,
  saturated,
}

type Imbalance = i32 where -8 * max_value <= it <= 8 * max_value
type Step = i32 where 0 <= it <= 32

// 32 over each degree. A fixed pixel has 0, so relaxing it changes nothing.
const step_bits = 5
const half_step = 1 << (step_bits - 1)
const steps: [Step; 5] = [0, 32, 16, 11, 8]

pub type Field { pub values: Grid<Cell>, pub readonly degrees: Grid<Degree> }

// Every pixel is free, and starts at `guess`.
pub fn Field.new(width: Side, height: Side, guess: Cell) -> Field {
  var field = Field {
    values: Grid.filled(width, height, blank),
    degrees: Grid<Degree>.filled(width, height, 0),
  }

  field.values.edit_rows((_, edit row) => row[margin..margin + width].fill(guess))
  field.degrees.edit_rows((y, edit row) => {
    for x in 0..width {
      row[x + margin] = u8(Int(x > 0) + Int(x < width - 1) + Int(y > 0) + Int(y < height - 1))
    }
  })

  field
}

// A pixel's value, if it's fixed.
pub spec fn Field.pinned(self, x: Int, y: Int) -> Cell? {
  if @degrees.cell(x, y) == 0 { @values.cell(x, y) } else { none }
}

// Holds a pixel at a value from now on.
pub fn Field.fix(edit self, x: Int, y: Int, value: Cell) {
  claim @pinned(x, y) == value

  @values.set(x, y, value)
  @degrees.set(x, y, 0)
}

// One Gauss-Seidel sweep.
pub fn Field.relax(edit self) {
  require @degrees.has_size_of(@values)
  claim @values.holds(old @values, @degrees)

  for parity in Parity.all {
    invariant @values.holds(old @values, @degrees)

    @values.edit_alternate_rows(parity, (y, above, edit row, below) => {
      relax_row(@degrees.row(y), above, edit row, below)
    })
  }
}

simd fn relax_row(degrees: [Degree], above: [Cell], edit row: [Cell], below: [Cell]) {
  require degrees.size == row.size, above.size == row.size, below.size == row.size
  claim every i in 0..row.size { degrees[i] != 0 or row[i] == (old row)[i] }

  for first in 0..2 {
    for i in margin + first..row.size - margin by 2 {
      step = steps[degrees[i]]
      pull = imbalance(degrees[i], above, row, below, i)
      var cell = row[i]
      for k in 0..lanes {
        cell[k] = saturated(cell[k] + ((pull[k] * step + half_step) >> step_bits))
      }

      row[i] = cell
    }
  }
}

// The sum of the differences from a free pixel to its neighbours. The margins add nothing to it.
inline fn imbalance(
  degree: Degree,
  above: [Cell],
  row: [Cell],
  below: [Cell],
  i: Int,
) -> [Imbalance; lanes] {
  var sum: [Imbalance; lanes] = [0; lanes]
  for k in 0..lanes {
    sum[k] = above[i][k] + below[i][k] + row[i - 1][k] + row[i + 1][k] - i32(degree) * row[i][k]
  }

  sum
}

pub Field is Finer {
  fn width(self) -> Side { @values.width }
  fn height(self) -> Side { @values.height }
  spec fn pixel_degrees(self) -> Grid<Degree>? { @degrees }

  fn stencils(self, y: Int) -> List<Stencil> {
    claim every i in 0..result.size {
      @degrees.cell(i - margin, y) != 0 or result[i] == no_equation
    }

    var out = List.filled(@values.stride(), no_equation)
    if not 0 <= y < @height() { return out }
    (above, row, below) = (@degrees.row(y - 1), @degrees.row(y), @degrees.row(y + 1))
    for i in margin..row.size - margin {
      if row[i] == 0 { continue }
      out[i] = [
        [0, link(above[i]), 0],
        [link(row[i - 1]), i32(row[i]) << coefficient_bits, link(row[i + 1])],
        [0, link(below[i]), 0],
      ]
    }

    out
  }

  fn residuals(self, y: Int) -> List<Residual> {
    var out = List.filled(@values.stride(), no_residual)
    if 0 <= y < @height() {
      residual_row(
        @degrees.row(y),
        @values.row(y - 1),
        @values.row(y),
        @values.row(y + 1),
        edit out,
      )
    }

    out
  }
}

// A fixed neighbour is never corrected, so it's no part of a correction's equation.
fn link(neighbour: Degree) -> i32 {
  if neighbour == 0 { 0 } else { -(1 << coefficient_bits) }
}

// What this gives for a fixed pixel is never used, since every basis has a weight of 0 there.
simd fn residual_row(
  degrees: [Degree],
  above: [Cell],
  row: [Cell],
  below: [Cell],
  edit out: [Residual],
) {
  require degrees.size == row.size,
    above.size == row.size,
    below.size == row.size,
    out.size == row.size

  for i in margin..row.size - margin {
    pull = imbalance(degrees[i], above, row, below, i)
    for k in 0..lanes { out[i][k] = Int(pull[k]) << coefficient_bits }
  }
}
