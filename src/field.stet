// Laplace's equation at full size. Each free pixel should be the mean of the pixels beside it, of
// which there are fewer at the picture's edge.
import ./grid { Grid, Parity, Side, margin }
import ./stencil { Cell, Residual, Stencil, Value, blank, coefficient_bits, lanes, no_equation }

// How many neighbours a free pixel has. It's 0 for a fixed pixel, and in the margins.
type Degree = u8 where it <= 4

// 64 over each degree. A fixed pixel has 0, so relaxing it changes nothing.
const step_bits = 6
const steps: [u8; 5] = [0, 64, 32, 21, 16]

pub type Field { pub values: Grid<Cell>, degrees: Grid<Degree> }

// Every pixel is free, and starts at `guess`.
pub fn Field.new(width: Side, height: Side, guess: Cell) -> Field {
  var field = Field {
    values: Grid.filled(width, height, blank),
    degrees: Grid<Degree>.filled(width, height, 0),
  }

  field.values.edit_rows((_, edit row) => row[margin..margin + width].fill(guess))
  field.degrees.edit_rows((y, edit row) => {
    for x in 0..width {
      row[x + margin] = u8(Int(x > 0) + Int(x < width - 1) + Int(y > 0) + Int(y < height - 1))
    }
  })

  field
}

// Holds a pixel at a value from now on.
pub fn Field.fix(edit self, x: Int, y: Int, value: Cell) {
  @values.set(x, y, value)
  @degrees.set(x, y, 0)
}

// One Gauss-Seidel sweep.
pub fn Field.relax(edit self) {
  for parity in Parity.all {
    @values.edit_alternate_rows(parity, (y, above, edit row, below) => {
      relax_row(@degrees.row(y), above, edit row, below)
    })
  }
}

simd fn relax_row(degrees: [Degree], above: [Cell], edit row: [Cell], below: [Cell]) {
  require degrees.size == row.size, above.size == row.size, below.size == row.size

  for first in 0..2 {
    for i in margin + first..row.size - margin by 2 {
      step = i32(steps[degrees[i]])
      pull = imbalance(degrees[i], above, row, below, i)
      var cell = row[i]
      for k in 0..lanes {
        cell[k] += (pull[k] * step + (1 << (step_bits - 1))) >> step_bits
      }

      row[i] = cell
    }
  }
}

// The sum of the differences from a free pixel to its neighbours. The margins add nothing to it.
inline fn imbalance(
  degree: Degree,
  above: [Cell],
  row: [Cell],
  below: [Cell],
  i: Int,
) -> [i32; lanes] {
  var sum = [i32(0); lanes]
  for k in 0..lanes {
    sum[k] = above[i][k] + below[i][k] + row[i - 1][k] + row[i + 1][k] - i32(degree) * row[i][k]
  }

  sum
}
