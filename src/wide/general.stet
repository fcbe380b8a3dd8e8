// The arithmetic of a coarse grid's stored equations.
//
// The numbers are the fixed-point ones of ../level.stet. Their products need up to 50 bits, so
// they're made in floats, which hold them exactly and have a fused multiply-add. A sum that's large
// enough to be rounded is far beyond where it saturates. ./exactness.stet proves those bounds.
import ../level as plain { dropped_bits }
import ../grid { Parity }
import ../stencil { Value, lanes, max_value }
import ./block { Block, Floats, Half, from_left, from_right, half_cells, half_size, summed }
import ./coarsening { Coefficients, Stencils }
import ./level { step_bits }

// One half of a block, and the halves above and below it.
pub data Column { above: Floats, middle: Floats, below: Floats }

pub inline fn Column.at(
  b: Int,
  parity: Parity,
  above: [Block],
  row: [Block],
  below: [Block],
) -> Column {
  Column {
    above: floats(above[b].half(parity)),
    middle: floats(row[b].half(parity)),
    below: floats(below[b].half(parity)),
  }
}

// Taking a slice lets each run of eight be converted straight from memory.
inline fn floats(values: [Value]) -> Floats {
  require values.size == half_size

  var out = [0.0; half_size]
  for lane in 0..lanes {
    for k in 0..half_cells {
      out[lane * half_cells + k] = F64(values[lane * half_cells + k])
    }
  }

  out
}

// The residuals of the `own` cells. They lie between those of the other parity, which `first` and
// `second` have from two blocks in a row.
pub inline fn unmet(
  stencils: Stencils,
  targets: Floats,
  parity: Parity,
  first: Column,
  own: Column,
  second: Column,
) -> Floats {
  top = less_row(targets, stencils[0], parity, first.above, own.above, second.above)
  outer = less_row(top, stencils[2], parity, first.below, own.below, second.below)
  less_row(outer, stencils[1], parity, first.middle, own.middle, second.middle)
}

inline fn less_row(
  sums: Floats,
  stencil: [Coefficients; 3],
  parity: Parity,
  first: Floats,
  own: Floats,
  second: Floats,
) -> Floats {
  match parity {
    :even => less(
      less(less(sums, stencil[0], from_left(first, second)), stencil[1], own),
      stencil[2],
      second,
    )
    :odd => less(
      less(less(sums, stencil[0], first), stencil[2], from_right(first, second)),
      stencil[1],
      own,
    )
  }
}

inline fn less(sums: Floats, coefficients: Coefficients, values: Floats) -> Floats {
  factors = coarsening.floats(coefficients)
  var out = [0.0; half_size]
  for k in 0..half_size {
    out[k] = (-factors[k % half_cells]).mul_add(values[k], sums[k])
  }

  out
}

// The residuals of a balanced half.
pub inline fn balanced_unmet(
  stencils: Stencils,
  targets: Floats,
  b: Int,
  parity: Parity,
  above: [Block],
  row: [Block],
  below: [Block],
) -> Floats {
  around = slopes(b, parity, above, row, below)
  var sides = [0.0; half_size], corners = [0.0; half_size]
  for k in 0..half_size { sides[k] = F64(around.sides[k]) }
  for k in 0..half_size { corners[k] = F64(around.corners[k]) }
  less(less(targets, stencils[0][1], sides), stencils[0][0], corners)
}

// The sums of the differences from each cell to the four at its sides, and the four at its corners.
type Slopes { sides: [Slope; half_size], corners: [Slope; half_size] }
type Slope = i32 where -8 * max_value <= it <= 8 * max_value

inline fn slopes(b: Int, parity: Parity, above: [Block], row: [Block], below: [Block]) -> Slopes {
  (even, odd) = (summed(above[b].even, below[b].even), summed(above[b].odd, below[b].odd))
  match parity {
    :even => {
      beside = summed(from_left(row[b - 1].odd, row[b].odd), row[b].odd)
      left = from_left(summed(above[b - 1].odd, below[b - 1].odd), odd)
      Slopes { sides: slope(row[b].even, beside, even), corners: slope(row[b].even, left, odd) }
    }
    :odd => {
      beside = summed(row[b].even, from_right(row[b].even, row[b + 1].even))
      right = from_right(even, summed(above[b + 1].even, below[b + 1].even))
      Slopes { sides: slope(row[b].odd, beside, odd), corners: slope(row[b].odd, even, right) }
    }
  }
}

inline fn slope(own: Half, first: block.Pairs, second: block.Pairs) -> [Slope; half_size] {
  var out: [Slope; half_size] = [0; half_size]
  for k in 0..half_size { out[k] = first[k] + second[k] - 4 * own[k] }
  out
}

// What relaxing adds to each cell. Unless its equation is stiff, a residual that saturates gives a
// change that does too, so it needn't have been limited.
pub inline fn changes(whole_steps: [level.Step; half_cells], residuals: Floats) -> Half {
  var steps = [0.0; half_cells], coarse = [0.0; half_size], out: Half = [0; half_size]
  for k in 0..half_cells {
    steps[k] = F64(whole_steps[k]) * (1.0 / F64(1 << (step_bits - dropped_bits)))
  }

  for k in 0..half_size {
    coarse[k] = (residuals[k] * (1.0 / F64(1 << dropped_bits))).floor()
  }

  // Adding max_value first makes the conversion round down.
  for k in 0..half_size {
    raised = coarse[k].mul_add(steps[k % half_cells], F64(max_value) + 0.5)
    out[k] = i32(raised.to_int_clamped(0, 2 * max_value)) - max_value
  }

  out
}

pub inline fn limited(residuals: Floats) -> Floats {
  var out = [0.0; half_size]
  for k in 0..half_size { out[k] = block.limited(residuals[k]) }
  out
}
