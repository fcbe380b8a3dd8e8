// Relaxes a coarse grid, and finds its residuals.
//
// The numbers are the fixed-point ones of ../level.stet. A general equation's products need up to
// 50 bits, so they're made in floats, which hold them exactly and have a fused multiply-add.
import ../level as plain { dropped_bits }
import ../grid { Parity }
import ../stencil { max_unmet, max_value, saturated }
import ./block { Block, Floats, Half, Halves, from_left, from_right, half_cells, half_size }
import ./coarsening { Coefficients, Stencils }
import ./level { BasisRow, Equations, Finer, Row, Textbook, Units, max_units, step_bits }
import ./multigrid { Relaxable }
import ./transfer { Pulls }
import ./wavefront { Stretch }

// A grid's equations. There's a Row for each margin too.
pub data System { depth: Int, rows: List<Row> }

pub System is Finer {
  inline fn stencils(self, y: Int, b: Int, parity: Parity) -> Stencils {
    row = @rows[y + 1]
    row.equations[row.slots[b].equations].half(parity).stencils
  }

  fn is_textbook(self, y: Int, b: Int) -> Bool { @rows[y + 1].slots[b].kind is :textbook }
}

pub System is Relaxable {
  fn relax(self, part: Stretch, above: [Block], edit row: [Block], below: [Block]) {
    relax_stretch(@rows[part.y + 1], @textbook(), part, above, edit row, below)
  }

  fn restrict(self, y: Int, rows: [Block], bases: BasisRow, edit coarse: Row) {
    restrict_row(@rows[y..y + 3], @textbook(), rows, bases, edit coarse)
  }
}

// On a deeper grid no block is marked as textbook, so any will do.
fn System.textbook(self) -> Textbook {
  if @depth == 0 { :first } else { :second }
}

simd fn relax_stretch(
  own: Row,
  textbook: Textbook,
  part: Stretch,
  above: [Block],
  edit row: [Block],
  below: [Block],
) {
  for b in part.start + 1..=min(part.end, own.across) {
    relax_half(own, textbook, b, :even, above, edit row, below)
  }

  for b in max(part.start, 1)..part.end {
    relax_half(own, textbook, b, :odd, above, edit row, below)
  }
}

inline fn relax_half(
  own: Row,
  textbook: Textbook,
  b: Int,
  parity: Parity,
  above: [Block],
  edit row: [Block],
  below: [Block],
) {
  slot = own.slots[b]
  if slot.kind is :textbook {
    targets = own.textbook_targets[slot.targets].half(parity)
    unmet = textbook_unmet(textbook, targets, slopes(b, parity, above, row, below))
    add_to(edit row[b].half(parity), textbook_changes(textbook, unmet))
  } else {
    // These are for the next stretch.
    if parity is :even {
      own.equations.prefetch(Int(slot.equations) + 8)
    } else {
      own.targets.prefetch(Int(slot.targets) + 16)
    }

    equations = own.equations[slot.equations].half(parity)
    targets = own.targets[slot.targets].half(parity)
    if slot.kind is :balanced {
      unmet = balanced_unmet(equations, targets, slopes(b, parity, above, row, below))
      add_to(edit row[b].half(parity), changes(equations, unmet))
    } else {
      unmet = unmet_of(equations, targets, b, parity, above, row, below)
      add_to(edit row[b].half(parity), changes(equations, unmet))
    }
  }
}

inline fn add_to(edit values: Half, changes: Half) {
  for k in 0..half_size { values[k] = saturated(values[k] + changes[k]) }
}

// A sum that's large enough to be rounded is far beyond where it saturates.
inline fn unmet_of(
  equations: read Equations,
  targets: Floats,
  b: Int,
  parity: Parity,
  above: [Block],
  row: [Block],
  below: [Block],
) -> Floats {
  outer = less_row(targets, equations.stencils[0], above, b, parity)
  less_row(
    less_row(outer, equations.stencils[2], below, b, parity),
    equations.stencils[1],
    row,
    b,
    parity,
  )
}

inline fn less_row(
  sums: Floats,
  stencil: [Coefficients; 3],
  row: [Block],
  b: Int,
  parity: Parity,
) -> Floats {
  (even, odd) = (floats(row[b].even), floats(row[b].odd))
  match parity {
    :even => {
      left = from_left(floats(row[b - 1].odd), odd)
      less(less(less(sums, stencil[0], left), stencil[1], even), stencil[2], odd)
    }
    :odd => {
      right = from_right(even, floats(row[b + 1].even))
      less(less(less(sums, stencil[1], odd), stencil[0], even), stencil[2], right)
    }
  }
}

inline fn less(sums: Floats, coefficients: Coefficients, values: Floats) -> Floats {
  factors = coarsening.floats(coefficients)
  var out = [0.0; half_size]
  for k in 0..half_size {
    out[k] = (-factors[k % half_cells]).mul_add(values[k], sums[k])
  }

  out
}

// Taking a slice lets each run of eight be converted straight from memory.
inline fn floats(values: [stencil.Value]) -> Floats {
  require values.size == half_size

  var out = [0.0; half_size]
  for lane in 0..stencil.lanes {
    for k in 0..half_cells {
      out[lane * half_cells + k] = F64(values[lane * half_cells + k])
    }
  }

  out
}

// Adding max_value first makes the conversion round down.
inline fn changes(equations: read Equations, unmet: Floats) -> Half {
  var steps = [0.0; half_cells], coarse = [0.0; half_size], out: Half = [0; half_size]
  for k in 0..half_cells {
    steps[k] = F64(equations.steps[k]) * (1.0 / F64(1 << (step_bits - dropped_bits)))
  }

  for k in 0..half_size {
    coarse[k] = (block.limited(unmet[k]) * (1.0 / F64(1 << dropped_bits))).floor()
  }

  for k in 0..half_size {
    raised = coarse[k].mul_add(steps[k % half_cells], F64(max_value) + 0.5)
    out[k] = i32(raised.to_int_clamped(0, 2 * max_value)) - max_value
  }

  out
}

// The sums of the differences from each cell to the four at its sides, and the four at its corners.
type Slopes { sides: [Slope; half_size], corners: [Slope; half_size] }
type Slope = i32 where -8 * max_value <= it <= 8 * max_value

inline fn slopes(b: Int, parity: Parity, above: [Block], row: [Block], below: [Block]) -> Slopes {
  (even, odd) = (summed(above[b].even, below[b].even), summed(above[b].odd, below[b].odd))
  match parity {
    :even => {
      beside = summed(from_left(row[b - 1].odd, row[b].odd), row[b].odd)
      left = from_left(summed(above[b - 1].odd, below[b - 1].odd), odd)
      Slopes { sides: slope(row[b].even, beside, even), corners: slope(row[b].even, left, odd) }
    }
    :odd => {
      beside = summed(row[b].even, from_right(row[b].even, row[b + 1].even))
      right = from_right(even, summed(above[b + 1].even, below[b + 1].even))
      Slopes { sides: slope(row[b].odd, beside, odd), corners: slope(row[b].odd, even, right) }
    }
  }
}

type Pairs = [Pair; half_size]
type Pair = i32 where -2 * max_value <= it <= 2 * max_value

inline fn summed(first: Half, second: Half) -> Pairs {
  var sums: Pairs = [0; half_size]
  for k in 0..half_size { sums[k] = first[k] + second[k] }
  sums
}

inline fn slope(own: Half, first: Pairs, second: Pairs) -> [Slope; half_size] {
  var out: [Slope; half_size] = [0; half_size]
  for k in 0..half_size { out[k] = first[k] + second[k] - 4 * own[k] }
  out
}

inline fn balanced_unmet(equations: read Equations, targets: Floats, around: Slopes) -> Floats {
  var sides = [0.0; half_size], corners = [0.0; half_size]
  for k in 0..half_size { sides[k] = F64(around.sides[k]) }
  for k in 0..half_size { corners[k] = F64(around.corners[k]) }
  less(less(targets, equations.stencils[0][1], sides), equations.stencils[0][0], corners)
}

// A residual in its Textbook's units, before it saturates.
type Shortfalls = [Shortfall; half_size]
type Shortfall = i32 where -2 * max_units <= it <= 2 * max_units

inline fn textbook_unmet(
  textbook: Textbook,
  targets: [Units; half_size],
  around: Slopes,
) -> Shortfalls {
  corner = textbook.corner
  var out: Shortfalls = [0; half_size]
  for k in 0..half_size {
    out[k] = targets[k] + around.sides[k] + corner * (around.sides[k] + around.corners[k])
  }

  out
}

// The product would need more than 32 bits, so it's made in two pieces. If the residual saturates,
// so does the change.
inline fn textbook_changes(textbook: Textbook, unmet: Shortfalls) -> Half {
  (shift, step) = (step_bits - textbook.unit_bits, textbook.step)
  (low_bits, half) = (i32((1 << shift) - 1), i32(1 << (shift - 1)))
  var out: Half = [0; half_size]
  for k in 0..half_size {
    out[k] =
      saturated((unmet[k] >> shift) * step + (((unmet[k] & low_bits) * step + half) >> shift))
  }

  out
}

// `own` has the three rows in the middle of `rows`.
simd fn restrict_row(
  own: [Row],
  textbook: Textbook,
  rows: [Block],
  bases: BasisRow,
  edit coarse: Row,
) {
  stride = rows.size / 5
  transfer.restrict(
    bases,
    edit coarse,
    max_unmet >> Textbook.second.unit_bits,
    :large,
    (y, b) => {
      both = textbook_residuals(own[y], :first, rows[y * stride..], stride, b)
      Halves { even: pulls(both.even), odd: pulls(both.odd) }
    },
    (y, b) => residuals(own[y], textbook, rows[y * stride..], stride, b),
  )
}

inline fn textbook_residuals(
  own: Row,
  textbook: Textbook,
  rows: [Block],
  stride: Size,
  b: Int,
) -> Halves<Shortfalls> {
  (above, row, below) = (rows.chunk(0, stride), rows.chunk(1, stride), rows.chunk(2, stride))
  targets = own.textbook_targets[own.slots[b].targets]
  Halves {
    even: textbook_unmet(textbook, targets.even, slopes(b, :even, above, row, below)),
    odd: textbook_unmet(textbook, targets.odd, slopes(b, :odd, above, row, below)),
  }
}

inline fn pulls(unmet: Shortfalls) -> Pulls {
  limit = i32(max_unmet >> Textbook.first.unit_bits)
  var out: Pulls = [0; half_size]
  for k in 0..half_size { out[k] = unmet[k].clamp(-limit, limit) }
  out
}

inline fn residuals(
  own: Row,
  textbook: Textbook,
  rows: [Block],
  stride: Size,
  b: Int,
) -> Halves<Floats> {
  slot = own.slots[b]
  if slot.kind is :textbook {
    both = textbook_residuals(own, textbook, rows, stride, b)
    return Halves { even: widened(both.even, textbook), odd: widened(both.odd, textbook) }
  }

  (above, row, below) = (rows.chunk(0, stride), rows.chunk(1, stride), rows.chunk(2, stride))
  (equations, targets) = (own.equations[slot.equations], own.targets[slot.targets])
  if slot.kind is :balanced {
    return Halves {
      even: limited(
        balanced_unmet(equations.even, targets.even, slopes(b, :even, above, row, below))
      ),
      odd: limited(balanced_unmet(equations.odd, targets.odd, slopes(b, :odd, above, row, below))),
    }
  }

  Halves {
    even: limited(unmet_of(equations.even, targets.even, b, :even, above, row, below)),
    odd: limited(unmet_of(equations.odd, targets.odd, b, :odd, above, row, below)),
  }
}

inline fn widened(unmet: Shortfalls, textbook: Textbook) -> Floats {
  unit = F64(1 << textbook.unit_bits)
  var out = [0.0; half_size]
  for k in 0..half_size { out[k] = block.limited(F64(unmet[k]) * unit) }
  out
}

inline fn limited(unmet: Floats) -> Floats {
  var out = [0.0; half_size]
  for k in 0..half_size { out[k] = block.limited(unmet[k]) }
  out
}
