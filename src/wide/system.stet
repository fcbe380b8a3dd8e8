// Relaxes a coarse grid, and finds its residuals.
//
// The numbers are the fixed-point ones of ../level.stet. A general equation's products need up to
// 50 bits, so they're made in floats, which hold them exactly and have a fused multiply-add.
import hint
import masks
import ../level as plain { dropped_bits }
import ../grid { Parity }
import ../stencil { max_unmet, max_value, saturated }
import ./block { Block, Floats, Half, Halves, from_left, from_right, half_cells, half_size }
import ./coarsening { Coefficients, Stencils }
import ./level { BasisRow, Equations, Finer, Row, Slot, Textbook, Units, max_units, step_bits }
import ./multigrid { Relaxable }
import ./transfer { Line, Pulls, Residuals }
import ./wavefront { Ahead, Stretch }

// A grid's equations. There's a Row for each margin too.
pub data System { depth: Int, rows: List<Row> }

pub System is Finer {
  inline fn stencils(self, y: Int, b: Int, parity: Parity) -> Stencils {
    row = @rows[y + 1]
    row.equations[row.slots[b].equations].half(parity).stencils
  }

  fn is_textbook(self, y: Int, b: Int) -> Bool { @rows[y + 1].slots[b].kind is :textbook }
}

pub System is Relaxable {
  fn relax(self, part: Stretch, ahead: Ahead, above: [Block], edit row: [Block], below: [Block]) {
    (own, next) = (@rows[part.y + 1], @rows[min(ahead.y + 1, @rows.size - 1)])
    values = below[min(ahead.first, below.size)..]
    (start, end) = (part.start, min(part.end, own.across) + 2)
    later = Later { sweep: ahead.sweep, row: next, slots: next.slots[start..end], values }
    relax_evens(
      own,
      @textbook(),
      own.slots[start..end],
      later,
      above[start..end],
      edit row[start..end],
      below[start..end],
    )
    (first, last) = (max(start - 1, 0), part.end)
    relax_odds(
      own,
      @textbook(),
      own.slots[first..=last],
      later,
      above[first..=last],
      edit row[first..=last],
      below[first..=last],
    )
  }

  fn find_residuals(self, part: Stretch, rows: [Block], edit found: Line) {
    (own, stride) = (@rows[part.y + 1], rows.size / 3)
    (first, last) = (max(part.start, 1) - 1, part.end)
    (skipped, count) = (first + 1 - part.start, part.end - part.start)
    found.is_small = find_in_stretch(
      own,
      @textbook(),
      own.slots[first..=last],
      rows[first..=last],
      rows[stride + first..=stride + last],
      rows[2 * stride + first..=2 * stride + last],
      edit found.pulls[skipped..count],
      edit found.floats[skipped..count],
    )
  }

  fn restrict(self, part: Stretch, found: Residuals, bases: BasisRow, edit coarse: Row) {
    restrict_stretch(@rows[part.y..part.y + 3], @textbook(), part, found, bases, edit coarse)
  }
}

// On a deeper grid no block is marked as textbook, so any will do.
fn System.textbook(self) -> Textbook {
  if @depth == 0 { :first } else { :second }
}

// Relaxes one half of each block but the first and the last.
simd fn relax_evens(
  own: Row,
  textbook: Textbook,
  slots: [Slot],
  later: Later,
  above: [Block],
  edit row: [Block],
  below: [Block],
) {
  relax_halves(own, textbook, slots, later, :even, above, edit row, below)
}

simd fn relax_odds(
  own: Row,
  textbook: Textbook,
  slots: [Slot],
  later: Later,
  above: [Block],
  edit row: [Block],
  below: [Block],
) {
  relax_halves(own, textbook, slots, later, :odd, above, edit row, below)
}

inline fn relax_halves(
  own: Row,
  textbook: Textbook,
  slots: [Slot],
  later: Later,
  parity: Parity,
  above: [Block],
  edit row: [Block],
  below: [Block],
) {
  require slots.size == row.size, above.size == row.size, below.size == row.size

  var b = 1
  while b < row.size - 1 {
    slot = slots[b]
    if slot.kind is :textbook {
      b = if textbook is :first {
        relax_textbook_run(
          own.textbook_targets,
          :first,
          slots,
          later,
          b,
          parity,
          above,
          edit row,
          below,
        )
      } else {
        relax_textbook_run(
          own.textbook_targets,
          :second,
          slots,
          later,
          b,
          parity,
          above,
          edit row,
          below,
        )
      }

      continue
    }

    b = if slot.kind is :balanced {
      relax_balanced_run(own, slots, later, b, parity, above, edit row, below)
    } else if parity is :even {
      relax_general_evens(own, slots, later, b, above, edit row, below)
    } else {
      relax_general_odds(own, slots, later, b, above, edit row, below)
    }
  }
}

simd fn relax_general_evens(
  own: Row,
  slots: [Slot],
  later: Later,
  start: Int,
  above: [Block],
  edit row: [Block],
  below: [Block],
) -> Int {
  hint.no_inline()
  relax_general_run(own, slots, later, start, :even, above, edit row, below)
}

simd fn relax_general_odds(
  own: Row,
  slots: [Slot],
  later: Later,
  start: Int,
  above: [Block],
  edit row: [Block],
  below: [Block],
) -> Int {
  hint.no_inline()
  relax_general_run(own, slots, later, start, :odd, above, edit row, below)
}

inline fn relax_general_run(
  own: Row,
  slots: [Slot],
  later: Later,
  start: Int,
  parity: Parity,
  above: [Block],
  edit row: [Block],
  below: [Block],
) -> Int {
  require slots.size == row.size, above.size == row.size, below.size == row.size
  require 1 <= start < row.size - 1

  for b in start..row.size - 1 {
    slot = slots[b]
    if slot.kind is not :general { return b }
    later.fetch(b, parity)
    equations = own.equations[slot.equations].half(parity)
    unmet =
      unmet_of(equations, own.targets[slot.targets].half(parity), b, parity, above, row, below)
    add_to(edit row[b].half(parity), changes(equations, unmet))
  }

  row.size - 1
}

inline fn relax_balanced_run(
  own: Row,
  slots: [Slot],
  later: Later,
  start: Int,
  parity: Parity,
  above: [Block],
  edit row: [Block],
  below: [Block],
) -> Int {
  require slots.size == row.size, above.size == row.size, below.size == row.size
  require 1 <= start < row.size - 1

  for b in start..row.size - 1 {
    slot = slots[b]
    if slot.kind is not :balanced { return b }
    later.fetch(b, parity)
    equations = own.equations[slot.equations].half(parity)
    targets = own.targets[slot.targets].half(parity)
    unmet = balanced_unmet(equations, targets, slopes(b, parity, above, row, below))
    add_to(edit row[b].half(parity), changes(equations, unmet))
  }

  row.size - 1
}

// Relaxes the textbook blocks from `start` on, and returns where they end.
inline fn relax_textbook_run(
  targets: [Halves<[Units; half_size]>],
  textbook: Textbook,
  slots: [Slot],
  later: Later,
  start: Int,
  parity: Parity,
  above: [Block],
  edit row: [Block],
  below: [Block],
) -> Int {
  require slots.size == row.size, above.size == row.size, below.size == row.size
  require 1 <= start < row.size - 1

  // Each cell is beside two columns of the other half, of which one may be in the next block.
  (other, shift) = if parity is :even { (Parity.odd, 0) } else { (Parity.even, 1) }
  var last = columns(textbook, start - 1 + shift, other, above, row, below)
  for b in start..row.size - 1 {
    slot = slots[b]
    if slot.kind is not :textbook { return b }
    later.fetch_textbook(b, parity)
    next = columns(textbook, b + shift, other, above, row, below)
    beside = if parity is :even {
      (from_left(last, next), next)
    } else {
      (last, from_right(last, next))
    }

    unmet = textbook_unmet(
      textbook,
      targets[slot.targets].half(parity),
      beside,
      b,
      parity,
      above,
      row,
      below,
    )
    add_to(edit row[b].half(parity), textbook_changes(textbook, unmet))
    last = next
  }

  row.size - 1
}

// The same stretch of a later row, which is fetched into the cache while this one is relaxed.
type Later { sweep: Int, row: read Row, slots: [Slot], values: [Block] }

// The first sweep fetches equations, and the second fetches targets.
inline fn Later.fetch(self, b: Int, parity: Parity) {
  if parity is :odd {
    if @sweep == 0 { @values.prefetch(b - 1) }
  } else if @sweep == 0 {
    @row.equations.prefetch(@slots[b].equations)
  } else if @sweep == 1 {
    @row.targets.prefetch(@slots[b].targets)
  }
}

inline fn Later.fetch_textbook(self, b: Int, parity: Parity) {
  if parity is :odd {
    if @sweep == 0 { @values.prefetch(b - 1) }
  } else if @sweep == 1 {
    @row.textbook_targets.prefetch(@slots[b].targets)
  }
}

inline fn add_to(edit values: Half, changes: Half) {
  for k in 0..half_size { values[k] = saturated(values[k] + changes[k]) }
}

// A sum that's large enough to be rounded is far beyond where it saturates.
inline fn unmet_of(
  equations: read Equations,
  targets: Floats,
  b: Int,
  parity: Parity,
  above: [Block],
  row: [Block],
  below: [Block],
) -> Floats {
  outer = less_row(targets, equations.stencils[0], above, b, parity)
  less_row(
    less_row(outer, equations.stencils[2], below, b, parity),
    equations.stencils[1],
    row,
    b,
    parity,
  )
}

inline fn less_row(
  sums: Floats,
  stencil: [Coefficients; 3],
  row: [Block],
  b: Int,
  parity: Parity,
) -> Floats {
  (even, odd) = (floats(row[b].even), floats(row[b].odd))
  match parity {
    :even => {
      left = from_left(floats(row[b - 1].odd), odd)
      less(less(less(sums, stencil[0], left), stencil[1], even), stencil[2], odd)
    }
    :odd => {
      right = from_right(even, floats(row[b + 1].even))
      less(less(less(sums, stencil[1], odd), stencil[0], even), stencil[2], right)
    }
  }
}

inline fn less(sums: Floats, coefficients: Coefficients, values: Floats) -> Floats {
  factors = coarsening.floats(coefficients)
  var out = [0.0; half_size]
  for k in 0..half_size {
    out[k] = (-factors[k % half_cells]).mul_add(values[k], sums[k])
  }

  out
}

// Taking a slice lets each run of eight be converted straight from memory.
inline fn floats(values: [stencil.Value]) -> Floats {
  require values.size == half_size

  var out = [0.0; half_size]
  for lane in 0..stencil.lanes {
    for k in 0..half_cells {
      out[lane * half_cells + k] = F64(values[lane * half_cells + k])
    }
  }

  out
}

// Adding max_value first makes the conversion round down.
inline fn changes(equations: read Equations, unmet: Floats) -> Half {
  var steps = [0.0; half_cells], coarse = [0.0; half_size], out: Half = [0; half_size]
  for k in 0..half_cells {
    steps[k] = F64(equations.steps[k]) * (1.0 / F64(1 << (step_bits - dropped_bits)))
  }

  for k in 0..half_size {
    coarse[k] = (block.limited(unmet[k]) * (1.0 / F64(1 << dropped_bits))).floor()
  }

  for k in 0..half_size {
    raised = coarse[k].mul_add(steps[k % half_cells], F64(max_value) + 0.5)
    out[k] = i32(raised.to_int_clamped(0, 2 * max_value)) - max_value
  }

  out
}

// The sums of the differences from each cell to the four at its sides, and the four at its corners.
type Slopes { sides: [Slope; half_size], corners: [Slope; half_size] }
type Slope = i32 where -8 * max_value <= it <= 8 * max_value

inline fn slopes(b: Int, parity: Parity, above: [Block], row: [Block], below: [Block]) -> Slopes {
  (even, odd) = (summed(above[b].even, below[b].even), summed(above[b].odd, below[b].odd))
  match parity {
    :even => {
      beside = summed(from_left(row[b - 1].odd, row[b].odd), row[b].odd)
      left = from_left(summed(above[b - 1].odd, below[b - 1].odd), odd)
      Slopes { sides: slope(row[b].even, beside, even), corners: slope(row[b].even, left, odd) }
    }
    :odd => {
      beside = summed(row[b].even, from_right(row[b].even, row[b + 1].even))
      right = from_right(even, summed(above[b + 1].even, below[b + 1].even))
      Slopes { sides: slope(row[b].odd, beside, odd), corners: slope(row[b].odd, even, right) }
    }
  }
}

type Pairs = [Pair; half_size]
type Pair = i32 where -2 * max_value <= it <= 2 * max_value

inline fn summed(first: Half, second: Half) -> Pairs {
  var sums: Pairs = [0; half_size]
  for k in 0..half_size { sums[k] = first[k] + second[k] }
  sums
}

inline fn slope(own: Half, first: Pairs, second: Pairs) -> [Slope; half_size] {
  var out: [Slope; half_size] = [0; half_size]
  for k in 0..half_size { out[k] = first[k] + second[k] - 4 * own[k] }
  out
}

inline fn balanced_unmet(equations: read Equations, targets: Floats, around: Slopes) -> Floats {
  var sides = [0.0; half_size], corners = [0.0; half_size]
  for k in 0..half_size { sides[k] = F64(around.sides[k]) }
  for k in 0..half_size { corners[k] = F64(around.corners[k]) }
  less(less(targets, equations.stencils[0][1], sides), equations.stencils[0][0], corners)
}

// A residual in its Textbook's units, before it saturates.
type Shortfalls = [Shortfall; half_size]
type Shortfall = i32 where -2 * max_units <= it <= 2 * max_units

// What a column of three cells adds to the residual of a cell beside it.
type Columns = [Column; half_size]
type Column = i32 where -16 * max_value <= it <= 16 * max_value

inline fn columns(
  textbook: Textbook,
  b: Int,
  parity: Parity,
  above: [Block],
  row: [Block],
  below: [Block],
) -> Columns {
  (ends, middles) = (summed(above[b].half(parity), below[b].half(parity)), row[b].half(parity))
  var out: Columns = [0; half_size]
  for k in 0..half_size {
    out[k] = textbook.corner * (ends[k] + middles[k]) + middles[k]
  }

  out
}

inline fn textbook_unmet(
  textbook: Textbook,
  targets: [Units; half_size],
  beside: (Columns, Columns),
  b: Int,
  parity: Parity,
  above: [Block],
  row: [Block],
  below: [Block],
) -> Shortfalls {
  (ends, own) = (summed(above[b].half(parity), below[b].half(parity)), row[b].half(parity))
  corner = textbook.corner
  var out: Shortfalls = [0; half_size]
  for k in 0..half_size {
    out[k] =
      targets[k] + beside.0[k] + beside.1[k] + (corner + 1) * ends[k] - (8 * corner + 4) * own[k]
  }

  out
}

// The product would need more than 32 bits, so it's made in two pieces. If the residual saturates,
// so does the change.
inline fn textbook_changes(textbook: Textbook, unmet: Shortfalls) -> Half {
  (shift, step) = (step_bits - textbook.unit_bits, textbook.step)
  (low_bits, half) = (i32((1 << shift) - 1), i32(1 << (shift - 1)))
  var out: Half = [0; half_size]
  for k in 0..half_size {
    out[k] =
      saturated((unmet[k] >> shift) * step + (((unmet[k] & low_bits) * step + half) >> shift))
  }

  out
}

// Only the first grid's textbook blocks have pulls, since no coarser grid lies on the second's.
// Floats haven't saturated yet.
simd fn find_in_stretch(
  own: Row,
  textbook: Textbook,
  slots: [Slot],
  above: [Block],
  row: [Block],
  below: [Block],
  edit pulls: [Halves<Pulls>],
  edit found: [Halves<Floats>],
) -> Bool {
  require slots.size == row.size, above.size == row.size, below.size == row.size
  require pulls.size == row.size - 2, found.size == row.size - 2

  var peaks = [0.0; 16], peak_units = [u32(0); 16]
  for b in 1..row.size - 1 {
    slot = slots[b]
    if slot.kind is :textbook {
      targets = own.textbook_targets[slot.targets]
      if textbook is :first {
        both = textbook_residuals(:first, targets, b, above, row, below)
        peak_units = raised_to(raised_to(peak_units, both.even), both.odd)
        pulls[b - 1].even = saturated_pulls(both.even)
        pulls[b - 1].odd = saturated_pulls(both.odd)
      } else {
        both = textbook_residuals(:second, targets, b, above, row, below)
        peak_units = raised_to(raised_to(peak_units, both.even), both.odd)
        found[b - 1].even = widened(:second, k => both.even[k])
        found[b - 1].odd = widened(:second, k => both.odd[k])
      }

      continue
    }

    (equations, targets) = (own.equations[slot.equations], own.targets[slot.targets])
    (even, odd) = if slot.kind is :balanced {
      (
        balanced_unmet(equations.even, targets.even, slopes(b, :even, above, row, below)),
        balanced_unmet(equations.odd, targets.odd, slopes(b, :odd, above, row, below)),
      )
    } else {
      (
        unmet_of(equations.even, targets.even, b, :even, above, row, below),
        unmet_of(equations.odd, targets.odd, b, :odd, above, row, below),
      )
    }

    found[b - 1].even = even
    found[b - 1].odd = odd

    // A sum of squares is quicker to keep than the largest size, and can only overrate it.
    for first in 0..half_size by 16 {
      for k in 0..16 {
        at = first + k
        peaks[k] = even[at].mul_add(even[at], odd[at].mul_add(odd[at], peaks[k]))
      }
    }
  }

  small_units = u32(transfer.max_small >> textbook.unit_bits)
  max_square = F64(transfer.max_small) * F64(transfer.max_small)
  masks.bitmask_x16(k => peak_units[k] >= small_units) == 0
    and masks.bitmask_x16(k => peaks[k] >= max_square) == 0
}

inline fn raised_to(peaks: [u32; 16], unmet: Shortfalls) -> [u32; 16] {
  var out = peaks
  for k in 0..16 {
    out[k] = max(peaks[k], max(unmet[k].abs(), unmet[k + 16].abs()))
  }

  out
}

inline fn textbook_residuals(
  textbook: Textbook,
  targets: Halves<[Units; half_size]>,
  b: Int,
  above: [Block],
  row: [Block],
  below: [Block],
) -> Halves<Shortfalls> {
  (even, odd) =
    (columns(textbook, b, :even, above, row, below), columns(textbook, b, :odd, above, row, below))
  left = from_left(columns(textbook, b - 1, :odd, above, row, below), odd)
  right = from_right(even, columns(textbook, b + 1, :even, above, row, below))
  Halves {
    even: textbook_unmet(textbook, targets.even, (left, odd), b, :even, above, row, below),
    odd: textbook_unmet(textbook, targets.odd, (even, right), b, :odd, above, row, below),
  }
}

// `own` has the rows above, on and below the stretch.
simd fn restrict_stretch(
  own: [Row],
  textbook: Textbook,
  part: Stretch,
  found: Residuals,
  bases: BasisRow,
  edit coarse: Row,
) {
  limit = i32(max_unmet >> Textbook.second.unit_bits)
  if found.lines.all(line => line.is_small) {
    transfer.restrict(part, found, bases, edit coarse, limit, :small, (y, at) => {
      floats_in(found.lines[y], at, textbook, own[y].slots[part.start - 1 + at])
    })
  } else {
    transfer.restrict(part, found, bases, edit coarse, limit, :large, (y, at) => {
      floats_in(found.lines[y], at, textbook, own[y].slots[part.start - 1 + at])
    })
  }
}

inline fn floats_in(line: Line, at: Int, textbook: Textbook, slot: level.Slot) -> Halves<Floats> {
  if textbook is :first and slot.kind is :textbook {
    both = line.pulls[at]
    Halves { even: widened(:first, k => both.even[k]), odd: widened(:first, k => both.odd[k]) }
  } else {
    line.floats[at]
  }
}

inline fn saturated_pulls(unmet: Shortfalls) -> Pulls {
  limit = i32(max_unmet >> Textbook.first.unit_bits)
  var out: Pulls = [0; half_size]
  for k in 0..half_size { out[k] = unmet[k].clamp(-limit, limit) }
  out
}

inline fn widened(textbook: Textbook, units: fn(Int) -> i32) -> Floats {
  unit = F64(1 << textbook.unit_bits)
  var out = [0.0; half_size]
  for k in 0..half_size { out[k] = F64(units(k)) * unit }
  out
}
