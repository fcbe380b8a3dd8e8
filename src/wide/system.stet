// A coarse grid's equations, as the solver's passes use them.
import masks
import ../grid { Parity }
import ../stencil { max_unmet }
import ./block { Block, Floats, Halves, half_cells, half_size }
import ./coarsening { Stencils }
import ./general { Column }
import ./level { BasisRow, Finer, Row, Slot, Textbook }
import ./multigrid { Relaxable }
import ./pinning { Pinned, Pinning }
import ./relaxing { Around, Later }
import ./textbook { Shortfalls }
import ./transfer { Line, Pulls, Residuals, max_small }
import ./wavefront { Ahead, Stretch }

// A grid's equations. There's a Row for each margin too.
pub data System { depth: Int, rows: List<Row> }

pub System is Finer {
  inline fn stencils(self, y: Int, b: Int, parity: Parity) -> Stencils {
    row = @rows[y + 1]
    row.equations[row.slots[b].equations].half(parity).stencils
  }

  fn is_textbook(self, y: Int, b: Int) -> Bool { @rows[y + 1].slots[b].kind is :textbook }
  inline fn is_plain(self) -> Bool { false }
}

// Only the full-size grid has fixed cells.
pub System is Pinned {
  spec fn pinning(self) -> Pinning { pinning.all_free() }
}

pub System is Relaxable {
  fn relax(self, part: Stretch, ahead: Ahead, above: [Block], edit row: [Block], below: [Block]) {
    claim @pinning().row_holds(part.y, row, old row)

    (own, next) = (@rows[part.y + 1], @rows[min(ahead.y + 1, @rows.size - 1)])
    (start, end) = (part.start, min(part.end, own.across) + 2)
    values = below[min(ahead.first, below.size)..]
    later = Later { sweep: ahead.sweep, row: next, slots: next.slots[start..end], values }
    evens = Around {
      own,
      slots: own.slots[start..end],
      above: above[start..end],
      below: below[start..end],
      later,
    }

    relaxing.relax_evens(@textbook(), evens, edit row[start..end])

    (first, last) = (max(start - 1, 0), part.end)
    odds = Around {
      own,
      slots: own.slots[first..=last],
      above: above[first..=last],
      below: below[first..=last],
      later,
    }

    relaxing.relax_odds(@textbook(), odds, edit row[first..=last])
  }

  fn find_residuals(self, part: Stretch, rows: [Block], edit found: Line) {
    (own, stride) = (@rows[part.y + 1], rows.size / 3)
    (first, last) = (max(part.start, 1) - 1, part.end)
    (skipped, count) = (first + 1 - part.start, part.end - part.start)
    found.is_small = find_in_stretch(
      own,
      @textbook(),
      own.slots[first..=last],
      rows[first..=last],
      rows[stride + first..=stride + last],
      rows[2 * stride + first..=2 * stride + last],
      edit found.pulls[skipped..count],
      edit found.floats[skipped..count],
    )
  }

  fn restrict(self, part: Stretch, found: Residuals, bases: BasisRow, edit coarse: Row) {
    restrict_stretch(@rows[part.y..part.y + 3], @textbook(), part, found, bases, edit coarse)
  }
}

// One lane of a half's targets.
pub inline fn System.targets(self, y: Int, b: Int, parity: Parity, lane: Int) -> [F64; half_cells] {
  require 0 <= lane < stencil.lanes

  row = @rows[y + 1]
  slot = row.slots[b]
  var out = [0.0; half_cells]
  if slot.kind is :textbook {
    units = row.textbook_targets[slot.targets].half(parity)[lane * half_cells..]
    for k in 0..half_cells { out[k] = F64(units[k]) * F64(1 << @textbook().unit_bits) }
  } else {
    floats = row.targets[slot.targets].half(parity)[lane * half_cells..]
    for k in 0..half_cells { out[k] = floats[k] }
  }

  out
}

// On a deeper grid no block is marked as textbook, so any will do.
fn System.textbook(self) -> Textbook {
  if @depth == 0 { :first } else { :second }
}

// Only the first grid's textbook blocks have pulls, since no coarser grid lies on the second's.
// Floats haven't saturated yet.
simd fn find_in_stretch(
  own: Row,
  book: Textbook,
  slots: [Slot],
  above: [Block],
  row: [Block],
  below: [Block],
  edit pulls: [Halves<Pulls>],
  edit found: [Halves<Floats>],
) -> Bool {
  require slots.size == row.size, above.size == row.size, below.size == row.size
  require pulls.size == row.size - 2, found.size == row.size - 2

  var peaks = [0.0; 16], peak_units = [u32(0); 16]
  for b in 1..row.size - 1 {
    slot = slots[b]
    if slot.kind is :textbook {
      targets = own.textbook_targets[slot.targets]
      if book is :first {
        both = textbook.residuals(:first, targets, b, above, row, below)
        peak_units = raised_to(raised_to(peak_units, both.even), both.odd)
        pulls[b - 1].even = textbook.pulls(both.even)
        pulls[b - 1].odd = textbook.pulls(both.odd)
      } else {
        both = textbook.residuals(:second, targets, b, above, row, below)
        peak_units = raised_to(raised_to(peak_units, both.even), both.odd)
        found[b - 1].even = textbook.widened(:second, k => both.even[k])
        found[b - 1].odd = textbook.widened(:second, k => both.odd[k])
      }

      continue
    }

    (equations, targets) = (own.equations[slot.equations], own.targets[slot.targets])
    (even, odd) = if slot.kind is :balanced {
      (
        general.balanced_unmet(equations.even.stencils, targets.even, b, :even, above, row, below),
        general.balanced_unmet(equations.odd.stencils, targets.odd, b, :odd, above, row, below),
      )
    } else {
      (even_cells, odd_cells) =
        (Column.at(b, :even, above, row, below), Column.at(b, :odd, above, row, below))
      (before, after) =
        (Column.at(b - 1, :odd, above, row, below), Column.at(b + 1, :even, above, row, below))
      (
        general.unmet(equations.even.stencils, targets.even, :even, before, even_cells, odd_cells),
        general.unmet(equations.odd.stencils, targets.odd, :odd, even_cells, odd_cells, after),
      )
    }

    found[b - 1].even = even
    found[b - 1].odd = odd

    // A sum of squares is quicker to keep than the largest size, and can only overrate it.
    for first in 0..half_size by 16 {
      for k in 0..16 {
        at = first + k
        peaks[k] = even[at].mul_add(even[at], odd[at].mul_add(odd[at], peaks[k]))
      }
    }
  }

  small_units = u32(max_small >> book.unit_bits)
  max_square = F64(max_small) * F64(max_small)
  masks.bitmask_x16(k => peak_units[k] >= small_units) == 0
    and masks.bitmask_x16(k => peaks[k] >= max_square) == 0
}

inline fn raised_to(peaks: [u32; 16], unmet: Shortfalls) -> [u32; 16] {
  var out = peaks
  for k in 0..16 {
    out[k] = max(peaks[k], max(unmet[k].abs(), unmet[k + 16].abs()))
  }

  out
}

// `own` has the rows above, on and below the stretch.
simd fn restrict_stretch(
  own: [Row],
  book: Textbook,
  part: Stretch,
  found: Residuals,
  bases: BasisRow,
  edit coarse: Row,
) {
  limit = i32(max_unmet >> Textbook.second.unit_bits)
  if found.lines.all(line => line.is_small) {
    transfer.restrict(part, found, bases, edit coarse, limit, :small, (y, at) => {
      floats_in(found.lines[y], at, book, own[y].slots[part.start - 1 + at])
    })
  } else {
    transfer.restrict(part, found, bases, edit coarse, limit, :large, (y, at) => {
      floats_in(found.lines[y], at, book, own[y].slots[part.start - 1 + at])
    })
  }
}

inline fn floats_in(line: Line, at: Int, book: Textbook, slot: Slot) -> Halves<Floats> {
  if book is :first and slot.kind is :textbook {
    both = line.pulls[at]
    Halves {
      even: textbook.widened(:first, k => both.even[k]),
      odd: textbook.widened(:first, k => both.odd[k]),
    }
  } else {
    line.floats[at]
  }
}
