// Relaxes the even or the odd cells of a stretch of a coarse grid, a run of like blocks at a time.
import ../grid { Parity }
import ../stencil { saturated }
import ./block { Block, Half, half_size, summed }
import ./general { Column }
import ./level { Row, Slot, Textbook }
import ./textbook

// What's around the blocks that are being relaxed. The first and the last are only neighbours.
pub data Around { own: read Row, slots: [Slot], above: [Block], below: [Block], later: Later }

// The same stretch of a later row, which is fetched into the cache while this one is relaxed.
pub data Later { sweep: Int, row: read Row, slots: [Slot], values: [Block] }

inline fn Around.fits(self, row: [Block]) -> Bool {
  @slots.size == row.size and @above.size == row.size and @below.size == row.size
}

pub simd fn relax_evens(book: Textbook, near: Around, edit row: [Block]) {
  relax_halves(book, near, :even, edit row)
}

pub simd fn relax_odds(book: Textbook, near: Around, edit row: [Block]) {
  relax_halves(book, near, :odd, edit row)
}

inline fn relax_halves(book: Textbook, near: Around, parity: Parity, edit row: [Block]) {
  require near.fits(row)

  var b = 1
  while b < row.size - 1 {
    b = match near.slots[b].kind {
      :textbook if book is :first => textbook_run(:first, near, b, parity, edit row)
      :textbook => textbook_run(:second, near, b, parity, edit row)
      :balanced => balanced_run(near, b, parity, edit row)
      :general if parity is :even => general_evens(near, b, edit row)
      :general => general_odds(near, b, edit row)
      :stiff => stiff_block(near, b, parity, edit row)
    }
  }
}

// Each of these relaxes the blocks of its kind from `start` on, and returns where they end.
inline fn textbook_run(
  book: Textbook,
  near: Around,
  start: Int,
  parity: Parity,
  edit row: [Block],
) -> Int {
  require near.fits(row), 1 <= start < row.size - 1

  (above, below, targets) = (near.above, near.below, near.own.textbook_targets[..])
  var first = textbook.columns(book, start - 1 + Int(parity), other(parity), above, row, below)
  for b in start..row.size - 1 {
    slot = near.slots[b]
    if slot.kind is not :textbook { return b }
    near.later.fetch_textbook(b, parity)
    second = textbook.columns(book, b + Int(parity), other(parity), above, row, below)
    ends = summed(above[b].half(parity), below[b].half(parity))
    edit own = row[b].half(parity)
    short =
      textbook.unmet(book, targets[slot.targets].half(parity), parity, first, own, ends, second)
    add_to(edit own, textbook.changes(book, short))
    first = second
  }

  row.size - 1
}

inline fn balanced_run(near: Around, start: Int, parity: Parity, edit row: [Block]) -> Int {
  require near.fits(row), 1 <= start < row.size - 1

  for b in start..row.size - 1 {
    slot = near.slots[b]
    if slot.kind is not :balanced { return b }
    near.later.fetch(b, parity)
    equations = near.own.equations[slot.equations].half(parity)
    targets = near.own.targets[slot.targets].half(parity)
    unmet =
      general.balanced_unmet(equations.stencils, targets, b, parity, near.above, row, near.below)
    add_to(edit row[b].half(parity), general.changes(equations.steps, unmet))
  }

  row.size - 1
}

// In a function with the integer loops, these wouldn't convert their values straight from memory.
simd fn general_evens(near: Around, start: Int, edit row: [Block]) -> Int {
  general_run(near, start, :even, edit row)
}

simd fn general_odds(near: Around, start: Int, edit row: [Block]) -> Int {
  general_run(near, start, :odd, edit row)
}

inline fn general_run(near: Around, start: Int, parity: Parity, edit row: [Block]) -> Int {
  require near.fits(row), 1 <= start < row.size - 1

  (above, below) = (near.above, near.below)
  var first = Column.at(start - 1 + Int(parity), other(parity), above, row, below)
  for b in start..row.size - 1 {
    slot = near.slots[b]
    if slot.kind is not :general { return b }
    near.later.fetch(b, parity)
    equations = near.own.equations[slot.equations].half(parity)
    targets = near.own.targets[slot.targets].half(parity)
    own = Column.at(b, parity, above, row, below)
    second = Column.at(b + Int(parity), other(parity), above, row, below)
    unmet = general.unmet(equations.stencils, targets, parity, first, own, second)
    add_to(edit row[b].half(parity), general.changes(equations.steps, unmet))
    first = second
  }

  row.size - 1
}

simd fn stiff_block(near: Around, b: Int, parity: Parity, edit row: [Block]) -> Int {
  (above, below, slot) = (near.above, near.below, near.slots[b])
  equations = near.own.equations[slot.equations].half(parity)
  unmet = general.unmet(
    equations.stencils,
    near.own.targets[slot.targets].half(parity),
    parity,
    Column.at(b - 1 + Int(parity), other(parity), above, row, below),
    Column.at(b, parity, above, row, below),
    Column.at(b + Int(parity), other(parity), above, row, below),
  )
  add_to(edit row[b].half(parity), general.changes(equations.steps, general.limited(unmet)))
  b + 1
}

inline fn other(parity: Parity) -> Parity {
  if parity is :even { :odd } else { :even }
}

inline fn add_to(edit values: Half, changes: Half) {
  for k in 0..half_size { values[k] = saturated(values[k] + changes[k]) }
}

// The first sweep fetches equations, and the second fetches targets.
inline fn Later.fetch(self, b: Int, parity: Parity) {
  if parity is :odd {
    if @sweep == 0 { @values.prefetch(b - 1) }
  } else if @sweep == 0 {
    @row.equations.prefetch(@slots[b].equations)
  } else if @sweep == 1 {
    @row.targets.prefetch(@slots[b].targets)
  }
}

inline fn Later.fetch_textbook(self, b: Int, parity: Parity) {
  if parity is :odd {
    if @sweep == 0 { @values.prefetch(b - 1) }
  } else if @sweep == 1 {
    @row.textbook_targets.prefetch(@slots[b].targets)
  }
}
