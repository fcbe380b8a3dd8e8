// Sixteen cells of a row, laid out for vector instructions.
//
// A sweep relaxes a row's even cells and then its odd ones, so each kind has its own half of the
// block. In a half, each of a cell's lanes has a run of eight items, one for each cell.
import ../grid { Parity }
import ../stencil { Cell, Value, blank, lanes, max_unmet, max_value }

pub const half_cells = 8
pub const block_cells = 2 * half_cells
pub const half_size = half_cells * lanes

pub type Half = [Value; half_size]
pub data Halves<T: Plain> { even: T, odd: T }
pub type Floats = [F64; half_size]
pub type Block = Halves<Half>

pub const blank_block: Block = Halves { even: [0; half_size], odd: [0; half_size] }

pub inline fn Halves.half<T: Plain>(self, parity: Parity) -> edit T {
  if parity is :even { @even } else { @odd }
}

// The place of a cell in its block.
pub type Place = Int where 0 <= it < block_cells

pub inline fn cell_at(block: Block, place: Place) -> Cell {
  var cell = blank
  for k in 0..lanes {
    at = k * half_cells + place / 2
    cell[k] = if place % 2 == 0 { block.even[at] } else { block.odd[at] }
  }

  cell
}

pub inline fn set_cell(edit block: Block, place: Place, cell: Cell) {
  // No two places share any storage.
  claim cell_at(block, place) == cell
  claim every other: Place {
    other == place or cell_at(block, other) == cell_at(old block, other)
  }

  edit half = if place % 2 == 0 { block.even } else { block.odd }
  for k in 0..lanes { half[k * half_cells + place / 2] = cell[k] }
}

// Gives each cell the item of the cell before it. The first takes the last of `before`.
pub inline fn from_left<T: Plain, n>(before: [T; n], items: [T; n]) -> [T; n] {
  var moved = items
  for k in 0..n {
    moved[k] = if k % half_cells == 0 { before[k + half_cells - 1] } else { items[k - 1] }
  }

  moved
}

// Gives each cell the item of the cell after it. The last takes the first of `after`.
pub inline fn from_right<T: Plain, n>(items: [T; n], after: [T; n]) -> [T; n] {
  var moved = items
  for k in 0..n {
    moved[k] = if k % half_cells == half_cells - 1 {
      after[k - (half_cells - 1)]
    } else {
      items[k + 1]
    }
  }

  moved
}

// Sorts sixteen cells, of which `first` and `second` each have eight in order, by their parity.
pub inline fn dealt<T: Plain, n>(first: [T; n], second: [T; n]) -> Halves<[T; n]> {
  var even = first, odd = second
  for k in 0..n {
    at = k - k % half_cells + 2 * (k % 4)
    even[k] = if k % half_cells < 4 { first[at] } else { second[at] }
    odd[k] = if k % half_cells < 4 { first[at + 1] } else { second[at + 1] }
  }

  Halves { even, odd }
}

// The opposite of `dealt`: the first eight cells of a block in order, and the last eight.
pub inline fn in_order<T: Plain, n>(block: Halves<[T; n]>) -> ([T; n], [T; n]) {
  var first = block.even, second = block.odd
  for k in 0..n {
    at = k - k % half_cells + k % half_cells / 2
    first[k] = if k % 2 == 0 { block.even[at] } else { block.odd[at] }
    second[k] = if k % 2 == 0 { block.even[at + 4] } else { block.odd[at + 4] }
  }

  (first, second)
}

pub type Pairs = [Pair; half_size]
pub type Pair = i32 where -2 * max_value <= it <= 2 * max_value

pub inline fn summed(first: Half, second: Half) -> Pairs {
  var sums: Pairs = [0; half_size]
  for k in 0..half_size { sums[k] = first[k] + second[k] }
  sums
}

// Saturates a residual that's held in a float.
pub inline fn limited(unmet: F64) -> F64 {
  unmet.max_ignoring_nan(-F64(max_unmet)).min_ignoring_nan(F64(max_unmet))
}

// This stores whole vectors, where `fill` would make a call for each block.
pub simd fn clear(edit blocks: [Block]) {
  for edit block in blocks {
    for k in 0..half_size { block.even[k] = 0 }
    for k in 0..half_size { block.odd[k] = 0 }
  }
}

// Starts to load `blocks` into the cache, by a block at every fourth step of a loop.
pub inline fn fetch_gradually(blocks: [Block], step: Size) {
  if step % 4 == 0 { blocks.prefetch(step / 4) }
}
