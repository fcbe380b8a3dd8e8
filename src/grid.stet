// A rectangle of cells that all cores can work on at once.
//
// A parallel loop can't read the list that it edits, so even and odd rows are kept in separate
// lists. A pass over one kind then reads only the other, and gives the same result however its rows
// are shared among threads.

pub const max_side = 1 << 16

pub type Side = Int where 1 <= it <= max_side

// Blank cells surround the grid, so that loops need no special case at its edges. Rows run from
// -margin, and column x is at index x + margin of its row.
pub const margin = 2

// Threads take this many rows at a time.
const rows_per_task = 8

pub type Parity = even | odd

// How many neighbours a free pixel has. It's 0 for a fixed pixel, and in the margins.
pub type Degree = u8 where it <= 4

pub type Grid<T: Plain> {
  pub readonly width: Side,
  pub readonly height: Side,
  even_rows: List<T>,
  odd_rows: List<T>,
}

pub fn Grid.filled<T: Plain>(width: Side, height: Side, blank: T) -> Grid<T> {
  size = (width + 2 * margin) * (height.ceil_div(2) + margin)
  Grid { width, height, even_rows: List.filled(size, blank), odd_rows: List.filled(size, blank) }
}

// The size of a row, with its margins.
pub fn Grid.stride<T: Plain>(self) -> Size { @width + 2 * margin }

pub fn Grid.has_size_of<T: Plain, U: Plain>(self, other: Grid<U>) -> Bool {
  @width == other.width and @height == other.height
}

pub fn Grid.row<T: Plain>(self, y: Int) -> [T] {
  require -margin <= y < @height + margin

  slot = (y + margin) / 2
  if (y & 1) == 0 { @even_rows.chunk(slot, @stride()) } else { @odd_rows.chunk(slot, @stride()) }
}

pub fn Grid.at<T: Plain>(self, x: Int, y: Int) -> T {
  claim @cell(x, y) is some(cell) and identical(result, cell)

  @row(y)[x + margin]
}

pub fn Grid.set<T: Plain>(edit self, x: Int, y: Int, cell: T) {
  require 0 <= x < @width, 0 <= y < @height

  index = (y + margin) / 2 * @stride() + x + margin
  if (y & 1) == 0 { @even_rows[index] = cell } else { @odd_rows[index] = cell }
}

// Calls `change(y, above, edit row, below)` for every other row, on all cores.
pub fn Grid.edit_alternate_rows<T: Plain>(
  edit self,
  parity: Parity,
  change: pure fn(Int, [T], edit [T], [T]),
) {
  stride = @stride()
  first = Int(parity)
  count = (@height - first).ceil_div(2)
  match parity {
    :even =>
      edit_between(edit @even_rows[stride..][..count * stride], @odd_rows, stride, first, change)
    :odd => {
      edit_between(
        edit @odd_rows[stride..][..count * stride],
        @even_rows[stride..],
        stride,
        first,
        change,
      )
    }
  }
}

// Calls `change(y, edit row)` for every row, on all cores.
pub fn Grid.edit_rows<T: Plain>(edit self, change: pure fn(Int, edit [T])) {
  for parity in Parity.all {
    @edit_alternate_rows(parity, (y, _, edit row, _) => change(y, edit row))
  }
}

// Row k of `rows` is row first + 2k of the grid, and lies between rows k and k + 1 of `others`.
fn edit_between<T: Plain>(
  edit rows: [T],
  others: [T],
  stride: Size,
  first: Int,
  change: pure fn(Int, [T], edit [T], [T]),
) {
  rows.parallel_chunks(rows_per_task * stride, (start, edit band) => {
    for in_band in 0..band.size / stride {
      k = start / stride + in_band
      edit row = band.chunk(in_band, stride)
      change(first + 2 * k, others.chunk(k, stride), edit row, others.chunk(k + 1, stride))
    }
  })
}

// The cell that `at` returns, for proofs.
pub spec fn Grid.cell<T: Plain>(self, x: Int, y: Int) -> T? {
  if not (-margin <= x < @width + margin and -margin <= y < @height + margin) { return none }
  index = (y + margin) / 2 * (@width + 2 * margin) + x + margin
  if y % 2 == 0 { @even_rows.get(index) } else { @odd_rows.get(index) }
}

// Whether every fixed pixel is as it was `before`. All three grids have the same layout.
pub spec fn Grid.holds<T: Plain>(self, before: Grid<T>, degrees: Grid<Degree>) -> Bool {
  @width == before.width
    and @height == before.height
    and rows_hold(@even_rows, before.even_rows, degrees.even_rows)
    and rows_hold(@odd_rows, before.odd_rows, degrees.odd_rows)
}

spec fn rows_hold<T: Plain>(now: [T], before: [T], degrees: [Degree]) -> Bool {
  now.size == before.size and every i in 0..min(now.size, degrees.size) {
    degrees[i] != 0 or identical(now[i], before[i])
  }
}
