// Laplace's equation at full size, as in ../field.stet, on blocks of pixels.
import parallel
import ../grid { Parity, Side, margin }
import ../stencil { Cell, coefficient_bits, saturated }
import ./block {
  Block, Floats, Half, Halves, block_cells, from_left, from_right, half_cells, half_size,
}
import ./coarsening { Coefficients, Stencils, is_absent, no_stencils }
import ./level { BasisRow, Finer, Row, Textbook }
import ./multigrid { Relaxable }
import ./pinning { Pinned, Pinning, block_holds, half_holds, is_fixed }
import ./sheet { Sheet }
import ./transfer { Line, Pulls, Residuals }
import ./wavefront { Ahead, Stretch }

pub data Field { values: Sheet, laplace: Laplace }

// `free` has an item for each block of the sheet, with a bit set for each pixel that isn't fixed.
// Each byte is there twice, since a vector holds two lanes of a half.
pub type Laplace { width: Side, height: Side, pub readonly stride: Size, free: List<Halves<u16>> }

// A pixel's value, if it's fixed.
pub spec fn Field.pinned(self, x: Int, y: Int) -> Cell? {
  if x < 0 { return none }
  at = (y + margin) * @values.stride() + x / block_cells + 1
  pinned_in(try @values.blocks.get(at), @laplace.pinning().at(at), x % block_cells)
}

spec fn pinned_in(cells: Block, free: Halves<u16>, place: block.Place) -> Cell? {
  bits = if place % 2 == 0 { free.even } else { free.odd }
  if is_fixed(bits, place / 2) { block.cell_at(cells, place) } else { none }
}

proof fn a_block_that_holds_keeps_its_pins(
  now: Block,
  before: Block,
  free: Halves<u16>,
  place: block.Place,
) {
  about block_holds(now, before, free), pinned_in(before, free, place)
  claim if block_holds(now, before, free) and pinned_in(before, free, place) is some(value) {
    block.cell_at(now, place) == value
  }
}

// A pixel that's held at a value.
pub data Fixed { x: Int, value: Cell }

// `fixed_in(y)` lists a row's fixed pixels. The others start at `guess`.
pub fn Field.new(
  width: Side,
  height: Side,
  guess: Cell,
  fixed_in: pure fn(Int) -> List<Fixed>,
) -> Field {
  var values = Sheet.blank(width, height)
  stride = values.stride()
  var free = List.filled(values.blocks.size, Halves { even: u16(0), odd: u16(0) })
  var open_row = copy values.row(0), open_bits = copy free[..stride]
  for x in 0..width {
    sheet.set_in(edit open_row, x, guess)
    set_free(edit open_bits, x, true)
  }

  edit all_rows = values.blocks[margin * stride..]
  edit all_bits = free[margin * stride..]
  parallel.each_index(height, y => {
    edit row = all_rows.chunk(y, stride)
    edit bits = all_bits.chunk(y, stride)
    row.copy_from(open_row)
    bits.copy_from(open_bits)
    for fixed in fixed_in(y) { fix(edit row, edit bits, fixed) }
  })

  Field { values, laplace: Laplace { width, height, stride, free } }
}

fn fix(edit row: [Block], edit bits: [Halves<u16>], fixed: Fixed) {
  require fixed.x >= 0
  spec b = fixed.x / block_cells + 1
  claim pinned_in(row[b], bits[b], fixed.x % block_cells) == fixed.value

  sheet.set_in(edit row, fixed.x, fixed.value)
  set_free(edit bits, fixed.x, false)
}

fn set_free(edit bits: [Halves<u16>], x: Int, is_free: Bool) {
  edit both = bits[x / block_cells + 1]
  bit = u16(0x0101) << (x % block_cells / 2)
  edit half = if x % 2 == 0 { both.even } else { both.odd }
  half = if is_free { half | bit } else { half & ~bit }
}

pub Laplace is Pinned {
  spec fn pinning(self) -> Pinning { Pinning { stride: @stride, free: @free } }
}

fn Laplace.free_in(self, y: Int) -> [Halves<u16>] { @free.chunk(y + margin, @stride) }

// Whether every pixel of a block has four neighbours.
inline fn Laplace.is_inland(self, y: Int, b: Int) -> Bool {
  0 < y < @height - 1 and b > 1 and b * block_cells < @width
}

type Degree = i32 where 0 <= it <= 4

// 32 over each degree.
const steps: [Step; 8] = [0, 32, 16, 11, 8, 0, 0, 0]

type Step = i32 where 0 <= it <= 32

// How many neighbours each pixel has.
inline fn Laplace.degrees(self, y: Int, b: Int, parity: Parity) -> [Degree; half_size] {
  (first, last) = (i32((b - 1) * block_cells + Int(parity)), i32(@width - 1))
  upright = i32(y > 0) + i32(y < @height - 1)
  var degrees: [Degree; half_size] = [0; half_size]
  for k in 0..half_size {
    x = first + i32(2 * (k % half_cells))
    degrees[k] = upright + i32(x > 0) + i32(x < last)
  }

  degrees
}

type Sum = i32 where -4 * stencil.max_value <= it <= 4 * stencil.max_value

// The sum of each pixel's neighbours. The margins add nothing to it.
inline fn neighbours(above: Half, left: Half, right: Half, below: Half) -> [Sum; half_size] {
  var sums: [Sum; half_size] = [0; half_size]
  for k in 0..half_size { sums[k] = above[k] + below[k] + left[k] + right[k] }
  sums
}

inline fn around(
  above: [Block],
  row: [Block],
  below: [Block],
  b: Int,
  parity: Parity,
) -> [Sum; half_size] {
  match parity {
    :even =>
      neighbours(above[b].even, from_left(row[b - 1].odd, row[b].odd), row[b].odd, below[b].even)
    :odd =>
      neighbours(above[b].odd, row[b].even, from_right(row[b].even, row[b + 1].even), below[b].odd)
  }
}

// Takes the free pixels from `relaxed`, and the others from `held`.
inline fn where_free(mask: u16, relaxed: Half, held: Half) -> Half {
  claim half_holds(result, held, mask)

  var merged = held
  for start in 0..half_size by 16 {
    for k in 0..16 {
      merged[start + k] = if mask & (u16(1) << k) != 0 {
        relaxed[start + k]
      } else {
        held[start + k]
      }
    }
  }

  merged
}

// With four neighbours, a step of a quarter of the imbalance comes to their mean.
inline fn means(sums: [Sum; half_size]) -> Half {
  var out: Half = [0; half_size]
  for k in 0..half_size { out[k] = (sums[k] + 2) >> 2 }
  out
}

inline fn imbalances(sums: [Sum; half_size], degrees: [Degree; half_size], own: Half) -> Pulls {
  var out: Pulls = [0; half_size]
  for k in 0..half_size { out[k] = sums[k] - degrees[k] * own[k] }
  out
}

fn Laplace.relax_stretch(
  self,
  part: Stretch,
  ahead: [Block],
  above: [Block],
  edit row: [Block],
  below: [Block],
) {
  claim @pinning().row_holds(part.y, row, old row)

  // From `start` up to `end`, each block and the next are inland.
  start = if @is_inland(part.y, 2) { min(max(part.start, 2), part.end) } else { part.end }
  end = min(part.end, (@width - 1) / block_cells).clamp(start, part.end)
  for b in part.start..start { @relax_on_coast(part.y, b, above, edit row, below) }
  free = @free_in(part.y)
  relax_inland(
    free[start..=end],
    above[start..=end],
    edit row[start..=end],
    below[start..=end],
    ahead,
  )
  for b in end..part.end { @relax_on_coast(part.y, b, above, edit row, below) }
}

// Relaxes the even pixels of every block but the first, and the odd pixels of all but the last.
simd fn relax_inland(
  free: [Halves<u16>],
  above: [Block],
  edit row: [Block],
  below: [Block],
  ahead: [Block],
) {
  require row.size > 0, free.size == row.size, above.size == row.size, below.size == row.size
  claim every i in 0..row.size { block_holds(row[i], (old row)[i], free[i]) }

  var even = row[0].even
  for b in 0..row.size - 1 {
    block.fetch_gradually(ahead, b)
    sums = neighbours(
      above[b + 1].even,
      from_left(row[b].odd, row[b + 1].odd),
      row[b + 1].odd,
      below[b + 1].even,
    )
    next_even = where_free(free[b + 1].even, means(sums), row[b + 1].even)
    odd_sums = neighbours(above[b].odd, even, from_right(even, next_even), below[b].odd)
    odd = where_free(free[b].odd, means(odd_sums), row[b].odd)
    row[b].odd = odd
    row[b + 1].even = next_even
    even = next_even
  }
}

simd fn Laplace.relax_on_coast(
  self,
  y: Int,
  b: Int,
  above: [Block],
  edit row: [Block],
  below: [Block],
) {
  claim @pinning().row_holds(y, row, old row)

  @relax_half(y, b + 1, :even, above, edit row, below)
  if b > 0 { @relax_half(y, b, :odd, above, edit row, below) }
}

inline fn Laplace.relax_half(
  self,
  y: Int,
  b: Int,
  parity: Parity,
  above: [Block],
  edit row: [Block],
  below: [Block],
) {
  claim @pinning().row_holds(y, row, old row)

  degrees = @degrees(y, b, parity)
  sums = around(above, row, below, b, parity)
  edit own = row[b].half(parity)
  unmet = imbalances(sums, degrees, own)
  var relaxed = copy own
  for k in 0..half_size {
    relaxed[k] = saturated(own[k] + ((unmet[k] * steps[degrees[k]] + 16) >> 5))
  }

  own = where_free(@free_in(y)[b].half(parity), relaxed, own)
}

pub Laplace is Relaxable {
  fn relax(self, part: Stretch, ahead: Ahead, above: [Block], edit row: [Block], below: [Block]) {
    claim @pinning().row_holds(part.y, row, old row)

    @relax_stretch(
      part,
      below[min(ahead.first, below.size)..].first_items(ahead.count),
      above,
      edit row,
      below,
    )
  }

  fn find_residuals(self, part: Stretch, rows: [Block], edit found: Line) {
    @find_pulls(part, rows, edit found.pulls)
  }

  fn restrict(self, part: Stretch, found: Residuals, bases: BasisRow, edit coarse: Row) {
    restrict_stretch(part, found, bases, edit coarse)
  }
}

// What this gives for a fixed pixel is never used, since every basis has a weight of 0 there.
simd fn Laplace.find_pulls(self, part: Stretch, rows: [Block], edit found: [Halves<Pulls>]) {
  (above, row, below) = (rows.chunk(0, @stride), rows.chunk(1, @stride), rows.chunk(2, @stride))
  four: [Degree; half_size] = [4; half_size]
  for b in max(part.start, 1)..part.end {
    (even, odd) = (around(above, row, below, b, :even), around(above, row, below, b, :odd))
    edit pulls = found[b - part.start]
    if @is_inland(part.y, b) {
      pulls.even = imbalances(even, four, row[b].even)
      pulls.odd = imbalances(odd, four, row[b].odd)
    } else {
      pulls.even = imbalances(even, @degrees(part.y, b, :even), row[b].even)
      pulls.odd = imbalances(odd, @degrees(part.y, b, :odd), row[b].odd)
    }
  }
}

simd fn restrict_stretch(part: Stretch, found: Residuals, bases: BasisRow, edit coarse: Row) {
  limit = i32(stencil.max_unmet >> Textbook.first.unit_bits)
  transfer.restrict(part, found, bases, edit coarse, limit, :whole, (y, at) => {
    pulls = found.lines[y].pulls[..]
    Halves { even: floats(pulls[at].even), odd: floats(pulls[at].odd) }
  })
}

// Taking a slice lets each run of eight be converted straight from memory.
inline fn floats(values: [transfer.Pull]) -> Floats {
  require values.size == half_size

  var out = [0.0; half_size]
  for lane in 0..stencil.lanes {
    for k in 0..half_cells {
      out[lane * half_cells + k] = F64(values[lane * half_cells + k])
    }
  }

  out
}

// Which of a half's pixels are free, and which of their neighbours.
type Links { own: u8, above: u8, left: u8, right: u8, below: u8 }

inline fn Laplace.bits(self, at: Int) -> Halves<u8> {
  Halves { even: u8(@free[at].even >> 8), odd: u8(@free[at].odd >> 8) }
}

inline fn Laplace.links(self, y: Int, b: Int) -> Halves<Links> {
  at = (y + margin) * @stride + b
  (own, above, below) = (@bits(at), @bits(at - @stride), @bits(at + @stride))
  Halves {
    even: Links {
      own: own.even,
      above: above.even,
      left: ((own.odd & 0x7f) << 1) | (@bits(at - 1).odd >> 7),
      right: own.odd,
      below: below.even,
    },
    odd: Links {
      own: own.odd,
      above: above.odd,
      left: own.even,
      right: (own.even >> 1) | ((@bits(at + 1).even & 1) << 7),
      below: below.odd,
    },
  }
}

// A fixed neighbour is never corrected, so it's no part of a correction's equation.
inline fn Links.stencils(self, degrees: [Degree; half_size]) -> Stencils {
  claim every k in 0..half_cells {
    if @own & (u8(1) << k) == 0 { is_absent(result, k) }
  }

  var stencils = no_stencils
  stencils[0][1] = linked(@own & @above)
  stencils[1][0] = linked(@own & @left)
  stencils[1][2] = linked(@own & @right)
  stencils[2][1] = linked(@own & @below)
  for k in 0..half_cells {
    stencils[1][1][k] = if @own & (u8(1) << k) != 0 { degrees[k] << coefficient_bits } else { 0 }
  }

  stencils
}

inline fn linked(bits: u8) -> Coefficients {
  claim every k in 0..half_cells {
    if bits & (u8(1) << k) == 0 { result[k] == 0 }
  }

  var links: Coefficients = [0; half_cells]
  for k in 0..half_cells {
    links[k] = if bits & (u8(1) << k) != 0 { -(1 << coefficient_bits) } else { 0 }
  }

  links
}

inline fn Links.are_all_free(self) -> Bool { @own & @above & @left & @right & @below == 0xff }

pub Laplace is Finer {
  inline fn stencils(self, y: Int, b: Int, parity: Parity) -> Stencils {
    claim every k in 0..half_cells {
      if is_fixed(@pinning().of_block(y, b).half(parity), k) { is_absent(result, k) }
    }

    @links(y, b).half(parity).stencils(@degrees(y, b, parity))
  }

  inline fn is_textbook(self, y: Int, b: Int) -> Bool {
    claim if result { pinning.has_none_fixed(@pinning().of_block(y, b)) }

    links = @links(y, b)
    links.even.are_all_free() & links.odd.are_all_free()
  }

  inline fn is_plain(self) -> Bool { true }
}
