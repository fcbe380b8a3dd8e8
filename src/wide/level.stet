// A coarse grid, as in ../level.stet, on blocks of cells.
//
// Away from the curves, every cell has the same textbook equation. Such blocks are neither derived
// nor stored, and on the two largest grids they're solved in 32-bit integers.
import parallel
import ../grid { Parity, Side }
import ../stencil { Coefficient }
import ./block { Halves, half_cells, half_size }
import ./coarsening { Bases, Stencils, bilinear, no_bases, no_stencils }
import ./pinning { Pinned }
import ./sheet { Sheet }
import ./system { System }

// A grid that a Level can be built over. Blocks are numbered as in its sheet, and can be in the
// margins.
pub trait Finer {
  stencils(self, y: Int, b: Int, parity: Parity) -> Stencils

  // Whether every cell of a block has the textbook equation.
  is_textbook(self, y: Int, b: Int) -> Bool

  // Whether every coefficient is a whole number, and 0 at the corners.
  is_plain(self) -> Bool
}

// Each list has an item for every row, and one for each margin.
pub data Level { bases: List<BasisRow>, system: System, corrections: Sheet }

// Has the bases of each block of the finer grid. The first of `distinct` are bilinear.
pub data BasisRow { which: List<u16>, distinct: List<Bases> }

// Targets are the right sides of the equations. The floats are whole numbers, in the range of
// Unmet.
pub data Row {
  across: Size,
  slots: List<Slot>,
  equations: List<Halves<Equations>>,
  targets: List<Halves<[F64; half_size]>>,
  textbook_targets: List<Halves<[Units; half_size]>>,
}

// Where a block's equations and targets are in its Row.
pub data Slot { kind: Kind, equations: u16, targets: u16 }

pub type Kind =
  // Every cell has the Textbook's equation. So have those that give it its targets, and their bases
  // are bilinear. Its targets are then whole numbers of the Textbook's units.
  | textbook
  // In each equation the sides are equal, the corners are equal, neither is above 0, and the total
  // is 0.
  | balanced
  | general
  // Some equation has so small a step that a saturated residual gives a change that isn't.
  | stiff

pub const max_units = 1 << 29

pub type Units = i32 where -max_units <= it <= max_units

// A step is 1 << step_bits over the stencil's middle coefficient, or 0 if there's no equation.
pub data Equations { stencils: Stencils, steps: [Step; half_cells] }

pub type Step = i32 where 0 <= it <= max_step

pub const step_bits = 30
const max_step = 1 << 25

// The textbook equation at each depth has `corner` as its corner coefficients, one more at its
// sides, and a total of 0. Its coefficients are negated, and count in units of 1 << unit_bits.
pub table Textbook | corner: Corner | unit_bits: UnitBits | step: TextbookStep {
  first            | 1              | 18                  | 341
  second           | 5              | 16                  | 372
}

pub type Corner = i32 where 1 <= it <= 5
pub type UnitBits = Int where 16 <= it <= 18
pub type TextbookStep = i32 where 0 <= it < 512

fn Textbook.equations(self) -> Halves<Equations> {
  [corner, side, middle] = [-@corner, -@corner - 1, 8 * @corner + 4].map(
    units => [Coefficient(units << @unit_bits); half_cells]
  ) else panic("there are three")
  half = Equations([[corner, side, corner], [side, middle, side], [corner, side, corner]])
  Halves { even: half, odd: half }
}

inline fn Equations.new(stencils: Stencils) -> Equations {
  var steps: [Step; half_cells] = [0; half_cells]
  for k in 0..half_cells {
    middle = F64(stencils[1][1][k])
    step = if middle > 0.0 { F64(1 << step_bits) / middle } else { 0.0 }
    steps[k] = Step(step.to_int_clamped(0, max_step))
  }

  Equations { stencils, steps }
}

// `depth` is 0 for the level over the full-size field.
pub fn Level.over<F: Finer + Pinned>(finer: F, finer_values: Sheet, depth: Int) -> Level {
  claim finer.pinning().is_spared(result.bases)

  (width, height) = (finer_values.width.ceil_div(2), finer_values.height.ceil_div(2))
  bases = parallel.filled_by(height + 2, i => {
    across = if 0 < i <= height { sheet.blocks_across(finer_values.width) } else { 0 }
    basis_row(finer, i - 1, across, finer_values.stride())
  })

  rows = parallel.filled_by(height + 2, i => {
    if 0 < i <= height {
      derived_row(finer, i - 1, bases[i - 1..=i + 1], width, Textbook.all.get(depth))
    } else {
      empty_row(width)
    }
  })

  Level { bases, system: System { depth, rows }, corrections: Sheet.blank(width, height) }
}

inline fn is_textbook_patch<F: Finer>(finer: F, y: Int, b: Int) -> Bool {
  finer.is_textbook(2 * y - 1, b)
    and finer.is_textbook(2 * y, b)
    and finer.is_textbook(2 * y + 1, b)
}

simd fn basis_row<F: Finer + Pinned>(finer: F, y: Int, across: Int, stride: Size) -> BasisRow {
  claim finer.pinning().is_spared_by_row(y, result)

  var row = BasisRow { which: List.filled(stride, u16(1)), distinct: [bilinear, no_bases] }
  for b in 1..=across {
    invariant finer.pinning().is_spared_by_row(y, row)

    row.which[b] = 0
    if is_textbook_patch(finer, y, b) and is_textbook_patch(finer, y, b + 1) { continue }
    bases = coarsening.bases_of(finer, y, b)
    if bases == bilinear { continue }
    row.which[b] = u16(row.distinct.size)
    row.distinct.push(bases)
  }

  row
}

pub inline fn BasisRow.is_bilinear(self, b: Int) -> Bool { @which[b] == 0 }
pub inline fn BasisRow.at(self, b: Int) -> read Bases { @distinct[@which[b]] }

pub inline fn BasisRow.fetch(self, b: Int) {
  if not @is_bilinear(b) { @distinct.prefetch(@which[b]) }
}

const no_targets = Halves { even: [0.0; half_size], odd: [0.0; half_size] }

fn empty_row(width: Side) -> Row {
  nothing = Equations(no_stencils)
  Row {
    across: sheet.blocks_across(width),
    slots: List.filled(sheet.stride_of(width), Slot { kind: :general, equations: 0, targets: 0 }),
    equations: [Halves { even: nothing, odd: nothing }],
    targets: [no_targets],
    textbook_targets: [],
  }
}

// `bases` has the rows above, on and below this one. Block b lies over finer blocks 2b - 1 and 2b.
simd fn derived_row<F: Finer>(
  finer: F,
  y: Int,
  bases: [BasisRow],
  width: Side,
  textbook: Textbook?,
) -> Row {
  var row = empty_row(width), distinct = List<Halves<Equations>>()
  distinct.reserve(row.across + 2)
  distinct.extend(row.equations)
  usual = textbook?.equations()
  if usual is some(equations) { distinct.push(equations) }
  for b in 1..=row.across {
    (first, second) = (2 * b - 1, 2 * b)
    has_units = usual is not none
      and is_smooth(finer, y, first - 1, bases[1])
      and is_smooth(finer, y, first, bases[1])
      and is_smooth(finer, y, second, bases[1])
    if has_units and is_bilinear_around(bases, first) and is_bilinear_around(bases, second) {
      row.slots[b] = Slot { kind: :textbook, equations: 1, targets: 0 }
      continue
    }

    equations =
      paired(derived(finer, y, first, bases, usual), derived(finer, y, second, bases, usual))
    if has_units and equations == distinct[1] {
      row.slots[b] = Slot { kind: :textbook, equations: 1, targets: 0 }
      continue
    }

    // Runs of equal blocks are common along the edges, and on the grids that have no Textbook.
    if equations != distinct[distinct.size - 1] { distinct.push(equations) }
    row.slots[b] = Slot { kind: kind_of(equations), equations: u16(distinct.size - 1), targets: 0 }
  }

  // A copy has no room to spare.
  row.equations = copy distinct[..]
  row.make_room_for_targets()
  row
}

inline fn is_smooth<F: Finer>(finer: F, y: Int, b: Int, bases: BasisRow) -> Bool {
  bases.is_bilinear(b) and is_textbook_patch(finer, y, b)
}

inline fn is_bilinear_around(bases: [BasisRow], b: Int) -> Bool {
  bases.all(row => row.is_bilinear(b - 1) and row.is_bilinear(b) and row.is_bilinear(b + 1))
}

// The equations of the eight cells that lie on finer block b.
inline fn derived<F: Finer>(
  finer: F,
  y: Int,
  b: Int,
  bases: [BasisRow],
  textbook: Halves<Equations>?,
) -> Stencils {
  if textbook is some(usual)
      and is_bilinear_around(bases, b)
      and is_textbook_patch(finer, y, b - 1)
      and is_textbook_patch(finer, y, b) {
    return usual.even.stencils
  }

  coarsening.stencils_of(finer, y, b, bases)
}

inline fn kind_of(equations: Halves<Equations>) -> Kind {
  if are_stiff(equations.even) or are_stiff(equations.odd) { return :stiff }
  if are_balanced(equations.even.stencils) and are_balanced(equations.odd.stencils) {
    :balanced
  } else {
    :general
  }
}

// With this step, a saturated residual changes a cell by max_value.
pub const min_supple_step = stencil.max_value / (stencil.max_unmet >> step_bits)

inline fn are_stiff(equations: Equations) -> Bool {
  var found: u8 = 0
  for k in 0..half_cells {
    found |= if (equations.steps[k] > 0) & (equations.steps[k] < min_supple_step) {
      u8(1) << k
    } else {
      0
    }
  }

  found != 0
}

inline fn are_balanced(stencils: Stencils) -> Bool {
  (corner, side) = (stencils[0][0], stencils[0][1])
  if [stencils[0][2], stencils[2][0], stencils[2][2]] != [corner; 3] { return false }
  if [stencils[1][0], stencils[1][2], stencils[2][1]] != [side; 3] { return false }
  for k in 0..half_cells {
    if max(corner[k], side[k]) > 0 or stencils[1][1][k] != -4 * (Int(corner[k]) + side[k]) {
      return false
    }
  }

  true
}

fn Row.make_room_for_targets(edit self) {
  var count = 1, textbook_count = 0
  for edit slot in @slots[1..=@across] {
    slot.targets = u16(if slot.kind is :textbook { textbook_count } else { count })
    if slot.kind is :textbook { textbook_count += 1 } else { count += 1 }
  }

  @targets = List.filled(count, no_targets)
  @textbook_targets =
    List.filled(textbook_count, Halves { even: [0; half_size], odd: [0; half_size] })
}

simd fn paired(first: Stencils, second: Stencils) -> Halves<Equations> {
  var even = first, odd = second
  for y in 0..3 {
    for x in 0..3 {
      both = block.dealt(first[y][x], second[y][x])
      (even[y][x], odd[y][x]) = (both.even, both.odd)
    }
  }

  Halves { even: Equations(even), odd: Equations(odd) }
}
