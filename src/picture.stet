// The solved picture, at the solver's precision, while it's being finished.
import parallel
import ./field { Field }
import ./grid { Side, margin }
import ./multigrid
import ./paint
import ./pins { Pin }
import ./polyline { subpixels }
import ./sightings { Direction }
import ./stencil { Cell, Value }
import ./wide/block { Block, blank_block, block_cells }
import ./wide/field as wide_field { Fixed }
import ./wide/multigrid as wide_multigrid
import ./wide/sheet

// Row y starts at block `first + y * stride`.
pub type Picture {
  pub readonly width: Side,
  pub readonly height: Side,
  first: Size,
  stride: Size,
  blocks: List<Block>,
}
  // Each row has room for its pixels, and the blocks have room for every row.
  claim @width <= @stride * block_cells
  claim @first + @height * @stride <= @blocks.size

spec fn Picture.has(self, x: Int, y: Int) -> Bool { 0 <= x < @width and 0 <= y < @height }

// The block that holds a pixel.
spec fn Picture.block_of(self, x: Int, y: Int) -> Int { @first + y * @stride + x / block_cells }

spec fn Picture.cell(self, x: Int, y: Int) -> Cell {
  block.cell_at(@blocks.get(@block_of(x, y)) else blank_block, x.floor_mod(block_cells))
}

// The blocks hold every pixel, each in a place of its own.
pub proof fn each_pixel_has_its_own_place(picture: Picture, x: Int, y: Int, x2: Int, y2: Int) {
  require picture.has(x, y), picture.has(x2, y2)

  claim 0 <= picture.block_of(x, y) < picture.blocks.size
  claim picture.at(x, y) == picture.cell(x, y)
  claim if picture.block_of(x, y) == picture.block_of(x2, y2)
      and x % block_cells == x2 % block_cells {
    x == x2 and y == y2
  }
}

// In a narrower picture, the wide solver's blocks would be mostly padding. The two solvers give the
// same values.
const min_wide = 128

// The wide solver has some overhead for each row. A render may take 80 bytes a pixel and needs 60
// where curves are crowded, so the rest pays for that in a row of 384 pixels or more. A narrower
// picture goes over, and may only do so by a little in all.
const row_overhead_bytes = 7680
const spare_bytes_per_pixel = 20
const max_excess_bytes = 30_000_000

fn suits_wide_solver(width: Side, height: Side) -> Bool {
  excess_bytes = (row_overhead_bytes - spare_bytes_per_pixel * width) * height
  width >= min_wide and excess_bytes <= max_excess_bytes
}

// A picture whose pinned pixels are set, and whose others are still to be filled.
pub type Primed = wide(wide_field.Field) | narrow(Field)

// `fixed_in(y)` lists the pinned pixels in a row.
pub fn Primed.new(width: Side, height: Side, fixed_in: pure fn(Int) -> List<Fixed>) -> Primed {
  if suits_wide_solver(width, height) {
    return :wide(wide_field.Field.new(width, height, paint.primer, fixed_in))
  }

  var field = Field.new(width, height, paint.primer)
  for y in 0..height {
    for fixed in fixed_in(y) { field.fix(fixed.x, y, fixed.value) }
  }

  :narrow(field)
}

// A pixel's value, if it's pinned.
spec fn Primed.pinned(self, x: Int, y: Int) -> Cell? {
  match self {
    :wide(field) => field.pinned(x, y)
    :narrow(field) => field.pinned(x, y)
  }
}

pub fn Primed.solve(take self) -> Picture {
  // Whichever solver fills the picture, a pinned pixel is in it as it was set.
  claim every y in 0..result.height {
    every x in 0..result.width {
      if (old self).pinned(x, y) is some(value) { result.at(x, y) == value }
    }
  }

  match take self {
    :wide(primed) => {
      var field = primed
      wide_multigrid.solve(edit field)
      (width, height, stride) = (field.values.width, field.values.height, field.values.stride())
      Picture {
        width,
        height,
        first: margin * stride + 1,
        stride,
        blocks: take field.values.blocks,
      }
    }
    :narrow(primed) => {
      var field = primed
      multigrid.solve(edit field)
      Picture.of(field.values.width, field.values.height, (x, y) => field.values.at(x, y))
    }
  }
}

pub fn Picture.of(width: Side, height: Side, cell_at: fn(Int, Int) -> Cell) -> Picture {
  claim result.width == width and result.height == height
  claim every y in 0..height {
    every x in 0..width { result.cell(x, y) == cell_at(x, y) }
  }

  stride = sheet.blocks_across(width)
  var picture = Picture {
    width,
    height,
    first: 0,
    stride,
    blocks: List.filled(stride * height, blank_block),
  }

  for row in 0..height {
    for column in 0..width { picture.set(column, row, cell_at(column, row)) }
  }

  picture
}

fn Picture.set(edit self, column: Int, row: Int, cell: Cell) {
  require 0 <= column < @width, 0 <= row < @height
  claim every y in 0..@height {
    every x in 0..@width {
      @cell(x, y) == if x == column and y == row { cell } else { (old self).cell(x, y) }
    }
  }

  edit cells = @blocks[@first + row * @stride + column / block_cells]
  block.set_cell(edit cells, column % block_cells, cell)
}

inline fn Picture.block(self, b: Int, y: Int) -> read Block { @blocks[@first + y * @stride + b] }

pub inline fn Picture.at(self, x: Int, y: Int) -> Cell {
  require x >= 0

  block.cell_at(@block(x / block_cells, y), x % block_cells)
}

pub fn Picture.row(self, y: Int) -> List<Cell> { List.filled_by(@width, x => @at(x, y)) }

// Fills `columns` with the cells of the blocks b, one whole column after another.
pub simd fn Picture.copy_columns(self, b: Int, edit columns: [Cell]) {
  height = @height
  for y in 0..height {
    @blocks.prefetch(@first + (y + 12) * @stride + b)
    cells = @block(b, y)
    for x in 0..block_cells { columns[x * height + y] = block.cell_at(cells, x) }
  }
}

// A pixel that a curve passes through, with the subpixels of it that lie beyond the curve.
pub type Edge { x: u16, beyond: u8, direction: Direction }

pub fn edges_of(pins: [Pin]) -> List<Edge> {
  pins.filter_map(pin => {
    beyond = subpixels / 2 - 1 - Int(pin.distance)
    if beyond > 0 {
      Edge { x: pin.x, beyond: u8(beyond), direction: pin.direction }
    } else {
      none
    }
  })
}

// Antialiases the curves. Where one passes through a pixel, the part that's beyond it takes the
// colour of the neighbour on that side. `edges` has a list for each row.
pub fn Picture.smooth_edges(edit self, edges: [List<Edge>]) {
  blends = parallel.filled_by(@height, y => edges[y].map(edge => @blend(edge, y)))
  stride = @stride
  @blocks[@first..][..@height * stride].parallel_chunks(stride, (start, edit row) => {
    for i, edge in edges[start / stride] {
      block.set_cell(
        edit row[edge.x / block_cells],
        edge.x % block_cells,
        blends[start / stride][i],
      )
    }
  })
}

fn Picture.blend(self, edge: Edge, y: Int) -> Cell {
  var cell = @at(edge.x, y)
  (next_x, next_y) = (Int(edge.x) + edge.direction.dx, y + edge.direction.dy)
  if not (0 <= next_x < @width and 0 <= next_y < @height) { return cell }
  across = @at(next_x, next_y)
  for k in 0..3 {
    cell[k] = Value(cell[k] + (Int(across[k]) - cell[k]) * edge.beyond / subpixels)
  }

  cell
}
