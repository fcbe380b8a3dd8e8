// A rectangle of cells, in blocks.
import ../grid { Side, margin }
import ../stencil { Cell }
import ./block { Block, blank_block, block_cells }

// Blank cells surround the sheet, so that loops need no special case at its edges. Rows run from
// -margin, and the cells of each start in its block 1.
pub type Sheet { pub readonly width: Side, pub readonly height: Side, pub blocks: List<Block> }
  where blocks.size == stride_of(width) * (height + 2 * margin)

// The number of blocks that hold a row's cells.
pub fn blocks_across(width: Side) -> Size { width.ceil_div(block_cells) }

// The number of blocks in a row, with its margins. A coarser block lies over a pair of blocks, so
// the right margin has room to complete a pair.
pub fn stride_of(width: Side) -> Size { blocks_across(width) + 3 }

pub fn Sheet.blank(width: Side, height: Side) -> Sheet {
  Sheet {
    width,
    height,
    blocks: List.filled(stride_of(width) * (height + 2 * margin), blank_block),
  }
}

pub fn Sheet.stride(self) -> Size { stride_of(@width) }

pub fn Sheet.row(self, y: Int) -> edit [Block] {
  require y >= -margin

  @blocks.chunk(y + margin, @stride())
}

pub fn Sheet.at(self, x: Int, y: Int) -> Cell { cell_in(@row(y), x) }

pub inline fn cell_in(row: [Block], x: Int) -> Cell {
  require x >= 0

  block.cell_at(row[x / block_cells + 1], x % block_cells)
}

pub inline fn set_in(edit row: [Block], x: Int, cell: Cell) {
  require x >= 0

  block.set_cell(edit row[x / block_cells + 1], x % block_cells, cell)
}

// Calls `change(y, edit row)` for every row, on all cores.
pub fn Sheet.edit_rows(edit self, change: pure fn(Int, edit [Block])) {
  stride = @stride()
  @blocks[margin * stride..][..@height * stride].parallel_chunks(stride, (start, edit row) => {
    change(start / stride, edit row)
  })
}
