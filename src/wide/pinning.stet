// The terms in which the solver's claims say that a fixed pixel never changes.
import ../grid { margin }
import ./block { Block, Half, Halves, block_cells, half_cells, half_size }
import ./coarsening { Bases, Weights, bilinear }
import ./level { BasisRow }
import ./sheet { Sheet }

// Which of a sheet's cells are free, as in a Laplace. Those beyond the end of `free` all are.
pub spec data Pinning { stride: Int, free: List<Halves<u16>> }

pub spec fn all_free() -> Pinning { Pinning { stride: 0, free: [] } }

pub trait Pinned {
  spec pinning(self) -> Pinning
}

pub spec fn Pinning.fits(self, stride: Int) -> Bool { @free.size == 0 or @stride == stride }

pub spec fn Pinning.at(self, index: Int) -> Halves<u16> {
  @free.get(index) else Halves { even: u16(0xffff), odd: u16(0xffff) }
}

pub spec fn Pinning.of_block(self, y: Int, b: Int) -> Halves<u16> {
  @at((y + margin) * @stride + b)
}

// Whether cell k of a half is fixed.
pub spec fn is_fixed(free: u16, k: Int) -> Bool {
  0 <= k < half_cells and free & (u16(0x0101) << k) == 0
}

pub spec fn has_none_fixed(free: Halves<u16>) -> Bool {
  every k in 0..half_cells { not is_fixed(free.even, k) and not is_fixed(free.odd, k) }
}

// To hold is to leave every fixed pixel as it was `before`.
pub spec fn Pinning.holds(self, now: Sheet, before: Sheet) -> Bool {
  now.blocks.size == before.blocks.size
    and every i in 0..now.blocks.size { block_holds(now.blocks[i], before.blocks[i], @at(i)) }
}

pub spec fn Pinning.row_holds(self, y: Int, now: [Block], before: [Block]) -> Bool {
  now.size == before.size
    and every b in 0..now.size { block_holds(now[b], before[b], @of_block(y, b)) }
}

pub spec fn block_holds(now: Block, before: Block, free: Halves<u16>) -> Bool {
  opaque

  half_holds(now.even, before.even, free.even) and half_holds(now.odd, before.odd, free.odd)
}

pub spec fn half_holds(now: Half, before: Half, free: u16) -> Bool {
  every k in 0..half_size {
    if is_fixed(free, k % half_cells) { now[k] == before[k] }
  }
}

// To spare is to give every fixed pixel a weight of 0.
pub spec fn Pinning.is_spared(self, rows: [BasisRow]) -> Bool {
  @free.size == 0 or every i in 0..rows.size { @is_spared_by_row(i - 1, rows[i]) }
}

pub spec fn Pinning.is_spared_by_row(self, y: Int, row: BasisRow) -> Bool {
  row.distinct.first() == bilinear and every b in 0..row.which.size {
    row.which[b] < row.distinct.size and @is_spared_by_block(y, b, row.distinct[row.which[b]])
  }
}

pub spec fn Pinning.is_spared_by_block(self, y: Int, b: Int, bases: Bases) -> Bool {
  spares(bases[0], @of_block(2 * y - 1, b))
    and spares(bases[1], @of_block(2 * y, b))
    and spares(bases[2], @of_block(2 * y + 1, b))
}

pub spec fn spares(weights: Weights, free: Halves<u16>) -> Bool {
  every k in 0..half_cells {
    (if is_fixed(free.even, k) { weights.on[k] == 0 })
      and (if is_fixed(free.odd, k) { weights.left[k] == 0 and weights.right[k] == 0 })
  }
}

proof fn an_unchanged_block_holds(now: Block, before: Block, free: Halves<u16>) {
  about block_holds(now, before, free)
  claim if now == before { block_holds(now, before, free) }
}

proof fn holding_carries_on(last: Block, middle: Block, first: Block, free: Halves<u16>) {
  about block_holds(last, middle, free), block_holds(middle, first, free)
  claim if block_holds(last, middle, free) and block_holds(middle, first, free) {
    block_holds(last, first, free)
  }
}
