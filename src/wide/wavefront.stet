// Runs several Gauss-Seidel sweeps in one pass over memory, in place and on all cores.
//
// A pass has stages. Stage 0 prepares each row, the next ones relax the even rows and the odd rows
// in turn, and the last looks at the result. A stage can do a row once the stage before has done
// that row's neighbours, so all the stages move down the sheet together, each a row behind the
// last.
//
// Each thread takes a band of rows, and each stage there stops a row further from the band's edges.
// The wedges that this leaves are filled in afterwards. Every cell sees just what it would in plain
// sweeps, one after another, so the result doesn't depend on how the rows are shared.
import parallel
import ../grid { margin }
import ./block { Block }
import ./sheet { Sheet }

// A band is done in strips of this many blocks, each from top to bottom, so that every stage finds
// the last one's work in the cache. Each stage's strip is a block further left.
pub const strip_blocks = 32

// More bands share the work more evenly, but each wedge is read from memory twice.
const band_count = 24

// The rows from `start` up to `end`, whose edges move inward by their slopes with each stage.
type Span { start: Int, end: Int, start_slope: Int, end_slope: Int }

// Blocks of one row, from `start` up to `end`.
pub data Stretch { y: Int, start: Int, end: Int }

// What a stage can fetch into the cache while it works. Memory is slow, so each sweep fetches a
// share of what the next two rows will need. `y` is one of those, and the share is `count` of its
// blocks, from `first` on in `below`, which goes on past the end of its row.
pub data Ahead { sweep: Int, y: Int, first: Int, count: Int }

// One thread's share of a pass. `top` is the first of the rows that it's given.
pub type Band {
  pub readonly top: Int,
  band_rows: Size,
  pub readonly stride: Size,
  pub readonly across: Size,
  height: Size,
  sweeps: Int,
  span: Span,
}

// Shares out a pass. `work` has to `run` each band on the rows and results that come with it.
// `results` has an item for each even row, after one that's left alone, for the margin.
pub fn pass<T: Owned>(
  edit values: Sheet,
  sweeps: Int,
  edit results: [T],
  work: pure fn(Band, edit [Block], edit [T]),
) {
  (height, stride, across) = (values.height, values.stride(), sheet.blocks_across(values.width))
  last_stage = 2 * sweeps + 1

  // A wedge, and the rows that it reads, have to fit in half a band on each side.
  band_rows = max(height.ceil_div(band_count), 2 * (last_stage + margin)).round_up(4)
  bands = (height + 2 * margin).ceil_div(band_rows)
  for is_wedge in [false, true] {
    skipped = if is_wedge { band_rows / 2 } else { 0 }
    count = bands - Int(is_wedge)
    if count == 0 { break }
    edit all_rows = values.blocks[skipped * stride..]
    edit all_results = results[skipped / 2..]
    parallel.each_index(count, band => {
      edit rows = all_rows.chunk_up_to(band, band_rows * stride)
      edit own_results = all_results.chunk_up_to(band, band_rows / 2)
      top = skipped + band * band_rows - margin
      span = if is_wedge {
        Span { start: top + skipped, end: top + skipped, start_slope: -1, end_slope: -1 }
      } else {
        Span {
          start: top,
          end: top + band_rows,
          start_slope: Int(band > 0),
          end_slope: Int(band < bands - 1),
        }
      }

      work(
        Band { top, band_rows, stride, across, height, sweeps, span },
        edit rows,
        edit own_results,
      )
    })
  }
}

// - `prepare` is given each even row and the one below, which can be the margin's, in stretches
//   that start with an odd block.
// - `relax` is given the rows above and below too. For each block of its stretch, it has to relax
//   the next block's even cells, and then this one's odd cells. So its stretches start from 0.
// - `finish` is given each even row with the two rows on each side of it, in stretches that start
//   with an odd block. It edits its row's item of `results`.
pub fn Band.run<T: Owned>(
  self,
  edit rows: [Block],
  edit results: [T],
  prepare: fn(Stretch, edit [Block], edit [Block]),
  relax: fn(Stretch, Ahead, [Block], edit [Block], [Block]),
  finish: fn(Stretch, [Block], edit T),
) {
  Band { top, band_rows, stride, across, height, sweeps, span } = self
  last_stage = 2 * sweeps + 1
  share = strip_blocks.ceil_div(sweeps)
  for left in 1..across + last_stage by strip_blocks {
    // The front is the even row that stage 1 is at.
    for front in max(top, 0)..min(top + band_rows, height) + last_stage by 2 {
      if left <= across and span.has(0, front, height) {
        at = (front - top) * stride
        prepare(
          stretch(front, left, 1, across),
          edit rows[at..at + stride],
          edit rows[at + stride..at + 2 * stride],
        )
      }

      for stage in 1..last_stage {
        part = stretch(front + 1 - stage, left - stage, 0, across)
        if part.start >= part.end or not span.has(stage, part.y, height) { continue }
        (sweep, next_y) = ((stage - 1) / 2, front + 2 + (stage - 1) % 2)
        at = (part.y - top) * stride
        skip = (next_y - part.y - 2) * stride + left + sweep * share
        relax(
          part,
          Ahead { sweep, y: next_y, first: skip + stride, count: share },
          rows[at - stride..at],
          edit rows[at..at + stride],
          rows[at + stride..],
        )
      }

      part = stretch(front + 1 - last_stage, left + 1 - last_stage, 1, across)
      if part.start < part.end and span.has(last_stage, part.y, height) {
        near = rows[(part.y - 2 - top) * stride..][..5 * stride]
        finish(part, near, edit results[(part.y - top) / 2])
      }
    }
  }
}

// The part of a strip that's from block `first` to block `last`.
fn stretch(y: Int, left: Int, first: Int, last: Int) -> Stretch {
  Stretch { y, start: max(left, first), end: min(left + strip_blocks, last + 1) }
}

fn Span.has(self, stage: Int, y: Int, height: Int) -> Bool {
  max(@start + @start_slope * stage, 0) <= y < min(@end - @end_slope * stage, height)
}
