// Runs several Gauss-Seidel sweeps in one pass over memory, in place and on all cores.
//
// A pass has stages. Stage 0 prepares each row, the next ones relax the even rows and the odd rows
// in turn, and the last looks at the result. A stage can do a row once the stage before has done
// that row's neighbours, so all the stages move down the sheet together, each a row behind the
// last.
//
// Each thread takes a band of rows, and each stage there stops a row further from the band's edges.
// The wedges that this leaves are filled in afterwards. Every cell sees just what it would in plain
// sweeps, one after another, so the result doesn't depend on how the rows are shared.
import parallel
import ../grid { margin }
import ./block { Block }
import ./sheet { Sheet }

// The stages go along their rows together too, by this many blocks at a time, so that each finds
// the last one's work in the nearest cache.
const stretch = 16

// More bands share the work more evenly, but each wedge is read from memory twice.
const band_count = 24

// The rows from `start` up to `end`, whose edges move inward by their slopes with each stage.
type Span { start: Int, end: Int, start_slope: Int, end_slope: Int }

// Blocks of one row, from `start` up to `end`.
pub data Stretch { y: Int, start: Int, end: Int }

// - `prepare` is given the blocks of a row's cells, in stretches that start with an odd block.
// - `relax` is given the rows above and below too. For each block of its stretch, it has to relax
//   the next block's even cells, and then this one's odd cells. So its stretches start from 0.
// - `finish` is given each even row with the two rows on each side of it, and its own item of
//   `results`. Those start with one that's left alone, for the margin.
pub fn pass<T: Owned>(
  edit values: Sheet,
  sweeps: Int,
  edit results: [T],
  prepare: pure fn(Stretch, edit [Block]),
  relax: pure fn(Stretch, [Block], edit [Block], [Block]),
  finish: pure fn(Int, [Block], edit T),
) {
  (height, stride, across) = (values.height, values.stride(), sheet.blocks_across(values.width))
  last_stage = 2 * sweeps + 1

  // A wedge, and the rows that it reads, have to fit in half a band on each side.
  band_rows = max(height.ceil_div(band_count), 2 * (last_stage + margin)).round_up(4)
  bands = (height + 2 * margin).ceil_div(band_rows)
  for is_wedge in [false, true] {
    skipped = if is_wedge { band_rows / 2 } else { 0 }
    count = bands - Int(is_wedge)
    if count == 0 { break }
    edit all_rows = values.blocks[skipped * stride..]
    edit all_results = results[skipped / 2..]
    parallel.each_index(count, band => {
      edit rows = all_rows.chunk_up_to(band, band_rows * stride)
      edit own_results = all_results.chunk_up_to(band, band_rows / 2)
      top = skipped + band * band_rows - margin
      span = if is_wedge {
        Span { start: top + skipped, end: top + skipped, start_slope: -1, end_slope: -1 }
      } else {
        Span {
          start: top,
          end: top + band_rows,
          start_slope: Int(band > 0),
          end_slope: Int(band < bands - 1),
        }
      }

      // The front is the even row that stage 1 is at.
      for front in max(top, 0)..min(top + band_rows, height) + last_stage by 2 {
        for start in 1..across + last_stage by stretch {
          for y in front..front + 2 {
            if start > across or not span.has(0, y, height) { continue }
            part = Stretch { y, start, end: min(start + stretch, across + 1) }
            prepare(part, edit rows.chunk(y - top, stride))
          }

          for stage in 1..last_stage {
            y = front + 1 - stage
            part = Stretch {
              y,
              start: max(start - stage, 0),
              end: min(start + stretch - stage, across + 1),
            }

            if part.start >= part.end or not span.has(stage, y, height) { continue }
            at = (y - top) * stride
            relax(
              part,
              rows[at - stride..at],
              edit rows[at..at + stride],
              rows[at + stride..][..stride],
            )
          }
        }

        y = front + 1 - last_stage
        if span.has(last_stage, y, height) {
          finish(y, rows[(y - 2 - top) * stride..][..5 * stride], edit own_results[(y - top) / 2])
        }
      }
    })
  }
}

fn Span.has(self, stage: Int, y: Int, height: Int) -> Bool {
  max(@start + @start_slope * stage, 0) <= y < min(@end - @end_slope * stage, height)
}
