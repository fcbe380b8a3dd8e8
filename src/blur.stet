// Blurs each pixel by its own softness, which has diffused from the curves along with its colour.
//
// Three box blurs in each direction come close to a Gaussian whose standard deviation is half a
// box's width. Running sums make a wide box as cheap as a narrow one.
import ./drawing { Canvas, Extent }
import ./paint { softness_lane }
import ./picture { Picture }
import ./polyline { subpixels }
import ./stencil { Cell, Value, blank, full, lanes }

const passes = 3

// This many columns are turned into rows at once, so that whole cache lines are read.
const strip_width = 16

// The part of a line that a pixel takes the mean of, in subpixels from the line's start. `scale` is
// 1 over its length.
type Window { start: u32, end: u32, scale: F64 }

// A line is blurred in floating point, which needs no overflow checks and so runs in vectors.
type Floats = [F64; lanes]

// `out` has an equal part for each row, and `write` fills that from the row's blurred cells.
pub fn soften<T: Plain>(
  picture: Picture,
  canvas: Canvas,
  edit out: [T],
  write: pure fn([Cell], edit [T]),
) {
  (width, height) = (picture.width, picture.height)
  var cells = List.filled(width * height, blank), turned = List.filled(width * height, blank)
  cells.parallel_each((at, edit cell) => { cell = picture.at(at % width, at / width) })
  blur_columns(cells, edit turned, height, widest_blur(canvas, canvas.height, height))
  blur_columns(turned, edit cells, width, widest_blur(canvas, canvas.width, width))
  out.parallel_chunks(
    out.size / height,
    (start, edit row) => write(cells.chunk(start / row.size, width), edit row),
  )
}

// The canvas's longer side, in subpixels of the direction in which `extent` takes `pixels`.
fn widest_blur(canvas: Canvas, extent: Extent, pixels: Int) -> F64 {
  F64(canvas.longer_side()) / F64(extent) * F64(pixels * subpixels)
}

// Blurs each column of `from`, and makes it a row of `to`.
fn blur_columns(from: [Cell], edit to: [Cell], height: Int, widest: F64) {
  width = from.size / height
  to.parallel_chunks(strip_width * height, (start, edit strip) => {
    (first, count) = (start / height, strip.size / height)
    for y in 0..height {
      for column, cell in from[y * width + first..][..count] { strip[column * height + y] = cell }
    }

    for column in 0..count { blur_line(edit strip.chunk(column, height), widest) }
  })
}

simd fn blur_line(edit line: [Cell], widest: F64) {
  length = line.size * subpixels
  windows = List.filled_by(line.size, i => {
    // A window is at least its own pixel, and is cut short at the picture's edge.
    reach = (F64(line[i][softness_lane]) * widest / F64(full)).to_int_clamped(subpixels / 2, length)
    centre = i * subpixels + subpixels / 2
    (start, end) = (max(centre - reach, 0), min(centre + reach, length))
    Window { start: u32(start), end: u32(end), scale: 1.0 / F64(end - start) }
  })

  // A window that ends with the line reads one sum past the total, and gives it no weight.
  var sums = List.filled(line.size + 2, [0.0; lanes])
  var values = line.map(cell => [F64(cell[0]), F64(cell[1]), F64(cell[2]), F64(cell[3])])
  for _ in 0..passes { average(edit values, windows, edit sums) }
  for i, value in values {
    for k in 0..softness_lane {
      line[i][k] = Value(value[k].round_half_even().to_int_clamped())
    }
  }
}

simd fn average(edit line: [Floats], windows: [Window], edit sums: [Floats]) {
  require windows.size == line.size, sums.size == line.size + 2

  var running = [0.0; lanes]
  for i, value in line {
    for k in 0..lanes { running[k] += value[k] }
    sums[i + 1] = running
  }

  for i, window in windows {
    (before, after) = (sum_up_to(sums, window.start), sum_up_to(sums, window.end))
    var mean = [0.0; lanes]
    for k in 0..lanes { mean[k] = (after[k] - before[k]) * window.scale }
    line[i] = mean
  }
}

// The sum over all subpixels before this one.
inline fn sum_up_to(sums: [Floats], subpixel: u32) -> Floats {
  (pixel, part) = (Int(subpixel) / subpixels, F64(Int(subpixel) % subpixels))
  (low, high) = (sums[pixel], sums[pixel + 1])
  var sum = [0.0; lanes]
  for k in 0..lanes { sum[k] = low[k] * (F64(subpixels) - part) + high[k] * part }
  sum
}
