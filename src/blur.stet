// Blurs each pixel by its own softness, which has diffused from the curves along with its colour.
//
// Three box blurs in each direction come close to a Gaussian whose standard deviation is half a
// box's width. Running sums make a wide box as cheap as a narrow one. They're floats, so they
// always start at the start of a line: starting further on would round them differently.
import ./drawing { Canvas, Extent }
import ./paint { softness_lane }
import ./picture { Picture }
import ./polyline { subpixels }
import ./stencil { Cell, Value, blank, full, lanes, max_value }
import ./trim { Span }
import ./wide/block { block_cells }

// A thread blurs this many rows at a time, so that it reads whole cache lines of each column.
const band_rows = 8

// A task has this many bands, or strips of columns, which share its buffers.
const batch = 4

// Only the span that's `shown` of each row is blurred. `out` has an equal part for each row, and
// `write(x, cells, edit part)` is given the blurred cells from column x on.
pub fn soften<T: Plain>(
  take picture: Picture,
  canvas: Canvas,
  shown: [Span],
  edit out: [T],
  write: pure fn(Int, [Cell], edit [T]),
) {
  (width, height) = (picture.width, picture.height)
  rows_shown = Span {
    start: shown.find_where(span => not span.is_empty()) else return,
    end: (shown.find_last_where(span => not span.is_empty()) else return) + 1,
  }

  columns = blurred_columns(picture, rows_shown, widest_blur(canvas, canvas.height, height))
  (widest, part_size) = (widest_blur(canvas, canvas.width, width), out.size / height)
  edit all_shown = out[rows_shown.start * part_size..rows_shown.end * part_size]
  all_shown.parallel_chunks(batch * band_rows * part_size, (start, edit bands) => {
    var rows = List.filled(min(band_rows, bands.size / part_size) * width, blank)
    var blurred = List.filled(width, blank), blurrer = Blurrer.new(width, widest)
    for y in 0..bands.size / part_size {
      (at, in_band) = (start / part_size + y, y % band_rows)
      if in_band == 0 {
        turn(columns, at, edit rows[..min(band_rows, bands.size / part_size - y) * width], width)
      }

      span = shown[rows_shown.start + at]
      edit cells = blurred[span.start..span.end]
      blurrer.blur(rows.chunk(in_band, width), span, edit cells)
      write(span.start, cells, edit bands.chunk(y, part_size))
    }
  })
}

// The canvas's longer side, in subpixels of the direction in which `extent` takes `pixels`.
fn widest_blur(canvas: Canvas, extent: Extent, pixels: Int) -> F64 {
  F64(canvas.longer_side()) / F64(extent) * F64(pixels * subpixels)
}

// Returns the cells of the given rows, a column at a time.
fn blurred_columns(take picture: Picture, rows: Span, widest: F64) -> List<Cell> {
  (height, kept) = (picture.height, rows.end - rows.start)
  var columns = List.filled(picture.width * kept, blank)
  columns.parallel_chunks(batch * block_cells * kept, (start, edit strips) => {
    var lines = List.filled(block_cells * height, blank), blurrer = Blurrer.new(height, widest)
    for x in 0..strips.size / kept {
      if x % block_cells == 0 {
        picture.copy_columns((start / kept + x) / block_cells, edit lines)
      }

      blurrer.blur(lines.chunk(x % block_cells, height), rows, edit strips.chunk(x, kept))
    }
  })

  columns
}

// Fills `rows` from `columns`, starting `top` cells down each.
simd fn turn(columns: [Cell], top: Int, edit rows: [Cell], width: Int) {
  (height, count) = (columns.size / width, rows.size / width)
  for x in 0..width {
    for ahead in 0..band_rows by 4 { columns.prefetch((x + 12) * height + top + ahead) }
    for y, cell in columns[x * height + top..][..count] { rows[y * width + x] = cell }
  }
}

// A line is blurred in floating point, which needs no overflow checks and so runs in vectors.
type Floats = [F64; lanes]

// Room to blur lines of one length.
//
// Each pixel takes the mean of a window, from its start to its end in subpixels. Its scale is 1
// over the window's length. Item i of `sums` is the sum of the first i pixels, and each box blur
// makes the sums that the next one reads.
type Blurrer {
  widest: F64,
  starts: List<u32>,
  ends: List<u32>,
  scales: List<F64>,
  sums: List<Floats>,
  next_sums: List<Floats>,
}

fn Blurrer.new(size: Size, widest: F64) -> Blurrer {
  // A window that ends with the line reads one sum past the total, and gives it no weight.
  Blurrer {
    widest,
    starts: List.filled(size, u32(0)),
    ends: List.filled(size, u32(0)),
    scales: List.filled(size, 0.0),
    sums: List.filled(size + 2, [0.0; lanes]),
    next_sums: List.filled(size + 2, [0.0; lanes]),
  }
}

// Blurs the cells of a line that are `wanted`, into `out`.
fn Blurrer.blur(edit self, line: [Cell], wanted: Span, edit out: [Cell]) {
  if wanted.is_empty() { return }
  find_windows(line, @widest, edit @starts, edit @ends, edit @scales)

  // Each blur only has to go as far as the next one's windows do.
  second = pixels_reached(@ends[wanted.start..wanted.end])
  first = pixels_reached(@ends[..second])
  add_up(line[..pixels_reached(@ends[..first])], edit @sums)
  add_up_means(@sums, @starts[..first], @ends, @scales, edit @next_sums)
  add_up_means(@next_sums, @starts[..second], @ends, @scales, edit @sums)
  (from, to) = (wanted.start, wanted.end)
  round_means(@sums, @starts[from..to], @ends[from..], @scales[from..], line[from..], edit out)
}

// A window is at least its own pixel, and is cut short at the picture's edge.
simd fn find_windows(
  line: [Cell],
  widest: F64,
  edit starts: [u32],
  edit ends: [u32],
  edit scales: [F64],
) {
  require line.size <= 1 << 16,
    starts.size == line.size,
    ends.size == line.size,
    scales.size == line.size

  length = i32(line.size * subpixels)
  for i in 0..line.size {
    softness = F64(line[i][softness_lane]) * widest * (1.0 / F64(full))
    reach = i32(softness.to_int_clamped(subpixels / 2, 1 << 24))
    centre = i32(i * subpixels + subpixels / 2)
    (start, end) = (max(centre - reach, 0), min(centre + reach, length))
    starts[i] = u32(start)
    ends[i] = u32(end)
    scales[i] = 1.0 / F64(end - start)
  }
}

simd fn pixels_reached(ends: [u32]) -> Int {
  var furthest: u32 = 0
  for end in ends { furthest = max(furthest, end) }
  Int(furthest).ceil_div(subpixels)
}

simd fn add_up(line: [Cell], edit sums: [Floats]) {
  require sums.size > line.size

  var running = [0.0; lanes]
  for i, cell in line {
    for k in 0..lanes { running[k] += F64(cell[k]) }
    sums[i + 1] = running
  }
}

simd fn add_up_means(
  sums: [Floats],
  starts: [u32],
  ends: [u32],
  scales: [F64],
  edit next: [Floats],
) {
  require ends.size >= starts.size, scales.size >= starts.size, next.size > starts.size

  var running = [0.0; lanes]
  for i, start in starts {
    mean = mean_of(sums, start, ends[i], scales[i])
    for k in 0..lanes { running[k] += mean[k] }
    next[i + 1] = running
  }
}

simd fn round_means(
  sums: [Floats],
  starts: [u32],
  ends: [u32],
  scales: [F64],
  line: [Cell],
  edit out: [Cell],
) {
  require ends.size >= starts.size, scales.size >= starts.size
  require line.size >= starts.size, out.size == starts.size

  for i, start in starts {
    mean = mean_of(sums, start, ends[i], scales[i])
    var cell = line[i]
    for k in 0..lanes {
      rounded = Value(mean[k].round_half_even().to_int_clamped(-max_value, max_value))
      cell[k] = if k == softness_lane { cell[k] } else { rounded }
    }

    out[i] = cell
  }
}

inline fn mean_of(sums: [Floats], start: u32, end: u32, scale: F64) -> Floats {
  (before, after) = (sum_up_to(sums, start), sum_up_to(sums, end))
  var mean = [0.0; lanes]
  for k in 0..lanes { mean[k] = (after[k] - before[k]) * scale }
  mean
}

// Each number of subpixels as a float, and the rest of the pixel. Reading these is quicker than
// converting them.
const parts: [(F64, F64); subpixels] = all_parts()

fn all_parts() -> [(F64, F64); subpixels] {
  var all = [(0.0, 0.0); subpixels]
  for part in 0..subpixels { all[part] = (F64(part), F64(subpixels - part)) }
  all
}

// The sum over all subpixels before this one.
inline fn sum_up_to(sums: [Floats], subpixel: u32) -> Floats {
  pixel = Int(subpixel) / subpixels
  (part, rest) = parts[Int(subpixel) % subpixels]
  (high, low) = (sums[pixel + 1], sums[pixel])
  var sum = [0.0; lanes]
  for k in 0..lanes { sum[k] = low[k] * rest + high[k] * part }
  sum
}
