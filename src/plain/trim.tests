// The plain way to trim, which adds up the coverage of every pixel.
import ../crossings
import ../drawing { Canvas, Shape }
import ../png { Image, bytes_per_pixel }
import ../polyline { Frame, Vertex, subpixels }

// Each row of pixels is sampled along this many lines, and exactly along each of those.
const lines_per_row = 8
const line_spacing = subpixels / lines_per_row

// A pixel's opacity is the share of it that's inside the outline, by the even-odd rule.
pub fn trim(edit image: Image, outline: Shape, canvas: Canvas) {
  (width, height) = (image.width, image.height)
  vertices = polyline.flatten(outline, Frame { canvas, width, height })
  lines = List.filled_by(lines_per_row, line => {
    // Moving the outline puts this sample line on the rows' centres.
    shift = subpixels / 2 - line_spacing / 2 - line * line_spacing
    crossings.find(vertices.map(vertex => Vertex { ..vertex, y: vertex.y + shift }), :rows, height)
  })

  image.bytes.parallel_chunks(width * bytes_per_pixel, (start, edit row) => {
    y = start / row.size
    var covered = List.filled(width, 0)
    for found in lines {
      in_row = found[
        found.partition_point(crossing => crossing.line < y)..found.partition_point(
          crossing => crossing.line <= y
        )
      ]
      for pair in in_row.chunks(2) { cover(edit covered, pair[0].position, pair[1].position) }
    }

    for x, area in covered { set_opacity(edit row.chunk(x, bytes_per_pixel), area) }
  })
}

// Adds to each pixel the number of its subpixels that are between two positions.
fn cover(edit covered: [Int], from: Int, to: Int) {
  start = max(from + subpixels / 2, 0)
  end = min(to + subpixels / 2, covered.size * subpixels)
  for x in start / subpixels..end.ceil_div(subpixels) {
    covered[x] += min(end, (x + 1) * subpixels) - max(start, x * subpixels)
  }
}

fn set_opacity(edit pixel: [u8], area: Int) {
  whole = lines_per_row * subpixels
  pixel[3] = u8((255 * area + whole / 2) / whole)

  // What's trimmed away is gone, even in a viewer that ignores opacity.
  if pixel[3] == 0 { pixel.fill(0) }
}
