// Makes an image transparent outside the tank's outline.
import parallel
import ./crossings
import ./drawing { Shape }
import ./leaning
import ./mirror
import ./png { Image, bytes_per_pixel }
import ./polyline { Frame, Vertex, subpixels }

// Each row of pixels is sampled along this many lines, and exactly along each of those.
const lines_per_row = 8
const line_spacing = subpixels / lines_per_row

// The pixels of a line from `start` up to `end`.
pub data Span { start: Size, end: Size }

pub fn Span.is_empty(self) -> Bool { @start >= @end }

// For each row, the places where its sample lines go into or out of the outline, in order.
pub type Outline { rows: List<List<Border>> }

// `position` is in subpixels from the picture's left edge.
type Border { position: Size, enters: Bool }

// The inside is by the even-odd rule. The outline is rounded by the way that it leans itself, so
// its edge is the same for every coat, whichever flank that's painted as.
pub fn Outline.of(shape: Shape, frame: Frame) -> Outline {
  if leaning.shape_lean(shape, frame.canvas) > 0 {
    as_drawn(mirror.mirrored_shape(shape, frame.canvas), frame).flipped(frame.width)
  } else {
    as_drawn(shape, frame)
  }
}

fn Outline.flipped(self, width: Int) -> Outline {
  rows = @rows.map(row => row.reversed().map(border => {
    Border { position: width * subpixels - border.position, enters: not border.enters }
  }))

  Outline { rows }
}

fn as_drawn(shape: Shape, frame: Frame) -> Outline {
  vertices = polyline.flatten(shape, frame)
  lines = parallel.filled_by(lines_per_row, line => {
    // Moving the outline puts this sample line on the rows' centres.
    shift = subpixels / 2 - line_spacing / 2 - line * line_spacing
    moved = vertices.map(vertex => Vertex { ..vertex, y: vertex.y + shift })
    crossings.find(moved, :rows, frame.height)
  })

  // Every line has an even number of crossings.
  var rows = List.filled(frame.height, List<Border>())
  for found in lines {
    for i, crossing in found {
      position = (crossing.position + subpixels / 2).clamp(0, frame.width * subpixels)
      rows[crossing.line].push(Border { position, enters: i % 2 == 0 })
    }
  }

  for edit row in rows { row.sort_by(border => border.position) }
  Outline { rows }
}

// For each row, a span outside of which every pixel is trimmed away.
pub fn Outline.shown(self) -> List<Span> {
  @rows.map(row => Span {
    start: (row.first()?.position else 0) / subpixels,
    end: (row.last()?.position else 0).ceil_div(subpixels),
  })
}

// A pixel's opacity is the share of it that's inside the outline. The image has to be opaque where
// it's shown, and blank elsewhere.
pub fn Outline.trim(self, edit image: Image) {
  image.bytes.parallel_chunks(image.width * bytes_per_pixel, (start, edit row) => {
    trim_row(@rows[start / row.size], edit row)
  })
}

fn trim_row(borders: [Border], edit row: [u8]) {
  // `area` is how much of the pixel at `at` is inside so far, and `depth` how many lines are
  // inside.
  var at = borders.first()?.position else return, area = 0, depth = 0
  for border in borders {
    (pixel, next_pixel) = (at / subpixels, border.position / subpixels)
    if next_pixel > pixel {
      set_opacity(
        edit row.chunk(pixel, bytes_per_pixel),
        area + depth * (subpixels - at % subpixels),
      )
      if depth < lines_per_row {
        for x in pixel + 1..next_pixel {
          set_opacity(edit row.chunk(x, bytes_per_pixel), depth * subpixels)
        }
      }

      (at, area) = (next_pixel * subpixels, 0)
    }

    area += depth * (border.position - at)
    at = border.position
    depth += if border.enters { 1 } else { -1 }
  }

  if at % subpixels > 0 {
    set_opacity(edit row.chunk(at / subpixels, bytes_per_pixel), area)
  }
}

fn set_opacity(edit pixel: [u8], area: Int) {
  whole = lines_per_row * subpixels
  pixel[3] = u8((255 * area + whole / 2) / whole)

  // What's trimmed away is gone, even in a viewer that ignores opacity.
  if pixel[3] == 0 { pixel.fill(0) }
}
