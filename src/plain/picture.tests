// The plain way to antialias a solved picture, and round it.
import ../grid { Grid, Side, margin }
import ../paint
import ./pins { Pin }
import ../png { Image, bytes_per_pixel }
import ../polyline { subpixels }
import ../stencil { Cell, Value, blank }

pub data Picture { width: Side, height: Side, cells: List<Cell> } where cells.size == width * height

pub fn Picture.of(values: Grid<Cell>) -> Picture {
  width = values.width
  var cells = List.filled(width * values.height, blank)
  cells.parallel_chunks(width, (start, edit row) => {
    row.copy_from(values.row(start / width)[margin..margin + width])
  })

  Picture { width, height: values.height, cells }
}

// Antialiases the curves. Where one passes through a pixel, the part that's beyond it takes the
// colour of the neighbour on that side. `values` are what the picture was made of.
pub fn Picture.smooth_edges(edit self, values: Grid<Cell>, pins: Grid<Pin?>) {
  (width, height) = (@width, @height)
  @cells.parallel_chunks(width, (start, edit row) => {
    y = start / width
    for x, nearest in pins.row(y)[margin..margin + width] {
      pin = nearest else continue
      beyond = subpixels / 2 - 1 - Int(pin.distance)
      (next_x, next_y) = (x + pin.direction.dx, y + pin.direction.dy)
      if beyond <= 0 or not (0 <= next_x < width and 0 <= next_y < height) { continue }
      across = values.at(next_x, next_y)
      for k in 0..3 {
        row[x][k] = Value(row[x][k] + (Int(across[k]) - row[x][k]) * beyond / subpixels)
      }
    }
  })
}

// Rounds to 8 bits for each channel. The image is opaque.
pub fn Picture.to_image(self) -> Image {
  var bytes = List.filled(@cells.size * bytes_per_pixel, u8(255))
  bytes.parallel_chunks(@width * bytes_per_pixel, (start, edit row) => {
    for x, cell in @cells[start / bytes_per_pixel..][..@width] {
      for k in 0..3 { row[x * bytes_per_pixel + k] = paint.level(cell[k]) }
    }
  })

  Image { width: @width, height: @height, bytes }
}
