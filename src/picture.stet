// The solved picture, at the solver's precision, while it's being finished.
import ./grid { Grid, Side, margin }
import ./paint
import ./png { Image, bytes_per_pixel }
import ./stencil { Cell, blank }

pub data Picture { width: Side, height: Side, cells: List<Cell> } where cells.size == width * height

pub fn Picture.of(values: Grid<Cell>) -> Picture {
  width = values.width
  var cells = List.filled(width * values.height, blank)
  cells.parallel_chunks(width, (start, edit row) => {
    row.copy_from(values.row(start / width)[margin..margin + width])
  })

  Picture { width, height: values.height, cells }
}

// Rounds to 8 bits for each channel. The image is opaque.
pub fn Picture.to_image(self) -> Image {
  var bytes = List.filled(@cells.size * bytes_per_pixel, u8(255))
  bytes.parallel_chunks(@width * bytes_per_pixel, (start, edit row) => {
    for x, cell in @cells[start / bytes_per_pixel..][..@width] {
      for k in 0..3 { row[x * bytes_per_pixel + k] = paint.level(cell[k]) }
    }
  })

  Image { width: @width, height: @height, bytes }
}
