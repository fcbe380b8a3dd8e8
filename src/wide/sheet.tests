import ../stencil { Value, blank }

type SmallSide = Int where 1 <= it <= 40

fn number(x: Int, y: Int) -> Cell { [Value(x), Value(y), Value(x + y), -1] }

test "a sheet keeps each cell, and is blank all round" (width: SmallSide, height: SmallSide) {
  var sheet = Sheet.blank(width, height)
  sheet.edit_rows((y, edit row) => {
    for x in 0..width { set_in(edit row, x, number(x, y)) }
  })

  for y in -margin..height + margin {
    expect sheet.row(y)[0] == blank_block
    for x in 0..width + 2 * block_cells {
      expect sheet.at(x, y) == if x < width and 0 <= y < height { number(x, y) } else { blank }
    }
  }
}
