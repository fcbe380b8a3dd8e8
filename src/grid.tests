type SmallSide = Int where 1 <= it <= 40

fn numbered(width: Side, height: Side) -> Grid<Int> {
  var grid = Grid.filled(width, height, -1)
  for y in 0..height {
    for x in 0..width { grid.set(x, y, 100 * y + x) }
  }

  grid
}

test "a grid keeps each cell, and is blank all round" (width: SmallSide, height: SmallSide) {
  grid = numbered(width, height)
  for y in -margin..height + margin {
    for x in -margin..width + margin {
      expect grid.at(x, y) == if 0 <= x < width and 0 <= y < height { 100 * y + x } else { -1 }
    }
  }
}

test "each row of one parity is edited once, between its neighbours" (
  height: SmallSide,
  parity: Parity,
) {
  before = numbered(3, height)
  var grid = copy before
  grid.edit_alternate_rows(parity, (y, above, edit row, below) => {
    row[margin] = above[margin]
    row[margin + 1] += y
    row[margin + 2] = below[margin + 2]
  })

  for y in -margin..height + margin {
    if 0 <= y < height and y % 2 == Int(parity) {
      expect grid.at(0, y) == before.at(0, y - 1)
      expect grid.at(1, y) == before.at(1, y) + y
      expect grid.at(2, y) == before.at(2, y + 1)
    } else {
      expect grid.row(y) == before.row(y)
    }
  }
}
