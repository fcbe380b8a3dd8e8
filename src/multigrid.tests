import ./plain
import ./stencil { Cell, Value, blank, full }

type Small = Int where 1 <= it <= 14
type Stroke { x: u8, y: u8, length: Small, is_upright: Bool, level: u8 }

// A different colour level in each lane, so that no lane can stand in for another.
fn levels_of(level: u8) -> [u8; 4] { [level, 255 - level, level *% 37, level ^ 0x55] }

fn cell_of(level: u8) -> Cell {
  var cell = blank
  for k, in_lane in levels_of(level) { cell[k] = Value(i32(in_lane) << 12) }
  cell
}

fn pixels_of(stroke: Stroke, width: Int, height: Int) -> List<(Int, Int)> {
  List.filled_by(stroke.length, along => {
    if stroke.is_upright {
      (stroke.x % width, (stroke.y + along) % height)
    } else {
      ((stroke.x + along) % width, stroke.y % height)
    }
  })
}

fn expect_agreement(width: Int, height: Int, strokes: [Stroke]) {
  var field = Field.new(width, height, blank), fixed = List<u8?>.filled(width * height, none)
  for stroke in strokes {
    for (x, y) in pixels_of(stroke, width, height) {
      field.fix(x, y, cell_of(stroke.level))
      fixed[y * width + x] = stroke.level
    }
  }

  solve(edit field)
  for lane in 0..4 {
    settled =
      plain.settle(fixed.map(level => level.map(held => F64(levels_of(held)[lane]))), width, 0.0)
    for at, expected in settled {
      found = F64(field.values.at(at % width, at / width)[lane]) / 4096.0
      expect found.is_near(expected, if fixed[at] is none { 0.25 } else { 0.0 })
    }
  }
}

test "the solver is within a quarter of a level of plain relaxation" (
  width: Small,
  height: Small,
  strokes: List<Stroke>,
) {
  expect_agreement(width, height, strokes)
}

test "the solver agrees with relaxation where colour has far to go, on sides near a power of two" {
  (width, height) = each((31, 17), (32, 16), (33, 15), (1, 65), (64, 2))
  expect_agreement(width, height, [
    Stroke { x: 0, y: 0, length: 1, is_upright: false, level: 255 },
    Stroke { x: 20, y: 9, length: 3, is_upright: true, level: 10 },
  ])
}

// Plain relaxation is too slow for these, but the answer is known.
fn expect_one_pixel_colours_all(width: Int, height: Int, x: Int, y: Int) {
  var field = Field.new(width, height, blank)
  field.fix(x, y, [full; 4])
  solve(edit field)
  for row in 0..height {
    for column in 0..width {
      expect (field.values.at(column, row)[0] - full).abs() <= 1024
    }
  }
}

test "one fixed pixel colours a whole picture" {
  (width, height) = each((128, 128), (97, 130), (2000, 1), (3, 1025))
  (x, y) = each((0, 0), (width / 2, height / 2), (width - 1, height - 1))
  expect_one_pixel_colours_all(width, height, x, y)
}

// Each knocks out the last cell of several coarse grids, which leaves the pixels beyond it with
// none.
test "the slowest cases that a search found are within the tolerance" {
  (width, height, x, y) = each((52, 44, 48, 40), (14, 12, 8, 8), (112, 124, 108, 44))
  expect_one_pixel_colours_all(width, height, x, y)
}

// The wall is a diamond whose pixels only touch at their corners, which is the thinnest there is.
test "nothing outside a wall changes a single bit inside it" (
  centre: (Small, Small),
  radius: Small,
  strokes: List<Stroke>,
) {
  (width, height) = (29, 26)
  solved = [false, true].map(is_repainted => {
    var field = Field.new(width, height, blank)
    for stroke in strokes {
      for (x, y) in pixels_of(stroke, width, height) {
        is_outside = steps_between(centre, x, y) > radius
        field.fix(
          x,
          y,
          cell_of(if is_outside and is_repainted { ~stroke.level } else { stroke.level }),
        )
      }
    }

    for y in 0..height {
      for x in 0..width {
        if steps_between(centre, x, y) == radius { field.fix(x, y, cell_of(u8(8 * x))) }
      }
    }

    solve(edit field)
    field
  })

  for y in 0..height {
    for x in 0..width {
      if steps_between(centre, x, y) < radius {
        expect solved[0].values.at(x, y) == solved[1].values.at(x, y)
      }
    }
  }
}

fn steps_between(centre: (Int, Int), x: Int, y: Int) -> Int {
  (x - centre.0).abs() + (y - centre.1).abs()
}
