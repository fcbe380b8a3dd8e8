// Compares the two solvers on generated pictures that are too large for the other tests: many bands
// high, several strips wide, and with several grids above the deep ones.
import random
import /src/field { Field }
import /src/multigrid
import /src/stencil { Cell, Value, full, max_value }
import /src/wide/field as wide_field { Fixed }
import /src/wide/multigrid as wide_multigrid

const pictures = 24

fn any_cell(edit rng: random.Rng, reach: Int) -> Cell {
  [
    Value(rng.between(-reach, reach)),
    Value(rng.between(0, reach)),
    Value(reach * rng.between(-1, 1)),
    0,
  ]
}

// Each row's fixed pixels. There's anything from one speck to a thicket of strokes at any angle.
fn any_pins(edit rng: random.Rng, width: Int, height: Int, reach: Int) -> List<List<Fixed>> {
  var rows = List.filled(height, List<Fixed>())
  for _ in 0..1 << rng.below(10) {
    (x, y, dx, dy) = (rng.below(width), rng.below(height), rng.between(-8, 8), rng.between(-8, 8))
    value = any_cell(edit rng, reach)
    for along in 0..1 << rng.below(10) {
      rows[(y + along * dy / 8).floor_mod(height)].push(Fixed {
        x: (x + along * dx / 8).floor_mod(width),
        value,
      })
    }
  }

  rows
}

fn do_agree(seed: Int) -> Bool {
  var rng = random.new(seed)
  (width, height) = (rng.between(128, 1200), rng.between(13, 500))
  reach = if seed % 2 == 0 { full } else { max_value }
  (guess, rows) = (any_cell(edit rng, reach), any_pins(edit rng, width, height, reach))

  var plain = Field.new(width, height, guess)
  for y, row in rows {
    for fixed in row { plain.fix(fixed.x, y, fixed.value) }
  }

  var wide = wide_field.Field.new(width, height, guess, y => rows[y])
  multigrid.solve(edit plain)
  wide_multigrid.solve(edit wide)
  every y in 0..height {
    every x in 0..width { wide.values.at(x, y) == plain.values.at(x, y) }
  }
}

fn main() -> u8 {
  for seed in 0..pictures {
    if not do_agree(seed) {
      Console.print("the solvers differ with seed {seed}")
      return 1
    }
  }

  0
}
