// Generated pictures, set up for both solvers.
import random
import ../field as plain
import ../stencil { Cell, Value }
import ./field { Field, Fixed }

// `held` has each pixel's value, by rows, with none for a free one.
pub data Scene { width: Int, height: Int, guess: Cell, held: List<Cell?> }

// Specks and strokes in any direction, with values of up to `reach` either way.
pub fn scene(width: Int, height: Int, strokes: Int, reach: Int, seed: Int) -> Scene {
  var rng = random.new(seed), held = List<Cell?>.filled(width * height, none)
  for _ in 0..strokes {
    (x, y) = (rng.below(width), rng.below(height))
    (dx, dy) = (rng.between(-1, 1), rng.between(-1, 1))
    value = any_cell(edit rng, reach)
    for along in 0..=rng.below(30) {
      held[(y + along * dy).floor_mod(height) * width + (x + along * dx).floor_mod(width)] = value
    }
  }

  Scene { width, height, guess: any_cell(edit rng, reach), held }
}

fn any_cell(edit rng: random.Rng, reach: Int) -> Cell {
  [
    Value(rng.between(-reach, reach)),
    Value(rng.between(0, reach)),
    Value(reach * rng.between(-1, 1)),
    Value(rng.between(0, 9)),
  ]
}

pub fn Scene.plain_field(self) -> plain.Field {
  var made = plain.Field.new(@width, @height, @guess)
  for at, held in @held {
    if held is some(value) { made.fix(at % @width, at / @width, value) }
  }

  made
}

pub fn Scene.wide_field(self) -> Field {
  Field.new(@width, @height, @guess, y => {
    var fixed = List<Fixed>()
    for x, held in @held.chunk(y, @width) {
      if held is some(value) { fixed.push(Fixed { x, value }) }
    }

    fixed
  })
}

pub fn expect_same(found: Field, expected: plain.Field) {
  for y in 0..expected.values.height {
    for x in 0..expected.values.width {
      expect (x, y, found.values.at(x, y)) == (x, y, expected.values.at(x, y))
    }
  }
}
